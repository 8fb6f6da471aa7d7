// The routes by which a planner describes the job, and has cabinets audited.
import json { Json }
import server/http { Request, Response }
import server/verbs { Verbs }
import ./access { Planner }
import ./audit
import ./layout
import ./model { Capacity, Name, SlotNumber }
import ./replies { guide_after, summary_after }

pub fn add_routes(edit router: http.Router<Text>) {
  router.write("PUT /cabinets/:name", set_cabinet)
  router.write("POST /cabinets/:name/audit", start_audit)
  router.write("DELETE /cabinets/:name/audit", cancel_audit)
  router.write("PUT /cart", set_cart)
  router.write("DELETE /tapes/:barcode", write_off)
  router.with(http.Options { max_body: 16 << 20 }, group => group.write("POST /tapes", set_tapes))
}

data CabinetSize is Json { slots: SlotNumber }

fn set_cabinet(caller: Planner, request: Request, name: Name, size: CabinetSize) -> Response {
  summary_after(caller, request, state => layout.set_cabinet(edit state, name, size.slots))
}

data Entries is Json { tapes: List<layout.Entry> }

fn set_tapes(caller: Planner, request: Request, entries: Entries) -> Response {
  summary_after(caller, request, state => layout.set_tapes(edit state, entries.tapes))
}

fn write_off(caller: Planner, request: Request, barcode: Name) -> Response {
  summary_after(caller, request, state => layout.write_off(edit state, barcode))
}

data CartSize is Json { capacity: Capacity }

fn set_cart(caller: Planner, request: Request, size: CartSize) -> Response {
  summary_after(caller, request, state => layout.set_cart_capacity(edit state, size.capacity))
}

fn start_audit(caller: Planner, request: Request, name: Name) -> Response {
  guide_after(caller, request, (state, _) => audit.start(edit state, name))
}

fn cancel_audit(caller: Planner, request: Request, name: Name) -> Response {
  guide_after(caller, request, (state, _) => audit.cancel(edit state, name))
}
