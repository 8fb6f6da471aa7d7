// The routes by which a planner describes the job.
import json { Json }
import server/http { Request, Response }
import server/verbs { Verbs }
import ./access { Planner }
import ./layout
import ./model { Capacity, Name, SlotNumber }
import ./state { database }

pub fn add_routes(edit router: http.Router<Text>) {
  router.write("PUT /cabinets/:name", set_cabinet)
  router.write("PUT /cart", set_cart)
  router.write("DELETE /tapes/:barcode", write_off)
  router.with(http.Options { max_body: 16 << 20 }, group => group.write("POST /tapes", set_tapes))
}

data CabinetSize is Json { slots: SlotNumber }

fn set_cabinet(caller: Planner, request: Request, name: Name, size: CabinetSize) -> Response {
  database.write(request, caller, (state, _) => {
    layout.set_cabinet(edit state, name, size.slots)
    http.empty(204)
  })
}

data Entries is Json { tapes: List<layout.Entry> }

fn set_tapes(caller: Planner, request: Request, entries: Entries) -> Response {
  database.write(request, caller, (state, _) => {
    layout.set_tapes(edit state, entries.tapes)
    http.empty(204)
  })
}

fn write_off(caller: Planner, request: Request, barcode: Name) -> Response {
  database.write(request, caller, (state, _) => {
    layout.write_off(edit state, barcode)
    http.empty(204)
  })
}

data CartSize is Json { capacity: Capacity }

fn set_cart(caller: Planner, request: Request, size: CartSize) -> Response {
  database.write(request, caller, (state, _) => {
    layout.set_cart_capacity(edit state, size.capacity)
    http.empty(204)
  })
}
