// The routes by which a planner describes the job, and has cabinets audited.
import error
import json { Json }
import server/http { Request, Response }
import server/verbs { Verbs }
import ./access { Planner }
import ./audit
import ./guide { Guide }
import ./layout
import ./model { Capacity, Name, SlotNumber }
import ./state { database, State }

pub fn add_routes(edit router: http.Router<Text>) {
  router.write("PUT /cabinets/:name", set_cabinet)
  router.write("POST /cabinets/:name/audit", start_audit)
  router.write("DELETE /cabinets/:name/audit", cancel_audit)
  router.write("PUT /cart", set_cart)
  router.write("DELETE /tapes/:barcode", write_off)
  router.with(http.Options { max_body: 16 << 20 }, group => group.write("POST /tapes", set_tapes))
}

data PlanSummary is Json { plan_revision: Int, steps_left: Int, held: Int }

fn change_layout(
  caller: Planner,
  request: Request,
  change: fn(edit State) fails error.Error,
) -> Response {
  database.write(request, caller, (state, _) => {
    change(edit state)
    http.json_of(200, PlanSummary {
      plan_revision: state.plan_revision,
      steps_left: state.steps.size(),
      held: state.holds.size(),
    })
  })
}

data CabinetSize is Json { slots: SlotNumber }

fn set_cabinet(caller: Planner, request: Request, name: Name, size: CabinetSize) -> Response {
  change_layout(caller, request, state => layout.set_cabinet(edit state, name, size.slots))
}

data Entries is Json { tapes: List<layout.Entry> }

fn set_tapes(caller: Planner, request: Request, entries: Entries) -> Response {
  change_layout(caller, request, state => layout.set_tapes(edit state, entries.tapes))
}

fn write_off(caller: Planner, request: Request, barcode: Name) -> Response {
  change_layout(caller, request, state => layout.write_off(edit state, barcode))
}

data CartSize is Json { capacity: Capacity }

fn set_cart(caller: Planner, request: Request, size: CartSize) -> Response {
  change_layout(caller, request, state => layout.set_cart_capacity(edit state, size.capacity))
}

fn start_audit(caller: Planner, request: Request, name: Name) -> Response {
  database.write(request, caller, (state, _) => {
    audit.start(edit state, name)
    http.json_of(200, Guide(state))
  })
}

fn cancel_audit(caller: Planner, request: Request, name: Name) -> Response {
  database.write(request, caller, (state, _) => {
    audit.cancel(edit state, name)
    http.json_of(200, Guide(state))
  })
}
