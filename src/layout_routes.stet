// The routes by which a planner describes the job.
import json { Json }
import server/http { Request, Response }
import server/verbs { Verbs }
import ./access { Planner }
import ./layout
import ./model { Name, SlotNumber }
import ./state { database }

pub fn add_routes(edit router: http.Router<Text>) {
  router.write("PUT /cabinets/:name", set_cabinet)
  router.with(http.Options { max_body: 16 << 20 }, group => group.write("POST /tapes", set_tapes))
}

data CabinetSize is Json { slots: SlotNumber }

fn set_cabinet(caller: Planner, request: Request, name: Name, size: CabinetSize) -> Response {
  database.write(request, caller, (state, _) => {
    layout.set_cabinet(edit state, name, size.slots)
    http.empty(204)
  })
}

data Entries is Json { tapes: List<layout.Entry> }

fn set_tapes(caller: Planner, request: Request, entries: Entries) -> Response {
  database.write(request, caller, (state, _) => {
    layout.set_tapes(edit state, entries.tapes)
    http.empty(204)
  })
}
