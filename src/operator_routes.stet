// The routes that an operator's scanner calls.
import json { Json }
import server/http { Request, Response, SignedIn }
import server/verbs { Verbs }
import ./guide { Guide }
import ./shift
import ./state { database }

pub fn add_routes(edit router: http.Router<Text>) {
  router.read("GET /guide", show_guide)
  router.write("POST /shift", begin_shift)
  router.write("DELETE /shift", end_shift)
}

fn show_guide(_: SignedIn<Text>, request: Request) -> Guide {
  database.read(request, state => Guide(state))
}

data NewShift is Json { take_over: Bool = false }

fn begin_shift(caller: SignedIn<Text>, request: Request, new: NewShift) -> Response {
  database.write(request, caller, (state, tx) => {
    shift.begin(edit state, tx.user_id, new.take_over)
    http.json_of(200, Guide(state))
  })
}

fn end_shift(caller: SignedIn<Text>, request: Request) -> Response {
  database.write(request, caller, (state, tx) => {
    shift.end(edit state, tx.user_id)
    http.json_of(200, Guide(state))
  })
}
