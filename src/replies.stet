// The two ways in which a route saves a change, and replies with what follows from it.
import error
import json { Json }
import server/http { Request, Response }
import server/saved_state { Author }
import ./access { Planner }
import ./guide { Guide }
import ./state { database, State }

// The change is given the name of the caller.
pub fn guide_after(
  caller: any Author,
  request: Request,
  change: fn(edit State, Str) fails error.Error,
) -> Response {
  database.write(request, caller, (state, tx) => {
    change(edit state, tx.user_id)
    http.json_of(200, Guide(state))
  })
}

data PlanSummary is Json { plan_revision: Int, steps_left: Int, held: Int }

pub fn summary_after(
  caller: Planner,
  request: Request,
  change: fn(edit State) fails error.Error,
) -> Response {
  database.write(request, caller, (state, _) => {
    change(edit state)
    http.json_of(200, PlanSummary {
      plan_revision: state.plan_revision,
      steps_left: state.steps.size(),
      held: state.holds.size(),
    })
  })
}
