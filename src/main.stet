// A service that guides an operator through rearranging tapes, one scan at a time. NOTES.md lists
// what must always hold, and README.md says which of that is proved and which is only tested.
// `State.rules` in rules.stet checks every change against the rules on the stored data.

import cores
import settings
import system
import server/config
import server/http
import server/rules
import server/saved_state
import ./access { Roster }
import ./layout_routes
import ./operator_routes
import ./plan
import ./report_routes
import ./state { database }
import ./upgrade

fn add_routes(edit router: http.Router<Text>) {
  // A change and the revision of the plan are saved together, which takes a while at the largest
  // size.
  router.with(http.Options { cpu: 30s, time_limit: 60s }, group => {
    layout_routes.add_routes(edit group)
    operator_routes.add_routes(edit group)
  })

  report_routes.add_routes(edit router)
  router.health("/healthz", () => true)
}

fn main() {
  system.private_file_modes()  // so that this machine's other users can't read what it saves
  host = settings.host("HOST") else "127.0.0.1"
  port = settings.port("PORT") else 8080
  roster = Roster.from_settings()
  http_config = http.Config { max_body: 65_536, staff_role: access.planner_role }

  // Check the settings first, since opening the data may upgrade it, and that can't be undone.
  http_config.validate(host)
  with saved_state.Store = database.open() {
    if upgrade.is_outdated(database.state()) {
      database.change(rules.no_caller(), (state, _) => plan.revise(edit state))
    }

    cores.each(config.core_count(port), _ => {
      http.serve(
        host,
        port,
        http_config,
        request => roster.sign_in(request),
        http.coded_errors,
        add_routes,
        store: database.upkeep(),
      )
    })
  }
}
