// A service that plans the radio timetable of a test bridge's strain sensors, and says when loading
// can proceed. NOTES.md lists what must always hold, and README.md says what checks each rule.

import cores
import settings
import system
import server/auth
import server/config
import server/http
import server/members
import server/private_rows
import server/saved_state
import ./access
import ./accounts
import ./bridge
import ./gateway_keys
import ./gateway_routes
import ./privacy
import ./readiness_routes
import ./sensor_routes
import ./stage_routes
import ./state { database }
import ./timetable_routes
import ./weight_routes

// A saved row can only be read for its team, once they've signed in or in a change that's made for
// them. That takes this claim and those in src/access.stet.
claim never uses private_rows.read_as except [
  access.viewer_for,
  access.writer_for,
  state.State.rules,
]

// The claims in src/bridge.stet say what these two may do, and this says which routes do it.
claim never uses bridge.Bridge.zero except [sensor_routes.zero]
claim never uses bridge.Bridge.check_in except [gateway_routes.check_in]

// A request to plan has to go through `save_plan`, which may refuse it.
claim never uses bridge.Bridge.plan except [
  timetable_routes.save_plan,
  stage_routes.replan_if_current,
  bridge.Bridge.replan_if_routed,
]

fn add_routes(edit router: http.Router<Text>) {
  accounts.add_routes(edit router)
  gateway_keys.add_routes(edit router)
  stage_routes.add_routes(edit router)
  readiness_routes.add_routes(edit router)
  weight_routes.add_routes(edit router)

  // These can make a timetable, which for the longest line of relays nears the usual CPU limit.
  router.with(http.Options { cpu: 1s }, group => {
    gateway_routes.add_routes(edit group)
    sensor_routes.add_routes(edit group)
    stage_routes.add_correction_route(edit group)
    timetable_routes.add_routes(edit group)
  })

  router.health("/healthz", () => true)
}

fn sign_in(request: http.SignInRequest) -> auth.SignIn<Text> {
  members.identify_caller(request, database.members())
}

// HOSTS lists the names that the server answers to, and DATA is the folder for its data.
fn main() {
  system.private_file_modes()  // so that this machine's other users can't read what it saves
  host = settings.host("HOST") else "127.0.0.1"
  port = settings.port("PORT") else 8080

  http_config = http.Config {
    max_body: 65_536,
    logged_params: ["id"],  // The log shows each write's :id, so it mustn't be a secret.
  }

  // Check the settings first, since opening the data may upgrade it, and that can't be undone.
  http_config.validate(host)
  with saved_state.Store = database.open() {
    // Up to four cores serve requests.
    cores.each(config.core_count(port), _ => {
      http.serve(
        host,
        port,
        http_config,
        sign_in,
        http.coded_errors,
        add_routes,
        store: database.upkeep(),
      )
    })
  }
}
