// A service for isolation plans and work permits on one offshore platform. NOTES.md lists the rules
// that must always hold, and README.md says what checks each of them.

import cores
import settings
import system
import server/auth
import server/config
import server/http
import server/members
import server/saved_state
import ./accounts
import ./failure_routes
import ./log_routes
import ./permit_routes
import ./piping_routes
import ./state { admin_rank, database }
import ./step_routes
import ./take_routes
import ./valve_routes

// A report rewrites every live permit that lists its valve. For 1,000 of the largest that's about
// 170 MB, and the store's usual limit is 64 MiB.
const max_change_bytes = 512 << 20

// A limit on a caller's keys would refuse their stops and reports too. src/writes.stet sees that
// keys don't fill memory.
const store_options = saved_state.Options {
  max_change_bytes,
  max_idempotency_keys_per_caller: system.no_limit,
}

fn add_routes(edit router: http.Router<Text>) {
  accounts.add_routes(edit router)
  piping_routes.add_routes(edit router)
  valve_routes.add_routes(edit router)
  take_routes.add_routes(edit router)
  log_routes.add_routes(edit router)
  router.health("/healthz", () => true)

  // These need more than the usual limits for the largest backlogs and reports, which slow/ has.
  // The slowest restoration, of 1,000 valves that each wait for 19,000 vents, takes over 30 s.
  router.with(http.Options { cpu: 10s, memory: 2 << 30, time_limit: 5m }, group => {
    permit_routes.add_routes(edit group)
    step_routes.add_routes(edit group)
    failure_routes.add_routes(edit group)
  })
}

fn sign_in(request: http.SignInRequest) -> auth.SignIn<Text> {
  members.identify_caller(request, database.members())
}

fn main() {
  system.private_file_modes()
  host = settings.host("HOST") else "127.0.0.1"
  port = settings.port("PORT") else 8080

  // A receipt is small enough to keep for a retry, and a view of the board, which goes stale,
  // isn't.
  http_config = http.Config { max_body: 256 << 10, max_kept_response: 100, staff_role: admin_rank }

  // Check the settings first, since opening the data may upgrade it, and that can't be undone.
  http_config.validate(host)
  with saved_state.Store = database.open(store_options) {
    members.add_admin_from_env("ADMIN_NAME", "ADMIN_PASSWORD", database, admin_rank)
    cores.each(config.core_count(port), _ => {
      http.serve(
        host,
        port,
        http_config,
        sign_in,
        http.coded_errors,
        add_routes,
        store: database.upkeep(),
      )
    })
  }
}
