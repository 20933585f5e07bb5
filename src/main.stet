// A service that words forecasters' grids for each district, and drafts amendments. NOTES.md lists
// the rules that must always hold, and README.md says what checks each.

import cores
import settings
import system
import server/auth
import server/config
import server/http
import server/members
import server/saved_state
import server/saved_state_disk
import ./access { Role }
import ./routes/accounts
import ./routes/briefs
import ./routes/bureau
import ./routes/districts
import ./routes/drafts
import ./routes/grids
import ./routes/history
import ./state { database }

fn add_routes(edit router: http.Router<Text>) {
  accounts.add_routes(edit router)
  bureau.add_routes(edit router)
  grids.add_routes(edit router)
  drafts.add_routes(edit router)
  districts.add_routes(edit router)
  briefs.add_routes(edit router)
  history.add_routes(edit router)
  router.health("/healthz", () => true)
}

fn sign_in(request: http.SignInRequest) -> auth.SignIn<Text> {
  members.identify_caller(request, database.members())
}

fn main() {
  system.private_file_modes()  // so that this machine's other users can't read what it saves
  host = settings.host("HOST") else "127.0.0.1"
  port = settings.port("PORT") else 8080
  http_config = http.Config { max_body: 65_536, logged_params: ["id"], staff_role: Role.admin.rank }

  // An issue is one change, and the largest has a week of parts for each of 500 districts.
  store_options = saved_state.Options { max_change_bytes: 256 << 20 }

  // Check the settings first, since opening the data may upgrade it, and that can't be undone.
  http_config.validate(host)
  with saved_state.Store = saved_state_disk.open(database, store_options) {
    members.add_admin_from_env("ADMIN_NAME", "ADMIN_PASSWORD", database, role: Role.admin.rank)
    cores.each(config.core_count(port), _ => {
      http.serve(
        host,
        port,
        http_config,
        sign_in,
        http.coded_errors,
        add_routes,
        store: database.upkeep(),
      )
    })
  }
}
