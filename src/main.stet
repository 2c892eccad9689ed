// A server where logicians edit shared proofs. NOTES.md lists what must always hold.

import cores
import settings
import system
import server/auth
import server/config
import server/http
import server/members
import server/saved_state
import ./access
import ./accounts
import ./edits
import ./state { database, State, update_older_statuses }
import ./theorems

// Every change that's saved passes through the rules, so no route can leave a verdict out of date.
claim before State.rules(was, now, _) {
  if was.is_consistent() { now.is_consistent() }
}

// Nor can any route change or remove a theorem and leave its version as it was.
claim before State.rules(was, now, _) { now.has_versions_after(was) }

// Nor take away a theorem that a line or a rival cites.
claim before State.rules(was, now, _) {
  if was.is_consistent() { now.spoils_nothing_in(was) }
}

fn add_routes(edit router: http.Router<Text>) {
  accounts.add_routes(edit router)
  theorems.add_routes(edit router)

  // Rechecking the largest proof takes up to 0.5 s, which is over the usual limit.
  router.with(http.Options { cpu: 1s }, group => edits.add_routes(edit group))
  router.health("/healthz", () => true)
}

fn sign_in(request: http.SignInRequest) -> auth.SignIn<Text> {
  members.identify_caller(request, database.members())
}

fn main() {
  system.private_file_modes()  // so that this machine's other users can't read what it saves
  host = settings.host("HOST") else "127.0.0.1"
  port = settings.port("PORT") else 8080
  http_config = http.Config {
    max_body: 65_536,
    logged_params: ["name", "id"],
    staff_role: access.maintainer_rank,
  }

  // Check the settings first, since opening the data may upgrade it, and that can't be undone.
  http_config.validate(host)
  with saved_state.Store = database.open() {
    update_older_statuses()
    accounts.add_first_maintainer()
    cores.each(config.core_count(port), _ => {
      http.serve(
        host,
        port,
        http_config,
        sign_in,
        http.coded_errors,
        add_routes,
        store: database.upkeep(),
      )
    })
  }
}
