// Downtime Budget Keeper charges outages against each customer's promised availability.
// NOTES.md lists the rules that must always hold.

import cores
import settings
import system
import server/auth
import server/config
import server/http
import server/members
import server/saved_state
import ./access { Role }
import ./routes/accounts
import ./routes/components
import ./routes/plans
import ./routes/failures
import ./routes/monitors
import ./routes/customers
import ./routes/statements
import ./routes/ledger
import ./routes/schedule
import ./state { database }

fn add_routes(edit router: http.Router<Text>) {
  accounts.add_routes(edit router)
  components.add_routes(edit router)
  plans.add_routes(edit router)
  failures.add_routes(edit router)
  monitors.add_routes(edit router)
  customers.add_routes(edit router)
  statements.add_routes(edit router)
  ledger.add_routes(edit router)
  schedule.add_routes(edit router)
  router.health("/healthz", () => true)
}

fn sign_in(request: http.SignInRequest) -> auth.SignIn<Text> {
  members.identify_caller(request, database.members())
}

pub fn main() {
  system.private_file_modes()  // so that this machine's other users can't read what it saves
  host = settings.host("HOST") else "127.0.0.1"
  port = settings.port("PORT") else 8080
  admin_name = settings.text("ADMIN_NAME")
  http_config = http.Config {
    max_body: 65_536,
    logged_params: ["id", "name"],
    staff_role: Role.admin.number,
  }

  // Check the settings first, since opening the data may upgrade it, and that can't be undone.
  http_config.validate(host)
  with saved_state.Store = database.open() {
    members.add_admin_from_env("ADMIN_NAME", "ADMIN_PASSWORD", database, role: Role.admin.number)
    id = if admin_name is some(name) { database.members().by_name(name)?.id } else { none }
    with settings.Given = settings.give(access.NamedAdmin { id }) {
      cores.each(config.core_count(port), _ => {
        http.serve(
          host,
          port,
          http_config,
          sign_in,
          http.coded_errors,
          add_routes,
          store: database.upkeep(),
        )
      })
    }
  }
}
