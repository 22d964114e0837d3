// A service that follows carbide cutters through use and regrinding. Any number of copies can share
// the database. NOTES.md lists the rules that must always hold.

import cores
import keys
import settings
import system
import server/config
import server/db { Db, Tx }
import server/http
import server/owned
import ./access { Role }
import ./accounts
import ./costs
import ./crib
import ./database
import ./grinding
import ./history
import ./jobs
import ./orders
import ./planning/routes as planning
import ./products
import ./stock
import ./workshops

// These two opt-outs reach a workshop's rows without belonging to it, and package.stet allows no
// others. No route gets to them except by a function that turns attendants away from them.
claim never uses owned.any_tenant except [access.let_in]
claim never uses owned.Whole.any_owner_read except [access.waiting_cutters]

fn add_routes(edit router: http.Router<Text>) {
  workshops.add_routes(edit router)
  accounts.add_routes(edit router)
  products.add_routes(edit router)
  jobs.add_routes(edit router)
  stock.add_routes(edit router)
  orders.add_routes(edit router)
  crib.add_routes(edit router)
  history.add_routes(edit router)
  grinding.add_routes(edit router)
  planning.add_routes(edit router)
  costs.add_routes(edit router)
  router.health("/healthz", () => true)
}

// HOSTS lists the names that the server answers to, and DATABASE_URL names the database.
pub fn main() {
  system.private_file_modes()  // so that this machine's other users can't read what it saves
  host = settings.host("HOST") else "127.0.0.1"
  port = settings.port("PORT") else 8080
  admin_token = Keys.get("ADMIN_TOKEN") else fail config.invalid("ADMIN_TOKEN", "it isn't set")
  if not keys.has_min_size(admin_token, 16) {
    fail config.invalid("ADMIN_TOKEN", "it's under 16 bytes, so it could be guessed")
  }

  http_config = http.Config { max_body: 65_536, staff_role: Int(Role.manager) }

  // Check the settings first, since a migration can't be undone.
  http_config.validate(host)

  // Transactions behave as if they ran one at a time, across all copies of the server. So what a
  // handler has checked is still true when it commits.
  var opened = db.open_from_settings(db.all_serializable())
  opened.migrate<database.Migrations>()

  // Up to four cores serve requests. They share what's created above, and the database's
  // connections.
  cores.each(config.core_count(port), _ => {
    with Db = opened {
      http.serve(
        host,
        port,
        http_config,
        request => access.sign_in(request, admin_token),
        http.json_errors,
        add_routes,
      )
    }
  })
}
