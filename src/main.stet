// An equipment depreciation register, as an HTTP API on Postgres. Any number of copies can share
// the database. NOTES.md has the rules that must always hold, and AGENTS.md is a guide to the code.

import cores
import error
import keys
import settings
import system
import server/config
import server/db { Db }
import server/http
import ./access { Bearer, Role }
import ./accounts
import ./assets
import ./classes
import ./closing
import ./database
import ./departments
import ./entries
import ./reports
import ./transfers

fn add_routes(edit router: http.Router<Bearer>) {
  accounts.add_routes(edit router)
  departments.add_routes(edit router)
  classes.add_routes(edit router)
  assets.add_routes(edit router)
  entries.add_routes(edit router)
  transfers.add_routes(edit router)
  closing.add_routes(edit router)
  reports.add_routes(edit router)
  router.health("/healthz", reaches_database)
}

fn reaches_database() -> Bool {
  _ = db.one<Int>("select 1") catch _ { return false }
  true
}

// A conflict always has a code, even if it comes from the database and no route expected it.
fn error_response(request: http.Request, e: error.Error) -> http.Response {
  if e.status == 409 and e.client_code().is_empty() {
    return http.json_errors(
      request,
      error.conflict("That conflicts with what's stored.", code: "conflict"),
    )
  }

  http.json_errors(request, e)
}

// HOSTS lists the names that the server answers to, and DATABASE_URL names the database.
pub fn main() {
  system.private_file_modes()  // so that this machine's other users can't read what it saves
  host = settings.host("HOST") else "127.0.0.1"
  port = settings.port("PORT") else 8080
  admin_token = Keys.get("ADMIN_TOKEN") else fail config.invalid("ADMIN_TOKEN", "it isn't set")
  if not keys.has_min_size(admin_token, 16) {
    fail config.invalid("ADMIN_TOKEN", "it's under 16 bytes, so it could be guessed")
  }

  http_config = http.Config { max_body: 65_536, staff_role: Int(Role.admin) }

  // Check the settings first, since a migration can't be undone.
  http_config.validate(host)

  // Transactions behave as if they ran one at a time, across all copies of the server. So what a
  // handler has checked is still true when it commits. A close is the exception (closing.stet).
  var opened = db.open_from_settings(db.all_serializable())
  opened.migrate<database.Migrations>()

  // Up to four cores serve requests. They share what's created above, and the database's
  // connections. Each has its own copy of anything that's created inside this call.
  cores.each(config.core_count(port), _ => {
    with Db = opened {
      http.serve(
        host,
        port,
        http_config,
        request => access.sign_in(request, admin_token),
        error_response,
        add_routes,
      )
    }
  })
}
