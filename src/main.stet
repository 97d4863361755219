// A vocabulary service for trainee pilots, which works out what their learning history is still
// worth when instructors edit phrases. Any number of copies can share the database. NOTES.md lists
// the rules that must always hold.

import cores
import keys
import settings
import system
import server/config
import server/db { Db, Tx }
import server/http
import ./access { Role }
import ./accounts
import ./database
import ./revisits
import ./edit_log
import ./edits
import ./undo
import ./study
import ./classes
import ./decks
import ./phrases

fn add_routes(edit router: http.Router<Text>) {
  accounts.add_routes(edit router)
  phrases.add_routes(edit router)
  decks.add_routes(edit router)
  classes.add_routes(edit router)
  study.add_routes(edit router)
  edits.add_routes(edit router)
  edit_log.add_routes(edit router)
  undo.add_routes(edit router)
  revisits.add_routes(edit router)
  router.health("/healthz", () => true)
}

// HOSTS lists the names that the server answers to, and DATABASE_URL names the database.
fn main() {
  system.private_file_modes()  // so that this machine's other users can't read what it saves
  host = settings.host("HOST") else "127.0.0.1"
  port = settings.port("PORT") else 8080
  admin_token = Keys.get("ADMIN_TOKEN") else fail config.invalid("ADMIN_TOKEN", "it isn't set")
  if not keys.has_min_size(admin_token, 16) {
    fail config.invalid("ADMIN_TOKEN", "it's under 16 bytes, so it could be guessed")
  }

  http_config = http.Config { max_body: 65_536, staff_role: Int(Role.instructor) }

  // Check the settings first, since a migration can't be undone.
  http_config.validate(host)

  // Edits and answers take turns by the locks in access.stet, across all copies of the server.
  var opened = db.open_from_settings(db.all_read_committed())
  opened.migrate<database.Migrations>()

  // Up to four cores serve requests. They share what's created above, and the database's
  // connections. Each has its own copy of anything that's created inside this call.
  cores.each(config.core_count(port), _ => {
    with Db = opened {
      http.serve(
        host,
        port,
        http_config,
        request => access.sign_in(request, admin_token),
        http.json_errors,
        add_routes,
      )
    }
  })
}
