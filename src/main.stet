// A warning center's contact service, which mends its backup telephone tree after every change.
// NOTES.md lists the rules that must always hold.

import cores
import keys
import settings
import system
import tasks
import server/config
import server/db { Db, Tx }
import server/http
import server/slots { SlotTable, Slots }
import ./access { Login, Role }
import ./accounts
import ./callout_routes
import ./changes
import ./database
import ./pace { longest_repair }
import ./queue { Queue }
import ./store
import ./tree_reads

// A route that saved the tree in another way would escape all that's proved about an edit.
claim never uses store.save except [changes.make]

fn add_routes(edit router: http.Router<Login>) {
  accounts.add_routes(edit router)
  router.with(http.Options { cpu: longest_repair }, group => {
    changes.add_routes(edit group)
    tree_reads.add_routes(edit group)
    callout_routes.add_routes(edit group)
  })

  router.health("/healthz", is_healthy)
}

// A database that has gone silent counts as down after this long.
const longest_health_check = 3s

fn is_healthy() -> Bool {
  tasks.limit_waits(longest_health_check, () => store.probe()) catch e {
    Log.line("the health check couldn't read the database: {e}")
    return false
  }

  true
}

// HOSTS lists the names that the server answers to, and DATABASE_URL names the database.
fn main() {
  system.private_file_modes()  // so that this machine's other users can't read what it saves
  host = settings.host("HOST") else "127.0.0.1"
  port = settings.port("PORT") else 8080
  connections = max(settings.int("SQL_POOL", 1) else 16, queue.fewest_connections)
  admin_token = Keys.get("ADMIN_TOKEN") else fail config.invalid("ADMIN_TOKEN", "it isn't set")
  if not keys.has_min_size(admin_token, 16) {
    fail config.invalid("ADMIN_TOKEN", "it's under 16 bytes, so it could be guessed")
  }

  http_config = http.Config { max_body: queue.max_body, staff_role: Int(Role.admin) }

  // Check the settings first, since a migration can't be undone.
  http_config.validate(host)

  // Any change may touch any part of the tree, so changes take turns by one lock, in store.stet.
  var opened = db.open_from_settings(db.all_read_committed())
  opened.set_max_connections(connections)
  opened.idle_transaction_timeout = longest_repair
  opened.migrate<database.Migrations>()

  // Up to four cores serve requests. They share what's created above, and the database's
  // connections. Each has its own copy of anything that's created inside this call.
  with Slots = SlotTable.new() {
    cores.each(config.core_count(port), _ => {
      with Db = opened {
        http.serve(
          host,
          port,
          http_config,
          request => access.sign_in(request, admin_token),
          http.json_errors,
          add_routes,
          order: Queue(connections),
        )
      }
    })
  }
}
