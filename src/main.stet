// A sequencing lab's file catalog, which permits a deletion only when the file is unwanted or can
// still be rebuilt from what remains. Any number of copies can share the database.

import cores
import keys
import settings
import system
import server/config
import server/db { Db, Tx }
import server/http
import ./access { Role }
import ./accounts
import ./cleanups
import ./database
import ./files
import ./ledger
import ./projects
import ./rebuilds
import ./refusals
import ./reports
import ./routes
import ./runs
import ./space
import ./sweeps
import ./tools

// No route discards any files but those of a report that it has just found to be still true.
claim before ledger.make(_, change) inside db.change {
  if change is :discard(ids) {
    any reports.judge_again(_, _, entries) returned some(_) { reports.is_what_goes(ids, entries) }
  }
}

// No route adds inputs to a run that it hasn't found to be the caller's, or adds one of its
// outputs.
claim before ledger.make(_, change) inside db.change {
  if change is :add_inputs(run_id, added) {
    any runs.find_own(_, _, id) returned recipe {
      id == run_id and every file in added { not recipe.outputs.has(file) }
    }
  }
}

// A recipe gets its files when it's recorded. After that, only the ledger can add to its inputs.
claim never uses access.new_run_inputs except [runs.add_run]
claim never uses access.new_run_outputs except [runs.add_run]

// Each route but the health check refuses what its handler would ignore, and waits for its turn if
// it writes.
claim never uses http.Router.adds except [
  routes.read,
  routes.query,
  routes.change,
  routes.propose,
  http.Router.health,
]

fn add_routes(edit router: http.Router<Text>) {
  accounts.add_routes(edit router)
  files.add_routes(edit router)
  tools.add_routes(edit router)
  runs.add_routes(edit router)
  projects.add_routes(edit router)
  rebuilds.add_routes(edit router)
  cleanups.add_routes(edit router)
  space.add_routes(edit router)
  sweeps.add_routes(edit router)
  router.health("/healthz", () => true)
}

// HOSTS lists the names that the server answers to, and DATABASE_URL names the database.
fn main() {
  system.private_file_modes()  // so that this machine's other users can't read what it saves
  host = settings.host("HOST") else "127.0.0.1"
  port = settings.port("PORT") else 8080
  admin_token = Keys.get("ADMIN_TOKEN") else fail config.invalid("ADMIN_TOKEN", "it isn't set")
  if not keys.has_min_size(admin_token, 16) {
    fail config.invalid("ADMIN_TOKEN", "it's under 16 bytes, so it could be guessed")
  }

  // Judging a large selection takes seconds of CPU time, in the middle of its transaction. It
  // also takes about 700 bytes for each discarded file in the catalog.
  http_config = http.Config {
    max_body: 1 << 20,
    cpu: 10s,
    time_limit: 2m,  // This includes a write's wait for its turn.
    memory: 1 << 30,
    staff_role: Int(Role.staff),
  }

  // Check the settings first, since a migration can't be undone.
  http_config.validate(host)

  // Each write waits for its turn (turns.stet). So what a handler has checked is still true when it
  // commits.
  var opened = db.open_from_settings(db.all_read_committed())

  // This leaves time to judge. Any longer, and the locks of a copy that died would outlast a retry.
  opened.idle_transaction_timeout = 10s
  opened.migrate<database.Migrations>()

  // Up to four cores serve requests. They share what's created above, and the database's
  // connections. Each has its own copy of anything that's created inside this call
  // (`stet doc SERVICE.cores`).
  cores.each(config.core_count(port), _ => {
    with Db = opened {
      http.serve(
        host,
        port,
        http_config,
        request => access.sign_in(request, admin_token),
        refusals.reply,
        add_routes,
      )
    }
  })
}
