// An invoicing service that reports sales tax as it's paid. Any number of copies can share the
// database. NOTES.md lists the rules that must always hold.

import cores
import keys
import settings
import system
import server/config
import server/db { Db, Tx }
import server/http
import ./access
import ./accounts
import ./billing
import ./customers
import ./database
import ./documents
import ./entries
import ./jobs
import ./payments
import ./periods
import ./receipts
import ./refusal
import ./transfers

fn add_routes(edit router: http.Router<Text>) {
  accounts.add_routes(edit router)
  customers.add_routes(edit router)
  jobs.add_routes(edit router)
  billing.add_routes(edit router)
  receipts.add_routes(edit router)
  payments.add_routes(edit router)
  transfers.add_routes(edit router)
  documents.add_routes(edit router)
  entries.add_routes(edit router)
  periods.add_routes(edit router)
  router.health("/healthz", () => true)
}

// HOSTS lists the names that the server answers to, and DATABASE_URL names the database.
fn main() {
  system.private_file_modes()  // so that this machine's other users can't read what it saves
  host = settings.host("HOST") else "127.0.0.1"
  port = settings.port("PORT") else 8080
  admin_token = Keys.get("ADMIN_TOKEN") else fail config.invalid("ADMIN_TOKEN", "it isn't set")
  if not keys.has_min_size(admin_token, 16) {
    fail config.invalid("ADMIN_TOKEN", "it's under 16 bytes, so it could be guessed")
  }

  // These leave room for the longest invoice, and for spreading all of the largest job's receipts.
  http_config = http.Config { max_body: 512 << 10, cpu: 2s, time_limit: 60s }

  // Check the settings first, since a migration can't be undone.
  http_config.validate(host)

  // Locks keep what a handler has checked true until it commits, across all copies of the server:
  // a job's in src/books, and the periods' in src/access. Serializable transactions would
  // conflict even on different jobs, since all of them add to the ends of the same indexes.
  var opened = db.open_from_settings(db.all_read_committed())
  opened.migrate<database.Migrations>()

  // Up to four cores serve requests. They share what's created above, and the database's
  // connections. Each has its own copy of anything that's created inside this call.
  cores.each(config.core_count(port), _ => {
    with Db = opened {
      http.serve(
        host,
        port,
        http_config,
        request => access.sign_in(request, admin_token),
        refusal.reply,
        add_routes,
      )
    }
  })
}
