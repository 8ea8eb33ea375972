// Phosphate Control Records: an API on Postgres for boiler water tests. Any number of copies can
// share the database. NOTES.md lists the rules that must always hold.

import cores
import keys
import settings
import smtp
import system
import server/config
import server/db { Db }
import server/db_query
import server/http
import server/mail
import server/slots
import ./access { Role }
import ./accounts
import ./bands
import ./database
import ./digests
import ./fields
import ./mailer
import ./plants
import ./queries
import ./samples
import ./searches
import ./trials

// No route or job adds a sample without meeting that function's conditions.
claim never uses access.own_samples except [samples.try_to_store]

// Every filter and sort order is applied to rows that the caller may see.
claim never uses db_query.table except [fields.sample_table]

// A search can be slow, so it's only ever run in a slot, and can't take every connection.
claim before queries.page(_, _, _, _) inside slots.run_when_free { true }
claim before queries.count(_, _, _) inside slots.run_when_free { true }
claim before trials.count(_, _, _, _, _) inside slots.run_when_free { true }

fn add_routes(edit router: http.Router<Text>, relay: mail.Relay, sender: smtp.Address) {
  from relay

  plants.add_routes(edit router)
  accounts.add_routes(edit router)
  bands.add_routes(edit router)
  samples.add_routes(edit router)
  queries.add_routes(edit router)
  searches.add_routes(edit router)
  trials.add_routes(edit router)
  router.background(digests.queue_when_due)
  router.background(() => mailer.send_queued(relay, sender))
  router.health("/healthz", () => true)
}

fn open_relay() -> mail.Relay {
  relay = mail.relay("SMTP")
  if settings.has("SMTP_LOGIN") { relay.with_login_from_env("SMTP_LOGIN") } else { relay }
}

// HOSTS lists the names that the server answers to, and DATABASE_URL names the database.
fn main() {
  system.private_file_modes()  // so that this machine's other users can't read what it saves
  host = settings.host("HOST") else "127.0.0.1"
  port = settings.port("PORT") else 8080
  admin_token = Keys.get("ADMIN_TOKEN") else fail config.invalid("ADMIN_TOKEN", "it isn't set")
  if not keys.has_min_size(admin_token, 16) {
    fail config.invalid("ADMIN_TOKEN", "it's under 16 bytes, so it could be guessed")
  }

  sender = settings.parsed("MAIL_FROM", smtp.Address.parse, "an email address")
    else fail config.invalid("MAIL_FROM", "it isn't set")
  relay = open_relay()
  http_config = http.Config { max_body: 65_536, staff_role: Int(Role.admin) }

  // Check the settings first, since a migration can't be undone.
  http_config.validate(host)

  // Transactions behave as if they ran one at a time, across all copies of the server. So what a
  // handler has checked is still true when it commits.
  var opened = db.open_from_settings(db.all_serializable())
  opened.migrate<database.Migrations>()

  // Up to four cores serve requests. They share what's created above, and the database's
  // connections. Each has its own copy of anything that's created inside this call.
  cores.each(config.core_count(port), _ => {
    with Db = opened {
      http.serve(
        host,
        port,
        http_config,
        request => access.sign_in(request, admin_token),
        http.json_errors,
        router => add_routes(edit router, relay, sender),
      )
    }
  })
}
