// A service that keeps surveyors' points in Postgres, and says where each falls on a tiled Web
// Mercator map. Any number of copies can share the database. NOTES.md lists what must always hold.

import cores
import settings
import system
import server/account
import server/config
import server/db { Db }
import server/http
import server/members
import server/session
import server/session_sql
import server/slots
import ./accounts
import ./database
import ./points
import ./quota
import ./retries
import ./search
import ./shares
import ./tags
import ./turns

// Only these write to the database. A new writer of points has to store the right pixel too.
claim never uses Db.write except [
  points.insert_point,
  points.insert_tags,
  points.delete_point,
  quota.take_next_id,
  retries.remember,
  retries.clear_free_keys,
  shares.give_share,
  shares.end_share,
]

// A request only signs someone up once it has passed the check of its join code.
claim before members.sign_up_by_name(request, _) { accounts.check_join_code(request) returned _ }

fn add_routes(edit router: http.Router<Text>) {
  accounts.add_routes(edit router)
  points.add_routes(edit router)
  search.add_routes(edit router)
  tags.add_routes(edit router)
  shares.add_routes(edit router)
  router.staff_background(retries.clear_free_keys)
  router.health("/healthz", () => true)
}

// HOSTS lists the names that the server answers to, and DATABASE_URL names the database.
fn main() {
  system.private_file_modes()
  host = settings.host("HOST") else "127.0.0.1"
  port = settings.port("PORT") else 8080
  connections = settings.int("SQL_POOL", 1, 256) else 16
  joining = accounts.read_joining()
  session.bearer_only()
  account.reserve_hash_memory()

  // Check the settings first, since a migration can't be undone.
  http_config = http.Config { max_body: 65_536 }
  http_config.validate(host)

  // The rules that span rows are the two quotas and a save's key, which take their own locks.
  var opened = db.open_from_settings(db.all_read_committed())
  opened.set_max_connections(connections)
  opened.migrate<database.Migrations>()

  // The cores share one count of the searches that are running.
  with slots.Slots = slots.SlotTable.new(),
      settings.Given = settings.give(turns.capacity(connections)),
      settings.Given = settings.give(joining) {
    cores.each(config.core_count(port), _ => {
      with Db = opened, session.Sessions = session_sql.in_db() {
        http.serve(host, port, http_config, accounts.identify, http.json_errors, add_routes)
      }
    })
  }
}
