// An exporter's service that compares its shipments with what its distributors report selling. Any
// number of copies can share the database. database.stet has the tables, and access.stet says who
// may reach them.
//
// These are the rules of NOTES.md, with its numbers and words. After each is what keeps it. A
// function that's named has a claim or is a lemma, and README.md says how far those go.
//  1. Spreading a report across months never gains or loses a unit: `spreading.spread` and
//     `reports.sales_of`.
//  2. A gift set counts as exactly its contents: `gift_sets.unpack`.
//  3. A missing report is never read as zero sales: `history.empty_months`, `monthly.month_row`,
//     `estimates.by_month`, `stock.position` and `summaries.summarize`.
//  4. No market is flagged on too few reports: `bookkeeping.book`, `flags.status` and
//     `summaries.summarize`.
//  5. Signing an idle distributor never takes away or changes a flag:
//     `summaries.signing_keeps_the_flag` and summaries.tests.
//  6. A launch is never shown as unsold, or flagged, before a report has seen it: `stock.position`
//     and simulations/come_and_go.tests.
//  7. Missing days never sell goods that the records show weren't there: `estimates.within_supply`
//     and simulations/empty_shelves.tests.
//  8. Rounding adds less than one unit to a summary's estimate: `summaries.summarize` and
//     simulations/slow_items.tests.
//  9. Days spent waiting for goods never make an item look slow: `waiting.days`, `stock.position`
//     and simulations/stop_and_start.tests.
// 10. A line of 0 units never changes a figure, a flag or which items are listed:
//     `bookkeeping.book` and summaries.tests.
// 11. Every unit shipped is either supplied or in transit: `stock.position`, and the database's
//     rules on arrival days.
// 12. Goods in transit never add to stock or estimated sales, or raise an alarm: `stock.position`,
//     `flags.transit_raises_no_alarm` and summaries.tests.
// 13. No sale or shipment is counted twice: primary keys, and the constraint day_reported_once.
// 14. One distributor's or market's records never count in another's figures: summaries.tests and
//     monthly.tests, which compare every figure with model.tests.
// 15. A long history never leaves a market, or the overview, with no answer: loading.stet reads one
//     distributor at a time, which test/many_distributors.py checks.
// 16. Nobody sees or changes the figures without a current token: the callers in access.stet, the
//     limits in package.stet, the constraint admin_token_unstored, and main.tests.

import cores
import keys
import settings
import system
import server/config
import server/db { Db, Tx }
import server/http
import ./access { Login, Role }
import ./accounts
import ./database
import ./distributors
import ./items
import ./markets
import ./problems
import ./products
import ./reports
import ./sell_through
import ./shipments

fn add_routes(edit router: http.Router<Login>) {
  accounts.add_routes(edit router)
  items.add_routes(edit router)
  markets.add_routes(edit router)
  distributors.add_routes(edit router)
  products.add_routes(edit router)
  shipments.add_routes(edit router)
  reports.add_routes(edit router)
  sell_through.add_routes(edit router)
  router.health("/healthz", () => true)
}

// HOSTS lists the names that the server answers to, and DATABASE_URL names the database.
pub fn main() {
  system.private_file_modes()  // so that this machine's other users can't read what it saves
  host = settings.host("HOST") else "127.0.0.1"
  port = settings.port("PORT") else 8080
  admin_token = Keys.get("ADMIN_TOKEN") else fail config.invalid("ADMIN_TOKEN", "it isn't set")
  if not keys.has_min_size(admin_token, 16) {
    fail config.invalid("ADMIN_TOKEN", "it's under 16 bytes, so it could be guessed")
  }

  http_config = http.Config { max_body: 1 << 20, staff_role: Int(Role.staff) }

  // Check the settings first, since a migration can't be undone.
  http_config.validate(host)

  // Transactions behave as if they ran one at a time, across all copies of the server. So what a
  // handler has checked is still true when it commits.
  var opened = db.open_from_settings(db.all_serializable())
  opened.migrate<database.Migrations>()

  // Up to four cores serve requests. They share what's created above, and the database's
  // connections. Each has its own copy of anything that's created inside this call.
  cores.each(config.core_count(port), _ => {
    with Db = opened {
      http.serve(
        host,
        port,
        http_config,
        request => access.sign_in(request, admin_token),
        problems.respond,
        add_routes,
      )
    }
  })
}
