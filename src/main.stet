// An exporter's service that compares its shipments with what its distributors report selling. Any
// number of copies can share the database. database.stet has the tables, and access.stet says who
// may reach them.
//
// What must never happen, and what stops it:
// - Spreading a report gains or loses a unit. `spreading.spread` and `reports.sales_of` claim not
//   to.
// - A gift set counts as anything but its contents. `gift_sets.unpack` claims that it doesn't.
// - A missing report is read as zero sales. `history.empty_months` claims that its days don't count
//   as reported, and monthly.stet, estimates.stet, stock.stet and summaries.stet that it leaves a
//   figure unknown or estimated.
// - A missing report is estimated to have sold goods that weren't there, or that a later report
//   sold. `estimates.within_supply` claims that it isn't, and loading.tests checks that against
//   shelves that run empty.
// - Rounding adds a unit or more to an estimate. `summaries.summarize` claims to round only its
//   totals, and loading.tests compares those with the unrounded figures.
// - An item that was out of stock, if only by an estimate, with no recent sales, is shown as unsold
//   before a report covers a day since more arrived. `stock.position` claims that it's unknown,
//   and loading.tests checks each summary against a model.
// - Days spent waiting for goods make an item look slow. `waiting.days` claims to find those before
//   a launch, `stock.position` claims to leave them out, and loading.tests checks the result
//   against shoppers whose pace it knows.
// - A line of 0 units changes a figure, a flag or a list of items. `summaries.book` claims to have
//   just the items with a unit supplied, in transit or sold, and summaries.tests adds such lines
//   everywhere.
// - A unit that was shipped is both supplied and in transit, or neither. `stock.position` claims
//   that they add up, and the database keeps each arrival between its shipping day and its
//   distributor's last.
// - Goods in transit add to stock or estimated sales, or raise an alarm. `stock.position` claims
//   that stock is within what has arrived, `flags.transit_raises_no_alarm` is proved, and
//   summaries.tests adds such shipments to drawn histories.
// - Records with no time in transit get other figures than they did. Both fields default to no
//   delay, and shipments.tests opens rows that were stored without them.
// - A market is flagged on too few reports. `flags.status` and `summaries.summarize` claim not to,
//   and `summaries.book` claims that coverage counts the days that reports really cover.
// - Signing a distributor that has no goods, and has reported every day, changes its market's flag.
//   `summaries.signing_keeps_the_flag` is proved, and summaries.tests signs one in drawn histories.
// - A market with no new distributor is measured by less than the whole recent period. The other
//   lemmas at the end of summaries.stet prove that it isn't.
// - One distributor's or market's records count in another's figures. summaries.tests and
//   monthly.tests compare every figure with the model in model.tests.
// - A market's long history leaves it, and the overview, with no answer. loading.stet reads one
//   distributor at a time, and test/many_distributors.py tries each route with more than would fit.
// - A sale or a shipment is counted twice. Each is saved under its own key, and an exclusion
//   constraint refuses a second report for any of a distributor's days.
// - Someone without an account sees or changes the figures. A statement can only name a table
//   through access.stet, whose functions need a caller, and main.tests tries each route.
// - A token is used after it has ended. Those callers are only made by looking it up again in the
//   request's transaction, and package.stet allows no others.
// - The admin has a token besides ADMIN_TOKEN. A constraint refuses to store one.

import cores
import keys
import settings
import system
import server/config
import server/db { Db, Tx }
import server/http
import ./access { Login, Role }
import ./accounts
import ./database
import ./distributors
import ./items
import ./markets
import ./problems
import ./products
import ./reports
import ./sell_through
import ./shipments

fn add_routes(edit router: http.Router<Login>) {
  accounts.add_routes(edit router)
  items.add_routes(edit router)
  markets.add_routes(edit router)
  distributors.add_routes(edit router)
  products.add_routes(edit router)
  shipments.add_routes(edit router)
  reports.add_routes(edit router)
  sell_through.add_routes(edit router)
  router.health("/healthz", () => true)
}

// HOSTS lists the names that the server answers to, and DATABASE_URL names the database.
pub fn main() {
  system.private_file_modes()  // so that this machine's other users can't read what it saves
  host = settings.host("HOST") else "127.0.0.1"
  port = settings.port("PORT") else 8080
  admin_token = Keys.get("ADMIN_TOKEN") else fail config.invalid("ADMIN_TOKEN", "it isn't set")
  if not keys.has_min_size(admin_token, 16) {
    fail config.invalid("ADMIN_TOKEN", "it's under 16 bytes, so it could be guessed")
  }

  http_config = http.Config { max_body: 1 << 20, staff_role: Int(Role.staff) }

  // Check the settings first, since a migration can't be undone.
  http_config.validate(host)

  // Transactions behave as if they ran one at a time, across all copies of the server. So what a
  // handler has checked is still true when it commits.
  var opened = db.open_from_settings(db.all_serializable())
  opened.migrate<database.Migrations>()

  // Up to four cores serve requests. They share what's created above, and the database's
  // connections. Each has its own copy of anything that's created inside this call.
  cores.each(config.core_count(port), _ => {
    with Db = opened {
      http.serve(
        host,
        port,
        http_config,
        request => access.sign_in(request, admin_token),
        problems.respond,
        add_routes,
      )
    }
  })
}
