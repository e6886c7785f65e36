// Distributors' sales reports. Each covers a run of days, such as a week or a month, and is stored
// already spread across calendar months, under the distributor's own codes.
import error
import json { Json }
import sql { Row }
import time { Date, YearMonth }
import server/db { Page, Tx }
import server/http
import server/verbs { Verbs }
import ./access { Login, Manager }
import ./distributors
import ./fields { Code, Day, Paging, Units }
import ./periods { Period }
import ./products { ProductCode }
import ./spreading { MonthShare }

pub fn add_routes(edit router: http.Router<Login>) {
  router.query("GET /distributors/:distributor/reports", list_reports)
  router.query("GET /distributors/:distributor/reports/:first_day", show_report)
  router.change("PUT /distributors/:distributor/reports/:first_day", put_report)
  router.change("DELETE /distributors/:distributor/reports/:first_day", delete_report)
}

const max_days = 366
const max_lines = 5000
const max_units = 100_000_000  // Over all of its lines. This keeps rates and percentages in range.

data Line is Json { product: ProductCode, units: Units }

// `lines` has no default, since a report without any says that nothing was sold.
data ReportInput is Json { last_day: Day, lines: List<Line> }

data Sale is Row { distributor: Text, first_day: Date, product: Text, month: YearMonth, units: Int }

// This replaces any report with the same first day. The database refuses one that overlaps another.
fn put_report(
  manager: Manager,
  edit tx: Tx,
  distributor: Code,
  first_day: Day,
  report: ReportInput,
) {
  _ = distributors.get(manager, edit tx, distributor)
  period = checked_period(first_day, report.last_day, time.date(Clock.now()))
  if report.lines.size > max_lines {
    fail fields.invalid("lines", "can't be more than {max_lines}")
  }

  if report.lines.sum(line => line.units) > max_units {
    fail fields.invalid("lines", "can't come to more than {max_units} units")
  }

  // Leaving out an unknown code would read its sales as zero, so the whole report is refused.
  products.check_codes(manager, edit tx, distributor, report.lines.map(line => line.product))

  tx.execute("""
    delete from {access.reports(manager)} where distributor = {distributor} and first_day = {first_day}
    """)
  tx.execute("""
    insert into {access.reports(manager)} (distributor, first_day, last_day)
    values ({distributor}, {period.first_day}, {period.last_day})
    """)
  _ = tx.insert_all(
    access.sales(manager),
    report.lines.flat_map(line => sales_of(distributor, period, line)),
  )
}

fn checked_period(first_day: Date, last_day: Date, today: Date) -> Period {
  period = error.check_field("last_day", Period.of(first_day, last_day), "is before the first day")
  if last_day > today { fail fields.invalid("last_day", "is in the future") }
  if period.days() > max_days {
    fail fields.invalid("last_day", "makes it over {max_days} days")
  }

  period
}

fn sales_of(distributor: Str, period: Period, line: Line) -> List<Sale> {
  claim result.sum(sale => sale.units) == line.units

  spreading.spread(line.units, period).map(share => Sale {
    distributor,
    first_day: period.first_day,
    product: line.product,
    month: share.month,
    units: share.units,
  })
}

fn list_reports(manager: Manager, edit tx: Tx, distributor: Code, paging: Paging) -> Page<Period> {
  _ = distributors.get(manager, edit tx, distributor)
  rows = access.reports(manager).where("distributor = {distributor}")
  tx.page<Period>(rows, "first_day", paging.page())
}

data SpreadLine { product: Text, units: Int, months: List<MonthShare> }
data Report is Json { first_day: Date, last_day: Date, lines: List<SpreadLine> }

fn show_report(manager: Manager, edit tx: Tx, distributor: Code, first_day: Day) -> Report {
  period = error.found(tx.one<Period>("""
    select * from {access.reports(manager)} where distributor = {distributor} and first_day = {first_day}
    """))
  sales = tx.all<Sale>("""
    select * from {access.sales(manager)}
    where distributor = {distributor} and first_day = {first_day} order by product, month
    """)
  lines = sales.group_by(sale => sale.product).map((product, shares) => SpreadLine {
    product,
    units: shares.sum(sale => sale.units),
    months: shares.map(sale => MonthShare { month: sale.month, units: sale.units }),
  })

  Report { first_day, last_day: period.last_day, lines }
}

// Its days are then missing again.
fn delete_report(manager: Manager, edit tx: Tx, distributor: Code, first_day: Day) {
  tx.must_change("""
    delete from {access.reports(manager)} where distributor = {distributor} and first_day = {first_day}
    """)
}
