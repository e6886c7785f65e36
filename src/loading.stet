// Reads distributors' histories from the database. A large market's don't all fit in memory, so
// each is read by itself, for the caller to sum up before it reads the next.
import sql { Row }
import time { Date, YearMonth }
import server/db { Tx }
import ./access { Manager }
import ./distributors { Distributor }
import ./gift_sets { ItemUnits, units_of }
import ./history { History, Month }
import ./ledgers { Ledger }
import ./periods { Period }
import ./products
import ./shipments
import ./stock
import ./waiting

// A market's distributors that had begun trading by the end of `through`.
pub fn distributors_begun(
  manager: Manager,
  edit tx: Tx,
  market: Str,
  through: YearMonth,
) -> List<Distributor> {
  tx.all<Distributor>("""
    select * from {access.distributors(manager)}
    where market = {market} and first_day <= {through.last_day()} order by code
    """)
}

// Whose records to read, up to which day, and for which caller.
data Source {
  manager: read Manager,
  distributor: Str,
  trading: Period,        // Its days, up to the end of the month that was asked about.
  reports: List<Period>,  // Those that begin on one of them, in order.
}

fn Source.new(
  manager: Manager,
  edit tx: Tx,
  distributor: Distributor,
  through: YearMonth,
) -> Source {
  trading = trading_days(distributor, through)
  reports = tx.all<Period>("""
    select * from {access.reports(manager)}
    where distributor = {distributor.code} and first_day <= {trading.last_day} order by first_day
    """)
  Source { manager, distributor: distributor.code, trading, reports }
}

fn trading_days(distributor: Distributor, through: YearMonth) -> Period {
  last_day = min(distributor.last_day else through.last_day(), through.last_day())
  Period { first_day: distributor.first_day, last_day }
}

fn Source.last_month(self) -> YearMonth { @trading.last_day.year_month() }

// Returns none for a distributor that stopped before the end of `through`, since its leftover stock
// isn't its market's.
pub fn history_if_trading(
  manager: Manager,
  edit tx: Tx,
  distributor: Distributor,
  through: YearMonth,
) -> History? {
  claim if succeeds {
    (result is none) == (distributor.last_day is some(day) and day < through.last_day())
  }

  if distributor.last_day is some(last_day) and last_day < through.last_day() { return none }
  Source(manager, edit tx, distributor, through).history(edit tx)
}

// Just the months of its history, even if it has stopped.
pub fn all_months(
  manager: Manager,
  edit tx: Tx,
  distributor: Distributor,
  through: YearMonth,
) -> List<Month> {
  Source(manager, edit tx, distributor, through).months(edit tx)
}

fn Source.history(self, edit tx: Tx) -> History {
  opening_stock = @opening_stock(edit tx)
  months = @months(edit tx)
  missing = @trading.runs_outside(@reports)
  next_arrivals = @next_arrivals(edit tx)
  History {
    distributor: @distributor,
    arrived_since_reports: match missing.last() {
      some(run) if run.last_day == @trading.last_day => @arrived_in(edit tx, run)
      else => ItemUnits()
    },
    waiting_days: @waiting_days(edit tx, low_items(opening_stock, months, next_arrivals.keys())),
    ledger: @ledger(edit tx),
    opening_stock,
    months,
    missing,
    next_arrivals,
  }
}

data ItemTotal is Row { item: Text, units: Int }

fn Source.opening_stock(self, edit tx: Tx) -> ItemUnits {
  rows = tx.all<ItemTotal>(
    "select * from {access.opening_stock(@manager)} where distributor = {@distributor}"
  )
  Map.of(rows, row => (row.item, row.units))
}

fn Source.arrived_in(self, edit tx: Tx, days: Period) -> ItemUnits {
  rows = tx.all<ItemTotal>("""
    select item, sum(units)::bigint as units
    from {shipments.lines_to(@manager, @distributor)} line
    where arrival between {days.first_day} and {days.last_day}
    group by item
    """)
  Map.of(rows, row => (row.item, row.units))
}

data Due is Row { item: Text, arrival: Date }

// For each item that's in transit at the history's end, the first day that any of it arrives.
fn Source.next_arrivals(self, edit tx: Tx) -> Map<Text, Date> {
  rows = tx.all<Due>("""
    select item, min(arrival) as arrival
    from {shipments.lines_to(@manager, @distributor)} line
    where shipped_on <= {@trading.last_day} and arrival > {@trading.last_day}
      and units > 0
    group by item
    """)
  Map.of(rows, row => (row.item, row.arrival))
}

fn Source.months(self, edit tx: Tx) -> List<Month> {
  claim if succeeds {
    history.counts_reported_days(result, @reports, @trading.last_day.year_month())
  }

  claim if succeeds { history.counts_owed_days(result, @trading) }

  var months = history.empty_months(@trading, @reports)
  @add_shipments(edit tx, edit months)
  @add_sales(edit tx, edit months)
  months
}

// The database's rules keep shipments, arrivals and reports within their distributor's months.
fn month_index(month: YearMonth, months: [Month]) -> Int { months[0].month.months_until(month) }

spec fn keeps_days(months: [Month], before: [Month]) -> Bool {
  months.size == before.size and every at, each in months {
    each.month == before[at].month and each.days == before[at].days
  }
}

data Shipped is Row { shipped_in: YearMonth, arrives_in: YearMonth, item: Text, units: Int }

fn Source.add_shipments(self, edit tx: Tx, edit months: List<Month>) {
  claim keeps_days(months, old months)

  // Naming a month is slow, so it's done for each total, and not for each line.
  rows = tx.all<Shipped>("""
    select to_char(shipped_in, 'YYYY-MM') as shipped_in, to_char(arrives_in, 'YYYY-MM') as arrives_in,
      item, sum(units)::bigint as units
    from (
      select *, date_trunc('month', shipped_on::timestamp) as shipped_in,
        date_trunc('month', arrival::timestamp) as arrives_in
      from {shipments.lines_to(@manager, @distributor)} line
    ) dated
    where shipped_on <= {@trading.last_day}
    group by dated.shipped_in, dated.arrives_in, item
    """)
  last_month = @last_month()
  for row in rows {
    months[month_index(row.shipped_in, months)].shipped.get_or_insert(row.item, 0) += row.units
    if row.arrives_in > last_month { continue }

    months[month_index(row.arrives_in, months)].arrived.get_or_insert(row.item, 0) += row.units
  }
}

data Sold is Row { month: YearMonth, product: Text, units: Size }

// Gift sets were spread before they're unpacked here, so a set's items all fall in the same month.
fn Source.add_sales(self, edit tx: Tx, edit months: List<Month>) {
  claim keeps_days(months, old months)

  rows = tx.all<Sold>("""
    select month, product, sum(units)::bigint as units
    from {access.sales(@manager)}
    where distributor = {@distributor} and month <= {@last_month()} group by month, product
    """)
  codes = Set.of(rows.map(row => row.product)).keys()
  contents = products.contents_of(@manager, edit tx, @distributor, codes)
  for row in rows {
    edit month = months[month_index(row.month, months)]
    gift_sets.unpack(edit month.sold, contents[row.product], row.units)
  }
}

// ## Arrivals and sales since the first gap

// Years of daily reports have too many lines to read in one statement.
const spans_at_once = 100

// An item's or a product's units, and beside each, the position of the span that it falls in.
data SpanUnits is Row { code: Text, spans: List<Size>, units: List<Int> }

fn SpanUnits.add_to(self, edit by_span: List<Int>, times: Int) {
  for at, span in @spans { by_span[span] += times * @units[at] }
}

fn Source.ledger(self, edit tx: Tx) -> Ledger {
  var ledger = Ledger(@trading, @reports)
  for first in 1..ledger.spans.size by spans_at_once {
    starts = ledger.spans[first..].first_items(spans_at_once).map(span => span.first_day)
    next = ledger.spans.get(first + starts.size)?.first_day
    days = Period { first_day: starts[0], last_day: next?.plus_days(-1) else @trading.last_day }
    for item, units in @changes_by_span(edit tx, days, starts) { ledger.record(item, first, units) }
  }

  ledger
}

// By item, the arrivals less the sales in each span of `days`. `starts` has their first days.
fn Source.changes_by_span(self, edit tx: Tx, days: Period, starts: [Date]) -> Map<Text, List<Int>> {
  var changes = Map<Text, List<Int>>()
  nothing = List.filled(starts.size, 0)
  for row in @arrivals_by_span(edit tx, days, starts) {
    row.add_to(edit changes.get_or_insert(row.code, nothing), times: 1)
  }

  sales = @sales_by_span(edit tx, days, starts)
  contents = products.contents_of(@manager, edit tx, @distributor, sales.map(row => row.code))
  for row in sales {
    for content in contents[row.code] {
      row.add_to(edit changes.get_or_insert(content.item, nothing), times: -content.quantity)
    }
  }

  changes
}

fn Source.arrivals_by_span(self, edit tx: Tx, days: Period, starts: [Date]) -> List<SpanUnits> {
  tx.all<SpanUnits>("""
    select item as code, array_agg(span) as spans, array_agg(units) as units
    from (
      select item, width_bucket(arrival, {starts}::date[]) - 1 as span, sum(units)::bigint as units
      from {shipments.lines_to(@manager, @distributor)} line
      where arrival between {days.first_day} and {days.last_day}
      group by item, span
    ) totals
    group by item
    """)
}

// The sales of the reports that begin on `days`, without any that were spread to a later month.
fn Source.sales_by_span(self, edit tx: Tx, days: Period, starts: [Date]) -> List<SpanUnits> {
  tx.all<SpanUnits>("""
    select product as code, array_agg(width_bucket(first_day, {starts}::date[]) - 1) as spans, array_agg(units) as units
    from {access.sales(@manager)}
    where distributor = {@distributor} and first_day between {days.first_day} and {days.last_day}
      and month <= {days.last_day.year_month()} and units > 0
    group by product
    """)
}

// ## Days spent waiting for goods

// Counts them for each item in `held`, which is what `low_items` returns.
fn Source.waiting_days(self, edit tx: Tx, held: ItemUnits) -> Map<Text, Size> {
  recent = Period.of_months(@last_month(), stock.period_months)
  recent_reports = @reports.filter(report => report.last_day >= recent.first_day)
  if held.is_empty() or recent_reports.is_empty() { return Map() }

  arrivals = @arrivals_by_item(edit tx, held.keys(), recent)
  sales = @sales_by_report(edit tx, held.keys(), recent_reports, recent)
  Map.of(held.keys(), item => {
    // A report's sales only come off once it has ended, even those that fall in earlier months.
    at_start = held[item] + units_of(sales[0].sold_earlier, item)
    (item, waiting.days(at_start, arrivals[item], sales.map(each => each.of_item(item, recent))))
  })
}

// The items that may have run out, and arrived in the recent period or are in transit, with what
// the months before it leave of each. No other can have waited, so only these are read day by day.
fn low_items(opening_stock: ItemUnits, months: [Month], in_transit: [Text]) -> ItemUnits {
  recent = stock.recent(months)
  before = months[..months.size - recent.size]
  var low = ItemUnits()
  for item in Set.of(recent.flat_map(month => month.arrived.keys()) + in_transit) {
    held = units_of(opening_stock, item)
      + before.sum(month => units_of(month.arrived, item) - units_of(month.sold, item))
    if waiting.may_run_out(held, recent.map(month => month.of_item(item))) { low[item] = held }
  }

  low
}

data ArrivesOn is Row { item: Text, arrival: Date, units: Size }

// What arrives on `days`, or is in transit at their end.
fn Source.arrivals_by_item(
  self,
  edit tx: Tx,
  items: [Text],
  days: Period,
) -> Map<Text, List<waiting.Arrival>> {
  var arrivals = Map<Text, List<waiting.Arrival>>()
  for row in tx.all<ArrivesOn>("""
    select item, arrival, sum(units)::bigint as units
    from {shipments.lines_to(@manager, @distributor)} line
    where arrival >= {days.first_day} and shipped_on <= {days.last_day}
      and item = any({items})
    group by item, arrival
    """) {
    arrival = waiting.Arrival { day: row.arrival.day_number(), units: row.units }
    arrivals.get_or_insert(row.item, []).push(arrival)
  }

  arrivals
}

// A whole report, and the part of its sales that falls before the recent period.
data ReportSales { days: Period, sold: ItemUnits = Map(), sold_earlier: ItemUnits = Map() }

fn ReportSales.of_item(self, item: Str, recent: Period) -> waiting.Report {
  waiting.Report {
    first_day: max(@days.first_day, recent.first_day).day_number(),
    last_day: min(@days.last_day, recent.last_day).day_number(),
    ends_on: @days.last_day.day_number(),
    sold: units_of(@sold, item),
  }
}

data SoldIn is Row { first_day: Date, product: Text, units: Size, earlier: Size? }

// The sales of each product that holds one of `items`, in the reports that touch the recent period.
fn Source.sales_by_report(
  self,
  edit tx: Tx,
  items: [Text],
  reports: [Period],
  recent: Period,
) -> List<ReportSales> {
  codes = products.holding(@manager, edit tx, @distributor, items)
  contents = products.contents_of(@manager, edit tx, @distributor, codes)
  rows = tx.all<SoldIn>("""
    select first_day, product, sum(units)::bigint as units,
      (sum(units) filter (where month < {recent.first_day.year_month()}))::bigint as earlier
    from {access.sales(@manager)}
    where distributor = {@distributor} and first_day between {reports[0].first_day} and {recent.last_day}
      and product = any({codes}) and units > 0
    group by first_day, product
    """)
  var sales = Map.of(reports, days => (days.first_day, ReportSales { days }))
  for row in rows {
    edit report = sales[row.first_day]
    gift_sets.unpack(edit report.sold, contents[row.product], row.units)
    if row.earlier is some(units) {
      gift_sets.unpack(edit report.sold_earlier, contents[row.product], units)
    }
  }

  sales.values()
}
