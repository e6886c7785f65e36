// A slow, plain model of the figures, written from NOTES.md and README.md. It goes through the days
// one by one, and mustn't call the server's code, or one slip would change both.
import time { Date, YearMonth }

// ## Records

// Units or quantities, by an item's or a product's code.
pub type Lines = Map<Text, Int>

pub data Market { short_below_weeks: Int, overstocked_above_weeks: Int }
pub data Report { first_day: Date, last_day: Date, lines: Lines }
pub data Shipment { distributor: Text, day: Date, arrives_on: Date? = none, lines: Lines }

pub data Distributor {
  code: Text,
  market: Text,
  first_day: Date,
  last_day: Date?,
  transit_days: Int = 0,
  products: Map<Text, Lines> = Map(),
  opening_stock: Lines = Map(),
  reports: List<Report> = [],
}

pub data Records {
  markets: Map<Text, Market> = Map(),
  distributors: List<Distributor> = [],  // In order of their codes.
  shipments: Map<Text, Shipment> = Map(),
}

pub fn Report.days(self) -> List<Date> { @first_day.through(@last_day) }

pub fn Distributor.trades_on(self, day: Date) -> Bool {
  @first_day <= day and day <= (@last_day else day)
}

pub fn Distributor.arrival(self, shipment: Shipment) -> Date {
  shipment.arrives_on else Date.from_day_number(shipment.day.day_number() + @transit_days)
}

// Whether it's trading both when the shipment leaves and when it arrives.
pub fn Distributor.can_receive(self, shipment: Shipment) -> Bool {
  @trades_on(shipment.day) and @trades_on(@arrival(shipment))
}

pub fn Distributor.has_reported(self, day: Date) -> Bool {
  @reports.any(report => report.first_day <= day <= report.last_day)
}

// ## Months

fn days_of(month: YearMonth) -> List<Date> { month.first_day().through(month.last_day()) }

// The part of a line's `units` that falls in `month`.
fn Report.share(self, units: Int, month: YearMonth) -> Int {
  if @last_day < month.first_day() or @first_day > month.last_day() { return 0 }
  days = @days()
  exact = days.group_by(day => day.year_month()).map((each, its) => (each, units * its.size))
  own = units * days.count(day => day.year_month() == month)
  leftover = units - exact.sum(((_, share)) => share / days.size)
  ahead = exact.count(((other, share)) => {
    share % days.size > own % days.size or (share % days.size == own % days.size and other < month)
  })

  own / days.size + if ahead < leftover { 1 } else { 0 }
}

// One month of some items at one distributor.
data Month {
  month: YearMonth,
  owed_days: Int,
  reported_days: Int,
  shipped: Int,
  arrived: Int,
  sold: Int,
}

fn units_of(lines: Lines, items: [Text]) -> Int { items.sum(item => lines.get(item) else 0) }

fn Records.shipped(self, at: Distributor, items: [Text], is_included: fn(Date) -> Bool) -> Int {
  @shipments.values()
    .filter(shipment => shipment.distributor == at.code and is_included(shipment.day))
    .sum(shipment => units_of(shipment.lines, items))
}

fn Records.arrived(self, at: Distributor, items: [Text], is_included: fn(Date) -> Bool) -> Int {
  @shipments.values()
    .filter(shipment => shipment.distributor == at.code and is_included(at.arrival(shipment)))
    .sum(shipment => units_of(shipment.lines, items))
}

fn Records.months(self, at: Distributor, items: [Text], through: YearMonth) -> List<Month> {
  months = at.first_day.year_month().through(through).map(month => Month {
    month,
    owed_days: days_of(month).count(day => at.trades_on(day)),
    reported_days: days_of(month).count(day => at.has_reported(day)),
    shipped: @shipped(at, items, day => day.year_month() == month),
    arrived: @arrived(at, items, day => day.year_month() == month),
    sold: at.reports.sum(report => {
      report.lines
        .map((code, units) => {
          report.share(units, month) * units_of(at.products[code], items)
        })
        .sum()
    }),
  })

  months.filter(month => month.owed_days > 0)
}

// The rows of a market's monthly table, as JSON.
pub fn Records.monthly_table(self, market: Str, items: [Text], through: YearMonth) -> Text {
  all = @distributors.filter(at => at.market == market).flat_map(at => @months(at, items, through))
  rows = Set.of(all.map(each => each.month)).keys().sorted().map(month => {
    parts = all.filter(each => each.month == month)
    (owed, reported) = (parts.sum(each => each.owed_days), parts.sum(each => each.reported_days))
    sold = parts.sum(each => each.sold)
    object([
      ("month", "\"{month}\""),
      ("shipped", "{parts.sum(each => each.shipped)}"),
      ("arrived", "{parts.sum(each => each.arrived)}"),
      ("sold", if reported == owed { "{sold}" } else { "null" }),
      ("reported_sold", if reported > 0 { "{sold}" } else { "null" }),
      ("expected_days", "{owed}"),
      ("reported_days", "{reported}"),
    ])
  })

  "[{rows.join(",")}]"
}

fn object(fields: [(Str, Text)]) -> Text {
  "\{{fields.map(((name, value)) => "\"{name}\":{value}").join(",")}}"
}

// ## Stock
// Until a summary rounds them, figures that include an estimate are in ten-thousandths of a unit.
// So are weekly sales.

const one_unit = 10_000

// The shipments of an item that left by the end of `through`, and arrive after it.
fn Records.in_transit(self, at: Distributor, item: Text, through: YearMonth) -> List<Shipment> {
  @shipments.values().filter(each => {
    each.distributor == at.code
      and each.day <= through.last_day() < at.arrival(each)
      and units_of(each.lines, [item]) >= 1
  })
}

// What went in and out in three months, estimates included.
data Flow { shipped: Int, arrived: Int, sold: Int }

// One item at one distributor. What follows `is_known` means nothing without it.
data Shelf {
  supplied: Int,
  in_transit: Int,
  to_arrive_on: List<Date>,
  reported_sold: Int,
  is_known: Bool,
  estimated_sold: Int,
  weekly_sales: Int,
  recent: Flow,
  earlier: Flow,
}

fn Shelf.stock(self) -> Int {
  max(one_unit * (@supplied - @reported_sold) - @estimated_sold, 0)
}

// The days of the recent period if `periods_back` is 0, or of the one before it if that's 1.
fn period(through: YearMonth, periods_back: Int) -> List<Date> {
  first = through.plus_months(-2 - 3 * periods_back) else panic("that's a month")
  first.through(through).first_items(3).flat_map(month => days_of(month))
}

fn Distributor.reported_in(self, days: [Date]) -> Int { days.count(day => @has_reported(day)) }

fn Distributor.has_known_stock(self, through: YearMonth) -> Bool {
  owed = @first_day.through(through.last_day())
  missing = owed.size - @reported_in(owed)
  2 * missing <= owed.size and @reported_in(period(through, 0)) > 0
}

// What a gap in a month would have sold, if stock had lasted.
fn demand(months: [Month], of: Month, gap: [Date]) -> Int {
  missing = of.owed_days - of.reported_days
  for distance in 0..months.size {
    near = months.filter(each => each.month.months_until(of.month).abs() <= distance)
    days = near.sum(each => each.reported_days)
    if days >= missing {
      return one_unit * near.sum(each => each.sold) * gap.size / days
    }
  }

  0
}

pub fn Distributor.sold_in(self, report: Report, item: Text) -> Int {
  report.lines.map((code, units) => units * units_of(@products[code], [item])).sum()
}

// An item's supply up to and including `day`, less its sales in the reports that ended before it.
fn Records.held(self, at: Distributor, item: Text, day: Date) -> Int {
  sold = at.reports.filter(report => report.last_day < day).sum(report => at.sold_in(report, item))
  units_of(at.opening_stock, [item]) + @arrived(at, [item], each => each <= day) - sold
}

// Whether `day` is reported, and the item was waiting for goods on it.
fn Records.was_waiting(self, at: Distributor, item: Text, day: Date, through: YearMonth) -> Bool {
  report = at.reports.first_where(each => each.first_day <= day <= each.last_day) else return false
  if @held(at, item, day) != 0 { return false }
  later = @shipments.values().filter(each => {
    each.distributor == at.code
      and each.day <= through.last_day()
      and day < at.arrival(each)
      and units_of(each.lines, [item]) >= 1
  })

  next = later.map(each => at.arrival(each)).min() else return false
  at.sold_in(report, item) == 0 or report.days().has(next)
}

// The number of days that an item's recent sales are divided by.
fn Records.selling_days(self, at: Distributor, item: Text, through: YearMonth) -> Int {
  reported = period(through, 0).filter(day => at.has_reported(day))
  remaining = reported.count(day => not @was_waiting(at, item, day, through))
  if remaining >= 7 { remaining } else { min(7, reported.size) }
}

// The most that an item's estimates may come to by the end of a gap, if there's a limit.
fn Records.limit(self, at: Distributor, item: Text, gap_end: Date, months: [Month]) -> Int? {
  at_end = units_of(at.opening_stock, [item]) + months.sum(each => each.arrived - each.sold)
  in_gap = @held(at, item, gap_end)
  if in_gap < 0 or at_end < 0 { return none }

  end = months[months.size - 1].month.last_day()
  after_reports = at.reports
    .filter(report => gap_end < report.last_day <= end)
    .map(report => @held(at, item, report.last_day) - at.sold_in(report, item))
  (after_reports.filter(left => left >= 0) + [in_gap, at_end]).min()
}

// The sales on each month's missing days.
fn Records.estimates(self, at: Distributor, item: Text, months: [Month]) -> Map<YearMonth, Int> {
  var estimates = Map<YearMonth, Int>()
  for each in months {
    owed = days_of(each.month).filter(day => at.trades_on(day))
    for gap in owed.split_where(day => at.has_reported(day)) {
      limit = @limit(at, item, gap.last() else continue, months)
      wanted = demand(months, each, gap)
      spare = limit.map(units => max(one_unit * units - estimates.values().sum(), 0))
      estimates.get_or_insert(each.month, 0) += min(wanted, spare else wanted)
    }
  }

  estimates
}

fn flow(months: [Month], estimates: Map<YearMonth, Int>, days: [Date]) -> Flow {
  within = months.filter(each => days.has(each.month.first_day()))
  Flow {
    shipped: within.sum(each => each.shipped),
    arrived: within.sum(each => each.arrived),
    sold: within.sum(each => one_unit * each.sold + (estimates.get(each.month) else 0)),
  }
}

fn Records.shelf(self, at: Distributor, item: Text, through: YearMonth) -> Shelf {
  months = @months(at, [item], through)
  supplied = units_of(at.opening_stock, [item]) + months.sum(each => each.arrived)
  reported_sold = months.sum(each => each.sold)
  recent = period(through, 0)
  sold_lately = months.filter(each => each.month.first_day() >= recent[0]).sum(each => each.sold)

  // What arrived with no reported day from then to the month's end.
  unseen = @arrived(at, [item], day => {
    day <= through.last_day() and at.reported_in(day.through(through.last_day())) == 0
  })

  estimates = @estimates(at, item, months)
  estimated_sold = estimates.values().sum()
  awaits_report = unseen >= 1
    and supplied - unseen <= reported_sold + estimated_sold.ceil_div(one_unit)
    and sold_lately == 0
  in_transit = @in_transit(at, item, through).sum(each => each.lines[item])
  is_only_in_transit = in_transit > 0 and supplied == 0 and reported_sold == 0
  is_known = is_only_in_transit or (at.has_known_stock(through) and not awaits_report)
  Shelf {
    supplied,
    in_transit,
    to_arrive_on: @in_transit(at, item, through).map(each => at.arrival(each)),
    reported_sold,
    is_known,
    estimated_sold,
    weekly_sales: if is_known and sold_lately > 0 {
      (7 * one_unit * sold_lately).ceil_div(@selling_days(at, item, through))
    } else {
      0
    },
    recent: flow(months, estimates, recent),
    earlier: flow(months, estimates, period(through, 1)),
  }
}

pub fn Records.estimated_sold(self, at: Distributor, item: Text, through: YearMonth) -> Int {
  @shelf(at, item, through).estimated_sold.ceil_div(one_unit)
}

// Whether a unit of the item is supplied, reported sold or in transit there at the end of
// `through`.
fn Records.carries(self, at: Distributor, item: Text, through: YearMonth) -> Bool {
  units_of(at.opening_stock, [item]) > 0
    or @months(at, [item], through).any(each => each.arrived > 0 or each.sold > 0)
    or not @in_transit(at, item, through).is_empty()
}

// ## Summaries

// `amount / whole`, to the nearest whole number, with a half going away from zero.
fn rounded(amount: Int, whole: Int) -> Int {
  amount.sign() * ((2 * amount.abs() + whole) / (2 * whole))
}

fn tenths(count: Int) -> Text {
  "{if count < 0 { "-" } else { "" }}{count.abs() / 10}.{count.abs() % 10}"
}

fn percent(part: Int, whole: Int) -> Text {
  if whole == 0 { "null" } else { tenths(rounded(1000 * part, whole)) }
}

fn change(earlier: Int, recent: Int) -> Text {
  rise = percent(recent - earlier, earlier)
  object([("earlier", "{earlier}"), ("recent", "{recent}"), ("percent", rise)])
}

fn status(shelves: [Shelf], stock: Int, weeks_in_tenths: Int?, market: Market) -> Str {
  if shelves.sum(each => each.reported_sold - each.supplied) > 0 { return "oversold" }
  weeks = weeks_in_tenths else {
    if stock > 0 { return "overstocked" }
    return if shelves.any(each => each.in_transit > 0) { "awaiting_goods" } else { "inactive" }
  }

  if weeks > 10 * market.overstocked_above_weeks { return "overstocked" }
  if weeks < 10 * market.short_below_weeks { "running_short" } else { "balanced" }
}

fn growth(earlier: Flow, recent: Flow, is_short: Bool) -> Str {
  rise = recent.arrived - earlier.arrived
  if rise <= 0 or 10 * rise < earlier.arrived { return "no_growth" }
  if 2 * (recent.sold - earlier.sold) >= rise { return "real" }
  if recent.arrived > recent.sold and not is_short { "stock_piling_up" } else { "restocking" }
}

// Its sales are in whole units.
fn total(flows: [Flow]) -> Flow {
  Flow {
    shipped: flows.sum(each => each.shipped),
    arrived: flows.sum(each => each.arrived),
    sold: rounded(flows.sum(each => each.sold), one_unit),
  }
}

// The summary of some items at some of a market's distributors, as JSON. `is_own` says that it's a
// distributor's own summary.
fn Records.summary(
  self,
  market: Market,
  distributors: [Distributor],
  items: [Text],
  through: YearMonth,
  is_own: Bool = false,
) -> Text {
  shelves = distributors.flat_map(at => {
    items.filter(item => @carries(at, item, through)).map(item => @shelf(at, item, through))
  })

  is_known =
    shelves.all(each => each.is_known) and distributors.any(at => at.has_known_stock(through))
  has_reports =
    distributors.any(at => at.reports.any(report => report.first_day <= through.last_day()))

  // In tenths of a percent, for the recent period and the earlier one.
  coverage = [period(through, 0), period(through, 1)].map(days => {
    distributors.map(at => 1000 * at.reported_in(days) / days.size).min()
  })

  shares_of_owed = distributors.map(at => {
    owed = period(through, 0).filter(day => day >= at.first_day)
    1000 * at.reported_in(owed) / owed.size
  })

  whole = period(through, 0)
  highest = distributors.map(at => 1000 * at.reported_in(whole) / whole.size).max() else 0
  lowest = if is_own { coverage[0] } else { shares_of_owed.min() }
  shown_coverage = lowest.map(share => if highest < 800 { min(share, highest) } else { share })
  has_flag = is_known and (shown_coverage else 0) >= 800
  has_trend = is_known and coverage.all(share => (share else 0) >= 800)

  supplied = shelves.sum(each => each.supplied)
  estimated_sold = shelves.sum(each => each.estimated_sold).ceil_div(one_unit)
  stock = shelves.sum(each => each.stock()) / one_unit
  weekly = shelves.sum(each => each.weekly_sales)
  weeks = if weekly > 0 { some(rounded(10 * one_unit * stock, weekly)) } else { none }
  in_transit = shelves.sum(each => each.in_transit)
  next_arrival = shelves.flat_map(each => each.to_arrive_on).min()
  weeks_with_transit = weeks.map(_ => rounded(10 * one_unit * (stock + in_transit), weekly))
  hundredths = rounded(weekly, one_unit / 100)
  earlier = total(shelves.map(each => each.earlier))
  recent = total(shelves.map(each => each.recent))
  flag = status(shelves, stock, weeks, market)
  verdict = growth(earlier, recent, flag is "running_short" | "oversold")
  trend = object([
    ("shipped", change(earlier.shipped, recent.shipped)),
    ("arrived", change(earlier.arrived, recent.arrived)),
    ("sold", change(earlier.sold, recent.sold)),
  ])

  object([
    ("status", "\"{if has_flag { flag } else { "not_enough_reports" }}\""),
    ("growth", "\"{if has_trend { verdict } else { "not_enough_reports" }}\""),
    ("coverage_percent", shown_coverage.map(tenths) else "null"),
    ("supplied", "{supplied}"),
    ("reported_sold", null_unless(has_reports, "{shelves.sum(each => each.reported_sold)}")),
    ("estimated_sold", null_unless(is_known, "{estimated_sold}")),
    ("oversold", "{shelves.sum(each => max(each.reported_sold - each.supplied, 0))}"),
    ("stock", null_unless(is_known, "{stock}")),
    ("share_sold_percent", null_unless(is_known, percent(supplied - stock, supplied))),
    ("weekly_sales", null_unless(is_known, "{hundredths / 100}.{(hundredths % 100).zero_pad(2)}")),
    ("weeks_of_stock", null_unless(is_known, weeks.map(tenths) else "null")),
    ("in_transit", "{in_transit}"),
    ("next_arrival", next_arrival.map(day => "\"{day}\"") else "null"),
    ("weeks_with_transit", null_unless(is_known, weeks_with_transit.map(tenths) else "null")),
    ("trend", null_unless(has_trend, trend)),
  ])
}

fn null_unless(is_shown: Bool, value: Str) -> Text {
  if is_shown { value } else { "null" }
}

// The runs of days that it owes reports for, as JSON.
fn Distributor.missing_reports(self, through: YearMonth) -> Text {
  runs = @first_day.through(through.last_day()).split_where(day => @has_reported(day))
  objects = runs.filter(run => not run.is_empty()).map(run => {
    object([("first_day", "\"{run[0]}\""), ("last_day", "\"{run[run.size - 1]}\"")])
  })

  "[{objects.join(",")}]"
}

// A market's summary, and the rows for its distributors and items, each as JSON.
pub data Detail { summary: Text, distributors: List<Text>, items: List<Text> }

pub fn Records.detail(self, code: Str, items: [Text], through: YearMonth) -> Detail {
  market = @markets[code]
  trading = @distributors.filter(at => at.market == code and at.trades_on(through.last_day()))
  carried = items.filter(item => trading.any(at => @carries(at, item, through)))
  Detail {
    summary: @summary(market, trading, items, through),
    distributors: trading.map(at => object([
      ("distributor", "\"{at.code}\""),
      ("missing_reports", at.missing_reports(through)),
      ("summary", @summary(market, [at], items, through, is_own: true)),
    ])),
    items: carried.map(item => {
      object([("item", "\"{item}\""), ("summary", @summary(market, trading, [item], through))])
    }),
  }
}
