// A slow, plain model of the figures, written from NOTES.md and README.md. It goes through the days
// one by one, and mustn't call the server's code, or one slip would change both.
import time { Date, YearMonth }

// ## Records

// Units or quantities, by an item's or a product's code.
pub type Lines = Map<Text, Int>

pub data Market { short_below_weeks: Int, overstocked_above_weeks: Int }
pub data Report { first_day: Date, last_day: Date, lines: Lines }
pub data Shipment { distributor: Text, day: Date, lines: Lines }

pub data Distributor {
  code: Text,
  market: Text,
  first_day: Date,
  last_day: Date?,
  products: Map<Text, Lines> = Map(),
  opening_stock: Lines = Map(),
  reports: List<Report> = [],
}

pub data Records {
  markets: Map<Text, Market> = Map(),
  distributors: List<Distributor> = [],  // In order of their codes.
  shipments: Map<Text, Shipment> = Map(),
}

pub fn Report.days(self) -> List<Date> { @first_day.through(@last_day) }

pub fn Distributor.trades_on(self, day: Date) -> Bool {
  @first_day <= day and day <= (@last_day else day)
}

pub fn Distributor.has_reported(self, day: Date) -> Bool {
  @reports.any(report => report.first_day <= day <= report.last_day)
}

// ## Months

fn days_of(month: YearMonth) -> List<Date> { month.first_day().through(month.last_day()) }

// The part of a line's `units` that falls in `month`.
fn Report.share(self, units: Int, month: YearMonth) -> Int {
  if @last_day < month.first_day() or @first_day > month.last_day() { return 0 }
  days = @days()
  exact = days.group_by(day => day.year_month()).map((each, its) => (each, units * its.size))
  own = units * days.count(day => day.year_month() == month)
  leftover = units - exact.sum(((_, share)) => share / days.size)
  ahead = exact.count(((other, share)) => {
    share % days.size > own % days.size or (share % days.size == own % days.size and other < month)
  })

  own / days.size + if ahead < leftover { 1 } else { 0 }
}

// One month of some items at one distributor.
data Month { month: YearMonth, owed_days: Int, reported_days: Int, shipped: Int, sold: Int }

fn units_of(lines: Lines, items: [Text]) -> Int { items.sum(item => lines.get(item) else 0) }

fn Records.shipped(self, at: Distributor, items: [Text], is_included: fn(Date) -> Bool) -> Int {
  @shipments.values()
    .filter(shipment => shipment.distributor == at.code and is_included(shipment.day))
    .sum(shipment => units_of(shipment.lines, items))
}

fn Records.months(self, at: Distributor, items: [Text], through: YearMonth) -> List<Month> {
  months = at.first_day.year_month().through(through).map(month => Month {
    month,
    owed_days: days_of(month).count(day => at.trades_on(day)),
    reported_days: days_of(month).count(day => at.has_reported(day)),
    shipped: @shipped(at, items, day => day.year_month() == month),
    sold: at.reports.sum(report => {
      report.lines
        .map((code, units) => {
          report.share(units, month) * units_of(at.products[code], items)
        })
        .sum()
    }),
  })

  months.filter(month => month.owed_days > 0)
}

// The rows of a market's monthly table, as JSON.
pub fn Records.monthly_table(self, market: Str, items: [Text], through: YearMonth) -> Text {
  all = @distributors.filter(at => at.market == market).flat_map(at => @months(at, items, through))
  rows = Set.of(all.map(each => each.month)).keys().sorted().map(month => {
    parts = all.filter(each => each.month == month)
    (owed, reported) = (parts.sum(each => each.owed_days), parts.sum(each => each.reported_days))
    sold = parts.sum(each => each.sold)
    object([
      ("month", "\"{month}\""),
      ("shipped", "{parts.sum(each => each.shipped)}"),
      ("sold", if reported == owed { "{sold}" } else { "null" }),
      ("reported_sold", if reported > 0 { "{sold}" } else { "null" }),
      ("expected_days", "{owed}"),
      ("reported_days", "{reported}"),
    ])
  })

  "[{rows.join(",")}]"
}

fn object(fields: [(Str, Text)]) -> Text {
  "\{{fields.map(((name, value)) => "\"{name}\":{value}").join(",")}}"
}
