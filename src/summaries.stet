// The figures that a manager sees for a market, or for one of its distributors or items.
part proofs/summaries

import json { Json }
import time { Date, YearMonth }
import ./estimates { amount_scale }
import ./flags { Coverage, Growth, Limits, Status, Weeks, weeks_scale }
import ./gift_sets { units_of }
import ./history { Days, History, Month, counts_owed_days, counts_reported_days }
import ./periods { Period }
import ./stock { Estimate, Position, rate_scale }

// ## Books

// One distributor's position in each item that it has been supplied, has sold or has in transit.
pub data Book {
  distributor: Text,
  has_reports: Bool,
  can_estimate: Bool,  // Whether it has enough of them to know its stock.
  coverage: Coverage,  // It owes the days of the recent period from its first day on.
  missing: List<Period>,
  items: Map<Text, Position>,
}

// Which days of the recent period a distributor's reports are measured against.
pub type Measure =
  | days_owed     // For a market and its items, where a new distributor has missed nothing.
  | whole_period  // For a distributor by itself, since a few days of sales say little.

fn Book.coverage_by(self, measure: Measure) -> Coverage {
  match measure {
    :days_owed => @coverage
    :whole_period => Coverage { ..@coverage, owed: @coverage.recent }
  }
}

pub fn recent_period(through: YearMonth) -> Period {
  Period.of_months(through, stock.period_months)
}

spec fn has_enough_reports(months: [Month]) -> Bool {
  2 * months.sum(month => month.days.reported) >= months.sum(month => month.days.expected)
    and months.last_items(3).any(month => month.days.reported > 0)
}

spec fn supply_of(history: History, item: Str) -> Int {
  units_of(history.opening_stock, item) + history.months.sum(month => units_of(month.arrived, item))
}

spec fn transit_of(history: History, item: Str) -> Int {
  history.months.sum(month => units_of(month.shipped, item))
    - history.months.sum(month => units_of(month.arrived, item))
}

spec fn sales_of(history: History, item: Str) -> Int {
  history.months.sum(month => units_of(month.sold, item))
}

// Whether `positions` has an item just if a unit of it was supplied, is in transit or was
// reported sold, and has all of those units.
spec fn accounts_for(positions: Map<Text, Position>, history: History, item: Str) -> Bool {
  positions.has(item)
      == (supply_of(history, item) > 0
        or transit_of(history, item) > 0
        or sales_of(history, item) > 0)
    and (positions.get(item)?.supplied else 0) == supply_of(history, item)
    and (positions.get(item)?.in_transit else 0) == transit_of(history, item)
    and (positions.get(item)?.reported_sold else 0) == sales_of(history, item)
}

spec fn is_book_of(book: Book, history: History, through: YearMonth) -> Bool {
  book.distributor == history.distributor
    and book.has_reports == history.months.any(month => month.days.reported > 0)
    and book.can_estimate == has_enough_reports(history.months)
    and every item: Text { accounts_for(book.items, history, item) }
    and every reports: [Period] {
      if counts_reported_days(history.months, reports, through) {
        is_coverage_of(book.coverage, reports, through)
      }
    }
    and book.coverage.owed.reported == book.coverage.recent.reported
    and every trading: Period {
      if trades_through(history.months, trading, through) {
        starts_with_trading(book.coverage.owed, trading, through)
      }
    }
}

pub fn book(history: History, through: YearMonth) -> Book {
  claim is_book_of(result, history, through)

  Book {
    distributor: history.distributor,
    has_reports: reported_days(history.months) > 0,
    can_estimate: can_estimate(history.months),
    coverage: coverage(history.months, through),
    missing: history.missing,
    items: positions_of(history),
  }
}

fn positions_of(history: History) -> Map<Text, Position> {
  claim every item: Text { accounts_for(result, history, item) }

  items = history.items()
  var positions = Map<Text, Position>()
  for at, item in items {
    invariant every each: Text {
      if items[..at].has(each) {
        accounts_for(positions, history, each)
      } else {
        not positions.has(each)
      }
    }

    position = position_of(history, item)
    if position.supplied > 0 or position.in_transit > 0 or position.reported_sold > 0 {
      positions[item] = position
    }
  }

  positions
}

fn position_of(history: History, item: Str) -> Position {
  claim result.supplied == supply_of(history, item)
    and result.in_transit == transit_of(history, item)
    and result.reported_sold == sales_of(history, item)
  claim result.supplied >= 0 and result.reported_sold >= 0

  stock.position(history.of_item(item))
}

fn can_estimate(months: [Month]) -> Bool {
  claim result == has_enough_reports(months)

  stock.can_estimate(months.map(month => month.of_all_items()))
}

// Whether `days` expects every day of the three calendar months that end `months_back` before
// `through` does, and counts one as reported just when one of `reports` has it.
spec fn counts_period(days: Days, reports: [Period], through: YearMonth, months_back: Int) -> Bool {
  first_month = through.plus_months(-months_back - 2) else return false
  last_month = through.plus_months(-months_back) else return false
  (first, last) = (first_month.first_day().day_number(), last_month.last_day().day_number())
  days.expected == last - first + 1 and days.reported == periods.days_covered(reports, first, last)
}

spec fn is_coverage_of(coverage: Coverage, reports: [Period], through: YearMonth) -> Bool {
  counts_period(coverage.recent, reports, through, 0)
    and counts_period(coverage.earlier, reports, through, 3)
}

// `months` ends with `through`.
fn coverage(months: [Month], through: YearMonth) -> Coverage {
  claim result.owed.reported == result.recent.reported
  claim every reports: [Period] {
    if counts_reported_days(months, reports, through) { is_coverage_of(result, reports, through) }
  } by {
    both_periods_add_up(months, reports, through)
  }

  recent_days = recent_period(through).days()
  both_days = Period.of_months(through, 2 * stock.period_months).days()
  Coverage {
    owed: owed_days(months),
    recent: Days { expected: recent_days, reported: reported_days(stock.recent(months)) },
    earlier: Days {
      expected: both_days - recent_days,
      reported: reported_days(stock.earlier(months)),
    },
  }
}

// Whether `months` are those of a distributor that was `trading` up to the end of `through`.
spec fn trades_through(months: [Month], trading: Period, through: YearMonth) -> Bool {
  counts_owed_days(months, trading) and trading.last_day == through.last_day()
}

// Whether `days` expects just the days of the recent period from the first of `trading` on.
spec fn starts_with_trading(days: Days, trading: Period, through: YearMonth) -> Bool {
  first_month = through.plus_months(-2) else return false
  first = max(first_month.first_day().day_number(), trading.first_day.day_number())
  days.expected == through.last_day().day_number() - first + 1
}

fn owed_days(months: [Month]) -> Days {
  claim every trading: Period, through: YearMonth {
    if trades_through(months, trading, through) and through.plus_months(-2) is not none {
      starts_with_trading(result, trading, through)
    }
  } by {
    owed_days_add_up(months, trading, through)
  }

  recent = stock.recent(months)
  Days { expected: recent.sum(month => month.days.expected), reported: reported_days(recent) }
}

fn reported_days(months: [Month]) -> Int { months.sum(month => month.days.reported) }

// ## Summaries

pub type Percent = Decimal(1)

// A rate as a summary shows it, whose `units` are hundredths.
pub type ShownRate = Decimal(2)
const shown_rate_scale = 100

// From the earlier period to the recent one. A rise from nothing has no percentage.
pub data Change { earlier: Int, recent: Int, percent: Percent? }
pub Change is Json { writes_null = true }

pub data Trend { shipped: Change, arrived: Change, sold: Change }

// A figure is none if the reports don't support it.
pub data Summary {
  status: Status,
  growth: Growth,
  coverage_percent: Percent?,  // It reaches 80 once the reports are enough for a flag.
  supplied: Int,
  reported_sold: Int?,
  estimated_sold: Int?,  // On the days that no report covers.
  oversold: Int,
  stock: Int?,
  share_sold_percent: Percent?,
  weekly_sales: ShownRate?,
  weeks_of_stock: Weeks?,
  in_transit: Int,
  next_arrival: Date?,
  weeks_with_transit: Weeks?,
  trend: Trend?,
}

pub Summary is Json { writes_null = true }

// The position of `item` at each distributor that has it, or else of every item at each.
spec fn parts_of(books: [Book], item: Str?) -> [Position] {
  books.flat_map(book => positions_in(book, item))
}

spec fn positions_in(book: Book, item: Str?) -> [Position] {
  sku = item else return book.items.values()
  if book.items.get(sku) is some(position) { [position] } else { [] }
}

// Their weekly sales, as a Rate's `units`.
spec fn weekly_units(parts: [Position]) -> Int {
  parts.sum(part => part.estimate?.weekly_sales.units else 0)
}

// Whether `shown` is `amount / whole`, to the nearest whole number.
spec fn is_rounded(shown: Int, amount: Int, whole: Int) -> Bool {
  2 * (shown * whole - amount).abs() <= whole
}

// Whether `units` would last that many `weeks`, at the parts' weekly sales.
spec fn is_weeks_of(weeks: Weeks, units: Int, parts: [Position]) -> Bool {
  is_rounded(weeks.units, weeks_scale * rate_scale * units, weekly_units(parts))
}

// The whole number that's nearest to an Amount with these `units`, with a half going up.
spec fn nearest_whole(units: Int) -> Int { (units + amount_scale / 2).floor_div(amount_scale) }

spec fn is_trend_of(trend: Trend, parts: [Position]) -> Bool {
  trend.shipped.earlier == parts.sum(part => part.estimate?.earlier.shipped else 0)
    and trend.shipped.recent == parts.sum(part => part.estimate?.recent.shipped else 0)
    and trend.arrived.earlier == parts.sum(part => part.estimate?.earlier.arrived else 0)
    and trend.arrived.recent == parts.sum(part => part.estimate?.recent.arrived else 0)
    and trend.sold.earlier
      == nearest_whole(parts.sum(part => part.estimate?.earlier.sold.units else 0))
    and trend.sold.recent
      == nearest_whole(parts.sum(part => part.estimate?.recent.sold.units else 0))
}

// The rule for growth, as a manager would check it against a summary.
spec fn verdict_on(trend: Trend, status: Status) -> Growth {
  (arrived, sold) = (trend.arrived, trend.sold)
  if arrived.recent <= arrived.earlier or 10 * arrived.recent < 11 * arrived.earlier {
    :no_growth
  } else if 2 * (sold.recent - sold.earlier) >= arrived.recent - arrived.earlier {
    :real
  } else if arrived.recent <= sold.recent or status is :running_short | :oversold {
    :restocking
  } else {
    :stock_piling_up
  }
}

// Whether `shown` is the lowest share that any has reported of the days that it owes. If none has
// reported enough of the whole period, it's the lower of that and the highest share of the whole.
spec fn is_coverage_shown(shown: Percent?, distributors: [Coverage]) -> Bool {
  tenths = shown?.units else return distributors.size == 0
  is_an_owed_share = distributors.any(each => tenths == tenths_reported(each.owed))
  distributors.all(each => tenths <= tenths_reported(each.owed))
    and if distributors.any(each => flags.misses_little(each.recent)) {
      is_an_owed_share
    } else {
      distributors.any(each => tenths <= tenths_reported(each.recent))
        and (is_an_owed_share or distributors.all(each => tenths >= tenths_reported(each.recent)))
    }
}

spec fn tenths_reported(days: Days) -> Int {
  if days.expected == 0 { 0 } else { 1000 * days.reported / days.expected }
}

// Sums up one item in `books`, or else all of them.
pub fn summarize(books: [Book], item: Str?, limits: Limits, measure: Measure) -> Summary {
  spec parts = parts_of(books, item)
  spec is_known =
    books.any(book => book.can_estimate) and parts.all(part => part.estimate is not none)
  spec is_covered = flags.covers_recent_period(books.map(book => book.coverage_by(measure)))

  claim if result.status != :not_enough_reports or result.growth != :not_enough_reports {
    is_covered
  }

  // However it's measured, a flag takes one distributor's reports for most of the whole period.
  claim if result.status != :not_enough_reports {
    books.any(book => flags.misses_little(book.coverage.recent))
  }

  // Each figure is given just when the reports support it.
  claim (result.reported_sold is not none) == books.any(book => book.has_reports)
  claim (result.stock is not none) == is_known
  claim (result.estimated_sold is not none) == is_known
  claim (result.weekly_sales is not none) == is_known
  claim (result.weeks_of_stock is not none) == (is_known and weekly_units(parts) > 0)
  claim (result.weeks_with_transit is none) == (result.weeks_of_stock is none)
  claim if result.share_sold_percent is not none { is_known and result.supplied != 0 }
  claim (result.status != :not_enough_reports) == (is_known and is_covered)
  claim (result.growth != :not_enough_reports)
    == (is_known and is_covered and books.all(book => flags.misses_little(book.coverage.earlier)))
  claim (result.trend is none) == (result.growth == :not_enough_reports)

  // And it's then the sum of its parts, rounded once.
  claim result.supplied == parts.sum(part => part.supplied)
  claim result.in_transit == parts.sum(part => part.in_transit)
  claim result.oversold == parts.sum(part => part.oversold)
  claim if result.reported_sold is some(sold) { sold == parts.sum(part => part.reported_sold) }
  claim if result.stock is some(units) {
    units == parts.sum(part => part.estimate?.stock.units else 0).floor_div(amount_scale)
  }

  claim if result.estimated_sold is some(sold) {
    sold == parts.sum(part => part.estimate?.unreported_sold.units else 0).ceil_div(amount_scale)
  }

  claim if result.weekly_sales is some(rate) {
    is_rounded(rate.units, weekly_units(parts), rate_scale / shown_rate_scale)
  }

  claim if result.trend is some(shown) { is_trend_of(shown, parts) }
  claim stock.is_next_arrival(result.next_arrival, parts)

  // The share sold and the weeks follow from the stock that's shown, and the flag from those weeks.
  claim if result.stock is some(units) and units <= result.supplied and result.supplied > 0 {
    result.share_sold_percent is some(share)
      and is_rounded(share.units, 1000 * (result.supplied - units), result.supplied)
  }

  claim if result.weeks_of_stock is some(weeks) {
    result.stock is some(units) and is_weeks_of(weeks, units, parts)
  }

  claim if result.weeks_with_transit is some(weeks) {
    result.stock is some(units) and is_weeks_of(weeks, units + result.in_transit, parts)
  }

  claim if result.weeks_of_stock is some(weeks)
      and result.status is not :not_enough_reports | :oversold {
    result.status is :overstocked | :running_short | :balanced
      and (result.status == :overstocked)
        == (weeks.units > weeks_scale * limits.overstocked_above_weeks)
      and (result.status == :running_short)
        == (weeks.units < weeks_scale * limits.short_below_weeks)
  }

  // So does every other status and the verdict on growth, from the figures beside them.
  claim if result.status != :not_enough_reports {
    (result.status == :oversold) == (parts.sum(part => part.reported_sold) > result.supplied)
  }

  claim if result.weeks_of_stock is none and result.status is not :not_enough_reports | :oversold {
    if result.stock == 0 {
      result.status == if result.in_transit > 0 { :awaiting_goods } else { :inactive }
    } else {
      result.status == :overstocked
    }
  }

  claim if result.trend is some(shown) { result.growth == verdict_on(shown, result.status) }

  // The coverage that's shown reaches 80% just when the reports are enough for a flag.
  claim (result.coverage_percent is some(percent) and percent >= 80) == is_covered
  claim is_coverage_shown(result.coverage_percent, books.map(book => book.coverage_by(measure)))

  distributors = books.map(book => book.coverage_by(measure))
  position = total_position(books, item)
  has_reports = books.any(book => book.has_reports)
  estimate = position.estimate
  growth = flags.growth(distributors, position, limits)
  Summary {
    status: flags.status(distributors, position, limits),
    growth,
    coverage_percent: shown_coverage(distributors),
    supplied: position.supplied,
    reported_sold: if has_reports { position.reported_sold } else { none },
    estimated_sold: estimate?.whole_unreported_sold(),
    oversold: position.oversold,
    stock: estimate?.whole_stock(),
    share_sold_percent: share_sold(position.supplied, estimate?.whole_stock()),
    weekly_sales: estimate.map(known => shown_rate(known.weekly_sales)),
    weeks_of_stock: if estimate is some(known) { flags.weeks_of_stock(known) } else { none },
    in_transit: position.in_transit,
    next_arrival: position.next_arrival,
    weeks_with_transit: if estimate is some(known) {
      flags.weeks_with_transit(known, position.in_transit)
    } else {
      none
    },
    trend: if growth is :not_enough_reports { none } else { estimate.map(trend) },
  }
}

fn total_position(books: [Book], item: Str?) -> Position {
  spec parts = parts_of(books, item)
  claim result.supplied == parts.sum(part => part.supplied)
  claim result.in_transit == parts.sum(part => part.in_transit)
  claim result.reported_sold == parts.sum(part => part.reported_sold)
  claim result.oversold == parts.sum(part => part.oversold)
  claim (result.estimate is not none)
    == (books.any(book => book.can_estimate) and parts.all(part => part.estimate is not none))
  claim if result.estimate is some(whole) { stock.adds_up(whole, parts) }
  claim stock.is_next_arrival(result.next_arrival, parts)

  total = stock.total(books.flat_map(book => book.positions(item)))

  // Distributors that have had no goods add up to zeros, which take reports to back them too.
  if books.any(book => book.can_estimate) { total } else { Position { ..total, estimate: none } }
}

fn Book.positions(self, item: Str?) -> List<Position> {
  claim result == positions_in(self, item)

  sku = item else return @items.values()
  if @items.get(sku) is some(position) { [position] } else { [] }
}

fn shown_coverage(distributors: [Coverage]) -> Percent? {
  claim (result is some(percent) and percent >= 80) == flags.covers_recent_period(distributors)
  claim is_coverage_shown(result, distributors)

  of_owed = try distributors.map(each => coverage_percent(each.owed)).min()
  of_whole = try distributors.map(each => coverage_percent(each.recent)).max()
  if of_whole >= Percent(flags.min_coverage_percent) { of_owed } else { min(of_owed, of_whole) }
}

// It's rounded down, so that too few days never show as the percentage that's needed.
fn coverage_percent(days: Days) -> Percent {
  claim (result >= 80) == flags.misses_little(days)
  claim result.units == tenths_reported(days)

  Percent.from_ratio(100 * days.reported, days.expected, :floor)
    else panic("a distributor with a book owes the month's last day")
}

fn share_sold(supplied: Int, stock: Int?) -> Percent? {
  Percent.from_ratio(100 * (supplied - try stock), supplied, :half_up)
}

fn shown_rate(rate: stock.Rate) -> ShownRate {
  ShownRate.from_decimal(rate, :half_up) else panic("it has fewer places")
}

fn trend(estimate: Estimate) -> Trend {
  Trend {
    shipped: change(estimate.earlier.shipped, estimate.recent.shipped),
    arrived: change(estimate.earlier.arrived, estimate.recent.arrived),
    sold: change(estimate.earlier.whole_sold(), estimate.recent.whole_sold()),
  }
}

fn change(earlier: Int, recent: Int) -> Change {
  Change {
    earlier,
    recent,
    percent: Percent.from_ratio(100 * (recent - earlier), earlier, :half_up),
  }
}

// ## New distributors

// Signing a distributor with no goods or sales, which has reported all of its days, leaves any flag
// on its market or an item as it was.
pub proof fn signing_keeps_the_flag(
  first: [Book],
  new: Book,
  rest: [Book],
  item: Str?,
  limits: Limits,
) {
  require new.items.size == 0,
    new.coverage.owed.reported == new.coverage.owed.expected,
    new.coverage.owed.expected > 0
  require first.size + rest.size < 1 << 48  // A list holds no more.

  claim if summarize(first + rest, item, limits, :days_owed) returns before
      and summarize(first + [new] + rest, item, limits, :days_owed) returns after
      and before.status != :not_enough_reports {
    after.status == before.status
  }

  prove positions_in(new, item).size == 0

  spec old_books = first + rest
  spec all = first + [new] + rest
  prove parts_of(all, item) == parts_of(old_books, item)
  prove if old_books.any(book => book.can_estimate) { all.any(book => book.can_estimate) }
  prove if flags.covers_recent_period(old_books.map(book => book.coverage_by(:days_owed))) {
    flags.covers_recent_period(all.map(book => book.coverage_by(:days_owed)))
  }

  prove if total_position(old_books, item) returns was
      and total_position(all, item) returns now
      and was.estimate is not none {
    now.estimate == was.estimate
  }

  prove if summarize(old_books, item, limits, :days_owed) returns was
      and summarize(all, item, limits, :days_owed) returns now
      and was.status != :not_enough_reports {
    now.status != :not_enough_reports
      and now.stock == was.stock
      and now.weeks_of_stock == was.weeks_of_stock
      and now.in_transit == was.in_transit
      and (now.status == :oversold) == (was.status == :oversold)
  }
}

// A distributor that had begun by the recent period's first day owes all of it.
pub proof fn established_owes_every_day(history: History, trading: Period, through: YearMonth) {
  require trades_through(history.months, trading, through)

  claim if book(history, through) returns its
      and trading.first_day.day_number() <= recent_period(through).first_day.day_number() {
    its.coverage.owed == its.coverage.recent
  }
}

// And where they all do, the measure changes neither the coverage nor the flag.
pub proof fn measures_agree_on_established(books: [Book], item: Str?, limits: Limits) {
  require every each in books { each.coverage.owed == each.coverage.recent }

  claim if summarize(books, item, limits, :days_owed) returns owed
      and summarize(books, item, limits, :whole_period) returns whole {
    owed.coverage_percent == whole.coverage_percent and owed.status == whole.status
  }

  prove books.map(book => book.coverage_by(:days_owed))
    == books.map(book => book.coverage_by(:whole_period))
}
