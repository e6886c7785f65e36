// The figures that a manager sees for a market, or for one of its distributors or items.
part proofs/new_distributors

import json { Json }
import time { Date, YearMonth }
import ./bookkeeping { Book, Measure, positions_in }
import ./estimates { amount_scale }
import ./flags { Coverage, Growth, Limits, Status, Weeks, weeks_scale }
import ./history { Days, History }
import ./periods { Period }
import ./stock { Estimate, Position, rate_scale }

pub type Percent = Decimal(1)

// A rate as a summary shows it, whose `units` are hundredths.
pub type ShownRate = Decimal(2)
const shown_rate_scale = 100

// From the earlier period to the recent one. A rise from nothing has no percentage.
pub data Change { earlier: Int, recent: Int, percent: Percent? }
pub Change is Json { writes_null = true }

pub data Trend { shipped: Change, arrived: Change, sold: Change }

// A figure is none if the reports don't support it.
pub data Summary {
  status: Status,
  growth: Growth,
  coverage_percent: Percent?,  // It reaches 80 once the reports are enough for a flag.
  supplied: Int,
  reported_sold: Int?,
  estimated_sold: Int?,  // On the days that no report covers.
  oversold: Int,
  stock: Int?,
  share_sold_percent: Percent?,
  weekly_sales: ShownRate?,
  weeks_of_stock: Weeks?,
  in_transit: Int,
  next_arrival: Date?,
  weeks_with_transit: Weeks?,
  trend: Trend?,
}

pub Summary is Json { writes_null = true }

// The position of `item` at each distributor that has it, or else of every item at each.
spec fn parts_of(books: [Book], item: Str?) -> [Position] {
  books.flat_map(book => positions_in(book, item))
}

// Their weekly sales, as a Rate's `units`.
spec fn weekly_units(parts: [Position]) -> Int {
  parts.sum(part => part.estimate?.weekly_sales.units else 0)
}

// Whether `shown` is `amount / whole`, to the nearest whole number.
spec fn is_rounded(shown: Int, amount: Int, whole: Int) -> Bool {
  2 * (shown * whole - amount).abs() <= whole
}

// Whether `units` would last that many `weeks`, at the parts' weekly sales.
spec fn is_weeks_of(weeks: Weeks, units: Int, parts: [Position]) -> Bool {
  is_rounded(weeks.units, weeks_scale * rate_scale * units, weekly_units(parts))
}

// The whole number that's nearest to an Amount with these `units`, with a half going up.
spec fn nearest_whole(units: Int) -> Int { (units + amount_scale / 2).floor_div(amount_scale) }

spec fn is_trend_of(trend: Trend, parts: [Position]) -> Bool {
  trend.shipped.earlier == parts.sum(part => part.estimate?.earlier.shipped else 0)
    and trend.shipped.recent == parts.sum(part => part.estimate?.recent.shipped else 0)
    and trend.arrived.earlier == parts.sum(part => part.estimate?.earlier.arrived else 0)
    and trend.arrived.recent == parts.sum(part => part.estimate?.recent.arrived else 0)
    and trend.sold.earlier
      == nearest_whole(parts.sum(part => part.estimate?.earlier.sold.units else 0))
    and trend.sold.recent
      == nearest_whole(parts.sum(part => part.estimate?.recent.sold.units else 0))
}

// The rule for growth, as a manager would check it against a summary.
spec fn verdict_on(trend: Trend, status: Status) -> Growth {
  (arrived, sold) = (trend.arrived, trend.sold)
  if arrived.recent <= arrived.earlier or 10 * arrived.recent < 11 * arrived.earlier {
    :no_growth
  } else if 2 * (sold.recent - sold.earlier) >= arrived.recent - arrived.earlier {
    :real
  } else if arrived.recent <= sold.recent or status is :running_short | :oversold {
    :restocking
  } else {
    :stock_piling_up
  }
}

// Whether `shown` is the lowest share that any has reported of the days that it's measured against.
// If none has reported enough of the whole period, it's the lower of that and the highest share of
// the whole.
spec fn is_coverage_shown(shown: Percent?, distributors: [Coverage]) -> Bool {
  tenths = shown?.units else return distributors.size == 0
  is_a_measured_share = distributors.any(each => tenths == tenths_reported(each.measured))
  distributors.all(each => tenths <= tenths_reported(each.measured))
    and if distributors.any(each => flags.misses_little(each.recent)) {
      is_a_measured_share
    } else {
      distributors.any(each => tenths <= tenths_reported(each.recent))
        and (is_a_measured_share
          or distributors.all(each => tenths >= tenths_reported(each.recent)))
    }
}

spec fn tenths_reported(days: Days) -> Int {
  if days.expected == 0 { 0 } else { 1000 * days.reported / days.expected }
}

// Sums up one item in `books`, or else all of them.
pub fn summarize(books: [Book], item: Str?, limits: Limits, measure: Measure) -> Summary {
  spec parts = parts_of(books, item)
  spec is_known =
    books.any(book => book.can_estimate) and parts.all(part => part.estimate is not none)
  spec is_covered = flags.covers_recent_period(books.map(book => book.coverage_by(measure)))

  // However it's measured, a flag takes one distributor's reports for most of the whole period.
  claim if result.status != :not_enough_reports {
    books.any(book => flags.misses_little(book.days.recent))
  }

  // Each figure is given just when the reports support it.
  claim (result.reported_sold is not none) == books.any(book => book.has_reports)
  claim (result.stock is not none) == is_known
  claim (result.estimated_sold is not none) == is_known
  claim (result.weekly_sales is not none) == is_known
  claim (result.weeks_of_stock is not none) == (is_known and weekly_units(parts) > 0)
  claim (result.weeks_with_transit is none) == (result.weeks_of_stock is none)
  claim if result.share_sold_percent is not none { is_known and result.supplied != 0 }
  claim (result.status != :not_enough_reports) == (is_known and is_covered)
  claim (result.growth != :not_enough_reports)
    == (is_known and is_covered and books.all(book => flags.misses_little(book.days.earlier)))
  claim (result.trend is none) == (result.growth == :not_enough_reports)

  // And it's then the sum of its parts, rounded once.
  claim result.supplied == parts.sum(part => part.supplied)
  claim result.in_transit == parts.sum(part => part.in_transit)
  claim result.oversold == parts.sum(part => part.oversold)
  claim if result.reported_sold is some(sold) { sold == parts.sum(part => part.reported_sold) }
  claim if result.stock is some(units) {
    units == parts.sum(part => part.estimate?.stock.units else 0).floor_div(amount_scale)
  }

  claim if result.estimated_sold is some(sold) {
    sold == parts.sum(part => part.estimate?.unreported_sold.units else 0).ceil_div(amount_scale)
  }

  claim if result.weekly_sales is some(rate) {
    is_rounded(rate.units, weekly_units(parts), rate_scale / shown_rate_scale)
  }

  claim if result.trend is some(shown) { is_trend_of(shown, parts) }
  claim stock.is_next_arrival(result.next_arrival, parts)

  // The share sold and the weeks follow from the stock that's shown, and the flag from those weeks.
  claim if result.stock is some(units) and units <= result.supplied and result.supplied > 0 {
    result.share_sold_percent is some(share)
      and is_rounded(share.units, 1000 * (result.supplied - units), result.supplied)
  }

  claim if result.weeks_of_stock is some(weeks) {
    result.stock is some(units) and is_weeks_of(weeks, units, parts)
  }

  claim if result.weeks_with_transit is some(weeks) {
    result.stock is some(units) and is_weeks_of(weeks, units + result.in_transit, parts)
  }

  claim if result.weeks_of_stock is some(weeks)
      and result.status is not :not_enough_reports | :oversold {
    result.status is :overstocked | :running_short | :balanced
      and (result.status == :overstocked)
        == (weeks.units > weeks_scale * limits.overstocked_above_weeks)
      and (result.status == :running_short)
        == (weeks.units < weeks_scale * limits.short_below_weeks)
  }

  // So does every other status and the verdict on growth, from the figures beside them.
  claim if result.status != :not_enough_reports {
    (result.status == :oversold) == (parts.sum(part => part.reported_sold) > result.supplied)
  }

  claim if result.weeks_of_stock is none and result.status is not :not_enough_reports | :oversold {
    if result.stock == 0 {
      result.status == if result.in_transit > 0 { :awaiting_goods } else { :inactive }
    } else {
      result.status == :overstocked
    }
  }

  claim if result.trend is some(shown) { result.growth == verdict_on(shown, result.status) }

  // The coverage that's shown reaches 80% just when the reports are enough for a flag.
  claim (result.coverage_percent is some(percent) and percent >= 80) == is_covered
  claim is_coverage_shown(result.coverage_percent, books.map(book => book.coverage_by(measure)))

  distributors = books.map(book => book.coverage_by(measure))
  position = total_position(books, item)
  has_reports = books.any(book => book.has_reports)
  estimate = position.estimate
  growth = flags.growth(distributors, position, limits)
  Summary {
    status: flags.status(distributors, position, limits),
    growth,
    coverage_percent: shown_coverage(distributors),
    supplied: position.supplied,
    reported_sold: if has_reports { position.reported_sold } else { none },
    estimated_sold: estimate?.whole_unreported_sold(),
    oversold: position.oversold,
    stock: estimate?.whole_stock(),
    share_sold_percent: share_sold(position.supplied, estimate?.whole_stock()),
    weekly_sales: estimate.map(known => shown_rate(known.weekly_sales)),
    weeks_of_stock: if estimate is some(known) { flags.weeks_of_stock(known) } else { none },
    in_transit: position.in_transit,
    next_arrival: position.next_arrival,
    weeks_with_transit: if estimate is some(known) {
      flags.weeks_with_transit(known, position.in_transit)
    } else {
      none
    },
    trend: if growth is :not_enough_reports { none } else { estimate.map(trend) },
  }
}

fn total_position(books: [Book], item: Str?) -> Position {
  spec parts = parts_of(books, item)
  claim result.supplied == parts.sum(part => part.supplied)
  claim result.in_transit == parts.sum(part => part.in_transit)
  claim result.reported_sold == parts.sum(part => part.reported_sold)
  claim result.oversold == parts.sum(part => part.oversold)
  claim (result.estimate is not none)
    == (books.any(book => book.can_estimate) and parts.all(part => part.estimate is not none))
  claim if result.estimate is some(whole) { stock.adds_up(whole, parts) }
  claim stock.is_next_arrival(result.next_arrival, parts)

  total = stock.total(books.flat_map(book => book.positions(item)))

  // Distributors that have had no goods add up to zeros, which take reports to back them too.
  if books.any(book => book.can_estimate) { total } else { Position { ..total, estimate: none } }
}

fn shown_coverage(distributors: [Coverage]) -> Percent? {
  claim (result is some(percent) and percent >= 80) == flags.covers_recent_period(distributors)
  claim is_coverage_shown(result, distributors)

  of_measured = try distributors.map(each => coverage_percent(each.measured)).min()
  of_whole = try distributors.map(each => coverage_percent(each.recent)).max()
  if of_whole >= Percent(flags.min_coverage_percent) {
    of_measured
  } else {
    min(of_measured, of_whole)
  }
}

// It's rounded down, so that too few days never show as the percentage that's needed.
fn coverage_percent(days: Days) -> Percent {
  claim (result >= 80) == flags.misses_little(days)
  claim result.units == tenths_reported(days)

  Percent.from_ratio(100 * days.reported, days.expected, :floor)
    else panic("a distributor with a book owes the month's last day")
}

fn share_sold(supplied: Int, stock: Int?) -> Percent? {
  Percent.from_ratio(100 * (supplied - try stock), supplied, :half_up)
}

fn shown_rate(rate: stock.Rate) -> ShownRate {
  ShownRate.from_decimal(rate, :half_up) else panic("it has fewer places")
}

fn trend(estimate: Estimate) -> Trend {
  Trend {
    shipped: change(estimate.earlier.shipped, estimate.recent.shipped),
    arrived: change(estimate.earlier.arrived, estimate.recent.arrived),
    sold: change(estimate.earlier.whole_sold(), estimate.recent.whole_sold()),
  }
}

fn change(earlier: Int, recent: Int) -> Change {
  Change {
    earlier,
    recent,
    percent: Percent.from_ratio(100 * (recent - earlier), earlier, :half_up),
  }
}
