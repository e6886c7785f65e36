// Works out how much stock a distributor holds, and how fast it's selling.
import time { Date }
import ./estimates { Amount, amount_scale }
import ./history { Entry, ItemHistory }

// The recent period is the last of these months, and the earlier period is as many before those.
pub const period_months = 3

pub fn recent<T>(months: [T]) -> [T] { months.last_items(period_months) }

pub fn earlier<T>(months: [T]) -> [T] { recent(months[..months.size - recent(months).size]) }

// Units a week.
pub type Rate = Decimal(4)

// A Rate's `units` are ten-thousandths, so this many make one a week.
pub const rate_scale = 10_000

// What went in and out during one period. `sold` includes the estimates for missing days.
pub data Flow { shipped: Int, arrived: Int, sold: Amount } where sold >= 0

pub fn Flow.whole_sold(self) -> Int {
  claim -amount_scale / 2 <= @sold.units - amount_scale * result < amount_scale / 2

  @sold.to_int(:half_up)
}

// The figures that can't be had without allowing for missing days.
pub data Estimate {
  unreported_sold: Amount,
  stock: Amount,
  weekly_sales: Rate,
  recent: Flow,
  earlier: Flow,
} where stock >= 0 and weekly_sales >= 0

pub fn Estimate.whole_unreported_sold(self) -> Int {
  claim 0 <= amount_scale * result - @unreported_sold.units < amount_scale

  @unreported_sold.to_int(:ceiling)
}

pub fn Estimate.whole_stock(self) -> Int {
  claim 0 <= @stock.units - amount_scale * result < amount_scale

  @stock.to_int(:floor)
}

// Where things stand at the end of a month, for one item at one distributor or for several.
pub data Position {
  supplied: Int,        // Opening stock, and the shipments that have arrived.
  in_transit: Size,     // The rest of what has been shipped.
  next_arrival: Date?,  // When the first of that arrives.
  reported_sold: Int,
  oversold: Int,  // Reported sales beyond what was supplied, which point to a gap in the records.
  estimate: Estimate?,
}

// A flow has all that was shipped, arrived and was reported sold, and only adds to that for missing
// days.
spec fn is_flow_of(flow: Flow, months: [Entry]) -> Bool {
  estimated = flow.sold.units - amount_scale * months.sum(month => month.sold)
  is_complete = months.all(month => month.days.reported == month.days.expected)
  flow.shipped == months.sum(month => month.shipped)
    and flow.arrived == months.sum(month => month.arrived)
    and if is_complete { estimated == 0 } else { estimated >= 0 }
}

spec fn has_flows_of(estimate: Estimate, months: [Entry]) -> Bool {
  (start, middle) = (max(months.size - 6, 0), max(months.size - 3, 0))
  is_flow_of(estimate.recent, months[middle..])
    and is_flow_of(estimate.earlier, months[start..middle])
}

// Whether the flows have all of the estimated sales, if no day before their months is missing.
spec fn has_estimate_in_flows(estimate: Estimate, months: [Entry]) -> Bool {
  start = max(months.size - 6, 0)
  months[..start].any(month => month.days.reported < month.days.expected)
    or estimate.earlier.sold.units + estimate.recent.sold.units
      == amount_scale * months[start..].sum(month => month.sold) + estimate.unreported_sold.units
}

// The position of one item at one distributor.
pub fn position(item: ItemHistory) -> Position {
  spec months = item.months
  spec balances = item.balances
  spec left_at_end = item.left_at_end

  claim result.supplied == item.opening_stock + months.sum(month => month.arrived)
  claim result.reported_sold == months.sum(month => month.sold)
  claim result.oversold == max(result.reported_sold - result.supplied, 0)

  // Each unit that was shipped is either supplied or in transit.
  claim result.supplied + result.in_transit
    == item.opening_stock + months.sum(month => month.shipped)

  // An item that's only in transit has had nothing to sell, whatever reports are missing. Any
  // other's stock is unknown just when most days are missing, or all of the recent ones are, or it
  // was out of stock, with no recent sales, and more has arrived since the last reported day. That
  // goes by the estimate that it would otherwise show, rounded up.
  claim if result.in_transit > 0 and result.supplied == 0 and result.reported_sold == 0 {
    result.estimate is some(estimate)
      and estimate.stock == 0
      and estimate.unreported_sold == 0
      and estimate.weekly_sales == 0
  } else {
    (result.estimate is none)
      == (2 * months.sum(month => month.days.reported) < months.sum(month => month.days.expected)
        or months.last_items(3).all(month => month.days.reported == 0)
        or (item.arrived_since_reports >= 1
          and result.supplied - item.arrived_since_reports
            <= result.reported_sold
              + estimates.by_month(months, balances, left_at_end).sum().units.ceil_div(amount_scale)
          and months.last_items(3).all(month => month.sold == 0)))
  }

  claim if result.estimate is some(estimate) {
    estimate.unreported_sold == estimates.by_month(months, balances, left_at_end).sum()
  }

  // Goods are never shown as lying unsold unless some of that stock was there for a report to see.
  claim if result.estimate is some(estimate)
      and estimate.whole_stock() > 0
      and estimate.weekly_sales == 0 {
    estimate.whole_stock() > item.arrived_since_reports
  }

  // The stock is what's left of the supply after both the reported and the estimated sales.
  claim if result.estimate is some(estimate) {
    estimate.stock.units == max(
      amount_scale * (result.supplied - result.reported_sold) - estimate.unreported_sold.units,
      0,
    )
  }

  claim if result.estimate is some(estimate) {
    is_rate_of(estimate.weekly_sales, months.last_items(3), item.waiting_days)
  }

  // An estimate never adds to the stock, and nothing is estimated while no day is missing.
  claim if result.estimate is some(estimate) { estimate.unreported_sold >= 0 }
  claim if result.estimate is some(estimate)
      and months.all(month => month.days.reported == month.days.expected) {
    estimate.unreported_sold == 0
  }

  // Missing days never sell goods that weren't there, or that a report sold.
  claim if result.estimate is some(estimate)
      and not estimates.has_unrecorded_supply(balances, left_at_end) {
    estimates.was_there(estimate.unreported_sold.units, balances, left_at_end)
  }

  // With goods there, they don't count as zero, if the item sold in every month that has a report.
  claim if result.estimate is some(estimate)
      and estimates.had_goods_in_gap(balances, left_at_end)
      and estimates.sold_whenever_reported(months) {
    estimate.unreported_sold > 0
  }

  // The trend is of the last three months and the three before them. Opening stock is in neither.
  claim if result.estimate is some(estimate) { has_flows_of(estimate, months) }
  claim if result.estimate is some(estimate) { has_estimate_in_flows(estimate, months) }

  supplied = item.opening_stock + item.months.sum(month => month.arrived)
  in_transit = item.months.sum(month => month.shipped) - item.months.sum(month => month.arrived)
  reported_sold = item.months.sum(month => month.sold)

  // It takes no reports to know that goods which haven't arrived haven't sold.
  is_only_in_transit = in_transit > 0 and supplied == 0 and reported_sold == 0
  Position {
    supplied,
    in_transit,
    next_arrival: item.next_arrival,
    reported_sold,
    oversold: max(-item.left_at_end, 0),
    estimate: if is_only_in_transit { estimate(item) } else { estimate_if_reported(item) },
  }
}

// Returns none unless the reports are enough to back the estimate.
fn estimate_if_reported(item: ItemHistory) -> Estimate? {
  if not can_estimate(item.months) { return none }
  figures = estimate(item)
  if awaits_report(item, figures) { none } else { figures }
}

// It takes reports for half of all days, and for some recent one. Only the months' days matter.
pub fn can_estimate(months: [Entry]) -> Bool {
  2 * months.sum(month => month.days.reported) >= months.sum(month => month.days.expected)
    and recent(months).any(month => month.days.reported > 0)
}

// Reports from when there was none to sell say nothing of how a new shipment is selling.
fn awaits_report(item: ItemHistory, figures: Estimate) -> Bool {
  was_out_of_stock =
    item.left_at_end - item.arrived_since_reports <= figures.whole_unreported_sold()
  item.arrived_since_reports > 0
    and was_out_of_stock
    and recent(item.months).all(month => month.sold == 0)
}

fn estimate(item: ItemHistory) -> Estimate {
  claim result.unreported_sold
    == estimates.by_month(item.months, item.balances, item.left_at_end).sum()
  claim result.stock.units == max(amount_scale * item.left_at_end - result.unreported_sold.units, 0)
  claim if item.months.last_items(3).any(month => month.days.reported > 0) {
    is_rate_of(result.weekly_sales, item.months.last_items(3), item.waiting_days)
  }

  claim if item.months.sum(month => month.sold) == 0 {
    result.unreported_sold == 0 and result.weekly_sales == 0
  }

  claim has_flows_of(result, item.months)
  claim has_estimate_in_flows(result, item.months)

  months = item.months
  unreported = estimates.by_month(months, item.balances, item.left_at_end)
  spec start = max(months.size - 6, 0)
  prove months[..start].any(month => month.days.reported < month.days.expected)
    or unreported[..start].sum() == 0
  prove unreported.sum()
    == unreported[..start].sum() + earlier(unreported).sum() + recent(unreported).sum()
  Estimate {
    unreported_sold: unreported.sum(),
    stock: max(Amount(max(item.left_at_end, 0)) - unreported.sum(), 0),

    // With no recent report, it's only in transit, and so isn't selling.
    weekly_sales: weekly_rate(recent(months), item.waiting_days) else 0,
    recent: flow(recent(months), recent(unreported)),
    earlier: flow(earlier(months), earlier(unreported)),
  }
}

// Neither missing days nor those spent waiting count, so they can't make sales look slow. But a
// week of days does, if that many were reported. It's rounded up.
spec fn is_rate_of(rate: Rate, months: [Entry], waiting_days: Int) -> Bool {
  sold = months.sum(month => month.sold)
  if sold == 0 { return rate == 0 }
  reported = months.sum(month => month.days.reported)
  days = if reported - waiting_days >= 7 { reported - waiting_days } else { min(reported, 7) }
  (rate.units - 1) * days < 7 * rate_scale * sold <= rate.units * days
}

// No records reach this. A report has at most 100 billion single items, and at most 92 reports
// touch the recent period.
const max_recent_sales = 10_000_000_000_000

fn weekly_rate(months: [Entry], waiting_days: Size) -> Rate? {
  require months.size <= period_months, months.sum(month => month.sold) <= max_recent_sales
  claim never panics
  claim (result is none) == months.all(month => month.days.reported == 0)
  claim if result is some(rate) { is_rate_of(rate, months, waiting_days) }

  // Even one sale shows in the rate.
  claim if result is some(rate) { (rate == 0) == months.all(month => month.sold == 0) }

  // Waiting never lowers the rate, nor lets a few days' sales pass for more than a week's.
  claim if result is some(rate) {
    rate.units * months.sum(month => month.days.reported)
      >= 7 * rate_scale * months.sum(month => month.sold)
  }

  claim if result is some(rate) and months.sum(month => month.days.reported) >= 7 {
    rate.units <= rate_scale * months.sum(month => month.sold)
  }

  reported_days = months.sum(month => month.days.reported)
  if reported_days == 0 { return none }
  days = max(reported_days - waiting_days, min(reported_days, 7))
  Rate.from_ratio(7 * months.sum(month => month.sold), days, :ceiling)
    else panic("a report's limits keep its rate in range")
}

// Goods in transit can add to the days spent waiting, which never makes an item look slower.
pub proof fn more_waiting_is_no_slower(months: [Entry], fewer: Size, more: Size) {
  require months.size <= period_months, months.sum(month => month.sold) <= max_recent_sales
  require fewer <= more

  claim if weekly_rate(months, fewer) is some(before) {
    weekly_rate(months, more) is some(after) and after >= before
  }
}

spec fn is_only_for_gaps(unreported: [Amount], months: [Entry]) -> Bool {
  unreported.size == months.size and every at, month in months {
    if month.days.reported < month.days.expected {
      unreported[at] >= 0
    } else {
      unreported[at] == 0
    }
  }
}

fn flow(months: [Entry], unreported: [Amount]) -> Flow {
  claim if is_only_for_gaps(unreported, months) { is_flow_of(result, months) }
  claim result.sold.units == amount_scale * months.sum(month => month.sold) + unreported.sum().units

  Flow {
    shipped: months.sum(month => month.shipped),
    arrived: months.sum(month => month.arrived),
    sold: Amount(months.sum(month => month.sold)) + unreported.sum(),
  }
}

// Whether each figure of `whole` is the sum of that figure in the parts' estimates.
pub spec fn adds_up(whole: Estimate, parts: [Position]) -> Bool {
  whole.unreported_sold.units == parts.sum(each => each.estimate?.unreported_sold.units else 0)
    and whole.stock.units == parts.sum(each => each.estimate?.stock.units else 0)
    and whole.weekly_sales.units == parts.sum(each => each.estimate?.weekly_sales.units else 0)
    and whole.recent.shipped == parts.sum(each => each.estimate?.recent.shipped else 0)
    and whole.recent.arrived == parts.sum(each => each.estimate?.recent.arrived else 0)
    and whole.recent.sold.units == parts.sum(each => each.estimate?.recent.sold.units else 0)
    and whole.earlier.shipped == parts.sum(each => each.estimate?.earlier.shipped else 0)
    and whole.earlier.arrived == parts.sum(each => each.estimate?.earlier.arrived else 0)
    and whole.earlier.sold.units == parts.sum(each => each.estimate?.earlier.sold.units else 0)
}

// Whether `day` is the earliest of the parts' next arrivals, or none if they have none.
pub spec fn is_next_arrival(day: Date?, parts: [Position]) -> Bool {
  first = day else return parts.all(part => part.next_arrival is none)
  parts.any(part => part.next_arrival == first)
    and parts.all(part => first <= (part.next_arrival else first))
}

// Adds up positions. Each stock has stopped at zero, so one that's oversold can't hide another.
pub fn total(positions: [Position]) -> Position {
  // A total is unknown if any part of it is.
  claim (result.estimate is none) == positions.any(each => each.estimate is none)

  // Each figure counts every part, once.
  claim result.supplied == positions.sum(each => each.supplied)
  claim result.in_transit == positions.sum(each => each.in_transit)
  claim result.reported_sold == positions.sum(each => each.reported_sold)
  claim result.oversold == positions.sum(each => each.oversold)
  claim if result.estimate is some(whole) { adds_up(whole, positions) }
  claim is_next_arrival(result.next_arrival, positions)

  known = positions.filter_map(each => each.estimate)
  proof sums_of_known(positions)
  Position {
    supplied: positions.sum(each => each.supplied),
    in_transit: positions.sum(each => each.in_transit),
    next_arrival: positions.filter_map(each => each.next_arrival).min(),
    reported_sold: positions.sum(each => each.reported_sold),
    oversold: positions.sum(each => each.oversold),
    estimate: if positions.any(each => each.estimate is none) {
      none
    } else {
      total_estimate(known)
    },
  }
}

proof fn sums_of_known(parts: [Position]) {
  spec known = parts.filter_map(each => each.estimate)
  claim known.sum(part => part.unreported_sold.units)
    == parts.sum(each => each.estimate?.unreported_sold.units else 0)
  claim known.sum(part => part.stock.units) == parts.sum(each => each.estimate?.stock.units else 0)
  claim known.sum(part => part.weekly_sales.units)
    == parts.sum(each => each.estimate?.weekly_sales.units else 0)
  claim known.sum(part => part.recent.shipped)
    == parts.sum(each => each.estimate?.recent.shipped else 0)
  claim known.sum(part => part.recent.arrived)
    == parts.sum(each => each.estimate?.recent.arrived else 0)
  claim known.sum(part => part.recent.sold.units)
    == parts.sum(each => each.estimate?.recent.sold.units else 0)
  claim known.sum(part => part.earlier.shipped)
    == parts.sum(each => each.estimate?.earlier.shipped else 0)
  claim known.sum(part => part.earlier.arrived)
    == parts.sum(each => each.estimate?.earlier.arrived else 0)
  claim known.sum(part => part.earlier.sold.units)
    == parts.sum(each => each.estimate?.earlier.sold.units else 0)
}

fn total_estimate(parts: [Estimate]) -> Estimate {
  claim result.unreported_sold.units == parts.sum(part => part.unreported_sold.units)
  claim result.stock.units == parts.sum(part => part.stock.units)
  claim result.weekly_sales.units == parts.sum(part => part.weekly_sales.units)
  claim result.recent.shipped == parts.sum(part => part.recent.shipped)
  claim result.recent.arrived == parts.sum(part => part.recent.arrived)
  claim result.recent.sold.units == parts.sum(part => part.recent.sold.units)
  claim result.earlier.shipped == parts.sum(part => part.earlier.shipped)
  claim result.earlier.arrived == parts.sum(part => part.earlier.arrived)
  claim result.earlier.sold.units == parts.sum(part => part.earlier.sold.units)

  Estimate {
    unreported_sold: parts.sum(part => part.unreported_sold),
    stock: parts.sum(part => part.stock),
    weekly_sales: parts.sum(part => part.weekly_sales),
    recent: total_flow(parts.map(part => part.recent)),
    earlier: total_flow(parts.map(part => part.earlier)),
  }
}

fn total_flow(parts: [Flow]) -> Flow {
  Flow {
    shipped: parts.sum(part => part.shipped),
    arrived: parts.sum(part => part.arrived),
    sold: parts.sum(part => part.sold),
  }
}
