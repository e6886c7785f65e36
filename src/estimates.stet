// Estimates what was sold on days that no report covers, so that they don't count as zero.
part proofs/estimates

import ./history { Entry }
import ./ledgers { Balance, Gap }

// Units of an item. A slow one sells a fraction in a day, so only a summary's totals are rounded.
pub type Amount = Decimal(4)

// An Amount's `units` are ten-thousandths, so this many make a whole one.
pub const amount_scale = 10_000

spec fn has_gap(month: Entry) -> Bool { month.days.reported < month.days.expected }

pub spec fn sold_whenever_reported(months: [Entry]) -> Bool {
  every month in months { month.days.reported == 0 or month.sold > 0 }
}

spec fn never_sold(months: [Entry]) -> Bool {
  every month in months { month.sold == 0 }
}

// Whether more had been reported sold than supplied by the end of some gap, or in all.
pub spec fn has_unrecorded_supply(balances: [Balance], left_at_end: Int) -> Bool {
  left_at_end < 0 or any each in balances { each.gap is not none and each.left < 0 }
}

// Whether estimates of this many ten-thousandths fit in what's left at the end, and in what each
// report from the span at `first` on leaves, unless that's less than nothing.
spec fn spares_reports(units: Int, balances: [Balance], first: Int, left_at_end: Int) -> Bool {
  units <= amount_scale * left_at_end and every at, each in balances {
    if at >= first and each.gap is none and each.left >= 0 { units <= amount_scale * each.left }
  }
}

// Whether estimates of this many ten-thousandths, up to the gap at `at`, are within its limit.
spec fn is_within_limit(units: Int, balances: [Balance], at: Int, left_at_end: Int) -> Bool {
  left = balances.get(at)?.left else return false
  left < 0
    or left_at_end < 0
    or (units <= amount_scale * left and spares_reports(units, balances, at + 1, left_at_end))
}

// Whether `amount` is the most of `wanted` that the gap at `at` can add to the `earlier` estimates.
spec fn is_most_allowed(
  amount: Amount,
  wanted: Amount,
  earlier: Int,
  balances: [Balance],
  at: Int,
  left_at_end: Int,
) -> Bool {
  total = earlier + amount.units
  0 <= amount <= wanted
    and (amount == 0 or is_within_limit(total, balances, at, left_at_end))
    and (amount == wanted or not is_within_limit(total + 1, balances, at, left_at_end))
}

spec fn are_most_allowed(
  amounts: [Amount],
  demands: [Amount],
  balances: [Balance],
  left_at_end: Int,
) -> Bool {
  amounts.size <= demands.size and every at, amount in amounts {
    is_most_allowed(amount, demands[at], amounts[..at].sum().units, balances, at, left_at_end)
  }
}

spec fn are_for_gaps(demands: [Amount], balances: [Balance]) -> Bool {
  demands.size == balances.size
    and every at, each in demands { each == 0 or (each > 0 and balances[at].gap is not none) }
}

// Whether the records leave some gap anything to sell.
pub spec fn had_goods_in_gap(balances: [Balance], left_at_end: Int) -> Bool {
  any at, each in balances {
    each.gap is not none and is_within_limit(1, balances, at, left_at_end)
  }
}

// Whether this many ten-thousandths were there at the end of some gap, and no report sold them.
pub spec fn was_there(units: Int, balances: [Balance], left_at_end: Int) -> Bool {
  units <= amount_scale * left_at_end
    and (units == 0
      or any each in balances { each.gap is not none and units <= amount_scale * each.left })
}

// Returns one item's sales on each month's missing days.
pub fn by_month(months: [Entry], balances: [Balance], left_at_end: Int) -> List<Amount> {
  require balances.sum(each => each.gap?.days else 0) == months.sum(month => month.days.missing())
  require every month in months { month.days.expected <= 31 }

  claim result.size == months.size
  claim every at, amount in result { amount == 0 or (amount > 0 and has_gap(months[at])) }
  claim has_unrecorded_supply(balances, left_at_end)
    or was_there(result.sum().units, balances, left_at_end)
  claim if sold_whenever_reported(months) and had_goods_in_gap(balances, left_at_end) {
    result.sum() > 0
  }

  claim if never_sold(months) { result.sum() == 0 }

  // A shelf that never had a unit to spare sold none, even if there are too few reports for a pace.
  var totals = List.filled(months.size, Amount(0))
  if left_at_end == 0 and balances.all(each => each.left == 0) { return totals }

  demands =
    balances.map(each => if each.gap is some(gap) { demand(months, gap) } else { Amount(0) })
  amounts = within_supply(demands, balances, left_at_end)
  for at, amount in amounts {
    invariant totals.size == months.size and totals.sum().units == amounts[..at].sum().units

    if balances[at].gap is some(gap) { totals[gap.month] += amount }
  }

  totals
}

// Returns how much of each span's demand it could have sold, from goods that no report needs.
fn within_supply(demands: [Amount], balances: [Balance], left_at_end: Int) -> List<Amount> {
  proved require are_for_gaps(demands, balances)

  // No sale is reported in a gap.
  require every at in 1..balances.size {
    balances[at].gap is none or balances[at].left >= balances[at - 1].left
  }

  // Each gap sells its demand, or else just as much of that as its limit allows.
  claim result.size == balances.size and are_most_allowed(result, demands, balances, left_at_end)

  // Unless the item has been oversold, its reported and estimated sales never pass its supply.
  claim if left_at_end >= 0 and balances.all(each => each.left >= 0) {
    every at, each in balances { result[..at + 1].sum().units <= amount_scale * each.left }
  }

  claim has_unrecorded_supply(balances, left_at_end)
    or was_there(result.sum().units, balances, left_at_end)
  claim if had_goods_in_gap(balances, left_at_end)
      and every at, each in balances { each.gap is none or demands[at] > 0 } {
    result.sum() > 0
  }

  var amounts = List<Amount>(), estimated: Amount = 0
  for at, limit in limits(balances, left_at_end) {
    invariant amounts.size == at and estimated == amounts.sum()

    // A gap's estimate only depends on the earlier ones, so later gaps leave it right.
    invariant are_most_allowed(amounts, demands, balances, left_at_end)

    amount = if limit is some(units) {
      min(demands[at], max(Amount(units) - estimated, 0))
    } else {
      demands[at]
    }

    amounts.push(amount)
    estimated += amount
  }

  prove every count in 0..amounts.size + 1 {
    is_safe_total(amounts[..count].sum().units, balances, count, left_at_end)
  } by {
    totals_are_safe(amounts, demands, balances, count, left_at_end)
  }

  amounts
}

spec fn is_limit(limit: Int?, balances: [Balance], at: Int, left_at_end: Int) -> Bool {
  most = limit else return left_at_end < 0 or (balances.get(at)?.left else 0) < 0
  is_within_limit(amount_scale * most, balances, at, left_at_end)
    and not is_within_limit(amount_scale * most + 1, balances, at, left_at_end)
}

// Returns the most that the estimates may come to by the end of each span. If more has been
// reported sold than supplied, by then or in all, the records can't say.
fn limits(balances: [Balance], left_at_end: Int) -> List<Int?> {
  claim result.size == balances.size
  claim every at, limit in result { is_limit(limit, balances, at, left_at_end) }

  var most = List<Int?>.filled(balances.size, none), least_later = left_at_end
  for at, balance in reverse balances {
    invariant spares_reports(amount_scale * least_later, balances, at, left_at_end)
    invariant not spares_reports(amount_scale * least_later + 1, balances, at, left_at_end)

    if left_at_end < 0 or balance.left < 0 { continue }
    most[at] = min(balance.left, least_later)
    if balance.gap is none { least_later = min(balance.left, least_later) }
  }

  most
}

// Returns what a gap would have sold at its month's pace, if stock lasted.
fn demand(months: [Entry], gap: Gap) -> Amount {
  require gap.month < months.size, gap.days <= months[gap.month].days.missing()

  // Rounding never adds to it, and takes off less than a ten-thousandth.
  claim pace_near(months, gap.month) is some(pace)
    and result.units * pace.days
      <= amount_scale * pace.sold * gap.days
      < (result.units + 1) * pace.days

  // So a gap never counts as zero if every reported month had sales.
  claim result >= 0
  claim if sold_whenever_reported(months) and months.all(month => month.days.expected <= 31) {
    result > 0
  }

  claim if never_sold(months) { result == 0 }

  pace = pace_near(months, gap.month) else panic("more days are reported than missing")
  Amount.from_ratio(pace.sold * gap.days, pace.days, :floor)
    else panic("a report's limits keep it in range")
}

// The sales on some reported days.
data Pace { sold: Int, days: Int }

// Returns the pace of the nearest months whose reports cover as many days as `months[at]` misses.
fn pace_near(months: [Entry], at: Size) -> Pace? {
  require at < months.size
  spec needed = months[at].days.expected - months[at].days.reported

  // There's one just when there are enough reported days to make it from.
  claim (result is not none) == (months.sum(month => month.days.reported) >= needed)

  // It goes no more than a month further on each side than it has to.
  claim if result is some(pace) and months.all(month => month.days.expected <= 31) {
    pace.days <= needed + 62
  }

  claim if result is some(pace) { pace.days >= needed and pace.sold >= 0 }
  claim if result is some(pace) and never_sold(months) { pace.sold == 0 }

  // It's never zero if every reported month had sales.
  claim if result is some(pace) and needed > 0 and sold_whenever_reported(months) { pace.sold > 0 }

  // Nor is it slower than every reported month was.
  claim if result is some(pace) {
    every daily: Size {
      if every month in months { month.sold >= daily * month.days.reported } {
        pace.sold >= daily * pace.days
      }
    }
  }

  missing = months[at].days.missing()
  var first = at, end = at + 1
  var days: Int = months[at].days.reported, sold: Int = months[at].sold
  while days < missing {
    invariant days == months[first..end].sum(month => month.days.reported)

    if first == 0 and end == months.size { return none }
    if first > 0 {
      first -= 1
      days += months[first].days.reported
      sold += months[first].sold
    }

    if end < months.size {
      days += months[end].days.reported
      sold += months[end].sold
      end += 1
    }
  }

  Pace { sold, days }
}
