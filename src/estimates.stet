// Estimates what was sold on days that no report covers, so that they don't count as zero.
import ./history { Balance, Entry, Gap }

// Units of an item. A slow one sells a fraction in a day, so only a summary's totals are rounded.
pub type Amount = Decimal(4)

spec fn has_gap(month: Entry) -> Bool { month.days.reported < month.days.expected }

pub spec fn sold_whenever_reported(months: [Entry]) -> Bool {
  every month in months { month.days.reported == 0 or month.sold > 0 }
}

// Whether more had been reported sold than supplied by the end of some gap, or in all.
pub spec fn has_unrecorded_supply(balances: [Balance], left_at_end: Int) -> Bool {
  left_at_end < 0 or any each in balances { each.gap is not none and each.left < 0 }
}

// Whether estimates of this many ten-thousandths, up to the gap at `at`, are within its limit.
spec fn is_within_limit(units: Int, balances: [Balance], at: Int, left_at_end: Int) -> Bool {
  left = balances.get(at)?.left else return false
  left < 0
    or left_at_end < 0
    or (units <= 10_000 * min(left, left_at_end) and every later in at + 1..balances.size {
      if balances[later].gap is none and balances[later].left >= 0 {
        units <= 10_000 * balances[later].left
      }
    })
}

// Whether the records leave some gap anything to sell.
pub spec fn had_goods_in_gap(balances: [Balance], left_at_end: Int) -> Bool {
  any at, each in balances {
    each.gap is not none and is_within_limit(1, balances, at, left_at_end)
  }
}

// Whether the estimates up to the end of a span fit in what its reported sales leave.
spec fn fits_supply(amounts: [Amount], balances: [Balance], at: Int) -> Bool {
  amounts[..at + 1].sum().units <= 10_000 * balances[at].left
}

// Returns one item's sales on each month's missing days.
pub fn by_month(months: [Entry], balances: [Balance], left_at_end: Int) -> List<Amount> {
  require balances.sum(each => each.gap?.days else 0) == months.sum(month => month.days.missing())
  claim result.size == months.size and result.all(each => each >= 0)
  claim every at, month in months { has_gap(month) or result[at] == 0 }
  claim result.sum() == by_span(months, balances, left_at_end).sum()

  var totals = List.filled(months.size, Amount(0))
  for at, amount in by_span(months, balances, left_at_end) {
    if balances[at].gap is some(gap) { totals[gap.month] += amount }
  }

  totals
}

// Returns one item's unreported sales in each span. They stop at the goods that no report needs.
pub fn by_span(months: [Entry], balances: [Balance], left_at_end: Int) -> List<Amount> {
  // No sale is reported in a gap.
  require every at in 1..balances.size {
    balances[at].gap is none or balances[at].left >= balances[at - 1].left
  }

  claim result.size == balances.size

  // Unless the item has been oversold, its reported and estimated sales never pass its supply.
  claim if left_at_end >= 0 and balances.all(each => each.left >= 0) {
    result.sum().units <= 10_000 * left_at_end
      and every at in 0..balances.size { fits_supply(result, balances, at) }
  }

  // A gap only sells goods that were there by its own last day.
  claim has_unrecorded_supply(balances, left_at_end)
    or every at, amount in result { amount == 0 or fits_supply(result, balances, at) }

  claim if sold_whenever_reported(months) and had_goods_in_gap(balances, left_at_end) {
    result.sum() > 0
  }

  var amounts = List<Amount>(), estimated: Amount = 0
  for at, limit in limits(balances, left_at_end) {
    var amount = if balances[at].gap is some(gap) { demand(months, gap) } else { Amount(0) }
    if limit is some(units) { amount = min(amount, max(Amount(units) - estimated, 0)) }
    amounts.push(amount)
    estimated += amount
  }

  amounts
}

// Returns the most that the estimates may come to by the end of each span. If more has been
// reported sold than supplied, by then or in all, the records can't say.
fn limits(balances: [Balance], left_at_end: Int) -> List<Int?> {
  var most = List<Int?>.filled(balances.size, none), least_later = left_at_end
  for at, balance in reverse balances {
    if left_at_end < 0 or balance.left < 0 { continue }
    most[at] = min(balance.left, least_later)
    if balance.gap is none { least_later = min(balance.left, least_later) }
  }

  most
}

// Returns what a gap would have sold at its month's pace, if stock lasted.
fn demand(months: [Entry], gap: Gap) -> Amount {
  require gap.month < months.size, gap.days <= months[gap.month].days.missing()

  // Rounding never adds to it, and takes off less than a ten-thousandth.
  claim pace_near(months, gap.month) is some(pace)
    and result.units * pace.days <= 10_000 * pace.sold * gap.days < (result.units + 1) * pace.days

  pace = pace_near(months, gap.month) else panic("more days are reported than missing")
  Amount.from_ratio(pace.sold * gap.days, pace.days, :floor)
    else panic("a report's limits keep it in range")
}

// The sales on some reported days.
data Pace { sold: Int, days: Int }

// Returns the pace of the nearest months whose reports cover as many days as `months[at]` misses.
fn pace_near(months: [Entry], at: Size) -> Pace? {
  require at < months.size
  spec needed = months[at].days.expected - months[at].days.reported

  // There's one just when there are enough reported days to make it from.
  claim (result is not none) == (months.sum(month => month.days.reported) >= needed)

  // It's never zero if every reported month had sales.
  claim if result is some(pace) and needed > 0 and sold_whenever_reported(months) { pace.sold > 0 }

  // Nor is it slower than every reported month was.
  claim if result is some(pace) {
    every daily: Size {
      if every month in months { month.sold >= daily * month.days.reported } {
        pace.sold >= daily * pace.days
      }
    }
  }

  missing = months[at].days.missing()
  var first = at, end = at + 1
  var days: Int = months[at].days.reported, sold: Int = months[at].sold
  while days < missing {
    invariant 0 <= first <= at < end <= months.size and sold >= 0
    invariant days == months[first..end].sum(month => month.days.reported)
    invariant if every month in months { month.days.reported == 0 or month.sold > 0 } {
      days == 0 or sold > 0
    }

    invariant every daily: Size {
      if every month in months { month.sold >= daily * month.days.reported } {
        sold >= daily * days
      }
    }

    if first == 0 and end == months.size { return none }
    if first > 0 {
      first -= 1
      days += months[first].days.reported
      sold += months[first].sold
    }

    if end < months.size {
      days += months[end].days.reported
      sold += months[end].sold
      end += 1
    }
  }

  Pace { sold, days }
}
