// Estimates what was sold on days that no report covers, so that they don't count as zero.
import ./history { Entry }

// Units of an item. A slow one sells a fraction in a day, so only a summary's totals are rounded.
pub type Amount = Decimal(4)

// All that had been supplied by the last missing day of `months[at]`, less the sales that had been
// reported by then.
spec fn held_in_gap(opening_stock: Int, months: [Entry], at: Int) -> Int {
  opening_stock
    + months[..at].sum(month => month.arrived - month.sold)
    + (months[at].arrived - months[at].arrived_after_gap)
    - (months[at].sold - months[at].sold_after_gap)
}

spec fn has_gap(month: Entry) -> Bool { month.days.reported < month.days.expected }

// Whether there were that many to sell on some missing day, as far as the records can say.
pub spec fn fits_supply(amount: Amount, opening_stock: Int, months: [Entry]) -> Bool {
  amount == 0 or any at, month in months {
    has_gap(month) and not (0 <= 10_000 * held_in_gap(opening_stock, months, at) < amount.units)
  }
}

// Whether there's a missing day on which the records don't show an empty shelf.
pub spec fn had_goods_in_gap(opening_stock: Int, months: [Entry], is_oversold: Bool) -> Bool {
  any at, month in months {
    has_gap(month) and (is_oversold or held_in_gap(opening_stock, months, at) != 0)
  }
}

spec fn sold_whenever_reported(months: [Entry]) -> Bool {
  every month in months { month.days.reported == 0 or month.sold > 0 }
}

// Returns one item's sales on each month's missing days, which stop when its shelf is empty. If
// more has been reported sold than supplied, by then or in all, the records can't say when that is.
pub fn by_month(opening_stock: Size, months: [Entry], is_oversold: Bool) -> List<Amount> {
  claim result.size == months.size and result.all(each => each >= 0)
  claim every at, month in months { has_gap(month) or result[at] == 0 }
  claim is_oversold or fits_supply(result.sum(), opening_stock, months)
  claim if sold_whenever_reported(months) and had_goods_in_gap(opening_stock, months, is_oversold) {
    result.sum() > 0
  }

  var unreported = List<Amount>(), held: Int = opening_stock, estimated: Amount = 0
  for at, month in months {
    invariant unreported.size == at and estimated == unreported.sum() and estimated >= 0
    invariant held == opening_stock + months[..at].sum(each => each.arrived - each.sold)
    invariant every before in 0..at { has_gap(months[before]) or unreported[before] == 0 }

    // The total only grows as far as what's held in the gap that adds to it.
    invariant is_oversold or fits_supply(estimated, opening_stock, months)
    invariant if sold_whenever_reported(months) and estimated == 0 {
      every before in 0..at {
        if has_gap(months[before]) {
          not is_oversold and held_in_gap(opening_stock, months, before) == 0
        }
      }
    }

    held += month.arrived - month.sold
    in_gap = held - month.arrived_after_gap + month.sold_after_gap
    demand = unreported_sales(months, at) else panic("more days are reported than missing")
    units = if is_oversold or in_gap < 0 {
      demand
    } else {
      min(demand, max(Amount(in_gap) - estimated, 0))
    }

    unreported.push(units)
    estimated += units
  }

  unreported
}

// Returns the sales on the missing days of `months[at]`, if stock lasted. They're taken to run at
// the daily rate of the nearest months whose reports cover at least as many days, rounded down.
fn unreported_sales(months: [Entry], at: Size) -> Amount? {
  require at < months.size
  spec gap = months[at].days.expected - months[at].days.reported

  // There's an estimate just when there are enough reported days to make it from.
  claim (result is not none) == (months.sum(month => month.days.reported) >= gap)

  // Nothing is added to a month that was fully reported.
  claim if gap == 0 { result == 0 }

  // A gap never counts as zero if every reported month had sales.
  claim if gap > 0 and every month in months { month.days.reported == 0 or month.sold > 0 } {
    result != 0
  }

  // Nor does it sell more slowly than every reported month did.
  claim if result is some(amount) {
    every daily: Size {
      if every month in months { month.sold >= daily * month.days.reported } {
        amount.units >= 10_000 * daily * gap
      }
    }
  }

  missing = months[at].days.missing()
  if missing == 0 { return 0 }

  var first = at, end = at + 1
  var days: Int = months[at].days.reported, sold: Int = months[at].sold
  while days < missing {
    invariant 0 <= first <= at < end <= months.size and sold >= 0
    invariant days == months[first..end].sum(month => month.days.reported)
    invariant if every month in months { month.days.reported == 0 or month.sold > 0 } {
      days == 0 or sold > 0
    }

    invariant every daily: Size {
      if every month in months { month.sold >= daily * month.days.reported } {
        sold >= daily * days
      }
    }

    if first == 0 and end == months.size { return none }
    if first > 0 {
      first -= 1
      days += months[first].days.reported
      sold += months[first].sold
    }

    if end < months.size {
      days += months[end].days.reported
      sold += months[end].sold
      end += 1
    }
  }

  amount =
    Amount.from_ratio(sold * missing, days, :floor) else panic("a report's limits keep it in range")
  prove every daily: Size {
    if sold >= daily * days { amount.units >= 10_000 * daily * missing }
  } by {
    scaling_keeps_rate(daily, sold, days, amount.units, 10_000 * missing)
  }

  amount
}

proof fn scaling_keeps_rate(daily: Int, sold: Int, days: Int, units: Int, missing: Int) {
  require days > 0, missing >= 0, (units + 1) * days > sold * missing
  claim if sold >= daily * days { units >= daily * missing }
}
