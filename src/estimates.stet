// Estimates what was sold on days that no report covers, so that they don't count as zero.
import ./history { Entry }

// Returns the sales on the missing days of `months[at]`. They're taken to run at the daily rate of
// the nearest months whose reports cover at least as many days, rounded up.
pub fn unreported_sales(months: [Entry], at: Size) -> Size? {
  require at < months.size
  spec gap = months[at].days.expected - months[at].days.reported

  // There's an estimate just when there are enough reported days to make it from.
  claim (result is not none) == (months.sum(month => month.days.reported) >= gap)

  // Nothing is added to a month that was fully reported.
  claim if gap == 0 { result == 0 }

  // A gap never counts as zero if every reported month had sales.
  claim if gap > 0 and every month in months { month.days.reported == 0 or month.sold > 0 } {
    result != 0
  }

  // Nor does it sell more slowly than every reported month did.
  claim if result is some(units) {
    every daily: Size {
      if every month in months { month.sold >= daily * month.days.reported } {
        units >= daily * gap
      }
    }
  }

  missing = months[at].days.missing()
  if missing == 0 { return 0 }

  var first = at, end = at + 1
  var days: Int = months[at].days.reported, sold: Int = months[at].sold
  while days < missing {
    invariant 0 <= first <= at < end <= months.size and sold >= 0
    invariant days == months[first..end].sum(month => month.days.reported)
    invariant if every month in months { month.days.reported == 0 or month.sold > 0 } {
      days == 0 or sold > 0
    }

    invariant every daily: Size {
      if every month in months { month.sold >= daily * month.days.reported } {
        sold >= daily * days
      }
    }

    if first == 0 and end == months.size { return none }
    if first > 0 {
      first -= 1
      days += months[first].days.reported
      sold += months[first].sold
    }

    if end < months.size {
      days += months[end].days.reported
      sold += months[end].sold
      end += 1
    }
  }

  units = sold.mul_div(missing, days, :ceiling) else panic("the estimate is at most what was sold")
  prove every daily: Size {
    if sold >= daily * days { units >= daily * missing }
  } by {
    scaling_keeps_rate(daily, sold, days, units, missing)
  }

  units
}

proof fn scaling_keeps_rate(daily: Int, sold: Int, days: Int, units: Int, missing: Int) {
  require days > 0, missing >= 0, units * days >= sold * missing
  claim if sold >= daily * days { units >= daily * missing }
}
