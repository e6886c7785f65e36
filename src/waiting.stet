// Finds the days on which an item was waiting for goods, which say nothing of how fast it sells.
import time { DayNumber }
import ./history { Entry }

// Some of one item.
pub data Arrival { day: DayNumber, units: Size }

// The days that a report has in the recent period, and then the whole report's last day and sales
// of the item.
pub data Report { first_day: DayNumber, last_day: DayNumber, ends_on: DayNumber, sold: Size }

spec fn is_first(day: Int, arrivals: [Arrival]) -> Bool {
  any each in arrivals { each.day == day and each.units > 0 }
    and every each in arrivals { each.day >= day or each.units == 0 }
}

// Whether the item had no goods until `day`, and no sales in the reports that ended before it.
spec fn is_launch(day: Int, held: Int, arrivals: [Arrival], reports: [Report]) -> Bool {
  held == 0
    and is_first(day, arrivals)
    and every report in reports { report.ends_on >= day or report.sold == 0 }
    and every at, report in reports {
      every earlier in reports[..at] { earlier.ends_on < report.first_day }
    }
}

spec fn days_before(day: Int, report: Report) -> Int {
  max(min(report.last_day + 1, day) - report.first_day, 0)
}

// Counts the recent period's reported days on which an item was waiting. `reports` are that
// period's, in order. So are `arrivals`, along with those still in transit at its end. `held` is
// the supply before it, less the sales in the reports that ended before it.
pub fn days(held: Int, arrivals: [Arrival], reports: [Report]) -> Size {
  // Goods that lay unsold keep their days, as does an item with none to come.
  claim if held > reports.sum(report => report.sold) { result == 0 }
  claim if arrivals.all(arrival => arrival.units == 0) { result == 0 }

  // Every reported day before a launch is left out, unless an earlier report had sales.
  claim every launch: Int {
    if is_launch(launch, held, arrivals, reports) {
      result >= reports.sum(report => days_before(launch, report))
    }
  }

  var waited: Size = 0, left = held
  for at, report in reports {
    invariant left == held - reports[..at].sum(each => each.sold)
    invariant every launch: Int {
      if is_launch(launch, held, arrivals, reports) {
        waited >= reports[..at].sum(each => days_before(launch, each))
      }
    }

    waited += days_in(report, left, arrivals)
    left -= report.sold
  }

  waited
}

// `left` is what the earlier reports leave, without `arrivals`.
fn days_in(report: Report, left: Int, arrivals: [Arrival]) -> Size {
  claim if left > 0 or arrivals.all(arrival => arrival.units == 0) { result == 0 }
  claim every launch: Int {
    if left == 0 and is_first(launch, arrivals) and (report.sold == 0 or launch <= report.ends_on) {
      result >= days_before(launch, report)
    }
  }

  var waited: Size = 0
  for day in report.first_day..report.last_day + 1 {
    invariant every launch: Int {
      if left == 0
          and is_first(launch, arrivals)
          and (report.sold == 0 or launch <= report.ends_on) {
        waited >= min(day, launch) - report.first_day
      }
    }

    if is_waiting(day, left, arrivals, report) { waited += 1 }
  }

  waited
}

fn is_waiting(day: Int, left: Int, arrivals: [Arrival], report: Report) -> Bool {
  is_empty = left + arrivals.sum(each => if each.day <= day { each.units } else { 0 }) == 0

  // Sales on an empty shelf show that the records are wrong, unless goods came in time for them.
  is_empty and arrivals.any(each => {
    each.units > 0 and each.day > day and (report.sold == 0 or each.day <= report.ends_on)
  })
}

// Whether some month's sales come to all that the item began it with, starting from `held`.
pub fn may_run_out(held: Int, months: [Entry]) -> Bool {
  var left = held
  for month in months {
    if left <= month.sold { return true }
    left += month.arrived - month.sold
  }

  false
}
