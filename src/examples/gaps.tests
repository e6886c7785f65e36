// Missing days are estimated, but only from goods that were there, and that no report sold.
import keys
import server/scenarios
import ../dates
import ../replies { summary }
import ../scenes { report, server_keys, ship }
import ../year { Sales, december, estimated, with_year }

with scenarios
with Keys, keys.KeyChecks = server_keys()

test "a gap while an item was sold out doesn't use up its next shipment" {
  shipments = [("01-01", 2700), ("07-01", 8000)]
  with_year(shipments, [("01-01", "03-31", 2700), ("07-01", "12-31", 5520)], ann => {
    expect december(ann, "summary", "status estimated_sold stock") == `"balanced" 0 2480`
  })
}

test "a gap sells what was left before it, and no more" {
  shipments = [("01-01", 3700), ("07-01", 8000)]
  with_year(shipments, [("01-01", "03-31", 2700), ("07-01", "12-31", 5520)], ann => {
    expect december(ann, "summary", "status estimated_sold stock") == `"balanced" 1000 2480`
  })
}

test "a launch isn't estimated to have sold before it was shipped, even in the same month" {
  with_year([("12-16", 6000)], [("01-01", "11-30", 0), ("12-16", "12-31", 1600)], ann => {
    expect december(ann, "summary", "estimated_sold stock") == "0 4400"
    expect december(ann, "summary", "weekly_sales status growth")
      == `700.00 "balanced" "stock_piling_up"`
  })
}

test "goods that are shipped on a gap's last day are there to sell, but not in an earlier gap" {
  reports = [("01-01", "11-30", 0), ("12-03", "12-09", 0), ("12-17", "12-31", 2200)]
  with_year([("12-16", 6000)], reports, ann => {
    expect december(ann, "summary", "estimated_sold stock") == "700 3100"
  })
}

test "a gap before a launch sells nothing, though a later day of its month is missing too" {
  reports = [("01-01", "11-30", 0), ("12-16", "12-30", 1500)]
  with_year([("12-16", 6000)], reports, ann => {
    expect december(ann, "summary", "{estimated} growth")
      == `34 4466 6.4 "balanced" "stock_piling_up"`
  })

  // A day sooner, they arrive within the first gap.
  with_year([("12-15", 6000)], reports, ann => {
    expect december(ann, "summary", "estimated_sold stock status") == `534 3966 "running_short"`
  })
}

test "a gap while sold out sells nothing, though a later day of its month is missing too" {
  reports = [("01-01", "09-30", 0), ("10-01", "11-30", 6100), ("12-16", "12-30", 1500)]
  with_year([("10-01", 6100), ("12-16", 6000)], reports, ann => {
    expect december(ann, "summary", estimated) == `100 4400 6.3 "balanced"`
  })
}

test "a gap still counts as sales where the records of supply fall short" {
  // More had been reported sold than supplied by April, which is missing.
  shipments = [("01-01", 2699), ("05-01", 9000)]
  with_year(shipments, [("01-01", "03-31", 2700), ("05-01", "12-31", 7350)], ann => {
    expect december(ann, "summary", "estimated_sold") == "900"
  })

  // That only shows after January, which is missing.
  with_year([], [("02-01", "12-31", 10_020)], ann => {
    expect december(ann, "summary", "status estimated_sold") == `"oversold" 930`
  })
}

// ## What later reports leave

// February's report is missing, and these are March's.
fn around_march(march: [Sales]) -> List<Sales> {
  [("01-01", "01-31", 930), ("04-01", "12-31", 8250)] + march
}

test "a gap doesn't sell what a later report sold, unless that report oversold" {
  (sold, figures) = each(
    (930, `140 1600 7.6 "balanced"`),
    (1070, `0 1600 7.6 "balanced"`),
    (1071, `904 695 3.3 "running_short"`),
  )
  with_year([("01-01", 2000), ("04-01", 9850)], around_march([("03-01", "03-31", sold)]), ann => {
    expect december(ann, "summary", estimated) == figures
  })
}

test "a later report limits a gap even if it ends in the middle of a month" {
  reports = around_march([("03-01", "03-14", 900), ("03-15", "03-31", 30)])
  with_year([("01-01", 2000), ("03-15", 9850)], reports, ann => {
    expect december(ann, "summary", estimated) == `170 1570 7.5 "balanced"`
  })
}

test "after a report that oversold, one with no sales limits a gap, but another gap doesn't" {
  shipments = [("01-01", 2000), ("03-31", 6), ("04-01", 9850)]
  with_year(shipments, around_march([("03-01", "03-30", 1071)]), ann => {
    expect december(ann, "summary", "estimated_sold") == "919"
    expect report(ann, "hanoi", "2026-03-31", "2026-03-31", []) == 204
    expect december(ann, "summary", "estimated_sold") == "5"
  })
}

test "a report that runs past the month only limits a gap by what it leaves at the month's end" {
  // 930 of its sales fall in March.
  with_year([("01-01", 2000)], [("01-01", "01-31", 930), ("03-01", "04-04", 1050)], ann => {
    expect summary(ann, "estimated_sold stock", month: "2026-03") == "140 0"
    expect summary(ann, "estimated_sold stock", month: "2026-04") == "20 0"
  })
}

test "a report limits a gap however many others lie between them" {
  // The shelf is lowest on this day after the gap, which is around the end of a statement's rows.
  lowest = each(99, 100, 101)
  with_year([("01-01", 10 * lowest + 3)], [], ann => {
    for at, day in dates.date("2026-01-02").through(dates.date("2026-04-30")) {
      if at == lowest {
        expect ship(ann, "A", "hanoi", "{day}", [("SERUM", 5000)]) == 204
      }

      expect report(ann, "hanoi", "{day}", "{day}", [("S1", 10)]) == 204
    }

    expect summary(ann, "estimated_sold", month: "2026-04") == "3"
  })
}
