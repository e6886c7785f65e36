// Days spent waiting for goods are left out of an item's weekly sales.
import keys
import server/scenarios
import ../scenes { report, server_keys, ship }
import ../year { Sales, december, pace, with_year }

with scenarios
with Keys, keys.KeyChecks = server_keys()

// ## Before a launch

test "a launch's weekly sales leave out the days before it was shipped" {
  with_year([("12-18", 5000)], [("01-01", "11-30", 0), ("12-01", "12-31", 1400)], ann => {
    expect december(ann, "summary", pace) == `700.00 3600 5.1 "running_short"`
    expect december(ann, "summary", "growth coverage_percent") == `"restocking" 100.0`
  })
}

test "a launch's first few days of sales are spread over a week" {
  with_year([("12-30", 5000)], [("01-01", "11-30", 0), ("12-01", "12-31", 200)], ann => {
    expect december(ann, "summary", pace) == `200.00 4800 24.0 "balanced"`
  })
}

test "with under a week of recent reports, sales are divided by all of their days" {
  with_year([("12-31", 5000)], [("01-01", "09-30", 0), ("12-27", "12-31", 100)], ann => {
    expect december(ann, "summary", "weekly_sales status") == `140.00 "not_enough_reports"`
  })
}

test "a report with sales and no shipment keeps its days, though the records show no goods" {
  reports = [("01-01", "11-30", 0), ("12-01", "12-17", 170), ("12-18", "12-31", 1400)]
  with_year([("12-18", 5000)], reports, ann => {
    expect december(ann, "summary", pace) == `354.52 3430 9.7 "balanced"`
  })
}

test "a launch's report is still spread by its days, even past the recent period's ends" {
  // 353 of the year's sales fall in the recent period.
  with_year([("12-18", 5000)], [("01-01", "12-31", 1400)], ann => {
    expect december(ann, "summary", "weekly_sales") == "176.50"
  })

  // Half of these fall in December.
  with_year([("12-18", 5000)], [("01-01", "11-30", 0)], ann => {
    expect report(ann, "hanoi", "2026-12-01", "2027-01-31", [("S1", 4500)]) == 204
    expect december(ann, "summary", "weekly_sales") == "1125.00"
  })
}

// ## After selling out

// It sells 3,100 in October, none in November and `in_december` after that.
fn autumn(in_december: Int) -> List<Sales> {
  [
    ("01-01", "09-30", 0),
    ("10-01", "10-31", 3100),
    ("11-01", "11-30", 0),
    ("12-01", "12-31", in_december),
  ]
}

test "weekly sales leave out the days between selling out and the next shipment" {
  with_year([("10-01", 3100), ("12-10", 6000)], autumn(2200), ann => {
    expect december(ann, "summary", pace) == `700.00 3800 5.4 "running_short"`
  })
}

test "an item whose records are a unit out keeps all of its days" {
  with_year([("10-01", each(3101, 3099)), ("12-10", 6000)], autumn(2200), ann => {
    expect december(ann, "summary", "weekly_sales weeks_of_stock status") == `403.26 9.4 "balanced"`
  })
}

test "an item that sold out and hasn't been shipped again keeps all of its days" {
  with_year([("10-01", 3100)], autumn(0), ann => {
    expect december(ann, "summary", pace) == `235.87 0 0.0 "running_short"`

    // Neither a line of 0 units nor the next month's shipment is one that it was waiting for.
    expect ship(ann, "A", "hanoi", "2026-12-10", [("SERUM", 0)]) == 204
    expect ship(ann, "B", "hanoi", "2027-01-01", [("SERUM", 6000)]) == 204
    expect december(ann, "summary", pace) == `235.87 0 0.0 "running_short"`
  })
}

test "an item that sells out exactly has waited, even if its next shipment has yet to sell" {
  reports = [("01-01", "11-30", 0), ("12-01", "12-10", 720), ("12-11", "12-31", 0)]
  with_year([("01-01", 720), ("12-31", 6000)], reports, ann => {
    expect december(ann, "summary", "weekly_sales") == "70.00"
  })
}

test "a report's sales count as a whole, wherever its months and gift sets put them" {
  // It sold out in a report that began before October.
  reports = [("01-01", "08-31", 0), ("09-01", "10-10", 400), ("10-11", "12-31", 600)]
  with_year([("09-01", 400), ("12-02", 6000)], reports, ann => {
    expect december(ann, "summary", "weekly_sales") == "122.50"
  })

  // December's first report has a gift set, so it has sales of serums.
  with_year([("12-18", 5000)], [("01-01", "11-30", 0), ("12-18", "12-31", 1400)], ann => {
    expect report(ann, "hanoi", "2026-12-01", "2026-12-17", [("GIFT", 170)]) == 204
    expect december(ann, "items.1.summary", "weekly_sales") == "354.52"
  })
}
