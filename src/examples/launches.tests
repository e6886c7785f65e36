// An item that was out of stock isn't shown as unsold until a report has seen its new goods.
import keys
import server/scenarios { TestClient }
import ../replies { by_month, summary }
import ../scenes { report, server_keys, set_opening_stock, ship }
import ../year { Sales, december, steady_but_late, with_year }

with scenarios
with Keys, keys.KeyChecks = server_keys()

fn expect_launch_unknown(client: TestClient) {
  figures = "estimated_sold stock share_sold_percent weekly_sales weeks_of_stock trend"
  for path in ["items.0.summary", "distributors.0.summary", "summary"] {
    expect december(client, path, "status growth") == `"not_enough_reports" "not_enough_reports"`
    expect december(client, path, figures) == "null null null null null null"
  }
}

// ## A launch beside an item that's selling

fn launch(client: TestClient, day: Str) {
  expect ship(client, "LAUNCH", "hanoi", day, [("MASK", 6000)]) == 204
}

test "a launch's stock is unknown before any report on it, and so is its market's" {
  with_year([("01-01", 4500)], steady_but_late, ann => {
    launch(ann, "2026-12-17")
    expect_launch_unknown(ann)
    expect december(ann, "summary", "supplied reported_sold coverage_percent") == "10500 3500 83.6"
    expect december(ann, "items.1.summary", "status stock weeks_of_stock") == `"balanced" 850 12.1`
    expect by_month(ann, "month=2026-12&item=MASK", "shipped").ends_with(" 0 6000")
    expect by_month(ann, "month=2026-12&item=MASK", "reported_sold").ends_with(" 0 0")
  })
}

test "a launch leaves the months before it alone" {
  with_year([("01-01", 4500)], steady_but_late, ann => {
    launch(ann, "2026-12-17")
    expect summary(ann, "status", month: "2026-11") == `"balanced"`
    expect summary(ann, "stock", month: "2026-11") == "1160"
    expect summary(ann, "weeks_of_stock", month: "2026-11") == "16.6"
  })
}

test "a report that leaves a launch out says that none of it sold" {
  with_year([("01-01", 4500)], steady_but_late, ann => {
    launch(ann, "2026-12-17")
    expect report(ann, "hanoi", "2026-12-17", "2026-12-31", [("S1", 150)]) == 204
    expect december(ann, "items.0.summary", "status stock share_sold_percent")
      == `"overstocked" 6000 0.0`
    expect december(ann, "summary", "stock") == "6850"
  })
}

test "one reported day is enough to give a launch its figures" {
  with_year([("01-01", 4500)], steady_but_late, ann => {
    launch(ann, "2026-12-16")
    expect december(ann, "items.0.summary", "status stock estimated_sold") == `"overstocked" 6000 0`
  })
}

test "more of an item that's selling, or none of a new one, leaves the stock known" {
  with_year([("01-01", 4500)], steady_but_late, ann => {
    expect ship(ann, "C", "hanoi", "2026-12-17", [("SERUM", 900), ("MASK", 0)]) == 204
    expect december(ann, "summary", "status estimated_sold stock weeks_of_stock")
      == `"balanced" 150 1750 25.0`
  })
}

test "a launch is unknown once it has arrived after the last report, and not while it's at sea" {
  with_year([], steady_but_late, opening_stock: 4500, transit_days: 21, ann => {
    expect ship(ann, "A", "hanoi", "2026-12-01", [("MASK", 6000)]) == 204
    expect december(ann, "summary", "status stock in_transit") == `"not_enough_reports" null 0`
    expect ship(ann, "A", "hanoi", "2026-12-17", [("MASK", 6000)]) == 204
    expect december(ann, "summary", "estimated_sold stock status in_transit")
      == `150 850 "balanced" 6000`
    expect december(ann, "items.0.summary", "status") == `"awaiting_goods"`
  })
}

// ## Items that sold out, and are shipped again

// hanoi is shipped 100 masks on its first day, and has sold this many of them by October.
fn sell_masks_early(client: TestClient, sold: Int) {
  expect ship(client, "A", "hanoi", "2026-01-01", [("MASK", 100)]) == 204
  expect report(client, "hanoi", "2026-01-01", "2026-09-30", [("S1", 2730), ("M1", sold)]) == 204
}

test "a sold-out item that's shipped again is unknown, as a launch is" {
  with_year([("01-01", 4500)], steady_but_late, ann => {
    sell_masks_early(ann, 100)
    launch(ann, "2026-12-17")
    expect_launch_unknown(ann)
    expect december(ann, "items.0.summary", "supplied reported_sold") == "6100 100"
  })
}

test "an item that was in stock and didn't sell is overstocked when more is shipped" {
  with_year([("01-01", 4500)], steady_but_late, ann => {
    sell_masks_early(ann, 99)
    launch(ann, "2026-12-17")
    expect december(ann, "items.0.summary", "status stock") == `"overstocked" 6001`
  })
}

// ## Items that are only estimated to have sold out

// February's report is missing, and is estimated at 280.
const without_february: List<Sales> = [
  ("01-01", "01-31", 310),
  ("03-01", "03-31", 310),
  ("04-01", "12-16", 0),
]

test "an item that's estimated to have sold out is unknown when it's shipped again" {
  with_year([("01-01", 900), ("12-17", 6000)], without_february, ann => {
    expect_launch_unknown(ann)

    // That's just as it is with February's report.
    expect report(ann, "hanoi", "2026-02-01", "2026-02-28", [("S1", 280)]) == 204
    expect_launch_unknown(ann)
  })
}

test "an item with a unit left after its estimate is overstocked when more is shipped" {
  with_year([("01-01", 901), ("12-17", 6000)], without_february, ann => {
    expect december(ann, "summary", "estimated_sold stock status") == `280 6001 "overstocked"`
  })
}

test "an item with under a unit left after its estimate is unknown when it's shipped again" {
  // Each of the two missing days sells a thirtieth of a unit.
  reports = [
    ("01-01", "01-30", 1),
    ("02-01", "02-28", 0),
    ("03-01", "03-30", 1),
    ("04-01", "12-16", 0),
  ]
  with_year([("01-01", 3), ("12-17", 6000)], reports, ann => {
    expect_launch_unknown(ann)
    set_opening_stock(ann, "hanoi", [("SERUM", 1)])
    expect december(ann, "summary", "estimated_sold stock status") == `1 6001 "overstocked"`
  })
}
