// Goods count as stock from their arrival day, and until then are shown beside it.
import keys
import server/scenarios { TestClient }
import ../replies { by_month, summary }
import ../scenes { put_distributor, report, save, server_keys, ship }
import ../year { Sales, december, pace, steady, with_year }

with scenarios
with Keys, keys.KeyChecks = server_keys()

const at_sea: Str = "in_transit next_arrival weeks_with_transit"

// Gives one of the shipments of `with_year` an arrival day of its own.
fn set_arrival(client: TestClient, day: Str, arrives_on: Str) {
  path = "/shipments/{day}"
  save(client, path, client.get(path).body.replace("null", "\"{arrives_on}\""))
}

test "goods at sea don't hide a shortage" {
  with_year([("12-28", 900)], steady, opening_stock: 3700, transit_days: 21, ann => {
    figures = "supplied stock weeks_of_stock status"
    expect december(ann, "summary", figures) == `3700 50 0.7 "running_short"`
    expect december(ann, "summary", at_sea) == `900 "2027-01-18" 13.6`
    expect december(ann, "summary", "growth trend.shipped.recent trend.arrived.recent")
      == `"no_growth" 900 0`
    expect by_month(ann, "month=2026-12", "shipped").ends_with(" 900")
    expect by_month(ann, "month=2026-12", "arrived").ends_with(" 0")

    expect put_distributor(ann, "hanoi", transit_days: 3) == 204
    expect december(ann, "summary", figures) == `4600 950 13.6 "balanced"`
    expect december(ann, "summary", at_sea) == "0 null 13.6"
    expect december(ann, "summary", "growth") == `"restocking"`

    set_arrival(ann, "12-28", "2027-01-01")
    expect december(ann, "summary", figures) == `3700 50 0.7 "running_short"`
    expect december(ann, "summary", at_sea) == `900 "2027-01-01" 13.6`
    expect december(ann, "summary", "growth") == `"no_growth"`
  })
}

test "a launch that's at sea is listed, and leaves a healthy market as it was" {
  with_year([], steady, opening_stock: 4500, transit_days: 21, ann => {
    expect ship(ann, "A", "hanoi", "2026-12-28", [("MASK", 6000)]) == 204
    expect december(ann, "summary", "stock weeks_of_stock status") == `850 12.1 "balanced"`
    expect december(ann, "summary", at_sea) == `6000 "2027-01-18" 97.9`
    expect december(ann, "summary", "growth trend.shipped.recent") == `"no_growth" 6000`
    expect december(ann, "items.0", "item") == `"MASK"`
    expect december(ann, "items.0.summary", "status supplied stock in_transit")
      == `"awaiting_goods" 0 0 6000`
    expect december(ann, "items.0.summary", "share_sold_percent weeks_of_stock weeks_with_transit")
      == "null null null"
  })
}

test "goods on their way to a silent distributor leave its market's stock known" {
  with_year([], steady, opening_stock: 4500, transit_days: 21, ann => {
    expect put_distributor(ann, "saigon", transit_days: 21) == 204
    expect ship(ann, "A", "saigon", "2026-12-28", [("MASK", 6000)]) == 204
    expect december(ann, "summary", "stock in_transit coverage_percent status")
      == `850 6000 0.0 "not_enough_reports"`

    // Its own stock still takes reports to know, as it did before they were shipped.
    expect december(ann, "distributors.1.summary", "stock in_transit") == "null 6000"
  })
}

test "the next arrival is the earliest of a summary's own units that have left and not arrived" {
  with_year([("12-10", 1), ("12-20", 20), ("12-31", 300)], steady, transit_days: 21, ann => {
    expect put_distributor(ann, "saigon", transit_days: 35) == 204
    expect ship(ann, "A", "saigon", "2026-12-01", [("MASK", 4000), ("SERUM", 0)]) == 204
    expect ship(ann, "B", "hanoi", "2027-01-01", [("SERUM", 5)], arrives_on: "2027-01-01") == 204
    figures = "in_transit next_arrival"
    expect december(ann, "summary", figures) == `4320 "2027-01-05"`
    expect december(ann, "distributors.0.summary", figures) == `320 "2027-01-10"`
    expect december(ann, "items.1.summary", figures) == `320 "2027-01-10"`
  })
}

test "a gap doesn't sell goods that were still at sea" {
  reports = [("01-01", "01-31", 310), ("03-01", "12-31", 3060)]
  with_year([("02-10", 5000)], reports, opening_stock: 310, transit_days: 21, ann => {
    figures = "estimated_sold stock weeks_of_stock status"
    expect december(ann, "summary", figures) == `0 1940 27.7 "overstocked"`
    set_arrival(ann, "02-10", "2026-02-28")
    expect december(ann, "summary", figures) == `280 1660 23.7 "balanced"`
  })
}

const december_launch: List<Sales> = [("01-01", "11-30", 0), ("12-01", "12-31", 1400)]

test "the monthly table has goods in the month that they're shipped, and the one that they arrive" {
  with_year(
    [("11-27", 5000), ("12-10", 70), ("12-11", 900)],
    december_launch,
    transit_days: 21,
    ann => {
      expect by_month(ann, "month=2026-12", "shipped").ends_with(" 0 5000 970")
      expect by_month(ann, "month=2026-12", "arrived").ends_with(" 0 0 5070")
      expect by_month(ann, "month=2027-01", "arrived").ends_with(" 0 0 5070 900")
    },
  )
}

test "a launch's weekly sales start when it arrives, and sales before that are oversold" {
  with_year([("11-27", 5000)], december_launch, transit_days: 21, ann => {
    expect december(ann, "summary", pace) == `700.00 3600 5.1 "running_short"`
    expect by_month(ann, "month=2026-12", "shipped").ends_with(" 5000 0")
    expect by_month(ann, "month=2026-12", "arrived").ends_with(" 0 5000")
    expect summary(ann, "status", month: "2026-11") == `"awaiting_goods"`
    expect summary(ann, "next_arrival", month: "2026-11") == `"2026-12-18"`
    expect summary(ann, "status", month: "2026-10") == `"inactive"`

    set_arrival(ann, "11-27", "2027-01-04")
    expect december(ann, "summary", "status oversold in_transit") == `"oversold" 1400 5000`
  })
}

// ## Waiting for goods in transit

test "an empty shelf with goods on the way is waiting" {
  reports = [("01-01", "09-30", 0), ("10-01", "10-31", 3100), ("11-01", "12-31", 0)]
  with_year([("09-10", 3100), ("12-20", 6000)], reports, transit_days: 21, ann => {
    expect december(ann, "summary", "{pace} weeks_with_transit")
      == `700.00 0 0.0 "running_short" 8.6`
    expect december(ann, "summary.trend", "shipped.earlier shipped.recent") == "3100 6000"
    expect december(ann, "summary.trend", "arrived") == `{"earlier":0,"recent":3100,"percent":null}`
    expect december(ann, "summary", "trend.sold.earlier trend.sold.recent growth")
      == `0 3100 "real"`

    // Goods that leave after the month aren't on the way yet.
    expect ship(ann, "12-20", "hanoi", "2027-01-01", [("SERUM", 6000)]) == 204
    expect december(ann, "summary", "weekly_sales in_transit") == "235.87 0"
  })
}

test "goods are waited for however long ago they left, and when nothing has arrived lately" {
  reports = [("01-01", "09-30", 0), ("10-01", "10-31", 3100), ("11-01", "12-31", 0)]
  with_year([("01-01", 3100), ("02-01", 6000)], reports, transit_days: 21, ann => {
    set_arrival(ann, "02-01", "2199-12-31")
    expect december(ann, "summary", "weekly_sales in_transit") == "700.00 6000"
  })
}

test "a report with sales is waiting if the goods in transit arrive within it, after the month" {
  // It sold out in October, and half of the last report's sales fall in December.
  reports = [("01-01", "09-30", 0), ("10-01", "10-31", 3100), ("11-01", "11-30", 0)]
  with_year([("09-10", 3100), ("12-20", 6000)], reports, transit_days: 21, ann => {
    expect report(ann, "hanoi", "2026-12-01", "2027-01-31", [("S1", 620)]) == 204
    set_arrival(ann, "12-20", "2027-01-31")
    expect december(ann, "summary", "weekly_sales oversold") == "770.00 310"

    // A day later, December's days count too.
    expect ship(ann, "12-20", "hanoi", "2026-12-20", [("SERUM", 6000)], "2027-02-01") == 204
    expect december(ann, "summary", "weekly_sales oversold") == "385.00 310"
  })
}
