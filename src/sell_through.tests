import json
import keys
import server/scenarios { TestClient }
import ./dates
import ./replies { by_month, summary }
import ./scenes {
  add_distributor, put_distributor, report, save, server_keys, set_opening_stock, ship,
  with_catalog,
}
import ./year {
  Sales, december, estimated, flagged, pace, sign, steady, steady_but_late, with_year,
}

with scenarios
with Keys, keys.KeyChecks = server_keys()

test "weekly and monthly reports meet in single items and calendar months" {
  with_catalog(ann => {
    add_distributor(ann, "saigon", "VN", "2026-09-28")
    expect ship(ann, "A", "hanoi", "2026-09-30", [("SERUM", 500), ("MASK", 900)]) == 204
    expect ship(ann, "B", "saigon", "2026-10-01", [("SERUM", 40)]) == 204
    expect ship(ann, "C", "saigon", "2026-11-01", [("SERUM", 1)]) == 204
    expect report(ann, "hanoi", "2026-09-01", "2026-09-30", [("S1", 100), ("GIFT", 10)]) == 204

    // 3 of the 8 sets fall in September. The masks follow their sets, and aren't split 17 to 23.
    expect report(ann, "saigon", "2026-09-28", "2026-10-04", [("GIFT", 8)]) == 204

    expect by_month(ann, "month=2026-10", "shipped") == "1400 40"
    expect by_month(ann, "month=2026-10", "sold") == "178 null"
    expect by_month(ann, "month=2026-10&item=MASK", "reported_sold") == "65 25"
    expect by_month(ann, "month=2026-09&item=SERUM", "sold") == "113"
    expect by_month(ann, "month=2026-10", "expected_days") == "33 62"
    expect by_month(ann, "month=2026-10", "reported_days") == "33 4"
  })
}

test "a missing report isn't a report of no sales" {
  with_catalog(ann => {
    expect report(ann, "hanoi", "2026-10-01", "2026-10-31", []) == 204
    expect by_month(ann, "", "sold") == "null 0 null null null null"
    expect by_month(ann, "", "reported_sold") == "null 0 null null null null"
    expect ann.delete("/distributors/hanoi/reports/2026-10-01").status() == 204
    expect by_month(ann, "month=2026-10", "sold") == "null null"
  })
}

test "correcting a gift set's contents corrects past months" {
  with_catalog(ann => {
    expect report(ann, "hanoi", "2026-09-01", "2026-09-30", [("GIFT", 10)]) == 204
    save(ann, "/distributors/hanoi/products/GIFT", `{"contents":[{"item":"MASK","quantity":7}]}`)
    expect by_month(ann, "month=2026-09", "sold") == "70"
  })
}

test "figures are only given for a known market and item, and a month that has ended" {
  with_catalog(ann => {
    expect ann.get("/markets/JP/months").status() == 404
    for query in ["item=SOAP", "month=2027-03", "month=0000-01", "month=2027"] {
      expect ann.get("/markets/VN/months?{query}").status() == 400
    }

    expect by_month(ann, "month=2026-08", "sold") == ""
  })
}

// Reports 10 serums a day for each of these months.
fn report_steadily(client: TestClient, distributor: Str, months: [Str]) {
  for name in months {
    days = Period.of_months(dates.month(name), 1)
    lines = [("S1", 10 * days.days())]
    expect report(client, distributor, "{days.first_day}", "{days.last_day}", lines) == 204
  }
}

const all_months = ["2026-09", "2026-10", "2026-11", "2026-12", "2027-01", "2027-02"]

test "a market's share sold, weeks of stock and flag follow its own limits" {
  with_catalog(ann => {
    set_opening_stock(ann, "hanoi", [("SERUM", 910)])
    expect ship(ann, "A", "hanoi", "2026-09-01", [("SERUM", 3000)]) == 204
    report_steadily(ann, "hanoi", all_months)

    expect ann.get("/sell-through").json_at("recent_period")
      == `{"first_day":"2026-12-01","last_day":"2027-02-28"}`
    expect summary(ann, "stock") == "2100" and summary(ann, "share_sold_percent") == "46.3"
    expect summary(ann, "weekly_sales") == "70.00" and summary(ann, "weeks_of_stock") == "30.0"
    expect summary(ann, "status") == `"overstocked"`

    save(ann, "/markets/VN", `{"name":"Vietnam","overstocked_above_weeks":30}`)
    expect summary(ann, "status") == `"balanced"`
    save(
      ann,
      "/markets/VN",
      `{"name":"Vietnam","short_below_weeks":31,"overstocked_above_weeks":40}`,
    )
    expect summary(ann, "status") == `"running_short"`
    expect ann.put("/markets/VN", `{"name":"Vietnam","short_below_weeks":27}`).status() == 400
  })
}

test "an old gap is estimated, and a recent one also holds back the flag" {
  with_catalog(ann => {
    expect ship(ann, "A", "hanoi", "2026-09-01", [("SERUM", 1950)]) == 204
    expect summary(ann, "reported_sold") == "null" and summary(ann, "stock") == "null"

    report_steadily(ann, "hanoi", ["2026-09", "2026-11", "2026-12", "2027-01"])
    expect summary(ann, "estimated_sold") == "590" and summary(ann, "stock") == "140"
    expect summary(ann, "coverage_percent") == "68.8"
    expect summary(ann, "status") == `"not_enough_reports"`

    // Read as zero, October would leave 6.4 weeks of stock, and hide the shortage.
    report_steadily(ann, "hanoi", ["2027-02"])
    expect summary(ann, "estimated_sold") == "310" and summary(ann, "weeks_of_stock") == "2.0"
    expect summary(ann, "status") == `"running_short"`
  })
}

test "a new distributor holds back its market's flag until it reports, and one that left doesn't" {
  with_catalog(ann => {
    expect ship(ann, "A", "hanoi", "2026-09-01", [("SERUM", 9000)]) == 204
    report_steadily(ann, "hanoi", all_months)
    add_distributor(ann, "saigon", "VN", "2027-02-01")
    expect ship(ann, "B", "saigon", "2027-02-01", [("SERUM", 1000)]) == 204
    expect summary(ann, "status") == `"not_enough_reports"` and summary(ann, "supplied") == "10000"
    report_steadily(ann, "saigon", ["2027-02"])
    expect summary(ann, "status") == `"overstocked"` and summary(ann, "supplied") == "10000"
    expect summary(ann, "status", month: "2027-01") == `"overstocked"`

    left = `{"name":"Saigon","market":"VN","first_day":"2027-02-01","last_day":"2027-02-27"}`
    expect ann.delete("/distributors/saigon/reports/2027-02-01").status() == 204
    save(ann, "/distributors/saigon", left)
    expect summary(ann, "status") == `"overstocked"` and summary(ann, "supplied") == "9000"
  })
}

test "a market with nothing recorded has no figures" {
  with_catalog(ann => {
    for month in ["2000-01", "2027-02"] {
      expect summary(ann, "status", month) == `"not_enough_reports"`
      expect summary(ann, "weekly_sales", month) == "null"
    }
  })
}

test "a distributor with no goods doesn't show sales of zero while its reports are missing" {
  with_catalog(ann => {
    expect report(ann, "hanoi", "2026-09-01", "2026-11-30", []) == 204
    expect summary(ann, "status", month: "2026-11") == `"inactive"`
    expect summary(ann, "weekly_sales", month: "2026-11") == "0.00"

    // By February, all of the recent days are missing.
    expect summary(ann, "reported_sold") == "0"
    for field in ["weekly_sales", "estimated_sold", "stock"] {
      expect summary(ann, field) == "null"
    }

    // Now none of them is, but over half of all its days are.
    expect report(ann, "hanoi", "2026-12-01", "2027-02-28", []) == 204
    add_distributor(ann, "hanoi", "VN", "2026-01-01")
    expect summary(ann, "stock") == "null" and summary(ann, "status") == `"not_enough_reports"`

    // It has nothing to add to its market's stock, so it doesn't hide another distributor's.
    add_distributor(ann, "saigon", "VN", "2026-09-01")
    expect ship(ann, "A", "saigon", "2026-09-01", [("SERUM", 2510)]) == 204
    report_steadily(ann, "saigon", all_months)
    expect summary(ann, "stock") == "700" and summary(ann, "status") == `"balanced"`
    expect ann.get("/markets/VN/sell-through").json_at("distributors.0.summary.stock") == "null"

    // Once it has had a unit of something, it does.
    expect ship(ann, "B", "hanoi", "2026-09-01", [("MASK", 0)]) == 204
    expect summary(ann, "stock") == "700"
    expect ship(ann, "B", "hanoi", "2026-09-01", [("MASK", 1)]) == 204
    expect summary(ann, "stock") == "null"
  })
}

test "a market's detail has each item, and the reports that each distributor owes" {
  with_catalog(ann => {
    expect ship(ann, "A", "hanoi", "2026-09-01", [("SERUM", 1880), ("MASK", 1000)]) == 204
    report_steadily(ann, "hanoi", all_months)
    detail = ann.get("/markets/VN/sell-through")
    expect detail.text_at("summary.status") == "balanced"
    expect detail.text_at("items.0.item") == "MASK"
    expect detail.text_at("items.0.summary.status") == "overstocked"
    expect detail.text_at("items.1.summary.status") == "running_short"

    add_distributor(ann, "saigon", "VN", "2026-12-01")
    expect report(ann, "saigon", "2026-12-07", "2027-01-31", []) == 204
    later = ann.get("/markets/VN/sell-through")
    expect later.text_at("items.1.summary.status") == "not_enough_reports"
    expect later.text_at("distributors.0.summary.status") == "balanced"
    expect later.json_at("distributors.0.missing_reports") == "[]"
    expect later.json_at("distributors.1.missing_reports") == json.encode([
      dates.period("2026-12-01", "2026-12-06"),
      dates.period("2027-02-01", "2027-02-28"),
    ])
  })
}

test "shipments that double while sales stay flat are stock piling up" {
  with_catalog(ann => {
    expect ship(ann, "A", "hanoi", "2026-11-30", [("SERUM", 1000)]) == 204
    expect ship(ann, "B", "hanoi", "2026-12-01", [("SERUM", 2000)]) == 204
    expect ship(ann, "C", "hanoi", "2027-03-01", [("SERUM", 5000)]) == 204
    report_steadily(ann, "hanoi", all_months)
    expect summary(ann, "growth") == `"stock_piling_up"`
    expect summary(ann, "trend.shipped") == `{"earlier":1000,"recent":2000,"percent":100.0}`
    expect summary(ann, "trend.sold") == `{"earlier":910,"recent":900,"percent":-1.1}`
    expect ann.get("/markets/VN/sell-through").text_at("items.0.summary.growth")
      == "stock_piling_up"

    expect ann.delete("/distributors/hanoi/reports/2026-10-01").status() == 204
    expect summary(ann, "growth") == `"not_enough_reports"` and summary(ann, "trend") == "null"
  })
}

test "a rise from no shipments has no percentage" {
  with_catalog(ann => {
    expect ship(ann, "A", "hanoi", "2026-12-01", [("SERUM", 9000)]) == 204
    report_steadily(ann, "hanoi", all_months)
    expect summary(ann, "trend.shipped") == `{"earlier":0,"recent":9000,"percent":null}`
  })
}

// ## Keeping distributors and markets apart

test "a code counts as what it holds at the distributor that reported it" {
  with_catalog(ann => {
    add_distributor(ann, "saigon", "VN", "2026-09-01")
    save(ann, "/distributors/saigon/products/GIFT", `{"contents":[{"item":"MASK","quantity":2}]}`)
    expect report(ann, "hanoi", "2026-09-01", "2026-09-30", [("GIFT", 100)]) == 204
    expect report(ann, "saigon", "2026-09-01", "2026-09-30", [("GIFT", 1)]) == 204
    expect by_month(ann, "month=2026-09&item=MASK", "sold") == "502"
    expect by_month(ann, "month=2026-09&item=SERUM", "sold") == "100"
    expect ann.get("/distributors/saigon/products").json_at("items.0.contents")
      == `[{"item":"MASK","quantity":2}]`
  })
}

test "a market has only its own distributors, and one that moves takes its history along" {
  with_catalog(ann => {
    save(ann, "/markets/TH", `{"name":"Thailand"}`)
    add_distributor(ann, "bangkok", "TH", "2026-09-01")
    expect ship(ann, "A", "hanoi", "2026-09-01", [("SERUM", 9000)]) == 204
    expect ship(ann, "B", "bangkok", "2026-09-01", [("SERUM", 50)]) == 204
    report_steadily(ann, "hanoi", all_months)

    apart = ann.get("/sell-through")
    expect apart.text_at("items.0.market") == "TH"
      and apart.int_at("items.0.summary.supplied") == 50
    expect apart.text_at("items.0.summary.status") == "not_enough_reports"
    expect apart.int_at("items.1.summary.supplied") == 9000
    expect apart.text_at("items.1.summary.status") == "overstocked"
    expect by_month(ann, "month=2026-09", "shipped") == "9000"

    add_distributor(ann, "bangkok", "VN", "2026-09-01")
    together = ann.get("/sell-through")
    expect together.int_at("items.0.summary.supplied") == 0
    expect together.text_at("items.1.summary.status") == "not_enough_reports"
    expect by_month(ann, "month=2026-09", "shipped") == "9050"
  })
}

test "the overview pages through every market, and a market lists its distributors in order" {
  with_catalog(ann => {
    save(ann, "/markets/TH", `{"name":"Thailand"}`)
    first = ann.get("/sell-through?limit=1")
    second = ann.get("/sell-through?limit=1&after={first.text_at("next").percent_encode()}")
    expect first.text_at("items.0.market") == "TH" and second.text_at("items.0.market") == "VN"
    expect second.json_at("next") == "null"

    add_distributor(ann, "danang", "VN", "2026-09-01")
    expect ann.get("/markets/VN/sell-through").text_at("distributors.0.distributor") == "danang"
  })
}

test "a distributor is in the summary of each month that it traded to the end of" {
  with_catalog(ann => {
    expect ship(ann, "A", "hanoi", "2026-09-01", [("SERUM", 9000)]) == 204
    for (last_day, supplied) in [
      ("2026-12-30", "0"),
      ("2026-12-31", "9000"),
      ("2027-01-01", "9000"),
    ] {
      body = "\{\"name\":\"Hanoi\",\"market\":\"VN\",\"first_day\":\"2026-09-01\",\"last_day\":\"{last_day}\"}"
      save(ann, "/distributors/hanoi", body)
      expect summary(ann, "supplied", month: "2026-11") == "9000"
      expect summary(ann, "supplied", month: "2026-12") == supplied
      expect summary(ann, "supplied", month: "2027-01") == "0"
      expect by_month(ann, "", "shipped").starts_with("9000 0 0 0")
    }
  })
}

test "every row of a market's detail is judged by the market's own limits" {
  with_catalog(ann => {
    // That leaves 10 weeks of stock, which is balanced by the usual limits.
    expect ship(ann, "A", "hanoi", "2026-09-01", [("SERUM", 2510)]) == 204
    report_steadily(ann, "hanoi", all_months)
    for (limits, status) in [
      (`{"name":"Vietnam","overstocked_above_weeks":9}`, "overstocked"),
      (`{"name":"Vietnam","short_below_weeks":11}`, "running_short"),
    ] {
      save(ann, "/markets/VN", limits)
      detail = ann.get("/markets/VN/sell-through")
      for path in ["summary", "distributors.0.summary", "items.0.summary"] {
        expect detail.text_at("{path}.status") == status
      }
    }
  })
}

test "a trend adds up every distributor and item, in both periods" {
  with_catalog(ann => {
    add_distributor(ann, "saigon", "VN", "2026-09-01")
    expect ship(ann, "A", "hanoi", "2026-09-01", [("SERUM", 3000), ("MASK", 200)]) == 204
    expect ship(ann, "B", "saigon", "2026-09-01", [("SERUM", 1000)]) == 204
    expect ship(ann, "C", "hanoi", "2026-12-01", [("SERUM", 2000), ("MASK", 100)]) == 204
    expect ship(ann, "D", "saigon", "2026-12-01", [("SERUM", 2100)]) == 204
    report_steadily(ann, "hanoi", all_months)
    report_steadily(ann, "saigon", all_months)
    expect summary(ann, "trend.shipped") == `{"earlier":4200,"recent":4200,"percent":0.0}`
    expect summary(ann, "trend.sold") == `{"earlier":1820,"recent":1800,"percent":-1.1}`
    expect summary(ann, "growth") == `"no_growth"`
  })
}

// ## Lines of 0 units

test "a line of 0 units at a silent distributor leaves its market's stock known" {
  with_year([("01-01", 4500)], steady, ann => {
    add_distributor(ann, "saigon", "VN", "2026-01-01")
    expect ship(ann, "A", "saigon", "2026-03-01", [("MASK", 0)]) == 204
    expect december(ann, "summary", "{pace} coverage_percent")
      == `70.00 850 12.1 "not_enough_reports" 0.0`

    detail = ann.get("/markets/VN/sell-through?month=2026-12")
    expect detail.int_at("items.size") == 1 and detail.text_at("items.0.item") == "SERUM"
    expect ann.get("/shipments/A").json_at("lines") == `[{"item":"MASK","units":0}]`
  })
}

test "an item isn't listed until the month that a unit of it falls in" {
  with_catalog(ann => {
    expect report(ann, "hanoi", "2026-12-31", "2027-01-06", [("S1", 1)]) == 204
    expect ann.get("/markets/VN/sell-through?month=2026-12").int_at("items.size") == 0
    expect ann.get("/markets/VN/sell-through?month=2027-01").int_at("items.size") == 1
  })
}

// ## New distributors

fn sign_in_november(client: TestClient) {
  sign(client, "saigon", "11-01", [("MASK", 100)])
  expect report(client, "saigon", "2026-11-01", "2026-12-31", [("M1", 61)]) == 204
}

test "a new distributor that has reported every day leaves its market and its items flagged" {
  with_year([], steady, opening_stock: 9000, ann => {
    sign_in_november(ann)
    expect december(ann, "summary", flagged) == `100.0 5389 70.0 "overstocked"`
    expect december(ann, "summary", "growth trend") == `"not_enough_reports" null`
    expect december(ann, "items.0.summary", flagged) == `100.0 39 5.6 "running_short"`
    expect december(ann, "items.1.summary", flagged) == `100.0 5350 76.4 "overstocked"`
    expect december(ann, "distributors.1.summary", flagged) == `66.3 39 5.6 "not_enough_reports"`
  })
}

test "a new distributor owes the days up to whichever month is asked about" {
  with_year([], steady, opening_stock: 9000, ann => {
    sign_in_november(ann)
    expect summary(ann, flagged, month: "2026-11") == `100.0 5730 74.4 "overstocked"`
    expect summary(ann, "coverage_percent stock status growth", month: "2026-10")
      == `100.0 5960 "overstocked" "no_growth"`
  })
}

test "exactly 80% of the days that a new distributor owes is enough" {
  with_year([], steady, opening_stock: 4500, ann => {
    sign(ann, "saigon", "12-22", [("SERUM", 200)])
    expect report(ann, "saigon", "2026-12-22", "2026-12-29", [("S1", 80)]) == 204
    expect december(ann, "summary", "estimated_sold {flagged}") == `20 80.0 950 6.8 "balanced"`
    expect report(ann, "saigon", "2026-12-22", "2026-12-28", [("S1", 70)]) == 204
    expect december(ann, "summary", "estimated_sold {flagged}")
      == `30 70.0 950 6.8 "not_enough_reports"`
  })
}

test "a distributor that began on the month's last day owes a report for it" {
  with_year([], steady, opening_stock: 3700, ann => {
    sign(ann, "saigon", "12-31", [])
    expect december(ann, "summary", flagged) == `0.0 50 0.7 "not_enough_reports"`
    expect report(ann, "saigon", "2026-12-31", "2026-12-31", []) == 204
    expect december(ann, "summary", flagged) == `100.0 50 0.7 "running_short"`
  })
}

test "a distributor that began in the recent period's first month owes only the rest of it" {
  with_year([], steady, opening_stock: 4500, ann => {
    sign(ann, "saigon", "10-10", [("SERUM", 1500)])
    expect report(ann, "saigon", "2026-10-10", "2026-12-16", [("S1", 680)]) == 204
    expect december(ann, "summary", "estimated_sold {flagged}") == `150 81.9 1520 10.9 "balanced"`
    expect december(ann, "distributors.1.summary", "coverage_percent") == "73.9"
  })
}

test "a distributor that had begun by the recent period's first day owes all of it" {
  (first_day, coverage) = each(("09-30", "79.3"), ("10-01", "79.3"), ("10-02", "80.2"))
  with_year([], steady, opening_stock: 4500, ann => {
    sign(ann, "saigon", first_day, [])
    expect report(ann, "saigon", "2026-10-20", "2026-12-31", []) == 204
    status = if first_day == "10-02" { `"balanced"` } else { `"not_enough_reports"` }
    expect december(ann, "summary", "coverage_percent status") == "{coverage} {status}"
  })
}

test "growth still needs 80% of the whole earlier period from a new distributor" {
  (first_day, growth) = each(("07-19", `"no_growth"`), ("07-20", `"not_enough_reports"`))
  with_year([], steady, opening_stock: 4500, ann => {
    sign(ann, "saigon", first_day, [])
    expect report(ann, "saigon", "2026-{first_day}", "2026-12-31", []) == 204
    expect december(ann, "summary", "status growth") == "\"balanced\" {growth}"
  })
}

test "a market's coverage is the lowest share, and not that of the fewest days" {
  with_year([], steady_but_late, opening_stock: 4500, ann => {
    sign_in_november(ann)
    sign(ann, "hue", "12-01", [("MASK", 200)])
    expect report(ann, "hue", "2026-12-01", "2026-12-28", [("M1", 28)]) == 204
    expect december(ann, "summary", "estimated_sold {flagged}") == `153 83.6 1058 12.6 "balanced"`
  })
}

test "a market whose only distributor is new has no flag, just as that distributor has none" {
  with_catalog(ann => {
    sign(ann, "hanoi", "12-31", [("SERUM", 10)])
    expect report(ann, "hanoi", "2026-12-31", "2026-12-31", []) == 204
    expect december(ann, "summary", flagged) == `1.0 10 null "not_enough_reports"`
    expect december(ann, "distributors.0.summary", flagged) == `1.0 10 null "not_enough_reports"`
  })
}

test "a market's only distributor has to report 80% of the whole recent period" {
  (first_day, sold, figures) = each(
    ("12-30", 4, `2.1 4996 356.9 "not_enough_reports"`),
    ("10-20", 730, `79.3 4270 61.0 "not_enough_reports"`),
    ("10-19", 740, `100.0 4260 60.9 "overstocked"`),
  )
  with_catalog(ann => {
    sign(ann, "hanoi", first_day, [("SERUM", 5000)])
    expect report(ann, "hanoi", "2026-{first_day}", "2026-12-31", [("S1", sold)]) == 204
    expect december(ann, "summary", flagged) == figures
    expect december(ann, "items.0.summary", flagged) == figures
  })
}

test "new distributors have no flag between them, unless an established one still trades" {
  with_catalog(ann => {
    sign_in_november(ann)
    sign(ann, "hanoi", "12-01", [("SERUM", 5000)])
    expect report(ann, "hanoi", "2026-12-01", "2026-12-31", [("S1", 31)]) == 204
    expect_no_flags(ann, "66.3")

    sign(ann, "hue", "01-01", [("SERUM", 9000)])
    expect report(ann, "hue", "2026-01-01", "2026-09-30", [("S1", 2730)]) == 204
    expect report(ann, "hue", "2026-10-01", "2026-12-20", [("S1", 810)]) == 204
    expect put_distributor(ann, "hue", last_day: "2026-12-20") == 204
    expect_no_flags(ann, "66.3")

    expect put_distributor(ann, "hue") == 204
    expect report(ann, "hue", "2026-10-01", "2026-12-31", [("S1", 920)]) == 204
    expect december(ann, "summary", flagged) == `100.0 10358 123.3 "overstocked"`
  })
}

// Checks the summaries of the market and both of its items.
fn expect_no_flags(client: TestClient, coverage: Str) {
  for path in ["summary", "items.0.summary", "items.1.summary"] {
    expect december(client, path, "coverage_percent status") == "{coverage} \"not_enough_reports\""
  }
}

test "a market of new distributors shows the lowest share of the days owed, if that's lower" {
  with_catalog(ann => {
    sign_in_november(ann)
    sign(ann, "hanoi", "12-22", [("SERUM", 5000)])
    expect report(ann, "hanoi", "2026-12-22", "2026-12-27", [("S1", 6)]) == 204
    expect_no_flags(ann, "60.0")
  })
}

// ## Slow items

// hanoi has traded since January, and opened with `opening` of each of `count` shades. It sells
// each under its SKU.
fn with_shades(count: Size, opening: Int, scene: fn(TestClient, [Text])) {
  with_catalog(ann => {
    shades = List.filled_by(count, at => "SHADE-{at}")
    for sku in shades { scenes.add_item(ann, "hanoi", sku) }
    sign(ann, "hanoi", "01-01", of_each(shades, opening))
    scene(ann, shades)
  })
}

fn of_each(shades: [Text], units: Int) -> List<(Str, Int)> { shades.map(sku => (sku[..], units)) }

// Files these lines for each month of 2026. From `first_short` on, each ends a day early.
fn report_monthly(client: TestClient, lines: [(Str, Int)], first_short: Str) {
  for month in dates.month("2026-01").through(dates.month("2026-12")) {
    last_day =
      dates.days_after(month.last_day(), if month < dates.month(first_short) { 0 } else { -1 })
    expect report(client, "hanoi", "{month.first_day()}", "{last_day}", lines) == 204
  }
}

test "one missing day doesn't sell a unit of every slow item" {
  set_time_limit(2m)
  with_shades(300, opening: 24, (ann, shades) => {
    expect ship(ann, "A", "hanoi", "2026-07-01", of_each(shades, 6)) == 204
    expect ship(ann, "B", "hanoi", "2026-10-01", of_each(shades, 8)) == 204
    report_monthly(ann, of_each(shades, 2), first_short: "2026-12")
    growth = "trend.sold.earlier trend.sold.recent growth"
    expect december(ann, "summary", estimated) == `20 4180 30.2 "overstocked"`
    expect december(ann, "summary", growth) == `1800 1820 "stock_piling_up"`
    expect december(ann, "items.299.summary", "estimated_sold stock {growth}")
      == `1 13 6 6 "stock_piling_up"`
  })
}

test "a year of missing days sells as much of many slow items as of one fast one" {
  set_time_limit(2m)
  (count, opening, monthly) = each((300, 38, 2), (1, 11_400, 600))
  with_shades(count, opening, (ann, shades) => {
    report_monthly(ann, of_each(shades, monthly), first_short: "2026-01")
    expect december(ann, "summary", estimated) == `245 3955 27.9 "overstocked"`
  })
}

test "a trend's sales go to the nearest unit, and a half goes up" {
  (sold, figures) = each((14, "1 85 14"), (15, "1 84 16"))
  with_year([("01-01", 100)], [("01-01", "11-30", 0), ("12-01", "12-30", sold)], ann => {
    expect december(ann, "summary", "estimated_sold stock trend.sold.recent") == figures
  })
}

// ## Known limits
// These answers could mislead a manager, so README.md warns of each.

test "a new distributor's first day can reverse an established market's flag" {
  with_year([], steady, opening_stock: 9000, ann => {
    expect december(ann, "summary", "status") == `"overstocked"`
    sign(ann, "saigon", "12-31", [("SERUM", 500)])
    expect report(ann, "saigon", "2026-12-31", "2026-12-31", [("S1", 150)]) == 204
    expect december(ann, "summary", "coverage_percent {pace}")
      == `100.0 1120.00 5700 5.1 "running_short"`
  })
}

test "a new distributor's first days set the flag, beside an established one with no goods" {
  with_year([], [], ann => {
    expect report(ann, "hanoi", "2026-01-01", "2026-12-31", []) == 204
    sign(ann, "saigon", "12-30", [("SERUM", 5000)])
    expect report(ann, "saigon", "2026-12-30", "2026-12-31", [("S1", 4)]) == 204
    expect december(ann, "summary", "{flagged} growth")
      == `100.0 4996 356.9 "overstocked" "not_enough_reports"`
  })
}

test "an oversold item's sales can hide another's overstock" {
  with_year([], steady, ann => {
    sign(ann, "hanoi", "01-01", [("SERUM", 9000)])
    expect report(ann, "hanoi", "2026-10-01", "2026-12-31", [("S1", 920), ("M1", 4600)]) == 204
    expect december(ann, "summary", "oversold {pace}") == `4600 420.00 5350 12.7 "balanced"`
    expect december(ann, "items.0.summary", "status") == `"oversold"`
    expect december(ann, "items.1.summary", "weeks_of_stock status") == `76.4 "overstocked"`
  })
}

test "an item's reported sales are 0 if only a distributor that doesn't carry it has reported" {
  with_year([], steady, opening_stock: 9000, ann => {
    sign(ann, "saigon", "01-01", [("MASK", 500)])
    fields = "reported_sold stock status"
    expect december(ann, "summary", "coverage_percent") == "0.0"
    expect december(ann, "summary", fields) == `3650 null "not_enough_reports"`
    expect december(ann, "items.0.summary", fields) == `0 null "not_enough_reports"`
    expect december(ann, "items.1.summary", fields) == `3650 5350 "not_enough_reports"`
  })
}

test "a gap after a restock is estimated at 0 if the nearest months sold nothing" {
  reports = [("01-01", "09-30", 0), ("10-01", "10-31", 600), ("11-01", "12-16", 0)]
  with_year([("10-01", 600), ("12-17", 6000)], reports, ann => {
    expect december(ann, "summary", pace) == `135.48 6000 44.3 "overstocked"`
    expect december(ann, "summary", "coverage_percent estimated_sold growth")
      == `83.6 0 "stock_piling_up"`
  })
}

test "a gap after a launch is estimated at a rate that includes the days before it" {
  with_year([("12-16", 5500)], [("01-01", "12-15", 0), ("12-16", "12-22", 700)], ann => {
    expect december(ann, "summary", pace) == `700.00 4513 6.4 "balanced"`
    expect december(ann, "summary", "coverage_percent estimated_sold growth")
      == `90.2 287 "stock_piling_up"`
  })
}

test "taking over a stopped distributor's customers shows as real growth" {
  reports = [("01-01", "06-30", 0), ("07-01", "09-30", 920), ("10-01", "12-31", 1840)]
  with_year([("07-01", 920), ("10-01", 1840)], reports, ann => {
    sign(ann, "saigon", "01-01", [])
    expect ship(ann, "A", "saigon", "2026-07-01", [("SERUM", 920)]) == 204
    expect report(ann, "saigon", "2026-01-01", "2026-06-30", []) == 204
    expect report(ann, "saigon", "2026-07-01", "2026-09-30", [("S1", 920)]) == 204
    expect put_distributor(ann, "saigon", last_day: "2026-09-30") == 204
    expect december(ann, "summary", "trend.sold.earlier trend.sold.recent growth")
      == `920 1840 "real"`
    expect by_month(ann, "month=2026-12", "sold") == "0 0 0 0 0 0 620 620 600 620 600 620"
  })
}

test "small lines in long reports are all rounded into the same months" {
  set_time_limit(2m)
  with_shades(300, opening: 10, (ann, shades) => {
    expect report(ann, "hanoi", "2026-01-01", "2026-06-30", of_each(shades, 3)) == 204
    expect report(ann, "hanoi", "2026-07-01", "2026-12-31", of_each(shades, 3)) == 204
    expect by_month(ann, "month=2026-12", "sold") == "300 0 300 0 300 0 300 300 0 300 0 0"
    expect december(ann, "summary", "stock weeks_of_stock status") == `1200 52.6 "overstocked"`
    expect december(ann, "summary.trend.sold", "earlier recent") == "600 300"
  })
}
