// Tests the three routes for figures. examples/ has a file for each of the larger rules.
import json
import keys
import server/scenarios { TestClient }
import ./dates
import ./replies { by_month, summary }
import ./scenes {
  add_distributor, report, save, server_keys, set_opening_stock, ship, with_catalog,
}
import ./year { december, pace, steady, with_year }

with scenarios
with Keys, keys.KeyChecks = server_keys()

// ## The monthly table

test "weekly and monthly reports meet in single items and calendar months" {
  with_catalog(ann => {
    add_distributor(ann, "saigon", "VN", "2026-09-28")
    expect ship(ann, "A", "hanoi", "2026-09-30", [("SERUM", 500), ("MASK", 900)]) == 204
    expect ship(ann, "B", "saigon", "2026-10-01", [("SERUM", 40)]) == 204
    expect ship(ann, "C", "saigon", "2026-11-01", [("SERUM", 1)]) == 204
    expect report(ann, "hanoi", "2026-09-01", "2026-09-30", [("S1", 100), ("GIFT", 10)]) == 204

    // 3 of the 8 sets fall in September. The masks follow their sets, and aren't split 17 to 23.
    expect report(ann, "saigon", "2026-09-28", "2026-10-04", [("GIFT", 8)]) == 204

    expect by_month(ann, "month=2026-10", "shipped") == "1400 40"
    expect by_month(ann, "month=2026-10", "sold") == "178 null"
    expect by_month(ann, "month=2026-10&item=MASK", "reported_sold") == "65 25"
    expect by_month(ann, "month=2026-09&item=SERUM", "sold") == "113"
    expect by_month(ann, "month=2026-10", "expected_days") == "33 62"
    expect by_month(ann, "month=2026-10", "reported_days") == "33 4"
  })
}

test "a missing report isn't a report of no sales" {
  with_catalog(ann => {
    expect report(ann, "hanoi", "2026-10-01", "2026-10-31", []) == 204
    expect by_month(ann, "", "sold") == "null 0 null null null null"
    expect by_month(ann, "", "reported_sold") == "null 0 null null null null"
    expect ann.delete("/distributors/hanoi/reports/2026-10-01").status() == 204
    expect by_month(ann, "month=2026-10", "sold") == "null null"
  })
}

test "correcting a gift set's contents corrects past months" {
  with_catalog(ann => {
    expect report(ann, "hanoi", "2026-09-01", "2026-09-30", [("GIFT", 10)]) == 204
    save(ann, "/distributors/hanoi/products/GIFT", `{"contents":[{"item":"MASK","quantity":7}]}`)
    expect by_month(ann, "month=2026-09", "sold") == "70"
  })
}

test "figures are only given for a known market and item, and a month that has ended" {
  with_catalog(ann => {
    expect ann.get("/markets/JP/months").status() == 404
    for query in ["item=SOAP", "month=2027-03", "month=0000-01", "month=2027"] {
      expect ann.get("/markets/VN/months?{query}").status() == 400
    }

    expect by_month(ann, "month=2026-08", "sold") == ""
  })
}

// ## Summaries

// Reports 10 serums a day for each of these months.
fn report_steadily(client: TestClient, distributor: Str, months: [Str]) {
  for name in months {
    days = Period.of_months(dates.month(name), 1)
    lines = [("S1", 10 * days.days())]
    expect report(client, distributor, "{days.first_day}", "{days.last_day}", lines) == 204
  }
}

const all_months = ["2026-09", "2026-10", "2026-11", "2026-12", "2027-01", "2027-02"]

test "a market's share sold, weeks of stock and flag follow its own limits" {
  with_catalog(ann => {
    set_opening_stock(ann, "hanoi", [("SERUM", 910)])
    expect ship(ann, "A", "hanoi", "2026-09-01", [("SERUM", 3000)]) == 204
    report_steadily(ann, "hanoi", all_months)

    expect ann.get("/sell-through").json_at("recent_period")
      == `{"first_day":"2026-12-01","last_day":"2027-02-28"}`
    expect summary(ann, "stock") == "2100" and summary(ann, "share_sold_percent") == "46.3"
    expect summary(ann, "weekly_sales") == "70.00" and summary(ann, "weeks_of_stock") == "30.0"
    expect summary(ann, "status") == `"overstocked"`

    save(ann, "/markets/VN", `{"name":"Vietnam","overstocked_above_weeks":30}`)
    expect summary(ann, "status") == `"balanced"`
    save(
      ann,
      "/markets/VN",
      `{"name":"Vietnam","short_below_weeks":31,"overstocked_above_weeks":40}`,
    )
    expect summary(ann, "status") == `"running_short"`
    expect ann.put("/markets/VN", `{"name":"Vietnam","short_below_weeks":27}`).status() == 400
  })
}

test "every row of a market's detail is judged by the market's own limits" {
  with_catalog(ann => {
    // That leaves 10 weeks of stock, which is balanced by the usual limits.
    expect ship(ann, "A", "hanoi", "2026-09-01", [("SERUM", 2510)]) == 204
    report_steadily(ann, "hanoi", all_months)
    for (limits, status) in [
      (`{"name":"Vietnam","overstocked_above_weeks":9}`, "overstocked"),
      (`{"name":"Vietnam","short_below_weeks":11}`, "running_short"),
    ] {
      save(ann, "/markets/VN", limits)
      detail = ann.get("/markets/VN/sell-through")
      for path in ["summary", "distributors.0.summary", "items.0.summary"] {
        expect detail.text_at("{path}.status") == status
      }
    }
  })
}

test "an old gap is estimated, and a recent one also holds back the flag" {
  with_catalog(ann => {
    expect ship(ann, "A", "hanoi", "2026-09-01", [("SERUM", 1950)]) == 204
    expect summary(ann, "reported_sold") == "null" and summary(ann, "stock") == "null"

    report_steadily(ann, "hanoi", ["2026-09", "2026-11", "2026-12", "2027-01"])
    expect summary(ann, "estimated_sold") == "590" and summary(ann, "stock") == "140"
    expect summary(ann, "coverage_percent") == "68.8"
    expect summary(ann, "status") == `"not_enough_reports"`

    // Read as zero, October would leave 6.4 weeks of stock, and hide the shortage.
    report_steadily(ann, "hanoi", ["2027-02"])
    expect summary(ann, "estimated_sold") == "310" and summary(ann, "weeks_of_stock") == "2.0"
    expect summary(ann, "status") == `"running_short"`
  })
}

test "a market with nothing recorded has no figures" {
  with_catalog(ann => {
    for month in ["2000-01", "2027-02"] {
      expect summary(ann, "status", month) == `"not_enough_reports"`
      expect summary(ann, "weekly_sales", month) == "null"
    }
  })
}

test "a distributor with no goods doesn't show sales of zero while its reports are missing" {
  with_catalog(ann => {
    expect report(ann, "hanoi", "2026-09-01", "2026-11-30", []) == 204
    expect summary(ann, "status", month: "2026-11") == `"inactive"`
    expect summary(ann, "weekly_sales", month: "2026-11") == "0.00"

    // By February, all of the recent days are missing.
    expect summary(ann, "reported_sold") == "0"
    for field in ["weekly_sales", "estimated_sold", "stock"] {
      expect summary(ann, field) == "null"
    }

    // Now none of them is, but over half of all its days are.
    expect report(ann, "hanoi", "2026-12-01", "2027-02-28", []) == 204
    add_distributor(ann, "hanoi", "VN", "2026-01-01")
    expect summary(ann, "stock") == "null" and summary(ann, "status") == `"not_enough_reports"`

    // It has nothing to add to its market's stock, so it doesn't hide another distributor's.
    add_distributor(ann, "saigon", "VN", "2026-09-01")
    expect ship(ann, "A", "saigon", "2026-09-01", [("SERUM", 2510)]) == 204
    report_steadily(ann, "saigon", all_months)
    expect summary(ann, "stock") == "700" and summary(ann, "status") == `"balanced"`
    expect ann.get("/markets/VN/sell-through").json_at("distributors.0.summary.stock") == "null"

    // Once it has had a unit of something, it does.
    expect ship(ann, "B", "hanoi", "2026-09-01", [("MASK", 0)]) == 204
    expect summary(ann, "stock") == "700"
    expect ship(ann, "B", "hanoi", "2026-09-01", [("MASK", 1)]) == 204
    expect summary(ann, "stock") == "null"
  })
}

test "a market's detail has each item, and the reports that each distributor owes" {
  with_catalog(ann => {
    expect ship(ann, "A", "hanoi", "2026-09-01", [("SERUM", 1880), ("MASK", 1000)]) == 204
    report_steadily(ann, "hanoi", all_months)
    detail = ann.get("/markets/VN/sell-through")
    expect detail.text_at("summary.status") == "balanced"
    expect detail.text_at("items.0.item") == "MASK"
    expect detail.text_at("items.0.summary.status") == "overstocked"
    expect detail.text_at("items.1.summary.status") == "running_short"

    add_distributor(ann, "saigon", "VN", "2026-12-01")
    expect report(ann, "saigon", "2026-12-07", "2027-01-31", []) == 204
    later = ann.get("/markets/VN/sell-through")
    expect later.text_at("items.1.summary.status") == "not_enough_reports"
    expect later.text_at("distributors.0.summary.status") == "balanced"
    expect later.json_at("distributors.0.missing_reports") == "[]"
    expect later.json_at("distributors.1.missing_reports") == json.encode([
      dates.period("2026-12-01", "2026-12-06"),
      dates.period("2027-02-01", "2027-02-28"),
    ])
  })
}

// ## Growth and trends

test "shipments that double while sales stay flat are stock piling up" {
  with_catalog(ann => {
    expect ship(ann, "A", "hanoi", "2026-11-30", [("SERUM", 1000)]) == 204
    expect ship(ann, "B", "hanoi", "2026-12-01", [("SERUM", 2000)]) == 204
    expect ship(ann, "C", "hanoi", "2027-03-01", [("SERUM", 5000)]) == 204
    report_steadily(ann, "hanoi", all_months)
    expect summary(ann, "growth") == `"stock_piling_up"`
    expect summary(ann, "trend.shipped") == `{"earlier":1000,"recent":2000,"percent":100.0}`
    expect summary(ann, "trend.sold") == `{"earlier":910,"recent":900,"percent":-1.1}`
    expect ann.get("/markets/VN/sell-through").text_at("items.0.summary.growth")
      == "stock_piling_up"

    expect ann.delete("/distributors/hanoi/reports/2026-10-01").status() == 204
    expect summary(ann, "growth") == `"not_enough_reports"` and summary(ann, "trend") == "null"
  })
}

test "a rise from no shipments has no percentage" {
  with_catalog(ann => {
    expect ship(ann, "A", "hanoi", "2026-12-01", [("SERUM", 9000)]) == 204
    report_steadily(ann, "hanoi", all_months)
    expect summary(ann, "trend.shipped") == `{"earlier":0,"recent":9000,"percent":null}`
  })
}

test "a trend adds up every distributor and item, in both periods" {
  with_catalog(ann => {
    add_distributor(ann, "saigon", "VN", "2026-09-01")
    expect ship(ann, "A", "hanoi", "2026-09-01", [("SERUM", 3000), ("MASK", 200)]) == 204
    expect ship(ann, "B", "saigon", "2026-09-01", [("SERUM", 1000)]) == 204
    expect ship(ann, "C", "hanoi", "2026-12-01", [("SERUM", 2000), ("MASK", 100)]) == 204
    expect ship(ann, "D", "saigon", "2026-12-01", [("SERUM", 2100)]) == 204
    report_steadily(ann, "hanoi", all_months)
    report_steadily(ann, "saigon", all_months)
    expect summary(ann, "trend.shipped") == `{"earlier":4200,"recent":4200,"percent":0.0}`
    expect summary(ann, "trend.sold") == `{"earlier":1820,"recent":1800,"percent":-1.1}`
    expect summary(ann, "growth") == `"no_growth"`
  })
}

// ## Which distributors a market has

test "a code counts as what it holds at the distributor that reported it" {
  with_catalog(ann => {
    add_distributor(ann, "saigon", "VN", "2026-09-01")
    save(ann, "/distributors/saigon/products/GIFT", `{"contents":[{"item":"MASK","quantity":2}]}`)
    expect report(ann, "hanoi", "2026-09-01", "2026-09-30", [("GIFT", 100)]) == 204
    expect report(ann, "saigon", "2026-09-01", "2026-09-30", [("GIFT", 1)]) == 204
    expect by_month(ann, "month=2026-09&item=MASK", "sold") == "502"
    expect by_month(ann, "month=2026-09&item=SERUM", "sold") == "100"
    expect ann.get("/distributors/saigon/products").json_at("items.0.contents")
      == `[{"item":"MASK","quantity":2}]`
  })
}

test "a market has only its own distributors, and one that moves takes its history along" {
  with_catalog(ann => {
    save(ann, "/markets/TH", `{"name":"Thailand"}`)
    add_distributor(ann, "bangkok", "TH", "2026-09-01")
    expect ship(ann, "A", "hanoi", "2026-09-01", [("SERUM", 9000)]) == 204
    expect ship(ann, "B", "bangkok", "2026-09-01", [("SERUM", 50)]) == 204
    report_steadily(ann, "hanoi", all_months)

    apart = ann.get("/sell-through")
    expect apart.text_at("items.0.market") == "TH"
      and apart.int_at("items.0.summary.supplied") == 50
    expect apart.text_at("items.0.summary.status") == "not_enough_reports"
    expect apart.int_at("items.1.summary.supplied") == 9000
    expect apart.text_at("items.1.summary.status") == "overstocked"
    expect by_month(ann, "month=2026-09", "shipped") == "9000"

    add_distributor(ann, "bangkok", "VN", "2026-09-01")
    together = ann.get("/sell-through")
    expect together.int_at("items.0.summary.supplied") == 0
    expect together.text_at("items.1.summary.status") == "not_enough_reports"
    expect by_month(ann, "month=2026-09", "shipped") == "9050"
  })
}

test "the overview pages through every market, and a market lists its distributors in order" {
  with_catalog(ann => {
    save(ann, "/markets/TH", `{"name":"Thailand"}`)
    first = ann.get("/sell-through?limit=1")
    second = ann.get("/sell-through?limit=1&after={first.text_at("next").percent_encode()}")
    expect first.text_at("items.0.market") == "TH" and second.text_at("items.0.market") == "VN"
    expect second.json_at("next") == "null"

    add_distributor(ann, "danang", "VN", "2026-09-01")
    expect ann.get("/markets/VN/sell-through").text_at("distributors.0.distributor") == "danang"
  })
}

test "a new distributor holds back its market's flag until it reports, and one that left doesn't" {
  with_catalog(ann => {
    expect ship(ann, "A", "hanoi", "2026-09-01", [("SERUM", 9000)]) == 204
    report_steadily(ann, "hanoi", all_months)
    add_distributor(ann, "saigon", "VN", "2027-02-01")
    expect ship(ann, "B", "saigon", "2027-02-01", [("SERUM", 1000)]) == 204
    expect summary(ann, "status") == `"not_enough_reports"` and summary(ann, "supplied") == "10000"
    report_steadily(ann, "saigon", ["2027-02"])
    expect summary(ann, "status") == `"overstocked"` and summary(ann, "supplied") == "10000"
    expect summary(ann, "status", month: "2027-01") == `"overstocked"`

    left = `{"name":"Saigon","market":"VN","first_day":"2027-02-01","last_day":"2027-02-27"}`
    expect ann.delete("/distributors/saigon/reports/2027-02-01").status() == 204
    save(ann, "/distributors/saigon", left)
    expect summary(ann, "status") == `"overstocked"` and summary(ann, "supplied") == "9000"
  })
}

test "a distributor is in the summary of each month that it traded to the end of" {
  with_catalog(ann => {
    expect ship(ann, "A", "hanoi", "2026-09-01", [("SERUM", 9000)]) == 204
    for (last_day, supplied) in [
      ("2026-12-30", "0"),
      ("2026-12-31", "9000"),
      ("2027-01-01", "9000"),
    ] {
      body = "\{\"name\":\"Hanoi\",\"market\":\"VN\",\"first_day\":\"2026-09-01\",\"last_day\":\"{last_day}\"}"
      save(ann, "/distributors/hanoi", body)
      expect summary(ann, "supplied", month: "2026-11") == "9000"
      expect summary(ann, "supplied", month: "2026-12") == supplied
      expect summary(ann, "supplied", month: "2027-01") == "0"
      expect by_month(ann, "", "shipped").starts_with("9000 0 0 0")
    }
  })
}

// ## Lines of 0 units

test "a line of 0 units at a silent distributor leaves its market's stock known" {
  with_year([("01-01", 4500)], steady, ann => {
    add_distributor(ann, "saigon", "VN", "2026-01-01")
    expect ship(ann, "A", "saigon", "2026-03-01", [("MASK", 0)]) == 204
    expect december(ann, "summary", "{pace} coverage_percent")
      == `70.00 850 12.1 "not_enough_reports" 0.0`

    detail = ann.get("/markets/VN/sell-through?month=2026-12")
    expect detail.int_at("items.size") == 1 and detail.text_at("items.0.item") == "SERUM"
    expect ann.get("/shipments/A").json_at("lines") == `[{"item":"MASK","units":0}]`
  })
}

test "an item isn't listed until the month that a unit of it falls in" {
  with_catalog(ann => {
    expect report(ann, "hanoi", "2026-12-31", "2027-01-06", [("S1", 1)]) == 204
    expect ann.get("/markets/VN/sell-through?month=2026-12").int_at("items.size") == 0
    expect ann.get("/markets/VN/sell-through?month=2027-01").int_at("items.size") == 1
  })
}
