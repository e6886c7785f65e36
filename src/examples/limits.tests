// Answers that could mislead a manager, which README.md lists under "Limits". The one about small
// lines is in rounding.tests.
import keys
import server/scenarios
import ../replies { by_month }
import ../scenes { put_distributor, report, server_keys, ship }
import ../year { december, flagged, pace, sign, steady, with_year }

with scenarios
with Keys, keys.KeyChecks = server_keys()

test "a new distributor's first day can reverse an established market's flag" {
  with_year([], steady, opening_stock: 9000, ann => {
    expect december(ann, "summary", "status") == `"overstocked"`
    sign(ann, "saigon", "12-31", [("SERUM", 500)])
    expect report(ann, "saigon", "2026-12-31", "2026-12-31", [("S1", 150)]) == 204
    expect december(ann, "summary", "coverage_percent {pace}")
      == `100.0 1120.00 5700 5.1 "running_short"`
  })
}

test "a new distributor's first days set the flag, beside an established one with no goods" {
  with_year([], [], ann => {
    expect report(ann, "hanoi", "2026-01-01", "2026-12-31", []) == 204
    sign(ann, "saigon", "12-30", [("SERUM", 5000)])
    expect report(ann, "saigon", "2026-12-30", "2026-12-31", [("S1", 4)]) == 204
    expect december(ann, "summary", "{flagged} growth")
      == `100.0 4996 356.9 "overstocked" "not_enough_reports"`
  })
}

test "an oversold item's sales can hide another's overstock" {
  with_year([], steady, ann => {
    sign(ann, "hanoi", "01-01", [("SERUM", 9000)])
    expect report(ann, "hanoi", "2026-10-01", "2026-12-31", [("S1", 920), ("M1", 4600)]) == 204
    expect december(ann, "summary", "oversold {pace}") == `4600 420.00 5350 12.7 "balanced"`
    expect december(ann, "items.0.summary", "status") == `"oversold"`
    expect december(ann, "items.1.summary", "weeks_of_stock status") == `76.4 "overstocked"`
  })
}

test "an item's reported sales are 0 if only a distributor that doesn't carry it has reported" {
  with_year([], steady, opening_stock: 9000, ann => {
    sign(ann, "saigon", "01-01", [("MASK", 500)])
    fields = "reported_sold stock status"
    expect december(ann, "summary", "coverage_percent") == "0.0"
    expect december(ann, "summary", fields) == `3650 null "not_enough_reports"`
    expect december(ann, "items.0.summary", fields) == `0 null "not_enough_reports"`
    expect december(ann, "items.1.summary", fields) == `3650 5350 "not_enough_reports"`
  })
}

test "a gap after a restock is estimated at 0 if the nearest months sold nothing" {
  reports = [("01-01", "09-30", 0), ("10-01", "10-31", 600), ("11-01", "12-16", 0)]
  with_year([("10-01", 600), ("12-17", 6000)], reports, ann => {
    expect december(ann, "summary", pace) == `135.48 6000 44.3 "overstocked"`
    expect december(ann, "summary", "coverage_percent estimated_sold growth")
      == `83.6 0 "stock_piling_up"`
  })
}

test "a gap after a launch is estimated at a rate that includes the days before it" {
  with_year([("12-16", 5500)], [("01-01", "12-15", 0), ("12-16", "12-22", 700)], ann => {
    expect december(ann, "summary", pace) == `700.00 4513 6.4 "balanced"`
    expect december(ann, "summary", "coverage_percent estimated_sold growth")
      == `90.2 287 "stock_piling_up"`
  })
}

test "taking over a stopped distributor's customers shows as real growth" {
  reports = [("01-01", "06-30", 0), ("07-01", "09-30", 920), ("10-01", "12-31", 1840)]
  with_year([("07-01", 920), ("10-01", 1840)], reports, ann => {
    sign(ann, "saigon", "01-01", [])
    expect ship(ann, "A", "saigon", "2026-07-01", [("SERUM", 920)]) == 204
    expect report(ann, "saigon", "2026-01-01", "2026-06-30", []) == 204
    expect report(ann, "saigon", "2026-07-01", "2026-09-30", [("S1", 920)]) == 204
    expect put_distributor(ann, "saigon", last_day: "2026-09-30") == 204
    expect december(ann, "summary", "trend.sold.earlier trend.sold.recent growth")
      == `920 1840 "real"`
    expect by_month(ann, "month=2026-12", "sold") == "0 0 0 0 0 0 620 620 600 620 600 620"
  })
}
