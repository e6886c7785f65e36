// A new distributor only owes reports from its first day on, but can't give a market a flag alone.
import keys
import server/scenarios { TestClient }
import ../replies { summary }
import ../scenes { put_distributor, report, server_keys, with_catalog }
import ../year { december, flagged, sign, steady, steady_but_late, with_year }

with scenarios
with Keys, keys.KeyChecks = server_keys()

fn sign_in_november(client: TestClient) {
  sign(client, "saigon", "11-01", [("MASK", 100)])
  expect report(client, "saigon", "2026-11-01", "2026-12-31", [("M1", 61)]) == 204
}

// ## Beside an established distributor

test "a new distributor that has reported every day leaves its market and its items flagged" {
  with_year([], steady, opening_stock: 9000, ann => {
    sign_in_november(ann)
    expect december(ann, "summary", flagged) == `100.0 5389 70.0 "overstocked"`
    expect december(ann, "summary", "growth trend") == `"not_enough_reports" null`
    expect december(ann, "items.0.summary", flagged) == `100.0 39 5.6 "running_short"`
    expect december(ann, "items.1.summary", flagged) == `100.0 5350 76.4 "overstocked"`
    expect december(ann, "distributors.1.summary", flagged) == `66.3 39 5.6 "not_enough_reports"`
  })
}

test "a new distributor owes the days up to whichever month is asked about" {
  with_year([], steady, opening_stock: 9000, ann => {
    sign_in_november(ann)
    expect summary(ann, flagged, month: "2026-11") == `100.0 5730 74.4 "overstocked"`
    expect summary(ann, "coverage_percent stock status growth", month: "2026-10")
      == `100.0 5960 "overstocked" "no_growth"`
  })
}

test "exactly 80% of the days that a new distributor owes is enough" {
  with_year([], steady, opening_stock: 4500, ann => {
    sign(ann, "saigon", "12-22", [("SERUM", 200)])
    expect report(ann, "saigon", "2026-12-22", "2026-12-29", [("S1", 80)]) == 204
    expect december(ann, "summary", "estimated_sold {flagged}") == `20 80.0 950 6.8 "balanced"`
    expect report(ann, "saigon", "2026-12-22", "2026-12-28", [("S1", 70)]) == 204
    expect december(ann, "summary", "estimated_sold {flagged}")
      == `30 70.0 950 6.8 "not_enough_reports"`
  })
}

test "a distributor that began on the month's last day owes a report for it" {
  with_year([], steady, opening_stock: 3700, ann => {
    sign(ann, "saigon", "12-31", [])
    expect december(ann, "summary", flagged) == `0.0 50 0.7 "not_enough_reports"`
    expect report(ann, "saigon", "2026-12-31", "2026-12-31", []) == 204
    expect december(ann, "summary", flagged) == `100.0 50 0.7 "running_short"`
  })
}

test "a distributor that began in the recent period's first month owes only the rest of it" {
  with_year([], steady, opening_stock: 4500, ann => {
    sign(ann, "saigon", "10-10", [("SERUM", 1500)])
    expect report(ann, "saigon", "2026-10-10", "2026-12-16", [("S1", 680)]) == 204
    expect december(ann, "summary", "estimated_sold {flagged}") == `150 81.9 1520 10.9 "balanced"`
    expect december(ann, "distributors.1.summary", "coverage_percent") == "73.9"
  })
}

test "a distributor that had begun by the recent period's first day owes all of it" {
  (first_day, coverage) = each(("09-30", "79.3"), ("10-01", "79.3"), ("10-02", "80.2"))
  with_year([], steady, opening_stock: 4500, ann => {
    sign(ann, "saigon", first_day, [])
    expect report(ann, "saigon", "2026-10-20", "2026-12-31", []) == 204
    status = if first_day == "10-02" { `"balanced"` } else { `"not_enough_reports"` }
    expect december(ann, "summary", "coverage_percent status") == "{coverage} {status}"
  })
}

test "growth still needs 80% of the whole earlier period from a new distributor" {
  (first_day, growth) = each(("07-19", `"no_growth"`), ("07-20", `"not_enough_reports"`))
  with_year([], steady, opening_stock: 4500, ann => {
    sign(ann, "saigon", first_day, [])
    expect report(ann, "saigon", "2026-{first_day}", "2026-12-31", []) == 204
    expect december(ann, "summary", "status growth") == "\"balanced\" {growth}"
  })
}

test "a market's coverage is the lowest share, and not that of the fewest days" {
  with_year([], steady_but_late, opening_stock: 4500, ann => {
    sign_in_november(ann)
    sign(ann, "hue", "12-01", [("MASK", 200)])
    expect report(ann, "hue", "2026-12-01", "2026-12-28", [("M1", 28)]) == 204
    expect december(ann, "summary", "estimated_sold {flagged}") == `153 83.6 1058 12.6 "balanced"`
  })
}

// ## Markets with no established distributor

test "a market whose only distributor is new has no flag, just as that distributor has none" {
  with_catalog(ann => {
    sign(ann, "hanoi", "12-31", [("SERUM", 10)])
    expect report(ann, "hanoi", "2026-12-31", "2026-12-31", []) == 204
    expect december(ann, "summary", flagged) == `1.0 10 null "not_enough_reports"`
    expect december(ann, "distributors.0.summary", flagged) == `1.0 10 null "not_enough_reports"`
  })
}

test "a market's only distributor has to report 80% of the whole recent period" {
  (first_day, sold, figures) = each(
    ("12-30", 4, `2.1 4996 356.9 "not_enough_reports"`),
    ("10-20", 730, `79.3 4270 61.0 "not_enough_reports"`),
    ("10-19", 740, `100.0 4260 60.9 "overstocked"`),
  )
  with_catalog(ann => {
    sign(ann, "hanoi", first_day, [("SERUM", 5000)])
    expect report(ann, "hanoi", "2026-{first_day}", "2026-12-31", [("S1", sold)]) == 204
    expect december(ann, "summary", flagged) == figures
    expect december(ann, "items.0.summary", flagged) == figures
  })
}

// Checks the summaries of the market and both of its items.
fn expect_no_flags(client: TestClient, coverage: Str) {
  for path in ["summary", "items.0.summary", "items.1.summary"] {
    expect december(client, path, "coverage_percent status") == "{coverage} \"not_enough_reports\""
  }
}

test "new distributors have no flag between them, unless an established one still trades" {
  with_catalog(ann => {
    sign_in_november(ann)
    sign(ann, "hanoi", "12-01", [("SERUM", 5000)])
    expect report(ann, "hanoi", "2026-12-01", "2026-12-31", [("S1", 31)]) == 204
    expect_no_flags(ann, "66.3")

    sign(ann, "hue", "01-01", [("SERUM", 9000)])
    expect report(ann, "hue", "2026-01-01", "2026-09-30", [("S1", 2730)]) == 204
    expect report(ann, "hue", "2026-10-01", "2026-12-20", [("S1", 810)]) == 204
    expect put_distributor(ann, "hue", last_day: "2026-12-20") == 204
    expect_no_flags(ann, "66.3")

    expect put_distributor(ann, "hue") == 204
    expect report(ann, "hue", "2026-10-01", "2026-12-31", [("S1", 920)]) == 204
    expect december(ann, "summary", flagged) == `100.0 10358 123.3 "overstocked"`
  })
}

test "a market of new distributors shows the lowest share of the days owed, if that's lower" {
  with_catalog(ann => {
    sign_in_november(ann)
    sign(ann, "hanoi", "12-22", [("SERUM", 5000)])
    expect report(ann, "hanoi", "2026-12-22", "2026-12-27", [("S1", 6)]) == 204
    expect_no_flags(ann, "60.0")
  })
}
