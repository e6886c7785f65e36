import ./dates { date, days_after, period }

fn spread_text(units: Size, first_day: Str, last_day: Str) -> Text {
  spread(units, period(first_day, last_day)).map(share => "{share.month}={share.units}").join(" ")
}

expect spread_text(500, "2027-01-01", "2027-01-31") == "2027-01=500"
expect spread_text(70, "2026-12-28", "2027-01-03") == "2026-12=40 2027-01=30"
expect spread_text(0, "2026-12-28", "2027-01-03") == "2026-12=0 2027-01=0"

test "a leftover unit goes to the month with more of the days, or else to the earlier one" {
  expect spread_text(1, "2026-12-26", "2027-01-01") == "2026-12=1 2027-01=0"
  expect spread_text(1, "2026-12-31", "2027-01-06") == "2026-12=0 2027-01=1"
  expect spread_text(1, "2026-12-31", "2027-01-01") == "2026-12=1 2027-01=0"
}

test "a leap day counts" {
  expect spread_text(31, "2024-01-31", "2024-03-01") == "2024-01=1 2024-02=29 2024-03=1"
}

type Days = Int where 0 <= it <= 800

test "each month is within a unit of its days' share" (units: u32, start: Days, extra_days: Days) {
  first_day = days_after(date("2023-01-01"), start)
  last_day = days_after(first_day, extra_days)
  days = first_day.through(last_day)
  shares = spread(units, Period { first_day, last_day })
  expect shares.sum(share => share.units) == units
  expect days.all(day => shares.count(share => share.month == day.year_month()) == 1)

  for share in shares {
    days_in_month = days.count(day => day.year_month() == share.month)
    expect days_in_month > 0
    expect (share.units * days.size - Int(units) * days_in_month).abs() < days.size
  }
}
