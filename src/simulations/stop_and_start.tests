// Shoppers buy 10 serums on every day that there are any, so the true pace is 70 a week. A report
// ends with its month, or on the day that the shelf empties, so it can show when that was.
import keys
import random { Rng }
import time { Date }
import server/scenarios { TestClient }
import ../dates { date, days_after }
import ../scenes { report, server_keys, ship, with_catalogs }

with scenarios
with Keys, keys.KeyChecks = server_keys()

// Sends half a year of it, and returns the days on which there were serums to buy.
fn stop_and_start(client: TestClient, edit rng: Rng) -> List<Date> {
  var stocked = List<Date>(), left = 0, first_day = date("2026-09-01"), sold = 0
  for day in date("2026-09-01").through(date("2027-02-28")) {
    if rng.below(30) == 0 {
      shipped = [10, 100, 400][rng.below(3)]
      expect ship(client, "{day}", "hanoi", "{day}", [("SERUM", shipped)]) == 204
      left += shipped
    }

    sells_out = left == 10
    if left > 0 {
      stocked.push(day)
      left -= 10
      sold += 10
    }

    if sells_out or day == day.year_month().last_day() or rng.below(14) == 0 {
      product = ["S1", "GIFT"][rng.below(2)]
      expect report(client, "hanoi", "{first_day}", "{day}", [(product, sold)]) == 204
      first_day = days_after(day, 1)
      sold = 0
    }
  }

  stocked
}

test "an item that's back on the shelf shows its true pace, however long it waited" {
  set_time_limit(2m)
  var had_a_week = Set<Bool>()
  with_catalogs(20, (ann, rng) => {
    stocked = stop_and_start(ann, edit rng)
    for month in dates.month("2026-09").through(dates.month("2027-02")) {
      if not stocked.has(month.last_day()) { continue }
      days = stocked.count(day => 0 <= day.year_month().months_until(month) < 3)
      reply = ann.get("/markets/VN/sell-through?month={month}")
      serum = "items.{reply.int_at("items.size") - 1}"
      expect reply.json_at("{serum}.summary.weekly_sales") == "{10 * min(days, 7)}.00"
      had_a_week.add(days >= 7)
    }
  })

  // The seeds have to reach items with under a week on the shelf, and with more.
  expect had_a_week.size == 2
}
