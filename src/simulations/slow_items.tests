// Each item sells a few units a month from ample stock, and each month's report misses a few days
// at either end.
import keys
import random { Rng }
import server/scenarios { TestClient }
import ../dates { days_after }
import ../scenes { add_distributor, report, server_keys, ship, with_catalogs }

with scenarios
with Keys, keys.KeyChecks = server_keys()

// Sends half a year of it, and returns what the missing days sell at each month's rate, unrounded.
fn sell_slowly(client: TestClient, distributor: Str, edit rng: Rng) -> F64 {
  skus = List.filled_by(1 + rng.below(30), at => "SHADE-{at}")
  for sku in skus { scenes.add_item(client, distributor, sku) }
  expect ship(client, distributor, distributor, "2026-09-01", skus.map(sku => (sku[..], 99))) == 204

  var exact = 0.0
  for month in dates.month("2026-09").through(dates.month("2027-02")) {
    (late, early) = (rng.below(3), rng.below(3))
    (first_day, last_day) =
      (days_after(month.first_day(), late), days_after(month.last_day(), -early))
    lines = skus.map(sku => (sku[..], rng.below(5)))
    expect report(client, distributor, "{first_day}", "{last_day}", lines) == 204
    exact += F64(lines.sum(line => line.1) * (late + early)) / F64(first_day.through(last_day).size)
  }

  exact
}

test "rounding adds less than a unit to an estimate, however many items and gaps it has" {
  set_time_limit(2m)
  with_catalogs(10, (ann, rng) => {
    add_distributor(ann, "saigon", "VN", "2026-09-01")
    (hanoi, saigon) = (sell_slowly(ann, "hanoi", edit rng), sell_slowly(ann, "saigon", edit rng))
    reply = ann.get("/markets/VN/sell-through")
    for (path, exact) in [("summary", hanoi + saigon), ("distributors.0.summary", hanoi)] {
      // There are at most 720 gaps' estimates, and each loses under a ten-thousandth.
      expect exact - 0.072 < F64(reply.int_at("{path}.estimated_sold")) < exact + 1.0

      sold = reply.int_at("{path}.reported_sold") + reply.int_at("{path}.estimated_sold")
      expect sold + reply.int_at("{path}.stock") == reply.int_at("{path}.supplied")
    }
  })
}
