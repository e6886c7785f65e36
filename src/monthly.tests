import keys
import random
import server/scenarios
import ./dates
import ./drawn
import ./scenes { admin, server_keys, with_server }

with scenarios
with Keys, keys.KeyChecks = server_keys()

test "the monthly tables agree with the model" (seed: u16) {
  set_time_limit(2m)
  var rng = random.new(seed)
  with_server(() => {
    records = drawn.records(admin(), edit rng)
    for market in drawn.markets {
      for month in ["2026-11", "2027-02"].map(dates.month) {
        path = "/markets/{market}/months?month={month}"
        expect admin().get(path).json_at("months")
          == records.monthly_table(market, drawn.skus, month)
        for sku in drawn.skus {
          expect admin().get("{path}&item={sku}").json_at("months")
            == records.monthly_table(market, [sku], month)
        }
      }
    }
  })
}
