import keys
import random
import server/scenarios
import ./dates
import ./drawn
import ./scenes { admin, server_keys, with_server }

with scenarios
with Keys, keys.KeyChecks = server_keys()

test "the monthly tables agree with the model" (seed: u16) {
  set_time_limit(2m)
  var rng = random.new(seed)
  with_server(() => {
    records = drawn.records(admin(), edit rng)
    for month in ["2026-11", "2027-02"] {
      drawn.expect_monthly_tables(admin(), records, dates.month(month))
    }
  })
}
