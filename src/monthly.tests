import keys
import random
import server/scenarios
import ./dates
import ./drawn
import ./model { Records }
import ./scenes { admin, server_keys, with_server }

with scenarios
with Keys, keys.KeyChecks = server_keys()

fn expect_tables(records: Records) {
  for month in ["2026-11", "2027-02"] {
    drawn.expect_monthly_tables(admin(), records, dates.month(month))
  }
}

test "the monthly tables agree with the model" (seed: u16) {
  set_time_limit(2m)
  var rng = random.new(seed)
  with_server(() => {
    var records = drawn.records(admin(), edit rng)
    expect_tables(records)
    drawn.add_transit(admin(), edit records, edit rng)
    expect_tables(records)
  })
}
