import keys
import random
import server/scenarios
import ./dates
import ./drawn
import ./scenes { admin, server_keys, with_server }

with scenarios
with Keys, keys.KeyChecks = server_keys()

test "every figure of every summary agrees with the model" {
  set_time_limit(2m)
  var replies = List<Text>()
  for seed in 0..20 {
    var rng = random.new(seed)
    with_server(() => {
      records = drawn.records(admin(), edit rng)
      for month in ["2026-06", "2026-11", "2026-12", "2027-02"] {
        replies.append(drawn.expect_summaries(admin(), records, dates.month(month)))
      }
    })
  }

  // The seeds have to reach every verdict that they can, with no time in transit.
  expect Status.all.filter(each => not is_shown(replies, "status", each.name)) == [:awaiting_goods]
  expect Growth.all.filter(each => not is_shown(replies, "growth", each.name)) == []
}

fn is_shown(replies: [Text], field: Str, value: Str) -> Bool {
  replies.any(reply => reply.contains("\"{field}\":\"{value}\""))
}

test "every figure agrees with the model when shelves keep running empty" {
  set_time_limit(2m)
  for seed in 0..12 {
    var rng = random.new(seed)
    with_server(() => {
      records = drawn.records(admin(), edit rng, :hand_to_mouth)
      for month in ["2026-06", "2026-11", "2026-12", "2027-01", "2027-02"] {
        _ = drawn.expect_summaries(admin(), records, dates.month(month))
      }
    })
  }
}

test "every figure agrees with the model when goods spend time in transit" {
  set_time_limit(2m)
  var replies = List<Text>()
  for seed in 0..40 {
    var rng = random.new(seed)
    with_server(() => {
      var records = drawn.records(admin(), edit rng, drawn.Supply.all[seed % 2])
      drawn.add_transit(admin(), edit records, edit rng)
      for month in ["2026-06", "2026-11", "2026-12", "2027-02"] {
        replies.append(drawn.expect_summaries(admin(), records, dates.month(month)))
      }
    })
  }

  // The seeds have to reach every verdict.
  expect Status.all.filter(each => not is_shown(replies, "status", each.name)) == []
  expect Growth.all.filter(each => not is_shown(replies, "growth", each.name)) == []
}

// What all three routes reply, for a few months.
fn all_figures() -> List<Text> {
  paths = ["TH", "VN"].flat_map(code => ["/markets/{code}/sell-through", "/markets/{code}/months"])
  ["2026-06", "2026-12", "2027-02"].flat_map(month => {
    (paths + ["/sell-through"]).map(path => admin().get("{path}?month={month}").body)
  })
}

test "lines of 0 units change no figure, flag or list of items" {
  set_time_limit(2m)
  for seed in 0..8 {
    var rng = random.new(seed)
    with_server(() => {
      records = drawn.records(admin(), edit rng, drawn.Supply.all[seed % 2])
      before = all_figures()
      drawn.send_with_zeros(admin(), records, edit rng)
      for at, reply in all_figures() { expect reply == before[at] }
    })
  }
}

test "after corrections and refusals, the figures are those of the records that stand" (seed: u16) {
  set_time_limit(2m)
  var rng = random.new(seed)
  with_server(() => {
    var records = drawn.records(admin(), edit rng)
    for _ in 0..3 {
      for kind in drawn.Correction.all { drawn.correct(admin(), edit records, kind, edit rng) }
    }

    drawn.expect_monthly_tables(admin(), records, dates.month("2027-02"))
    _ = drawn.expect_summaries(admin(), records, dates.month("2027-02"))
  })
}
