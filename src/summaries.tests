import keys
import random
import server/scenarios
import ./dates
import ./drawn
import ./model { Records }
import ./scenes { admin, server_keys, with_server, with_servers }

with scenarios
with Keys, keys.KeyChecks = server_keys()

test "every figure of every summary agrees with the model" {
  set_time_limit(2m)
  var replies = List<Text>()
  with_servers(20, (_, rng) => {
    records = drawn.records(admin(), edit rng)
    for month in ["2026-06", "2026-11", "2026-12", "2027-02"] {
      replies.append(drawn.expect_summaries(admin(), records, dates.month(month)))
    }
  })

  // The seeds have to reach every verdict that they can, with no time in transit.
  expect Status.all.filter(each => not is_shown(replies, "status", each.name)) == [:awaiting_goods]
  expect Growth.all.filter(each => not is_shown(replies, "growth", each.name)) == []
}

fn is_shown(replies: [Text], field: Str, value: Str) -> Bool {
  replies.any(reply => reply.contains("\"{field}\":\"{value}\""))
}

test "every figure agrees with the model when shelves keep running empty" {
  set_time_limit(2m)
  with_servers(12, (_, rng) => {
    records = drawn.records(admin(), edit rng, :hand_to_mouth)
    for month in ["2026-06", "2026-11", "2026-12", "2027-01", "2027-02"] {
      _ = drawn.expect_summaries(admin(), records, dates.month(month))
    }
  })
}

test "every figure agrees with the model when goods spend time in transit" {
  set_time_limit(2m)
  var replies = List<Text>()
  with_servers(40, (seed, rng) => {
    var records = drawn.records(admin(), edit rng, drawn.Supply.all[seed % 2])
    drawn.add_transit(admin(), edit records, edit rng)
    for month in ["2026-06", "2026-11", "2026-12", "2027-02"] {
      replies.append(drawn.expect_summaries(admin(), records, dates.month(month)))
    }
  })

  // The seeds have to reach every verdict.
  expect Status.all.filter(each => not is_shown(replies, "status", each.name)) == []
  expect Growth.all.filter(each => not is_shown(replies, "growth", each.name)) == []
}

// What all three routes reply, for a few months.
fn all_figures() -> List<Text> {
  paths = ["TH", "VN"].flat_map(code => ["/markets/{code}/sell-through", "/markets/{code}/months"])
  ["2026-06", "2026-12", "2027-02"].flat_map(month => {
    (paths + ["/sell-through"]).map(path => admin().get("{path}?month={month}").body)
  })
}

test "lines of 0 units change no figure, flag or list of items" {
  set_time_limit(2m)
  with_servers(14, (seed, rng) => {
    var records = drawn.records(admin(), edit rng, drawn.Supply.all[seed % 2])
    if seed >= 8 { drawn.add_transit(admin(), edit records, edit rng) }
    before = all_figures()
    drawn.send_with_zeros(admin(), records, edit rng)
    for at, reply in all_figures() { expect reply == before[at] }
  })
}

test "after corrections and refusals, the figures are those of the records that stand" (seed: u16) {
  set_time_limit(2m)
  var rng = random.new(seed)
  with_server(() => {
    var records = drawn.records(admin(), edit rng)
    for _ in 0..3 {
      for kind in drawn.Correction.all { drawn.correct(admin(), edit records, kind, edit rng) }
    }

    drawn.expect_monthly_tables(admin(), records, dates.month("2027-02"))
    _ = drawn.expect_summaries(admin(), records, dates.month("2027-02"))
  })
}

// ## What goods in transit must never do
// These look only at the replies and at what was sent, and not at the model's rules.

data Shown { status: Text, growth: Text, stock: Text, estimated_sold: Text, shipped: Int }

// Every summary of both markets, by its market and its distributor or item.
fn all_summaries(month: YearMonth) -> Map<Text, Shown> {
  var all = Map<Text, Shown>()
  for market in ["TH", "VN"] {
    reply = admin().get("/markets/{market}/sell-through?month={month}")
    var paths: List<(Text, Text)> = [(market, "summary")]
    for (list, key) in [("distributors", "distributor"), ("items", "item")] {
      for at in 0..reply.int_at("{list}.size") {
        paths.push(("{market} {reply.text_at("{list}.{at}.{key}")}", "{list}.{at}.summary"))
      }
    }

    for (name, path) in paths {
      all[name] = Shown {
        status: reply.text_at("{path}.status"),
        growth: reply.text_at("{path}.growth"),
        stock: reply.json_at("{path}.stock"),
        estimated_sold: reply.json_at("{path}.estimated_sold"),
        shipped: reply.int_at("{path}.supplied") + reply.int_at("{path}.in_transit"),
      }
    }
  }

  all
}

// Runs a scene for each of a few drawn histories with time in transit, and each of a few months.
fn with_histories(scene: fn(edit Records, YearMonth, edit random.Rng)) {
  with_servers(12, (seed, rng) => {
    var records = drawn.records(admin(), edit rng, drawn.Supply.all[seed % 2])
    drawn.add_transit(admin(), edit records, edit rng)
    for month in ["2027-02", "2026-12", "2026-11", "2026-06"] {
      scene(edit records, dates.month(month), edit rng)
    }
  })
}

test "every unit that has been shipped is either supplied or in transit" {
  set_time_limit(2m)
  with_histories((records, month, _) => {
    shown = all_summaries(month)
    for at in records.distributors.filter(at => at.trades_on(month.last_day())) {
      sent = records.shipments.values()
        .filter(each => each.distributor == at.code and each.day <= month.last_day())
        .sum(each => each.lines.values().sum())
      expect shown["{at.market} {at.code}"].shipped == at.opening_stock.values().sum() + sent
    }
  })
}

test "a shipment that's still in transit adds no stock or sales, and raises no alarm" {
  set_time_limit(2m)
  var statuses = Set<Text>()
  with_histories((records, month, rng) => {
    before = all_summaries(month)
    drawn.ship_past(admin(), edit records, month, edit rng)
    for name, after in all_summaries(month) {
      earlier = before.get(name)
      if after.status == "overstocked" { expect earlier?.status == after.status }
      if after.growth == "stock_piling_up" { expect earlier?.growth == after.growth }
      if earlier is some(listed) {
        expect after.stock == listed.stock and after.estimated_sold == listed.estimated_sold
        if after.shipped > listed.shipped { statuses.add(listed.status) }
      } else {
        expect after.stock is "0" | "null" and after.estimated_sold == after.stock
      }
    }
  })

  // The seeds have to send goods to shelves that could tip over.
  expect statuses.has("balanced") and statuses.has("running_short")
}

// ## New distributors

test "every figure agrees with the model as new distributors' first months go by" {
  set_time_limit(2m)
  with_servers(12, (_, rng) => {
    var records = drawn.records(admin(), edit rng)
    drawn.sign_trading(admin(), edit records, dates.month("2026-11"), edit rng)
    for month in dates.month("2026-09").through(dates.month("2027-02")) {
      _ = drawn.expect_summaries(admin(), records, month)
    }
  })
}

test "nothing is flagged unless a distributor that still trades has reported 80% of the period" {
  set_time_limit(2m)
  var met = Set<Bool>()
  with_servers(12, (_, rng) => {
    var records = drawn.records(admin(), edit rng)
    drawn.sign_trading(admin(), edit records, dates.month("2026-11"), edit rng)
    for month in dates.month("2026-05").through(dates.month("2027-02")) {
      days =
        (month.plus_months(-2) else panic("that's a month")).first_day().through(month.last_day())
      established = records.distributors.filter(at => {
        at.trades_on(month.last_day())
          and 5 * days.count(day => at.has_reported(day)) >= 4 * days.size
      })

      for name, shown in all_summaries(month) {
        is_backed = established.any(at => name.starts_with(at.market))
        expect is_backed or shown.status == "not_enough_reports"
        met.add(is_backed)
      }
    }
  })

  // The seeds have to reach markets with such a distributor, and without.
  expect met.size == 2
}

test "signing a distributor with no goods, which has reported every day, changes no flag" {
  set_time_limit(2m)
  var statuses = Set<Text>()
  with_histories((_, month, rng) => {
    before = all_summaries(month)
    drawn.sign_idle(admin(), month, edit rng)
    after = all_summaries(month)
    for name, shown in before {
      if shown.status != "not_enough_reports" { expect after[name].status == shown.status }
      statuses.add(shown.status)
    }
  })

  // The seeds have to have flags to lose.
  expect ["overstocked", "running_short", "balanced"].all(status => statuses.has(status))
}
