import ./entries { full }

const limits = Limits { short_below_weeks: 6, overstocked_above_weeks: 26 }

fn covering(recent: Size, earlier: Size = 90) -> Coverage {
  Coverage {
    recent: Days { expected: 90, reported: recent },
    earlier: Days { expected: 90, reported: earlier },
  }
}

// It sells 70 a week.
fn holding(units: Size) -> Position { stock.position(300 + units, [full(300)]) }

test "a flag needs the weeks to be past the limit, as they're shown" {
  expect status([covering(90)], holding(26 * 70 + 3), limits) == :balanced
  expect status([covering(90)], holding(26 * 70 + 4), limits) == :overstocked
  expect status([covering(90)], holding(6 * 70 - 3), limits) == :balanced
  expect status([covering(90)], holding(6 * 70 - 4), limits) == :running_short
  expect status([covering(90)], holding(0), limits) == :running_short
}

test "every distributor needs 80% of the recent period, whatever the others have" {
  expect status([covering(72)], holding(0), limits) == :running_short
  expect status([covering(71)], holding(0), limits) == :not_enough_reports
  expect status(List.filled(20, covering(90)) + [covering(71)], holding(0), limits)
    == :not_enough_reports
  expect status([], stock.total([]), limits) == :not_enough_reports
}

test "stock that doesn't sell is overstock, and sales beyond supply aren't a shortage" {
  expect status([covering(90)], stock.position(1, [full(0)]), limits) == :overstocked
  expect status([covering(90)], stock.position(0, [full(0)]), limits) == :inactive
  expect status([covering(90)], stock.position(9, [full(10)]), limits) == :oversold
}
