import ./entries { full, item }

const limits = Limits { short_below_weeks: 6, overstocked_above_weeks: 26 }

fn covering(recent: Size, earlier: Size = 90) -> Coverage {
  Coverage {
    measured: Days { expected: 90, reported: recent },
    recent: Days { expected: 90, reported: recent },
    earlier: Days { expected: 90, reported: earlier },
  }
}

// It sells 70 a week.
fn holding(units: Size) -> Position { stock.position(item(300 + units, [full(300)])) }

test "a flag needs the weeks to be past the limit, as they're shown" {
  expect status([covering(90)], holding(26 * 70 + 3), limits) == :balanced
  expect status([covering(90)], holding(26 * 70 + 4), limits) == :overstocked
  expect status([covering(90)], holding(6 * 70 - 3), limits) == :balanced
  expect status([covering(90)], holding(6 * 70 - 4), limits) == :running_short
  expect status([covering(90)], holding(0), limits) == :running_short
}

test "every distributor needs 80% of the recent period, whatever the others have" {
  expect status([covering(72)], holding(0), limits) == :running_short
  expect status([covering(71)], holding(0), limits) == :not_enough_reports
  expect status(List.filled(20, covering(90)) + [covering(71)], holding(0), limits)
    == :not_enough_reports
  expect status([], stock.total([]), limits) == :not_enough_reports
}

test "stock that doesn't sell is overstock, and sales beyond supply aren't a shortage" {
  expect status([covering(90)], stock.position(item(1, [full(0)])), limits) == :overstocked
  expect status([covering(90)], stock.position(item(0, [full(0)])), limits) == :inactive
  expect status([covering(90)], stock.position(item(9, [full(10)])), limits) == :oversold
}

// The earlier period shipped and sold 1000.
fn growth_of(
  shipped: Size,
  sold: Size,
  opening_stock: Size = 5000,
  coverage: Coverage = covering(90),
) -> Growth {
  months = [full(1000, shipped: 1000), full(0), full(0), full(sold, shipped), full(0), full(0)]
  growth([coverage], stock.position(item(opening_stock, months)), limits)
}

test "shipments that rise by a tenth are growth, which is real if sales make up half of it" {
  expect growth_of(shipped: 1099, sold: 1000) == :no_growth
  expect growth_of(shipped: 1100, sold: 1000) == :stock_piling_up
  expect growth_of(shipped: 2000, sold: 1499) == :stock_piling_up
  expect growth_of(shipped: 2000, sold: 1500) == :real
}

test "refilling a market that's short isn't stock piling up" {
  expect growth_of(shipped: 1200, sold: 1000, opening_stock: 0) == :restocking

  months = [
    full(3000, shipped: 1000),
    full(0),
    full(0),
    full(3000, shipped: 2000),
    full(0),
    full(0),
  ]
  expect growth([covering(90)], stock.position(item(9000, months)), limits) == :restocking
}

test "growth needs enough reports for both periods" {
  expect growth_of(2000, 1000, coverage: covering(72, earlier: 72)) == :stock_piling_up
  expect growth_of(2000, 1000, coverage: covering(71, earlier: 90)) == :not_enough_reports
  expect growth_of(2000, 1000, coverage: covering(90, earlier: 71)) == :not_enough_reports
}
