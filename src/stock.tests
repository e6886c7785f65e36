import ./entries { full, item, partly, silent }

test "stock is what was supplied, less what was sold" {
  months = [
    full(10, shipped: 1),
    full(20, shipped: 200),
    full(30),
    full(40, shipped: 300),
    full(20),
  ]
  expect position(item(50, months)) == Position {
    supplied: 551,
    in_transit: 0,
    next_arrival: none,
    reported_sold: 120,
    oversold: 0,
    estimate: Estimate {
      unreported_sold: 0,
      stock: 431,
      weekly_sales: 7,
      recent: Flow { shipped: 300, arrived: 300, sold: 90 },
      earlier: Flow { shipped: 201, arrived: 201, sold: 30 },
    },
  }
}

test "stock is unknown when most days are missing, or all of the recent ones" {
  expect position(item(0, [silent(), full(30)])).estimate is not none
  expect position(item(0, [silent(), partly(29, 30)])).estimate is none
  expect position(item(0, [full(1), full(1), full(1), silent(), silent(), silent()])).estimate
    is none
}

test "goods that follow the last report are unknown, unless the item was in stock or selling" {
  sold_out = [full(100), full(0), full(0), partly(20, 0, shipped: 50)]
  expect position(item(100, sold_out, arrived_since_reports: 50)).estimate is none
  expect position(item(100, sold_out, arrived_since_reports: 49)).estimate?.stock == 50
  expect position(item(101, sold_out, arrived_since_reports: 50)).estimate?.stock == 51
  expect position(item(100, sold_out[..1] + sold_out[2..], arrived_since_reports: 50)).estimate
    is not none

  oversold = position(item(10, sold_out, arrived_since_reports: 50))
  expect oversold.estimate is none and oversold.oversold == 40
}

test "an item that's only in transit is known without reports, until a unit is supplied or sold" {
  at_sea = Entry { ..silent(), shipped: 60 }
  expect position(item(0, [silent(), at_sea])).estimate?.stock == 0
  expect position(item(0, [silent(), at_sea])).estimate?.recent.shipped == 60
  expect position(item(1, [silent(), at_sea])).estimate is none
  expect position(item(0, [silent(shipped: 1), at_sea])).estimate is none
  expect position(item(0, [partly(1, sold: 1), at_sea])).estimate is none
}

test "an oversold item doesn't hide another's stock" {
  both = total([position(item(10, [full(30)])), position(item(100, [full(30)]))])
  expect both.oversold == 20 and both.estimate?.stock == 70 and both.estimate?.weekly_sales == 14
  expect total([position(item(10, [full(30)])), position(item(10, [silent()]))]).estimate is none
}

type ReportedDays = Int where 0 <= it <= 30

test "at a steady rate of sale, losing reports doesn't change the stock or the rate" (
  daily: u16,
  opening_stock: u32,
  reported: List<ReportedDays>,
) {
  patchy = position(item(opening_stock, reported.map(days => partly(days, Int(daily) * days))))
  whole = position(item(opening_stock, reported.map(_ => full(Int(daily) * 30))))
  if patchy.estimate is some(estimate) {
    expect whole.estimate?.stock == estimate.stock
    expect whole.estimate?.weekly_sales == estimate.weekly_sales

    // Nor the trend, unless the lost reports were all that showed sales beyond the supply.
    if whole.oversold == 0 or patchy.oversold > 0 {
      expect whole.estimate == Estimate { ..estimate, unreported_sold: 0 }
    }
  }
}

test "goods that follow the last report are unknown just when an idle item showed no stock" (
  opening_stock: u8,
  past: List<(ReportedDays, u8)>,
  extra_units: u8,
) {
  idle =
    past.map(((days, sold)) => partly(days, if days == 0 { 0 } else { sold })) + [full(0), full(0)]
  before = position(item(opening_stock, idle + [partly(20, 0)])).estimate else return
  shipped = 1 + Int(extra_units)
  after =
    position(item(opening_stock, idle + [partly(20, 0, shipped)], arrived_since_reports: shipped))
  expect (after.estimate is none) == (before.whole_stock() == 0)
}

test "the most that reports can hold has a rate" {
  a_day = 100_000_000 * 1000
  expect position(item(0, List.filled(3, full(30 * a_day)))).estimate?.weekly_sales.units
    == 7 * rate_scale * a_day
}

test "the most that reports can hold has an estimate, with half of 27 years missing" {
  a_month = 30 * 100_000_000 * 1000
  months = List.filled(162, silent()) + List.filled(162, full(a_month))
  expect position(item(0, months)).estimate?.whole_unreported_sold() == 162 * a_month
}
