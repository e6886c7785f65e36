import ./entries { full, partly, silent }

// The demand on all of a month's missing days.
fn unreported_sales(months: [Entry], at: Size) -> Amount {
  demand(months, Gap { month: at, days: months[at].days.missing() })
}

test "a few missing days follow the rest of their month" {
  expect unreported_sales([full(9000), partly(23, 230), full(9000)], 1) == 70
}

test "a missing month follows the months on both sides, and none further off" {
  expect unreported_sales([full(9000), full(100), silent(), full(200), full(9000)], 2) == 150
  expect unreported_sales([silent(), full(100), full(9000)], 0) == 100
  expect unreported_sales([full(9000), full(100), silent(), silent()], 3) == 100
}

test "a day or two of reports don't speak for a whole month" {
  expect unreported_sales([full(300), partly(1, 320)], 1) == 580
  expect pace_near([partly(14, 140)], 0) is none
  expect pace_near([silent(), silent()], 1) is none
}

test "a slow seller's gap isn't rounded down to nothing" {
  expect unreported_sales([partly(29, 1)], 0) == 0.0344
}

test "a short gap gets the pace that all of its month's missing days do" {
  expect demand([full(300), partly(1, 320)], Gap { month: 1, days: 1 }) == 20
}
