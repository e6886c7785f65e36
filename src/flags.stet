// Decides whether stock is too high or too low, and whether the reports are enough to say.
import json { Json }
import ./estimates { Amount }
import ./history { Days }
import ./stock { Estimate, Position, Rate, rate_scale }

// ## Coverage

pub const min_coverage_percent = 80

// How much one distributor has reported, as a summary judges it.
pub data Coverage {
  measured: Days,  // Of the recent days that this summary measures it against.
  recent: Days,    // Of every day of the recent period, even those before it began.
  earlier: Days,   // The same for the period before, or its first goods would pass for growth.
}

fn is_enough(days: Days) -> Bool {
  days.reported > 0 and 100 * days.reported >= min_coverage_percent * days.expected
}

// The rule, as the claims state it: no distributor misses over a fifth of the days that it's
// measured against, and at least one misses no more than that of the whole period.
pub spec fn covers_recent_period(distributors: [Coverage]) -> Bool {
  every each in distributors { misses_little(each.measured) }
    and any each in distributors { misses_little(each.recent) }
}

pub spec fn misses_little(days: Days) -> Bool {
  days.reported > 0 and 5 * (days.expected - days.reported) <= days.expected
}

// ## Weeks of stock

pub type Weeks = Decimal(1)

// Their `units` are tenths, so this many make a week.
pub const weeks_scale = 10

// The stock over the weekly sales, in tenths of a week, with a half rounded up.
pub spec fn tenths_of_stock(estimate: Estimate) -> Int {
  rate = estimate.weekly_sales.units
  if rate == 0 { return 0 }
  (2 * weeks_scale * rate_scale * estimate.whole_stock() + rate) / (2 * rate)
}

// Returns none if nothing is selling, so that the stock would never run out.
pub fn weeks_of_stock(estimate: Estimate) -> Weeks? {
  spec rate = estimate.weekly_sales.units
  claim (result is none) == (estimate.weekly_sales == 0)

  // It's the stock over the weekly sales, to the nearest tenth.
  claim if result is some(weeks) and estimate.weekly_sales > 0 {
    2 * (weeks.units * rate - estimate.whole_stock() * weeks_scale * rate_scale).abs() <= rate
  }

  claim if result is some(weeks) { weeks.units == tenths_of_stock(estimate) }

  if estimate.weekly_sales == 0 { return none }
  Weeks.from_ratio(Rate(estimate.whole_stock()).units, estimate.weekly_sales.units, :half_up)
    else panic("shipments' limits keep the weeks in range")
}

// The weeks of stock that there would be if the goods in transit had arrived.
pub fn weeks_with_transit(estimate: Estimate, in_transit: Size) -> Weeks? {
  weeks_of_stock(Estimate { ..estimate, stock: estimate.stock + Amount(in_transit) })
}

// The panic in `weeks_of_stock` takes a stock of over 90 trillion units, however slowly it sells.
pub proof fn weeks_are_in_range(estimate: Estimate) {
  require estimate.whole_stock() <= 90_000_000_000_000

  claim weeks_of_stock(estimate) returns _
}

// ## Flags

pub type WeekLimit = Int where 0 <= it <= 520

pub data Limits { short_below_weeks: WeekLimit, overstocked_above_weeks: WeekLimit }
  where short_below_weeks <= overstocked_above_weeks

pub type Status =
  | overstocked
  | running_short
  | balanced
  | inactive        // There's no stock, and nothing is selling.
  | awaiting_goods  // The same, but there are goods in transit.
  | oversold        // More is reported sold than was ever supplied, so the records need mending.
  | not_enough_reports

pub Status is Json

pub fn status(distributors: [Coverage], position: Position, limits: Limits) -> Status {
  // Nothing is flagged without enough reports, and nothing is held back once there are.
  claim (result != :not_enough_reports)
    == (covers_recent_period(distributors) and position.estimate is not none)

  claim if result != :not_enough_reports and position.estimate is some(estimate) {
    if position.reported_sold > position.supplied {
      result == :oversold
    } else if estimate.weekly_sales != 0 {
      result is :overstocked | :running_short | :balanced
        and (result == :overstocked)
          == (tenths_of_stock(estimate) > weeks_scale * limits.overstocked_above_weeks)
        and (result == :running_short)
          == (tenths_of_stock(estimate) < weeks_scale * limits.short_below_weeks)
    } else if estimate.whole_stock() > 0 {
      result == :overstocked
    } else {
      result == if position.in_transit > 0 { :awaiting_goods } else { :inactive }
    }
  }

  // Nobody is told to hold back goods that have run out, or to send more of what isn't selling.
  claim if position.estimate is some(estimate) and estimate.whole_stock() == 0 {
    result != :overstocked
  }

  claim if position.estimate is some(estimate) and estimate.weekly_sales == 0 {
    result != :running_short
  }

  if not distributors.all(each => is_enough(each.measured))
      or not distributors.any(each => is_enough(each.recent)) {
    return :not_enough_reports
  }

  estimate = position.estimate else return :not_enough_reports
  if position.reported_sold > position.supplied { return :oversold }
  weeks = weeks_of_stock(estimate) else {
    if estimate.whole_stock() > 0 { return :overstocked }
    return if position.in_transit > 0 { :awaiting_goods } else { :inactive }
  }

  if weeks > Weeks(limits.overstocked_above_weeks) { return :overstocked }
  if weeks < Weeks(limits.short_below_weeks) { return :running_short }
  :balanced
}

// ## Growth

// What a rise in arrivals, from the earlier period to the recent one, really is.
pub type Growth =
  | no_growth
  | real        // Sales rose by at least half as many units as arrivals did.
  | restocking  // They didn't, but the goods are needed: stock didn't rise, or is still short.
  | stock_piling_up
  | not_enough_reports

pub Growth is Json

// Arrivals are lumpy, so a smaller rise isn't called growth.
const min_growth_percent = 10

spec fn has_grown(known: Estimate) -> Bool {
  known.recent.arrived > known.earlier.arrived
    and 10 * known.recent.arrived >= 11 * known.earlier.arrived
}

spec fn sales_kept_up(known: Estimate) -> Bool {
  2 * (known.recent.whole_sold() - known.earlier.whole_sold())
    >= known.recent.arrived - known.earlier.arrived
}

spec fn is_needed(position: Position, known: Estimate, limits: Limits) -> Bool {
  known.recent.arrived <= known.recent.whole_sold()
    or position.reported_sold > position.supplied
    or (known.weekly_sales > 0 and tenths_of_stock(known) < weeks_scale * limits.short_below_weeks)
}

pub fn growth(distributors: [Coverage], position: Position, limits: Limits) -> Growth {
  // Both periods need enough reports, or a gap could pass for a change in sales.
  claim (result != :not_enough_reports)
    == (covers_recent_period(distributors)
      and every each in distributors { misses_little(each.earlier) }
      and position.estimate is not none)

  // Stock is only said to pile up if arrivals rose, outran sales, and rose by more than sales did.
  claim if result == :stock_piling_up {
    position.estimate is some(known)
      and known.recent.arrived > known.earlier.arrived
      and known.recent.arrived > known.recent.whole_sold()
      and known.recent.arrived - known.earlier.arrived
        > 2 * (known.recent.whole_sold() - known.earlier.whole_sold())
  }

  // Growth is never called real unless shoppers bought more.
  claim if result == :real {
    position.estimate is some(known) and known.recent.whole_sold() > known.earlier.whole_sold()
  }

  // Nor is it missed: a rise of a tenth is growth, and if sales lag it, the goods are piling up
  // unless they're needed.
  claim if result != :not_enough_reports and position.estimate is some(known) {
    (result != :no_growth) == has_grown(known)
      and (result == :real) == (has_grown(known) and sales_kept_up(known))
      and (result == :stock_piling_up)
        == (has_grown(known)
          and not sales_kept_up(known)
          and not is_needed(position, known, limits))
  }

  stock_status = status(distributors, position, limits)
  if stock_status is :not_enough_reports or not distributors.all(each => is_enough(each.earlier)) {
    return :not_enough_reports
  }

  estimate = position.estimate else panic("a status needs an estimate")
  (recent, earlier) = (estimate.recent, estimate.earlier)
  rise = recent.arrived - earlier.arrived
  if rise <= 0 or 100 * rise < min_growth_percent * earlier.arrived { return :no_growth }
  if 2 * (recent.whole_sold() - earlier.whole_sold()) >= rise { return :real }
  if recent.arrived <= recent.whole_sold() or stock_status is :running_short | :oversold {
    return :restocking
  }

  :stock_piling_up
}

// ## Goods in transit

// Whether they differ only in what has been shipped, and in that `after` may be selling faster.
spec fn has_same_shelf(before: Position, after: Position) -> Bool {
  was = before.estimate else return after.estimate is none
  now = after.estimate else return false
  (after.supplied, after.reported_sold) == (before.supplied, before.reported_sold)
    and now.stock == was.stock
    and now.weekly_sales >= was.weekly_sales
    and (now.recent.arrived, now.recent.sold) == (was.recent.arrived, was.recent.sold)
    and (now.earlier.arrived, now.earlier.sold) == (was.earlier.arrived, was.earlier.sold)
}

// However much is shipped, nobody is told that there's too much of it before it has arrived.
pub proof fn transit_raises_no_alarm(
  distributors: [Coverage],
  before: Position,
  after: Position,
  limits: Limits,
) {
  require has_same_shelf(before, after)

  claim if status(distributors, before, limits) returns flag and flag != :overstocked {
    status(distributors, after, limits) != :overstocked
  }

  claim if growth(distributors, before, limits) returns verdict and verdict != :stock_piling_up {
    growth(distributors, after, limits) != :stock_piling_up
  }

  if before.estimate is some(was) and after.estimate is some(now) {
    faster_sales_last_no_longer(was, now)
  }
}

proof fn faster_sales_last_no_longer(slow: Estimate, fast: Estimate) {
  require fast.stock == slow.stock, fast.weekly_sales >= slow.weekly_sales
  claim if slow.weekly_sales > 0 { tenths_of_stock(fast) <= tenths_of_stock(slow) }
}
