// Reduces one distributor's history to its book, which has all that a summary needs from it.
part proofs/bookkeeping

import time { YearMonth }
import ./flags { Coverage }
import ./gift_sets { units_of }
import ./history { Days, History, Month, counts_owed_days, counts_reported_days }
import ./periods { Period }
import ./stock { Position }

// One distributor's position in each item that it has been supplied, has sold or has in transit.
pub data Book {
  distributor: Text,
  has_reports: Bool,
  can_estimate: Bool,  // Whether it has enough of them to know its stock.
  days: ReportedDays,
  missing: List<Period>,
  items: Map<Text, Position>,
}

// How much it has reported of each run of days that a summary may ask about.
pub data ReportedDays {
  owed: Days,     // The recent period, from the distributor's first day on.
  recent: Days,   // The whole recent period.
  earlier: Days,  // The whole period before that.
}

pub spec fn positions_in(book: Book, item: Str?) -> [Position] {
  sku = item else return book.items.values()
  if book.items.get(sku) is some(position) { [position] } else { [] }
}

// Its positions in one item, or in all of them if `item` is none.
pub fn Book.positions(self, item: Str?) -> List<Position> {
  claim result == positions_in(self, item)

  sku = item else return @items.values()
  if @items.get(sku) is some(position) { [position] } else { [] }
}

// Which days of the recent period a distributor's reports are measured against.
pub type Measure =
  | days_owed     // For a market and its items, where a new distributor has missed nothing.
  | whole_period  // For a distributor by itself, since a few days of sales say little.

pub fn Book.coverage_by(self, measure: Measure) -> Coverage {
  measured = match measure {
    :days_owed => @days.owed
    :whole_period => @days.recent
  }

  Coverage { measured, recent: @days.recent, earlier: @days.earlier }
}

pub fn recent_period(through: YearMonth) -> Period {
  Period.of_months(through, stock.period_months)
}

spec fn has_enough_reports(months: [Month]) -> Bool {
  2 * months.sum(month => month.days.reported) >= months.sum(month => month.days.expected)
    and months.last_items(3).any(month => month.days.reported > 0)
}

spec fn supply_of(history: History, item: Str) -> Int {
  units_of(history.opening_stock, item) + history.months.sum(month => units_of(month.arrived, item))
}

spec fn transit_of(history: History, item: Str) -> Int {
  history.months.sum(month => units_of(month.shipped, item))
    - history.months.sum(month => units_of(month.arrived, item))
}

spec fn sales_of(history: History, item: Str) -> Int {
  history.months.sum(month => units_of(month.sold, item))
}

// Whether `positions` has an item just if a unit of it was supplied, is in transit or was
// reported sold, and has all of those units.
spec fn accounts_for(positions: Map<Text, Position>, history: History, item: Str) -> Bool {
  positions.has(item)
      == (supply_of(history, item) > 0
        or transit_of(history, item) > 0
        or sales_of(history, item) > 0)
    and (positions.get(item)?.supplied else 0) == supply_of(history, item)
    and (positions.get(item)?.in_transit else 0) == transit_of(history, item)
    and (positions.get(item)?.reported_sold else 0) == sales_of(history, item)
}

spec fn is_book_of(book: Book, history: History, through: YearMonth) -> Bool {
  book.distributor == history.distributor
    and book.has_reports == history.months.any(month => month.days.reported > 0)
    and book.can_estimate == has_enough_reports(history.months)
    and every item: Text { accounts_for(book.items, history, item) }
    and every reports: [Period] {
      if counts_reported_days(history.months, reports, through) {
        counts_both_periods(book.days, reports, through)
      }
    }
    and book.days.owed.reported == book.days.recent.reported
    and every trading: Period {
      if trades_through(history.months, trading, through) {
        starts_with_trading(book.days.owed, trading, through)
      }
    }
}

pub fn book(history: History, through: YearMonth) -> Book {
  claim is_book_of(result, history, through)

  Book {
    distributor: history.distributor,
    has_reports: reported_days(history.months) > 0,
    can_estimate: can_estimate(history.months),
    days: days_by_period(history.months, through),
    missing: history.missing,
    items: positions_of(history),
  }
}

fn positions_of(history: History) -> Map<Text, Position> {
  claim every item: Text { accounts_for(result, history, item) }

  items = history.items()
  var positions = Map<Text, Position>()
  for at, item in items {
    invariant every each: Text {
      if items[..at].has(each) {
        accounts_for(positions, history, each)
      } else {
        not positions.has(each)
      }
    }

    position = position_of(history, item)
    if position.supplied > 0 or position.in_transit > 0 or position.reported_sold > 0 {
      positions[item] = position
    }
  }

  positions
}

fn position_of(history: History, item: Str) -> Position {
  claim result.supplied == supply_of(history, item)
    and result.in_transit == transit_of(history, item)
    and result.reported_sold == sales_of(history, item)
  claim result.supplied >= 0 and result.reported_sold >= 0

  stock.position(history.of_item(item))
}

fn can_estimate(months: [Month]) -> Bool {
  claim result == has_enough_reports(months)

  stock.can_estimate(months.map(month => month.of_all_items()))
}

// Whether `days` expects every day of the three calendar months that end `months_back` before
// `through` does, and counts one as reported just when one of `reports` has it.
spec fn counts_period(days: Days, reports: [Period], through: YearMonth, months_back: Int) -> Bool {
  first_month = through.plus_months(-months_back - 2) else return false
  last_month = through.plus_months(-months_back) else return false
  (first, last) = (first_month.first_day().day_number(), last_month.last_day().day_number())
  days.expected == last - first + 1 and days.reported == periods.days_covered(reports, first, last)
}

spec fn counts_both_periods(days: ReportedDays, reports: [Period], through: YearMonth) -> Bool {
  counts_period(days.recent, reports, through, 0)
    and counts_period(days.earlier, reports, through, 3)
}

// `months` ends with `through`.
fn days_by_period(months: [Month], through: YearMonth) -> ReportedDays {
  claim result.owed.reported == result.recent.reported
  claim every reports: [Period] {
    if counts_reported_days(months, reports, through) {
      counts_both_periods(result, reports, through)
    }
  } by {
    both_periods_add_up(months, reports, through)
  }

  recent_days = recent_period(through).days()
  both_days = Period.of_months(through, 2 * stock.period_months).days()
  ReportedDays {
    owed: owed_days(months),
    recent: Days { expected: recent_days, reported: reported_days(stock.recent(months)) },
    earlier: Days {
      expected: both_days - recent_days,
      reported: reported_days(stock.earlier(months)),
    },
  }
}

// Whether `months` are those of a distributor that was `trading` up to the end of `through`.
pub spec fn trades_through(months: [Month], trading: Period, through: YearMonth) -> Bool {
  counts_owed_days(months, trading) and trading.last_day == through.last_day()
}

// Whether `days` expects just the days of the recent period from the first of `trading` on.
spec fn starts_with_trading(days: Days, trading: Period, through: YearMonth) -> Bool {
  first_month = through.plus_months(-2) else return false
  first = max(first_month.first_day().day_number(), trading.first_day.day_number())
  days.expected == through.last_day().day_number() - first + 1
}

fn owed_days(months: [Month]) -> Days {
  claim every trading: Period, through: YearMonth {
    if trades_through(months, trading, through) and through.plus_months(-2) is not none {
      starts_with_trading(result, trading, through)
    }
  } by {
    owed_days_add_up(months, trading, through)
  }

  recent = stock.recent(months)
  Days { expected: recent.sum(month => month.days.expected), reported: reported_days(recent) }
}

fn reported_days(months: [Month]) -> Int { months.sum(month => month.days.reported) }
