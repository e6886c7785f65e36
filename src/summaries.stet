// The figures that a manager sees for a market, or for one of its distributors or items.
part proofs/summaries

import json { Json }
import time { YearMonth }
import ./flags { Coverage, Growth, Limits, Status, Weeks }
import ./gift_sets { units_of }
import ./history { Days, History, Month, counts_reported_days }
import ./periods { Period }
import ./stock { Estimate, Position }

// ## Books

// One distributor's position in each item that it has been supplied or has sold.
pub data Book {
  distributor: Text,
  has_reports: Bool,
  can_estimate: Bool,  // Whether it has enough of them to know its stock.
  coverage: Coverage,
  missing: List<Period>,
  items: Map<Text, Position>,
}

pub fn recent_period(through: YearMonth) -> Period {
  Period.of_months(through, stock.period_months)
}

// A distributor that has stopped trading has no book, so its leftover stock isn't the market's.
pub fn books(histories: [History], through: YearMonth) -> List<Book> {
  spec trading = histories.filter(history => history.is_trading)
  claim result.size == trading.size
  claim every at, each in result { is_book_of(each, trading[at], through) }

  histories.filter(history => history.is_trading).map(history => book(history, through))
}

spec fn is_book_of(book: Book, history: History, through: YearMonth) -> Bool {
  book.distributor == history.distributor
    and book.has_reports == history.months.any(month => month.days.reported > 0)
    and every reports: [Period] {
      if counts_reported_days(history.months, reports, through) {
        is_coverage_of(book.coverage, reports, through)
      }
    }
}

fn book(history: History, through: YearMonth) -> Book {
  claim is_book_of(result, history, through)

  items = Map.of(history.items(), item => {
    months = history.months.map(month => month.of_item(item))
    shipped_since_reports = units_of(history.shipped_since_reports, item)
    (item, stock.position(units_of(history.opening_stock, item), months, shipped_since_reports))
  })

  Book {
    distributor: history.distributor,
    has_reports: reported_days(history.months) > 0,
    can_estimate: stock.can_estimate(history.months.map(month => month.of_all_items())),
    coverage: coverage(history.months, through),
    missing: history.missing,
    items,
  }
}

// Whether `days` expects every day of the three calendar months that end `months_back` before
// `through` does, and counts one as reported just when one of `reports` has it.
spec fn counts_period(days: Days, reports: [Period], through: YearMonth, months_back: Int) -> Bool {
  first_month = through.plus_months(-months_back - 2) else return false
  last_month = through.plus_months(-months_back) else return false
  (first, last) = (first_month.first_day().day_number(), last_month.last_day().day_number())
  days.expected == last - first + 1 and days.reported == periods.days_covered(reports, first, last)
}

spec fn is_coverage_of(coverage: Coverage, reports: [Period], through: YearMonth) -> Bool {
  counts_period(coverage.recent, reports, through, 0)
    and counts_period(coverage.earlier, reports, through, 3)
}

// `months` ends with `through`.
fn coverage(months: [Month], through: YearMonth) -> Coverage {
  claim every reports: [Period] {
    if counts_reported_days(months, reports, through) { is_coverage_of(result, reports, through) }
  } by {
    both_periods_add_up(months, reports, through)
  }

  recent_days = recent_period(through).days()
  both_days = Period.of_months(through, 2 * stock.period_months).days()
  Coverage {
    recent: Days { expected: recent_days, reported: reported_days(stock.recent(months)) },
    earlier: Days {
      expected: both_days - recent_days,
      reported: reported_days(stock.earlier(months)),
    },
  }
}

fn reported_days(months: [Month]) -> Int { months.sum(month => month.days.reported) }

// ## Summaries

pub type Percent = Decimal(1)
pub type WeeklyUnits = Decimal(2)

// From the earlier period to the recent one. A rise from nothing has no percentage.
pub data Change { earlier: Int, recent: Int, percent: Percent? }
pub Change is Json { writes_null = true }

pub data Trend { shipped: Change, sold: Change }

// A figure is none if the reports don't support it.
pub data Summary {
  status: Status,
  growth: Growth,
  coverage_percent: Percent?,  // Of the recent period, by the distributor that has reported least.
  supplied: Int,
  reported_sold: Int?,
  estimated_sold: Int?,  // On the days that no report covers.
  oversold: Int,
  stock: Int?,
  share_sold_percent: Percent?,
  weekly_sales: WeeklyUnits?,
  weeks_of_stock: Weeks?,
  trend: Trend?,
}

pub Summary is Json { writes_null = true }

// Sums up one item in `books`, or else all of them.
pub fn summarize(books: [Book], item: Str?, limits: Limits) -> Summary {
  claim if result.status != :not_enough_reports or result.growth != :not_enough_reports {
    flags.covers_recent_period(books.map(book => book.coverage))
  }

  distributors = books.map(book => book.coverage)
  position = total_position(books, item)
  has_reports = books.any(book => book.has_reports)
  estimate = position.estimate
  growth = flags.growth(distributors, position, limits)
  Summary {
    status: flags.status(distributors, position, limits),
    growth,
    coverage_percent: distributors.map(each => coverage_percent(each.recent)).min(),
    supplied: position.supplied,
    reported_sold: if has_reports { position.reported_sold } else { none },
    estimated_sold: estimate?.unreported_sold,
    oversold: position.oversold,
    stock: estimate?.stock,
    share_sold_percent: share_sold(position.supplied, estimate?.stock),
    weekly_sales: estimate.map(known => shown_rate(known.weekly_sales)),
    weeks_of_stock: if estimate is some(known) { flags.weeks_of_stock(known) } else { none },
    trend: if growth is :not_enough_reports { none } else { estimate.map(trend) },
  }
}

fn total_position(books: [Book], item: Str?) -> Position {
  total = stock.total(books.flat_map(book => book.positions(item)))

  // Distributors that have had no goods add up to zeros, which take reports to back them too.
  if books.any(book => book.can_estimate) { total } else { Position { ..total, estimate: none } }
}

fn Book.positions(self, item: Str?) -> List<Position> {
  sku = item else return @items.values()
  if @items.get(sku) is some(position) { [position] } else { [] }
}

// It's rounded down, so that too few days never show as the percentage that's needed.
fn coverage_percent(days: Days) -> Percent {
  Percent.from_ratio(100 * days.reported, days.expected, :floor) else panic("a period has days")
}

fn share_sold(supplied: Int, stock: Int?) -> Percent? {
  Percent.from_ratio(100 * (supplied - try stock), supplied, :half_up)
}

fn shown_rate(rate: stock.Rate) -> WeeklyUnits {
  WeeklyUnits.from_decimal(rate, :half_up) else panic("it has fewer places")
}

fn trend(estimate: Estimate) -> Trend {
  Trend {
    shipped: change(estimate.earlier.shipped, estimate.recent.shipped),
    sold: change(estimate.earlier.sold, estimate.recent.sold),
  }
}

fn change(earlier: Int, recent: Int) -> Change {
  Change {
    earlier,
    recent,
    percent: Percent.from_ratio(100 * (recent - earlier), earlier, :half_up),
  }
}
