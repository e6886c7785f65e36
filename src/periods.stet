// Runs of whole days, and how they lie across calendar months.
part proofs/periods

import json { Json }
import sql { Row }
import time { Date, DayNumber, YearMonth }

// It includes both days.
pub data Period is Json, Row { first_day: Date, last_day: Date }
  where first_day.day_number() <= last_day.day_number()

pub fn Period.of(first_day: Date, last_day: Date) -> Period? {
  if first_day.day_number() > last_day.day_number() { return none }
  Period { first_day, last_day }
}

// The `count` calendar months that end with `last`.
pub fn Period.of_months(last: YearMonth, count: Int) -> Period {
  require count >= 1

  first = last.plus_months(1 - count) else panic("months before 2000 are refused")
  Period { first_day: first.first_day(), last_day: last.last_day() }
}

// Whether it has the day with this number.
pub spec fn Period.has(self, day: Int) -> Bool {
  @first_day.day_number() <= day <= @last_day.day_number()
}

// How many of the days from `first` to `last` are in any of `periods`, counted one by one.
pub spec fn days_covered(periods: [Period], first: Int, last: Int) -> Int {
  range_list(first, last + 1).count(day => periods.any(period => period.has(day)))
}

pub spec fn days_covered_in(periods: [Period], month: YearMonth) -> Int {
  days_covered(periods, month.first_day().day_number(), month.last_day().day_number())
}

// Whether each one ends before the next begins.
pub spec fn are_apart(periods: [Period]) -> Bool {
  every at in 1..periods.size {
    periods[at - 1].last_day.day_number() < periods[at].first_day.day_number()
  }
}

pub fn Period.days(self) -> Int { time.days_between(@first_day, @last_day) + 1 }

// The months that have any of its days, in order.
pub fn Period.months(self) -> List<YearMonth> {
  claim result.size == @first_day.year_month().months_until(@last_day.year_month()) + 1
  claim every at, month in result { @first_day.year_month().months_until(month) == at }

  // The prover can't see inside `YearMonth.through`.
  first = @first_day.year_month()
  List.filled_by(first.months_until(@last_day.year_month()) + 1, at => {
    first.plus_months(at) else panic("it's no later than the last day")
  })
}

pub fn Period.days_in(self, month: YearMonth) -> Int {
  claim result == days_covered_in([self], month) by {
    overlaps_add_up([self], month.first_day().day_number(), month.last_day().day_number())
  }

  first = max(@first_day.day_number(), month.first_day().day_number())
  last = min(@last_day.day_number(), month.last_day().day_number())
  max(last - first + 1, 0)
}

// How many of the month's days `periods` have between them.
pub fn days_in(periods: [Period], month: YearMonth) -> Int {
  proved require are_apart(periods)
  claim result == days_covered_in(periods, month) by {
    overlaps_add_up(periods, month.first_day().day_number(), month.last_day().day_number())
  }

  periods.sum(period => period.days_in(month))
}

// The runs of its days that none of `covered` has. Those are in order and don't overlap, and each
// starts within this period.
pub fn Period.runs_outside(self, covered: [Period]) -> List<Period> {
  var runs = List<Period>(), next: Int = @first_day.day_number()
  for period in covered {
    start = period.first_day.day_number()
    if next < start { runs.push(numbered(next, start - 1)) }
    next = period.last_day.day_number() + 1
  }

  if next <= @last_day.day_number() { runs.push(numbered(next, @last_day.day_number())) }
  runs
}

fn numbered(first: DayNumber, last: DayNumber) -> Period {
  Period { first_day: Date.from_day_number(first), last_day: Date.from_day_number(last) }
}
