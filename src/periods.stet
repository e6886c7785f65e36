// Runs of whole days, and how they lie across calendar months.
import json { Json }
import sql { Row }
import time { Date, DayNumber, YearMonth }

// It includes both days.
pub data Period is Json, Row { first_day: Date, last_day: Date }
  where first_day.day_number() <= last_day.day_number()

pub fn Period.of(first_day: Date, last_day: Date) -> Period? {
  if first_day.day_number() > last_day.day_number() { return none }
  Period { first_day, last_day }
}

// The `count` calendar months that end with `last`.
pub fn Period.of_months(last: YearMonth, count: Int) -> Period {
  require count >= 1

  first = last.plus_months(1 - count) else panic("months before 2000 are refused")
  Period { first_day: first.first_day(), last_day: last.last_day() }
}

pub fn Period.days(self) -> Int { time.days_between(@first_day, @last_day) + 1 }

// The months that have any of its days, in order.
pub fn Period.months(self) -> List<YearMonth> {
  @first_day.year_month().through(@last_day.year_month())
}

pub fn Period.days_in(self, month: YearMonth) -> Int {
  first = max(@first_day.day_number(), month.first_day().day_number())
  last = min(@last_day.day_number(), month.last_day().day_number())
  max(last - first + 1, 0)
}

// The runs of its days that none of `covered` has. Those are in order and don't overlap, and each
// starts within this period.
pub fn Period.gaps(self, covered: [Period]) -> List<Period> {
  var gaps = List<Period>(), next: Int = @first_day.day_number()
  for period in covered {
    start = period.first_day.day_number()
    if next < start { gaps.push(numbered(next, start - 1)) }
    next = period.last_day.day_number() + 1
  }

  if next <= @last_day.day_number() { gaps.push(numbered(next, @last_day.day_number())) }
  gaps
}

fn numbered(first: DayNumber, last: DayNumber) -> Period {
  Period { first_day: Date.from_day_number(first), last_day: Date.from_day_number(last) }
}
