// Helpers for writing dates in tests.
import time { Date, YearMonth }
import ./periods { Period }

pub fn date(text: Str) -> Date { Date.parse(text) else panic("that's a date") }

pub fn month(text: Str) -> YearMonth { YearMonth.parse(text) else panic("that's a month") }

pub fn period(first_day: Str, last_day: Str) -> Period {
  Period { first_day: date(first_day), last_day: date(last_day) }
}

pub fn days_after(day: Date, days: Int) -> Date {
  day.plus_days(days) else panic("that's in the calendar")
}
