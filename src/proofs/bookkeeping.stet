// Why adding up some months' reported days counts the days that reports cover in that time.
part of bookkeeping

proof fn both_periods_add_up(months: [Month], reports: [Period], through: YearMonth) {
  claim if counts_reported_days(months, reports, through)
      and through.plus_months(-5) is some(start)
      and through.plus_months(-3) is some(earlier_end)
      and through.plus_months(-2) is some(recent_start) {
    adds_up(months, reports, through, recent_start, through)
      and adds_up(months, reports, through, start, earlier_end)
      and recent_start.first_day().day_number() == earlier_end.last_day().day_number() + 1
  }

  if counts_reported_days(months, reports, through)
      and through.plus_months(-5) is some(start)
      and through.plus_months(-3) is some(earlier_end)
      and through.plus_months(-2) is some(recent_start) {
    months_add_up(months, reports, through, recent_start, through)

    // The earlier period adds up the same way, and ends the day before the recent one begins.
    months_add_up(months, reports, through, start, earlier_end)
    next_month_follows(earlier_end, recent_start)
  }
}

// Whether the reported days of the months from `first` to `last` are the days that reports cover.
spec fn adds_up(
  months: [Month],
  reports: [Period],
  through: YearMonth,
  first: YearMonth,
  last: YearMonth,
) -> Bool {
  from = (months.size - 1 - first.months_until(through)).clamp(0, months.size)
  end = (months.size - last.months_until(through)).clamp(from, months.size)
  months[from..end].sum(month => month.days.reported)
    == periods.days_covered(reports, first.first_day().day_number(), last.last_day().day_number())
}

proof fn months_add_up(
  months: [Month],
  reports: [Period],
  through: YearMonth,
  first: YearMonth,
  last: YearMonth,
) {
  require counts_reported_days(months, reports, through)
  require first.months_until(last) >= 0, last.months_until(through) >= 0
  decreases first.months_until(last)

  claim adds_up(months, reports, through, first, last)

  one_month(months, reports, through, last)
  if first != last and last.plus_months(-1) is some(before) {
    months_add_up(months, reports, through, first, before)
    next_month_follows(before, last)
  }
}

proof fn one_month(months: [Month], reports: [Period], through: YearMonth, month: YearMonth) {
  require counts_reported_days(months, reports, through), month.months_until(through) >= 0

  spec at = months.size - 1 - month.months_until(through)
  claim periods.days_covered_in(reports, month) == if at < 0 { 0 } else { months[at].days.reported }
}

proof fn next_month_follows(month: YearMonth, next: YearMonth) {
  require month.months_until(next) == 1
  claim next.first_day().day_number() == month.last_day().day_number() + 1
}

proof fn owed_days_add_up(months: [Month], trading: Period, through: YearMonth) {
  claim if trades_through(months, trading, through) and through.plus_months(-2) is some(start) {
    months.last_items(3).sum(month => month.days.expected)
      == through.last_day().day_number()
        - max(start.first_day().day_number(), trading.first_day.day_number())
        + 1
  }

  if trades_through(months, trading, through)
      and through.plus_months(-2) is some(start)
      and through.plus_months(-1) is some(middle) {
    next_month_follows(start, middle)
    next_month_follows(middle, through)
    one_month_owed(months, trading, through, start)
    one_month_owed(months, trading, through, middle)
    one_month_owed(months, trading, through, through)
  }
}

proof fn one_month_owed(months: [Month], trading: Period, through: YearMonth, month: YearMonth) {
  require trades_through(months, trading, through), month.months_until(through) >= 0

  spec at = months.size - 1 - month.months_until(through)
  spec first = max(month.first_day().day_number(), trading.first_day.day_number())
  claim max(month.last_day().day_number() - first + 1, 0)
    == if at < 0 { 0 } else { months[at].days.expected }
}
