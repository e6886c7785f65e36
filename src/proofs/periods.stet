// Why adding up each period's days in a month counts each of its days once.
part of periods

spec fn overlap(period: Period, first: Int, last: Int) -> Int {
  max(min(period.last_day.day_number(), last) - max(period.first_day.day_number(), first) + 1, 0)
}

proof fn overlaps_add_up(periods: [Period], first: Int, last: Int) {
  require are_apart(periods)
  decreases last - first + 1
  claim periods.sum(period => overlap(period, first, last)) == days_covered(periods, first, last)

  if first <= last {
    overlaps_add_up(periods, first, last - 1)
    one_more_day(periods, first, last)
    at_most_one_has(periods, last)
  }
}

proof fn one_more_day(periods: [Period], first: Int, last: Int) {
  require first <= last
  claim periods.sum(period => overlap(period, first, last))
    == periods.sum(period => overlap(period, first, last - 1))
      + periods.count(period => period.has(last))
}

proof fn at_most_one_has(periods: [Period], day: Int) {
  require are_apart(periods)
  claim periods.count(period => period.has(day)) <= 1
  claim if periods.last() is some(last) and day > last.last_day.day_number() {
    periods.count(period => period.has(day)) == 0
  }

  if periods.size > 0 { at_most_one_has(periods[..periods.size - 1], day) }
}
