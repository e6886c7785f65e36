import ./dates { date, days_after, period }

type Days = Int where 0 <= it <= 20

test "the days that nothing covers come in whole runs" (steps: List<(Days, Days)>) {
  whole = period("2024-01-15", "2024-03-10")
  var covered = List<Period>(), next = date("2024-01-15")
  for (skipped, extra_days) in steps {
    first_day = days_after(next, skipped)
    if first_day > whole.last_day { break }
    covered.push(Period { first_day, last_day: days_after(first_day, extra_days) })
    next = days_after(first_day, extra_days + 1)
  }

  runs = whole.runs_outside(covered)
  expect days_of(runs) == days_of([whole]).filter(day => not days_of(covered).has(day))
  for at in 1..runs.size {
    expect days_after(runs[at - 1].last_day, 1) < runs[at].first_day
  }
}

fn days_of(periods: [Period]) -> List<Date> {
  periods.flat_map(each => each.first_day.through(each.last_day))
}
