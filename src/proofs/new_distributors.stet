// Proves that measuring a new distributor by the days that it owes does its market no harm. These
// lemmas compare two summaries, so no claim on one call could state them.
part of summaries

// Signing a distributor with no goods or sales, which has reported all of its days, leaves any flag
// on its market or an item as it was.
pub proof fn signing_keeps_the_flag(
  first: [Book],
  new: Book,
  rest: [Book],
  item: Str?,
  limits: Limits,
) {
  require new.items.size == 0,
    new.days.owed.reported == new.days.owed.expected,
    new.days.owed.expected > 0
  require first.size + rest.size < 1 << 48  // A list holds no more.

  claim if summarize(first + rest, item, limits, :days_owed) returns before
      and summarize(first + [new] + rest, item, limits, :days_owed) returns after
      and before.status != :not_enough_reports {
    after.status == before.status
  }

  prove positions_in(new, item).size == 0

  spec old_books = first + rest
  spec all = first + [new] + rest
  prove parts_of(all, item) == parts_of(old_books, item)
  prove if old_books.any(book => book.can_estimate) { all.any(book => book.can_estimate) }
  prove if flags.covers_recent_period(old_books.map(book => book.coverage_by(:days_owed))) {
    flags.covers_recent_period(all.map(book => book.coverage_by(:days_owed)))
  }

  prove if total_position(old_books, item) returns was
      and total_position(all, item) returns now
      and was.estimate is not none {
    now.estimate == was.estimate
  }

  prove if summarize(old_books, item, limits, :days_owed) returns was
      and summarize(all, item, limits, :days_owed) returns now
      and was.status != :not_enough_reports {
    now.status != :not_enough_reports
      and now.stock == was.stock
      and now.weeks_of_stock == was.weeks_of_stock
      and now.in_transit == was.in_transit
      and (now.status == :oversold) == (was.status == :oversold)
  }
}

// A distributor that had begun by the recent period's first day owes all of it.
pub proof fn established_owes_every_day(history: History, trading: Period, through: YearMonth) {
  require bookkeeping.trades_through(history.months, trading, through)

  claim if bookkeeping.book(history, through) returns its
      and trading.first_day.day_number()
        <= bookkeeping.recent_period(through).first_day.day_number() {
    its.days.owed == its.days.recent
  }
}

// And where they all do, the measure changes neither the coverage nor the flag.
pub proof fn measures_agree_on_established(books: [Book], item: Str?, limits: Limits) {
  require every each in books { each.days.owed == each.days.recent }

  claim if summarize(books, item, limits, :days_owed) returns owed
      and summarize(books, item, limits, :whole_period) returns whole {
    owed.coverage_percent == whole.coverage_percent and owed.status == whole.status
  }

  prove books.map(book => book.coverage_by(:days_owed))
    == books.map(book => book.coverage_by(:whole_period))
}
