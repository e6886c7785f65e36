// One distributor's shipments, arrivals and sales, converted to single items and calendar months.
import time { Date, YearMonth }
import ./gift_sets { ItemUnits, units_of }
import ./ledgers { Balance, Ledger }
import ./periods { Period }

// The days that a distributor owed reports for, and how many of them it has reported.
pub data Days { expected: Size, reported: Size } where reported <= expected

pub fn Days.missing(self) -> Size { @expected - @reported }

// One month of one item, or of all items. `sold` only covers the days that were reported.
pub data Entry { days: Days, shipped: Size, arrived: Size, sold: Size }

pub data Month {
  month: YearMonth,
  days: Days,
  shipped: ItemUnits = Map(),
  arrived: ItemUnits = Map(),
  sold: ItemUnits = Map(),
}

pub fn Month.of_item(self, item: Str) -> Entry {
  Entry {
    days: @days,
    shipped: units_of(@shipped, item),
    arrived: units_of(@arrived, item),
    sold: units_of(@sold, item),
  }
}

pub fn Month.of_all_items(self) -> Entry {
  Entry {
    days: @days,
    shipped: @shipped.values().sum(),
    arrived: @arrived.values().sum(),
    sold: @sold.values().sum(),
  }
}

spec fn Month.names(self, item: Str) -> Bool {
  @shipped.has(item) or @arrived.has(item) or @sold.has(item)
}

// It runs to the end of the month that was asked about, when the distributor was still trading.
pub data History {
  distributor: Text,
  opening_stock: ItemUnits,
  months: List<Month>,               // Each month that it traded in.
  missing: List<Period>,             // The days that it owes reports for.
  arrived_since_reports: ItemUnits,  // After the last day that's reported. `months` has these too.
  waiting_days: Map<Text, Size>,     // By item, the recent reported days spent waiting for goods.
  next_arrivals: Map<Text, Date>,    // By item, when the first of its units in transit arrive.
  ledger: Ledger,
}

// One item's part of a history.
pub data ItemHistory {
  opening_stock: Size,
  months: List<Entry>,
  left_at_end: Int,  // Its supply less its reported sales, which is negative if it's oversold.
  balances: List<Balance>,  // The same figure after each span, from the first gap on.
  arrived_since_reports: Size,
  waiting_days: Size,
  next_arrival: Date?,
}
  where left_at_end
    == opening_stock + months.sum(month => month.arrived) - months.sum(month => month.sold)

pub fn History.of_item(self, item: Str) -> ItemHistory {
  opening_stock = units_of(@opening_stock, item)
  months = @months.map(month => month.of_item(item))
  left_at_end = opening_stock + months.sum(month => month.arrived) - months.sum(month => month.sold)
  ItemHistory {
    opening_stock,
    months,
    left_at_end,
    balances: @ledger.balances(item, left_at_end),
    arrived_since_reports: units_of(@arrived_since_reports, item),
    waiting_days: @waiting_days.get(item) else 0,
    next_arrival: @next_arrivals.get(item),
  }
}

// The items that its records name, if only on a line of 0 units.
pub fn History.items(self) -> List<Text> {
  claim every item: Text {
    result.has(item) == (@opening_stock.has(item) or @months.any(month => month.names(item)))
  }

  var items = Set.of(@opening_stock.keys())
  for at, month in @months {
    invariant every item: Text {
      items.has(item) == (@opening_stock.has(item) or @months[..at].any(each => each.names(item)))
    }

    items.extend(month.shipped.keys())
    items.extend(month.arrived.keys())
    items.extend(month.sold.keys())
  }

  items.keys()
}

// Whether `months` are the calendar months up to `last`, go back as far as `reports` do, and count
// a day as reported just when one of those has it.
pub spec fn counts_reported_days(months: [Month], reports: [Period], last: YearMonth) -> Bool {
  months.size > 0
    and every at, each in months {
      each.month.months_until(last) == months.size - 1 - at
        and each.days.reported == periods.days_covered_in(reports, each.month)
    }
    and every report in reports {
      report.first_day.day_number() >= months[0].month.first_day().day_number()
    }
}

// Whether `months` are those of `trading`, and each expects a report for its days of that.
pub spec fn counts_owed_days(months: [Month], trading: Period) -> Bool {
  last = trading.last_day.year_month()
  months.size == trading.first_day.year_month().months_until(last) + 1
    and every at, each in months {
      each.month.months_until(last) == months.size - 1 - at
        and each.days.expected == trading.days_in(each.month)
    }
}

// The database's rules keep a distributor's `reports` apart, and within its days. They may run on
// past the last month of `trading`.
pub fn empty_months(trading: Period, reports: [Period]) -> List<Month> {
  require every report in reports {
    report.first_day.day_number() >= trading.first_day.day_number()
  }

  require every at in 1..reports.size {
    reports[at - 1].last_day.day_number() < reports[at].first_day.day_number()
  }

  claim counts_reported_days(result, reports, trading.last_day.year_month())

  // A report is owed for each day that it traded on, from its first month on.
  claim counts_owed_days(result, trading)
  claim result[0].month == trading.first_day.year_month()
  claim every each in result {
    each.days.expected == periods.days_covered_in([trading], each.month)
  }

  trading.months().map(month => Month {
    month,
    days: Days { expected: trading.days_in(month), reported: periods.days_in(reports, month) },
  })
}
