// One distributor's shipments and sales, converted to single items and calendar months.
import time { YearMonth }
import ./gift_sets { ItemUnits, units_of }
import ./periods { Period }

// The days that a distributor owed reports for, and how many of them it has reported.
pub data Days { expected: Size, reported: Size } where reported <= expected

pub fn Days.missing(self) -> Size { @expected - @reported }

// One month of one item, or of all items. `sold` only covers the days that were reported.
pub data Entry { days: Days, shipped: Size, sold: Size }

pub data Month { month: YearMonth, days: Days, shipped: ItemUnits, sold: ItemUnits }

pub fn Month.of_item(self, item: Str) -> Entry {
  Entry { days: @days, shipped: units_of(@shipped, item), sold: units_of(@sold, item) }
}

pub fn Month.of_all_items(self) -> Entry {
  Entry { days: @days, shipped: @shipped.values().sum(), sold: @sold.values().sum() }
}

// `months` has each month that it traded in, up to the one that was asked about.
pub data History { distributor: Text, opening_stock: ItemUnits, months: List<Month> }

// `reports` don't overlap, and start no earlier than `trading`. They may run on past its last
// month.
pub fn empty_months(trading: Period, reports: [Period]) -> List<Month> {
  trading.months().map(month => Month {
    month,
    days: Days {
      expected: trading.days_in(month),
      reported: reports.sum(report => report.days_in(month)),
    },
    shipped: ItemUnits(),
    sold: ItemUnits(),
  })
}
