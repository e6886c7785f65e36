// One distributor's shipments and sales, converted to single items and calendar months.
import time { YearMonth }
import ./gift_sets { ItemUnits, units_of }
import ./periods { Period }

// The days that a distributor owed reports for, and how many of them it has reported.
pub data Days { expected: Size, reported: Size } where reported <= expected

pub fn Days.missing(self) -> Size { @expected - @reported }

// One month of one item, or of all items. `sold` only covers the days that were reported.
pub data Entry { days: Days, shipped: Size, sold: Size }

pub data Month { month: YearMonth, days: Days, shipped: ItemUnits, sold: ItemUnits }

pub fn Month.of_item(self, item: Str) -> Entry {
  Entry { days: @days, shipped: units_of(@shipped, item), sold: units_of(@sold, item) }
}

pub fn Month.of_all_items(self) -> Entry {
  Entry { days: @days, shipped: @shipped.values().sum(), sold: @sold.values().sum() }
}

// It runs up to the month that was asked about.
pub data History {
  distributor: Text,
  is_trading: Bool,  // On the last day of that month.
  opening_stock: ItemUnits,
  months: List<Month>,               // Each month that it traded in.
  missing: List<Period>,             // The days that it owes reports for.
  shipped_since_reports: ItemUnits,  // After the last day that's reported. `months` has these too.
}

// The items that it has been supplied or has sold.
pub fn History.items(self) -> List<Text> {
  var items = Set.of(@opening_stock.keys())
  for month in @months {
    items.extend(month.shipped.keys())
    items.extend(month.sold.keys())
  }

  items.keys()
}

// `reports` don't overlap, and start no earlier than `trading`. They may run on past its last
// month.
pub fn empty_months(trading: Period, reports: [Period]) -> List<Month> {
  trading.months().map(month => Month {
    month,
    days: Days {
      expected: trading.days_in(month),
      reported: reports.sum(report => report.days_in(month)),
    },
    shipped: ItemUnits(),
    sold: ItemUnits(),
  })
}
