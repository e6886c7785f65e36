// Sets a market's shipments and arrivals beside its reported sales, a month at a time. Nothing here
// is estimated.
import json { Json }
import time { YearMonth }
import ./history { Entry, Month }

pub data MonthRow {
  month: YearMonth,
  shipped: Int,
  arrived: Int,
  sold: Int?,           // None until every distributor has reported every day.
  reported_sold: Int?,  // What the reports that have come add up to, or none if none has.
  expected_days: Int,   // Both counts of days are summed over the distributors.
  reported_days: Int,
}

pub MonthRow is Json { writes_null = true }

// One distributor's months, for one item or for all.
pub fn entries_of(months: [Month], item: Str?) -> List<(YearMonth, Entry)> {
  months.map(month => {
    (month.month, if item is some(sku) { month.of_item(sku) } else { month.of_all_items() })
  })
}

// `traded` has each month that each distributor traded in.
pub fn compare(traded: [(YearMonth, Entry)]) -> List<MonthRow> {
  var by_month = Map<YearMonth, List<Entry>>()
  for (month, entry) in traded { by_month.get_or_insert(month, []).push(entry) }

  by_month.map((month, entries) => month_row(month, entries)).sorted_by(row => row.month)
}

// `entries` has one for each distributor.
fn month_row(month: YearMonth, entries: [Entry]) -> MonthRow {
  // A month's sales are given just when no day is missing, and are then all that was reported.
  claim (result.sold is not none)
    == entries.all(entry => entry.days.reported == entry.days.expected)
  claim if result.sold is some(sold) { sold == entries.sum(entry => entry.sold) }

  // A month with no report at all doesn't show a zero.
  claim (result.reported_sold is none) == entries.all(entry => entry.days.reported == 0)
  claim if result.reported_sold is some(sold) { sold == entries.sum(entry => entry.sold) }
  claim result.shipped == entries.sum(entry => entry.shipped)
  claim result.arrived == entries.sum(entry => entry.arrived)

  sold = entries.sum(entry => entry.sold)
  MonthRow {
    month,
    shipped: entries.sum(entry => entry.shipped),
    arrived: entries.sum(entry => entry.arrived),
    sold: if entries.any(entry => entry.days.missing() > 0) { none } else { sold },
    reported_sold: if entries.any(entry => entry.days.reported > 0) { sold } else { none },
    expected_days: entries.sum(entry => entry.days.expected),
    reported_days: entries.sum(entry => entry.days.reported),
  }
}
