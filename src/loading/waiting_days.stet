// Reads recent arrivals and reports, to find the days that each item spent waiting for goods.
part of loading

// Counts the days for each item in `held`, which comes from `low_items`.
fn Source.waiting_days(self, edit tx: Tx, held: ItemUnits) -> Map<Text, Size> {
  recent = Period.of_months(@last_month(), stock.period_months)
  recent_reports = @reports.filter(report => report.last_day >= recent.first_day)
  if held.is_empty() or recent_reports.is_empty() { return Map() }

  arrivals = @arrivals_by_item(edit tx, held.keys(), recent)
  sales = @sales_by_report(edit tx, held.keys(), recent_reports, recent)
  Map.of(held.keys(), item => {
    // A report's sales only come off once it has ended, even those that fall in earlier months.
    at_start = held[item] + units_of(sales[0].sold_earlier, item)
    (item, waiting.days(at_start, arrivals[item], sales.map(each => each.of_item(item, recent))))
  })
}

// The items that may have run out, and arrived in the recent period or are in transit, with what
// the months before it leave of each. No other can have waited, so only these are read day by day.
fn low_items(opening_stock: ItemUnits, months: [Month], in_transit: [Text]) -> ItemUnits {
  recent = stock.recent(months)
  before = months[..months.size - recent.size]
  var low = ItemUnits()
  for item in Set.of(recent.flat_map(month => month.arrived.keys()) + in_transit) {
    held = units_of(opening_stock, item)
      + before.sum(month => units_of(month.arrived, item) - units_of(month.sold, item))
    if waiting.may_run_out(held, recent.map(month => month.of_item(item))) { low[item] = held }
  }

  low
}

data ArrivesOn is Row { item: Text, arrival: Date, units: Size }

// What arrives on `days`, or is in transit at their end.
fn Source.arrivals_by_item(
  self,
  edit tx: Tx,
  items: [Text],
  days: Period,
) -> Map<Text, List<waiting.Arrival>> {
  var arrivals = Map<Text, List<waiting.Arrival>>()
  for row in tx.all<ArrivesOn>("""
    select item, arrival, sum(units)::bigint as units
    from {shipments.lines_to(@manager, @distributor)} line
    where arrival >= {days.first_day} and shipped_on <= {days.last_day} and item = any({items})
    group by item, arrival
    """) {
    arrival = waiting.Arrival { day: row.arrival.day_number(), units: row.units }
    arrivals.get_or_insert(row.item, []).push(arrival)
  }

  arrivals
}

// A whole report, and the part of its sales that falls before the recent period.
data ReportSales { days: Period, sold: ItemUnits = Map(), sold_earlier: ItemUnits = Map() }

fn ReportSales.of_item(self, item: Str, recent: Period) -> waiting.Report {
  waiting.Report {
    first_day: max(@days.first_day, recent.first_day).day_number(),
    last_day: min(@days.last_day, recent.last_day).day_number(),
    ends_on: @days.last_day.day_number(),
    sold: units_of(@sold, item),
  }
}

data SoldIn is Row { first_day: Date, product: Text, units: Size, earlier: Size? }

// The sales of each product that holds one of `items`, in the reports that touch the recent period.
fn Source.sales_by_report(
  self,
  edit tx: Tx,
  items: [Text],
  reports: [Period],
  recent: Period,
) -> List<ReportSales> {
  codes = products.holding(@manager, edit tx, @distributor, items)
  contents = products.contents_of(@manager, edit tx, @distributor, codes)
  rows = tx.all<SoldIn>("""
    select first_day, product, sum(units)::bigint as units,
      (sum(units) filter (where month < {recent.first_day.year_month()}))::bigint as earlier
    from {access.sales(@manager)}
    where distributor = {@distributor} and first_day between {reports[0].first_day} and {recent.last_day}
      and product = any({codes}) and units > 0
    group by first_day, product
    """)
  var sales = Map.of(reports, days => (days.first_day, ReportSales { days }))
  for row in rows {
    edit report = sales[row.first_day]
    gift_sets.unpack(edit report.sold, contents[row.product], row.units)
    if row.earlier is some(units) {
      gift_sets.unpack(edit report.sold_earlier, contents[row.product], units)
    }
  }

  sales.values()
}
