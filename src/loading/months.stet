// Reads a distributor's shipments, arrivals and sales, by item and calendar month.
part of loading

fn Source.months(self, edit tx: Tx) -> List<Month> {
  claim if succeeds {
    history.counts_reported_days(result, @reports, @trading.last_day.year_month())
  }

  claim if succeeds { history.counts_owed_days(result, @trading) }

  var months = history.empty_months(@trading, @reports)
  @add_shipments(edit tx, edit months)
  @add_sales(edit tx, edit months)
  months
}

// The database's rules keep shipments, arrivals and reports within their distributor's months.
fn month_index(month: YearMonth, months: [Month]) -> Int { months[0].month.months_until(month) }

spec fn keeps_days(months: [Month], before: [Month]) -> Bool {
  months.size == before.size and every at, each in months {
    each.month == before[at].month and each.days == before[at].days
  }
}

data Shipped is Row { shipped_in: YearMonth, arrives_in: YearMonth, item: Text, units: Int }

fn Source.add_shipments(self, edit tx: Tx, edit months: List<Month>) {
  claim keeps_days(months, old months)

  // Naming a month is slow, so it's done for each total, and not for each line.
  rows = tx.all<Shipped>("""
    select to_char(shipped_in, 'YYYY-MM') as shipped_in, to_char(arrives_in, 'YYYY-MM') as arrives_in,
      item, sum(units)::bigint as units
    from (
      select *, date_trunc('month', shipped_on::timestamp) as shipped_in,
        date_trunc('month', arrival::timestamp) as arrives_in
      from {shipments.lines_to(@manager, @distributor)} line
    ) dated
    where shipped_on <= {@trading.last_day}
    group by dated.shipped_in, dated.arrives_in, item
    """)
  last_month = @last_month()
  for row in rows {
    months[month_index(row.shipped_in, months)].shipped.get_or_insert(row.item, 0) += row.units
    if row.arrives_in > last_month { continue }

    months[month_index(row.arrives_in, months)].arrived.get_or_insert(row.item, 0) += row.units
  }
}

data Sold is Row { month: YearMonth, product: Text, units: Size }

// Gift sets were spread before they're unpacked here, so a set's items all fall in the same month.
fn Source.add_sales(self, edit tx: Tx, edit months: List<Month>) {
  claim keeps_days(months, old months)

  rows = tx.all<Sold>("""
    select month, product, sum(units)::bigint as units
    from {access.sales(@manager)}
    where distributor = {@distributor} and month <= {@last_month()} group by month, product
    """)
  codes = Set.of(rows.map(row => row.product)).keys()
  contents = products.contents_of(@manager, edit tx, @distributor, codes)
  for row in rows {
    edit month = months[month_index(row.month, months)]
    gift_sets.unpack(edit month.sold, contents[row.product], row.units)
  }
}
