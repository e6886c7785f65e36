// Reads the arrivals and sales since a distributor's first gap, which give each item's balances.
part of loading

// Years of daily reports have too many lines to read in one statement.
const spans_at_once = 100

// An item's or a product's units, and beside each, the index of the span that it falls in.
data SpanUnits is Row { code: Text, spans: List<Size>, units: List<Int> }

fn SpanUnits.add_to(self, edit by_span: List<Int>, times: Int) {
  for at, span in @spans { by_span[span] += times * @units[at] }
}

fn Source.ledger(self, edit tx: Tx) -> Ledger {
  var ledger = Ledger(@trading, @reports)
  for first in 1..ledger.spans.size by spans_at_once {
    starts = ledger.spans[first..].first_items(spans_at_once).map(span => span.first_day)
    next = ledger.spans.get(first + starts.size)?.first_day
    days = Period { first_day: starts[0], last_day: next?.plus_days(-1) else @trading.last_day }
    for item, units in @changes_by_span(edit tx, days, starts) { ledger.record(item, first, units) }
  }

  ledger
}

// By item, the arrivals less the sales in each span of `days`. `starts` has their first days.
fn Source.changes_by_span(self, edit tx: Tx, days: Period, starts: [Date]) -> Map<Text, List<Int>> {
  var changes = Map<Text, List<Int>>()
  nothing = List.filled(starts.size, 0)
  for row in @arrivals_by_span(edit tx, days, starts) {
    row.add_to(edit changes.get_or_insert(row.code, nothing), times: 1)
  }

  sales = @sales_by_span(edit tx, days, starts)
  contents = products.contents_of(@manager, edit tx, @distributor, sales.map(row => row.code))
  for row in sales {
    for content in contents[row.code] {
      row.add_to(edit changes.get_or_insert(content.item, nothing), times: -content.quantity)
    }
  }

  changes
}

fn Source.arrivals_by_span(self, edit tx: Tx, days: Period, starts: [Date]) -> List<SpanUnits> {
  tx.all<SpanUnits>("""
    select item as code, array_agg(span) as spans, array_agg(units) as units
    from (
      select item, width_bucket(arrival, {starts}::date[]) - 1 as span, sum(units)::bigint as units
      from {shipments.lines_to(@manager, @distributor)} line
      where arrival between {days.first_day} and {days.last_day}
      group by item, span
    ) totals
    group by item
    """)
}

// The sales of the reports that begin on `days`, without any that were spread to a later month.
fn Source.sales_by_span(self, edit tx: Tx, days: Period, starts: [Date]) -> List<SpanUnits> {
  tx.all<SpanUnits>("""
    select product as code, array_agg(width_bucket(first_day, {starts}::date[]) - 1) as spans, array_agg(units) as units
    from {access.sales(@manager)}
    where distributor = {@distributor} and first_day between {days.first_day} and {days.last_day}
      and month <= {days.last_day.year_month()} and units > 0
    group by product
    """)
}
