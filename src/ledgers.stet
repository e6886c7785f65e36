// Follows what's left of each item from a distributor's first gap on, which limits what its gaps
// can have sold.
import time { Date }
import ./periods { Period }

// A run of missing days within one month, which is given by its index in the history's months.
pub data Gap { month: Size, days: Size } where days >= 1

// A gap, or else one report's days. It lasts until the next span begins, or the history ends.
pub data Span { first_day: Date, gap: Gap? }

// An item's supply up to a span's last day, less its reported sales until then.
pub data Balance { gap: Gap?, left: Int }

// A distributor's spans, in order, and each item's arrivals less its reported sales in them.
pub type Ledger { pub readonly spans: List<Span>, changes: Map<Text, List<Changes>> }

// They're kept as they were recorded. A list of every span for every item would take far more
// memory where items come and go over the years.
data Changes { first_span: Size, units: List<Int> }

// An empty ledger, with the spans of `trading` from the first day that no report covers.
pub fn Ledger.new(trading: Period, reports: [Period]) -> Ledger {
  Ledger { spans: spans(trading, reports), changes: Map() }
}

fn spans(trading: Period, reports: [Period]) -> List<Span> {
  missing = trading.runs_outside(reports)
  start = missing.first()?.first_day else return []
  gaps = missing.flat_map(run => run.months().map(month => Span {
    first_day: max(run.first_day, month.first_day()),
    gap: Gap {
      month: trading.first_day.year_month().months_until(month),
      days: run.days_in(month),
    },
  }))

  later = reports.filter(report => report.first_day > start)
  reported = later.map(report => Span { first_day: report.first_day, gap: none })
  (gaps + reported).sorted_by(span => span.first_day)
}

// Records how an item's balance changed in each of some spans, from the one at `first_span` on.
pub fn Ledger.record(edit self, item: Str, first_span: Size, take units: List<Int>) {
  @changes.get_or_insert(item, []).push(Changes { first_span, units })
}

// An item's balance at the end of each span that can limit an estimate. They're worked back from
// what's left at the history's end, so the first span's change isn't needed.
pub fn Ledger.balances(self, item: Str, left_at_end: Int) -> List<Balance> {
  recorded = @changes.get(item) else {
    // Every report leaves just what the end does, so it sets no limit, and only the gaps matter.
    return @spans.filter_map(span => Balance { gap: try span.gap, left: left_at_end })
  }

  var by_span = List.filled(@spans.size, 0)
  for changes in recorded {
    for at, units in changes.units { by_span[changes.first_span + at] = units }
  }

  var balances = List<Balance>(), left = left_at_end - by_span.sum()
  for at, span in @spans {
    left += by_span[at]
    balances.push(Balance { gap: span.gap, left })
  }

  balances
}
