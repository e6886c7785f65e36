// Helpers for writing a distributor's months in tests. Each has 30 days, and its goods arrive
// in the month that they're shipped.
import ./history { Days, Entry, ItemHistory }
import ./ledgers { Balance, Gap }

pub fn partly(reported_days: Size, sold: Size, shipped: Size = 0) -> Entry {
  Entry { days: Days { expected: 30, reported: reported_days }, shipped, arrived: shipped, sold }
}

pub fn full(sold: Size, shipped: Size = 0) -> Entry { partly(30, sold, shipped) }

pub fn silent(shipped: Size = 0) -> Entry { partly(0, 0, shipped) }

// The history of an item with these months. Each one's goods arrive on its first day, and it has
// one report and then one gap, at most.
pub fn item(opening_stock: Size, months: [Entry], arrived_since_reports: Size = 0) -> ItemHistory {
  var balances = List<Balance>(), left: Int = opening_stock
  for at, month in months {
    left += month.arrived - month.sold
    if month.days.reported > 0 { balances.push(Balance { gap: none, left }) }
    if month.days.missing() > 0 {
      balances.push(Balance { gap: Gap { month: at, days: month.days.missing() }, left })
    }
  }

  ItemHistory {
    opening_stock,
    months,
    left_at_end: left,
    balances,
    arrived_since_reports,
    waiting_days: 0,
    next_arrival: none,
  }
}
