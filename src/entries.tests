// Helpers for writing a distributor's months in tests. Each has 30 days, and its goods arrive
// in the month that they're shipped.
import ./history { Days, Entry }

pub fn partly(reported_days: Size, sold: Size, shipped: Size = 0) -> Entry {
  Entry { days: Days { expected: 30, reported: reported_days }, shipped, arrived: shipped, sold }
}

pub fn full(sold: Size, shipped: Size = 0) -> Entry { partly(30, sold, shipped) }

pub fn silent(shipped: Size = 0) -> Entry { partly(0, 0, shipped) }
