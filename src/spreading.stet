// Spreads what was sold in a period across the calendar months that it touches.
import decimal
import time { YearMonth }
import ./periods { Period }

pub data MonthShare { month: YearMonth, units: Int }

// Each month gets whole units in proportion to its days. The units that rounding leaves go to the
// months that it took the most from, or to the earlier of two that tie.
pub fn spread(units: Size, period: Period) -> List<MonthShare> {
  // No unit is gained or lost, and no month gets more by another's going below zero.
  claim result.sum(share => share.units) == units
  claim every share in result { share.units >= 0 }
  claim result.map(share => share.month) == period.months()

  months = period.months()
  days = months.map(month => period.days_in(month))
  shares = decimal.split_by_weights(units, days) else panic("a period has a day in some month")
  List.filled_by(months.size, at => MonthShare { month: months[at], units: shares[at] })
}
