// Why keeping each gap within its limit keeps all of the estimates within the supply.
part of estimates

// What's known of the estimates' total, in ten-thousandths, after `count` spans.
spec fn is_safe_total(units: Int, balances: [Balance], count: Int, left_at_end: Int) -> Bool {
  if units < 0 { return false }
  if has_unrecorded_supply(balances, left_at_end) { return true }
  was_there(units, balances, left_at_end)
    and spares_reports(units, balances, count, left_at_end)
    and (balances.any(each => each.left < 0)
      or units <= 10_000 * (balances.get(count - 1)?.left else 0))
}

proof fn totals_are_safe(
  amounts: [Amount],
  demands: [Amount],
  balances: [Balance],
  count: Int,
  left_at_end: Int,
) {
  require 0 <= count <= amounts.size, are_for_gaps(demands, balances)
  require are_most_allowed(amounts, demands, balances, left_at_end)
  require every at in 1..balances.size {
    balances[at].gap is none or balances[at].left >= balances[at - 1].left
  }

  decreases count
  claim is_safe_total(amounts[..count].sum().units, balances, count, left_at_end)

  if count > 0 {
    totals_are_safe(amounts, demands, balances, count - 1, left_at_end)
    spec earlier = amounts[..count - 1].sum().units
    prove amounts[..count].sum().units == earlier + amounts[count - 1].units
    prove is_most_allowed(
      amounts[count - 1],
      demands[count - 1],
      earlier,
      balances,
      count - 1,
      left_at_end,
    )
  }
}

proof fn stopping_at_limit(
  amount: Amount,
  wanted: Amount,
  earlier: Int,
  limit: Int?,
  balances: [Balance],
  at: Int,
  left_at_end: Int,
) {
  require 0 <= at < balances.size, wanted >= 0, is_limit(limit, balances, at, left_at_end)
  require amount.units
    == if limit is some(most) {
      min(wanted.units, max(10_000 * most - earlier, 0))
    } else {
      wanted.units
    }

  claim is_most_allowed(amount, wanted, earlier, balances, at, left_at_end)
}
