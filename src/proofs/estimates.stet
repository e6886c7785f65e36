// Why keeping each gap within its limit keeps all of the estimates within the supply.
part of estimates

// What's known of the estimates' total, in ten-thousandths, after `count` spans.
spec fn is_safe_total(units: Int, balances: [Balance], count: Int, left_at_end: Int) -> Bool {
  if units < 0 { return false }
  if has_unrecorded_supply(balances, left_at_end) { return true }
  was_there(units, balances, left_at_end)
    and spares_reports(units, balances, count, left_at_end)
    and (balances.any(each => each.left < 0)
      or units <= amount_scale * (balances.get(count - 1)?.left else 0))
}

proof fn totals_are_safe(
  amounts: [Amount],
  demands: [Amount],
  balances: [Balance],
  count: Int,
  left_at_end: Int,
) {
  require 0 <= count <= amounts.size, are_for_gaps(demands, balances)
  require are_most_allowed(amounts, demands, balances, left_at_end)
  require every at in 1..balances.size {
    balances[at].gap is none or balances[at].left >= balances[at - 1].left
  }

  decreases count
  claim is_safe_total(amounts[..count].sum().units, balances, count, left_at_end)

  if count > 0 {
    totals_are_safe(amounts, demands, balances, count - 1, left_at_end)
  }
}
