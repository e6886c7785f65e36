# Notes

## Open questions
None.

## Rules that must always hold
README.md explains the words used here. The top of src/main.stet lists these rules by the same numbers, with what keeps each one.

1. **Spreading a report across months never gains or loses a unit.**
2. **A gift set counts as exactly its contents.**
3. **A missing report is never read as zero sales.** A report that really shows no sales still counts as zero.
4. **No market is flagged on too few reports.** Each distributor that still trades there has to have reported 80% of the recent days that it owes, and at least one of them 80% of the whole recent period. Exactly 80% is enough. They aren't pooled, so small distributors can't stand in for a large, silent one.
5. **Signing an idle distributor never takes away or changes a flag.** An idle one has no goods or sales yet, and has reported all of its days.
6. **A launch is never shown as unsold, or flagged, before a report has seen it.** That goes for any item that was out of stock, by its reported and estimated sales together, and has no recent sales, until a report covers a day since more of it arrived.
7. **Missing days never sell goods that the records show weren't there.** Unless an item has been oversold, its reported and estimated sales together never pass what had arrived, at the end of any gap or report.
8. **Rounding adds less than one unit to a summary's estimate,** however many items and gaps it has.
9. **Days spent waiting for goods never make an item look slow,** within the limits that README.md gives. No other reported day is left out of its weekly rate, even if it had no sales.
10. **A line of 0 units never changes a figure, a flag or which items are listed.**
11. **Every unit shipped is either supplied or in transit,** at the end of each month from then on, and never both or neither.
12. **Goods in transit never add to stock or estimated sales, or raise an alarm.** So adding such a shipment never turns anything `overstocked` or `stock_piling_up`.
13. **No sale or shipment is counted twice,** however often it's sent.
14. **One distributor's or market's records never count in another's figures.**
15. **A long history never leaves a market, or the overview, with no answer,** within the limits that README.md gives.
16. **Nobody sees or changes the figures without a current token,** even by a request that was still arriving when its token ended. Every token belongs to an account, and the admin's only one is `ADMIN_TOKEN`.

## Other rules
### Spreading a report
- A month's share of a report goes by its days. Leftover units go to the month that rounding took most from, or to the earlier of two that tie.
- Gift sets are spread across months before they're unpacked, so a set's items fall in one month.

### Estimating a gap
- Each gap is estimated for each item, at the daily rate of the nearest months whose reports cover at least as many days as its month misses in all. That's rounded down to four decimal places.
- Gaps are taken in order. Each one's estimate stops at the least that's left on any of these days, less the earlier estimates, and is never below 0: its own last day, the last day of each later report that ends by the end of the month asked about, and that month's end. What's left is the supply until then, less the reported sales. So a gap before a launch, or while an item was sold out, sells nothing.
- A later report that leaves less than 0 sets no such limit. There's none at all if less than 0 is left on the gap's last day, or at the end of the month asked about, since some supply is then unrecorded.
- A report that runs past the month asked about only counts up to that month's end, in those limits and in rule 7.

### Stock, rates and flags
- Goods in transit don't make a stock known. A distributor with too few reports shows no stock of its own, even if all of its goods are in transit.
- In deciding whether a day was spent waiting, its report counts as a whole, with any days and sales that fall outside the recent period.
- Signing a distributor with no goods can give a flag to a market that had none, if it's the first there to have reported 80% of the whole recent period.

### Records
- A shipment may be dated in the future. It's neither supplied nor in transit in the months before it's shipped.
- Moving a distributor to another market moves its whole history.
- "Today" is in UTC. That decides which months have ended, and a report can't end after today.
- Codes are compared exactly, so `a1` and `A1` differ. The exporter's own are up to 64 letters, digits, dots, hyphens or underscores, and don't start with a dot. A distributor's are any text of up to 100 characters that a path can hold, so with no control character, and no `.` or `..` alone or between slashes.
