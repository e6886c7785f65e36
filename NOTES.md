# Notes

## Open questions
None.

## Rules that must always hold
1. **Spreading a report across months never gains or loses a unit.**
2. **A gift set counts as exactly its contents.**
3. **A missing report is never read as zero sales.** A report that really shows no sales still counts as zero.
4. **No market is flagged on too few reports.** Each distributor that still trades there has to have reported 80% of the recent days that it owes, and at least one of them 80% of the whole recent period. Exactly 80% is enough. They aren't pooled, so small distributors can't stand in for a large, silent one.
5. **Signing an idle distributor never takes away or changes a flag.** That's its market's flag, and a distributor that has no goods or sales yet, and has reported all of its days.
6. **A launch is never shown as unsold, or flagged, before a report has seen it.** That goes for any item that was out of stock, by its reported and estimated sales together, and has no recent sales, until a report covers a day since more of it arrived.
7. **Missing days never sell goods that the records show weren't there.** Unless an item has been oversold, its reported and estimated sales together never pass what had arrived, at the end of any gap or report.
8. **Rounding adds less than one unit to a summary's estimate,** however many items and gaps it has.
9. **Days spent waiting for goods never make an item look slow,** within the limits that README.md gives. No other reported day is left out of its weekly rate, even if it had no sales.
10. **A line of 0 units never changes a figure, a flag or which items are listed.**
11. **Every unit shipped is either supplied or in transit,** at the end of each month from then on, and never both or neither.
12. **Goods in transit never add to stock or estimated sales, or raise an alarm.** So adding such a shipment never turns anything `overstocked` or `stock_piling_up`.
13. **No sale or shipment is counted twice,** however often it's sent.
14. **One distributor's or market's records never count in another's figures.**
15. **A long history never leaves a market, or the overview, with no answer,** within the limits that README.md gives.
16. **Nobody sees or changes the figures without a current token,** even by a request that was still arriving when its token ended. Every token belongs to an account, and the admin's only one is `ADMIN_TOKEN`.

## Other rules
### Settled by the owner
- **Overstocked and running short.** A market is overstocked above 26 weeks of stock, and short below 6. Each market can set its own limits.
- **Stock when a report is missing.** Supply less reported sales would read the gap as zero sales. So the gap is estimated from the nearest reports, and shown apart from what was reported. The stock is unknown if there are too few reports to estimate from, or if rule 6 applies.
- **Growth that's really stock piling up.** That's when arrivals are up 10% or more on the three months before, sales rose by less than half as many units, and more arrived than was sold. If the market is still short, that's restocking.
- **A new distributor's own summary is measured against the whole recent period,** so it has no flag of its own until it has reported 80% of that. Only its market's summary and the items' go by the days that it owes.
- **A new distributor holds back its market's growth and trend** until it has reported 80% of the whole recent period, and of the whole one before. The market's other distributors still get their own.
- **There are no returns or write-offs.** Negative units are refused, so expired or returned goods count as stock until the shipment is corrected.
- **A distributor can't reuse a code for a different gift set.** Changing a code's contents corrects every past report that has it, so a new set needs a new code.
- **Goods count as stock from their arrival day,** for the whole of that day. It's the shipment's `arrives_on`, or else `shipped_on` plus its distributor's `transit_days`. Until then they're in transit, which shows beside the stock, but flags follow the stock alone.
- **An empty shelf with goods on the way is waiting,** even if they arrive after the month asked about, so long as they were shipped by its end.
- **An item that's only in transit is listed, but never makes a stock unknown,** however few reports its distributor has sent.
- **A report's sales are spread over all of its days,** even those before its goods arrived. README.md gives the limit that follows from that.

### Details
- A month's share of a report goes by its days. Leftover units go to the month that rounding took most from, or to the earlier of two that tie.
- Gift sets are spread across months before they're unpacked, so a set's items fall in one month.
- A report is complete for its days: a product that it leaves out sold nothing, and `"lines": []` says that nothing was sold at all.
- A *gap* is a run of missing days, split at each month's end. Each is estimated for each item, at the daily rate of the nearest months whose reports cover at least as many days as its month misses in all, rounded down to four decimal places. An item that sold nothing in those months gets an estimate of 0, unless it was out of stock and more has arrived since the last report, as README.md describes.
- Gaps are taken in order. Each one's estimate stops at the least that's left on any of these days, less the earlier estimates, and is never below 0: its own last day, the last day of each later report that ends by the end of the month asked about, and that month's end. What's left is the supply until then, less the reported sales. So a gap before a launch, or while an item was sold out, sells nothing.
- A later report that leaves less than 0 sets no such limit. There's none at all if less than 0 is left on the gap's last day, or at the end of the month asked about, since some supply is then unrecorded.
- A report that runs past the month asked about only counts up to that month's end, in those limits and in rule 7.
- A distributor's stock is unknown if over half of all its days are missing, or all of the recent ones are. If any goods have been supplied or reported sold there, its market's stock is then unknown too, and there's no flag. A market's stock is also unknown if every one of its distributors' stocks is.
- Goods in transit don't make a stock known, either. A distributor with too few reports still shows no stock of its own, even if all of its goods are in transit.
- Weekly sales are the rate over the recent period's reported days, less those spent waiting for goods. They're worked out for each item at each distributor, and then added up.
- In deciding whether a day was spent waiting, its report counts as a whole, with any days and sales that fall outside the recent period.
- Each item's stock at each distributor stops at zero, so one that's oversold doesn't hide another's stock.
- A report is spread by its days, whatever was in stock. So one that spans a launch can put sales in the month before the goods arrive, and the item is `oversold` at that month's end.
- Growth that would be `stock_piling_up` is `restocking` if the status is `oversold`.
- Flags compare the weeks of stock as shown, to a tenth, and a figure that's exactly at a limit is `balanced`. Stock with no recent sales is `overstocked`.
- A flag is any `status` but `not_enough_reports`. So signing a distributor with no goods can give one to a market that had none, if it's the first there to have reported 80% of the whole recent period.
- An item's flag needs the same reports as its market's, even from distributors that don't carry it.
- A shipment may be dated in the future. It's neither supplied nor in transit in the months before it's shipped.
- Shipments, their arrivals and reports have to fall between their distributor's first and last days.
- A distributor that stopped before the month's end is left out of the summary, along with its leftover stock. It stays in the monthly table.
- Moving a distributor to another market moves its whole history.
- "Today" is in UTC. A report can't end after today, and figures are only given for months that have ended.
- Codes are compared exactly, so `a1` and `A1` differ. The exporter's own are up to 64 letters, digits, dots, hyphens or underscores, and don't start with a dot. A distributor's are any text of up to 100 characters that a path can hold, so with no control character, and no `.` or `..` alone or between slashes.
- Limits: a body of 1 MiB, 10 million units on a line, 1,000 items in a product, and years from 2000 to 2199. A report has up to 366 days, 5,000 lines and 100 million units.
