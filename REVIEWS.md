# Reviews

## 2027-01-07, at 797d95e
There are two bugs, both in the estimate for missing days, and each can give a market the wrong flag.

Each case has a market of its own, with the usual limits, one item, and one distributor that has traded since 1 January with no opening stock or time in transit, unless it says otherwise. Dates are in 2026, and the figures are the market's for December.

### Bug 1: a missing report sells goods that a later report also sold, and the next shipment loses them
**Input.** 2,000 are shipped on 1 January, and 9,850 on 1 April. The reports show 930 in January, 930 in March, and 8,250 from April to December. February's is missing.

**The right answer.** Only 2,000 had arrived by 31 March, and 1,860 of them are reported sold, so February sold at most 140. The stock is at least 1,600, which is 7.6 weeks and `balanced`. The program gives just that once February is reported as 140, and calls March `oversold` if it's reported as 141.

**What it did.** `estimated_sold` 840, `stock` 900, 4.3 weeks, `running_short`. Nothing warns of it: `coverage_percent` is 100.0, and `oversold` is 0. Asked about March, it shows 1,860 reported and 840 estimated, out of 2,000 supplied.

It can take all of the stock. Ship 2,700 on 1 January and 8,000 on 1 July, and report only 2,700 from April to June and 5,520 from July to December. That leaves 2,480, which is `balanced`, but it shows `estimated_sold` 2671, `stock` 0 and `running_short`.

This follows the formula in NOTES.md's details, but it sells the same units twice, against the purpose of rule 9. README.md only lets an estimate use up a later shipment for an oversold item, and this one never is.

### Bug 2: a gap before a launch, or while sold out, sells goods if a later day of its month is missing too
**Input.** 6,000 are shipped on 16 December. The reports show no sales from January to November, and 1,500 from 16 to 30 December. So there are two gaps: 1 to 15 December, and the 31st.

**The right answer.** By rule 9, and NOTES.md's "a gap before a launch, or while an item was sold out, sells nothing", only the 31st can have sold any. At up to 100 a day, the stock is at least 4,400, which is `balanced` and `stock_piling_up`. The program gives both verdicts once either gap is reported: the first as 0, or the 31st as 100.

**What it did.** `estimated_sold` 534, `stock` 3966, 5.7 weeks, `running_short` and `restocking`.

If 6,100 were also shipped on 1 October, and all reported sold in October and November, it estimates 1,600 for that one day with goods. It shows `stock` 2900 and `running_short`, where 4,400 and `balanced` are right.

NOTES.md's formula goes by the month's last missing day, so it disagrees here with the sentence that follows it. The owner has accepted a whole gap's estimate where goods arrive *within* that gap (case 5 of the ticket on goods in transit). Here the first gap ends before they arrive.

### For the owner to decide
These follow the written rules, and most are settled, but each could mislead a manager. "A" has an opening stock of 9,000, and reports 2,730 sold from January to September and 920 from October to December. Alone, it's `overstocked` at 76.4 weeks.

1. **One day at a new distributor can reverse an established market's flag.** Beside A, B begins on 31 December with 500, and sells 150 that day. The market is `running_short` at 5.1 weeks, with 100.0% coverage. NOTES.md's open question only covers a market whose distributors are all new, and its other choice wouldn't stop this. That case is as it says: 3,000 held and one day of no sales is `overstocked`.
2. **A restock that no report has seen is read as unsold, if the item sold earlier in the recent period.** 600 are shipped on 1 October and sold that month, and the other reports show no sales up to 16 December, where they stop. 6,000 arrive on the 17th. It shows `estimated_sold` 0, `overstocked` and `stock_piling_up`. This is the nearest that it comes to reading a missing report as zero sales.
3. **Taking over a stopped distributor's customers shows as real growth.** Two distributors each get and sell 920 from July to September. One stops on 30 September, and the other then gets and sells 1,840. The market is flat, but `growth` is `real`, with sales up 100.0%.
4. **An oversold item can hide its market's overstock.** A also reports 4,600 masks from October to December, whose shipment was never entered. The market becomes `balanced` at 12.7 weeks, though it does show `oversold` 4600.
5. **Records that are a unit out change the flag.** Ship 700 on 1 October and 6,000 on 25 December, and report 700 sold in the week from each, and none on any other day. That's `balanced` at 7.6 weeks, but with 701 shipped it's `overstocked` at 49.8. Or ship 2,700 on 1 January and 8,000 on 1 July, and report only 2,700 up to March and 5,520 from July. The stock is 2,480, but with 2,699 shipped it's 0 and `running_short`, and December's `oversold` is 0.
6. **A launch that arrives on the last reported day raises both alarms.** 6,000 masks that arrive on 31 December, and don't sell that day, take a market from 12.1 weeks to 97.9, `overstocked` and `stock_piling_up`.
7. **A distributor that stopped leaves no trace in the summary.** One held 50,000, never reported, and stopped on 30 December. Its market is `balanced`, with 100.0% coverage and no missing report listed, while December's `sold` in the monthly table is null.

### What else was tried
All of this ran against the server on Postgres, and found nothing more.
- The last ticket's six cases, and a separate model written from README.md and NOTES.md. It matched the flags, stock, estimates, rates and coverage of 9,131 summaries, on 400 drawn markets with gift sets, goods in transit, lost reports, and new and stopped distributors. It shares the formula behind both bugs.
- Odd product codes, bad and repeated JSON fields, bad months and cursors, and deleting records that are in use.
- A stranger, a manager on staff's routes, an ended token, and a reused idempotency key.
- 120 rounds of simultaneous reports, shipments and changes to a distributor's days. Killing the server while it corrected a 5,000-line report left the last version that it had accepted, whole.
- An overview of 100 markets, each with two distributors, 300 products and five years of monthly reports, took 20 seconds. One distributor with 27 years of the largest reports took 16. With 16 overviews of 30 markets running, a write waited 16 seconds, as README.md warns.
