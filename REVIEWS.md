# Reviews

## 2027-01-07, at 797d95e
There are two bugs, both in the estimate for missing days, and each can give a market the wrong flag.

Each case has a market of its own, with the usual limits, one item, and one distributor that has traded since 1 January with no opening stock or time in transit, unless it says otherwise. Dates are in 2026, and the figures are the market's for December.

### Bug 1: a missing report sells goods that a later report also sold, and the next shipment loses them
**Input.** 2,000 are shipped on 1 January, and 9,850 on 1 April. The reports show 930 in January, 930 in March, and 8,250 from April to December. February's is missing.

**The right answer.** Only 2,000 had arrived by 31 March, and 1,860 of them are reported sold, so February sold at most 140. The stock is at least 1,600, which is 7.6 weeks and `balanced`. The program gives just that once February is reported as 140, and calls March `oversold` if it's reported as 141.

**What it did.** `estimated_sold` 840, `stock` 900, 4.3 weeks, `running_short`. Nothing warns of it: `coverage_percent` is 100.0, and `oversold` is 0. Asked about March, it shows 1,860 reported and 840 estimated, out of 2,000 supplied.

It can take all of the stock. Ship 2,700 on 1 January and 8,000 on 1 July, and report only 2,700 from April to June and 5,520 from July to December. That leaves 2,480, which is `balanced`, but it shows `estimated_sold` 2671, `stock` 0 and `running_short`.

This follows the formula in NOTES.md's details, but it sells the same units twice, against the purpose of rule 9. README.md only lets an estimate use up a later shipment for an oversold item, and this one never is.

### Bug 2: a gap before a launch, or while sold out, sells goods if a later day of its month is missing too
**Input.** 6,000 are shipped on 16 December. The reports show no sales from January to November, and 1,500 from 16 to 30 December. So there are two gaps: 1 to 15 December, and the 31st.

**The right answer.** By rule 9, and NOTES.md's "a gap before a launch, or while an item was sold out, sells nothing", only the 31st can have sold any. At up to 100 a day, the stock is at least 4,400, which is `balanced` and `stock_piling_up`. The program gives both verdicts once either gap is reported: the first as 0, or the 31st as 100.

**What it did.** `estimated_sold` 534, `stock` 3966, 5.7 weeks, `running_short` and `restocking`.

If 6,100 were also shipped on 1 October, and all reported sold in October and November, it estimates 1,600 for that one day with goods. It shows `stock` 2900 and `running_short`, where 4,400 and `balanced` are right.

NOTES.md's formula goes by the month's last missing day, so it disagrees here with the sentence that follows it. The owner has accepted a whole gap's estimate where goods arrive *within* that gap (case 5 of the ticket on goods in transit). Here the first gap ends before they arrive.

### For the owner to decide
These follow the written rules, and most are settled, but each could mislead a manager. "A" has an opening stock of 9,000, and reports 2,730 sold from January to September and 920 from October to December. Alone, it's `overstocked` at 76.4 weeks.

1. **One day at a new distributor can reverse an established market's flag.** Beside A, B begins on 31 December with 500, and sells 150 that day. The market is `running_short` at 5.1 weeks, with 100.0% coverage. NOTES.md's open question only covers a market whose distributors are all new, and its other choice wouldn't stop this. That case is as it says: 3,000 held and one day of no sales is `overstocked`.
2. **A restock that no report has seen is read as unsold, if the item sold earlier in the recent period.** 600 are shipped on 1 October and sold that month, and the other reports show no sales up to 16 December, where they stop. 6,000 arrive on the 17th. It shows `estimated_sold` 0, `overstocked` and `stock_piling_up`. This is the nearest that it comes to reading a missing report as zero sales.
3. **Taking over a stopped distributor's customers shows as real growth.** Two distributors each get and sell 920 from July to September. One stops on 30 September, and the other then gets and sells 1,840. The market is flat, but `growth` is `real`, with sales up 100.0%.
4. **An oversold item can hide its market's overstock.** A also reports 4,600 masks from October to December, whose shipment was never entered. The market becomes `balanced` at 12.7 weeks, though it does show `oversold` 4600.
5. **Records that are a unit out change the flag.** Ship 700 on 1 October and 6,000 on 25 December, and report 700 sold in the week from each, and none on any other day. That's `balanced` at 7.6 weeks, but with 701 shipped it's `overstocked` at 49.8. Or ship 2,700 on 1 January and 8,000 on 1 July, and report only 2,700 up to March and 5,520 from July. The stock is 2,480, but with 2,699 shipped it's 0 and `running_short`, and December's `oversold` is 0.
6. **A launch that arrives on the last reported day raises both alarms.** 6,000 masks that arrive on 31 December, and don't sell that day, take a market from 12.1 weeks to 97.9, `overstocked` and `stock_piling_up`.
7. **A distributor that stopped leaves no trace in the summary.** One held 50,000, never reported, and stopped on 30 December. Its market is `balanced`, with 100.0% coverage and no missing report listed, while December's `sold` in the monthly table is null.

### What else was tried
All of this ran against the server on Postgres, and found nothing more.
- The last ticket's six cases, and a separate model written from README.md and NOTES.md. It matched the flags, stock, estimates, rates and coverage of 9,131 summaries, on 400 drawn markets with gift sets, goods in transit, lost reports, and new and stopped distributors. It shares the formula behind both bugs.
- Odd product codes, bad and repeated JSON fields, bad months and cursors, and deleting records that are in use.
- A stranger, a manager on staff's routes, an ended token, and a reused idempotency key.
- 120 rounds of simultaneous reports, shipments and changes to a distributor's days. Killing the server while it corrected a 5,000-line report left the last version that it had accepted, whole.
- An overview of 100 markets, each with two distributors, 300 products and five years of monthly reports, took 20 seconds. One distributor with 27 years of the largest reports took 16. With 16 overviews of 30 markets running, a write waited 16 seconds, as README.md warns.

## 2027-01-07, second review, at 604c9e8
There are two more bugs. The code hasn't changed since the review above, so its two are still open, and the numbers go on from there. Cases are set up as they are above.

### Bug 3: one missing day sells a unit of every slow item, so stock piling up shows as real growth
**Input.** There are 300 items. Each has an opening stock of 24, and is shipped 6 on 1 July and 8 on 1 October. Twelve monthly reports each show 2 of every item sold, but December's ends on the 30th. So the market sells about 20 a day all year, and one day is missing.

**The right answer.** About 20 are estimated. Arrivals rose by a third while sales were flat, which is `stock_piling_up`, the very thing that SPEC.md asks it to reveal. The program says so if the same totals are entered as one item, or once the 31st is reported with 20 sold.

**What it did.** `estimated_sold` 300, which is 15 days' sales, beside `weekly_sales` of 138.48. It shows sales up 16.7% and `growth` `real`, with 98.9% coverage.

It builds up, and can reverse the flag. Give each item an opening stock of 38 and no shipments, and end all twelve reports a day early. As one item, that's `estimated_sold` 247, `stock` 3953, 27.9 weeks and `overstocked`. As 300, it's `estimated_sold` 3600, `stock` 600, 4.2 weeks and `running_short`.

NOTES.md's details do say that each item's estimate is "rounded up", but that isn't among what the owner settled. It counts because no owner would want the verdict reversed by rounding, and a range of slow-selling shades is ordinary in cosmetics.

### Bug 4: a large market has no summary, and takes the overview down with it
**Input.** One market has 7 distributors that have traded since 1 January 2022, each with 5,000 single-item products. Every month to December 2026, each is shipped 55 of every item, and reports 50 of each sold. Every write is accepted. 24 distributors with 1,500 products each fail in the same way.

**The right answer.** The market's figures, as it gives in 8 seconds with 6 such distributors, or in 10 with 23 of the smaller ones. That's a large market, but it's within every limit in NOTES.md, and README.md gives none on a market's size. At the least, the other markets should still be in the overview.

**What it did.** `GET /markets/:code/sell-through` and `GET /sell-through` both get 507: "this needs more than a request's memory limit of 1073741824 bytes: ask for less at a time". There's no less to ask for. With `?limit=1`, the overview fails on that market's page and gives no `next`, so paging never reaches the markets after it, though their own routes work. The reply doesn't say which market is at fault. A market grows into this with time: the 24 distributors still get figures for December 2025.

### For the owner to decide
These follow the written rules, and the first three follow from tickets, but each could mislead a manager. "A" is as above.

8. **One unit in transit can turn an overstocked market `running_short`.** A also gets 1,400 masks on 1 October, and reports them all sold from the 1st to the 7th, and none in its report for the rest. The market is `overstocked` at 30.3 weeks. Ship one mask on 31 December, to arrive in June, and it's `running_short` at 3.6, with the same 5,350 serums. That one week's masks now count as 1,400 a week, against the serums' stock.
9. **Days before a launch slow its estimate, though not its weekly sales.** 5,500 arrive on 16 December. The reports show no sales before then, and 700 from the 16th to the 22nd, where they stop. It shows 700.00 a week, but estimates 287 for the last nine days, so it's `balanced` and `stock_piling_up`. With 900 reported for those days, it's `running_short` and `restocking`.
10. **A launch that sells out within a missing report is read as unsold.** 700 arrive on 1 October, the report for the 1st to the 7th is missing, and all the others show no sales. It's 0.0% sold, with `estimated_sold` 0, `overstocked` and `stock_piling_up`. With that week reported as 700, it's `running_short` and `real`. The estimate is 0 because the nearest months sold nothing, so later reports of no sales don't mend it.
11. **Small lines are all rounded into the same months.** 300 items have an opening stock of 10 each, and sell 3 each in both half-yearly reports. The monthly table shows 300 in six months and 0 in the other six, and the trend has sales down 50.0%, with 52.6 weeks of stock. As one item, they're down 0.4%, with 35.1. No unit is lost.
12. **An item shows `reported_sold` 0 when its only distributor has never reported,** if another in the market has. Beside A, B holds 500 masks and sends nothing. The masks' summary and their monthly table show 0 for that figure, and not null, though the status is `not_enough_reports`.

### What else was tried
All of this ran against the built server on Postgres, and found nothing more.
- An upgrade from the build before goods in transit (ea08783), with 60 drawn markets stored by that build. Every figure that it gave was unchanged, for four different months.
- Two copies of the server on one database, with one's connections cut every fraction of a second, during about 8,000 reads, corrections and moves of a shipment between distributors. No accepted report was lost, and no read saw half a change or a shipment twice. A token that one copy ended was refused by the other.
- A database outage. Requests got 503, and worked again afterwards. `/healthz` said `ok` throughout.
- Paging through products one at a time, with 35 awkward codes, and through shipments that share a day. Null lists, fractions, times given as dates, and a report with 5,000 unknown codes were all refused. A query parameter that it doesn't know is ignored, so `?mnth=2026-11` gives December's figures, labelled as December's.
- 45,000 shipments and ten years of daily reports at one distributor, and five years of weekly reports on 300 products with every seventh day missing. Figures took under half a second, as did changing that distributor's days.
