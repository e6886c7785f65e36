# Distributor sell-through report

An HTTP service for an exporter, with its data in Postgres. It converts distributors' sales reports, with their own periods, product codes and gift sets, to single items and calendar months. It compares those with shipments, and shows each market's share sold, its weeks of stock, what's still in transit, and whether its growth is really stock piling up. NOTES.md has the rules in detail.

## Running it
It needs Postgres 14 or later.

    stet build
    export ADMIN_TOKEN=$(openssl rand -hex 16)
    kit/bin/with-database tmp/main &

That serves http://127.0.0.1:8080 on a development database. For production, build with `stet release`, and set `DATABASE_URL`, `ADMIN_TOKEN`, and `HOST`, `PORT` and `HOSTS` (the names that it answers to) as needed.

Once it prints `ready`:

    api() { curl -sS -X "$1" "127.0.0.1:8080$2" -H "Authorization: Bearer $ADMIN_TOKEN" ${3:+--json "$3"}; }
    api PUT /items/SERUM '{"name": "Snail serum"}'
    api PUT /items/MASK '{"name": "Sheet mask"}'
    api PUT /markets/VN '{"name": "Vietnam"}'
    api PUT /distributors/hanoi '{"name": "Hanoi Beauty", "market": "VN", "first_day": "2026-07-01"}'
    api PUT /distributors/hanoi/products/GIFT-1 '{"contents": [{"item": "SERUM", "quantity": 1}, {"item": "MASK", "quantity": 5}]}'
    api PUT /shipments/INV-1 '{"distributor": "hanoi", "shipped_on": "2026-07-01", "lines": [{"item": "SERUM", "units": 1000}, {"item": "MASK", "units": 5000}]}'
    api PUT /shipments/INV-2 '{"distributor": "hanoi", "shipped_on": "2026-10-05", "lines": [{"item": "SERUM", "units": 3000}, {"item": "MASK", "units": 15000}]}'
    api PUT /distributors/hanoi/reports/2026-07-01 '{"last_day": "2026-09-30", "lines": [{"product": "GIFT-1", "units": 800}]}'
    api PUT /distributors/hanoi/reports/2026-10-01 '{"last_day": "2026-12-24", "lines": [{"product": "GIFT-1", "units": 765}]}'
    api GET '/sell-through?month=2026-12'

Shipments tripled while sales barely moved, and December's last week isn't reported yet. So Vietnam's summary is:

    {"status": "overstocked", "growth": "stock_piling_up", "coverage_percent": 92.3,
     "supplied": 24000, "reported_sold": 9390, "estimated_sold": 378, "oversold": 0, "stock": 14232,
     "share_sold_percent": 40.7, "weekly_sales": 378.00, "weeks_of_stock": 37.7,
     "in_transit": 0, "next_arrival": null, "weeks_with_transit": 37.7,
     "trend": {"shipped": {"earlier": 6000, "recent": 18000, "percent": 200.0},
               "arrived": {"earlier": 6000, "recent": 18000, "percent": 200.0},
               "sold": {"earlier": 4800, "recent": 4968, "percent": 3.5}}}

## The figures
| Route | Shows |
|-|-|
| `GET /sell-through` | Each market's summary |
| `GET /markets/:code/sell-through` | The summary for the market, each item and each distributor, and the days whose reports are missing |
| `GET /markets/:code/months` | Shipped, arrived and sold in each month, for all items or one `?item=`. `sold` is null until every day is reported |

Each runs to the end of `?month=`, or else of last month. The *recent period* is the last three months of that. A figure is null if the reports don't support it.

An item counts at a distributor once a unit of it has been supplied or reported sold there by the end of that month, or is in transit to it. A market only lists the items that count at a distributor in its summary. So lines of 0 units change nothing, though they're accepted, and read back as they were sent.

| In a summary | Meaning |
|-|-|
| `status` | `overstocked`, `running_short`, `balanced`, `inactive` (no stock or sales), `awaiting_goods` (the same, with units in transit), `oversold` (more reported sold than supplied, so check the records) or `not_enough_reports` |
| `growth` | What a rise in arrivals is: `real`, `restocking` or `stock_piling_up`. Otherwise `no_growth` or `not_enough_reports` |
| `coverage_percent` | The lowest share that any distributor has reported of the recent days that it owes, rounded down to a tenth. Until one has reported 80% of the whole recent period, it's no more than the highest share of that. In a distributor's own summary, it's the share of the whole recent period. A flag needs 80 |
| `supplied` | Opening stock, and the shipments that have arrived |
| `reported_sold`, `estimated_sold` | Sales on the days that reports cover, and an estimate for the rest, which stops at the goods that were there to sell, and that no later report sold |
| `oversold` | Reported sales of items beyond their supply |
| `stock`, `share_sold_percent` | What's left after both kinds of sales, and the share of the supply that has gone |
| `weekly_sales`, `weeks_of_stock` | The recent rate of sale, leaving out days spent waiting for goods, and how long the stock would last. The weeks are null if nothing is selling |
| `in_transit`, `next_arrival` | The units in transit, which is never null, and the earliest arrival day of any of them, which is null if there are none |
| `weeks_with_transit` | How long the stock and the units in transit would last together. It's null when `weeks_of_stock` is, and no flag follows it |
| `trend` | `shipped`, `arrived` and `sold` in the recent period, beside the three months before it, estimates included |

### Rounding
An item's estimates are kept to four decimal places. Each summary adds up those fractions, and only rounds its own totals: `estimated_sold` up, `stock` down, and the trend's `sold` to the nearest unit, with halves going up. The share sold, the weeks, the flag and the growth follow from those whole figures. So **items' rounded figures needn't add up to their market's,** and nor need distributors'.

### New distributors
A distributor *owes* the days of the recent period from its first day on. A market's summary and its items' measure it against those, so one that has reported every day doesn't hold back their `status`. But they have no flag unless some distributor that's still trading has reported 80% of the whole period. A distributor's own summary is measured against the whole period. `growth` and `trend` always need 80% of the whole period, and of the whole one before, from every distributor.

This has a limit: **beside an established distributor, a new one has no minimum number of days.** So its first stock and first few days of sales count in its market's flag at once, and in that of an item which only it carries.

### Goods in transit
A shipment's *arrival day* is its `arrives_on`, or else `shipped_on` plus its distributor's `transit_days`. So changing `transit_days` moves every arrival there that has no day of its own, past ones too. Goods are on the shelf for the whole of their arrival day. They're *in transit* if they were shipped by the end of the month asked about, and arrive after it.

`shipped` goes by shipping days, and the supply and all that follows from it by arrival days. An item that's only in transit is listed, with no stock, and never makes a stock unknown, however few reports its distributor has sent.

This has limits: **nobody confirms an arrival, so goods count from their arrival day until it's corrected.** Sales that are reported before their goods arrive show as `oversold`, and the cure is to give the shipment its real day.

### Days spent waiting for goods
An item's weekly sales at a distributor leave out each reported day of the recent period on which all of these hold:
- Its supply up to and including that day, with opening stock, exactly equals its sales in the reports that ended before that day. Before a launch, both are 0. Estimates play no part.
- At least one unit arrives after that day, and was shipped by the end of the month asked about. It may still be in transit.
- That day's report has no sales of it, alone or in a gift set, or else the next such arrival falls within that report's days.

Its recent sales are divided by the reported days that remain. If fewer than seven remain, they're divided by seven, or by all the recent reported days if those are fewer. Waiting days still count in coverage, estimates and the monthly table.

This has limits: **an item that sold out and hasn't been shipped again keeps all of its days, and so does one whose records are a unit out,** or that's only estimated to have sold out. A report doesn't say on which day an item sold out, so the days that follow in that report count. And its sales are still spread over all of its days, so one that crosses either end of the recent period can make a launch look slower or faster than it is.

### Launches, and sold-out items that are shipped again
Take the last day that a distributor's reports cover, up to the end of the month asked about. An item's stock there is unknown if all of these hold:
- At least one unit arrived after that day, by the month's end.
- Its supply up to that day, with opening stock, is no more than its reported and estimated sales together, taking its estimate at that distributor, rounded up.
- It has no reported sales there in the recent period.

The item's, the distributor's and the market's summaries then have `not_enough_reports` as their `status` and `growth`. Their `estimated_sold`, `stock`, `share_sold_percent`, `weekly_sales`, `weeks_of_stock` and `trend` are null.

This has a limit: **one reported day on or after the arrival is enough to give figures.** So a launch that arrived on the last reported day, and sold nothing that day, is 0% sold and can be `overstocked`.

### Two more limits
- **A gap in the reports is estimated in full if the item is oversold at its end, or at the end of the month asked about,** since the records can't say when the shelf was empty. Nor does a later report limit it, if that leaves the item oversold. So an estimate can use up a later shipment, even if the item was only a unit over. The cure is to correct its supply, or to send the missing report.
- **A distributor that has stopped doesn't hold back its market's flag,** however few of its reports came, since none of its figures are in the summary.

## The records
A `PUT` adds a record or replaces all of it, so it's safe to repeat, and is how to correct one. A refusal lists its bad fields under `problems`, such as each unknown code in a report.

| `PUT` | Body |
|-|-|
| `/items/:sku` | `name` |
| `/markets/:code` | `name`, and optionally `short_below_weeks` (6) and `overstocked_above_weeks` (26) |
| `/distributors/:code` | `name`, `market`, `first_day`, and `last_day` once it has stopped. It owes reports for all of those days. Optionally `transit_days` (0), from 0 to 180 |
| `/distributors/:code/products/:code` | `contents`, each with an `item` and a `quantity`. A single item is a list of one |
| `/distributors/:code/opening-stock` | `lines`, each with an `item` and `units`, held on its first day |
| `/distributors/:code/reports/:first_day` | `last_day`, and `lines`, each with a `product` and `units`. It may be a week, a month or any other run of days that no other report covers |
| `/shipments/:reference` | `distributor`, `shipped_on`, and `lines`, each with an `item` and `units`. Optionally `arrives_on`, which is no earlier than `shipped_on` and may be in the future |

Each but opening stock can be removed by `DELETE`, unless it's in use, and listed by a `GET` without the path's last part. Opening stock, a report and a shipment can be read at their own paths. The list of shipments gives each one's arrival day as `arrival`, and a write that would put one after its distributor's last day gets a 409. Lists and `/sell-through` take `?limit=` and `?after=`, which is the last page's `next`.

Every route but `/healthz` needs a bearer token, and all managers share all of the data. Staff, such as the admin, list accounts by `GET /accounts`, and add one by `POST /accounts` with a `name` and a `role` (`manager` or `staff`). `POST /accounts/:id/token` gives it a token, and ends its last one. That's refused for the admin, whose only token is `ADMIN_TOKEN`.

## How sure it is
### Proved
Each rule is proved for one step of the calculation, from the figures that it's handed. Loading those figures, and most of the passing between steps, is only tested, as listed below. The proofs don't rule out a panic, such as an overflow, which ends its request with a 500. Only two steps are proved not to panic: an item's weekly rate, for any sales that fit the limits on reports, and the weeks of stock, for up to 90 trillion units. A stock, an estimate or a period's sales overflows past 900 trillion.

Reports and months:
- Spreading a report's line across months keeps its total, and no month gets less than zero.
- Unpacking a gift set adds exactly its contents, and changes no other item.
- A day counts as reported just when one of its distributor's reports covers it: in each month, in the recent period, and in the period before.
- A distributor that's still trading owes just the days of the recent period from its first day on. If it had begun by that period's first day, it owes them all.
- A month's `shipped`, `arrived` and sales are the sums over its distributors. `sold` is given just when no day is missing, and a month with no report doesn't show a zero.

An item's goods at a distributor:
- Every unit that's supplied, in transit or reported sold is counted. The item counts there just when it has at least one.
- Its supply and its units in transit add up to its opening stock and all that was shipped.
- Its stock is its supply less its reported and estimated sales, stopping at zero. It's never more than its supply.
- If it's only in transit, its stock, estimate and weekly rate are 0, whatever reports are missing.
- Any other item's stock is unknown just when over half of all days are missing, or all of the recent ones are, or it meets the three conditions under "Launches, and sold-out items that are shipped again".
- Stock with no recent sales is only shown if some of it, after the estimate, was there on the last reported day.

Its weekly rate and trend:
- Missing days don't count in the rate. Nor do days spent waiting for goods, except to make up seven reported days. More days of waiting never lower the rate.
- Every recent reported day before a launch counts as waiting, unless a report that ended before the launch has sales. No day does if nothing arrived recently or is in transit, or if it held more before its recent reports than they sold. Which other days count is only tested.
- Its trend has the shipments, arrivals and sales of the last three months, and of the three before them. If no day before those six months is missing, it has all of the estimate too.

Its estimate for each *gap*, which is a run of missing days within a month:
- It's 0 if no day is missing, and it's never negative.
- Before any limit, it's the gap's days at its month's daily rate, rounded down to four decimal places. Which months that rate comes from is only tested.
- It's then as much of that as the limits in NOTES.md allow, from what's left at the end of the gap, of each later report and of the month asked about.
- Unless the item has been oversold, its reported and estimated sales together never pass what had arrived, at the end of any gap or report. Working out what's left on those days is only tested.
- The estimates come to more than 0 if the item sold in every month that has a report, and the limits leave some gap anything to sell. That leaves out any item with a reported month of no sales, such as one before its launch.

A summary's figures:
- Supply, units in transit, sales, oversold units, stock, weekly sales and both periods of the trend are the sums over its items and distributors. Estimates, stock and the trend's sales are only rounded after that, so rounding adds less than one unit to an estimate. The share sold and both kinds of weeks follow from those, and `next_arrival` is the earliest of theirs.
- Stock, estimated sales and weekly sales are null just when an item's stock is unknown, or no distributor has enough reports to know its own. The share sold and the weeks are then null too. `reported_sold` is null just when none of its distributors has reported a day.
- `coverage_percent` is the lowest share that a distributor has reported of the recent days that it's measured against, rounded down to a tenth. If none has reported 80% of the whole period, it's the lower of that and the highest share of the whole.

Its flag and growth:
- It's flagged just when its stock is known and `coverage_percent` is at least 80.
- It's never flagged unless a distributor that's still trading has reported 80% of the whole recent period.
- The flag is `oversold` just when its total reported sales pass its total supply, so a market with an oversold item may have another flag.
- Any other flag follows the `stock` and `weeks_of_stock` that are shown, and the market's limits. With no stock or recent sales, it's `awaiting_goods` if units are in transit, and otherwise `inactive`.
- Signing a distributor that has reported all of its days, and has no sales or goods, even in transit, never takes away or changes the flag of its market or an item.
- Where every distributor had begun by the recent period's first day, `coverage_percent` and `status` are what measuring against the whole period gives.
- Growth is judged, and a trend shown, just when it's flagged and every distributor has reported 80% of the whole period before. The verdict follows from the trend and the status that are shown, by the rule in NOTES.md.
- Growth isn't called real unless sales rose, or piling up unless more arrived than was sold. That only counts the distributors still trading, so sales that one takes over from another that stopped are a rise.
- With the same supply, stock, arrivals and sales, and weekly sales that are no lower, nothing becomes `overstocked` or `stock_piling_up`, however much is shipped or in transit. That a new shipment in transit leaves those figures that way is only tested.

### Checked as it runs
- By the database, on every write: no day is in two of a distributor's reports, and no shipment, arrival or report falls outside its distributor's days, and nothing arrives before it's shipped.
- By the server, for each request for figures, since the proofs rest on it: the reports that it loaded are in order, don't overlap, and start no earlier than their distributor. For each estimate, the gaps' days add up to the missing ones, and no sale is reported in a gap.

### Only tested
No proof sees the SQL or the JSON. A day-by-day model (src/model.tests) has to match every figure in the three routes' replies, on drawn markets, gift sets, times in transit, lost reports and corrections. That and the example tests cover:
- Saving and loading rows, which includes finding a market's distributors, which of them still trade, each one's gift sets, each shipment's arrival day, each item's next arrival, what arrived after its last report, its gaps and what's left at the end of each gap and report, and which items may have run out, with their arrivals and recent reports.
- Which month gets which units, grouping the monthly table, the list of missing reports, and a trend's percentages.
- Which months give a gap its daily rate, and putting each gap's estimate in its month.
- Passing each item's months, gaps and days of waiting to its calculation, and its stock, estimate, oversold units, rate, trend and next arrival on to the summary.
- That adding a shipment that's still in transit changes no stock or estimate, and that shipments stored before there were arrival days arrive on the day that they were shipped.
- Giving each summary the right distributors, item, limits and way of measuring, and putting it in the reply.
- Repeated and simultaneous requests, the limits on a request, who may call each route, and that an ended token stops working.

## Size and speed
Figures are worked out afresh on each request, one distributor at a time. With five years of weekly reports on 300 products from two distributors, a market takes about half a second. Items that may have run out, and arrived lately or are in transit, are read day by day, which takes about two seconds for 5,000 of them with daily reports. Each such request holds one of the 16 database connections (`SQL_POOL`) until it ends, so writes wait while that many are running. A large write that keeps conflicting with others gets a 503, and is safe to send again.

**The largest market tried has 14 distributors, each with 5,000 products and five years of monthly shipments and reports.** Its summary takes about 27 seconds. An overview takes as long as all of its page's markets do, and a request gets 2 minutes, so ask for fewer by `?limit=` if several are that large. One distributor's history still has to fit in a request's 1 GiB, and the longest tried has 15 years of daily reports on 5,000 items. The reports after a distributor's first gap are read a second time, so an old gap can make it take two to four times as long.

That market takes about 15 minutes to send, so the gate leaves it out. To try it, after `stet build`:

    DATA=$(mktemp -d) PORT=8080 PROGRAM=tmp/main kit/bin/with-database slow/large_markets.py
