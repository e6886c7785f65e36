# Distributor sell-through report

A cosmetics exporter knows what it ships, but only its overseas distributors know what shoppers buy. Their reports are hard to compare with the shipments, since some are weekly and some monthly, they use their own product codes, and they sell items in gift sets.

This HTTP service converts those reports to single items and calendar months, and sets them beside the shipments. It tells an export manager how much of each market's goods has sold, how many weeks the rest will last, and whether a rise in shipments is real growth or just stock piling up. It keeps its data in Postgres.

Before you act on a figure, read [Limits](#limits), which says where one can mislead. [How sure it is](#how-sure-it-is) says what is proved and what is only tested.

## Trying it
You need Stet, Postgres 14 or later, and curl 7.82 or later. These commands serve http://127.0.0.1:8080 on a development database:

    stet build
    export ADMIN_TOKEN=$(openssl rand -hex 16)
    kit/bin/with-database tmp/main &

Wait until it prints `ready`. The next commands add two items, and a distributor in Vietnam that sells them as a gift set. They record two shipments and two sales reports, and then ask for the figures at the end of December.

    api() { curl -sS -X "$1" "127.0.0.1:8080$2" -H "Authorization: Bearer $ADMIN_TOKEN" ${3:+--json "$3"}; }
    api PUT /items/SERUM '{"name": "Snail serum"}'
    api PUT /items/MASK '{"name": "Sheet mask"}'
    api PUT /markets/VN '{"name": "Vietnam"}'
    api PUT /distributors/hanoi '{"name": "Hanoi Beauty", "market": "VN", "first_day": "2026-07-01"}'
    api PUT /distributors/hanoi/products/GIFT-1 '{"contents": [{"item": "SERUM", "quantity": 1}, {"item": "MASK", "quantity": 5}]}'
    api PUT /shipments/INV-1 '{"distributor": "hanoi", "shipped_on": "2026-07-01", "lines": [{"item": "SERUM", "units": 1000}, {"item": "MASK", "units": 5000}]}'
    api PUT /shipments/INV-2 '{"distributor": "hanoi", "shipped_on": "2026-10-05", "lines": [{"item": "SERUM", "units": 3000}, {"item": "MASK", "units": 15000}]}'
    api PUT /distributors/hanoi/reports/2026-07-01 '{"last_day": "2026-09-30", "lines": [{"product": "GIFT-1", "units": 800}]}'
    api PUT /distributors/hanoi/reports/2026-10-01 '{"last_day": "2026-12-24", "lines": [{"product": "GIFT-1", "units": 765}]}'
    api GET '/sell-through?month=2026-12'

Shipments tripled while sales barely moved, so stock is piling up. December's last week isn't reported yet, so its sales are estimated. The reply has this `summary` for Vietnam:

    {"status": "overstocked", "growth": "stock_piling_up", "coverage_percent": 92.3,
     "supplied": 24000, "reported_sold": 9390, "estimated_sold": 378, "oversold": 0, "stock": 14232,
     "share_sold_percent": 40.7, "weekly_sales": 378.00, "weeks_of_stock": 37.7,
     "in_transit": 0, "next_arrival": null, "weeks_with_transit": 37.7,
     "trend": {"shipped": {"earlier": 6000, "recent": 18000, "percent": 200.0},
               "arrived": {"earlier": 6000, "recent": 18000, "percent": 200.0},
               "sold": {"earlier": 4800, "recent": 4968, "percent": 3.5}}}

For production, build with `stet release`. Set `DATABASE_URL` and `ADMIN_TOKEN`, and if you need them, `HOST`, `PORT` and `HOSTS`, which lists the names that the server answers to.

## The words used here
- An **item** is one of the exporter's own goods, named by its SKU. Every figure counts single items.
- A **market** is a place where they're sold, such as a country, and each **distributor** sells in one market.
- A **product** is what a distributor sells under a code of its own. It holds one item, or several if it's a gift set.
- A **report** gives all of a distributor's sales for a run of days. A product that it leaves out sold nothing, so a report with no lines says that nothing was sold.
- A distributor **owes** a report for every day from its first to its last. An owed day that no report covers is **missing**, and a **gap** is a run of missing days within one month.
- A shipment is **in transit** from the day that it's shipped until its **arrival day**.
- An item's **supply** is its **opening stock**, which the distributor held on its first day, and all that has arrived since. An item is **oversold** if more of it is reported sold than was supplied.
- A **launch** is the first arrival of an item at a distributor that had none.
- Figures run to the end of **the month asked about**. The **recent period** is the three calendar months that end with it, and the **earlier period** is the three before those.
- A **summary** has the figures for a market, or for one of its items or distributors. Its **flag** is its verdict on the stock, such as `overstocked`.

## Entering the records
A `PUT` adds a record or replaces all of it, so it's safe to repeat, and is how to correct one. A refusal lists its bad fields under `problems`, such as each unknown code in a report. Defaults are in parentheses below.

| `PUT` | Body |
|-|-|
| `/items/:sku` | `name` |
| `/markets/:code` | `name`, and optionally `short_below_weeks` (6) and `overstocked_above_weeks` (26) |
| `/distributors/:code` | `name`, `market`, `first_day`, and `last_day` once it has stopped. Optionally `transit_days` (0), from 0 to 180 |
| `/distributors/:code/products/:code` | `contents`, each with an `item` and a `quantity`. A single item is a list of one |
| `/distributors/:code/opening-stock` | `lines`, each with an `item` and `units`, held on its first day |
| `/distributors/:code/reports/:first_day` | `last_day`, and `lines`, each with a `product` and `units`. It may be a week, a month or any other run of days that no other report covers |
| `/shipments/:reference` | `distributor`, `shipped_on`, and `lines`, each with an `item` and `units`. Optionally `arrives_on`, which is no earlier than `shipped_on` and may be in the future |

Shipments, their arrivals and reports have to fall between their distributor's first and last days, and a write that would break that gets a 409.

Every record but opening stock can be removed by `DELETE`, unless it's in use, and listed by a `GET` without the path's last part. Opening stock, a report and a shipment can also be read at their own paths. `GET /shipments` gives each shipment's arrival day as `arrival`, and `GET /shipments?distributor=hanoi` lists just that distributor's. Lists come in pages, so they take `?limit=`, and `?after=` with the last page's `next`.

### Accounts
Every route but `/healthz` needs a bearer token, and all managers share all of the data. Staff, such as the admin, list accounts by `GET /accounts`, and add one by `POST /accounts` with a `name` and a `role` (`manager` or `staff`). `POST /accounts/:id/token` gives it a token, and ends its last one. That's refused for the admin, whose only token is `ADMIN_TOKEN`.

## Reading the figures
| Route | Shows |
|-|-|
| `GET /sell-through` | The overview, which has each market's summary. It comes in pages, as a list does |
| `GET /markets/:code/sell-through` | The summary for the market, each item and each distributor, and the days whose reports are missing |
| `GET /markets/:code/months` | The monthly table of what was shipped, arrived and sold, for all items or one `?item=`. `sold` is null until every day is reported |

Each takes `?month=`, which has to have ended, and is last month if you leave it out. A figure is null if the reports don't support it.

A summary leaves out any distributor that stopped before the end of that month, along with its leftover stock, though the monthly table keeps it. A market lists an item once a unit of it has been supplied to a distributor that still trades, reported sold there, or is in transit to it. So lines of 0 units change nothing, though they're accepted, and read back as they were sent.

| In a summary | Meaning |
|-|-|
| `status` | The [flag](#flags), or `not_enough_reports` if there's none |
| `growth` | The verdict on [growth](#growth), or `not_enough_reports` if there's none |
| `coverage_percent` | How much of the recent period is [reported](#enough-reports). A flag needs 80 |
| `supplied` | Opening stock, and the shipments that have arrived |
| `reported_sold` | Sales on the days that reports cover |
| `estimated_sold` | An [estimate](#missing-reports) of the sales on missing days |
| `oversold` | Reported sales of items beyond their supply |
| `stock` | What's left after both kinds of sales. Each item's stock at each distributor stops at zero |
| `share_sold_percent` | The share of the supply that has gone |
| `weekly_sales` | The rate of sale on the recent period's reported days, apart from those spent [waiting for goods](#days-spent-waiting-for-goods). It's worked out for each item at each distributor, and then added up |
| `weeks_of_stock` | How long the stock would last at that rate, or null if nothing is selling |
| `in_transit` | The units [in transit](#goods-in-transit), which is never null |
| `next_arrival` | The earliest arrival day of those units, or null if there are none |
| `weeks_with_transit` | How long the stock and the units in transit would last together. It's null when `weeks_of_stock` is |
| `trend` | What was `shipped`, `arrived` and `sold` in the earlier and the recent period, estimates included |

### Flags
| `status` | Meaning |
|-|-|
| `oversold` | The total reported sales pass the total supply, so check the records. This comes before the other flags |
| `overstocked` | The stock would last more than 26 weeks, or there's stock and no recent sales |
| `running_short` | It would last less than 6 weeks |
| `balanced` | It would last from 6 to 26 weeks |
| `inactive` | There's no stock, there are no recent sales, and nothing is in transit |
| `awaiting_goods` | There's no stock and there are no recent sales, but units are in transit |

Each market can set its own numbers in place of 6 and 26. They're compared with `weeks_of_stock` as it's shown, to a tenth.

### Growth
Growth compares the recent period with the earlier one, by the figures in `trend`. The first row that fits applies.

| `growth` | Meaning |
|-|-|
| `no_growth` | Arrivals didn't rise, or rose by less than 10% |
| `real` | Sales rose by at least half as many units as arrivals did |
| `restocking` | The goods are needed, since no more arrived than was sold, or the flag is `running_short` or `oversold` |
| `stock_piling_up` | Arrivals rose, sales didn't keep up, and more arrived than was sold |

### Enough reports
A market or an item has a flag only if its stock is known, every distributor in the market has reported 80% of the recent days that it owes, and at least one has reported 80% of the whole recent period. An item's flag needs those reports even from distributors that don't carry it. A new distributor that has reported every day doesn't hold back its market's flag.

Their `coverage_percent` is the lowest share that any distributor has reported of the recent days that it owes, rounded down to a tenth. Until one has reported 80% of the whole period, it's no more than the highest share of that. A distributor's own summary is always measured against the whole period, since a few days of sales say little.

`growth` and `trend` also need 80% of the whole of both periods from every distributor in the summary. So a new distributor holds back its market's, though the other distributors still get their own.

### Missing reports
A missing report doesn't count as zero sales. Each gap is estimated at the daily rate of the nearest reported months. The estimate stops at the goods that were there to sell, and that no later report sold.

A distributor's stock is unknown if over half of all its days are missing, or all of the recent ones are. If any goods have been supplied or reported sold there, its market's stock is then unknown too. A market's is also unknown if every one of its distributors' is. A summary with an unknown stock has `not_enough_reports` as its `status` and `growth`. Its `estimated_sold`, `stock`, `share_sold_percent`, `weekly_sales`, `trend` and both kinds of weeks are null.

### Launches, and sold-out items that are shipped again
Take the last day that a distributor's reports cover, up to the end of the month asked about. An item's stock there is unknown if all of these hold:
- At least one unit arrived after that day, by the month's end.
- Its supply up to that day, with opening stock, is no more than its reported and estimated sales together, taking its estimate at that distributor, rounded up.
- It has no reported sales there in the recent period.

The item's, the distributor's and the market's stocks are then all unknown, since no report has seen how the new goods are selling.

### Goods in transit
A shipment's arrival day is its `arrives_on`, or else `shipped_on` plus its distributor's `transit_days`. So changing `transit_days` moves every arrival there that has no day of its own, past ones too. Goods are on the shelf for the whole of their arrival day. A summary shows them as in transit if they were shipped by the end of the month asked about, and arrive after it.

`shipped` goes by shipping days. The supply, the stock and the flags go by arrival days, so no flag follows `weeks_with_transit`. An item that's only in transit is listed, with no stock, and never makes a stock unknown, however few reports its distributor has sent.

### Days spent waiting for goods
An empty shelf says nothing of how fast an item sells. So an item's weekly sales at a distributor leave out each reported day of the recent period on which all of these hold:
- Its supply up to and including that day, with opening stock, exactly equals its sales in the reports that ended before that day. Before a launch, both are 0. Estimates play no part.
- At least one unit arrives after that day, and was shipped by the end of the month asked about. It may still be in transit.
- That day's report has no sales of it, alone or in a gift set, or else the next such arrival falls within that report's days.

Its recent sales are divided by the reported days that remain. If fewer than seven remain, they're divided by seven, or by all the recent reported days if those are fewer. Waiting days still count in coverage, estimates and the monthly table.

### Rounding
An item's estimates are kept to four decimal places. Each summary adds up those fractions, and only rounds its own totals: `estimated_sold` up, `stock` down, and the trend's `sold` to the nearest unit, with halves going up. The share sold, the weeks, the flag and the growth follow from those whole figures.

## Limits
### What the records can't say
- **There are no stock counts, returns or write-offs,** and negative units are refused. So testers and damaged, expired or returned goods stay in stock, unless you correct the shipment that brought them.
- **Nobody confirms an arrival,** so goods count from their arrival day until it's corrected. Sales that are reported before their goods arrive show as `oversold`. To mend that, give the shipment its real day.
- **A distributor can't reuse a code for a different gift set.** Changing a code's contents corrects every past report that has it, so a new set needs a new code.
- **A report's sales are spread over all of its days,** even those before its goods arrived. So one that spans a launch can leave the item `oversold` at the end of the month before. One that crosses either end of the recent period can make a launch look slower or faster than it is.

### Where a flag or a verdict can mislead
- **Beside an established distributor, a new one's first day or two can set or reverse the market's flag.** That's so even if the established one has no goods, as long as it has reported 80% of the recent period. The new one's stock and sales count at once, in its items' flags too.
- **A market's weeks of stock pool its items.** So the sales of a sold-out or oversold item can hide another's overstock, or even turn the market `running_short`. Check the items' own summaries too.
- **Taking over a stopped distributor's customers can show as `real` growth,** since the trend leaves out the one that stopped. The monthly table still has both.
- **A distributor that has stopped doesn't hold back its market's flag,** however much it held, and however few of its reports came.
- **One reported day on or after a launch is enough to give it figures.** So a launch that arrived on the last reported day, and sold nothing that day, is 0% sold and can be `overstocked`.
- **An empty shelf can still make an item look slow.** All of its days count in its weekly sales if it hasn't been shipped again, if its records are a unit out, or if it's only estimated to have sold out. A report doesn't say on which day an item sold out, so the rest of that report's days count too.

### Where a figure can mislead
- **A gap is estimated at 0, or too low, if the nearest months sold little or nothing,** as they may around a launch or a restock. The stock is then too high until the missing report comes.
- **A gap is estimated in full if the item is oversold** at the gap's end, or at the end of the month asked about, since the records can't say when the shelf was empty. Nor does a later report limit it, if that leaves the item oversold. So an estimate can use up a later shipment, even if the item was only a unit over. To mend that, correct its supply or send the missing report.
- **Small lines in long reports are all rounded into the same months,** which can distort the trend and the weeks of stock. If 300 items each sell 3 in a half-year's report, three of its months get 300 each, and the others get none.
- **Items' rounded figures needn't add up to their market's,** and nor need distributors'.
- **An item's `reported_sold` is 0, and not null,** if its only distributor has never reported but another in the market has.

### Size and speed
- A request's body can have up to 1 MiB, a line up to 10 million units, and a product up to 1,000 items. A report can have up to 366 days, 5,000 lines and 100 million units. Days are in the years 2000 to 2199.
- A stock, an estimate or a period's sales overflows past 900 trillion units, and the request gets a 500.
- Figures are worked out afresh on each request, one distributor at a time. With five years of weekly reports on 300 products from two distributors, a market takes about half a second.
- Items that may have run out, and arrived lately or are in transit, are read day by day. That takes about two seconds for 5,000 of them with daily reports. The reports after a distributor's first gap are read a second time, so an old gap can make its figures take two to four times as long.
- **The largest market tried has 14 distributors, each with 5,000 products and five years of monthly shipments and reports.** Its summary takes about half a minute. An overview takes as long as all of its page's markets do, and a request gets 2 minutes, so ask for fewer by `?limit=` if several are that large.
- One distributor's history has to fit in a request's 1 GiB. The longest tried has 15 years of daily reports on 5,000 items.
- Each request for figures holds one of the 16 database connections (`SQL_POOL`) until it ends, so writes wait while that many are running. A large write that keeps conflicting with others gets a 503, and is safe to send again.

## How sure it is
### Proved
The compiler has proved the rules below for every input. Each is proved for one step of the calculation, from the figures that it's handed. Loading those figures, and most of the passing between steps, is only tested, as listed below. The proofs don't rule out a panic, such as an overflow, which ends its request with a 500. Only two steps are proved not to panic: an item's weekly rate, for any sales that fit the limits on reports, and the weeks of stock, for up to 90 trillion units.

Reports and months:
- Spreading a report's line across months keeps its total, and no month gets less than zero.
- Unpacking a gift set adds exactly its contents, and changes no other item.
- A day counts as reported just when one of its distributor's reports covers it: in each month, in the recent period, and in the period before.
- A distributor that had begun is left out of a summary just when it stopped before the end of the month asked about.
- One that's still trading owes just the days of the recent period from its first day on. If it had begun by that period's first day, it owes them all.
- A month's `shipped`, `arrived` and sales are the sums over its distributors. `sold` is given just when no day is missing, and a month with no report doesn't show a zero.

An item's goods at a distributor:
- Every unit that's supplied, in transit or reported sold is counted. The item counts there just when it has at least one.
- Its supply and its units in transit add up to its opening stock and all that was shipped.
- Its stock is its supply less its reported and estimated sales, stopping at zero. It's never more than its supply.
- If it's only in transit, its stock, estimate and weekly rate are 0, whatever reports are missing.
- Any other item's stock is unknown just when over half of all days are missing, or all of the recent ones are, or it meets the three conditions under "Launches, and sold-out items that are shipped again".
- Stock with no recent sales is only shown if some of it, after the estimate, was there on the last reported day.

Its weekly rate and trend:
- Missing days don't count in the rate. Nor do days spent waiting for goods, except to make up seven reported days. More days of waiting never lower the rate.
- Every recent reported day before a launch counts as waiting, unless a report that ended before the launch has sales. No day does if nothing arrived recently or is in transit, or if it held more before its recent reports than they sold. Which other days count is only tested.
- Its trend has the shipments, arrivals and sales of the last three months, and of the three before them. If no day before those six months is missing, it has all of the estimate too.

Its estimate for each gap:
- It's 0 if no day is missing, or if the item has no reported sales, and it's never negative.
- Before any limit, it's the gap's days at its month's daily rate, rounded down to four decimal places. Which months that rate comes from is only tested.
- It's then as much of that as the limits in NOTES.md allow, from what's left at the end of the gap, of each later report and of the month asked about.
- Unless the item has been oversold, its reported and estimated sales together never pass what had arrived, at the end of any gap or report. Working out what's left on those days is only tested.
- The estimates come to more than 0 if the item sold in every month that has a report, and the limits leave some gap anything to sell. That leaves out any item with a reported month of no sales, such as one before its launch.

A summary's figures:
- Supply, units in transit, sales, oversold units, stock, weekly sales and both periods of the trend are the sums over its items and distributors. Estimates, stock and the trend's sales are only rounded after that, so rounding adds less than one unit to an estimate. The share sold and both kinds of weeks follow from those, and `next_arrival` is the earliest of theirs.
- Stock, estimated sales and weekly sales are null just when an item's stock is unknown, or no distributor has enough reports to know its own. The share sold and the weeks are then null too. `reported_sold` is null just when none of its distributors has reported a day.
- `coverage_percent` is the lowest share that a distributor has reported of the recent days that it's measured against, rounded down to a tenth. If none has reported 80% of the whole period, it's the lower of that and the highest share of the whole.

Its flag and growth:
- It's flagged just when its stock is known and `coverage_percent` is at least 80.
- It's never flagged unless a distributor that's still trading has reported 80% of the whole recent period.
- The flag is `oversold` just when its total reported sales pass its total supply, so a market with an oversold item may have another flag.
- Any other flag follows the `stock` and `weeks_of_stock` that are shown, and the market's limits. With no stock or recent sales, it's `awaiting_goods` if units are in transit, and otherwise `inactive`.
- Signing a distributor that has reported all of its days, and has no sales or goods, even in transit, never takes away or changes the flag of its market or an item.
- Where every distributor had begun by the recent period's first day, `coverage_percent` and `status` are what measuring against the whole period gives.
- Growth is judged, and a trend shown, just when it's flagged and every distributor has reported 80% of the whole period before. The verdict follows from the trend and the status that are shown, by the table under "Growth".
- Growth isn't called real unless sales rose, or piling up unless more arrived than was sold. That only counts the distributors still trading, so sales that one takes over from another that stopped are a rise.
- With the same supply, stock, arrivals and sales, and weekly sales that are no lower, nothing becomes `overstocked` or `stock_piling_up`, however much is shipped or in transit. That a new shipment in transit leaves those figures that way is only tested.

### Checked as it runs
- By the database, on every write: no day is in two of a distributor's reports, and no shipment, arrival or report falls outside its distributor's days, and nothing arrives before it's shipped.
- By the server, for each request for figures, since the proofs rest on it: the reports that it loaded are in order, don't overlap, and start no earlier than their distributor. For each estimate, the gaps' days add up to the missing ones, and no sale is reported in a gap.

### Only tested
No proof sees the SQL or the JSON. A day-by-day model (src/model.tests) has to match every figure in the three routes' replies, on randomly drawn markets, gift sets, times in transit, lost reports and corrections. That and the example tests cover:
- Saving and loading rows, which includes finding a market's distributors, each one's gift sets, each shipment's arrival day, each item's next arrival, what arrived after its last report, its gaps and what's left at the end of each gap and report, and which items may have run out, with their arrivals and recent reports.
- Which month gets which units, grouping the monthly table, the list of missing reports, and a trend's percentages.
- Which months give a gap its daily rate, and putting each gap's estimate in its month.
- Passing each item's months, gaps and days of waiting to its calculation, and its stock, estimate, oversold units, rate, trend and next arrival on to the summary.
- That adding a shipment that's still in transit changes no stock or estimate, and that shipments stored before there were arrival days arrive on the day that they were shipped.
- Giving each summary the right distributors, item, limits and way of measuring, and putting it in the reply.
- Repeated and simultaneous requests, the limits on a request, who may call each route, and that an ended token stops working.

## Changing it
NOTES.md has the rules that must always hold, and the finer rules that this page leaves out. The top of src/main.stet says what keeps each of the first kind.

A request for figures starts in src/sell_through.stet, and goes through these modules in src/:

| Module | Its job |
|-|-|
| loading | Reads one distributor's `History` from the database |
| bookkeeping | Reduces that to a `Book`, which has each item's `Position` |
| stock | Works out a position, with the help of estimates.stet |
| summaries | Adds up the books, and asks flags.stet for the flag and the growth |

Most tests lie beside their module. src/examples/ has worked examples, in a file for each rule, and src/simulations/ has made-up trade whose true sales the tests know. The scripts in test/ send the built program its largest requests. A change has to pass both of these:

    stet prove --thorough
    stet test --thorough --scripts

Those leave out the largest market, which takes about 15 minutes to send. To try it, run this after `stet build`:

    DATA=$(mktemp -d) PORT=8080 PROGRAM=tmp/main kit/bin/with-database slow/large_markets.py
