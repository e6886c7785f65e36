# Notes

## Open questions
SPEC.md leaves these open. Each has the answer that the program follows today.

- **What is "enough of the recent period"?** The recent period is the three calendar months that end with the month asked about. Each of the market's distributors has to have reported 80% of its days. They aren't pooled, so small distributors can't stand in for a large, silent one.
- **When is a market overstocked or running short?** Above 26 weeks of stock, and below 6. Each market can set its own limits.
- **What is the stock when a report is missing?** Shipments less reported sales would read the gap as zero sales. So the gap is estimated from the nearest reports, and shown apart from what was reported. With too few reports to estimate from, the stock is unknown.

## Rules that must always hold
1. Spreading a report across months never gains or loses a unit.
2. A gift set counts as exactly its contents.
3. A missing report is never read as zero sales.
4. No market is flagged unless its reports cover enough of the recent period.
5. No sale or shipment is counted twice, however often it's sent.
6. Nobody sees or changes the figures without an account.
