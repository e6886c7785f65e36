#!/usr/bin/env python3
"""Checks a gap's estimate against the 15 years of daily reports on 5,000 items that follow it."""
from concurrent.futures import ThreadPoolExecutor
from datetime import date, timedelta

from serving import call, with_server

SETS = 5
SKUS = [f"I{n}" for n in range(SETS * 1000)]
FIRST_DAY, LAST_DAY = date(2011, 1, 1), date(2025, 12, 31)
REPORTS = (LAST_DAY - FIRST_DAY).days  # The first day is missing.


def check():
    with ThreadPoolExecutor(4) as pool:
        list(pool.map(lambda sku: call("PUT", f"/items/{sku}", {"name": "Item"}), SKUS))

    call("PUT", "/markets/CN", {"name": "China"})
    call("PUT", "/distributors/big", {"name": "Big", "market": "CN", "first_day": str(FIRST_DAY)})
    for n in range(SETS):
        contents = [{"item": sku, "quantity": 1} for sku in SKUS[n::SETS]]
        call("PUT", f"/distributors/big/products/SET{n}", {"contents": contents})

    # Each item sells 10 a day, and has only 3 to spare until more arrive on the last day.
    supply = [{"item": sku, "units": 10 * (REPORTS - 1) + 3} for sku in SKUS]
    call("PUT", "/distributors/big/opening-stock", {"lines": supply})
    call("PUT", "/shipments/A", {"distributor": "big", "shipped_on": str(LAST_DAY), "lines": supply})
    sales = [{"product": f"SET{n}", "units": 10} for n in range(SETS)]
    for n in range(1, REPORTS + 1):
        day = str(FIRST_DAY + timedelta(n))
        call("PUT", f"/distributors/big/reports/{day}", {"last_day": day, "lines": sales})

    detail = call("GET", "/markets/CN/sell-through?month=2025-12")
    assert [row["summary"]["estimated_sold"] for row in detail["items"]] == [3] * len(SKUS)


with_server(check)
