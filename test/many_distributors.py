#!/usr/bin/env python3
"""Checks that every route for figures answers when a market's months can't all fit in memory.

Large gift sets make a few records stand for five years of 5,000 items at each distributor.
"""
from concurrent.futures import ThreadPoolExecutor

from serving import call, with_server

DISTRIBUTORS = 40
SETS = 5
ITEMS_IN_SET = 1000
SKUS = [f"{n:064}" for n in range(SETS * ITEMS_IN_SET)]
YEARS = range(2021, 2026)


def add_distributor(code):
    path = f"/distributors/{code}"
    call("PUT", path, {"name": code, "market": "CN", "first_day": "2021-01-01"})
    for n in range(SETS):
        contents = [{"item": sku, "quantity": 1} for sku in SKUS[n::SETS]]
        call("PUT", f"{path}/products/SET{n}", {"contents": contents})

    sales = [{"product": f"SET{n}", "units": 600} for n in range(SETS)]
    for year in YEARS:  # The last day of each is missing.
        call("PUT", f"{path}/reports/{year}-01-01", {"last_day": f"{year}-12-30", "lines": sales})


def check():
    with ThreadPoolExecutor(4) as pool:
        list(pool.map(lambda sku: call("PUT", f"/items/{sku}", {"name": "Item"}), SKUS))

    for market in ["AU", "CN", "VN"]:
        call("PUT", f"/markets/{market}", {"name": market})
    for n in range(DISTRIBUTORS):
        add_distributor(f"D{n}")

    sold = 600 * len(YEARS) * len(SKUS) * DISTRIBUTORS
    summary = call("GET", "/markets/CN/sell-through?month=2025-12")["summary"]
    assert summary["reported_sold"] == sold

    overview = call("GET", "/sell-through?month=2025-12")["items"]
    assert [row["market"] for row in overview] == ["AU", "CN", "VN"]
    assert overview[1]["summary"] == summary

    months = call("GET", "/markets/CN/months?month=2025-12")["months"]
    assert sum(month["reported_sold"] for month in months) == sold


with_server(check)
