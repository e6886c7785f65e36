#!/usr/bin/env python3
"""Sends five years of monthly records for three large markets, and checks their figures.

README.md says how to run it.
"""
import calendar
import sys
from concurrent.futures import ThreadPoolExecutor
from pathlib import Path

sys.path.insert(0, str(Path(__file__).resolve().parent.parent / "test"))
from serving import call, with_server

# Each market's distributors, and the items that each of those has.
MARKETS = {"A": (1, 1), "B": (7, 5000), "C": (24, 1500), "D": (14, 5000), "E": (1, 1)}
MONTHS = [(year, month) for year in range(2022, 2027) for month in range(1, 13)]


def add_distributor(code, market, items):
    path = f"/distributors/{code}"
    call("PUT", path, {"name": code, "market": market, "first_day": "2022-01-01"})
    for n in range(items):
        call("PUT", f"{path}/products/P{n}", {"contents": [{"item": f"I{n}", "quantity": 1}]})

    shipped = [{"item": f"I{n}", "units": 55} for n in range(items)]
    sold = [{"product": f"P{n}", "units": 50} for n in range(items)]
    for year, month in MONTHS:
        first_day = f"{year}-{month:02}-01"
        last_day = f"{year}-{month:02}-{calendar.monthrange(year, month)[1]}"
        shipment = {"distributor": code, "shipped_on": first_day, "lines": shipped}
        call("PUT", f"/shipments/{code}-{first_day}", shipment)
        call("PUT", f"{path}/reports/{first_day}", {"last_day": last_day, "lines": sold})


def check_summary(summary, shelves):
    expected = {
        "supplied": 3300 * shelves,
        "reported_sold": 3000 * shelves,
        "estimated_sold": 0,
        "stock": 300 * shelves,
        "weeks_of_stock": 26.3,
        "status": "overstocked",
        "growth": "no_growth",
    }
    assert {field: summary[field] for field in expected} == expected, summary


def check():
    with ThreadPoolExecutor(4) as pool:
        list(pool.map(lambda n: call("PUT", f"/items/I{n}", {"name": "Item"}), range(5000)))

    for market, (distributors, items) in MARKETS.items():
        call("PUT", f"/markets/{market}", {"name": market})
        for n in range(distributors):
            add_distributor(f"{market}{n}", market, items)

        detail = call("GET", f"/markets/{market}/sell-through?month=2026-12")
        check_summary(detail["summary"], distributors * items)
        assert (len(detail["distributors"]), len(detail["items"])) == (distributors, items)
        months = call("GET", f"/markets/{market}/months?month=2026-12")["months"]
        assert [month["sold"] for month in months] == [50 * distributors * items] * len(MONTHS)

    overview = call("GET", "/sell-through?month=2026-12")["items"]
    assert [row["market"] for row in overview] == list(MARKETS)
    for row, (distributors, items) in zip(overview, MARKETS.values()):
        check_summary(row["summary"], distributors * items)


with_server(check)
