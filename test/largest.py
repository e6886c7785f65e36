#!/usr/bin/env python3
"""Sends the built program its largest requests, and checks the figures that come back."""
from concurrent.futures import ThreadPoolExecutor

from serving import call, with_server

LINES = 5000  # The most that a report may have.
UNITS = 20_000  # On each line, which brings a report to its limit.
YEARS = [2022, 2023, 2024]


def sku(n):
    return f"{n:064}"


def code(n):
    return f"{n:0100}"


def add_product(n):
    # The first is the largest gift set, with one each of a thousand items.
    items = range(1000) if n == 0 else [n]
    contents = [{"item": sku(item), "quantity": 1} for item in items]
    call("PUT", f"/distributors/big/products/{code(n)}", {"contents": contents})


def check():
    call("PUT", "/markets/CN", {"name": "China"})
    call("PUT", "/distributors/big", {"name": "Big", "market": "CN", "first_day": "2022-01-01"})
    with ThreadPoolExecutor(4) as pool:
        list(pool.map(lambda n: call("PUT", f"/items/{sku(n)}", {"name": "Item"}), range(LINES)))
        list(pool.map(add_product, range(LINES)))

    supply = [{"item": sku(n), "units": 10_000_000} for n in range(LINES)]
    call("PUT", "/distributors/big/opening-stock", {"lines": supply})
    call("PUT", "/shipments/A", {"distributor": "big", "shipped_on": "2024-12-01", "lines": supply})
    sales = [{"product": code(n), "units": UNITS} for n in range(LINES)]
    for year in YEARS + YEARS[-1:]:  # The last is sent twice.
        path = f"/distributors/big/reports/{year}-01-01"
        call("PUT", path, {"last_day": f"{year}-12-31", "lines": sales})

    report = call("GET", "/distributors/big/reports/2024-01-01")
    assert [line["units"] for line in report["lines"]] == [UNITS] * LINES
    assert len(call("GET", "/shipments/A")["lines"]) == LINES
    assert len(call("GET", "/distributors/big/products")["items"][0]["contents"]) == 1000

    sold = len(YEARS) * UNITS * (LINES - 1 + 1000)
    months = call("GET", "/markets/CN/months?month=2024-12")["months"]
    assert sum(month["sold"] for month in months) == sold

    detail = call("GET", "/markets/CN/sell-through?month=2024-12")
    summary = detail["summary"]
    assert len(detail["items"]) == LINES
    assert summary["stock"] == 2 * 10_000_000 * LINES - sold
    assert (summary["status"], summary["growth"]) == ("overstocked", "stock_piling_up")
    assert call("GET", "/sell-through?month=2024-12")["items"][0]["summary"] == summary

    # A new distributor opens with as much on the month's last day, and reports that day.
    call("PUT", "/distributors/new", {"name": "New", "market": "CN", "first_day": "2024-12-31"})
    call("PUT", "/distributors/new/opening-stock", {"lines": supply})
    call("PUT", "/distributors/new/reports/2024-12-31", {"last_day": "2024-12-31", "lines": []})
    detail = call("GET", "/markets/CN/sell-through?month=2024-12")
    for row in [detail] + detail["items"]:
        shown = row["summary"]
        assert (shown["coverage_percent"], shown["status"]) == (100, "overstocked")
    assert detail["distributors"][1]["summary"]["status"] == "not_enough_reports"
    assert call("GET", "/sell-through?month=2024-12")["items"][0]["summary"] == detail["summary"]
    call("DELETE", "/distributors/new/reports/2024-12-31")
    call("PUT", "/distributors/new/opening-stock", {"lines": []})
    call("DELETE", "/distributors/new")

    # The largest shipment again, after the last report, with one item that's new.
    call("PUT", "/items/NEW", {"name": "Launch"})
    launch = supply[1:] + [{"item": "NEW", "units": 10_000_000}]
    call("PUT", "/shipments/B", {"distributor": "big", "shipped_on": "2025-01-01", "lines": launch})
    detail = call("GET", "/markets/CN/sell-through?month=2025-01")
    assert [row["item"] for row in detail["items"] if row["summary"]["stock"] is None] == ["NEW"]
    assert detail["summary"]["stock"] is None

    # Every item is launched at once in the middle of a report, so each one's days are counted.
    call("PUT", "/distributors/big/opening-stock", {"lines": []})
    call("PUT", "/shipments/C", {"distributor": "big", "shipped_on": "2022-03-18", "lines": supply})
    detail = call("GET", "/markets/CN/sell-through?month=2022-03")
    assert len(detail["items"]) == LINES
    for row in detail["items"]:  # It had 14 days on the shelf.
        assert row["summary"]["weekly_sales"] == row["summary"]["reported_sold"] / 2

    # The same launch takes the longest time to arrive, so every item is in transit until September.
    big = {"name": "Big", "market": "CN", "first_day": "2022-01-01"}
    call("PUT", "/distributors/big", {**big, "transit_days": 180})
    assert call("GET", "/shipments")["items"][0]["arrival"] == "2022-09-14"
    detail = call("GET", "/markets/CN/sell-through?month=2022-08")
    assert len(detail["items"]) == LINES
    for row in detail["items"]:
        shown = row["summary"]
        assert (shown["supplied"], shown["in_transit"]) == (0, 10_000_000)
        assert shown["next_arrival"] == "2022-09-14"
    assert call("GET", "/sell-through?month=2022-08")["items"][0]["summary"] == detail["summary"]
    months = call("GET", "/markets/CN/months?month=2022-09")["months"]
    assert months[2]["shipped"] == months[8]["arrived"] == 10_000_000 * LINES
    call("PUT", "/distributors/big", big)
    call("DELETE", "/shipments/C")
    call("PUT", "/distributors/big/opening-stock", {"lines": supply})

    # The longest history that a distributor can have, with nearly half of it to estimate.
    call("PUT", "/distributors/big", {"name": "Big", "market": "CN", "first_day": "2000-01-01"})
    for year in range(2012, 2022):
        path = f"/distributors/big/reports/{year}-01-01"
        call("PUT", path, {"last_day": f"{year}-12-31", "lines": sales[:1]})
    assert call("GET", "/markets/CN/sell-through?month=2024-12")["summary"]["estimated_sold"] > 0


with_server(check)
