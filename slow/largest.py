#!/usr/bin/env python3
"""Fills the catalog and the menu, sends each route its largest request, and reports on 200 counts.

It takes about a quarter of an hour. From the project's top, run:

    slow/run slow/largest.py

Checking a stocked span against its million sales takes about 1.5 GB of Postgres's temporary files.
So the database's temp_file_limit has to be 2GB or more, or off, as it is on the one that slow/run
starts. On the one that `stet test` starts it's 256MB, and that request gets 503.
"""
import pathlib
import random
import sys
import time

sys.path.insert(0, str(pathlib.Path(__file__).parent.parent / "test"))
from support.service import at, call, lines, running

rng = random.Random(1)
RAW = [f"raw-{n}".ljust(100, "x") for n in range(1000)]
PREPARED = [f"sauce-{n}".ljust(100, "x") for n in range(1000)]
ITEMS = RAW + PREPARED
DISHES = [f"d{n}" for n in range(1000)]  # They're short, so that the most fit in an upload.
MENU = {dish: rng.sample(ITEMS, 50) for dish in DISHES}
SOURCES = [f"source-{n}".ljust(100, "x") for n in range(20)]


def timed(method, path, body=None):
    began = time.monotonic()
    reply = call(method, path, body)
    print(f"{method} {path}: {time.monotonic() - began:.2f} s", flush=True)
    return reply


def some_of(names):
    return lines({name: rng.randint(1, 1000) for name in names})


def is_refused(code, method, path, body):
    try:
        call(method, path, body)
    except AssertionError as refusal:
        return f'"code":"{code}"' in str(refusal)
    return False


with running():
    for name in RAW:
        call("POST", "/items", {"name": name, "unit": "g"})
    for n, name in enumerate(PREPARED):
        recipe = {"makes": 25_000, "lines": some_of(rng.sample(RAW[:200] + PREPARED[:n], 50))}
        (timed if name == PREPARED[-1] else call)("POST", "/items", {"name": name, "unit": "g", "recipe": recipe})
    for name in DISHES:
        (timed if name == DISHES[-1] else call)("POST", "/dishes", {"name": name, "lines": some_of(MENU[name])})
    assert is_refused("full", "POST", "/items", {"name": "one more", "unit": "g"})
    assert is_refused("full", "POST", "/dishes", {"name": "one more", "lines": some_of(RAW[:1])})
    assert len(timed("GET", "/items")["items"]) == 2000
    assert len(timed("GET", "/dishes")["dishes"]) == 1000

    for n in range(200):
        send, hour = (timed if n == 199 else call), n * 12
        bought = [{**line, "cost": 10} for line in some_of(RAW)]
        sales = [
            {"at": at(0, hour), "dish": dish, "servings": rng.randint(1, 99), "without": rng.sample(MENU[dish], left_out)}
            for dish in DISHES
            for left_out in range(3)
        ]
        send("POST", "/deliveries", {"at": at(0, hour), "lines": bought})
        send("PUT", f"/sales/{n}", {"sales": sales})
        send("POST", "/counts", {"at": at(0, hour), "lines": some_of(ITEMS)})

    timed("POST", "/waste", {"at": at(99, 1), "lines": some_of(ITEMS)})
    timed("POST", "/batches", {"at": at(99, 1), "item": PREPARED[0], "made": 1, "used": some_of(ITEMS)})
    sales = [{"at": at(99, 1), "dish": "d0", "servings": 1, "extras": rng.sample(DISHES, 20)} for _ in range(17_500)]
    timed("PUT", "/sales/largest", {"sales": sales})
    timed("PUT", "/sales/largest", {"sales": sales})
    assert is_refused("name_taken", "PUT", "/sales/Largest", {"sales": sales})

    # Once an item has a stocked span, each of these is checked against it.
    timed("PUT", f"/items/{RAW[0]}/stocked", {"from": at(0, 0)})
    timed("PUT", "/sales/largest", {"sales": sales})
    timed("PUT", "/dishes/d0/recipe", {"from": at(50, 0), "lines": some_of(rng.sample(ITEMS, 50))})
    for replace_later in [False, True]:
        earlier = {"from": at(0, 0), "lines": some_of(rng.sample(ITEMS, 50)), "replace_later": replace_later}
        timed("PUT", "/dishes/d0/recipe", earlier)
    timed("PUT", f"/items/{PREPARED[0]}/recipe", {"makes": 25_000, "lines": some_of(RAW[:50])})
    timed("POST", "/waste", {"at": at(99, 2), "lines": some_of(ITEMS)})

    report = timed("GET", "/report")
    assert len(report["gaps"]) == 1000 and report["gaps"][0]["trend"]["periods"] == 199
    sums = {cost: sum(entry[cost] for entry in report["gaps"]) for cost in ["used_cost", "waste_cost", "gap_cost"]}
    losses = sum(max(entry["gap_cost"], 0) for entry in report["gaps"])
    assert report["totals"] == {**sums, "loss_cost": losses, "unpriced": []}

    # No source can be due while the sales above have none, so these start after the last of them.
    assert is_refused("source_needed", "PUT", "/sources/till", {"from": at(0, 0)})
    for name in SOURCES:
        (timed if name == SOURCES[-1] else call)("PUT", f"/sources/{name}", {"from": at(99, 12)})
    assert is_refused("full", "PUT", "/sources/till", {"from": at(99, 12)})
    assert len(timed("GET", "/sources")["sources"]) == 20
    timed("PUT", "/sales/largest", {"sales": sales})

    sales = [{**sale, "at": at(99, 13)} for sale in sales]
    covering = {"source": SOURCES[0], "from": at(99, 12), "to": at(99, 13), "sales": sales}
    timed("PUT", "/sales/covering", covering)
    assert is_refused("overlap", "PUT", "/sales/again", covering)
    timed("GET", "/sales")

    call("POST", "/counts", {"at": at(100, 0), "lines": some_of(ITEMS)})
    report = timed("GET", "/report")
    assert len(report["missing_sales"]) == 20 and len(report["unknown"]) == 1000
    assert report["unknown"][0]["trend"]["periods"] == 198
    used = sum(entry["used_cost"] for entry in report["unknown"])
    assert report["totals"]["used_cost"] == used and report["totals"]["gap_cost"] is None
