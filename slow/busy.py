#!/usr/bin/env python3
"""Reports on half a year of a canteen that counts each night, and whose customers leave things out.

It takes about a minute. From the project's top, run:

    slow/run slow/busy.py
"""
import pathlib
import random
import sys

sys.path.insert(0, str(pathlib.Path(__file__).parent.parent / "test"))
from support.service import at, call, lines, running

rng = random.Random(1)
RAW = [f"ingredient number {n}" for n in range(200)]
MENU = {f"a dish with number {n}": rng.sample(RAW, 10) for n in range(150)}


def sale(day):
    dish = rng.choice(list(MENU))
    without = rng.sample(MENU[dish], rng.randint(0, 4))
    return {"at": at(day, rng.uniform(12, 20)), "dish": dish, "servings": 1, "without": without}


with running():
    for name in RAW:
        call("POST", "/items", {"name": name, "unit": "portion"})
    for name, items in MENU.items():
        call("POST", "/dishes", {"name": name, "lines": lines(dict.fromkeys(items, 1))})

    for day in range(183):
        sales = [sale(day) for _ in range(4000)]
        call("PUT", f"/sales/{day}", {"sales": sales})
        call("POST", "/counts", {"at": at(day, 23), "lines": lines(dict.fromkeys(RAW, 5))})

    gaps = call("GET", "/report")["gaps"]

assert sum(entry["amounts"]["expected"] for entry in gaps) == sum(10 - len(one["without"]) for one in sales)
assert all(entry["trend"]["periods"] == 182 for entry in gaps)
