#!/usr/bin/env python3
"""Gives a dish all the lines that it may have, under the longest names, and lists the menu.

It takes about two minutes. From the project's top, run:

    slow/run slow/longest_dish.py
"""
import pathlib
import sys
import urllib.parse

sys.path.insert(0, str(pathlib.Path(__file__).parent.parent / "test"))
from support.service import at, call, lines, running

ITEMS = [f"{n:02}".ljust(100, "🧀") for n in range(50)]
DISH = "🍕" * 100
RECIPE = lines(dict.fromkeys(ITEMS, 1_000_000))


def change(hour):
    call("PUT", f"/dishes/{urllib.parse.quote(DISH)}/recipe", {"from": at(0, hour), "lines": RECIPE})


def sizes(page):
    return [(dish["name"], len(dish["recipes"])) for dish in page["dishes"]]


with running():
    assert call("GET", "/dishes") == {"dishes": []}
    for name in ITEMS:
        call("POST", "/items", {"name": name, "unit": "g"})
    call("POST", "/dishes", {"name": DISH, "lines": RECIPE})
    for hour in range(1998):
        change(hour)

    # That makes exactly 100,000 lines.
    call("POST", "/dishes", {"name": DISH[1:], "lines": RECIPE})
    whole = call("GET", "/dishes")
    assert sizes(whole) == [(DISH[1:], 1), (DISH, 1999)] and "next" not in whole

    change(1998)
    first = call("GET", "/dishes")
    second = call("GET", f"/dishes?after={first['next']}")
    assert sizes(first) == [(DISH[1:], 1)] and sizes(second) == [(DISH, 2000)] and "next" not in second

    change(0)
    try:
        change(1999)
    except AssertionError as refusal:
        assert '"code":"full"' in str(refusal), refusal
    else:
        raise AssertionError("it took one recipe too many")
