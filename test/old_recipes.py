#!/usr/bin/env python3
"""Gives 1,000 dishes of 50 lines 21 recipes each, and then uploads a sale and lists the menu."""
from concurrent.futures import ThreadPoolExecutor

from support.service import at, call, lines, running

ITEMS = [f"ingredient number {n}" for n in range(50)]
DISHES = [f"dish on the menu {n}" for n in range(1000)]
TODAY = 700


def add_dish(name):
    call("POST", "/dishes", {"name": name, "lines": lines(dict.fromkeys(ITEMS, 1))})


def add_recipes(name):
    for week in range(20):
        recipe = {"from": at(7 * week, 0), "lines": lines(dict.fromkeys(ITEMS, 2 + week))}
        call("PUT", f"/dishes/{name.replace(' ', '%20')}/recipe", recipe)


with running():
    for name in ITEMS:
        call("POST", "/items", {"name": name, "unit": "g"})
    for name in DISHES:
        add_dish(name)
    with ThreadPoolExecutor(4) as pool:
        list(pool.map(add_recipes, DISHES))

    sale = {"at": at(TODAY, 19), "dish": DISHES[7], "servings": 1, "without": ITEMS[:1]}
    call("PUT", "/sales/today", {"sales": [sale]})

    for day in [TODAY, TODAY + 1]:
        call("POST", "/counts", {"at": at(day, 0), "lines": lines(dict.fromkeys(ITEMS, 0))})
    assert sorted(entry["amounts"]["expected"] for entry in call("GET", "/report")["gaps"]) == [0] + [21] * 49

    pages = [call("GET", "/dishes")]
    while "next" in pages[-1]:
        pages.append(call("GET", f"/dishes?after={pages[-1]['next']}"))

listed = [dish for page in pages for dish in page["dishes"]]
assert sorted(dish["name"] for dish in listed) == sorted(DISHES)
for dish in listed:
    quantities = [[line["quantity"] for line in recipe["lines"]] for recipe in dish["recipes"]]
    assert quantities == [[n] * 50 for n in range(1, 22)]
