#!/usr/bin/env python3
"""Runs a restaurant for 26 weeks with three planted faults, which the report has to find."""
import random
from decimal import Decimal

from support.service import at, call, lines, running

rng = random.Random(1)
OTHERS = [f"food {n}" for n in range(200)]
CENTS_A_GRAM = {"beef": 4, "cheese": 2, "wine": 1, "brandy": 1, **{name: 1 for name in OTHERS}}
RAGU = {"beef": 1000, "wine": 200}  # makes 3000
MENU = {
    "lasagne": {"ragu": 150, "cheese": 40},
    "burger": {"beef": 180, "cheese": 20},
    **{f"dish {n}": {name: rng.randint(5, 90) for name in rng.sample(OTHERS, 8)} for n in range(60)},
}
shelves = {name: 0 for name in [*CENTS_A_GRAM, "ragu"]}


def take(quantities, times):
    for name, grams in quantities.items():
        shelves[name] -= grams * times


def sell(day):
    sales = []
    for dish, recipe in MENU.items():
        servings = rng.randint(1, 40)
        sales.append({"at": at(day, 19), "dish": dish, "servings": servings})
        take(recipe, servings)
        if dish == "lasagne":
            take({"ragu": 60}, servings)  # The first fault: 20 g of beef and 4 g of wine too much.

    servings = rng.randint(1, 20)
    sales.append({"at": at(day, 20), "dish": "burger", "servings": servings, "extras": ["extra cheese"]})
    take(MENU["burger"], servings)
    take({"cheese": 45}, servings)  # The second: 15 g of cheese too much.
    take({"brandy": 50}, 1)  # The third has nothing to do with sales.
    call("PUT", f"/sales/day-{day}", {"sales": sales})


def restock(day):
    """Records enough batches and deliveries on a week's first day to cover what it used."""
    while shelves["ragu"] < 0:
        take(RAGU, 1)
        shelves["ragu"] += 3000
        call("POST", "/batches", {"at": at(day, 9), "item": "ragu", "made": 3000})

    bought = []
    for name, cents in CENTS_A_GRAM.items():
        grams = max(-shelves[name], 0) + rng.randint(1, 500)
        shelves[name] += grams
        bought.append({"item": name, "quantity": grams, "cost": grams * cents / 100})
    call("POST", "/deliveries", {"at": at(day, 8), "lines": bought})


with running():
    for name in CENTS_A_GRAM:
        call("POST", "/items", {"name": name, "unit": "g"})
    call("POST", "/items", {"name": "ragu", "unit": "g", "recipe": {"makes": 3000, "lines": lines(RAGU)}})
    for name, recipe in {**MENU, "extra cheese": {"cheese": 30}}.items():
        call("POST", "/dishes", {"name": name, "lines": lines(recipe)})

    call("POST", "/counts", {"at": at(0, 0), "lines": lines(shelves)})
    for monday in range(0, 26 * 7, 7):
        for day in range(monday, monday + 7):
            sell(day)
        restock(monday)
        call("POST", "/counts", {"at": at(monday + 7, 0), "lines": lines(shelves)})

with running():
    report = call("GET", "/report")

assert report["unknown"] == [] and len(report["gaps"]) == len(CENTS_A_GRAM)
beef, cheese, wine, brandy, *rest = report["gaps"]
assert [entry["ingredient"] for entry in report["gaps"][:4]] == ["beef", "cheese", "wine", "brandy"]
for entry, dish, grams in [(beef, "lasagne", 20), (cheese, "extra cheese", 15), (wine, "lasagne", 4)]:
    expected = {"dish": dish, "in_recipe": True, "correlation": 1, "gap_per_serving": grams}
    assert entry["trend"]["dishes"][0] == expected, entry
assert brandy["gap_cost"] == Decimal("3.50") and brandy["trend"] == {"periods": 26, "dishes": []}
assert all(entry["amounts"]["gap"] == 0 and entry["trend"]["dishes"] == [] for entry in rest)
for amounts in (entry["amounts"] for entry in report["gaps"]):
    assert amounts["opening"] + amounts["delivered"] - amounts["closing"] == amounts["used"]

sums = {cost: sum(entry[cost] for entry in report["gaps"]) for cost in ["used_cost", "waste_cost", "gap_cost"]}
assert report["totals"] == {**sums, "loss_cost": sums["gap_cost"], "unpriced": []}
assert sums["used_cost"] * 100 == sum(one["amounts"]["used"] * CENTS_A_GRAM[one["ingredient"]] for one in report["gaps"])
