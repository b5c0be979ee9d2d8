#!/usr/bin/env python3
"""Has 20 sources send each day's sales twice at once, under two names, and forget one day."""
from concurrent.futures import ThreadPoolExecutor

from support.service import at, call, lines, running

SOURCES = [f"till-{n:02}" for n in range(20)]
DAYS = 14
FORGOTTEN = ("till-07", 9)


def send(source, day, copy):
    """Returns whether it was saved."""
    sales = [{"at": at(day, 19), "dish": "pizza", "servings": 1}]
    body = {"source": source, "from": at(day, 0), "to": at(day + 1, 0), "sales": sales}
    try:
        call("PUT", f"/sales/{source}-{day}-{copy}", body)
    except AssertionError as refusal:
        assert f'"code":"overlap","name":"{source}-{day}-{1 - copy}"' in str(refusal), refusal
        return False
    return True


with running():
    call("POST", "/items", {"name": "cheese", "unit": "kg"})
    call("POST", "/dishes", {"name": "pizza", "lines": lines({"cheese": 1})})
    for source in SOURCES:
        call("PUT", f"/sources/{source}", {"from": at(0, 0)})
    for day in range(DAYS + 1):
        call("POST", "/counts", {"at": at(day, 0), "lines": lines({"cheese": 20 * (DAYS - day)})})

    sent = [(source, day) for day in range(DAYS) for source in SOURCES if (source, day) != FORGOTTEN]
    with ThreadPoolExecutor(8) as pool:
        pairs = [[pool.submit(send, source, day, copy) for copy in range(2)] for source, day in sent]
    assert all(first.result() != second.result() for first, second in pairs)

    report = call("GET", "/report?opening=1")
    [missing], [cheese] = report["missing_sales"], report["unknown"]
    assert missing == {"source": "till-07", "from": "2025-01-15T00:00:00.000Z", "to": "2025-01-16T00:00:00.000Z"}
    assert cheese["amounts"]["used"] == 20 * DAYS and cheese["amounts"]["gap"] is None
    assert cheese["trend"] == {"periods": DAYS - 1, "dishes": []}

    assert send(*FORGOTTEN, 0)
    report = call("GET", "/report?opening=1")
    assert report["missing_sales"] == [] and report["gaps"][0]["amounts"]["gap"] == 0
