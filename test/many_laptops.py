#!/usr/bin/env python3
"""Asks the built program for moves in a building with 200 idle carts of 1,000 laptops."""
import concurrent.futures
import datetime
import random
import time

from server import call, hire_teacher, running

DATES = [datetime.date(2025, 1, 1) + datetime.timedelta(n) for n in range(350)]
PERIODS = [{"name": f"P{hour}", "starts": f"{hour}:00", "ends": f"{hour + 1}:00"} for hour in range(10, 14)]
rng = random.Random(1)


def add_school():
    """Returns a teacher's token for each floor but First, which has the carts."""
    call("POST", "/buildings", {"name": "Main"})
    names = ["First", *(f"Floor {n}" for n in range(10))]
    first, *floors = [call("POST", "/buildings/1/floors", {"name": name})["id"] for name in names]
    for n in range(200):
        cart = call("POST", "/carts", {"name": f"Cart {n}"})["id"]
        call("PUT", f"/carts/{cart}/locations/{DATES[0]}", {"floor_id": first, "laptops": 1000})

    timetable = {"weekdays": [1, 2, 3, 4, 5, 6, 7], "rotation": [{"name": "A", "periods": PERIODS}]}
    call("POST", "/terms", {"name": "2025", "first_day": DATES[0], "last_day": DATES[-1], "timetable": timetable})
    return {floor: hire_teacher() for floor in floors}


def log(teachers, floor, date, period, wanted):
    times = {"date": date, "starts": period["starts"], "ends": period["ends"]}
    call("POST", "/lessons", times | {"floor_id": floor, "wanted": wanted, "got": 0}, teachers[floor])


def check_moves(first, last, shortages, expected):
    """`expected` has each move's floor, laptops and shortages prevented."""
    began = time.monotonic()
    report = call("GET", f"/buildings/1/moves?from={first}&to={last}")
    seconds = time.monotonic() - began
    print(f"{shortages} shortages took {seconds:.1f} s")
    assert seconds < 10
    assert (report["spare"], report["shortages"]) == (200_000, shortages), report
    assert report["shortages_prevented"] == sum(prevented for *_, prevented in expected), report
    moves = [(move["to"]["floor_id"], move["to"]["laptops"], move["shortages_prevented"]) for move in report["moves"]]
    assert moves == expected, report
    assert all([source["name"] for source in move["from"]] == ["First"] for move in report["moves"]), report


def check_five_shortages(teachers):
    floors = list(teachers)[:5]
    for floor in floors:
        log(teachers, floor, "2026-09-07", PERIODS[0], 20)
    check_moves("2026-09-07", "2026-09-10", 5, [(floor, 20, 1) for floor in floors])


def check_a_year_of_shortages(teachers):
    """Each floor lacks every number from 1 to 1,000, so they all tie, and the first five get the moves."""
    def log_year(floor):
        wanted = [*range(1, 1001), *rng.choices(range(1, 1001), k=400)]
        for date in DATES:
            for period in PERIODS:
                log(teachers, floor, date, period, wanted.pop(rng.randrange(len(wanted))))

    with concurrent.futures.ThreadPoolExecutor(4) as pool:
        list(pool.map(log_year, teachers))
    check_moves(DATES[0], DATES[-1], 14_000, [(floor, 1000, 1400) for floor in list(teachers)[:5]])


with running():
    teachers = add_school()
    check_five_shortages(teachers)
    check_a_year_of_shortages(teachers)
