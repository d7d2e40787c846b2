#!/usr/bin/env python3
"""Asks the built program for moves in a building with 200 idle carts of 1,000 laptops."""
import concurrent.futures
import datetime
import http.client
import json
import os
import random
import subprocess
import time

ADMIN = "the-admin-token-for-this-script"
DATES = [datetime.date(2025, 1, 1) + datetime.timedelta(n) for n in range(350)]
PERIODS = [{"name": f"P{hour}", "starts": f"{hour}:00", "ends": f"{hour + 1}:00"} for hour in range(10, 14)]
rng = random.Random(1)


def call(method, path, body=None, token=ADMIN):
    connection = http.client.HTTPConnection("127.0.0.1", int(os.environ["PORT"]), timeout=60)
    headers = {"authorization": f"Bearer {token}", "content-type": "application/json"}
    connection.request(method, path, None if body is None else json.dumps(body, default=str), headers)
    reply = connection.getresponse()
    text = reply.read()
    connection.close()
    assert reply.status < 300, (method, path, body, reply.status, text)
    return json.loads(text)


def add_school():
    """Returns a teacher's token for each floor but First, which has the carts."""
    call("POST", "/buildings", {"name": "Main"})
    names = ["First", *(f"Floor {n}" for n in range(10))]
    first, *floors = [call("POST", "/buildings/1/floors", {"name": name})["id"] for name in names]
    for n in range(200):
        cart = call("POST", "/carts", {"name": f"Cart {n}"})["id"]
        call("PUT", f"/carts/{cart}/locations/{DATES[0]}", {"floor_id": first, "laptops": 1000})

    timetable = {"weekdays": [1, 2, 3, 4, 5, 6, 7], "rotation": [{"name": "A", "periods": PERIODS}]}
    call("POST", "/terms", {"name": "2025", "first_day": DATES[0], "last_day": DATES[-1], "timetable": timetable})
    ids = [call("POST", "/accounts", {"name": "A teacher", "role": "teacher"})["id"] for _ in floors]
    return {floor: call("POST", f"/accounts/{id}/token")["token"] for floor, id in zip(floors, ids)}


def log(teachers, floor, date, period, wanted):
    times = {"date": date, "starts": period["starts"], "ends": period["ends"]}
    call("POST", "/lessons", times | {"floor_id": floor, "wanted": wanted, "got": 0}, teachers[floor])


def check_moves(first, last, shortages, expected):
    """`expected` has each move's floor, laptops and shortages prevented."""
    began = time.monotonic()
    report = call("GET", f"/buildings/1/moves?from={first}&to={last}")
    seconds = time.monotonic() - began
    print(f"{shortages} shortages took {seconds:.1f} s")
    assert seconds < 10
    assert (report["spare"], report["shortages"]) == (200_000, shortages), report
    assert report["shortages_prevented"] == sum(prevented for *_, prevented in expected), report
    moves = [(move["to"]["floor_id"], move["to"]["laptops"], move["shortages_prevented"]) for move in report["moves"]]
    assert moves == expected, report
    assert all([source["name"] for source in move["from"]] == ["First"] for move in report["moves"]), report


def check_five_shortages(teachers):
    floors = list(teachers)[:5]
    for floor in floors:
        log(teachers, floor, "2026-09-07", PERIODS[0], 20)
    check_moves("2026-09-07", "2026-09-10", 5, [(floor, 20, 1) for floor in floors])


def check_a_year_of_shortages(teachers):
    """Each floor lacks every number from 1 to 1,000, so they all tie, and the first five get the moves."""
    def log_year(floor):
        wanted = [*range(1, 1001), *rng.choices(range(1, 1001), k=400)]
        for date in DATES:
            for period in PERIODS:
                log(teachers, floor, date, period, wanted.pop(rng.randrange(len(wanted))))

    with concurrent.futures.ThreadPoolExecutor(4) as pool:
        list(pool.map(log_year, teachers))
    check_moves(DATES[0], DATES[-1], 14_000, [(floor, 1000, 1400) for floor in list(teachers)[:5]])


def wait_until_ready():
    for _ in range(600):
        try:
            return call("GET", "/buildings")
        except ConnectionError:
            time.sleep(0.1)
    raise TimeoutError("the server didn't start")


server = subprocess.Popen([os.environ["PROGRAM"]], env={**os.environ, "ADMIN_TOKEN": ADMIN})
try:
    wait_until_ready()
    teachers = add_school()
    check_five_shortages(teachers)
    check_a_year_of_shortages(teachers)
finally:
    server.terminate()
    server.wait()
