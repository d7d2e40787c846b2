#!/usr/bin/env python3
"""Sends a school year to two copies of the built program, and compares their reports with a plain
model. The model is written from the spec, and shares nothing with the program."""
import collections
import concurrent.futures
import datetime
import functools
import http.client
import itertools
import json
import os
import random
import subprocess
import time

ADMIN = "the-admin-token-for-this-script"
PORTS = [int(os.environ["PORT"]), int(os.environ["PORT"]) + 1]
FIRST, LAST = datetime.date(2024, 1, 1), datetime.date(2024, 12, 31)
RANGE = f"from={FIRST}&to={LAST}"
FLOORS = range(1, 7)
CART_SIZE = 24
ROTATION = {
    day: [(start, start + 50) for start in range(510 + 10 * shift, 900, 50 + 5 * shift)]
    for shift, day in enumerate("ABC")
}
rng = random.Random(1)


def call(method, path, body=None, token=ADMIN, copy=0):
    connection = http.client.HTTPConnection("127.0.0.1", PORTS[copy], timeout=60)
    headers = {"authorization": f"Bearer {token}", "content-type": "application/json"}
    connection.request(method, path, None if body is None else json.dumps(body, default=str), headers)
    reply = connection.getresponse()
    text = reply.read()
    connection.close()
    assert reply.status < 300, (method, path, body, reply.status, text)
    return json.loads(text)


def clock(minute):
    return f"{minute // 60:02}:{minute % 60:02}"


# The school. Floor 1 has two carts, floor 2 three and so on, and the lower floors are the busier.
dates = [FIRST + datetime.timedelta(n) for n in range(366)]
day_of = dict(zip([date for date in dates if date.weekday() < 5], itertools.cycle(ROTATION)))
homes = dict(enumerate([floor for floor in FLOORS for _ in range(floor + 1)], 1))
locations = [(cart, FIRST, floor) for cart, floor in homes.items()] + [(27, dates[200], 2)]
repairs = [
    (cart, rng.randint(1, 4), since, since + datetime.timedelta(rng.randint(1, 40)))
    for cart in homes
    for since in rng.sample(dates, 3)
]

Lesson = collections.namedtuple("Lesson", "teacher date floor cart starts ends wanted got")
teachers = [floor for floor in FLOORS for _ in range(7 if floor <= 3 else 4)]
lessons = []
for date, (teacher, floor) in itertools.product(dates, enumerate(teachers)):
    periods = ROTATION.get(day_of.get(date), [])
    spans = [span for span in periods if rng.random() < 0.2]
    if rng.random() < 0.1:
        starts = rng.randrange(481, 1000, 5)  # It never starts on a bell.
        spans.append((starts, starts + rng.randint(1, 120)))
    for starts, ends in spans:
        wanted = rng.randint(10, 32)
        cart = rng.choice([None, *homes])
        got = rng.choice([wanted, wanted // 2, 0]) if cart else 0
        lessons.append(Lesson(teacher, date, floor, cart, starts, ends, wanted, got))


def send_school():
    call("POST", "/buildings", {"name": "Main"})
    for floor in FLOORS:
        call("POST", "/buildings/1/floors", {"name": f"Floor {floor}"})
    for cart in homes:
        call("POST", "/carts", {"name": f"Cart {cart}"})
    for cart, since, floor in locations:
        call("PUT", f"/carts/{cart}/locations/{since}", {"floor_id": floor, "laptops": CART_SIZE})
    for cart, laptops, since, back_on in repairs:
        call("POST", "/repairs", {"cart_id": cart, "laptops": laptops, "since": since, "back_on": back_on})

    rotation = [
        {"name": day, "periods": [{"name": clock(a), "starts": clock(a), "ends": clock(b)} for a, b in periods]}
        for day, periods in ROTATION.items()
    ]
    call("POST", "/terms", {"name": "2024", "first_day": FIRST, "last_day": LAST, "timetable": {"rotation": rotation}})

    ids = [call("POST", "/accounts", {"name": "A teacher", "role": "teacher"})["id"] for _ in teachers]
    tokens = [call("POST", f"/accounts/{id}/token")["token"] for id in ids]

    def log(lesson):
        body = {
            "floor_id": lesson.floor, "cart_id": lesson.cart, "date": lesson.date, "wanted": lesson.wanted,
            "got": lesson.got, "starts": clock(lesson.starts), "ends": clock(lesson.ends),
        }
        call("POST", "/lessons", body, tokens[lesson.teacher], copy=lesson.teacher % 2)

    with concurrent.futures.ThreadPoolExecutor(6) as pool:
        list(pool.map(log, lessons))


# The model.
by_date = collections.defaultdict(list)
for lesson in lessons:
    by_date[lesson.date].append(lesson)


def peak(some, window=(0, 1440), field="wanted"):
    """A total can only rise when a lesson starts."""
    moments = {window[0]} | {each.starts for each in some if window[0] <= each.starts < window[1]}
    return max(sum(getattr(each, field) for each in some if each.starts <= at < each.ends) for at in moments)


def on(date, floors):
    return [lesson for lesson in by_date[date] if lesson.floor in floors]


working = collections.Counter()
for date, cart in itertools.product(dates, homes):
    floor = max((since, floor) for id, since, floor in locations if id == cart and since <= date)[1]
    working[date, floor] += CART_SIZE - sum(n for id, n, since, back in repairs if id == cart and since <= date < back)


def shortages(floor):
    """Returns each one's date, window and missing laptops."""
    found = []
    for date in by_date:
        some, periods = on(date, [floor]), ROTATION.get(day_of.get(date), [])
        for window in itertools.pairwise(sorted({0, 1440, *itertools.chain(*periods)})):
            if window in periods or any(window[0] <= each.starts < window[1] for each in some):
                found.append((date, window, peak(some, window) - working[date, floor]))
    return [each for each in found if each[2] > 0]


def check_reports():
    short = {floor: shortages(floor) for floor in FLOORS}
    spare = {f: max(0, min(working[date, f] - peak(on(date, [f])) for date in by_date)) for f in FLOORS}

    report = call("GET", f"/buildings/1/demand?{RANGE}", copy=1)
    assert report["overall"]["peak_demand"] == max(peak(some) for some in by_date.values())
    assert report["overall"]["sharing"]["shortages_prevented"] == sum(
        peak(by_date[date], window) <= sum(working[date, floor] for floor in FLOORS)
        for date, window, _ in itertools.chain(*short.values())
    )
    for floor, shown in zip(FLOORS, report["overall"]["floors"], strict=True):
        assert (shown["shortages"], shown["spare"]) == (len(short[floor]), spare[floor]), shown
        assert shown["peak_use"] == max(peak(on(date, [floor]), field="got") for date in by_date)
        assert shown["laptops_turned_away"] == sum(x.wanted - x.got for x in lessons if x.floor == floor)

    assert sum(row["period"] is not None for row in report["periods"]) == sum(map(len, ROTATION.values()))
    assert sum(row["shortages"] for row in report["periods"]) == report["overall"]["shortages"]
    for row in report["periods"]:
        window = [int(row[end][:2]) * 60 + int(row[end][3:]) for end in ("starts", "ends")]
        days = [date for date in by_date if day_of.get(date) == row["day"]]
        peaks = [max(peak(on(date, [floor]), window) for date in days) for floor in FLOORS]
        assert [shown["peak_demand"] for shown in row["floors"]] == peaks, row
        assert row["peak_demand"] == max(peak(by_date[date], window) for date in days) <= sum(peaks)

    for cart, shown in zip(homes, call("GET", f"/carts/use?{RANGE}")["carts"], strict=True):
        used = [peak([x for x in some if x.cart == cart], field="got") for some in by_date.values()]
        assert (shown["peak_use"], shown["dates_idle"]) == (max(used), used.count(0)), shown

    plan = call("GET", f"/buildings/1/moves?{RANGE}")
    change = collections.Counter()
    for move in plan["moves"]:
        change[move["to"]["floor_id"]] += move["to"]["laptops"]
        change.subtract({source["floor_id"]: source["laptops"] for source in move["from"]})
    assert sum(change.values()) == 0 and all(-change[floor] <= spare[floor] for floor in FLOORS)

    @functools.cache
    def prevented_on(floor, extra):
        return sum(missing <= extra for _, _, missing in short[floor])

    def prevented(extras):
        return sum(map(prevented_on, FLOORS, extras))

    ways = itertools.product(*[{0, *(missing for _, _, missing in short[floor])} for floor in FLOORS])
    best = max(prevented(way) for way in ways if sum(way) <= sum(spare.values()))
    assert plan["shortages_prevented"] == prevented([change[floor] for floor in FLOORS]) == best

    # There has to be a choice to make, or this would show little.
    assert 0 < best < plan["shortages"] and len(plan["moves"]) > 1, plan
    print(f"{len(lessons)} lessons, {plan['shortages']} shortages, {best} prevented")


def wait_until_ready(copy):
    for _ in range(600):
        try:
            return call("GET", "/buildings", copy=copy)
        except ConnectionError:
            time.sleep(0.1)
    raise TimeoutError("the server didn't start")


servers = [
    subprocess.Popen([os.environ["PROGRAM"]], env={**os.environ, "PORT": str(port), "ADMIN_TOKEN": ADMIN})
    for port in PORTS
]
try:
    wait_until_ready(0)
    wait_until_ready(1)
    send_school()
    check_reports()
finally:
    for server in servers:
        server.terminate()
        server.wait()
