#!/usr/bin/env python3
"""Sends a school year to two copies of the built program, and compares their reports with a plain
model. The model is written from the spec, and shares nothing with the program."""
import collections
import concurrent.futures
import datetime
import functools
import itertools
import random

from server import call, hire_teacher, running

FIRST, LAST = datetime.date(2024, 1, 1), datetime.date(2024, 12, 31)
BUILDINGS = {1: range(1, 7), 2: range(7, 9)}
FLOORS = range(1, 9)
WHOLE_DAY = (0, 1440)
rng = random.Random(1)


def clock(minute):
    return f"{minute // 60:02}:{minute % 60:02}"


# The school. Each term has a timetable of its own, and there are holidays between them.
dates = [FIRST + datetime.timedelta(n) for n in range(366)]
Term = collections.namedtuple("Term", "id dates rotation holidays cancelled")


def rotation(days, opens):
    """The first day's periods are back to back, and the others have breaks."""
    return {
        day: [(start, start + 50) for start in range(opens + 10 * shift, 900, 50 + 5 * shift)]
        for shift, day in enumerate(days)
    }


terms = [
    Term(1, dates[245:355], rotation("ABC", 510), holidays=dates[301:306], cancelled=[dates[260]]),
    Term(2, dates[7:89], rotation("AB", 540), holidays=[dates[43]], cancelled=[dates[15], dates[19]]),
    Term(3, dates[105:201], rotation("CAB", 500), holidays=[], cancelled=[]),
]
day_of = {}
for term in terms:
    open_dates = [date for date in term.dates if date.weekday() < 5 and date not in term.holidays]
    for date, day in zip(open_dates, itertools.cycle(term.rotation)):
        if date not in term.cancelled:
            day_of[date] = (term, day)


def periods_on(date):
    return day_of[date][0].rotation[day_of[date][1]] if date in day_of else []


# Floor 1 has two carts, floor 2 three and so on, and the lower floors are the busier. During the
# year, carts change floors and buildings, grow, and go into storage.
homes = dict(enumerate([floor for floor in FLOORS for _ in range(floor + 1 if floor < 7 else 3)], 1))
locations = [(cart, FIRST, floor, 24) for cart, floor in homes.items()] + [
    (27, dates[200], 2, 24),
    (20, dates[150], 7, 24),
    (33, dates[60], 5, 30),
    (1, dates[120], 1, 28),
    (14, dates[280], 4, 24),
    (14, dates[250], None, 24),
]
repairs = [
    (cart, rng.randint(1, 4), since, since + datetime.timedelta(rng.randint(1, 40)))
    for cart in homes
    for since in rng.sample(dates, 3)
] + [(26, 5, dates[320], None)]

Lesson = collections.namedtuple("Lesson", "teacher date floor cart starts ends wanted got")
teachers = [floor for floor in FLOORS for _ in range(7 if floor <= 3 else 2 if floor == 8 else 4)]
lessons = []
for date, (teacher, floor) in itertools.product(dates, enumerate(teachers)):
    spans = [span for span in periods_on(date) if rng.random() < 0.2]
    if rng.random() < 0.1:
        starts = rng.randrange(481, 1000, 5)  # It never starts on a bell.
        spans.append((starts, starts + rng.randint(1, 120)))
    for starts, ends in spans:
        wanted = rng.randint(10, 32)
        cart = rng.choice([None, *homes])
        got = rng.choice([wanted, wanted // 2, 0]) if cart else 0
        lessons.append(Lesson(teacher, date, floor, cart, starts, ends, wanted, got))


def send_school():
    for building, floors in BUILDINGS.items():
        call("POST", "/buildings", {"name": f"Building {building}"})
        for floor in floors:
            call("POST", f"/buildings/{building}/floors", {"name": f"Floor {floor}"})
    for cart in homes:
        call("POST", "/carts", {"name": f"Cart {cart}"})
    for cart, since, floor, laptops in locations:
        call("PUT", f"/carts/{cart}/locations/{since}", {"floor_id": floor, "laptops": laptops})
    for cart, laptops, since, back_on in repairs:
        call("POST", "/repairs", {"cart_id": cart, "laptops": laptops, "since": since, "back_on": back_on})

    for term in terms:
        days = [
            {"name": day, "periods": [{"name": clock(a), "starts": clock(a), "ends": clock(b)} for a, b in periods]}
            for day, periods in term.rotation.items()
        ]
        call("POST", "/terms", {
            "name": "A term", "first_day": term.dates[0], "last_day": term.dates[-1],
            "timetable": {"rotation": days, "holidays": term.holidays, "cancelled": term.cancelled},
        })

    tokens = [hire_teacher() for _ in teachers]

    def log(lesson):
        body = {
            "floor_id": lesson.floor, "cart_id": lesson.cart, "date": lesson.date, "wanted": lesson.wanted,
            "got": lesson.got, "starts": clock(lesson.starts), "ends": clock(lesson.ends),
        }
        call("POST", "/lessons", body, tokens[lesson.teacher], copy=lesson.teacher % 2)

    with concurrent.futures.ThreadPoolExecutor(6) as pool:
        list(pool.map(log, lessons))


# The model.
by_date = collections.defaultdict(list)
for lesson in lessons:
    by_date[lesson.date].append(lesson)


def peak(some, window=WHOLE_DAY, field="wanted"):
    """A total can only rise when a lesson starts."""
    moments = {window[0]} | {each.starts for each in some if window[0] <= each.starts < window[1]}
    return max(sum(getattr(each, field) for each in some if each.starts <= at < each.ends) for at in moments)


def on(date, floors):
    return [lesson for lesson in by_date[date] if lesson.floor in floors]


held, in_cart, stood_on, working = {}, {}, {}, collections.Counter()
for date, cart in itertools.product(dates, homes):
    _, floor, laptops = max(each[1:] for each in locations if each[0] == cart and each[1] <= date)
    away = sum(n for id, n, since, back in repairs if id == cart and since <= date and (not back or date < back))
    held[date, cart] = laptops
    in_cart[date, cart] = laptops - away
    stood_on[date, cart] = floor
    working[date, floor] += laptops - away


def loans(date, floors):
    """What the floors' carts lent to other buildings. Each is shaped as a lesson that wants just that."""
    building = next(all_floors for all_floors in BUILDINGS.values() if floors[0] in all_floors)
    return [
        lesson._replace(wanted=lesson.got)
        for lesson in by_date[date]
        if lesson.got and lesson.floor not in building and stood_on[date, lesson.cart] in floors
    ]


def left(date, floors, window):
    return sum(working[date, floor] for floor in floors) - peak(on(date, floors) + loans(date, floors), window)


def windows(periods):
    return list(itertools.pairwise(sorted({*WHOLE_DAY, *itertools.chain(*periods)})))


def counts(window, date, floors):
    return window in periods_on(date) or any(window[0] <= each.starts < window[1] for each in on(date, floors))


def most_missing(date, floor, window):
    """Only the minutes of the floor's own lessons count."""
    own, lent = on(date, [floor]), loans(date, [floor])
    parts = [(max(each.starts, window[0]), min(each.ends, window[1])) for each in own]
    return max((peak(own + lent, part) - working[date, floor] for part in parts if part[0] < part[1]), default=0)


@functools.cache
def shortages(date, floor):
    """Maps each one's window to its missing laptops."""
    missing = {
        window: most_missing(date, floor, window)
        for window in windows(periods_on(date))
        if counts(window, date, [floor])
    }
    return {window: laptops for window, laptops in missing.items() if laptops > 0}


def spare(floor, days, window=WHOLE_DAY):
    return max(0, min(left(date, [floor], window) for date in days))


def summary(floors, days, window):
    short = [
        (floor, date, slot, missing)
        for date, floor in itertools.product(days, floors)
        for slot, missing in shortages(date, floor).items()
        if window in (slot, WHOLE_DAY)
    ]

    def figures(some_floors):
        return {
            "peak_demand": max(peak(on(date, some_floors), window) for date in days),
            "peak_use": max(peak(on(date, some_floors), window, "got") for date in days),
            "shortages": sum(floor in some_floors for floor, *_ in short),
        }

    def floor_summary(floor):
        some = [x for date in days for x in on(date, [floor]) if max(x.starts, window[0]) < min(x.ends, window[1])]
        return figures([floor]) | {
            "floor_id": floor,
            "name": f"Floor {floor}",
            "worst_shortage": max((missing for id, _, _, missing in short if id == floor), default=0),
            "spare": spare(floor, days, window),
            "lessons": len(some),
            "lessons_turned_away": sum(x.got < x.wanted for x in some),
            "laptops_turned_away": sum(x.wanted - x.got for x in some),
        }

    building, each_floor = figures(floors), [floor_summary(floor) for floor in floors]
    sum_of_peaks = sum(each["peak_demand"] for each in each_floor)
    assert building["peak_demand"] <= sum_of_peaks
    sharing = {
        "sum_of_floor_peaks": sum_of_peaks,
        "laptops_saved": sum_of_peaks - building["peak_demand"],
        "shortages_prevented": sum(left(date, floors, slot) >= 0 for _, date, slot, _ in short),
    }
    return building | {"dates": len(days), "sharing": sharing, "floors": each_floor}


def period_summaries(floors, days):
    in_order = sorted(terms, key=lambda term: term.dates[0])
    for group in [(term, day) for term in in_order for day in term.rotation] + [None]:
        some_days = [date for date in days if day_of.get(date) == group]
        periods = group[0].rotation[group[1]] if group else []
        for window in windows(periods):
            if any(counts(window, date, floors) for date in some_days):
                yield summary(floors, some_days, window) | {
                    "term_id": group and group[0].id,
                    "day": group and group[1],
                    "period": clock(window[0]) if window in periods else None,
                    "starts": clock(window[0]),
                    "ends": clock(window[1]),
                }


def cart_summary(cart, days):
    asked = {date: [x for x in by_date[date] if x.cart == cart] for date in days}
    used = {date: peak(some, field="got") for date, some in asked.items()}
    unused = [in_cart[date, cart] - used[date] for date in days if used[date] or held[date, cart]]
    return {
        "cart_id": cart,
        "name": f"Cart {cart}",
        "peak_demand": max(map(peak, asked.values())),
        "peak_use": max(used.values()),
        "lessons": sum(map(len, asked.values())),
        "dates_used": sum(used[date] > 0 for date in days),
        "dates_idle": sum(used[date] == 0 < in_cart[date, cart] for date in days),
        "spare": max(0, min(unused, default=0)),
    }


def check_same(shown, expected):
    for shown_row, expected_row in zip(shown, expected, strict=True):
        assert shown_row == expected_row, (shown_row, expected_row)


def check_moves(plan, floors, days):
    short = {floor: [missing for date in days for missing in shortages(date, floor).values()] for floor in floors}
    all_spare = sum(spare(floor, days) for floor in floors)
    assert (plan["dates"], plan["shortages"], plan["spare"]) == (len(days), sum(map(len, short.values())), all_spare)

    @functools.cache
    def prevented_on(floor, extra):
        return sum(missing <= extra for missing in short[floor])

    def prevented(extras):
        return sum(map(prevented_on, floors, extras))

    change = collections.Counter()
    for move in plan["moves"]:
        assert move["shortages_prevented"] == prevented_on(move["to"]["floor_id"], move["to"]["laptops"])
        assert all(end["name"] == f"Floor {end['floor_id']}" for end in [move["to"], *move["from"]])
        change[move["to"]["floor_id"]] += move["to"]["laptops"]
        change.subtract({source["floor_id"]: source["laptops"] for source in move["from"]})
    assert sum(change[floor] for floor in floors) == 0 and set(change) <= set(floors)
    assert all(-change[floor] <= spare(floor, days) for floor in floors)

    ways = itertools.product(*[{0, *short[floor]} for floor in floors])
    best = max(prevented(way) for way in ways if sum(way) <= all_spare)
    assert plan["shortages_prevented"] == prevented([change[floor] for floor in floors]) == best


def could_do_without(floor, carts, days, window):
    for date in days:
        kept = [in_cart[date, cart] for cart in homes if stood_on[date, cart] == floor and cart not in carts]
        classes = on(date, [floor]) + loans(date, [floor])
        at_once = peak([each._replace(wanted=1) for each in classes], window)
        if peak(classes, window) > sum(kept) or at_once > sum(laptops > 0 for laptops in kept):
            return False
        all_carts = [in_cart[date, cart] for cart in homes if stood_on[date, cart] == floor]
        for at in range(*window):
            going_on = [each.wanted for each in classes if each.starts <= at < each.ends]
            pairs = zip(*(sorted(sizes, reverse=True) for sizes in (going_on, kept, all_carts)))
            if any(cart < needed and cart < with_none_sent for needed, cart, with_none_sent in pairs):
                return False
    return True


def on_loan(floors, days, window):
    return {x.cart for date in days for x in loans(date, floors) if max(x.starts, window[0]) < min(x.ends, window[1])}


def offered_carts(floors, days, window):
    """Maps each one to its laptops, in order."""
    lent = on_loan(floors, days, window)
    laptops = {cart: min(in_cart[date, cart] for date in days) for cart in homes}
    offered = {}
    for cart in sorted(homes, key=lambda cart: (-laptops[cart], cart)):
        floor, *others = {stood_on[date, cart] for date in days}
        if laptops[cart] and floor in floors and not others and cart not in lent:
            if could_do_without(floor, [*offered, cart], days, window):
                offered[cart] = laptops[cart]
    return offered


def best_way(offered, home, short, limit):
    """Tries every way, in the order that settles a tie. A cart does nothing for a floor with no shortage."""
    @functools.cache
    def prevented_on(floor, laptops):
        return sum(missing <= laptops for missing in short[floor])

    def prevented(way):
        return sum(prevented_on(floor, sum(offered[cart] for cart, to in way if to == floor)) for floor in short)

    ways = (
        list(zip(carts, places))
        for count in range(limit + 1)
        for carts in itertools.combinations(offered, count)
        for places in itertools.product(*[[floor for floor in short if floor != home[cart]] for cart in carts])
    )
    way = max(ways, key=prevented)
    return way, prevented(way)


def dates_and_window(row, days):
    days = [date for date in days if date in day_of]
    days = [date for date in days if (day_of[date][0].id, day_of[date][1]) == (row["term_id"], row["day"])]
    [window] = [window for window in periods_on(days[0]) if clock(window[0]) == row["starts"]]
    return days, window


def rota_row(demand_row, floors, days, limit):
    days, window = dates_and_window(demand_row, days)
    missing = {floor: [shortages(date, floor).get(window) for date in days] for floor in floors}
    short = {floor: list(filter(None, some)) for floor, some in missing.items() if any(some)}

    offered = offered_carts(floors, days, window)
    home = {cart: stood_on[days[0], cart] for cart in offered}
    way, prevented = best_way(offered, home, short, limit)

    def named(floor):
        return {"floor_id": floor, "name": f"Floor {floor}"}

    return {key: demand_row[key] for key in ["term_id", "day", "period", "starts", "ends", "dates", "shortages"]} | {
        "shortages_prevented": prevented,
        "carts_offered": len(offered),
        "carts": [
            {
                "cart_id": cart, "name": f"Cart {cart}", "laptops": offered[cart],
                "from": named(home[cart]), "to": named(to), "stays": False,
            }
            for cart, to in way
        ],
    }


def wanted_next(rows):
    """Yields each cart that the next row of its day sends to the same floor, with both rows."""
    for row, next_row in itertools.pairwise(rows):
        if (row["term_id"], row["day"]) == (next_row["term_id"], next_row["day"]):
            for cart in row["carts"]:
                if any((cart["cart_id"], cart["to"]) == (each["cart_id"], each["to"]) for each in next_row["carts"]):
                    yield cart, row, next_row


waits = collections.Counter()


def leave_carts(rows, floors, all_days):
    for cart, row, next_row in wanted_next(rows):
        days, (_, ends) = dates_and_window(row, all_days)
        _, (starts, _) = dates_and_window(next_row, all_days)
        away = [each["cart_id"] for each in row["carts"] if each["stays"]] + [cart["cart_id"]]
        cart["stays"] = ends == starts or (
            cart["cart_id"] not in on_loan(floors, days, (ends, starts))
            and could_do_without(cart["from"]["floor_id"], away, days, (ends, starts))
        )
        stays = "stays with no break" if ends == starts else "stays through a break"
        waits[stays if cart["stays"] else "is needed in between"] += 1


def check_rota(rota, demand, floors, days, limit):
    """The demand report has been checked already."""
    rows = [rota_row(row, floors, days, limit) for row in demand["periods"] if row["period"] and row["shortages"]]
    leave_carts(rows, floors, days)
    check_same(rota["periods"], rows)
    assert rota == {
        "dates": len(days),
        "shortages": demand["overall"]["shortages"],
        "shortages_prevented": sum(row["shortages_prevented"] for row in rows),
        "trips": sum((len(row["carts"]) - sum(cart["stays"] for cart in row["carts"])) * row["dates"] for row in rows),
        "periods": rows,
    }


def check_range(first, last, day=None, carts=3):
    query = f"from={first}&to={last}" + (f"&day={day}" if day else "")
    asked = [date for date in dates if first <= date <= last and day in (None, day_of.get(date, (None, None))[1])]
    for building, floors in BUILDINGS.items():
        days = [date for date in asked if on(date, floors) or loans(date, floors)]
        report = call("GET", f"/buildings/{building}/demand?{query}", copy=1)
        check_same([report["overall"]], [summary(floors, days, WHOLE_DAY)])
        check_same(report["periods"], period_summaries(floors, days))
        assert sum(row["shortages"] for row in report["periods"]) == report["overall"]["shortages"]
        check_moves(call("GET", f"/buildings/{building}/moves?{query}"), floors, days)
        check_rota(call("GET", f"/buildings/{building}/rota?{query}&carts={carts}"), report, floors, days, carts)

    days = [date for date in asked if by_date[date]]
    check_same(call("GET", f"/carts/use?{query}")["carts"], [cart_summary(cart, days) for cart in homes])


def check_reports():
    check_range(FIRST, LAST)
    check_range(FIRST, LAST, "C", carts=1)
    check_range(dates[80], dates[120])
    check_range(dates[50], dates[270], "A", carts=4)

    # There has to be a choice to make, or this would show little.
    plan = call("GET", f"/buildings/1/moves?from={FIRST}&to={LAST}")
    assert 0 < plan["shortages_prevented"] < plan["shortages"] and len(plan["moves"]) > 1, plan
    print(f"{len(lessons)} lessons, {plan['shortages']} shortages, {plan['shortages_prevented']} prevented")

    rota = call("GET", f"/buildings/1/rota?from={FIRST}&to={LAST}")
    assert any(len({cart["to"]["floor_id"] for cart in row["carts"]}) > 1 for row in rota["periods"]), rota
    assert any(row["carts_offered"] > 3 and row["shortages_prevented"] < row["shortages"] for row in rota["periods"])
    assert set(waits) == {"stays with no break", "stays through a break", "is needed in between"}, waits
    print(f"the rota prevents {rota['shortages_prevented']} in {rota['trips']} trips", dict(waits))


with running(copies=2):
    send_school()
    check_reports()
