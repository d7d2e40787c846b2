# Laptop Cart Demand

This service shows a school where its laptops run short, and where they sit idle. Teachers log how
many they wanted and got in each lesson, and technicians record repairs and where the carts stand.
The principal then has four reports:

- **The demand report** shows each floor's peaks, shortages and spare laptops, and what sharing would
  save.
- **The moves** say which laptops to move to another floor, and leave there.
- **The rota** says which whole carts to wheel to another floor, period by period.
- **The carts' report** shows how much each cart is used.

Before you act on one, read [What can mislead you](#what-can-mislead-you).

## From an empty database to the reports
You need Stet, Postgres 14 or later, and curl 7.82 or later. Start the server from this folder. It
makes its own development database, and listens on port 8080.

    export ADMIN_TOKEN=$(openssl rand -hex 16)
    echo $ADMIN_TOKEN
    stet run

That token signs in as account 1, a principal. Export the same `ADMIN_TOKEN` in a second shell, and
run this there. It sets up a building, a term and two carts, logs two lessons on Ground that didn't get
enough laptops, and asks for the reports.

```sh
api() { path=$1; shift; curl -s "127.0.0.1:8080$path" -H "Authorization: Bearer $ADMIN_TOKEN" "$@"; echo; }

api /buildings --json '{"name": "Main"}'
api /buildings/1/floors --json '{"name": "Ground"}'
api /buildings/1/floors --json '{"name": "First"}'
api /terms --json '{"name": "Autumn", "first_day": "2026-09-07", "last_day": "2026-12-18", "timetable": {
  "holidays": ["2026-10-26"], "rotation": [
    {"name": "A", "periods": [{"name": "P1", "starts": "09:00", "ends": "10:00"},
                              {"name": "P2", "starts": "10:20", "ends": "11:20"}]},
    {"name": "B", "periods": [{"name": "P1", "starts": "09:30", "ends": "10:30"}]}]}}'

api /carts --json '{"name": "Red"}'
api /carts --json '{"name": "Blue"}'
api /carts/1/locations/2026-09-01 -X PUT --json '{"floor_id": 1, "laptops": 20}'
api /carts/2/locations/2026-09-01 -X PUT --json '{"floor_id": 2, "laptops": 30}'
api /repairs --json '{"cart_id": 1, "laptops": 2, "since": "2026-09-04", "note": "cracked screens"}'

api /lessons --json '{"floor_id": 1, "cart_id": 1, "date": "2026-09-07",
  "starts": "09:00", "ends": "10:00", "wanted": 28, "got": 18}'
api /lessons --json '{"floor_id": 1, "cart_id": 1, "date": "2026-09-07",
  "starts": "10:20", "ends": "11:20", "wanted": 25, "got": 18}'

api '/buildings/1/demand?from=2026-09-07&to=2026-12-18'
api '/buildings/1/moves?from=2026-09-07&to=2026-12-18'
api '/buildings/1/rota?from=2026-09-07&to=2026-12-18'
api '/carts/use?from=2026-09-07&to=2026-12-18'
```

In a real school, make an account for each person with `POST /accounts`, and give them the token from
`POST /accounts/:id/token`.

For production, build the server with `stet release`. It needs the settings `DATABASE_URL` and
`ADMIN_TOKEN`, and also reads `HOST`, `PORT` and `HOSTS`. To replace the admin's token, change the
setting and restart.

## Reading the reports
A report covers the dates that you ask for. With `?day=B` it covers only the B days among them, and its
advice is for B days only. The examples below are the replies for the school above.

### The demand report
A lesson's demand is what it wanted, and belongs to the lesson's floor. Laptops belong to the floor
where their cart stood. What a lesson gets from a cart in another building is a *loan* from that cart's
floor. Those laptops are gone from the floor for the lesson's minutes, but they add nothing to its
demand, use or lessons.

The report gives these figures `overall`, and again for each of the rotation's `periods`.

| Figure | Meaning |
|-|-|
| `peak_demand`, `peak_use` | The most laptops that were wanted, or got, at once on any date |
| `shortages` | How often a floor's lessons wanted more than were working there and not on loan, counted once for each date and period. A loan alone is never a shortage |
| `worst_shortage` | The most that were missing in one of those: what the lessons wanted, plus the loans, less the working laptops |
| `spare` | The fewest working laptops that a floor had left in any minute, after its lessons' demand and its loans. It's never below 0 |
| `lessons_turned_away`, `laptops_turned_away` | Lessons that got fewer than they wanted, and by how many in all |
| `sharing.laptops_saved` | The sum of the floors' peaks, less the building's peak |
| `sharing.shortages_prevented` | Shortages in a period in which the building as a whole always had enough for its lessons and loans. Moves can prevent others too |

### The moves
This reply says: "Move 10 laptops from First to Ground. That would have prevented both shortages."

```json
{"dates": 1, "shortages": 2, "spare": 30, "shortages_prevented": 2, "moves": [
  {"to": {"floor_id": 1, "name": "Ground", "laptops": 10},
   "from": [{"floor_id": 2, "name": "First", "laptops": 10}], "shortages_prevented": 2}]}
```

There are up to five moves, with the most helpful first, and you can make them all together. They stay
inside the building. A move can draw on several floors, and can take part of a cart. A floor only gives
up laptops that it had spare on every one of the report's dates.

### The rota
This reply says: "On day A, in P1, wheel Blue from First to Ground, and leave it there for P2. Bring it
back after that."

```json
{"dates": 1, "shortages": 2, "shortages_prevented": 2, "trips": 1, "periods": [
  {"term_id": 1, "day": "A", "period": "P1", "starts": "09:00", "ends": "10:00",
   "dates": 1, "shortages": 1, "shortages_prevented": 1, "carts_offered": 1, "carts": [
    {"cart_id": 2, "name": "Blue", "laptops": 30,
     "from": {"floor_id": 2, "name": "First"}, "to": {"floor_id": 1, "name": "Ground"}, "stays": true}]},
  {"term_id": 1, "day": "A", "period": "P2", "starts": "10:20", "ends": "11:20",
   "dates": 1, "shortages": 1, "shortages_prevented": 1, "carts_offered": 1, "carts": [
    {"cart_id": 2, "name": "Blue", "laptops": 30,
     "from": {"floor_id": 2, "name": "First"}, "to": {"floor_id": 1, "name": "Ground"}, "stays": false}]}]}
```

There's a row for each named period that had a shortage, even if no cart can be sent. Time outside the
periods gets no row, but its shortages are in the total. Each row's carts are chosen alone, from that
period's dates, so a floor that's busy in one period can still send a cart in another. A floor that
sends carts keeps enough laptops, and a cart for each lesson and loan. That cart is large enough, or as
large as it would have been anyway.

| Figure | Meaning |
|-|-|
| `carts_offered` | How many carts their floors could have done without, all together, whatever the limit in `?carts=` |
| `carts` | The offered carts that prevent the most shortages. Each goes whole, for the whole period |
| A cart's `laptops` | The fewest that it had working on any of the row's dates |
| A cart's `stays` | `true` if it's left where it is for the next row, and `false` if it goes back after the period |
| `shortages_prevented` | Shortages in which no more were missing than the `laptops` sent to that floor |
| `trips` | Each row's carts that don't stay, times its dates, added up |

A cart stays when the very next row of the same day sends it to the same floor, unless it was on loan
in between or its own floor needed it then. It prevents no shortage while it waits.

### The carts' report
Each cart has its peak demand and use. Its `dates_idle` are those on which it had working laptops and
lent none, and its `spare` is the fewest working laptops that it had left over.

## What can mislead you
**A class can still go without when you follow the advice.**
- Follow either the rota or one list of moves. They count on the same spare laptops, so it isn't safe
  to combine the two, or lists from different reports.
- Carts are only matched to classes on a floor that sends one in the rota. One cart of 30 that arrives
  counts as serving three classes of 10, and the moves only count laptops by the floor.
- Borrowing inside a building isn't protected. If a class on Second gets by on First's cart, Second
  shows as short and the cart as spare, so the advice may send it to Ground.
- A loan is paired with a cart by its size alone, whichever cart it came from. Say that First has carts
  of 30, 30 and 10, a class of 28, and a loan of 5 from a 30. The rota may send a 30 away, which only
  works if the borrower takes the small cart from then on.
- A shortage is prevented for its period only. If the lesson runs on, the cart may leave in the middle
  of it.

**A report can miss a shortage, or give poor advice.**
- Time outside the periods counts for a floor only if one of its own lessons starts in it. So if a
  double lesson runs through a break, and its cart is lent for just that break, no shortage is shown.
- A report advises on its own dates, even if carts have moved since. It repeats advice that you've
  already followed, until you ask about later dates.
- One bad date can remove all of the advice, since spare laptops have to have been there on every date,
  even one when the floor had no cart. One summer lesson can leave a year's report with nothing spare,
  so choose `from` and `to` to leave out dates when the carts were in storage.

**The records can invent a shortage.**
- Every logged lesson is demand. If one cart refused you and another served you, log the lesson once,
  with the cart that served, or it counts twice. If you drew on two carts, log two lessons and split
  `wanted` between them.
- A location holds for a whole date. If a cart moves at noon and is recorded from that date, its old
  floor looks short that morning.
- A repair that's sent twice without an `Idempotency-Key` counts twice.

## Routes
Each needs a bearer token, apart from `GET /healthz`. A technician may do all that a teacher may,
and a principal all that a technician may.

| Who | Route | Takes |
|-|-|-|
| Teacher | `POST /lessons` | `floor_id`, `date`, `starts`, `ends`, `wanted`, `got`, and `cart_id` unless `got` is 0 |
| | `GET /lessons`, `DELETE /lessons/:id` | `?date=`, `?floor_id=`. Only a principal reaches others' lessons |
| | `GET /carts` | `?on=` a date, or else today in UTC. Shows each cart's floor and working laptops |
| | `GET /buildings`, `/buildings/:id/floors`, `/carts/:id/locations`, `/terms`, `/terms/:id/calendar` | |
| Technician | `POST /carts` | `name` |
| | `PUT`, `DELETE /carts/:id/locations/:since` | `floor_id`, which is null for storage, and `laptops`, counting any in repair |
| | `POST /repairs`, `PATCH`, `DELETE /repairs/:id` | `cart_id`, `laptops`, `since`, and optionally `back_on` and `note` |
| | `GET /repairs` | `?cart_id=`, and `?open=true` for those with no `back_on` |
| Principal | `GET`, `POST /accounts` | `name`, and `role`: `teacher`, `technician` or `principal` |
| | `POST`, `DELETE /accounts/:id/token` | Hands out a new token, or withdraws it. Account 1 gets 409 |
| | `POST /buildings`, `/buildings/:id/floors` | `name` |
| | `POST /terms`, `PUT`, `DELETE /terms/:id` | As above |
| | `GET /buildings/:id/demand`, `/buildings/:id/moves`, `/carts/use` | `?from=` and `?to=`, both included, and optionally `?day=` of the rotation |
| | `GET /buildings/:id/rota` | The same, and `?carts=`, the most to send in one period: 1 to 6, and 3 by default |

A list takes `limit`, and `after` with the last page's `next`. A write may have an `Idempotency-Key`.
To correct a lesson, delete it and log it again.

A rotation steps on each of its `weekdays` (1 to 5 by default, from Monday). It waits over
`holidays`, and loses a day on `cancelled` dates. NOTES.md has the finer rules.

## What's proved, and what's only tested
`stet prove --thorough` checks the proofs, and `stet test --thorough --scripts` runs the tests.

### Proved
The proofs start from the rows that SQL returns, and end at the report that each route sends, before
it's written as JSON. They don't rule out anything in [What can mislead you](#what-can-mislead-you).

In the demand report:
- Each floor's figures come from its own lessons, loans and working laptops. Without `?day=`, no date
  with a lesson or a loan is left out.
- Peak demand is exactly the most that was wanted in any one minute, and a floor's peak use the most
  that was got. Back-to-back lessons never overlap, and a building's peak is never more than the sum of
  its floors' peaks.
- The shortages, the worst shortage, a floor's spare laptops and the figures for sharing are exact.
- If a floor's lessons wanted more than were working there in any minute, it's shown with a shortage at
  least that deep. In the periods, that also holds with its laptops on loan counted as gone.

In the moves:
- With every move made, a floor that gave up laptops still has enough for its lessons and its loans,
  in every minute of the report's dates.
- There are at most five moves, all inside the building and each to a different floor. A move's
  sources add up to what arrives, and it prevents as many shortages as it says.
- No other moves to five floors or fewer would have prevented more, using only spare laptops.

In the rota, on each of a row's dates:
- Each cart that's sent stood on its `from` floor, with its `laptops` working, and wasn't on loan. It
  goes to one other floor of the building, and no two rows for one day share a minute.
- A floor that sent carts has enough laptops in every minute, and a cart for each lesson and loan. When
  they're paired by size, each one's cart is large enough, or as large as with nothing sent.
- A row sends only offered carts, within the limit, and prevents as many shortages as it says. No
  other way to send them would have prevented more.
- A cart only stays if the next row sends it to the same floor, and always does if that row starts at
  once. While it waits, it wasn't on loan, and its own floor still has enough.

In the carts' report, a cart's peaks and spare laptops are exact for the lessons and laptops that were
found for it, and more repairs never raise its spare. Finding those is only tested.

### Checked by the database
On every write, it checks that a lesson ends after it starts and got no more than it wanted, that terms
don't overlap and that a cart's repairs fit in it. It also refuses a second lesson with the same
teacher, date, start and cart.

### Only tested
- The SQL is only tested. It picks the lessons and terms, finds the loans and counts the working
  laptops, so it isn't proved that a laptop in repair never counts as working. src/stock.tests and
  src/loans.tests compare it with models.
- The rota's safety relies on no date or cart being counted twice, and no date coming from outside the
  range. That's tested, as are the calendar, the refusal of a mistyped timetable, the dates that
  `?day=` keeps and the periods that the demand report shows.
- An empty rota would meet its proofs. Tests check that every period with a shortage gets a row, that
  every cart that could be offered or could wait is, and that waiting changes no row's carts.
- Tests check the order of the moves, how the moves and the rota settle a tie, and which cart goes back
  if a floor can't spare them all.
- The remaining figures are only tested: the counts of dates, lessons and those turned away, a
  building's exact peak use, a cart's used and idle dates, and the rota's `trips`, its rows'
  `shortages` and its carts' names.
- Tests check who may call each route, and that a write is refused if its token is withdrawn or
  replaced on the way. They also check that no reply to another teacher or a technician depends on a
  teacher's log, apart from the gaps in lessons' ids.

test/school_year.py compares every figure of a year's reports with a plain model, and
test/many_laptops.py times the moves with 200,000 laptops spare. On four cores, a report on 100,000
lessons takes about a second, or up to three with many carts. One on 500,000 takes under three, with
about 210 MB of memory.
