# Laptop Cart Demand

An HTTP service on Postgres that finds where a school's laptops run short. Teachers log how many
they wanted and got, and technicians record repairs and where the carts are. The principal sees peak
demand by cart, floor and period, spare machines, what sharing would save, up to five moves that
would have prevented the most shortages, and a rota that sends whole carts where each period needs
them. NOTES.md has the rules.

## Running it
Postgres 14 or later has to be installed.

    export ADMIN_TOKEN=$(openssl rand -hex 16)
    stet run        # serves http://127.0.0.1:8080, on a development database

`stet release` builds it for production, where it needs `DATABASE_URL` and `ADMIN_TOKEN`, and also
reads `HOST`, `PORT` and `HOSTS`. `ADMIN_TOKEN` signs in as account 1, a principal. To replace it,
change the setting and restart. In a shell that has it:

```sh
api() { path=$1; shift; curl -s "127.0.0.1:8080$path" -H "Authorization: Bearer $ADMIN_TOKEN" "$@"; echo; }

api /buildings --json '{"name": "Main"}'
api /buildings/1/floors --json '{"name": "Ground"}'
api /buildings/1/floors --json '{"name": "First"}'
api /terms --json '{"name": "Autumn", "first_day": "2026-09-07", "last_day": "2026-12-18", "timetable": {
  "holidays": ["2026-10-26"], "rotation": [
    {"name": "A", "periods": [{"name": "P1", "starts": "09:00", "ends": "10:00"},
                              {"name": "P2", "starts": "10:20", "ends": "11:20"}]},
    {"name": "B", "periods": [{"name": "P1", "starts": "09:30", "ends": "10:30"}]}]}}'

api /carts --json '{"name": "Red"}'
api /carts --json '{"name": "Blue"}'
api /carts/1/locations/2026-09-01 -X PUT --json '{"floor_id": 1, "laptops": 20}'
api /carts/2/locations/2026-09-01 -X PUT --json '{"floor_id": 2, "laptops": 30}'
api /repairs --json '{"cart_id": 1, "laptops": 2, "since": "2026-09-04", "note": "cracked screens"}'

api /lessons --json '{"floor_id": 1, "cart_id": 1, "date": "2026-09-07",
  "starts": "09:00", "ends": "10:00", "wanted": 28, "got": 18}'
api /lessons --json '{"floor_id": 1, "cart_id": 1, "date": "2026-09-07",
  "starts": "10:20", "ends": "11:20", "wanted": 25, "got": 18}'

api '/buildings/1/demand?from=2026-09-07&to=2026-12-18'
api '/buildings/1/moves?from=2026-09-07&to=2026-12-18'   # 10 laptops from First to Ground
api '/buildings/1/rota?from=2026-09-07&to=2026-12-18'    # Blue to Ground, in day A's P1 and P2
api '/carts/use?from=2026-09-07&to=2026-12-18'
```

## Routes
Each needs a bearer token, apart from `GET /healthz`. A technician may do all that a teacher may,
and a principal all that a technician may.

| Who | Route | Takes |
|-|-|-|
| Teacher | `POST /lessons` | `floor_id`, `date`, `starts`, `ends`, `wanted`, `got`, and `cart_id` unless `got` is 0 |
| | `GET /lessons`, `DELETE /lessons/:id` | `?date=`, `?floor_id=`. Only a principal reaches others' lessons |
| | `GET /carts` | `?on=` a date, or else today in UTC. Shows each cart's floor and working laptops |
| | `GET /buildings`, `/buildings/:id/floors`, `/carts/:id/locations`, `/terms`, `/terms/:id/calendar` | |
| Technician | `POST /carts` | `name` |
| | `PUT`, `DELETE /carts/:id/locations/:since` | `floor_id`, which is null for storage, and `laptops`, counting any in repair |
| | `POST /repairs`, `PATCH`, `DELETE /repairs/:id` | `cart_id`, `laptops`, `since`, and optionally `back_on` and `note` |
| | `GET /repairs` | `?cart_id=`, and `?open=true` for those with no `back_on` |
| Principal | `GET`, `POST /accounts` | `name`, and `role`: `teacher`, `technician` or `principal` |
| | `POST`, `DELETE /accounts/:id/token` | Hands out a new token, or withdraws it. Account 1 gets 409 |
| | `POST /buildings`, `/buildings/:id/floors` | `name` |
| | `POST /terms`, `PUT`, `DELETE /terms/:id` | As above |
| | `GET /buildings/:id/demand`, `/buildings/:id/moves`, `/carts/use` | `?from=` and `?to=`, both included, and optionally `?day=` of the rotation |
| | `GET /buildings/:id/rota` | The same, and `?carts=`, the most to send in one period: 1 to 6, and 3 by default |

A list takes `limit`, and `after` with the last page's `next`. A write may have an `Idempotency-Key`.
Log a lesson that drew on two carts as two, and split `wanted` between them. If one cart
refused you and another served you, log the lesson once, with the cart that served, or its demand
counts twice. To correct a lesson, delete it and log it again.

A rotation steps on each of its `weekdays` (1 to 5 by default, from Monday). It waits over
`holidays`, and loses a day on `cancelled` dates. A term gets 400 if one of those dates is outside it,
if `weekdays` is empty, or if two periods of one day have the same name.

## Reading the reports
The demand report has the same figures `overall` and for each of the rotation's `periods`.

| Figure | Meaning |
|-|-|
| `peak_demand`, `peak_use` | The most laptops that were wanted, or got, at once on any date |
| `shortages` | How often a floor's lessons wanted more than were working there and not on loan, counted once for each date and period |
| `worst_shortage` | The most laptops that were missing in one of those |
| `spare` | The fewest working laptops that a floor had left in any minute, after what its lessons wanted and its loans. It's never below 0 |
| `lessons_turned_away`, `laptops_turned_away` | Lessons that got fewer than they wanted, and by how many in all |
| `sharing.laptops_saved` | The sum of the floors' peaks, less the building's peak |
| `sharing.shortages_prevented` | Shortages in a period all through which the building as a whole had enough, for its lessons and its loans. Moves can prevent others too |
| A cart's `dates_idle` | Dates on which it had working laptops and lent none. Its `spare` is the fewest working laptops that it had left over, on a date when it held any, working or not, or lent any |

A loan is what a lesson got from a cart that stood, on that date, on a floor of another building.
It's that floor's loan for the lesson's minutes, and adds nothing to its demand, use or lessons.
While one of the floor's own lessons is going on, what's missing is what its lessons wanted, plus its
loans, less its working laptops. In other minutes nothing is, so a loan alone is never a shortage. A
cart in storage lends from no floor.

The moves in one list are safe to make together, and hold for all of the report's dates. With
`?day=B` they're moves to make on B days only. Lists from different reports aren't safe to combine.

Choose `from` and `to` to leave out dates when the carts were in storage. A floor has to have had its
spare laptops on every date of the report, so one summer lesson can leave a year's report with nothing
spare and no moves.

A few things can mislead:
- A shortage is prevented for its period only, though the lesson may run on.
- A report advises on its own dates, even if carts have moved since.
- A location holds for a whole date, even if the cart moved in the middle of it.
- A repair that's sent twice without an `Idempotency-Key` counts twice.

## Reading the rota
This is the rota for the school above. It says: "On day A, in P1, wheel Blue from First to Ground,
and leave it there until P2. Bring it back after that."

```json
{"dates": 1, "shortages": 2, "shortages_prevented": 2, "trips": 1, "periods": [
  {"term_id": 1, "day": "A", "period": "P1", "starts": "09:00", "ends": "10:00",
   "dates": 1, "shortages": 1, "shortages_prevented": 1, "carts_offered": 1, "carts": [
    {"cart_id": 2, "name": "Blue", "laptops": 30,
     "from": {"floor_id": 2, "name": "First"}, "to": {"floor_id": 1, "name": "Ground"}, "stays": true}]},
  {"term_id": 1, "day": "A", "period": "P2", "starts": "10:20", "ends": "11:20",
   "dates": 1, "shortages": 1, "shortages_prevented": 1, "carts_offered": 1, "carts": [
    {"cart_id": 2, "name": "Blue", "laptops": 30,
     "from": {"floor_id": 2, "name": "First"}, "to": {"floor_id": 1, "name": "Ground"}, "stays": false}]}]}
```

There's a row for each named period in which the demand report shows a shortage, even if no cart can
be sent. Each row's carts are chosen alone, from that period's dates, so a floor that's busy in one
period can still send a cart in another. Time outside the periods gets no row, but its shortages are in
the total.

| Figure | Meaning |
|-|-|
| `carts_offered` | How many carts their floors could have done without, all together, whatever the limit |
| `carts` | The offered carts that prevent the most shortages. Each goes whole, for the whole period |
| A cart's `laptops` | The fewest that it had working on any of the row's dates |
| A cart's `stays` | `true` if it's left where it is for the next row, and `false` if it goes back after the period |
| `shortages_prevented` | Shortages in which no more were missing than the `laptops` sent to that floor |
| `trips` | Each row's carts times its dates, added up, less a row's dates for each cart in it that stays |

A cart stays when the very next row of the same term and rotation day sends it to the same floor. It
waits there through any break and any period that has no row, and prevents no shortage while it waits.
It can stay several times running, and each row still lists it with its own floor as `from`. Nothing
stays after a day's last row.

**A cart that's needed in between goes back,** even if the next row sends it to the same floor again.
That's when, on any of the row's dates, it was on loan between the two rows, or its own floor would
have lacked laptops, or a large enough cart for a class, without it.

**The rota isn't safe to combine with the moves,** since both count on the same spare laptops. Follow
one or the other.

## What's proved, and what's tested
The proofs start from the rows that SQL returns: a building's floors, lessons and loans, each cart's
floor and working laptops on each date, and the dates' timetables. They end at the report, before it's
written as JSON. Each report's route is proved to send the whole report on the rows that it read for
the request.

### Proved
The demand report:
- Each floor's figures come from its own lessons, loans and working laptops. Without `?day=`, no date
  in the range with a lesson or a loan is left out, in a term or between terms.
- A floor's or a building's peak demand is exactly the most that its lessons wanted in any one
  minute, whatever they got. A floor's peak use is exactly the most that they got.
- A lesson that starts as another ends never counts as overlapping it.
- A building's peak is never more than the sum of its floors' peaks, overall or in any period.
- `shortages`, `worst_shortage`, a floor's `spare` and what sharing saves and prevents are exact,
  overall and in each period that's shown.
- If a floor's lessons wanted more than were working there in any minute, even outside the periods,
  it's shown with a shortage at least that deep. In any minute of a period, that also holds with its
  laptops on loan counted as gone.

The moves:
- With every move made, a floor that gave up laptops still has enough for its lessons and its loans,
  in every minute of the report's dates.
- There are at most five moves, all inside the building and each to a different floor. A move's
  sources add up to what arrives, and it prevents as many shortages as it says.
- No other moves to five floors or fewer would have prevented more, using only laptops that were
  spare on every one of the report's dates.

The rota, on each of a row's dates:
- A row lists each cart once, and sends it from one of the building's floors to another. The cart
  stood on the first, had at least its `laptops` working, and wasn't on loan in the period.
- No two rows for one day of a term's rotation share a minute.
- All through the period, a floor that sent carts still has enough working laptops in all for its
  lessons and its loans, and at least one cart for each.
- If it sent a cart of some size or more, it kept one that large for each lesson and loan that needed
  that many. So when they're paired with its carts, largest with largest, each one's cart is large
  enough, or as large as with nothing sent.
- A row sends only offered carts, within the limit, and prevents as many shortages as it says. No
  other way to send the offered carts within the limit would have prevented more.
- A cart only stays if the next row of its day sends it to the same floor. If that row starts as this
  one ends, such a cart always stays.
- While carts wait for the next row, none was on loan, and their own floors still have enough laptops
  and large enough carts, counted as in a period.

The carts' report:
- A cart's peak demand, peak use and spare are exact for the lessons and laptops that were found for
  it. Finding those is only tested.
- Having fewer of a cart's laptops working, with all else the same, never raises its spare.

### What those proofs don't promise
A class can still go without when the moves or the rota are followed. REVIEWS.md and NOTES.md
have examples.
- **Carts are only matched to classes on a floor that sends one in the rota.** One cart that arrives
  may count as serving several classes, and the moves count laptops by the floor.
- **Borrowing inside a building isn't protected.** Laptops that a class fetched from another floor are
  spare there, and may be sent elsewhere.
- **A loan is paired with a cart by its size,** and not with the cart that it really came from.
- **A loan in a break can still go unseen,** if no lesson on the lending floor starts in that break.

### Checked by the database
On every write, it checks that a lesson ends after it starts and got no more than it wanted, that terms
don't overlap and that a cart's repairs fit in it. It also refuses a second lesson with the same
teacher, date, start and cart.

### Only tested
- The SQL that picks the floors, lessons and terms, and that counts working laptops from locations and
  repairs. So it's tested, and not proved, that a laptop in repair never counts as working.
  src/stock.tests compares that with a model, over generated repairs and moves.
- The SQL that finds the loans. src/loans.tests compares that with a model, over generated lessons
  and carts' locations in two buildings.
- That a mistyped timetable is refused, over generated ones in src/terms.tests.
- The rotation's calendar, which dates `?day=` keeps, and which periods the demand report shows.
- That no date is counted twice or comes from outside the range, and that no cart is counted twice on
  one date. The rota's safety relies on those.
- That the rota misses nothing: every period with a shortage gets a row, every cart that could be
  offered is, and every cart that could wait between two rows does. An empty rota would meet its proofs.
  src/offers.tests compares the offered and waiting carts with plain models.
- How the rota settles a tie, which src/dispatch.tests compares with a plain model. Also which cart goes
  back if a floor can't spare them all, and that leaving carts changes no row's choice of carts.
- The rota's `trips`, its rows' `shortages` and its carts' names.
- That the moves are in order, and that a tie goes to the list that moves fewer laptops.
- The counts of dates, lessons and those turned away, a building's exact peak use, and a cart's used
  and idle dates.
- Who may call each route, and that no reply to another teacher or a technician depends on a
  teacher's log, apart from the gaps in lessons' ids.
- That a write is refused if its token is withdrawn or replaced while it's on the way.

test/school_year.py sends a year of three terms and two buildings to two copies of the built server.
It compares every figure of their reports with a plain model, also for part of the year and for one
day of the rotation. test/many_laptops.py checks that the moves come within 10 seconds with 200,000
laptops spare and 14,000 shortages.

On four cores, a report on a year of 100,000 lessons takes under a second, and one on 500,000 takes
under three, with about 210 MB of memory. Many carts make it slower: with 200, a report on 100,000
lessons can take three seconds.
