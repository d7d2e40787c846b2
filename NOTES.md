# Notes

## Open questions
- Should a loan be paired with the cart that it really came from? First has carts of 30, 30 and 10,
  a loan of 5 from one of the 30s, and a class of 28. The pairing gives the class a 30 and the loan the
  10, so the other 30 is offered. That only works if the borrower takes the small cart from then on.
  For now the pairing goes by size alone, as the ticket words it.
- Should time outside the periods count when a loan starts in it? Ground's only cart serves a double
  lesson that runs through a break, and is lent to another building for just that break. No lesson
  starts there, so no shortage is shown. The ticket leaves unchanged which of that time counts.

## Rules that must always hold
1. Demand counts what I asked for, even if I was turned away.
2. A lesson that starts as mine ends never counts as overlapping it.
3. A building's peak is never more than the sum of its floors' peaks.
4. With every suggested move made, a floor that gave up laptops still had enough, in every minute,
   for its own lessons and for what it lent to other buildings.
5. No other short list of moves that's safe in that way would have prevented more shortages.
6. A laptop that's away for repair never counts as working.
7. No other teacher sees or changes my log, and a lesson that I send twice counts once.
8. Once my token has been withdrawn or replaced, it can't start a change, even in a request that had
   already signed in.
9. Sending more of a cart's laptops for repair never raises its spare.
10. With the whole rota followed, no cart is in two places at once, and a floor that sent carts still
    had enough laptops, and a cart, for each of its lessons and loans. That includes the time
    that a cart waits between two rows.
11. No other way to send a period's offered carts, within the limit, would have prevented more
    shortages.
12. A cart is only ever left on a floor if the next row of that day has it there.
13. Leaving carts never changes the rota's rows, which carts they send where, or how many shortages
    they prevent.
14. Following the rota never leaves a class on a sending floor with too small a cart, unless it would
    have had none larger anyway.
15. A laptop that's on loan to another building never counts as there for its own floor's lessons.

## Other rules
- Each logged lesson is demand. A teacher who logs 30 turned away, and then 30 from another cart at
  the same time, counts as wanting 60.
- A teacher who was turned away while the floor had enough is reported, but isn't a shortage, since
  no move would have helped.
- Sharing only prevents a shortage if the building had enough for its lessons and its loans in every
  minute of the period, even one with only a loan.
- A deeper shortage is a new one. So a floor that ran short even once in the report's dates gives up
  nothing to the moves, however many shortages that would have prevented elsewhere. In the rota, it
  only sends nothing in the period in which it ran short.
- Moves are of laptops, so a floor can give up part of a cart. They stay inside one building.
- For the moves, a floor can only spare laptops that it had on every date of the report, even one
  on which it had no cart.
- Demand belongs to the lesson's floor, and laptops to the floor where their cart stood. So a floor
  that gets by on borrowing shows as short. What it borrows inside its building stays spare on the
  lender's floor, since moving those laptops is often just the advice that's wanted.
- A building's reports count only the dates with a lesson in it or a loan from it, and the carts'
  report those with a lesson anywhere in the school. With no such date, nothing is spare.
- The time before, between and after periods is reported as a period with no name, and so is the
  whole of a date that isn't a school day. It counts for a floor only if a lesson there starts in it.
  So a loan alone gives that time no row, though it lowers the overall `spare`.
- A lesson that spans two periods is in both, and once in the overall figures.
- Locations and repairs hold for whole dates. Dates and times are the school's own, with no time
  zone, and a lesson can't run past midnight.
- Of two lists of moves that prevent as many shortages, the one that moves fewer laptops is chosen.
- The rota considers a cart for a period if it stood on one floor, with a working laptop, on all of
  the row's dates, and wasn't itself on loan in any minute of that period on any of them.
- Those carts are taken in order: most `laptops` first, then lowest id. Each is offered if its floor
  could have done without it and the ones already offered. One that's passed over doesn't stop later
  ones, and borrowing inside the building holds none back.
- What a floor kept is counted on each date as it was, even in carts that weren't considered. In each
  minute it needs enough working laptops in all, and a cart with at least one working laptop for each
  lesson and loan.
- In each of those minutes, its lessons and loans are also paired with the carts that it kept, largest
  with largest. A lesson counts what it wanted, a loan what it got, and a cart its working laptops on
  that date. Each one's cart has to be large enough, or as large as the one that this pairing would
  give it with nothing sent. The moves have no such test.
- A floor that receives carts only needs their `laptops` to add up to what was missing, however many
  classes it had.
- Of two ways to send carts that prevent as many shortages, the rota takes the one with fewer carts,
  then the one whose carts are earliest in the order. Then the first cart goes to the lowest floor id
  that it can, then the second, and so on.
- The time between two rows is judged as a period is, on each of the rows' dates, but only for the
  carts that both rows send to the same floor. They're taken in the row's order. Each stays if it
  wasn't on loan then, and its floor could have done without it and the ones already staying. So a
  floor that ran short in that time gets all of its carts back.
- `got` can't be more than `wanted`, and a lesson's date can't be later than tomorrow in UTC. A
  lesson isn't refused for disagreeing with its cart's records.
- The same teacher, date, start and cart is the same lesson, and gets 409 the second time.
- Lessons' ids are in sequence. So the gaps between my own show how many lessons others sent, though
  not who sent them or what they said.
- A repair or a location gets 409 if a cart would then have more laptops in repair than it holds.
- Terms can't share a date. Replacing one changes the reports on its dates.
- A timetable is only checked for mistakes as it's sent. A stored one that would now get 400 is still
  listed and reported on. Periods' names are compared exactly, so "P1" and "p1" differ.
- Buildings, floors, carts and accounts are never renamed or deleted. A cart is retired by a
  location with no floor and no laptops, and an account by withdrawing its token. A cart in storage
  that still has working laptops counts as idle.
- A term or a report has at most 366 days, a day 48 periods, a cart or a lesson 1,000 laptops, a name
  100 characters and a repair's note 2,000.
