# Notes

## Rules that must always hold
1. Demand counts what I asked for, even if I was turned away.
2. A lesson that starts as mine ends never counts as overlapping it.
3. A building's peak is never more than the sum of its floors' peaks.
4. A laptop that's away for repair never counts as working, so sending more of a cart's laptops for
   repair never raises its spare.
5. In any time that counts for a floor's shortages, a laptop that it has on loan to another building
   is never there for its own lessons. Every period counts. Time outside the periods counts only if
   one of the floor's own lessons starts in it, and a loan never makes it count.
6. With every suggested move made, a floor that gave up laptops still had enough, in every minute,
   for its own lessons and its loans. No other short list of moves that's safe in that way would have
   prevented more shortages.
7. With the whole rota followed, no cart is in two places at once, and a floor that sent carts still
   had enough laptops, and a cart, for each of its lessons and loans, even while a cart waits between
   two rows. When they're paired with the carts that it kept, largest with largest, each one's cart is
   large enough, or as large as it would have been with nothing sent. A loan is paired by its size
   alone, whichever cart it came from.
8. No other way to send a period's offered carts, within the limit, would have prevented more
   shortages.
9. A cart is only ever left on a floor if the next row of that day sends it there.
10. No other teacher sees or changes my log, and a lesson that I send twice counts once.
11. Once my token has been withdrawn or replaced, it can't start a change, even in a request that had
    already signed in.

## Other rules
### The reports
- A building's reports count only the dates with a lesson in it or a loan from it, and the carts'
  report those with a lesson anywhere in the school. With no such date, nothing is spare.
- The time before, between and after periods is reported as a period with no name, and so is the
  whole of a date that isn't a school day. It gets a row only if it counts for some floor, but a loan
  in it always counts against the overall `spare`.
- A lesson that spans two periods is in both, and once in the overall figures.
- A teacher who was turned away while the floor had enough is reported, but isn't a shortage, since
  no move would have helped.
- Sharing only prevents a shortage if the building had enough in every minute of the period, even one
  with only a loan.
- A cart in storage lends from no floor, and counts as idle if it has working laptops. A cart's `spare`
  counts only the dates on which it held any laptops, working or not, or lent any.

### The moves
- A deeper shortage is a new one. So a floor that ran short even once in the report's dates gives up
  nothing, however many shortages that would have prevented elsewhere.
- Of two lists of moves that prevent as many shortages, the one that moves fewer laptops is chosen.
- A move draws first on the floor that has the most spare laptops left, and on the lowest id in a tie.

### The rota
- A cart is considered for a period if it stood on one floor, with a working laptop, on all of the
  row's dates, and wasn't itself on loan in any minute of that period on any of them.
- Those carts are taken in order: most `laptops` first, then lowest id. Each is offered if its floor
  could have done without it and the ones already offered, as rule 7 says. One that's passed over
  doesn't stop later ones.
- That's judged in each minute, on each date as it was. A lesson counts what it wanted, a loan what it
  got, and a cart its working laptops on that date, even one that wasn't considered. So a floor sends
  nothing in a period in which it ran short.
- Of two ways to send carts that prevent as many shortages, the rota takes the one with fewer carts,
  then the one whose carts are earliest in the order. Then the first cart goes to the lowest floor id
  that it can, then the second, and so on.
- The time between two rows is judged as a period is, but only for the carts that both rows send to
  the same floor, in the row's order. Each stays if it wasn't on loan then, and its floor could have
  done without it and the ones already staying. So a floor that ran short in that time gets all of its
  carts back.
- A cart can stay several times running, and each row still lists its own floor as `from`. Staying
  never changes which carts a row sends, and nothing stays after the last row of a term's day.

### The records
- Dates and times are the school's own, with no time zone, and a lesson can't run past midnight.
- `got` can't be more than `wanted`, and a lesson's date can't be later than tomorrow in UTC. A
  lesson isn't refused for disagreeing with its cart's records.
- The same teacher, date, start and cart is the same lesson, and gets 409 the second time.
- Lessons' ids are in sequence. So the gaps between my own show how many lessons others sent, though
  not who sent them or what they said.
- A repair holds for whole dates, and its laptops work again on `back_on`. A repair or a location gets
  409 if a cart would then have more laptops in repair than it holds.
- Terms can't share a date. Replacing or deleting one changes the reports on its dates.
- A date that's both a holiday and cancelled is a holiday.
- A term gets 400 if a holiday or a cancelled date is outside it, if `weekdays` is empty, or if two
  periods of one day have exactly the same name, so "P1" and "p1" may both be used. That's only checked
  as it's sent, and a stored term with such a mistake is still listed and reported on.
- Buildings, floors, carts and accounts are never renamed or deleted. A cart is retired by a
  location with no floor and no laptops, and an account by withdrawing its token.
- A term or a report has at most 366 days, a day 48 periods, a cart or a lesson 1,000 laptops, a name
  100 characters and a repair's note 2,000.
