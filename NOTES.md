# Notes

## Open questions
SPEC.md leaves these open. Each says what the service does until the owner decides otherwise.

- **What is one shortage?** One floor, on one date, in one period, when its lessons together wanted
  more laptops than were working there. A teacher who was turned away while the floor had enough is
  reported too, but isn't a shortage, since no move would have helped.
- **Is a deeper shortage a new one?** Yes. A floor that ran short even once in the report's dates
  gives up nothing.
- **Do carts move, or laptops?** Laptops, so that a floor can give up part of a cart. Moves stay
  inside a building.
- **Whose demand is a borrowed cart?** Demand belongs to the lesson's floor, and laptops to the floor
  where the technicians recorded their cart. So a floor that gets by on borrowing shows as short.

## Rules that must always hold
1. Demand counts what I asked for, even if I was turned away.
2. A lesson that starts as mine ends never counts as overlapping it.
3. A building's peak is never more than the sum of its floors' peaks.
4. No suggested move would have left my floor short, even if every move on the list were made.
5. No other short list of safe moves would have prevented more shortages.
6. A laptop that's away for repair never counts as working.
7. No other teacher sees or changes my log, and a lesson that I send twice counts once.
