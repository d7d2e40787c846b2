# Reviews
The owner has since decided the choices below. Items 1, 3 and 11 were changed, so their examples no
longer hold, and the others stay as they're described.

## 2027-01-07, at 9401f65
**No bug found.** All of this was tried on the built server, with Postgres.

- 686 small random schools, with loans, repairs, moved carts, holidays and `?day=`. Their shortages,
  spare laptops, moves and rota, with its ties, `stays` and `trips`, matched a model written for this
  review.
- Odd names and notes, the years 1 and 9999, 00:00 to 24:00, huge ids, unknown fields, and paging
  each list one row at a time.
- No token, another teacher's lesson, a token withdrawn in mid-request, and one `Idempotency-Key`
  from two teachers. The same lesson, competing repairs and overlapping terms, 20 at once. 100 teachers
  logging at once, and then a kill and a restart, which lost nothing.
- Large schools, with stale and fresh statistics in Postgres, and eight reports at once while teachers
  logged. Every request succeeded. A year of 100,000 lessons took up to 3 s with 200 carts, where
  README.md said under a second, and up to 7 s with 1,000. 48 periods a day with carts of 1,000
  laptops took about a second.

### For the owner to decide
Each of these follows README.md or NOTES.md, but could hurt someone who acts on a report. The school is
TICKET.md's, with only the carts that are named. Lessons fill P1 on 2026-09-07 unless it says otherwise.

1. **The rota can leave a class with a cart that's too small.** First has carts of 30, 30 and 2, and
   two classes of 16, which each got one of the large carts. Ground wants 25. The rota sends a 30 to
   Ground, since First keeps 32 laptops and two carts. Its second class then has the cart of 2, unless
   the two classes share the other. Should the carts that a floor keeps be matched to its classes?
2. **A class that got by on borrowing can lose its cart.** First has one cart of 30, and Second's class
   got all 30 from it. Ground wants 25 and got none. The rota sends that cart to Ground, and the moves
   send 25 of its laptops there. Both say 1 prevented, but Second is now turned away in Ground's place.
   Should borrowing inside a building hold a cart back, as a loan to another building does?
3. **A loan can hide a shortage, or make one look prevented.** Ground's cart of 30 is all on loan to
   another building, and its own class wants 30 and gets none. The reports show no shortage and suggest
   nothing, though First has 30 idle. If the class wants 40 and First has 10, the moves and the rota
   send those 10 and say 1 prevented, though the class would have had 10 of its 40. Should a floor's
   loans count towards its shortages?
4. **One cart counts as serving several classes on the floor that receives it.** Ground has three
   classes of 10 and no cart. The rota sends one cart of 30 and says 1 prevented, though a floor that
   sends carts has to keep one for each class.
5. **A minute's overrun is a whole shortage.** Ground has no cart, and one lesson of 25 from 09:00 to
   10:01. That's two shortages, and the rota keeps a cart there for all of P2. One that starts at 08:59
   counts twice too.
6. **Asking two carts can invent a shortage.** First has carts of 20 and 30. A teacher logs 30 turned
   away at one, and then 30 got from the other. First's peak is 60, with a shortage and nothing spare,
   and nothing warns the teacher. Only README.md tells them to log it once.
7. **NOTES.md's open question on `stays` still stands.** With Ground wanting 25 in P1 and P3, and First
   needing all of its 50 in P2, Red goes back after P1, where TICKET.md has it wait. That's the safer
   of the two answers.

## 2027-01-07, a second review, at 2845e80
**No bug found.** This one looked where the first didn't, again on the built server, with Postgres.

- Odd timetables (no weekdays, repeated period names, a date that's both a holiday and cancelled, NUL
  in a name), malformed times, empty or repeated query values, bad cursors, and each field of a
  repair's `PATCH`.
- An `Idempotency-Key` that's reused for another request, replayed after its token was withdrawn, and
  sent 20 times at once.
- 16 callers on two copies of the server, who added, changed and deleted repairs and locations while
  they read reports. No request got a 5xx, and no cart's `working` fell below 0. Three `PATCH`es of
  one repair at once lost nothing, in 100 tries.
- The database's connections cut 15 times while teachers logged and retried: 3,000 lessons were sent,
  and 3,000 kept. A dump and restore, a new `ADMIN_TOKEN`, and another date style and time zone in
  Postgres changed no report.
- Five years of records with carts that move daily, 30 buildings, 100 floors to a building, a rotation
  of 80 days, and a new term that Postgres's statistics hadn't seen. Every report succeeded, and the
  slowest took 6.5 s.

### For the owner to decide
These follow README.md and NOTES.md too. The school is the same as above, with a term to 2026-12-18.
Red has 30 laptops and stands on First. Lessons fill P1 on 2026-09-07 unless it says otherwise.

8. **A shortage counts as prevented though the cart leaves in mid-lesson.** Ground wants 25 from 12:00
   to 14:00, and First uses all of Red from 12:20, when P3 ends. The rota sends Red to Ground for P3
   and says 1 of 1 prevented, as `sharing` does. But the class would have laptops for 20 of its 120
   minutes, and the rest is in no count of shortages. A double lesson from 10:00 to 12:20 likewise
   gets 2 of 2 when Red has to go back in the break. Should a lesson's minutes outside the periods
   have to be covered too?
9. **Advice that's been followed is given again.** First also has Blue, with 30. Ground wants 25 on the
   7th, and the moves say to send it 25. Red is recorded on Ground from the 8th, and serves its class
   on the 9th. The report for 7 to 10 September still says to move 25 from First, and the rota now
   sends Blue, which is First's last cart. Neither shows that Ground already has enough. Should the
   reports say when the carts have moved since a shortage?
10. **One day's repair can remove a whole term's advice.** Ground wants 25 on each of 44 school days,
    and First never uses Red. The moves and the rota each prevent all 44. With Red's laptops away on
    the 7th alone, there are no moves, and the rota sends nothing on any A day. It would have helped
    on 43 dates, and neither report says which date stopped it.
11. **A holiday outside its term is accepted.** With 2025-09-08 typed for 2026-09-08, the term gets 200
    and the holiday is ignored. A and B are then swapped for the rest of the term, so the rota sends
    Red on day A for a shortage on the 9th, which was a B day. Should such a date get 400?
12. **A repair that's sent twice counts twice,** unless it has an `Idempotency-Key`. Sending the same
    repair of 8 laptops twice leaves Red with 14, and gives First a shortage for a class that wanted
    20 and got 20. A lesson that's sent twice gets 409.
13. **Recording a move in the middle of a day invents a shortage.** Red serves 25 on First in P1, and
    25 on Ground in P3, and is recorded on Ground from that date. First then has a shortage in P1,
    though nobody was turned away, and the rota sends Red from Ground to First.
