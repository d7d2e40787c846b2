# Reviews

## 2027-01-07, at 9401f65
**No bug found.** All of this was tried on the built server, with Postgres.

- 686 small random schools, with loans, repairs, moved carts, holidays and `?day=`. Their shortages,
  spare laptops, moves and rota, with its ties, `stays` and `trips`, matched a model written for this
  review.
- Odd names and notes, the years 1 and 9999, 00:00 to 24:00, huge ids, unknown fields, and paging
  each list one row at a time.
- No token, another teacher's lesson, a token withdrawn in mid-request, and one `Idempotency-Key`
  from two teachers. The same lesson, competing repairs and overlapping terms, 20 at once. 100 teachers
  logging at once, and then a kill and a restart, which lost nothing.
- Large schools, with stale and fresh statistics in Postgres, and eight reports at once while teachers
  logged. Every request succeeded. A year of 100,000 lessons took up to 3 s with 200 carts, where
  README.md said under a second, and up to 7 s with 1,000. 48 periods a day with carts of 1,000
  laptops took about a second.

### For the owner to decide
Each of these follows README.md or NOTES.md, but could hurt someone who acts on a report. The school is
TICKET.md's, with only the carts that are named. Lessons fill P1 on 2026-09-07 unless it says otherwise.

1. **The rota can leave a class with a cart that's too small.** First has carts of 30, 30 and 2, and
   two classes of 16, which each got one of the large carts. Ground wants 25. The rota sends a 30 to
   Ground, since First keeps 32 laptops and two carts. Its second class then has the cart of 2, unless
   the two classes share the other. Should the carts that a floor keeps be matched to its classes?
2. **A class that got by on borrowing can lose its cart.** First has one cart of 30, and Second's class
   got all 30 from it. Ground wants 25 and got none. The rota sends that cart to Ground, and the moves
   send 25 of its laptops there. Both say 1 prevented, but Second is now turned away in Ground's place.
   Should borrowing inside a building hold a cart back, as a loan to another building does?
3. **A loan can hide a shortage, or make one look prevented.** Ground's cart of 30 is all on loan to
   another building, and its own class wants 30 and gets none. The reports show no shortage and suggest
   nothing, though First has 30 idle. If the class wants 40 and First has 10, the moves and the rota
   send those 10 and say 1 prevented, though the class would have had 10 of its 40. Should a floor's
   loans count towards its shortages?
4. **One cart counts as serving several classes on the floor that receives it.** Ground has three
   classes of 10 and no cart. The rota sends one cart of 30 and says 1 prevented, though a floor that
   sends carts has to keep one for each class.
5. **A minute's overrun is a whole shortage.** Ground has no cart, and one lesson of 25 from 09:00 to
   10:01. That's two shortages, and the rota keeps a cart there for all of P2. One that starts at 08:59
   counts twice too.
6. **Asking two carts can invent a shortage.** First has carts of 20 and 30. A teacher logs 30 turned
   away at one, and then 30 got from the other. First's peak is 60, with a shortage and nothing spare,
   and nothing warns the teacher. Only README.md tells them to log it once.
7. **NOTES.md's open question on `stays` still stands.** With Ground wanting 25 in P1 and P3, and First
   needing all of its 50 in P2, Red goes back after P1, where TICKET.md has it wait. That's the safer
   of the two answers.
