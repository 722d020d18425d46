# Reviews

## 2027-01-06, at f9b67e2

**No bug found.**

### What I tried
- The given cases, and 2,000 generated runs against a separate model: 1 to 100 clocks, up to the most
  values, each scheduler, with and without a start, an order or a forbidden move. Each went through
  `settle`, `trace`, and `trace --moves` at 0, round its usual last row and at a random length.
- `check` against a separate search on 11 small rings, and each replay. Also about a billion states
  with 1, 2, 3 and 9 clocks, the longest trace, and `settle` on a million clocks.
- Empty, signed, huge, malformed and repeated options, and output that's full, closed or piped.
- `watch` in a terminal: each key during an order, 200 scrambles of a million clocks in one burst, the
  top speed, every width from 40 to 111 at 20 rows, windows from 1 by 1 to 600 by 200, a slow terminal,
  Ctrl-Z, Ctrl-C and signals. A thousand clocks settled in about five seconds under each scheduler, at
  the same move as in `settle`.

### For the owner to decide
None of these breaks the spec, but each could surprise a user.

1. **A short trace can end by naming a move that isn't on the page.** `trace -n 6 --seed 1 --moves 2`
   has four birds in its last row, and then says "One bird has the bellows after 8 moves." That's true,
   but nothing on the handout says that rows were left out. It's the open question in NOTES.md.
2. **A large `settle` under `rounds` or `unfair` looks hung.** `settle -n 1000000 --scheduler rounds
   --seed 1` printed its first row and no other in the 100 seconds that I gave it, and so did `unfair`.
   `random` finishes in 3. Those two need about n²/2 moves: 100,000 clocks took 10 to 12 seconds, so a
   million would take about 20 minutes. Neither README.md nor the help warns of it.
3. **In a band with few clocks, the first bird isn't at the top.** A bird is drawn at the far end of
   its clock's stretch of the band. In a 40 by 20 window, `watch -n 9 -k 4294967295 --seed 1` marks
   clock 1 about 40° round, with clock 9's ♪ at the top, and a band has no `*` to tell them apart.
   NOTES.md says that the first clock is at the top, which is true only of where its stretch begins.
4. **A repeated option silently replaces the earlier one.** `trace --start 0,2,0 --order 3 --order 2`
   moves clock 2 first, and exits with 0. Someone who adds to an order that way gets a different run.
