# Reviews

## 2027-01-06, at f9b67e2

**No bug found.**

### What I tried
- The given cases, and 2,000 generated runs against a separate model: 1 to 100 clocks, up to the most
  values, each scheduler, with and without a start, an order or a forbidden move. Each went through
  `settle`, `trace`, and `trace --moves` at 0, round its usual last row and at a random length.
- `check` against a separate search on 11 small rings, and each replay. Also about a billion states
  with 1, 2, 3 and 9 clocks, the longest trace, and `settle` on a million clocks.
- Empty, signed, huge, malformed and repeated options, and output that's full, closed or piped.
- `watch` in a terminal: each key during an order, 200 scrambles of a million clocks in one burst, the
  top speed, every width from 40 to 111 at 20 rows, windows from 1 by 1 to 600 by 200, a slow terminal,
  Ctrl-Z, Ctrl-C and signals. A thousand clocks settled in about five seconds under each scheduler, at
  the same move as in `settle`.

### For the owner to decide
None of these breaks the spec, but each could surprise a user.

1. **A short trace can end by naming a move that isn't on the page.** `trace -n 6 --seed 1 --moves 2`
   has four birds in its last row, and then says "One bird has the bellows after 8 moves." That's true,
   but nothing on the handout says that rows were left out. It's the open question in NOTES.md.
2. **A large `settle` under `rounds` or `unfair` looks hung.** `settle -n 1000000 --scheduler rounds
   --seed 1` printed its first row and no other in the 100 seconds that I gave it, and so did `unfair`.
   `random` finishes in 3. Those two need about n²/2 moves: 100,000 clocks took 10 to 12 seconds, so a
   million would take about 20 minutes. Neither README.md nor the help warns of it.
3. **In a band with few clocks, the first bird isn't at the top.** A bird is drawn at the far end of
   its clock's stretch of the band. In a 40 by 20 window, `watch -n 9 -k 4294967295 --seed 1` marks
   clock 1 about 40° round, with clock 9's ♪ at the top, and a band has no `*` to tell them apart.
   NOTES.md says that the first clock is at the top, which is true only of where its stretch begins.
4. **A repeated option silently replaces the earlier one.** `trace --start 0,2,0 --order 3 --order 2`
   moves clock 2 first, and exits with 0. Someone who adds to an order that way gets a different run.

## 2027-01-06, second review, at 7c870f0

**No bug found.** I looked where the review above didn't. Its four points are still open.

### What I tried
- Whether each scheduler picks as described, read from about 8,000 traces, some of them after an order.
  Also how even the scrambles and `random`'s first pick are, up to the most values.
- `watch` in tmux against `trace`, house by house for 25 moves, through an order and past it, under
  each scheduler. Later scrambles were the same with a start, an order or another scheduler.
- A thousand clocks in `watch` from four patterned starts, such as a falling staircase, under each
  scheduler. None took over about five seconds.
- Four minutes of `watch`: memory didn't grow, and the chart still showed the latest din. A million
  clocks, and a run of more than 2³² moves, settled at the same move as in `settle`.
- Pasted text, capitals, Alt, function keys and mouse reports in `watch`, which all do nothing. Also
  turning a counter past both ends, a long pause, resizing there and back, a terminal with no size, a
  bare environment, redirected input and output, and closing the terminal with SIGHUP ignored.
- A forbidden move with both outputs in one file or pipe, `settle` killed while it writes to a file, a
  long trace into a slow non-blocking pipe, other spellings of numbers and options, and each help page.

### For the owner to decide
None of these breaks the spec, but each could surprise a user.

1. **Under `rounds`, a bird can sing twice while another waits.** In `trace -n 5 --seed 151 --scheduler
   rounds`, the clocks go 5, 4, 3, 2, 1 three times, and then 5, 3, 2, 4. Clock 4 has its ♪ from row 13
   to row 18, while clock 2 sings at moves 14 and 18. It happened in 35 of 300 seeds with the default 12
   clocks, and never three times. README.md says only that `rounds` "goes round the waiting birds", but a
   class could take that for a fixed order. Mending it would change what old seeds print.
2. **Tabbing to `unfair` can end the din in a blink.** In `watch -n 1000 --seed 1`, with 32 birds left,
   the ring takes 3.5 seconds more to settle. After two tabs at that point it took under a tenth of a
   second, and the heading still said "speed 200". NOTES.md says that `unfair` is hurried, but the way
   from `rounds` back to `random` goes through it, so the class can miss the end.
3. **In a large ring, the speed in `watch` can mean nothing.** `watch -n 100000 --scheduler unfair
   --seed 1` made 25 million moves a second at "speed 20,000", and just as many after `+` had raised that
   to 1,000,000. It settled in 200 seconds, where `settle` took 31, so a million clocks would take over
   five hours. NOTES.md gives the limit on a frame's moves, but the screen doesn't say when it's reached.
4. **Two messages mislead a little.** `check --help` says that `--clocks` is "1 to 4294967294", though
   anything over 9 is refused. `watch </dev/null` in a good terminal exits with 1 and says "can't use the
   terminal: the path or the operation is invalid", which doesn't point to the redirected input.
