# Notes

## What must always hold
1. A clock sings only when Dijkstra's rule lets it, whatever start or order I give, and then it changes its own counter and no other.
2. The ring never falls silent: at least one clock can always move.
3. The din never grows: between scrambles, the number of birds entitled to sing never rises.
4. From any scramble or start, and under any scheduler or order, the ring gets back to one bird without a reset. From then on exactly one bird has the bellows, and each takes its turn in order.
5. A move takes the same work in a ring of any size, under every scheduler, so a thousand clocks settle within seconds.
6. Under `rounds`, no bird is picked twice while another waits throughout, unless I scramble or press tab.
7. The ring that I'm shown is the real one, and it's never called settled while two birds may sing. In a trace, each row follows from the one above by the named clock's move, and ♪ marks just the clocks that may sing.
8. `--moves N` decides only where the rows end. A trace that exits with 0 has exactly the rows 0 to N, and with the same seed and other options, two traces have the same rows for as far as both go.
9. The replay from `check` settles in exactly as many moves as it reports.
10. In a window of 40 by 20 or more, I can read all of the text, and it never covers the picture.
11. The picture doesn't jump about while the class watches it: its place and size change only when the window's size does.
12. No option that I type is silently replaced by another.

## Other rules

### Rings and runs
- A token is a clock's right to sing, so a ring has settled as soon as exactly one clock may sing, even if its counters still hold two unrelated values, as in 5 5 2 2.
- A ring may have just one clock, which is its own predecessor. Counters have 32 bits, which limits the values to about four billion. A ring takes 12 bytes a clock, or 16 under `rounds`, and `watch` keeps a few copies.
- A seed gives the same later scrambles with `--start` as without it.
- The moves of `--order` use none of the scheduler's picks, so it makes its first when the order runs out.
- A number in `--start` or `--order` may have leading zeros. A clock that isn't in the ring is out of range, and not a forbidden move, so `trace` prints no rows for that order.

### `watch`
- With the same seed and options, it makes the same moves as `settle` until the user scrambles or switches the scheduler.
- Turning a counter by hand counts as a scramble, so the count of moves starts again. Scrambling one clock always changes its counter.
- The speed is how often each entitled bird sings in a second, from 1 to a million, so a loud ring makes more moves than a quiet one. `unfair` is hurried while the ring is unsettled, but a given order never is. A terminal that's slow to draw gets fewer frames at the same speed, but one frame makes at most a second's moves, and at most a million.
- Two texts go on separate rows unless they'd fit side by side at their longest, for that ring and seed. One that's still too wide breaks at a space, and a key stays with what it does. The status keeps the rows that it could ever need, so one may be blank, and the picture has the rows that are left. Under 40 columns or 20 rows, nothing wraps, and what doesn't fit ends in `…`.
- It draws houses if they fit, then bare counters, and then a band. The first clock is at the top and the rest follow clockwise, and only a house has the `*`. In a band, one ♪ may stand for several birds, a cell has the color of its first clock, and `+` is the chosen clock. A clock with several cells has its ♪ or `+` in the first of them, going clockwise, and its stretch of color begins there.
- There are 16 colors, so different counters can share one. The chart of the din is logarithmic, and even one bird has a bar.
- If standard input is redirected, it says that it must be a terminal. If standard output is too, it says that there's no terminal.

### Printed output and exit codes
- `settle` prints a row each time that the din has fallen by a third.
- The warning from `settle` goes by the number of clocks and the scheduler alone, so it comes even if `--start` is already settled.
- In `settle` and `trace`, the counts in the heading and the last line have commas. The numbers in the replay from `check` and in the message about a forbidden move have none.
- The exit code is 1 if `watch` has no terminal to draw on or read from, or `check` finds a flaw, 101 if the output can't be written, 141 if its pipe is closed, and 130 after Ctrl-C. Any bad command line gives 2, and so does a ring that's too large to run, to trace or to check.
