# Cuckoo clocks that recover

This program shows a class that a system can recover from any state without being reset. A ring of
cuckoo clocks shares one bellows. Scramble their memories and many birds sing at once. Yet the din
thins until one bird has the bellows, and they take turns again. The ring has then *settled*.

The clocks follow Dijkstra's self-stabilising token rule. Each has one counter, with more values than
there are clocks. The first clock may sing when its counter matches the last clock's, and then
advances it. Every other may sing when it differs from the clock before, and then copies it. A
scheduler lets one bird sing at a time, and each song is a *move*.

## Watch a ring recover

Build the program, and open a ring of six clocks:

    stet release -o out/cuckoo
    out/cuckoo watch --start 3,1,4,1,5,2 --seed 1

A window of 80 columns and 20 rows shows:

    6 clocks with 7 values, seed 1                          random scheduler, paused
                                         .-*-.
                                        / [_] \
                                        |__3__|
                      .-^-.                                 .-^-.
                     / (o> ♪                               / (o> ♪
                     |__2__|· · ·                     · · ·|__1__|
                                  · · ·   _.--''  · ·
                                       =<((((((
                      .-^-.   · · · · ·   '--..__ · · · ·   .-^-.
                     / (o> ♪                ·             ·/ (o> ♪
                     |__5__|               ·               |__4__|
                                         .-^-.
                                        / (o> ♪
                                        |__1__|
    5 birds may sing, after 0 moves.                                 clock 1 holds 3
    din ▆
        █
    s scramble all   ←→ choose a clock   x scramble it   ↑↓ turn its counter
    space pause   n one move   +- speed   tab scheduler   q quit

A ♪ marks each bird that may sing, the first clock has a `*` on its roof, and equal counters share a
color. Press space, and the status soon says "Settled after 3 moves." Then press `s` to scramble the
clocks, and watch them recover again.

| Key | What it does |
|-|-|
| `s` | scrambles every clock |
| `←` `→` | chooses a clock |
| `x`, `↑` `↓` | scrambles that clock, or turns its counter by hand |
| space, `n` | pauses or carries on, or makes one move |
| `+` `-` | doubles or halves the speed |
| tab | switches the scheduler |
| `q` | quits |

With no options, `watch` scrambles a dozen clocks and starts at once. With `--clocks 1000`, the ring
settles in about five seconds. To show all of the text, it needs at least 40 columns and 20 rows. It
makes at most 25 million moves a second, whatever speed it shows, so in a large ring `+` may change
nothing.

## The other commands

### `settle` runs a ring at full speed

    $ out/cuckoo settle --clocks 12 --seed 4
    12 clocks with 13 values, random scheduler, seed 4

              moves   may sing
                  0         11  ♪♪♪♪♪♪♪♪♪♪♪
                  6          7  ♪♪♪♪♪♪♪
                  8          4  ♪♪♪♪
                 23          2  ♪♪
                 24          1  ♪

    One bird has the bellows after 24 moves.

A thousand clocks settle in a few milliseconds. But the schedulers `rounds` and `unfair` need about
half the square of the clocks in moves. With over 30,000 clocks under either, `settle` gives that
number on standard error before its first move, and carries on.

### `trace` prints a run move by move

    $ out/cuckoo trace --start 0,2,0 --order 3,2,3,1 --seed 1
    3 clocks with 4 values, random scheduler, seed 1

     move  sang  counters
        0     -  0♪ 2♪ 0♪
        1     3  0  2♪ 2
        2     2  0  0  2♪
        3     3  0♪ 0  0
        4     1  1  0♪ 0

    One bird has the bellows after 1 move.

It makes the same moves as `settle`, and goes on until the ring has settled and any order is used up.
With `--moves N`, it prints the rows for moves 0 to N instead, where N is 0 to 99999 and an order's
moves count towards it. The last line always gives the move that first left one bird, even if the rows
stop before it.

### `check` tries every state of a small ring

    $ out/cuckoo check --clocks 3
    3 clocks with 4 values: tried every move from all 64 states.
      Some clock can always move.
      No move lets more birds sing.
      Every schedule reaches one bird within 2 moves.
      The slowest start is [0, 2, 0].
      In all 28 states with one bird, the bellows passes to the next clock.
      Replay the slowest: cuckoo trace -k 4 --start 0,2,0 --order 1,2

The last line is a command that replays the slowest run. Where several orders are as slow, it takes
the lowest clock at each move. `check` takes 1 to 9 clocks, and refuses a ring with over a billion
states. Eight clocks take a few seconds, and nine take a gigabyte and a minute or two.

## Options

`watch`, `settle` and `trace` take all of these, and `check` takes the first two. Clocks are numbered
from 1, and counters run from 0. A list is whole numbers with only commas between.

- `--clocks` sets the size of the ring, up to 1,000,000 in `watch` and `settle`, and 100 in `trace`.
- `--values` sets how many values a counter has. By default that's one more than the clocks.
- `--seed` repeats a run, by deciding its scrambles and the scheduler's picks.
- `--scheduler` is `random`, `unfair`, which favors one token while it lasts, or `rounds`, which is the
  fair one. `rounds` picks the highest-numbered bird that may sing below the clock that just sang. If
  there's none, it picks the highest-numbered of all that may sing. It also begins with that one after
  a start, a scramble or tab. After an order, it goes on from the order's last clock.
- `--start 0,2,0` gives the counters, from clock 1, in place of the opening scramble. It sets the
  number of clocks, so `--clocks` must agree if it's given, and every counter must be below
  `--values`. `watch` then opens paused.
- `--order 3,2,3,1` names the clock that sings at each of the first moves, and then the scheduler
  carries on. It needs `--start`. It may go on after the ring has settled, though `settle` stops
  there. In `watch`, the heading says `given order` while it lasts, and `s`, `x`, `↑`, `↓` and tab
  drop the rest of it.

If the rule forbids any move of the order, even one past `--moves`, the command names the first and
exits with 2. Before that, `trace` prints the rows that lead up to it, as far as `--moves` allows, and
the others show nothing.

A malformed list, a number out of range or options that disagree also exit with 2, and name the option.
So does giving an option a value twice, even the same one.

## What's proved and what's only tested

`stet prove` checks the proofs, and `stet test --thorough --scripts` runs the tests. The proofs assume
that memory doesn't run out. Moves are counted from the last scramble.

### The ring

**These are proved** of the ring that `watch`, `settle` and `trace` run, at any size, from any start,
and under any scheduler or order:

- Only a clock that the rule allows sings. Its counter changes as the rule says, and no other does.
- At least one clock can always move, and no move raises the number of birds that may sing.
- A ring of n clocks settles within 3n(n−1)/2 moves, as src/recovery.stet explains. After that, each
  move hands the bellows to the next clock.
- The ring follows an order while it lasts. After that, `rounds` picks as described, and between
  scrambles and switches of scheduler it never picks a bird twice while another waits throughout. An
  order's own moves may pass over a waiting bird.
- A scramble keeps the numbers of clocks and values. Scrambling or turning one clock changes no other.
- No ring has over a million clocks. A move ends and allocates no memory, and no index, sum or size
  can crash the code that runs, paces and scrambles the ring, short of 2⁶³ moves.

**It's only tested** that scrambles are random, that `random` and `unfair` pick as described, and that
a move takes the same work in a ring of any size. That last test is skipped without valgrind.

### `watch`

**It's proved** that the status says "Settled" just when one bird may sing, and then names that bird
and the move that first left one. Otherwise it gives the true numbers of birds and moves, and no text
starts with "Settled". Drawing the screen and handling keys change the ring only by its own moves,
unless you press `s`, `x`, `↑` or `↓`.

**It's only tested** that the picture, its colors and the chart show the real ring, that the text is
whole and clear of the picture, and that the picture stays put. The same goes for opening the screen,
taking your start and order, keeping the speed on a slow terminal, and what each key does.

### `settle` and `trace`

**It's proved** that, once their options are accepted, both exit with 2 just when the order has a
forbidden move. Otherwise they keep to your start and order, and their last line gives the move that
first left one bird. `settle` stops at that move, and never resets the ring on the way. The rows of
`trace` count from 0 and end as described, each follows from the one above by one allowed move, and
once they've begun, `--moves` changes no move.

Those proofs are about the run behind the rows. **It's only tested** that each printed row shows that
run, with every ♪ in its place, and that both commands make the same moves. The warning of a long run
is only tested too. So is the message about a forbidden move, and whether the rows before it keep to
your start and order.

### `check`

**It's proved** that, once its options are accepted, `check` refuses just the rings with over a
billion states, which can't happen without `--values`. It never reports a flaw that isn't there, and
counts the states and the settled states exactly. No schedule from any state takes more moves than it
finds, and its replay is allowed by the rule and settles in exactly that many.

**It's only tested** that it would find a flaw if the rule had one, that the replay takes the lowest
clocks, and that the report prints each figure and the replay's command correctly.

### The command line and crashes

Reading the command line **is only tested.** That covers each refusal and its message, and whether the
run gets just the options that you typed. The proofs don't rule out a crash there, or in the drawing,
`check` or a library, where some indexes and sums are checked as the program runs.
