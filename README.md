# Cuckoo clocks that recover

A ring of cuckoo clocks shares one bellows. Scramble their memories and many birds sing at once.
Nobody resets anything, yet the din thins until one bird has the bellows, and they take turns again.

This is Dijkstra's self-stabilising token ring. Each clock has one counter, with more values than
there are clocks. The first clock (its roof has a `*`) may sing when its counter matches the last
clock's, and then advances. Every other may sing when it differs from the clock before, and then
copies it.

## Running it

    stet release -o out/cuckoo

    out/cuckoo watch                                    # a dozen clocks, on the whole terminal
    out/cuckoo watch --clocks 1000 --scheduler unfair   # settles in about five seconds
    out/cuckoo settle --clocks 12 --seed 4              # full speed, printed as a chart
    out/cuckoo trace --start 0,2,0 --order 3,2,3,1      # a run of your own, move by move
    out/cuckoo trace --clocks 6 --moves 30              # a trace of just that many moves
    out/cuckoo check --clocks 6                         # tries every state and every schedule

In `watch`, a ♪ marks each bird that may sing, and equal counters share a color. In a window of at
least 40 columns and 20 rows, all of the text is shown, and the picture has the rows that are left.

| Key | What it does |
|-|-|
| `s` | scrambles every clock |
| `←` `→` | chooses a clock |
| `x`, `↑` `↓` | scrambles that clock, or turns its counter by hand |
| space, `n` | pauses, or makes one move |
| `+` `-` | doubles or halves the speed |
| tab | switches the scheduler |
| `q` | quits |

`watch` and `settle` take at most 1,000,000 clocks, and `trace` at most 100. `--values` sets how many
values a counter has, and `--seed` repeats a run. `--scheduler` is `random`, `rounds`, which is the
fair one, or `unfair`, which favors one token while it lasts.

Under `rounds`, the next bird is the highest-numbered one that may sing below the clock that just
sang. If there's none, it's the highest-numbered of all that may sing. It also begins with that one
after a start, a scramble or tab. After an order, it goes on from the order's last clock.

The `settle` example prints:

    12 clocks with 13 values, random scheduler, seed 4

              moves   may sing
                  0         11  ♪♪♪♪♪♪♪♪♪♪♪
                  6          7  ♪♪♪♪♪♪♪
                  8          4  ♪♪♪♪
                 23          2  ♪♪
                 24          1  ♪

    One bird has the bellows after 24 moves.

At full speed a move takes about 7 ns while the ring fits in the processor's cache, so a thousand
clocks settle in a few milliseconds. But `rounds` and `unfair` need about half the square of the
clocks in moves. With over 30,000 clocks under either, `settle` gives that number on standard error
before its first move, and carries on. For 100,000 clocks, it prints:

    cuckoo: this may take about 5,000,000,000 moves

`watch` makes at most 25 million moves a second, whatever speed it shows, so in a large ring `+` may
change nothing.

`check` takes four seconds for eight clocks. Nine is its most, and takes a gigabyte and a minute or two.

## A run of your own

`watch`, `settle` and `trace` take two lists of whole numbers, with only commas between:

- `--start 0,2,0` gives the counters, from clock 1, in place of the opening scramble. It sets the
  number of clocks, so `--clocks` must agree if it's given, and every counter must be below
  `--values`. The seed still decides the scheduler's picks and any later scrambles.
- `--order 3,2,3,1` names the clock that sings at each of the first moves, and then the scheduler
  carries on. It needs `--start`. It may go on after the ring has settled, though `settle` stops there.

`trace` has the options of `settle` and makes the same moves. It prints every state until the ring
has settled and the order is used up, with a ♪ on each clock that may sing. With `--seed 1`, the
example above prints:

    3 clocks with 4 values, random scheduler, seed 1

     move  sang  counters
        0     -  0♪ 2♪ 0♪
        1     3  0  2♪ 2
        2     2  0  0  2♪
        3     3  0♪ 0  0
        4     1  1  0♪ 0

    One bird has the bellows after 1 move.

If the rule forbids any move of the order, the command exits with 2 and names the first. Before
that, `trace` prints the rows that lead up to it, and the others show nothing.

    cuckoo: move 2 of --order: clock 3 may not sing

A malformed list, a number out of range or options that disagree also exit with 2, and name the option.
So does any option with a value that's given twice, in any command, even if the values are the same.

`trace --moves N` prints the rows for moves 0 to N, where N is 0 to 99999, so it can go on to show
the birds taking their turns. It works with or without `--start` and `--order`, and changes no move.
An order's moves count towards N, and those past N aren't shown. A forbidden move anywhere in the
order still exits with 2, with no row past N. The last line is the same for every N: if the rows stop
before the ring has settled, it names a move that's past them.

With `--start`, `watch` opens paused. Space and `n` follow the order, and the heading says
`given order` while it lasts. `s`, `x`, `↑`, `↓` and tab also drop the rest of it.

The report of `check` ends with a command that replays its slowest run. Where several orders are as
slow, it takes the lowest clock at each move. For three clocks, that's:

      Replay the slowest: cuckoo trace -k 4 --start 0,2,0 --order 1,2

## What's proved

These hold for the ring that `watch`, `settle` and `trace` run, at any size, from any scramble or
start, and under any scheduler or order:

- Only a clock that the rule allows sings. Its counter changes as the rule says, and no other does.
- While it has an order, each move is the one that the order names.
- Under `rounds`, each pick follows the rule above, and no bird is picked twice while another waits
  throughout, unless there's a scramble or a switch of scheduler in between. An order's moves aren't picks.
- At least one clock can always move.
- No move raises the number of birds that may sing.
- A ring of n clocks is down to one bird within 3n(n−1)/2 moves of a scramble. src/recovery.stet
  has the argument.
- After that, each move hands the bellows to the next clock in the ring, and to no other.
- A move ends, and allocates no memory.
- A scramble keeps the numbers of clocks and values. Scrambling or turning one clock changes no other.
- No index, sum or size can crash the code that runs, paces and scrambles it, short of 2⁶³ moves.
- It never has more than a million clocks. The message that refuses a larger one is only tested.

These hold for what you're told, with moves counted from the last scramble:

- `settle` stops at the first move that leaves one bird, and its last line gives that move's number.
  It never resets the ring once the chart has begun.
- Once their options are accepted, `settle` and `trace` exit with 2 just when the rule forbids a move
  of the order. Otherwise they begin at your start, and keep your order.
- `trace` counts its rows from 0, and each follows from the one above by one allowed move.
- With no forbidden move, the rows end at `--moves`. Without `--moves`, they end as soon as the ring
  has settled and the order is used up. The last line gives the move that first left one bird.
- With a forbidden move, the rows end just before the move that the message names, or at `--moves` if
  that's sooner. That those rows keep to your start and order is only tested.
- Once a trace has begun, `--moves` changes no move. That it has no effect on the starting counters,
  the order, the scheduler or the seed is only tested.
- The status in `watch` says "Settled" just when one bird may sing. It then names that bird, and the
  move that first left one. Otherwise it gives the true numbers of birds and of moves. No other text
  starts with "Settled" while two birds may sing.
- The count of moves in that status never passes 3n(n−1)/2. That the screen has room for such a
  count is only tested.
- In `watch`, drawing the screen and handling keys change the ring only by its own moves, unless you
  press `s`, `x`, `↑` or `↓`.
- Once its options are accepted, `check` refuses a ring just when it has over a billion states, which
  it never has without `--values`. It never reports a flaw that isn't there.
- `check` counts the states and the settled states exactly. No schedule from any state takes more
  moves than it finds. Its replay is allowed by the rule, and settles the slowest start in exactly that
  many. The rest of its report repeats rules from the first list.

## Where the proofs stop

- They start after the command line has been read. That the run gets the options that you typed is
  only tested, and that includes turning `--order` into the clocks to move.
- For `trace`, they cover the ring and the moving clock behind each row. That the printed row shows
  those numbers, with each ♪ in the right place, is only tested.
- For `check`, they cover the figures that it finds. That each is printed in the right sentence, and
  that the replay is written as the right command, is only tested.
- For `watch`, they end at the text that's handed to the screen library. They don't cover the code that
  opens the screen and keeps it running, the picture or the colors. Nor do they say what each key does,
  apart from which ones may scramble.
- They don't rule out a crash in the command line, the drawing, `check` or a library, where some
  indexes and sums are checked at run time. They also assume that memory doesn't run out.

## What's only tested

- That a move takes the same work in a ring of any size. test/work.py counts instructions under
  valgrind, and fails if a move takes a tenth more in a ring that's 10 times as large, or more. It runs
  `settle` and `watch` under each scheduler, and is skipped without valgrind. test/settle.sh also times
  rings of up to a million clocks. Drawing a frame, scrambling and tabbing to `rounds` do take longer in
  a larger ring.
- That the picture is the real ring. Tests read each clock's counter, bird, roof, color and place
  back from it, and compare the screen with the ring after generated keys.
- That from 40 by 20 up, the text is whole and clear of the picture, and the picture stays put. Tests
  read the whole screen back for generated rings, seeds, windows and keys, and for the largest ring.
- That `watch` keeps its speed when frames are slow, up to a second each.
- That both charts of the din are true, and that the keys and options work.
- That a printed trace is the real run, with the moves of `settle`. Tests read generated traces back,
  and play them on a slow model.
- That `--moves` is read and refused as described, and that printed traces of different lengths share
  their rows under each scheduler. test/moves.sh runs the longest, with 100 clocks.
- That the lists are read and refused as described, that the message names the first forbidden move,
  and that `watch` takes its start and order and drops the order on just those keys. test/order.sh runs
  the longest lists that Linux allows.
- That the replay takes the lowest clock at each move, and that the printed command runs it.
- That a repeated option is refused, that `settle` warns of just the long runs, and that `check` and
  `watch` give the right reason when they can't start.
- That scrambles are random, and that `random` and `unfair` pick as described.
- That `check` would find a flaw if the rule had one. It's given every rule on four values that's one
  slip from Dijkstra's, and its verdict is compared with a slow model's. Its wording is compared with a
  sample, and scripts run it on eight clocks and (in slow/) on nine.
