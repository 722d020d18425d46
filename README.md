# Cuckoo clocks that recover

A ring of cuckoo clocks shares one bellows. Scramble their memories and many birds sing at once.
Nobody resets anything, yet the din thins until one bird has the bellows, and they take turns again.

This is Dijkstra's self-stabilising token ring. Each clock has one counter, with more values than
there are clocks. The first clock (its roof has a `*`) may sing when its counter matches the last
clock's, and then advances. Every other may sing when it differs from the clock before, and then
copies it.

## Running it

    stet release -o out/cuckoo

    out/cuckoo watch                                    # a dozen clocks, on the whole terminal
    out/cuckoo watch --clocks 1000 --scheduler unfair   # settles in about five seconds
    out/cuckoo settle --clocks 12 --seed 4              # full speed, printed as a chart
    out/cuckoo check --clocks 6                         # tries every state and every schedule

In `watch`, a ♪ marks each bird that may sing, and equal counters share a color.

| Key | What it does |
|-|-|
| `s` | scrambles every clock |
| `←` `→` | chooses a clock |
| `x`, `↑` `↓` | scrambles that clock, or turns its counter by hand |
| space, `n` | pauses, or makes one move |
| `+` `-` | doubles or halves the speed |
| tab | switches the scheduler |
| `q` | quits |

`--values` sets how many values a counter has, and `--seed` repeats a run. `--scheduler` is `random`,
`rounds`, which goes round the waiting birds, or `unfair`, which favors one token while it lasts.
The `settle` example prints:

    12 clocks with 13 values, random scheduler, seed 4

              moves   may sing
                  0         11  ♪♪♪♪♪♪♪♪♪♪♪
                  6          7  ♪♪♪♪♪♪♪
                  8          4  ♪♪♪♪
                 23          2  ♪♪
                 24          1  ♪

    One bird has the bellows after 24 moves.

At full speed a move takes about 7 ns while the ring fits in the processor's cache, so a thousand
clocks settle in a few milliseconds. `check` takes four seconds for eight clocks. Nine is its most,
and takes a gigabyte and a minute or two.

## What's proved

These hold for the ring that `watch` and `settle` run, at any size, from any state, and whichever
eligible clock is picked:

- Only a clock that the rule allows sings. Its counter changes as the rule says, and no other does.
- At least one clock can always move.
- No move raises the number of birds that may sing.
- A ring of n clocks is down to one bird within 3n(n−1)/2 moves of a scramble. src/recovery.stet
  has the argument.
- After that, each move hands the bellows to the next clock in the ring, and to no other.

## What's only tested

- That a move takes constant time. It has no loop, and a script times rings of up to 300,000 clocks.
- That the screen and the chart show the ring truly, and that the keys and options work.
- That scrambles are random, and that each scheduler picks as described.
- `check`. Its answers are compared with a slow model's for up to five clocks, and it's given broken
  rules to show that it finds each kind of flaw.
