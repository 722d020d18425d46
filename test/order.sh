#!/bin/sh
# The built program takes a start and an order that are about as long as one argument can be.
set -e

repeated() { yes "$1" | head -n "$2" | paste -sd, -; }

# A hundred clocks pass the bellows round 440 times.
timeout 30 "$PROGRAM" trace --values 4294967295 --start "$(repeated 4294967294 100)" \
  --order "$(repeated "$(seq -s, 100)" 440)" > rows
test "$(wc -l < rows)" -eq 44006
tail -n 3 rows | grep -q '^44000   100         439♪ '
tail -n 1 rows | grep -qx 'One bird has the bellows after 0 moves.'

# Each of these moves cancels two tokens, so 10,834 of them take a third off the din.
timeout 30 "$PROGRAM" settle --seed 1 --start "$(repeated 0,1 32500)" \
  --order "$(seq -s, 2 2 44000)" > chart
grep -q '^  *10,834  *43,331 ' chart
tail -n 1 chart | grep -q '^One bird has the bellows after'
