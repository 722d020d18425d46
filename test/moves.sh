#!/bin/sh
# The built program prints the longest trace of the largest ring.
set -e

trace() { timeout 60 "$PROGRAM" trace --clocks 100 --scheduler unfair --seed 1 "$@"; }

trace > usual
trace --moves 99999 > longest
trace --moves 0 > shortest

# Three lines come before the rows, and two after.
test "$(wc -l < longest)" -eq 100005
tail -n 3 longest | grep -q '^99999 '
test "$(wc -l < shortest)" -eq 6

# It starts with the usual rows, and every length has the usual last line.
shared=$(($(wc -l < usual) - 2))
test "$(head -n "$shared" longest | cksum)" = "$(head -n "$shared" usual | cksum)"
test "$(tail -n 1 longest)" = "$(tail -n 1 usual)"
test "$(tail -n 1 shortest)" = "$(tail -n 1 usual)"
