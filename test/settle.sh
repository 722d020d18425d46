#!/bin/sh
# The built program settles large rings in time.
set -e

settles_within() {
  seconds=$1
  shift
  timeout "$seconds" "$PROGRAM" settle --seed 1 "$@" > chart
  tail -n 1 chart | grep -q '^One bird has the bellows after'
}

for scheduler in random rounds unfair; do
  settles_within 3 --clocks 1000 --scheduler $scheduler
done

# Each of these takes about a second. If a move searched the ring, they would take many minutes.
settles_within 30 --clocks 300000 --scheduler random
settles_within 30 --clocks 15000 --scheduler rounds
settles_within 30 --clocks 15000 --scheduler unfair

# The largest ring takes about ten seconds.
settles_within 120 --clocks 1000000 --values 4294967295

# These would take many minutes, so the warning has to come first. timeout exits with 124.
for scheduler in rounds unfair; do
  status=0
  timeout 3 "$PROGRAM" settle --clocks 1000000 --scheduler $scheduler > chart 2> warning || status=$?
  test $status -eq 124
  test "$(cat warning)" = 'cuckoo: this may take about 500,000,000,000 moves'
done
