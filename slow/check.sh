#!/bin/sh
# Tries the largest ring that check accepts, which takes a gigabyte and a minute or two.
# Set PROGRAM to the built program.
set -e

report=$("$PROGRAM" check --clocks 9)
echo "$report"
echo "$report" | grep -q 'all 1,000,000,000 states'
echo "$report" | grep -q 'within 98 moves'

replay=$(echo "$report" | sed -n 's/^  Replay the slowest: cuckoo //p')
"$PROGRAM" $replay | tail -n 1 | grep -x 'One bird has the bellows after 98 moves.'
