#!/bin/sh
# The built program tries all 43 million states of eight clocks. slow/check.sh has the largest ring.
set -e

"$PROGRAM" check --clocks 8 > report
grep -q 'all 43,046,721 states' report
grep -q 'within 75 moves' report

"$PROGRAM" $(sed -n 's/^  Replay the slowest: cuckoo //p' report) > replay
tail -n 1 replay | grep -qx 'One bird has the bellows after 75 moves.'
