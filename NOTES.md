# Notes

## Open questions
- SPEC.md doesn't say what a token is. Here it's a clock's right to sing, so a ring has settled as soon as exactly one clock may sing. That can happen while its counters still hold two unrelated values, as in 5 5 2 2.

## What must always hold
1. A clock sings only when Dijkstra's rule lets it, and then it changes its own counter and no other.
2. The ring never falls silent: at least one clock can always move.
3. The din never grows: between scrambles, the number of birds entitled to sing never rises.
4. However the memories are scrambled, and whoever the scheduler picks, the ring gets back to one bird without a reset.
5. From then on exactly one bird has the bellows, and each takes its turn in order.
6. A move takes the same work in a ring of any size, so a thousand clocks settle within seconds.
7. The ring that I'm shown is the real one: it's never called settled while two birds may sing.
