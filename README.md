# Cuckoo clocks that recover

A ring of cuckoo clocks that settles back to one bird at a time, however their memories are scrambled. See SPEC.md.
