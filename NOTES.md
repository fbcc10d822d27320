# Notes

## Open questions about the spec
- **Will over 32 jobs rewrite old runs at once?** The cache has at most 64 pages, however large the
  index is, so 64 writers miss 23% to 30%. With 240 pages, the default index misses 0.1%, but a new
  block takes a fifth longer to write, and the tables have less room.

## Rules that must always hold
1. I read back what I last wrote at an address, and zeros if I wrote nothing there.
2. Writing or discarding one address never changes what I read at another.
3. Two addresses share a copy only if all their bytes were compared and are equal, whatever their
   fingerprints say.
4. A reference count never overflows. When it's full, my block gets a fresh copy.
5. Blocks of zeros take no data space, and a copy that nobody refers to is free again. The use that's
   reported is the real use.
6. The index never grows, and a write's work doesn't grow with what the device holds.
7. When I write an old run again, its samples lead to the whole run, and not just to themselves.
   README.md says how far back, for how many writers, and what may be missed.
8. Writing the bytes that an address already holds never needs space, even if its count is full.
9. A call that's refused for its size or its address changes nothing, and no call panics with a
   write half done.

## Other rules that a user would notice
- The storage never fails, and the device doesn't outlive its process, so there's no flush and no
  reopening.
- The blocks before an old run's first sample are stored before they're shared. So physical use can
  fall during a write.
- A freed copy is forgotten: writing its bytes again stores them again.
- Memory for the storage is taken as it's first written, up to 2 MiB at a time, and is kept when
  copies are freed. The map's memory is freed when a whole stretch of addresses holds zeros.
- The storage has at most 2^32 - 1 blocks. A size out of range, or one that the machine has no memory
  for, stops the program when the device is made.
- The history has at most 2^32 pages, so an index of over 640 GiB reaches no further back.
