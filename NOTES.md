# Notes

## Open questions about the spec
- **Does the device have to outlive its process?** The spec says "simulated storage", and nothing of
  restarts, crashes or disk faults. So the storage is in memory and never fails, and there's no
  flush and no reopening.
- **Does a block of written zeros count as logical use?** It doesn't here: it's the same as a block
  that was never written.

## Rules that must always hold
1. I read back what I last wrote at an address, and zeros if I wrote nothing there.
2. Writing or discarding one address never changes what I read at another.
3. Two addresses share a copy only if all their bytes were compared and are equal, whatever their
   fingerprints say.
4. A reference count never overflows. When it's full, my block gets a fresh copy.
5. Blocks of zeros take no data space, and a copy that nobody refers to is free again. The use that's
   reported is the real use.
6. The index never grows, and a write's work doesn't grow with what the device holds.
7. When I write an old run again, its samples lead to the whole run, and not just to themselves.
   README.md says how far back and for how many writers.
8. Writing the bytes that an address already holds never needs space, even if its count is full.
9. A call that's refused for its size or its address changes nothing, and no call panics with a
   write half done.

## Other rules that a user would notice
- The blocks before an old run's first sample are stored before they're shared. So physical use can
  fall during a write, and full storage may refuse an old run that it has a copy of.
- A freed copy is forgotten: writing its bytes again stores them again.
- Copies that were made because a count was full aren't merged when their counts fall.
- Memory for the storage is taken as it's first written, up to 2 MiB at a time, and is kept when
  copies are freed. The map's memory is freed when a whole stretch of addresses holds zeros.
- The storage has at most 2^32 - 1 blocks. A size out of range, or one that the machine has no memory
  for, stops the program when the device is made.
- The history has at most 2^32 pages, so an index of over 640 GiB reaches no further back.
