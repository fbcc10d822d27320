# Notes

## Open questions about the spec
- **Does a block of zeros, or one that other files have too, end a "run of 4,096 blocks"?** It's
  taken to, for a build that many jobs wrote. If one block in 100 is such a block, 64 jobs store
  1.5% to 1.8% of that build again. After a build that was written in order, it's still under 1%.

## Rules that must always hold
1. I read back what I last wrote at an address, however jobs' writes are mixed, and zeros if I wrote
   nothing there.
2. Writing or discarding one address never changes what I read at another.
3. Two addresses share a copy only if all their bytes were compared and are equal, whatever their
   fingerprints say.
4. A reference count never overflows. When it's full, my block gets a fresh copy.
5. Blocks of zeros take no data space, and a copy that nobody refers to is free again. The use that's
   reported is the real use.
6. The index takes no more memory than I gave it, and a write's work doesn't grow with what the
   device holds.
7. When I write an old run again, its samples lead to the whole run, and not just to themselves.
   README.md says how far back, for how many writers, and what may be missed.
8. Writing the bytes that an address already holds never needs space, even if its count is full.
9. A call that's refused for its size or its address changes nothing, and no call panics with a
   write half done.
10. With the default index or a larger one, an old build that up to 64 jobs write again is shared,
    all but 1% at most, if its runs have 4,096 blocks or more and the calls have 1 to 32.

## Other rules that a user would notice
- The storage never fails, and the device doesn't outlive its process, so there's no flush and no
  reopening.
- The blocks before an old run's first sample are stored before they're shared. So physical use can
  fall during a write.
- A freed copy is forgotten: writing its bytes again stores them again.
- Memory for the storage is taken as it's first written, up to 2 MiB at a time, and is kept when
  copies are freed. The map's memory is freed when a whole stretch of addresses holds zeros.
- The storage has at most 2^32 - 1 blocks. A size out of range, or one that the machine has no memory
  for, stops the program when the device is made.
- An index that's just under the default size reaches about a tenth further back than the default,
  which spends that memory on serving 64 jobs.
- The history has at most 2^32 pages, so an index of over 640 GiB reaches no further back.
