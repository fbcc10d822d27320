# Notes

## Open questions about the spec
- **Does the device have to outlive its process?** The spec says "simulated storage", and nothing of
  restarts, crashes or disk faults. So the storage is in memory and never fails, and there's no
  flush and no reopening.
- **Does a block of written zeros count as logical use?** It doesn't here: it's the same as a block
  that was never written.

## Rules that must always hold
1. I read back what I last wrote at an address, and zeros if I wrote nothing there.
2. Writing or discarding one address never changes what I read at another.
3. Two addresses share a copy only if all their bytes were compared and are equal, whatever their
   fingerprints say.
4. A reference count never overflows. When it's full, my block gets a fresh copy.
5. Blocks of zeros take no data space, and a copy that nobody refers to is free again. The use that's
   reported is the real use.
6. The index never grows, and a write's work doesn't grow with what the device holds.
7. When I write a long run of old blocks again, the whole run is shared, and not just the few blocks
   that the index sampled.
