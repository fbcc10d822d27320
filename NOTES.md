# Notes

## Rules that must always hold
A clone counts as a write of its source's blocks at the destination, in all of these.

1. I read back what I last wrote at an address, however jobs' writes are mixed, and zeros if I wrote
   nothing there or discarded it. Writing or discarding one address never changes what I read at
   another, even if one was cloned from the other.
2. Two addresses share a copy only if all their bytes were compared and are equal, whatever their
   fingerprints say, or if a clone gave one the very copy that the other has.
3. A reference count never overflows. When it's full, my block gets a fresh copy, but writing the
   bytes that an address already holds never needs space.
4. Blocks of zeros take no data space, and a copy that nobody refers to is free again. The use
   that's reported is the real use.
5. The index takes no more memory than I gave it, and a write's work doesn't grow with what the
   device holds.
6. When I write an old run again, its samples lead to the whole run, and not just to themselves.
   With the default index or a larger one, an old build that up to 64 jobs write again is shared,
   all but 1% at most, if its runs have 4,096 blocks or more and the calls have 1 to 32. A block
   of zeros, or one that other files have too, ends a run. README.md says how far back that goes,
   how many jobs a smaller index serves, and what may be missed.
7. A call that's refused for its size, its address or ranges that overlap changes nothing, and no
   call panics with a write half done.
8. A clone shares each of the source's copies whose count isn't full, however long ago it was
   written and whatever the size of the index. If each has room, when the call begins, for the
   addresses that the clone adds, then the clone succeeds and stores nothing.
9. If a template's blocks all differ, and only it and its clones have them, then it has at most
   1 + n / 250 copies of each block, and needs no more room. Here n is the most clones that it has
   had at once, counting clones of clones. That's so whatever the index's size, whatever is written
   between them, and across reopenings.
10. After any crash, a kept device opens as one whole flush, never a mixture, and never older than
    the last that succeeded. It keeps every rule of a new device, and has forgotten no old runs.
11. Open never gives me bytes that I didn't write, and never picks between flushes that no crash
    could have left together. If a file is altered, cut short, removed or added, it gives exactly
    the last flush, or else refuses the folder as damaged and changes nothing. README.md says what
    a crash could have left.
12. A flush needs no free physical blocks. One that fails leaves the device as it was, and the next
    that succeeds saves everything.
13. One device has a folder at a time, and the package reaches no other folder. Nothing that I do
    with one folder's device changes what another folder opens as, even if their files are hard
    links to each other.
14. Over a device's life, flushes write at most three times the blocks written or discarded and the
    index's size for each flush, and the folder doesn't keep growing. Flushes that fail don't count
    toward that, and nor does one that writes the whole of a folder that has been copied by hard
    links.

## Other rules that a user would notice
- If the folder is missing, create makes it, and open finds no device. A kept device's files have
  names that start with `dedup-`, and other files in the folder are left alone.
- A create that fails with the disk's error may leave an empty device.
- A flush fails as damaged if one of the folder's files has been removed, or the log cut short,
  since the device was opened. If it fails because another log was put there, it works again once
  that log is taken out.
- Open refuses two logs that only an older version could leave, by a flush that stopped before its
  name was synced and a power cut in the next, since they can look just like a restored backup.
  Taking out the log with the lower number gives the later flush.
- Open needs to be able to write in the folder, for its lock, though it changes nothing there.
- What a crash leaves past the end of the log stays there, until a flush starts a new log.
- Physical use can fall during a write, when the first blocks of an old run are shared after all.
- Once over 127 addresses share a copy, cloning it asks the index too, as a write does. So it can
  read pages, and the index goes on naming any other copy that it knows, and not the source's. Once
  it has succeeded, the clone can move its own addresses to such a copy. It moves no others.
- A clone of a full copy also finds any copy with the same bytes that was there when the device was
  opened. A write only has the index to find such copies by.
- A freed copy is forgotten: writing its bytes again stores them again.
- Memory for the storage is taken as it's first written, up to 2 MiB at a time, and is kept when
  copies are freed. The map's memory is freed when a whole stretch of addresses holds zeros.
- The storage has at most 2^32 - 1 blocks. A size out of range, or one that the machine has no
  memory for, stops the program when the device is made or opened.
- An index that's just under the default size reaches about a tenth further back than the default,
  which spends that memory on serving 64 jobs.
- The history has at most 2^32 pages, so an index of over 640 GiB reaches no further back.
