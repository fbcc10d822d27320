# Reviews

## 2027-01-07, after clones were added
**No bug found.** Five cases that could hurt a user are below, for the owner to decide.

### What was tried
All of it was through a caller in another project, on kept devices.
- 690,000 random writes, clones, discards, flushes and reopenings against a plain list, with full
  counts and full storage. The bytes, the use and the folder's size were checked.
- A clone with 1,872 mixes of edge arguments, up to the limits of an Int. Clones of 1 GiB (0.16 s,
  and 7.4 MiB to flush), of 2^35 mostly empty addresses (0.3 s) and of a million equal blocks.
- 200 to 600 jobs that come and go on one template, up to 64 at once, by cloning and by writing.
- 150 kills among writes, clones and flushes, and a flush that meets a limit on file size.
- A folder that has other files with odd names, has another device inside it, is reached through a
  link, or is replaced while in use. No real power cut was tried, though the order of syncs and
  renames was traced.

### For the owner to decide
1. **Flushing a hard-linked copy of a folder destroys the original.** Write and flush a device in
   `a`, and run `cp -al a s`. Write and flush in `a` again, and drop it. Open `s`, and flush. Every
   call succeeds, but `a` now opens as `:damaged`, so all its data is out of reach. The two logs are
   one file, so this may count as the user's mistake, but nothing warns of it. Should a flush be
   safe here, or should README.md rule such copies out?
2. **Past 254 clones, each new clone can store the whole template again.** That happens whenever the
   index doesn't find the second copy. It's what a write would do, so the ticket allows it, but
   README.md said that later clones share the second copy. Should they, whatever the index knows?

   | Template | Index | Between clones | Clones | Copies stored | Copies needed |
   |-|-|-|-:|-:|-:|
   | 8 blocks | Default | 400,000 other blocks written | 280 | 27 | 2 |
   | 20,000 blocks | Least | The same | 270 | 17 | 2 |
   | 150,000 blocks | Least | Nothing | 260 | 7 | 2 |
   | 8,192 blocks | Default | 300,000 others, and then 64 jobs start again at once | 600 | Up to 7.6 | 3 |
3. **Full storage can refuse a clone, though a copy with room is there.** Clone a template of 20,000
   blocks 255 times with the default index. Write 500,000 other blocks, write 100,000 of them again,
   and fill the storage. The next clone of the template fails with `:no_space(0)`, while a clone of
   its 255th clone succeeds. README.md names this gap for writes. Also, the very first clone is
   refused partway on full storage if the template has one block 128 times.
4. **A flush succeeds on a log that can't be opened.** Alter a byte of the log while the device is
   open, and then write and flush. That succeeds, and the next open fails as `:damaged`. NOTES.md
   names this gap. The data was still whole in memory, but the caller isn't told to save it.
5. **Copying a backup's files into a device's folder may silently not restore it.** After
   `cp backup/* a/`, open gives whichever log has had more flushes, even if it's another device's,
   and the next flush removes the other log. Should open refuse a folder with unrelated logs?

### What's called proved
- A clone's sharing is proved of the step for one block, and not of `clone`. In a scratch copy, a
  `clone` that wrote each block whenever there was room, as `write` does, met all of its claims.
- No claim says that a kept device's calls do what a `Device`'s do, or that `create`, `open` or
  `flush` ever succeeds.

README.md now says both. The rest of its list matches the claims.

## 2027-01-07, a second look
**One bug found,** which loses no data. Two more cases are below, for the owner to decide.

### Bug: a clone is refused for space, though none of the source's counts was full
Block n has n in its first 8 bytes, little-endian, and zeros after that. A device has 2,097,152
logical and 400,065 physical blocks, and the default index. Each write is of one block.
1. Write blocks 1 to 64 from address 0. That's the template.
2. Clone it to 100, 200 and so on up to 19,900. Each of its copies now has 200 addresses.
3. Write blocks 1,000,000 to 1,399,999 from address 1,000,000.
4. Write block 22 at each address from 500,000 to 500,059. Those 60 share one new copy, which fills
   the storage.
5. Clone 64 blocks from 0 to 900,000.

**The right answer** is that it succeeds, with no data write. Each of the source's copies has room
for 55 more addresses. The ticket says that a clone shares them "however long ago they were
written", and NOTES.md's rule 18 excepts only a count that's full.

**It fails with `:no_space(21)`,** with the destination partly replaced, and does so again if it's
retried. With 10 more physical blocks it succeeds, but stores block 22 a third time, for 261
addresses in all. The claims allow this, since they judge the count after the clone has run.
- Cloning just that block, from address 21, succeeds in place of step 5. So does step 5 with no
  step 4, or with only 54 writes in it.
- Of 10 blocks that I tried in step 4, 7 showed it. So did 253 clones with just 2 writes.
- It isn't case 3 of the review above, where the source's counts were full before the call.

### What else was tried
All of it was through a caller in another project, and none of it went wrong.
- 1,908 runs that opened and flushed a device on the real disk, with system calls made to fail by
  strace at each step: once, twice running, or from then on. They covered adding to a log, starting
  a new one, and flushing again after the failure.
- 6,000 flushes with deadlines that cut most of them short, by four tasks with a device each, and
  opens with deadlines among them.
- 200 races of four processes to create in one folder, with a fifth opening it. One won each time.
- 64 jobs writing an old build again, with indexes up to 128 MiB, regular patterns as data, a build
  that 128 jobs first wrote, half the jobs writing new blocks, and several writing the same file.
  At most 0.5% was stored again.
- Kept devices of 0 and of 2^36 logical blocks, with no physical blocks, and with a 1 GiB index.
  9,000 flushes of one block, and 2,000 reopenings in a process that may have 64 files open.
- A link, a folder or a pipe in place of one of the device's own files, and a folder that was made
  by the version before clones.
- 300 copies of a folder by `cp -a`, while it was being flushed. All opened whole but one, for which
  `cp` had failed, and that one was refused as `:damaged`.

### For the owner to decide
6. **Opening a nearly empty device can take all the memory that it once used.** Write 1,048,576
   different blocks, discard all but the last, and flush. The folder takes 1.3 MiB, but a new
   process that opens it takes 4 GiB, for one block. NOTES.md says that freed copies keep their
   memory, but not that a restart takes it again. Should open take memory only for what's in use?
7. **A large index makes every flush slow.** With a 256 MiB index and 1,000,000 blocks written, a
   flush of one more block takes 0.4 s, where README.md gives 6 ms to 10 ms for the default. The
   limit on what flushes write allows it. Should README.md warn of it where it offers a larger index?
