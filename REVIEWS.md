# Reviews

## 2027-01-07, after clones were added
**No bug found.** Five cases that could hurt a user are below, for the owner to decide.

### What was tried
All of it was through a caller in another project, on kept devices.
- 690,000 random writes, clones, discards, flushes and reopenings against a plain list, with full
  counts and full storage. The bytes, the use and the folder's size were checked.
- A clone with 1,872 mixes of edge arguments, up to the limits of an Int. Clones of 1 GiB (0.16 s,
  and 7.4 MiB to flush), of 2^35 mostly empty addresses (0.3 s) and of a million equal blocks.
- 200 to 600 jobs that come and go on one template, up to 64 at once, by cloning and by writing.
- 150 kills among writes, clones and flushes, and a flush that meets a limit on file size.
- A folder that has other files with odd names, has another device inside it, is reached through a
  link, or is replaced while in use. No real power cut was tried, though the order of syncs and
  renames was traced.

### For the owner to decide
1. **Flushing a hard-linked copy of a folder destroys the original.** Write and flush a device in
   `a`, and run `cp -al a s`. Write and flush in `a` again, and drop it. Open `s`, and flush. Every
   call succeeds, but `a` now opens as `:damaged`, so all its data is out of reach. The two logs are
   one file, so this may count as the user's mistake, but nothing warns of it. Should a flush be
   safe here, or should README.md rule such copies out?
2. **Past 254 clones, each new clone can store the whole template again.** That happens whenever the
   index doesn't find the second copy. It's what a write would do, so the ticket allows it, but
   README.md said that later clones share the second copy. Should they, whatever the index knows?

   | Template | Index | Between clones | Clones | Copies stored | Copies needed |
   |-|-|-|-:|-:|-:|
   | 8 blocks | Default | 400,000 other blocks written | 280 | 27 | 2 |
   | 20,000 blocks | Least | The same | 270 | 17 | 2 |
   | 150,000 blocks | Least | Nothing | 260 | 7 | 2 |
   | 8,192 blocks | Default | 300,000 others, and then 64 jobs start again at once | 600 | Up to 7.6 | 3 |
3. **Full storage can refuse a clone, though a copy with room is there.** Clone a template of 20,000
   blocks 255 times with the default index. Write 500,000 other blocks, write 100,000 of them again,
   and fill the storage. The next clone of the template fails with `:no_space(0)`, while a clone of
   its 255th clone succeeds. README.md names this gap for writes. Also, the very first clone is
   refused partway on full storage if the template has one block 128 times.
4. **A flush succeeds on a log that can't be opened.** Alter a byte of the log while the device is
   open, and then write and flush. That succeeds, and the next open fails as `:damaged`. NOTES.md
   names this gap. The data was still whole in memory, but the caller isn't told to save it.
5. **Copying a backup's files into a device's folder may silently not restore it.** After
   `cp backup/* a/`, open gives whichever log has had more flushes, even if it's another device's,
   and the next flush removes the other log. Should open refuse a folder with unrelated logs?

### What's called proved
- A clone's sharing is proved of the step for one block, and not of `clone`. In a scratch copy, a
  `clone` that wrote each block whenever there was room, as `write` does, met all of its claims.
- No claim says that a kept device's calls do what a `Device`'s do, or that `create`, `open` or
  `flush` ever succeeds.

README.md now says both. The rest of its list matches the claims.
