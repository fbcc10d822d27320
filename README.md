# dedup
A block device over simulated storage that points identical writes at one stored copy. Blocks are
4,096 bytes. A block is shared only after all its bytes are compared, up to 255 addresses share a
copy, and blocks of zeros take no data space. A range can be cloned without storing it again. A
device can be kept in a folder, and opened again.

Add it to your project with `stet add PATH/TO/THIS/FOLDER me/dedup`, and then:

```stet
import me/dedup { Device, block_size }

fn main() {
  // A device of 1,000 blocks, on storage with room for 100.
  var device = Device(1000, 100)
  data = List.filled(block_size, u8(42))
  device.write(0, data)
  device.write(7, data)

  var buffer = List.filled(block_size, u8(0))
  device.read(7, edit buffer)
  usage = device.usage()
  Console.print("{buffer[0]}: {usage.logical_used} logical, {usage.physical_used} physical")
}
```

That prints `42: 2 logical, 1 physical`. demo/main.stet is a longer example, which
`stet build demo/main.stet -o tmp/demo` builds.

| Call | What it does |
|-|-|
| `Device(logical_blocks, physical_blocks, index_bytes)` | Makes a device of zeros. The index takes 4 MiB unless you say, and at least 128 KiB. A larger one slows a kept device's flushes. |
| `write(address, data)` | Writes any number of whole blocks, in order. |
| `read(address, edit buffer)` | Fills the buffer with whole blocks. |
| `discard(address, count)` | Makes blocks zero, and frees the copies that nobody else has. |
| `clone(source, destination, count)` | Makes blocks read as others do, by sharing their copies. See below. |
| `size()` | Gives the number of logical blocks. |
| `usage()` | Reports logical and physical use, and the size of the index. Written zeros count as neither use. |
| `work()` | Counts the storage writes, comparisons and index reads that writing has cost. |

A call fails with `:partial_block`, or else `:out_of_range`, before it changes anything. `write`
fails with `:no_space(n)` if the storage fills up after n of its blocks. That can happen on an
overwrite too, if the old copy is shared. **Full storage may also refuse an old run that it already
holds,** since the run's first blocks are stored before they're recognized and shared.

The storage is in memory, so it has to fit there, even for a device that's kept in a folder. The map
adds 4 KiB for each stretch of 1,024 addresses that holds data, 8 bytes for each one that doesn't,
and 7 to 11 bytes for each physical block that has been used. Once it knows of a block that has
several copies, as below, that's up to 8 bytes more, and about 200 bytes for each such block. A
device has one owner, and no locks.

## Cloning a range
`clone` makes the destination read as the source does, zeros included, and replaces what it held.
It shares the source's stored copies, however long ago they were written and whatever the size of
the index. They're the very same copies, so nothing has to be compared. Writing or discarding
either range afterwards never changes the other.

```stet
import me/dedup { Device, Overlap, block_size }

fn main() {
  // A template of 4 blocks fills the storage, and a job starts from a clone of it.
  var device = Device(1000, 4)
  for i in 0..4 { device.write(i, List.filled(block_size, u8(i + 1))) }
  device.clone(0, 100, 4)
  usage = device.usage()
  Console.print("{usage.logical_used} logical, {usage.physical_used} physical")

  device.clone(0, 3, 4) catch Overlap(e) { Console.print("{e}") }
}
```

That prints `8 logical, 4 physical`, and then `the source and the destination overlap`.

| Failure | When |
|-|-|
| `Error.out_of_range` | Either range isn't all on the device. Nothing is changed. |
| `Overlap`, a type of its own | They're on the device, and have an address in common. Nothing is changed. |
| `Error.no_space(n)` | A block's count was full, no other copy with room was found, and there was no space for a fresh one. The n blocks before it were cloned. |

The ranges may be next to each other, and a count of 0 does nothing. In all else a clone counts as
a write of those blocks at the destination, here and in the sections below:
- If each of the source's copies has room, when the call begins, for the addresses that the clone
  adds, then it succeeds and stores nothing, whatever else the device holds.
- **A clone that takes one block past 255 addresses needs a fresh copy, even if it's the first
  clone.** That happens if a template has one block 128 times, or if a block is common on the
  device. It needs none if an earlier clone left a copy with room, or if the index finds one.
- So if a template has 254 clones, the next stores it a second time, and later ones share that. If
  its blocks all differ, and only it and its clones have them, **n clones store at most 1 + n / 250
  copies of each block,** rounded down, and need no more room. That's so whatever the index's size,
  whatever is written between them, and across reopenings. Discarding clones doesn't merge copies,
  so n is the most that there have been at once.
- The index notes the blocks. It then finds them if they're written again, and they use up as much
  of its reach as a write of them would.

**Cloning 1 GiB takes 0.13 s to 0.18 s,** as bench/clone.stet measured it on a noisy machine, where
reading and writing it took 0.15 s to 0.23 s. Most of that goes on reading each block to fingerprint
it for the index. Stretches that are empty in both ranges cost next to nothing: 2 TiB with 1,000
blocks in use takes 4 ms.

## Keeping a device in a folder
A `Device` is gone when it's dropped. A `KeptDevice` outlives its process. To use one, add
`may use files` below the package's entry in your package.stet. It reaches only the folder that you
give it, and a program that doesn't use one needs no grant.

```stet
import grants
import me/dedup { KeptDevice, block_size }

// Counts its own runs, in the first byte of block 0.
fn main() {
  var device = KeptDevice.open(grants.writable("./device")) catch :no_device {
    KeptDevice.create(grants.writable("./device"), 1000, 100)
  }

  var block = List.filled(block_size, u8(0))
  device.read(0, edit block)
  block[0] +%= 1
  device.write(0, block)
  device.flush()
  Console.print("run {block[0]}")
}
```

That prints `run 1`, and `run 2` the next time.

| Call | What it does |
|-|-|
| `KeptDevice.create(folder, logical_blocks, physical_blocks, index_bytes)` | Makes a device of zeros, and flushes it. |
| `flush()` | Saves every write, clone and discard so far. Once it succeeds, they survive a power cut. |
| `KeptDevice.open(folder)` | Gives the device as it was last flushed, with its counts of work at zero. |
| `write`, `read`, `discard`, `clone`, `size`, `usage`, `work` | As above. They never touch the disk. |
| `device` | The `Device` inside, to pass to code that only reads one. |

**Dropping a kept device loses whatever came after its last flush,** and lets go of the folder.
After a kill or a power cut, open gives the whole of the last flush that succeeded, or of a later
one that was begun. An interrupted create leaves an empty device or none. If a flush fails, the
device goes on unchanged, and the next that succeeds saves everything. A flush needs no free
physical blocks.

**A flush doesn't notice bytes that were altered in the folder while the device was open.** It
succeeds, and the next open fails as `:damaged`.

The first three calls fail with a `FolderError`:

| Failure | When |
|-|-|
| `:no_device` | Open finds no device there. |
| `:already_a_device` | Create finds one, even a damaged one. |
| `:in_use` | A device has the folder, or a hard-linked copy of it, in this process or another. |
| `:damaged` | The last flush isn't all there, as a file was altered, cut short or removed. Or the folder has flushes that no crash could have left together. Open changes nothing, and never falls back to an earlier flush. |
| `:disk(error)` | The disk failed, with that `io.Error`. |

Damage is found by a CRC-64 of all that's saved. That's for accidents, and won't stop someone who
can write in the folder and works the checksums out again.

### Backing up and restoring
To back up a device, flush it, and copy its folder before the next flush begins.
`cp -a device backup` will do, and so will `cp -al`. Either folder can then be opened and flushed,
and each keeps its own last flush. But hard links are one file on the disk, so damage to it harms
both folders, each one's flushes can make it longer, and one may be refused as in use while the
other is open.

To restore, drop the device, and copy the backup into an empty folder. Or **remove the device's
files first,** which loses what it held:

    rm device/dedup-* && cp -a backup/dedup-* device/

Don't copy over them. That can overwrite a hard-linked backup, and it leaves two logs, whose names
start with `dedup-log-`. Open refuses those as `:damaged`, and so does a flush. Nothing is deleted,
so you can take out the one that you don't want.

**There's one limit: if a crash could have left just those files, open gives the later flush,** and
the next flush removes the earlier. A crash can leave a flush beside the very next one, if that
started a new log. So a backup that's one such flush behind isn't restored by copying it over the
device. A log from before this was checked doesn't name the flush that it replaced. It's taken to
follow any with the number before its own, if it has one flush and the devices' sizes are the same.

### What it costs
The index is saved too, so all that the next section says holds across reopenings.

A flush adds what has changed to a log, with what's in the index's memory. When the log would be
over twice the size of the whole device, that flush writes the whole device to a new log instead.
So one flush in a while takes as long as the first, but over a device's life they write at most
three times the blocks written, cloned or discarded and the index's size for each flush. Flushes
that fail don't count toward that, and nor does writing the whole of a hard-linked folder.

The whole device takes at most this many bytes, by its `usage()`:

    4,125 × physical_used + 17 × logical_used + 1.25 × index_bytes + 4,352 × index_blocks

The last two terms are 97 MiB for the default index, and 2 MiB for the least. **After a flush, the
folder takes at most twice that sum. During one, or after a crash, it takes at most three times**
the largest that the sum has been at a flush. Leave the disk that much room, since a flush that
writes a new log needs it even if you've only discarded.

bench/kept.stet measured these, on a virtual disk with the default index:

| | Time |
|-|-:|
| Flush 1 GiB of new blocks | 1.2 s to 1.9 s |
| Flush one more block | 6 ms to 10 ms |
| Open that device, with its log in the system's cache | 0.7 s to 0.8 s |
| Flush one more block, with a 256 MiB index and 4 GiB written | 0.2 s to 0.4 s |

**A larger index makes every flush slower,** since each one saves what's in the index's memory.

**Opening a device can take as much memory as it once used,** however little it holds now. One that
held 4 GiB can take 4 GiB for one block. Open also reads the whole log, so it can take twice as long
when that's at its longest.

On a noisy machine, writes took up to a tenth longer than on a `Device` in most runs, and discards
up to a fifth. Reads are the same code. Noting the changes takes about 16 bytes more for each 1,024
addresses, and half a byte for each physical block.

## How duplicates are found
The index keeps recent fingerprints in a table, and all of them, in the order they were written, in
a ring of pages on storage of its own. One fingerprint in 32 also stays in memory as a sample that
names its page. When a sample comes by again, that page and those after it are read as the run goes
on. The blocks that came before the sample are then shared too, if they're among the last 1,024 that
anyone wrote. Each copy has 16 bits of its fingerprint, so an entry that's out of date is passed
over. Each copy also remembers which came after it, at the next address, and that one is tried if
the index finds none. So a run is followed even if it was first written among many other jobs'
blocks.

An index of 1 MiB reaches back over about 5.5 GiB of writes, or 4.5 GiB for 16 writers at once. The
default one reaches about 25 GiB, or 24 GiB for 64 writers, and a larger one reaches further. Each
MiB sets aside up to 26 MiB of storage, and makes a kept device's flushes slower, as measured above.

This many jobs can write old runs again at once, with at most 1% of the blocks stored again. That's
for runs of 4,096 blocks or more, at consecutive addresses, in calls of 1 to 32 blocks.

| Index | Jobs |
|-|-:|
| The least, 128 KiB | 4 |
| 1 MiB, and up to the default | 28 |
| The default, 4 MiB, or larger | 64 |

Shorter files gain too. When 64 jobs write a 2 GiB build of files from 1 to 4,096 blocks again, the
default index misses 0.5% of it. It misses 1.2% to 1.6% if 64 jobs also wrote the build before, and
took its files in another order.

Finding duplicates is a best effort. These may be stored again:
- An old run with no sample of its own. A sample only leads to where it was last written.
- The blocks before a run's first sample, if they were first written pages apart from it, or if over
  1,024 blocks are written before it comes by.
- Likewise, the blocks between a break in a run and its next sample. A break is a block of zeros, a
  changed block, one that other runs have too, or a jump in address. It matters when the run was
  last written among many jobs' blocks: 64 jobs then miss 1.5% to 1.8% if one block in 100 is a
  break, and 10% if each call goes somewhere else.
- A block whose copy's count was once full. A write needn't share that copy again when its count
  falls, and it isn't merged with the fresh one.
- The blocks before a run's first sample, if its page is first read by a clone of a copy that over
  127 addresses share.
- Far more of the runs that have breaks, if there are more jobs than the index serves.

Writing one block costs at most one data write. It usually takes one comparison or none. A page of
the index is written once in some 300 blocks, and read as often in a long run. Short runs among new
blocks, and runs that many jobs wrote at once, can take a read for every 10 blocks or so. The most
that one block can set off is 34 page reads, 65 page writes and 1,026 comparisons, however much the
device holds.

## Speed
Most of the time goes on fetching stored blocks from memory, so calls of several blocks are
quickest. A write guesses that the same copies will come next as last time, and compares up to eight
blocks with them at once, as it hashes them. A wrong guess wastes one comparison, on top of those
above, and `work()` leaves it out.

bench/day.stet is a build server's day, which writes 32 GiB in calls of 1 to 32 blocks and reads a
quarter of it back. The device takes 4.1 s for that on one core, which is 0.42 µs to write a block
and 0.28 µs to read one. The program's peak is 2,431 MiB, of which 2,348 MiB is the data.

These are from bench/main.stet. Each row writes 262,144 blocks (1 GiB), one at a time, to a device
that holds another GiB and has a 1 MiB index. Each block goes to the next address, whoever writes
it, so several writers' runs break at every block. The system takes some 0.5 µs more the first time
that a block of the storage is used, or longer if it has no huge pages.

| Writes | Time for each | Duplicates missed |
|-|-:|-:|
| New blocks | 0.6 µs | |
| Recent duplicates | 0.3 µs | 0 |
| One old run | 0.5 µs | 0 |
| Old runs, by 16 writers at once | 0.7 µs | 0.02% |
| Old runs that 16 writers left in bursts | 0.5 µs | 0 |
| Old runs of 128 blocks, shuffled | 0.6 µs | 1.4% |
| Old runs, by 64 writers, which is more than this index serves | 1.1 µs | 30% |
| Old blocks, shuffled | 2.8 µs | 37% |

## What's proved
These hold for a `Device`, whatever the index says and whatever is guessed. So a fingerprint that
collides or is out of date can't harm your data.

Your data:
- An address reads as what was last written or cloned there, or as zeros if it's new or was
  discarded.
- A write or a discard changes no other address, even if the write fails partway.
- After a clone succeeds, the destination reads as the source does, and no other address has
  changed. If it fails with `:no_space(n)`, just its first n blocks have been cloned.

Refusals, which leave the device and a read's buffer just as they were:
- A read or a write fails with `:partial_block` exactly when its bytes aren't whole blocks.
- Otherwise, a call fails with `:out_of_range` exactly when its blocks aren't all on the device.
- Otherwise, a clone fails with `Overlap` exactly when its ranges have an address in common. A clone
  of 0 blocks changes nothing either.

Space:
- Only new bytes take space. A write raises the physical use by at most one for each block that's
  neither zeros nor what its address already holds. Only such a block can fail with `:no_space`, and
  only if the storage is full and the address has no copy to itself.
- A clone only fails with `:no_space` at a block whose count is full, and where a write of that
  block could.
- If each of the source's copies has room, when the call begins, for the addresses that a clone
  adds, then it succeeds, with no data write and no more physical use, unless its ranges are
  refused.
- Otherwise, a block is still shared in that way if its copy has room when the clone comes to it.
  This is proved of the step that clones one block. That `clone` takes that step for every block
  with data is only tested.
- Each reference count is exact and never overflows, and a copy is free exactly when no address
  refers to it. No copy in use is all zeros.
- The logical use that's reported is the number of addresses that hold anything but zeros. The
  physical use is the number of copies that an address refers to.

Limits:
- No call changes the size of the device, its storage or its index. The index reports no more memory
  than `Device(…)` was given, and none of its parts outgrows the room that it was made with.
- For each of its blocks, a write or a clone adds at most 1 data write, 1,026 comparisons, 34 page
  reads and 65 page writes to what `work()` reports.
- `read`, `write`, `clone` and `discard` always end, and never panic. The one exception is a call
  that takes a counter of events to 2^63, which would take centuries.

For a `KeptDevice`:
- If `create` succeeds, it gives a device of zeros, with the logical and physical sizes that were
  asked for.
- If `open` succeeds, the `Device` inside keeps the rules above from then on, whatever the folder
  held. Its counts of work start at zero.
- `open` writes to no file, and makes none. It never panics, short of that same counter.
- A flush changes no address's bytes, nor the use or the work. One that fails leaves the `Device`
  inside just as it was, with its record of what's still to be saved.
- A flush only succeeds once the log has been synced to the disk, and then durably renamed.

## Where the proofs stop
- **They don't show that a kept device saves your data.** They don't cover what's in the folder,
  what a crash leaves there, or that `create`, `open` or `flush` ever succeeds. See below.
- A kept device's `read`, `write`, `clone` and `discard` just call those of the `Device` inside.
  That they do is only tested.
- They assume that there's memory. If there's none for a new copy, a stretch of the map or a page of
  the history, the program stops.
- The limits on work are about what `work()` counts. They don't cover time, the comparisons with
  wrong guesses, or the pause when a list of counts or of free copies doubles.
- The index's size is proved by the lengths of its lists, and not in bytes of memory. A list that's
  added to it later needs a claim of its own.
- The sizes given to `Device(…)` or `create` are checked at run time, if the caller's aren't proved
  in range.

## What's only tested
That duplicates are found is only tested: a device that shared nothing would meet all the claims on
`write`. tests/old_runs.tests has old runs. tests/whole_runs.tests draws files that are written
again in any order, at any age, by several writers, or after their pieces were in temporary files.
test/jobs.stet has 64 jobs write an old build again, and test/optimized/long_runs.stet, which a script runs,
draws the jobs, their calls and their turns. test/served.stet has the jobs that each index serves,
and the build of mixed sizes. test/optimized/reach.stet has how far back runs are found. The other speeds and
shares of misses above were measured, and no test holds them. The 1% is for a whole build: which
blocks are samples depends on their bytes, so a single run can lose more.

tests/clone.tests has what's only tested of a clone: that the index notes it, and that a template
with too many clones for one copy shares a second. test/optimized/clone.stet, which a script runs, clones a
template that the index has forgotten, clones 1 GiB, and holds empty stretches to their time.
**The limit on a template's copies is only tested.** tests/many_clones.tests draws the lives of
templates with hundreds of clones, and test/templates.stet has some at full size.

It's also only tested that `work()` counts all that it should, that the scan gives the same
fingerprints as hashing one block does, and that the map frees its empty stretches.

**That open gives what was flushed is only tested,** and so are crashes, damage, the lock and what
flushes cost. tests/crashes.tests has a kill, a power cut or a failure at each step of a create and
a flush, on a simulated disk. test/processes.sh kills real processes, and test/damage.stet changes
every byte of a folder. tests/kept_as_plain.tests holds a reopened device to the plain version's
bytes, use and work. test/optimized/kept_costs.stet and test/optimized/reach.stet, which scripts run, have old runs
and costs at full size.

Backups are only tested too. tests/linked_folders.tests draws what's done in hard-linked folders,
tests/mixed_folders.tests opens every pair of drawn flushes, and test/backups.sh uses `cp`.

The tests include blocks with the same fingerprint, random steps against a plain list, the costliest
writes in tests/work.tests, and 8 GiB of builds in test/large.stet. tests/plain.tests is a plain
version of the whole device, which has to give the same bytes, use and work.
