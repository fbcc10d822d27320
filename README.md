# dedup
This Stet package is for programs that write the same data again and again, as a build server does
when each job writes much the same files under new names. It gives you a block device that stores
identical blocks once, and that finds them with an index of a fixed size.

You read and write blocks of 4,096 bytes, by address. Up to 255 addresses share one stored copy, and
only after all their bytes have been compared. Blocks of zeros take no data space. You can also
clone a range without storing it again, and keep a device in a folder so that it outlives your
program. **The storage is simulated in memory, so your data has to fit there,** even if the device
is kept in a folder.

## Storing blocks
Add the package to your project with `stet add PATH/TO/THIS/FOLDER me/dedup`. This program writes
the same block at two addresses, and reads one back:

```stet
import me/dedup { Device, block_size }

fn main() {
  // A device of 1,000 blocks, on storage with room for 100.
  var device = Device(1000, 100)
  data = List.filled(block_size, u8(42))
  device.write(0, data)
  device.write(7, data)

  var buffer = List.filled(block_size, u8(0))
  device.read(7, edit buffer)
  usage = device.usage()
  Console.print("{buffer[0]}: {usage.logical_used} logical, {usage.physical_used} physical")
}
```

It prints `42: 2 logical, 1 physical`, since two addresses hold data and one copy is stored. For a
longer example, run `stet run demo/main.stet` in this folder.

| Call | What it does |
|-|-|
| `Device(logical_blocks, physical_blocks, index_bytes)` | Makes a device of zeros. The index takes 4 MiB unless you say, and at least 128 KiB. |
| `write(address, data)` | Writes any number of whole blocks, in order. |
| `read(address, edit buffer)` | Fills the buffer with whole blocks. |
| `discard(address, count)` | Makes blocks zero, and frees the copies that nobody else has. |
| `clone(source, destination, count)` | Makes one range read as another does, by sharing its copies. |
| `size()` | Gives the number of logical blocks. |
| `usage()` | Reports logical and physical use, and the size of the index. |
| `work()` | Counts the storage writes, comparisons and index reads that writing has cost. |

A call fails in the first of these ways that applies:

| Failure | When |
|-|-|
| `:partial_block` | The bytes of a read or a write aren't whole blocks. |
| `:out_of_range` | The blocks aren't all on the device. |
| `Overlap`, a type of its own | A clone's two ranges have an address in common. |
| `:no_space(n)` | The storage filled up after n blocks of a write or a clone. |

An overwrite can run out of space too, if the old copy is shared. **Full storage may also refuse an
old run of blocks that it already holds,** since the run's first blocks are stored before they're
recognized and shared. A device has one owner, and no locks.

## What's proved
Stet proves these of every `Device`, whatever its index says. So a mistake in finding duplicates
can't harm your data.

**Your data is safe.**
- An address reads as what was last written or cloned there, or as zeros if it's new or was
  discarded.
- A write, a clone or a discard changes no address but those that it was to change. One that fails
  with `:no_space(n)` has done just its first n blocks.
- The other three failures happen exactly when the table above says. They leave the device and a
  read's buffer just as they were, and so does a clone of 0 blocks.

**Only new bytes take space.**
- A write raises the physical use by at most one for each block that's neither zeros nor what its
  address already holds. Only such a block can fail with `:no_space`, and only if the storage is
  full and the address has no copy to itself.
- If each of the source's copies has room, when the call begins, for the addresses that a clone
  adds, then the clone succeeds and stores nothing, unless its ranges are refused. A clone only
  fails with `:no_space` at a copy that 255 addresses share, and where a write of that block could.
- Each copy's count of addresses is exact and never overflows, and a copy is free exactly when no
  address refers to it. No copy in use is all zeros.
- The logical use that's reported is the number of addresses that hold anything but zeros. The
  physical use is the number of copies that an address refers to.

**Memory and work have limits.**
- No call changes the size of the device, its storage or its index. The index reports no more memory
  than you gave it, and none of its parts outgrows the room that it was made with.
- For each of its blocks, a write or a clone adds at most 1 data write, 1,026 comparisons, 34 index
  reads and 65 index writes to what `work()` reports, however much the device holds.
- A read, a write, a clone or a discard always ends, and never panics. The one exception is a call
  that takes a counter of events to 2^63, which would take centuries.

**Less is proved of a `KeptDevice`,** which is a `Device` that you flush to a folder and open again.
- If `create` succeeds, it gives a device of zeros, with the logical and physical sizes that you
  asked for.
- If `open` succeeds, the `Device` inside keeps the rules above from then on, whatever the folder
  held, and its counts of work start at zero.
- `open` writes to no file, and makes none. It never panics, short of that same counter, so long as
  the calls that reach the disk don't.
- A flush changes no address's bytes, nor the use or the work. One that fails leaves the `Device`
  inside just as it was, with its record of what's still to be saved.
- A flush only succeeds once its file has been synced to the disk, and then durably renamed.

The proofs assume that there's memory, and the program stops if there's none. The sizes that you
give a new device are checked at run time, unless your program proves them in range. The limits on
work don't cover time, the comparisons with wrong guesses, or the pause when a list of counts or of
free copies doubles. The index's size is proved by the lengths of its lists, and not in bytes, so a
list that's added to it needs a claim of its own.

## What's only tested
- **That duplicates are found is only tested.** A device that shared nothing would meet all the
  claims on `write`. The tests write old runs again at any age, in any order and by up to 64 jobs,
  and hold the index to the reach and the numbers of jobs that are given below.
- **That a kept device saves your data is only tested.** No proof covers what's in the folder, or
  says that `create`, `open` or `flush` ever succeeds. The tests try a kill, a power cut and a
  failure at each step on a simulated disk, kill real processes, and change every byte of a folder.
  They also cover the lock, backups and what flushes cost, and that a kept device's other calls do
  what a `Device`'s do. No real power cut has been tried.
- **The limit on a template's copies is only tested,** and so is that the index notes a clone.
- When some of a clone's copies have no room, the others are still shared. That's proved of the step
  that clones one block, but that `clone` takes that step for every block with data is only tested.
- It's only tested that `work()` counts all that it should, that hashing several blocks at once
  gives the same fingerprints as hashing each, and that empty stretches give their memory back.

The tests also hold the device to the bytes, use and work of a separate, plain version. The times
below, and most of the other shares of misses, were only measured.

## Cloning a range
`clone` makes the destination read as the source does, zeros included, and replaces what it held.
It shares the source's very copies, however long ago they were written and whatever the size of the
index, so nothing has to be compared. The ranges may be next to each other.

```stet
import me/dedup { Device, Overlap, block_size }

fn main() {
  // A template of 4 blocks fills the storage, and a job starts from a clone of it.
  var device = Device(1000, 4)
  for i in 0..4 { device.write(i, List.filled(block_size, u8(i + 1))) }
  device.clone(0, 100, 4)
  usage = device.usage()
  Console.print("{usage.logical_used} logical, {usage.physical_used} physical")

  device.clone(0, 3, 4) catch Overlap(e) { Console.print("{e}") }
}
```

That prints `8 logical, 4 physical`, and then `the source and the destination overlap`.

In all else a clone counts as a write of those blocks at the destination. So the index notes them,
and they use up as much of its reach as a write would.

**A clone that takes one block past 255 addresses needs a fresh copy, even if it's the first
clone.** That happens if a template has one block 128 times, or if a block is common on the device.
It needs none if an earlier clone left a copy with room, or if the index finds one.

So if a template has 254 clones, the next stores it a second time, and later ones share that. If its
blocks all differ, and only it and its clones have them, **n clones store at most 1 + n / 250 copies
of each block,** rounded down, and need no more room. That's so whatever the index's size, whatever
is written between them, and across reopenings. Discarding clones doesn't merge copies, so n is the
most clones that the template has had at once.

## Keeping a device in a folder
A `Device` is gone when it's dropped. To use a `KeptDevice` instead, add `may use files` below the
package's entry in your package.stet. It reaches only the folder that you give it, and a program
that doesn't use one needs no grant.

```stet
import grants
import me/dedup { KeptDevice, block_size }

// Counts its own runs, in the first byte of block 0.
fn main() {
  var device = KeptDevice.open(grants.writable("./device")) catch :no_device {
    KeptDevice.create(grants.writable("./device"), 1000, 100)
  }

  var block = List.filled(block_size, u8(0))
  device.read(0, edit block)
  block[0] +%= 1
  device.write(0, block)
  device.flush()
  Console.print("run {block[0]}")
}
```

That prints `run 1`, and `run 2` the next time.

| Call | What it does |
|-|-|
| `KeptDevice.create(folder, logical_blocks, physical_blocks, index_bytes)` | Makes a device of zeros, and flushes it. |
| `flush()` | Saves every write, clone and discard so far. Once it succeeds, they survive a power cut. |
| `KeptDevice.open(folder)` | Gives the device as it was last flushed, with all that its index knew. |
| `write`, `read`, `discard`, `clone`, `size`, `usage`, `work` | Do what a `Device`'s do, and never touch the disk. |
| `device` | Gives the `Device` inside, to pass to code that only reads one. |

The first three calls fail with a `FolderError`:

| Failure | When |
|-|-|
| `:no_device` | Open finds no device there. |
| `:already_a_device` | Create finds one, even a damaged one. |
| `:in_use` | A device has the folder, or a hard-linked copy of it, in this process or another. |
| `:damaged` | The last flush isn't all there, as a file was altered, cut short or removed. Or the folder has flushes that no crash could have left together. Open changes nothing, and never falls back to an earlier flush. |
| `:disk(error)` | The disk failed, with that `io.Error`. |

**Dropping a kept device loses whatever came after its last flush,** and lets go of the folder.
After a kill or a power cut, open gives the whole of the last flush that succeeded, or of a later
one that was begun. An interrupted create leaves an empty device or none. If a flush fails, the next
that succeeds saves everything. A flush needs no free physical blocks.

**A flush doesn't notice bytes that were altered in the folder while the device was open.** It
succeeds, and the next open fails as `:damaged`. Open finds damage by a CRC-64 of all that's saved.
That's for accidents, and won't stop someone who can write in the folder and works the checksums out
again.

### The room and memory that it needs
A flush adds what has changed to a file, the log, with what's in the index's memory. **So a larger
index makes every flush slower.** When the log would be over twice the size of the whole device,
that flush writes the whole device to a new log instead, and takes as long as the first. Over a
device's life, flushes write at most three times the blocks written, cloned or discarded and the
index's size for each flush. Flushes that fail don't count toward that, and nor does writing the
whole of a hard-linked folder.

The whole device takes at most this many bytes, by its `usage()`:

    4,125 × physical_used + 17 × logical_used + 1.25 × index_bytes + 4,352 × index_blocks

The last two terms are 97 MiB for the default index, and 2 MiB for the least. **After a flush, the
folder takes at most twice that sum. During one, or after a crash, it takes at most three times**
the largest that the sum has been at a flush. Leave the disk that much room, since a flush that
writes a new log needs it even if you've only discarded.

**Opening a device can take as much memory as it once used,** however little it holds now. One that
held 4 GiB can take 4 GiB for one block. Open also reads the whole log, so it can take twice as long
when that's at its longest.

### Backing up and restoring
To back up a device, flush it, and copy its folder before the next flush begins.
`cp -a device backup` will do, and so will `cp -al`. Either folder can then be opened and flushed,
and each keeps its own last flush. But hard links are one file on the disk, so damage to it harms
both folders, and each one's flushes can make it longer.

To restore, drop the device, and copy the backup into an empty folder. Or **remove the device's
files first,** which loses what it held:

    rm device/dedup-* && cp -a backup/dedup-* device/

Don't copy over them. That can overwrite a hard-linked backup, and it leaves two logs, whose names
start with `dedup-log-`. Open refuses those as `:damaged`, and so does a flush. Nothing is deleted,
so you can take out the one that you don't want.

**But if a crash could have left just those two logs, open gives the later flush,** and the next
flush removes the earlier. A crash can leave a flush beside the very next one, if that started a new
log. So a backup that's one such flush behind isn't restored by copying it over the device. A log
from an older version of this package doesn't name the flush that it replaced. It's taken to follow
any with the number before its own, if it has one flush and the devices' sizes are the same.

## Which duplicates are found
The index keeps a short hash of each recent block, its fingerprint, in a table. It also keeps them
all, in the order they were written, in a ring of pages on storage of its own. One fingerprint in 32
stays in memory as a sample that names its page. When a sample comes by again, that page and those
after it are read as the run goes on, and the blocks just before the sample are shared too. Each
copy also remembers which came after it, so a run is followed even if it was first written among
many other jobs' blocks.

An index of 1 MiB reaches back over about 5.5 GiB of writes, or 4.5 GiB for 16 writers at once. The
default one reaches about 25 GiB, or 24 GiB for 64 writers, and a larger one reaches further.

The table says how many jobs can write old runs again at once, with at most 1% of the blocks stored
again. That's for runs of 4,096 blocks or more, at consecutive addresses, in calls of 1 to 32
blocks. The 1% is for a whole build. Which blocks are samples depends on their bytes, so a single
run can lose more.

| Index | Jobs |
|-|-:|
| The least, 128 KiB | 4 |
| 1 MiB, and up to the default | 28 |
| The default, 4 MiB, or larger | 64 |

Shorter files gain too. When 64 jobs write a 2 GiB build of files from 1 to 4,096 blocks again, the
default index misses 0.5% of it. It misses 1.2% to 1.6% if 64 jobs also wrote the build before, and
took its files in another order.

Finding duplicates is a best effort, and these may be stored again:
- An old run with no sample of its own. A sample only leads to where it was last written.
- The blocks before a run's first sample, if they were first written pages apart from it, if over
  1,024 blocks are written before it comes by, or if its page is first read by a clone of a copy
  that over 127 addresses share.
- Likewise, the blocks between a break in a run and its next sample. A break is a block of zeros, a
  changed block, one that other runs have too, or a jump in address. It matters when the run was
  last written among many jobs' blocks: 64 jobs then miss 1.5% to 1.8% if one block in 100 is a
  break, and 10% if each call goes somewhere else. Far more is missed if there are more jobs than
  the index serves.
- A block whose copy once had 255 addresses. A write needn't share that copy again when some have
  gone, and it isn't merged with the fresh one.

## Memory and speed
Besides the data and the index's own memory, a device takes these:
- Each MiB of the index sets aside up to 26 MiB of storage for its pages.
- Each stretch of 1,024 addresses takes 4 KiB if it holds data, and 8 bytes if it doesn't.
- Each physical block that has been used takes 7 to 11 bytes. Once the device knows of a block that
  has several copies, that's up to 8 bytes more, and about 200 bytes for each such block.
- A kept device notes its changes in about 16 bytes more for each 1,024 addresses, and half a byte
  for each physical block.

Writing a block usually takes one comparison or none. A page of the index is written once in some
300 blocks, and read as often in a long run. Short runs among new blocks, and runs that many jobs
wrote at once, can take a read for every 10 blocks or so.

Most of the time goes on fetching stored blocks from memory, so calls of several blocks are
quickest. A write guesses that the same copies will come next as last time, and compares up to eight
blocks with them at once. A wrong guess wastes one comparison, which `work()` leaves out.

The programs in bench/ measured these times, on one core of a noisy machine with a virtual disk. A
build server's day writes 32 GiB in calls of 1 to 32 blocks, and reads a quarter of it back. It
takes 0.42 µs to write a block and 0.28 µs to read one, and its peak of 2,431 MiB has 2,348 MiB of
data. On a kept device, writes took up to a tenth longer in most runs, and discards up to a fifth.

| Job, with the default index unless it says | Time |
|-|-:|
| All the calls of a build server's day | 4.1 s |
| Clone 1 GiB, which mostly goes on fingerprinting it for the index | 0.13 s to 0.18 s |
| Read and write that GiB instead | 0.15 s to 0.23 s |
| Clone 2 TiB that has 1,000 blocks in use | 4 ms |
| Flush 1 GiB of new blocks | 1.2 s to 1.9 s |
| Flush one more block | 6 ms to 10 ms |
| Open that device, with its log in the system's cache | 0.7 s to 0.8 s |
| Flush one more block, with a 256 MiB index and 4 GiB written | 0.2 s to 0.4 s |

Each row below writes 1 GiB, a block at a time, to a device that holds another GiB and has a 1 MiB
index. Each block goes to the next address, whoever writes it, so several writers' runs break at
every block. The system takes some 0.5 µs more the first time that a block of the storage is used,
or longer if it has no huge pages.

| Writes | Time for each | Duplicates missed |
|-|-:|-:|
| New blocks | 0.6 µs | |
| Recent duplicates | 0.3 µs | 0 |
| One old run | 0.5 µs | 0 |
| Old runs, by 16 writers at once | 0.7 µs | 0.02% |
| Old runs that 16 writers left in bursts | 0.5 µs | 0 |
| Old runs of 128 blocks, shuffled | 0.6 µs | 1.4% |
| Old runs, by 64 writers, which is more than this index serves | 1.1 µs | 30% |
| Old blocks, shuffled | 2.8 µs | 37% |

## Changing the package
Start reading at dedup.stet, which has the public calls, and at NOTES.md, which has the rules that
must always hold. The tests that use the package as a caller would are in tests/, and the scripts
that run it at full size or on the real disk are in test/. Some of those build and run the programs
in checks/ and drivers/. To check a change, run `stet prove --thorough`, and then
`stet test --thorough --scripts`.
