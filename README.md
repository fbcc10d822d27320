# dedup
A block device over simulated storage that points identical writes at one stored copy. Blocks are
4,096 bytes. A block is shared only after all its bytes are compared, up to 255 addresses share a
copy, and blocks of zeros take no data space.

Add it to your project with `stet add PATH/TO/THIS/FOLDER me/dedup`, and then:

```stet
import me/dedup { Device, block_size }

fn main() {
  // A device of 1,000 blocks, on storage with room for 100.
  var device = Device(1000, 100)
  data = List.filled(block_size, u8(42))
  device.write(0, data)
  device.write(7, data)

  var buffer = List.filled(block_size, u8(0))
  device.read(7, edit buffer)
  usage = device.usage()
  Console.print("{buffer[0]}: {usage.logical_used} logical, {usage.physical_used} physical")
}
```

That prints `42: 2 logical, 1 physical`. demo/main.stet is a longer example, which
`stet build demo/main.stet -o tmp/demo` builds.

| Call | What it does |
|-|-|
| `Device(logical_blocks, physical_blocks, index_bytes)` | Makes a device of zeros. The index takes 4 MiB unless you say, and at least 128 KiB. |
| `write(address, data)` | Writes any number of whole blocks, in order. |
| `read(address, edit buffer)` | Fills the buffer with whole blocks. |
| `discard(address, count)` | Makes blocks zero, and frees the copies that nobody else has. |
| `size()` | Gives the number of logical blocks. |
| `usage()` | Reports logical and physical use, and the size of the index. Written zeros count as neither use. |
| `work()` | Counts the storage writes, comparisons and index reads that writing has cost. |

A call fails with `:partial_block`, or else `:out_of_range`, before it changes anything. `write`
fails with `:no_space(n)` if the storage fills up after n of its blocks. That can happen on an
overwrite too, if the old copy is shared. **Full storage may also refuse an old run that it already
holds,** since the run's first blocks are stored before they're recognized and shared.

The storage is in memory, so it has to fit there, and it's gone when the device is. The map adds 4
KiB for each stretch of 1,024 addresses that holds data, 8 bytes for each one that doesn't, and 7 to
11 bytes for each physical block that has been used. A device has one owner, and no locks.

## How duplicates are found
The index keeps recent fingerprints in a table, and all of them, in the order they were written, in
a ring of pages on storage of its own. One fingerprint in 32 also stays in memory as a sample that
names its page. When a sample comes by again, that page and those after it are read as the run goes
on. The blocks that came before the sample are then shared too, if they're among the last 1,024 that
anyone wrote. Each copy has 16 bits of its fingerprint, so an entry that's out of date is passed over.
Each copy also remembers which came after it, at the next address, and that one is tried if the
index finds none. So a run is followed even if it was first written among many other jobs' blocks.

An index of 1 MiB reaches back over about 5.5 GiB of writes, or 4.5 GiB for 16 writers at once. The
default one reaches about 25 GiB, or 24 GiB for 64 writers, and a larger one reaches further. Each
MiB sets aside up to 26 MiB of storage.

This many jobs can write old runs again at once, with at most 1% of the blocks stored again. That's
for runs of 4,096 blocks or more, at consecutive addresses, in calls of 1 to 32 blocks.

| Index | Jobs |
|-|-:|
| The least, 128 KiB | 4 |
| 1 MiB, and up to the default | 28 |
| The default, 4 MiB, or larger | 64 |

Shorter files gain too. When 64 jobs write a 2 GiB build of files from 1 to 4,096 blocks again, the
default index misses 0.5% of it. It misses 1.2% to 1.6% if 64 jobs also wrote the build before, and
took its files in another order.

Finding duplicates is a best effort. These may be stored again:
- An old run with no sample of its own. A sample only leads to where it was last written.
- The blocks before a run's first sample, if they were first written pages apart from it, or if over
  1,024 blocks are written before it comes by.
- Likewise, the blocks between a break in a run and its next sample. A break is a block of zeros, a
  changed block, one that other runs have too, or a jump in address. It matters when the run was
  last written among many jobs' blocks: 64 jobs then miss 1.5% to 1.8% if one block in 100 is a
  break, and 10% if each call goes somewhere else.
- A block whose copy's count was once full. That copy needn't be shared again when its count falls,
  and isn't merged with the fresh one.
- Far more of the runs that have breaks, if there are more jobs than the index serves.

Writing one block costs at most one data write. It usually takes one comparison or none. A page of
the index is written once in some 300 blocks, and read as often in a long run. Short runs among new
blocks, and runs that many jobs wrote at once, can take a read for every 10 blocks or so. The most
that one block can set off is 34 page reads, 65 page writes and 1,026 comparisons, however much the
device holds.

## Speed
Most of the time goes on fetching stored blocks from memory, so calls of several blocks are quickest.
A write guesses that the same copies will come next as last time, and compares up to eight blocks
with them at once, as it hashes them. A wrong guess wastes one comparison, on top of those above,
and `work()` leaves it out.

bench/day.stet is a build server's day, which writes 32 GiB in calls of 1 to 32 blocks and reads a
quarter of it back. The device takes 4.1 s for that on one core, which is 0.42 µs to write a block
and 0.28 µs to read one. The program's peak is 2,431 MiB, of which 2,348 MiB is the data.

These are from bench/main.stet. Each row writes 262,144 blocks (1 GiB), one at a time, to a device
that holds another GiB and has a 1 MiB index. Each block goes to the next address, whoever writes
it, so several writers' runs break at every block. The system takes some 0.5 µs more the first time
that a block of the storage is used, or longer if it has no huge pages.

| Writes | Time for each | Duplicates missed |
|-|-:|-:|
| New blocks | 0.6 µs | |
| Recent duplicates | 0.3 µs | 0 |
| One old run | 0.5 µs | 0 |
| Old runs, by 16 writers at once | 0.7 µs | 0.02% |
| Old runs that 16 writers left in bursts | 0.5 µs | 0 |
| Old runs of 128 blocks, shuffled | 0.6 µs | 1.4% |
| Old runs, by 64 writers, which is more than this index serves | 1.1 µs | 30% |
| Old blocks, shuffled | 2.8 µs | 37% |

## What's proved
These hold whatever the index says and whatever is guessed, so a fingerprint that collides or is
stale can't harm your data.
- An address reads as what was last written there, or as zeros if it's new or was discarded.
- A write or a discard changes no other address, even if the write fails partway.
- A call fails with `:partial_block` exactly when its bytes aren't whole blocks, and otherwise with
  `:out_of_range` exactly when they aren't all on the device. The device and a read's buffer are
  then just as they were.
- Only new bytes take space. A write raises the physical use by at most one for each block that's
  neither zeros nor what its address already holds. Only such a block can fail with `:no_space`, and
  only if the storage is full and the address has no copy to itself.
- Each reference count is exact and never overflows, and a copy is free exactly when no address
  refers to it. No copy in use is all zeros.
- The use that's reported is the number of addresses that hold anything but zeros, and of copies
  that have an address.
- No call changes the size of the device, its storage or its index, and the index reports no more
  than it was given. Its tables and its list of misses keep their lengths, and its cache and its
  ring never have more pages than they were made for.
- For each of its blocks, a write adds at most 1 data write, 1,026 comparisons, 34 page reads and 65
  page writes to what `work()` reports.
- `read`, `write` and `discard` always end, and never panic. The one exception is a write that takes
  a counter of events to 2^63, which would take centuries.

## Where the proofs stop
- They assume that there's memory. If there's none for a new copy, a stretch of the map or a page of
  the history, the program stops.
- The limits on work are about what `work()` counts. They don't cover time, the comparisons with
  wrong guesses, or the pause when a list of counts or of free copies doubles.
- The index's size is proved by the lengths of its lists, and not in bytes of memory. A list that's
  added to it later needs a claim of its own.
- The sizes given to `Device(…)` are checked at run time, if the caller's aren't proved in range.

## What's only tested
That duplicates are found is only tested: a device that shared nothing would meet all the claims on
`write`. tests/old_runs.tests has old runs. tests/whole_runs.tests draws files that are written
again in any order, at any age, by several writers, or after their pieces were in temporary files.
test/jobs.stet has 64 jobs write an old build again, and bench/long_runs.stet, which a script runs,
draws the jobs, their calls and their turns. test/served.stet has the jobs that each index serves,
and the build of mixed sizes. test/reach.stet has how far back runs are found. The other speeds and
shares of misses above were measured, and no test holds them. The 1% is for a whole build: which
blocks are samples depends on their bytes, so a single run can lose more.

It's also only tested that `work()` counts all that it should, that the scan gives the same
fingerprints as hashing one block does, and that the map frees its empty stretches.

The tests include blocks with the same fingerprint, random steps against a plain list, the costliest
writes in tests/work.tests, and 8 GiB of builds in test/large.stet. tests/plain.tests is a plain
version of the whole device, which has to give the same bytes, use and work.
