// Holds README.md to what it says that a 1 MiB index finds: how far back, and for how many writers.

import dedup { Device, block_size }

const gibibyte = 1 << 18
const index_bytes = 1 << 20

// How many blocks are written again.
const old_blocks = 1 << 16

// Other blocks are written over each other at this many addresses, so they take little memory.
const scratch_blocks = 1024

data Wrong { what: Text }

fn write_numbered(edit device: Device, address: Int, number: Int) {
  var data = [u8(7); block_size]
  data.store_le64(0, u64(number))
  device.write(address, data)
}

// Writes a run, then other blocks, and then the run again, split among writers who take turns.
// Returns how many of its blocks were stored twice.
fn count_missed(blocks_between: Int, writers: Int) -> Int {
  size = 2 * old_blocks + scratch_blocks
  var device = Device(size, size, index_bytes)
  for n in 0..old_blocks { write_numbered(edit device, n, n) }
  for n in 0..blocks_between {
    write_numbered(edit device, 2 * old_blocks + n % scratch_blocks, old_blocks + n)
  }

  before = device.usage().physical_used
  for turn in 0..old_blocks {
    n = turn % writers * (old_blocks / writers) + turn / writers
    write_numbered(edit device, old_blocks + n, n)
  }

  device.usage().physical_used - before
}

fn main() {
  // The distance is from a block's first write to its second.
  for (distance, writers, most) in [
    (11 * gibibyte / 2, 1, 0),
    (9 * gibibyte / 2, 16, old_blocks / 1000),
  ] {
    missed = count_missed(distance - old_blocks, writers)
    Console.print(
      "{distance} blocks back, by {writers.with_noun("writer", "writers")}: {missed} missed"
    )
    if missed > most { fail Wrong { what: "over {most} duplicates were missed" } }
  }

  // An index that still found these would have kept more than it has room for.
  if count_missed(6 * gibibyte - old_blocks, 1) != old_blocks {
    fail Wrong { what: "a run was found after the ring had gone round" }
  }
}
