// Holds README.md to what it says that an index finds: how far back, and for how many writers.
// That goes for a kept device too, which is reopened along the way.

import dedup { Device, IndexSize, KeptDevice, block_size, default_index_bytes }
import grants
import io
import ../test/support/builds { Blocks }
import ../test/support/checks { Wrong }
import ../test/support/folders { reopen }

const gibibyte = 1 << 18

// An index's size, and how many blocks are written again.
data Setup { index_bytes: IndexSize, old_blocks: Size }

const small = Setup { index_bytes: 1 << 20, old_blocks: 1 << 16 }
const usual = Setup { index_bytes: default_index_bytes, old_blocks: 1 << 18 }

// Other blocks are written over each other at this many addresses, so they take little memory.
const scratch_blocks = 1024

fn write_numbered(edit device: any Blocks, address: Int, number: Int) {
  var data = [u8(7); block_size]
  data.store_le64(0, u64(number))
  device.put(address, data)
}

// Writes a run, then other blocks, and then the run again, split among writers who take turns.
// Returns how many of its blocks were stored twice. The distance is from a block's first write to
// its second.
fn count_missed(setup: Setup, distance: Int, writers: Int) -> Int {
  Setup { index_bytes, old_blocks } = setup
  size = 2 * old_blocks + scratch_blocks
  var device = Device(size, size, index_bytes)
  for n in 0..old_blocks { write_numbered(edit device, n, n) }
  for n in 0..distance - old_blocks {
    write_numbered(edit device, 2 * old_blocks + n % scratch_blocks, old_blocks + n)
  }

  write_again(edit device, old_blocks, writers)
}

// Does the same on a kept device, which is reopened after each 8 GiB and before the run comes
// again.
fn count_missed_if_kept(setup: Setup, distance: Int, writers: Int) -> Int {
  Setup { index_bytes, old_blocks } = setup
  size = 2 * old_blocks + scratch_blocks
  io.with_temp_folder(path => {
    var kept = KeptDevice.create(grants.writable(path), size, size, index_bytes)
    for n in 0..distance {
      address = if n < old_blocks { n } else { 2 * old_blocks + n % scratch_blocks }
      write_numbered(edit kept, address, n)
      if (distance - 1 - n) % (8 * gibibyte) == 0 {
        kept.flush()
        kept = reopen(kept, path)
      }
    }

    write_again(edit kept, old_blocks, writers)
  })
}

fn write_again(edit device: any Blocks, old_blocks: Int, writers: Int) -> Int {
  before = device.view().usage().physical_used
  for turn in 0..old_blocks {
    n = turn % writers * (old_blocks / writers) + turn / writers
    write_numbered(edit device, old_blocks + n, n)
  }

  device.view().usage().physical_used - before
}

fn main() {
  for (setup, distance, writers, most) in [
    (small, 11 * gibibyte / 2, 1, 0),
    (small, 9 * gibibyte / 2, 16, small.old_blocks / 1000),
    (usual, 24 * gibibyte, 64, usual.old_blocks / 100),
  ] {
    missed = count_missed(setup, distance, writers)
    Console.print(
      "{distance} blocks back, by {writers.with_noun("writer", "writers")}: {missed} missed"
    )
    if missed > most { fail Wrong { what: "over {most} duplicates were missed" } }
    if count_missed_if_kept(setup, distance, writers) > most {
      fail Wrong { what: "over {most} duplicates were missed after reopening" }
    }
  }

  // An index that still found these would have kept more than it has room for.
  if count_missed(small, 6 * gibibyte, 1) != small.old_blocks {
    fail Wrong { what: "a run was found after the ring had gone round" }
  }
}
