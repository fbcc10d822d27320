// Writes eight builds of 1 GiB to a device of 1 TiB, each with 1% of its blocks changed since the
// one before. That's several times what the recent table holds, and takes the history round its
// ring.

import dedup { Device, block_size }
import ./support/checks { Wrong }

const build_blocks = 1 << 18
const builds = 8
const index_bytes = 1 << 20

// Build n changes the blocks whose position leaves a remainder of n when it's divided by 100.
fn make_block(edit data: [u8], build: Int, position: Int) {
  data.store_le64(0, u64(position + 1))
  data.store_le64(block_size - 8, u64(0 < position % 100 <= build))
}

fn main() {
  var device = Device(1 << 28, 2 * build_blocks, index_bytes)
  var data = [u8(7); block_size], buffer = [u8(0); block_size], distinct = build_blocks
  spacing = device.size() / builds
  for build in 0..builds {
    for position in 0..build_blocks {
      make_block(edit data, build, position)
      device.write(build * spacing + position, data)
      if build > 0 and position % 100 == build { distinct += 1 }
    }
  }

  usage = device.usage()
  Console.print("{usage}, {device.work()}")
  if usage.logical_used != builds * build_blocks { fail Wrong { what: "the logical use" } }
  if usage.physical_used != distinct {
    fail Wrong { what: "the physical use, which isn't {distinct}" }
  }

  if usage.index_bytes > index_bytes { fail Wrong { what: "the index's size" } }
  if device.work().index_writes <= usage.index_blocks {
    fail Wrong { what: "the ring didn't fill" }
  }

  for build in 0..builds {
    for position in 0..build_blocks {
      make_block(edit data, build, position)
      device.read(build * spacing + position, edit buffer)
      if buffer != data { fail Wrong { what: "block {position} of build {build}" } }
    }
  }

  device.discard(0, device.size())
  if device.usage().physical_used != 0 { fail Wrong { what: "the use after discarding it all" } }
}
