// Copies several stored blocks side by side, which is quicker than in turn for the reason that
// scan.stet gives.

import ./block { block_size }
import ./mapping { CopyId }
import ./storage { Storage }

// How much is copied from a block before the next has a turn.
const turn_bytes = 256

// Fills the buffer with those copies.
pub simd fn gather(edit buffer: [u8], ids: [CopyId], storage: Storage) {
  require buffer.size == ids.size * block_size
  proved require every id in ids { id < storage.size }
  claim every i, id in ids { buffer.chunk(i, block_size) == storage.block(id) }

  if ids.size == 1 { return buffer.copy_from(storage.block(ids[0])) }
  for turn in 0..block_size / turn_bytes {
    invariant every n, id in ids { is_copied(buffer, n, storage.block(id), turn * turn_bytes) }

    for i, id in ids {
      from = storage.block(id).chunk(turn, turn_bytes)
      buffer.chunk(i, block_size).chunk(turn, turn_bytes).copy_from(from)
    }
  }
}

// Whether the buffer's block n starts with that many of the stored block's bytes.
spec fn is_copied(buffer: [u8], n: Int, stored: [u8], bytes: Int) -> Bool {
  0 <= n
    and bytes <= stored.size
    and n * block_size + bytes <= buffer.size
    and every at in 0..bytes { buffer[n * block_size + at] == stored[at] }
}
