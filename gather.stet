// Copies several stored blocks side by side, which is quicker than in turn for the reason that
// scan.stet gives.

import ./block { block_size }
import ./mapping { CopyId }
import ./storage { Storage }

// How much is copied from a block before the next has a turn.
const turn_bytes = 256

// Fills the buffer with those copies.
pub simd fn gather(edit buffer: [u8], ids: [CopyId], storage: Storage) {
  require buffer.size == ids.size * block_size

  if ids.size == 1 { return buffer.copy_from(storage.block(ids[0])) }
  for turn in 0..block_size / turn_bytes {
    for i, id in ids {
      from = storage.block(id).chunk(turn, turn_bytes)
      buffer.chunk(i, block_size).chunk(turn, turn_bytes).copy_from(from)
    }
  }
}
