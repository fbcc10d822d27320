// A quick 64-bit hash of a block. It needn't resist attack, since bytes are compared before a block
// is shared.

import random
import splitmix
import ./block { block_size }

pub type Fingerprint = u64

const words = block_size / 8
const keys = make_keys()

// SplitMix won't do for these: some of its outputs are twice others, which makes blocks collide.
fn make_keys() -> [u64; words] {
  var made = [u64(0); words], rng = random.new(1)
  for edit key in made { key = rng.next() }
  made
}

// This is like NH, the hash inside UMAC: each word is masked by a key for its position, and the
// product of its halves is added to a sum. No word waits for another, so the loop is vectorized.
pub simd fn of(data: [u8]) -> Fingerprint {
  require data.size == block_size

  var sum: u64 = 0
  for i in 0..words {
    masked = data.load_le64(i * 8) ^ keys[i]
    sum +%= (masked & 0xffff_ffff) *% (masked >> 32)
  }

  splitmix.mix(sum)
}
