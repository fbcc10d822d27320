// A quick 64-bit hash of a block. It needn't resist attack, since bytes are compared before a block
// is shared.

import random
import splitmix
import ./block { block_size }

pub type Fingerprint = u64

const words = block_size / 8
const keys = make_keys()

// SplitMix won't do for these: some of its outputs are twice others, which makes blocks collide.
fn make_keys() -> [u64; words] {
  var made = [u64(0); words], rng = random.new(1)
  for edit key in made { key = rng.next() }
  made
}

// This is like NH, the hash inside UMAC: each word is masked by a key for its position, and the
// product of its halves is added to a sum. No word waits for another, so the loop is vectorized.
pub simd fn of(data: [u8]) -> Fingerprint {
  require data.size == block_size

  var sum: u64 = 0
  for i in 0..words { sum +%= term(i, data.load_le64(i * 8)) }
  from_sum(sum)
}

// What a block's word adds to the sum.
pub inline fn term(position: Int, word: u64) -> u64 {
  require 0 <= position < words

  masked = word ^ keys[position]
  (masked & 0xffff_ffff) *% (masked >> 32)
}

pub inline fn from_sum(sum: u64) -> Fingerprint { splitmix.mix(sum) }
