// Fingerprints several blocks and compares each with a stored one, all in one pass.
//
// A comparison mostly waits for memory. The processor fetches ahead within each page that's being
// read, so blocks that are read side by side come sooner than they would in turn, and the hashing
// is done during the wait.

import ./block { block_size }
import ./fingerprint { Fingerprint }
import ./mapping { CopyId, no_copy }
import ./storage { Storage }

pub const max_blocks = 8

// How many words a vector has, and how many vectors are read from a block before the next has a
// turn.
const lanes = 8
const turn_rows = 4
const turns = block_size / 8 / lanes / turn_rows

pub data Scan {
  blocks: Int where 0 <= it <= max_blocks,
  fingerprints: [Fingerprint; max_blocks],
  equal_to: [CopyId; max_blocks],  // The block's guess if all their bytes are equal, or no_copy.
}

// How many of that many blocks to take next. The groups are even, since a small one is slow.
pub fn group_size(blocks: Size) -> Size {
  require blocks > 0
  claim 0 < result <= min(blocks, max_blocks)

  if blocks <= max_blocks { blocks } else { min(max_blocks, blocks / 2) }
}

fn Scan.new(blocks: Size) -> Scan {
  require blocks <= max_blocks

  Scan { blocks, fingerprints: [0; max_blocks], equal_to: [no_copy; max_blocks] }
}

// This is for blocks that have no guess.
pub fn hash_only(data: [u8]) -> Scan {
  require data.size <= max_blocks * block_size

  var found = Scan(data.size / block_size)
  for i in 0..found.blocks {
    found.fingerprints[i] = fingerprint.of(data.chunk(i, block_size))
  }

  found
}

pub simd fn hash_and_compare(data: [u8], guesses: [CopyId], storage: Storage) -> Scan {
  require guesses.size <= max_blocks, data.size == guesses.size * block_size

  var sums = [[u64(0); lanes]; max_blocks], differences = [[u64(0); lanes]; max_blocks]
  for turn in 0..turns {
    for i, guess in guesses {
      block = data.chunk(i, block_size)
      stored = storage.block(guess)
      var sum = sums[i], difference = differences[i]
      for row in 0..turn_rows {
        stored.prefetch(((turn + 1) * turn_rows + row) * lanes * 8)
        for lane in 0..lanes {
          at = (turn * turn_rows + row) * lanes + lane
          word = block.load_le64(at * 8)
          sum[lane] +%= fingerprint.term(at, word)
          difference[lane] |= word ^ stored.load_le64(at * 8)
        }
      }

      sums[i] = sum
      differences[i] = difference
    }
  }

  var found = Scan(guesses.size)
  for i, guess in guesses {
    var sum: u64 = 0, difference: u64 = 0
    for lane in 0..lanes { sum +%= sums[i][lane] }
    for lane in 0..lanes { difference |= differences[i][lane] }
    found.fingerprints[i] = fingerprint.from_sum(sum)
    if difference == 0 { found.equal_to[i] = guess }
  }

  found
}
