// Fingerprints several blocks and compares each with a stored one, all in one pass.
//
// A comparison mostly waits for memory. The processor fetches ahead within each page that's being
// read, so blocks that are read side by side come sooner than they would in turn, and the hashing
// is done during the wait.

import ./block { block_size }
import ./fingerprint { Fingerprint }
import ./mapping { CopyId, no_copy }
import ./storage { Storage }

pub const max_blocks = 8

// How many words a vector has, and how many vectors are read from a block before the next has a
// turn.
const lanes = 8
const turn_rows = 4
const turns = block_size / 8 / lanes / turn_rows

type Row = [u64; lanes]

pub data Scan {
  blocks: Int where 0 <= it <= max_blocks,
  fingerprints: [Fingerprint; max_blocks],
  equal_to: [CopyId; max_blocks],  // The block's guess if all their bytes are equal, or no_copy.
}

// How many of that many blocks to take next. The batches are even, since a small one is slow.
pub fn batch_size(blocks: Size) -> Size {
  require blocks > 0
  claim 0 < result <= min(blocks, max_blocks)

  if blocks <= max_blocks { blocks } else { min(max_blocks, blocks / 2) }
}

fn Scan.new(blocks: Size) -> Scan {
  require blocks <= max_blocks
  claim result.blocks == blocks and every id in result.equal_to { id == no_copy }

  Scan { blocks, fingerprints: [0; max_blocks], equal_to: [no_copy; max_blocks] }
}

// This is for blocks that have no guess.
pub fn hash_only(data: [u8]) -> Scan {
  require data.size <= max_blocks * block_size
  claim result.blocks == data.size / block_size and every id in result.equal_to { id == no_copy }

  var found = Scan(data.size / block_size)
  for i in 0..found.blocks {
    found.fingerprints[i] = fingerprint.of(data.chunk(i, block_size))
  }

  found
}

pub simd fn hash_and_compare(data: [u8], guesses: [CopyId], storage: Storage) -> Scan {
  require guesses.size <= max_blocks, data.size == guesses.size * block_size
  proved require every guess in guesses { guess < storage.size }
  claim result.blocks == guesses.size
  claim every i, guess in guesses {
    result.equal_to[i] == no_copy
      or (result.equal_to[i] == guess and storage.block(guess) == data.chunk(i, block_size))
  }

  var sums = [[u64(0); lanes]; max_blocks], differences = [[u64(0); lanes]; max_blocks]
  for turn in 0..turns {
    for i, guess in guesses {
      invariant every n, id in guesses {
        shows_equal(
          differences[n],
          data.chunk(n, block_size),
          storage.block(id),
          (turn + Int(n < i)) * turn_rows,
        )
      }

      block = data.chunk(i, block_size)
      stored = storage.block(guess)
      var sum = sums[i], difference = differences[i]
      for step in 0..turn_rows {
        invariant shows_equal(difference, block, stored, turn * turn_rows + step)

        row = turn * turn_rows + step
        stored.prefetch((row + turn_rows) * lanes * 8)
        scan_row(block, stored, row, edit sum, edit difference)
      }

      sums[i] = sum
      differences[i] = difference
    }
  }

  var found = Scan(guesses.size)
  for i, guess in guesses {
    var sum: u64 = 0
    for lane in 0..lanes { sum +%= sums[i][lane] }
    found.fingerprints[i] = fingerprint.from_sum(sum)
    if is_clear(differences[i]) {
      proof equal_words_are_equal_bytes(data.chunk(i, block_size), storage.block(guess))
      found.equal_to[i] = guess
    }
  }

  found
}

inline fn scan_row(block: [u8], stored: [u8], row: Int, edit sum: Row, edit difference: Row) {
  require block.size == block_size, stored.size == block_size, 0 <= row < turns * turn_rows
  claim if shows_equal(old difference, block, stored, row) {
    shows_equal(difference, block, stored, row + 1)
  }

  for lane in 0..lanes {
    invariant every n in 0..lanes {
      if difference[n] == 0 {
        (old difference)[n] == 0 and (n >= lane or is_same_word(block, stored, row * lanes + n))
      }
    }

    at = row * lanes + lane
    word = block.load_le64(at * 8)
    sum[lane] +%= fingerprint.term(at, word)
    difference[lane] |= word ^ stored.load_le64(at * 8)
  }
}

inline fn is_clear(difference: Row) -> Bool {
  claim if result {
    every bits in difference { bits == 0 }
  }

  var all: u64 = 0
  for lane in 0..lanes { all |= difference[lane] }

  all == 0
}

// Whether the difference can only be all zero if the blocks' first rows are equal.
spec fn shows_equal(difference: Row, block: [u8], stored: [u8], rows: Int) -> Bool {
  if every bits in difference { bits == 0 } {
    every at in 0..rows * lanes { is_same_word(block, stored, at) }
  }
}

spec fn is_same_word(block: [u8], stored: [u8], at: Int) -> Bool {
  0 <= at
    and at * 8 + 8 <= min(block.size, stored.size)
    and block.load_le64(at * 8) == stored.load_le64(at * 8)
}

proof fn equal_words_are_equal_bytes(block: [u8], stored: [u8]) {
  require block.size == block_size, stored.size == block_size
  require every at in 0..block_size / 8 { is_same_word(block, stored, at) }
  claim block == stored

  prove every k in 0..block_size { block[k] == stored[k] } by {
    prove is_same_word(block, stored, k / 8)
  }
}
