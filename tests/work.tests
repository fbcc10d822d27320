// Sets up the writes that cost the most, to see that README.md's limits are reached and not passed.

import dedup { Device, Work, min_index_bytes }
import ../helpers { holds, is_sample, numbered, run, write_each }

const old_blocks = 24_000

// Writes over a window of old blocks that aren't samples, taken that far apart, and then a sample.
// Returns the work for that last block.
fn work_to_recognize(spacing: Int) -> Work {
  var device = Device(2 * old_blocks, 2 * old_blocks, min_index_bytes)
  write_each(edit device, 0, run(1, old_blocks))
  missed = run(1, 1100).map(i => i * spacing).filter(number => not is_sample(number))
  write_each(edit device, old_blocks, missed)
  sample = run(1100 * spacing + 1, 500).first_where(is_sample) else panic("one in 32 is a sample")

  before = device.work()
  device.write(old_blocks + missed.size, numbered(sample))
  after = device.work()
  expect holds(device, old_blocks, missed + [sample])
  Work {
    data_writes: after.data_writes - before.data_writes,
    comparisons: after.comparisons - before.comparisons,
    index_writes: after.index_writes - before.index_writes,
    index_reads: after.index_reads - before.index_reads,
  }
}

test "the search for a run's start stops at 34 pages, though each has more of the run" {
  expect work_to_recognize(16).index_reads == 34
}

test "a sample has the last 1,024 blocks compared, as well as itself, and no more" {
  work = work_to_recognize(2)
  expect work.comparisons == 1025 and work.data_writes == 0
}
