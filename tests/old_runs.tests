// The smallest index remembers about 4,600 recent blocks, so these runs can only be found through
// their samples.

import dedup { Device, min_index_bytes }
import ../helpers { blocks, holds, is_sample, run, used, write_each }

const old_blocks = 16_000

// Block n + 1 is at address n.
fn device_with_old_blocks() -> Device {
  var device = Device(2 * old_blocks, 2 * old_blocks, min_index_bytes)
  write_each(edit device, 0, run(1, old_blocks))
  device
}

test "the whole of an old run is shared, wherever it starts" {
  var device = device_with_old_blocks(), address = old_blocks
  for start in reverse 0..20 {
    write_each(edit device, address, run(1 + start * 401, 250))
    address += 250
    expect used(device) == (address, old_blocks)
  }

  expect holds(device, old_blocks, run(1 + 19 * 401, 250))
}

test "a run with some new blocks in it costs just those" {
  var device = device_with_old_blocks()
  changed = run(1000, 2000).map(n => if n % 10 == 0 { n + 1_000_000 } else { n })
  write_each(edit device, old_blocks, changed)
  expect used(device) == (old_blocks + 2000, old_blocks + 200)
  expect holds(device, old_blocks, changed)
}

test "writers who take turns all have their runs shared" {
  var device = device_with_old_blocks()
  for i in 0..1000 {
    for writer in 0..3 {
      write_each(edit device, old_blocks + writer * 1000 + i, [1 + writer * 3000 + i])
    }
  }

  expect used(device) == (old_blocks + 3000, old_blocks)
  for writer in 0..3 {
    expect holds(device, old_blocks + writer * 1000, run(1 + writer * 3000, 1000))
  }
}

test "a run that was written among other writers' blocks is shared" {
  var device = device_with_old_blocks()
  write_each(edit device, old_blocks, run(0, 500).map(i => 100 + 16 * i))
  expect used(device) == (old_blocks + 500, old_blocks)
}

test "a run that was written in short bursts, some with no sample, is shared" {
  var device = device_with_old_blocks()
  bursts = run(0, 16 * 10).map(i => 100 + i / 16 * 700 + i % 16)

  // A burst with no sample is found from a later one that has, so the run ends with a long one.
  write_each(edit device, old_blocks, bursts + run(7100, 200))
  expect used(device) == (old_blocks + 360, old_blocks)
}

test "a block that's overwritten before its run is recognized keeps its new bytes" {
  var device = device_with_old_blocks()
  for i in 0..200 {
    write_each(edit device, old_blocks + i, [1000 + i])
    write_each(edit device, old_blocks + i, [1_000_000 + i])
  }

  expect holds(device, old_blocks, run(1_000_000, 200)) and holds(device, 999, run(1000, 200))
}

test "an old run whose copies have been reused is stored again" {
  var device = device_with_old_blocks()
  write_each(edit device, 1000, run(1_000_000, 500))
  write_each(edit device, old_blocks, run(1001, 1000))
  expect used(device) == (old_blocks + 1000, old_blocks + 500)
  expect holds(device, 1000, run(1_000_000, 500)) and holds(device, old_blocks, run(1001, 1000))
}

test "an old run is shared when the run that came after it has just been written again" {
  var device = device_with_old_blocks(), address = old_blocks
  for start in reverse 0..20 {
    write_each(edit device, address, run(1 + start * 200, 200))
    address += 200
    expect used(device) == (address, old_blocks)
  }
}

test "a short run is shared when the recent table has only forgotten blocks at its end" {
  var device = device_with_old_blocks()
  write_each(edit device, old_blocks, run(old_blocks + 1, 1000))
  short = run(14358, 20)
  expect is_sample(short[0])
  write_each(edit device, old_blocks + 1000, short)
  expect used(device) == (old_blocks + 1000 + short.size, old_blocks + 1000)
}

test "an old run that two writers write at once is shared" {
  var device = device_with_old_blocks()
  for i in 0..200 {
    for writer in 0..2 {
      write_each(edit device, old_blocks + writer * 200 + i, [1000 + i])
    }
  }

  expect used(device) == (old_blocks + 400, old_blocks)
  expect holds(device, old_blocks, run(1000, 200).repeat(2))
}

test "an old run is shared after a piece of it was stored again, and then discarded or overwritten" {
  var device = device_with_old_blocks()
  piece = run(1150, 10).filter(number => not is_sample(number))
  write_each(edit device, old_blocks, piece)
  write_each(edit device, old_blocks, each(List.filled(10, 0), run(1_000_000, 10)))

  (logical, physical) = used(device)
  write_each(edit device, old_blocks + 10, run(1000, 200))
  expect used(device) == (logical + 200, physical)
}

test "full storage takes a recent run again, and refuses a new block" {
  var device = Device(100_000, 30_000, min_index_bytes)
  write_each(edit device, 0, run(1, 30_000))
  device.write(40_000, blocks(run(29_901, 100)))
  expect used(device) == (30_100, 30_000) and holds(device, 40_000, run(29_901, 100))
  expect device.write(50_000, blocks([30_001])) fails :no_space(0)
}

test "a run that was one of 64 written at once is shared from its first sample on" {
  var device = Device(3 * old_blocks, 3 * old_blocks, min_index_bytes)
  files = run(0, 64).map(file => run(1 + file * 250, 250))
  for done in 0..250 by 25 {
    for i, file in files { device.write(i * 250 + done, blocks(file[done..done + 25])) }
  }

  write_each(edit device, old_blocks, run(1_000_000, 8000))
  for i, file in files {
    before = device.usage().physical_used
    write_each(edit device, 2 * old_blocks + i * 250, file)
    first_sample = file.find_where(is_sample) else file.size
    expect device.usage().physical_used <= before + first_sample
    expect holds(device, 2 * old_blocks + i * 250, file)
  }
}
