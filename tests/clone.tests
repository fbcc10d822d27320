// Cloning a range of blocks, as a user would.

import dedup { Device, Error, Overlap, min_index_bytes }
import random
import ../helpers { blocks, holds, is_sample, run, used, write_each }

const a = 1
const b = 2
const c = 3
const d = 4

fn before_clone() -> Device {
  var device = Device(1000, 100)
  device.write(0, blocks([a, b, 0, a]))
  device.write(12, blocks([c, d]))
  device
}

fn after_clone() -> Device {
  var device = before_clone()
  device.clone(0, 10, 4)
  device
}

test "a clone replaces what the destination held, zeros included, and writes no data" {
  device = after_clone()
  expect holds(device, 0, [a, b, 0, a]) and holds(device, 10, [a, b, 0, a])
  expect used(device) == (6, 2) and device.work() == before_clone().work()
}

test "writing or discarding either range never changes the other" {
  var device = after_clone()
  device.write(1, blocks([c]))
  device.discard(10, 1)
  expect holds(device, 0, [a, c, 0, a]) and holds(device, 10, [0, b, 0, a])
  expect used(device) == (5, 3)

  device.discard(0, 4)
  expect holds(device, 10, [0, b, 0, a]) and used(device) == (2, 2)
}

test "a clone that's refused changes nothing, and ranges may be next to each other" {
  var device = after_clone()
  for (source, destination, count) in [
    (0, 997, 4),
    (997, 0, 4),
    (-1, 20, 4),
    (996, 998, 4),
    (0, 20, -1),
    (0, 20, Int.max_value()),
    (Int.min_value(), Int.max_value(), 1),
    (0, 1001, 0),
  ] {
    expect device.clone(source, destination, count) fails Error.out_of_range
  }

  for (source, destination, count) in [(0, 3, 4), (3, 0, 4), (0, 0, 1)] {
    expect device.clone(source, destination, count) fails Overlap {}
  }

  device.clone(1000, 1000, 0)
  expect holds(device, 0, [a, b, 0, a] + [0].repeat(6) + [a, b, 0, a] + [0].repeat(986))
  expect used(device) == (6, 2)

  device.clone(0, 4, 4)
  expect holds(device, 0, [a, b, 0, a, a, b, 0, a]) and used(device) == (9, 2)
}

test "an overlap explains itself" {
  expect "{Overlap {}}" == "the source and the destination overlap"
}

test "a program that matches all of a write's failures still builds" {
  var device = Device(1, 0), reason = ""
  device.write(0, blocks([a])) catch e {
    reason = match e {
      :out_of_range => "range"
      :partial_block => "size"
      :no_space(_) => "full"
    }
  }

  expect reason == "full"
}

test "full storage takes a clone of blocks that it would refuse to have written" {
  var device = Device(100_000, 30_000, min_index_bytes)
  write_each(edit device, 0, run(1, 30_000))
  expect device.write(40_000, blocks(run(1001, 500))) fails :no_space(0)
  device.clone(1000, 40_000, 500)
  expect holds(device, 40_000, run(1001, 500)) and used(device) == (30_500, 30_000)
}

test "a long clone finds every block among empty stretches of both ranges, and stops at its end" {
  (source, destination) = each((0, 10_240), (1, 10_500), (10_500, 1), (10_239, 0))
  var device = Device(21_000, 20), expected = [0].repeat(9000)
  for offset in [0, 1023, 1024, 4095, 7168, 8999] {
    device.write(source + offset, blocks([offset + 1]))
    expected[offset] = offset + 1
  }

  for offset in [1, 2047, 2048, 6000, 8998, 9000] {
    device.write(destination + offset, blocks([b]))
  }

  device.write(source + 9000, blocks([c]))
  device.clone(source, destination, 9000)
  expect holds(device, source, expected + [c]) and holds(device, destination, expected + [b])
  expect used(device) == (14, 8)
}

test "a full count gets the destination a fresh copy, which is then shared in turn" {
  var device = Device(600, 3)
  device.write(0, blocks([a]))
  for address in 1..600 {
    device.clone(0, address, 1)
    expect used(device) == (address + 1, address / 255 + 1)
  }

  expect holds(device, 0, [a].repeat(600)) and device.work().data_writes == 3
}

test "a range of equal blocks takes no more copies than it has to" {
  count = each(127, 128, 255, 256, 1000)
  var device = Device(2 * count, 10)
  device.write(0, blocks([a].repeat(count)))
  device.clone(0, count, count)
  expect holds(device, 0, [a].repeat(2 * count))
  expect used(device) == (2 * count, (2 * count).ceil_div(255))
}

test "a clone that fills the storage says how far it got" {
  var device = Device(5000, 3)
  device.write(2000, blocks([b, a, b]))
  device.write(2100, blocks([a].repeat(254)))
  device.write(4500, blocks([c, c, c]))
  expect device.clone(0, 2500, 2003) fails Error.no_space(2001)
  expect holds(device, 4500, [b, c, c]) and holds(device, 2000, [b, a, b])
}

test "a clone needs no space for what the destination holds already, even if counts are full" {
  var device = Device(600, 2)
  device.write(0, blocks([a].repeat(510)))
  device.clone(0, each(100, 255), 100)
  expect holds(device, 0, [a].repeat(510)) and used(device) == (510, 2)
  expect device.work().data_writes == 2
}

test "the index knows a run that was cloned, as if it had just been written" {
  var device = Device(2000, 2000, min_index_bytes)
  write_each(edit device, 0, run(1, 500))

  // This is more than the index reaches back over.
  for number in 1000..200_000 { write_each(edit device, 1999, [number]) }
  device.clone(0, 500, 500)
  write_each(edit device, 1200, run(1, 500))
  expect used(device) == (1501, 501)
}

// The template's counts keep falling and filling up again. The larger template is more than the
// recent table holds, so its second copy has to be found by samples.
test "jobs that come and go share a second copy of a template, when there are too many for one" {
  set_time_limit(120s)
  (size, index_bytes) = each((1, min_index_bytes), (100, 4 << 20), (6000, min_index_bytes))
  jobs = 270
  spacing = size + 1
  var device = Device((jobs + 1) * spacing, 4 * size, index_bytes), rng = random.new(1)
  write_each(edit device, 0, run(1, size))
  for job in 1..=jobs { device.clone(0, job * spacing, size) }

  for round in 1..=100 {
    // Other work comes in between, so that one clone's pages don't lead on to the next's.
    for number in run(round * 10_000, 1000) { write_each(edit device, size, [number]) }
    device.discard(size, 1)

    address = (1 + rng.below(jobs)) * spacing
    if rng.below(4) > 0 { device.discard(address, size) }
    device.clone(0, address, size)
    expect used(device) == ((jobs + 1) * size, 2 * size)
  }

  expect holds(device, jobs * spacing, run(1, size))
}

test "a clone needs no space if its copies have room, though other addresses could share them" {
  var device = Device(30_000, 6065, min_index_bytes)
  write_each(edit device, 0, run(1, 64))
  for job in 1..200 { device.clone(0, 100 * job, 64) }

  // The recent table forgets the template, and one of its blocks gets a second copy.
  write_each(edit device, 20_000, run(1000, 6000))
  for number in 10_000..30_000 { write_each(edit device, 20_000, [number]) }
  number = run(1, 64).last_where(each => not is_sample(each)) else panic("most aren't samples")
  write_each(edit device, 27_000, [number].repeat(60))
  expect used(device) == (18_860, 6065)

  writes = device.work().data_writes
  device.clone(0, 28_000, 64)
  expect holds(device, 28_000, run(1, 64)) and device.work().data_writes == writes
}

test "later clones share a template's second copy, when the index has forgotten it" {
  var device = Device(3000, 17, min_index_bytes)
  write_each(edit device, 0, run(1, 8))
  for job in 1..=255 { device.clone(0, 8 * job, 8) }
  for number in 1000..200_000 { write_each(edit device, 2999, [number]) }
  device.clone(0, 2048, 8)
  expect holds(device, 2048, run(1, 8)) and used(device) == (2057, 17)
}

test "a clone that fails at a full count goes on once an address lets go of the copy" {
  var device = Device(1000, 1)
  device.write(0, blocks([a].repeat(128)))
  expect device.clone(0, 200, 128) fails Error.no_space(127)
  expect holds(device, 326, [a, 0])
  device.discard(0, 1)
  device.clone(127, 327, 1)
  expect holds(device, 327, [a]) and used(device) == (255, 1)
}

// Address 255 is the only one with the second copy.
fn with_255_clones() -> Device {
  var device = Device(1000, 3)
  device.write(0, blocks([a]))
  for address in 1..=255 { device.clone(0, address, 1) }
  expect used(device) == (256, 2)
  device
}

test "a second copy that gets other bytes isn't shared by the next clone" {
  var device = with_255_clones()
  device.write(255, blocks([b]))
  device.clone(0, 256, 1)
  expect holds(device, 254, [a, b, a]) and used(device) == (257, 3)
}

test "discarding clones doesn't merge a template's copies" {
  var device = with_255_clones()
  device.discard(1, 254)
  expect holds(device, 0, [a]) and holds(device, 255, [a]) and used(device) == (2, 2)
}
