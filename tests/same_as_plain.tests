// Holds a Device to the plain version's bytes, use and work.

import dedup { Capacity, Device, IndexSize, min_index_bytes }
import random
import ../helpers { blocks, run }
import ./pair { Address, Call, Pair }
import ./plain { PlainDevice }

fn new_pair(size: Size, capacity: Capacity, index_bytes: IndexSize) -> Pair<Device> {
  Pair {
    device: Device(size, capacity, index_bytes),
    plain: PlainDevice(size, capacity, index_bytes),
  }
}

// The storage is so small that a call often frees, reuses or overwrites a copy that it needs later.
test "any steps on a small device" (capacity: Address, calls: List<Call>) {
  var pair = new_pair(48, capacity, min_index_bytes)
  for call in calls { pair.make(call, kinds: 12) }
}

test "runs that are copied, shifted over themselves, mixed with zeros and discarded" {
  set_time_limit(120s)
  size = 14_000
  var pair = new_pair(size, each(3000, 12_000), min_index_bytes)
  var rng = random.new(7)
  var next_number = 10
  for _ in 0..250 {
    count = 1 + rng.below(300)
    address = rng.below(size - count)
    match rng.below(10) {
      0 => pair.discard(address, count)
      1 => pair.write(address, blocks(List.filled_by(count, _ => rng.below(3))))
      2 => pair.write(address + 1, pair.plain.read(address, count))
      3 => pair.write(address, pair.plain.read(address + 1, count))
      4..=6 => pair.write(address, blocks(run(next_number, count)))
      else => pair.write(address, pair.plain.read(rng.below(size - count), count))
    }

    next_number += count
    pair.compare(address, count)
  }

  pair.compare(0, size)
  expect pair.device.work().index_reads > 0
}

// A third of the writes have just a few different blocks, so counts fill and fall all the time.
test "clones among old runs, full counts and full storage" {
  set_time_limit(120s)
  size = 14_000
  var pair = new_pair(size, each(300, 3000, 12_000), min_index_bytes), rng = random.new(each(1, 2))
  for step in 0..300 {
    count = 1 + rng.below(400)
    address = rng.below(size - count)
    match rng.below(11) {
      0 => pair.discard(address, count)
      1..=2 => pair.write(address, blocks(List.filled_by(count, _ => rng.below(6))))
      3..=4 => pair.write(address, blocks(run(10 + 400 * step, count)))
      5..=6 => pair.write(address, pair.plain.read(rng.below(size - count), count))
      else => pair.clone(rng.below(size - count), address, count)
    }

    pair.compare(address, count)
  }

  pair.compare(0, size)
}

data File { offset: Int, size: Int, first_number: Int }

// This is bench/day.stet in small, with builds that are larger than the recent table.
test "a build server's day" {
  set_time_limit(120s)
  build_blocks = 8000
  var rng = random.new(3), files = List<File>(), offset = 0, next_number = 1
  while offset < build_blocks {
    size = min(1 + rng.below(1 << rng.below(10)), build_blocks - offset)
    files.push(File { offset, size, first_number: 0 })
    offset += size
  }

  var pair = new_pair(5 * build_blocks, 2 * build_blocks, min_index_bytes)
  for build in 0..5 {
    base = build * build_blocks
    if build >= 2 { pair.discard(base - 2 * build_blocks, build_blocks) }
    for i, edit file in files {
      if i % 20 != 0 and (build == 0 or rng.below(20) == 0) {
        file.first_number = next_number
        next_number += file.size
      }
    }

    // The first eight files that aren't finished are being written.
    var left = copy files
    while not left.is_empty() {
      job = rng.below(min(8, left.size))
      File { offset: at, size, first_number } = left[job]
      count = min(1 + rng.below(32), size)
      numbers = if first_number == 0 { List.filled(count, 0) } else { run(first_number, count) }
      pair.write(base + at, blocks(numbers))
      left[job] = File {
        offset: at + count,
        size: size - count,
        first_number: if first_number == 0 { 0 } else { first_number + count },
      }

      if count == size { left.remove(job) }
    }

    pair.compare(base, build_blocks)
  }

  expect pair.device.work().index_reads > 0
}

test "the index is the same size, on each side of the default" {
  new_pair(1, 1, each(1 << 20, (4 << 20) - 1, 4 << 20, 5 << 20)).compare(0, 1)
}
