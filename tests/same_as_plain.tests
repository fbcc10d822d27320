// Makes the same calls on the device and on its plain version, and compares all that they answer.

import dedup { Device, Error, Overlap, block_size, min_index_bytes }
import random
import ../helpers { blocks, run }
import ./plain { PlainDevice }

type Pair { device: Device, plain: PlainDevice }

fn Pair.new(size: Size, capacity: dedup.Capacity, index_bytes: dedup.IndexSize) -> Pair {
  Pair {
    device: Device(size, capacity, index_bytes),
    plain: PlainDevice(size, capacity, index_bytes),
  }
}

fn Pair.write(edit self, address: Int, data: [u8]) {
  var written = data.size / block_size, expected = written
  @device.write(address, data) catch :no_space(n) { written = n }
  @plain.write(address, data) catch :no_space(n) { expected = n }
  expect written == expected and @device.work() == @plain.work
}

fn Pair.discard(edit self, address: Int, count: Int) {
  @device.discard(address, count)
  @plain.discard(address, count)
}

fn Pair.clone(edit self, source: Int, destination: Int, count: Int) {
  if run(source, count).any(address => destination <= address < destination + count) {
    expect @device.clone(source, destination, count) fails Overlap {}
    return
  }

  var cloned = count, expected = count
  @device.clone(source, destination, count) catch Error.no_space(n) { cloned = n }
  @plain.clone(source, destination, count) catch :no_space(n) { expected = n }
  expect cloned == expected and @device.work() == @plain.work
}

fn Pair.compare(self, address: Int, count: Int) {
  var buffer = List.filled(count * block_size, u8(0xff))
  @device.read(address, edit buffer)
  expect buffer == @plain.read(address, count)
  expect @device.usage() == @plain.usage()
}

type Address = Int where 0 <= it < 24
type Number = Int where 0 <= it < 12

type Step =
  | write(Address, List<Number>)
  | write_run(Address, Number, Address)
  | discard(Address, Address)
  | clone(Address, Address, Number)

// The storage is so small that a call often frees, reuses or overwrites a copy that it needs later.
test "any steps on a small device" (capacity: Address, steps: List<Step>) {
  var pair = Pair(48, capacity, min_index_bytes)
  for step in steps {
    match step {
      :write(address, numbers) => pair.write(address, blocks(numbers.first_items(24)))
      :write_run(address, first, count) => pair.write(address, blocks(run(first, count)))
      :discard(address, count) => pair.discard(address, count)
      :clone(source, destination, count) => pair.clone(source, destination, count)
    }

    pair.compare(0, 48)
  }
}

test "runs that are copied, shifted over themselves, mixed with zeros and discarded" {
  set_time_limit(120s)
  size = 14_000
  var pair = Pair(size, each(3000, 12_000), min_index_bytes), rng = random.new(7), next_number = 10
  for _ in 0..250 {
    count = 1 + rng.below(300)
    address = rng.below(size - count)
    match rng.below(10) {
      0 => pair.discard(address, count)
      1 => pair.write(address, blocks(List.filled_by(count, _ => rng.below(3))))
      2 => pair.write(address + 1, pair.plain.read(address, count))
      3 => pair.write(address, pair.plain.read(address + 1, count))
      4..=6 => pair.write(address, blocks(run(next_number, count)))
      else => pair.write(address, pair.plain.read(rng.below(size - count), count))
    }

    next_number += count
    pair.compare(address, count)
  }

  pair.compare(0, size)
  expect pair.device.work().index_reads > 0
}

// A third of the writes have just a few different blocks, so counts fill and fall all the time.
test "clones among old runs, full counts and full storage" {
  set_time_limit(120s)
  size = 14_000
  var pair = Pair(size, each(300, 3000, 12_000), min_index_bytes), rng = random.new(each(1, 2))
  for step in 0..300 {
    count = 1 + rng.below(400)
    address = rng.below(size - count)
    match rng.below(11) {
      0 => pair.discard(address, count)
      1..=2 => pair.write(address, blocks(List.filled_by(count, _ => rng.below(6))))
      3..=4 => pair.write(address, blocks(run(10 + 400 * step, count)))
      5..=6 => pair.write(address, pair.plain.read(rng.below(size - count), count))
      else => pair.clone(rng.below(size - count), address, count)
    }

    pair.compare(address, count)
  }

  pair.compare(0, size)
}

data File { offset: Int, size: Int, first_number: Int }

// This is bench/day.stet in small, with builds that are larger than the recent table.
test "a build server's day" {
  set_time_limit(120s)
  build_blocks = 8000
  var rng = random.new(3), files = List<File>(), offset = 0, next_number = 1
  while offset < build_blocks {
    size = min(1 + rng.below(1 << rng.below(10)), build_blocks - offset)
    files.push(File { offset, size, first_number: 0 })
    offset += size
  }

  var pair = Pair(5 * build_blocks, 2 * build_blocks, min_index_bytes)
  for build in 0..5 {
    base = build * build_blocks
    if build >= 2 { pair.discard(base - 2 * build_blocks, build_blocks) }
    for i, edit file in files {
      if i % 20 != 0 and (build == 0 or rng.below(20) == 0) {
        file.first_number = next_number
        next_number += file.size
      }
    }

    // The first eight files that aren't finished are being written.
    var left = copy files
    while not left.is_empty() {
      job = rng.below(min(8, left.size))
      File { offset: at, size, first_number } = left[job]
      count = min(1 + rng.below(32), size)
      numbers = if first_number == 0 { List.filled(count, 0) } else { run(first_number, count) }
      pair.write(base + at, blocks(numbers))
      left[job] = File {
        offset: at + count,
        size: size - count,
        first_number: if first_number == 0 { 0 } else { first_number + count },
      }

      if count == size { left.remove(job) }
    }

    pair.compare(base, build_blocks)
  }

  expect pair.device.work().index_reads > 0
}

test "the index is the same size, on each side of the default" {
  Pair(1, 1, each(1 << 20, (4 << 20) - 1, 4 << 20, 5 << 20)).compare(0, 1)
}
