// Makes the same calls on a kept device and on the plain version, with flushes and
// reopenings among them. Their work has to agree too, so the index can't have forgotten anything.

import dedup { Capacity, Error, KeptDevice, Overlap, block_size, min_index_bytes }
import grants { fake_folder }
import random
import system { FakeDisk }
import ../helpers { blocks, reopen, run }
import ./plain { PlainDevice }

with Fs, Disk, FileInfo, FileControl = FakeDisk.new()

type Pair {
  kept: KeptDevice,
  plain: PlainDevice,
  flushed: PlainDevice,
  allowed_bytes: Int,  // What the flushes so far, and the next for its blocks, may write in all.
}

fn Pair.new(size: Size, capacity: Capacity) -> Pair {
  plain = PlainDevice(size, capacity, min_index_bytes)
  kept = KeptDevice.create(fake_folder(), size, capacity, min_index_bytes)
  Pair { kept, plain, flushed: plain, allowed_bytes: 3 * min_index_bytes }
}

fn Pair.write(edit self, address: Int, data: [u8]) {
  var written = data.size / block_size, expected = written
  @kept.write(address, data) catch :no_space(n) { written = n }
  @plain.write(address, data) catch :no_space(n) { expected = n }
  expect written == expected and @kept.work() == @plain.work
  @allowed_bytes += 3 * written * block_size
}

fn Pair.discard(edit self, address: Int, count: Int) {
  @kept.discard(address, count)
  @plain.discard(address, count)
  @allowed_bytes += 3 * count * block_size
}

fn Pair.clone(edit self, source: Int, destination: Int, count: Int) {
  if run(source, count).any(address => destination <= address < destination + count) {
    expect @kept.clone(source, destination, count) fails Overlap {}
    return
  }

  var cloned = count, expected = count
  @kept.clone(source, destination, count) catch Error.no_space(n) { cloned = n }
  @plain.clone(source, destination, count) catch :no_space(n) { expected = n }
  expect cloned == expected and @kept.work() == @plain.work
  @allowed_bytes += 3 * cloned * block_size
}

// The limits are README.md's, on what flushes write and on the folder's size.
fn Pair.flush(edit self) {
  @kept.flush()
  @flushed = @plain
  @allowed_bytes += 3 * min_index_bytes
  expect Disk.write_at.calls.sum(call => call.args.data.size) <= @allowed_bytes

  usage = @kept.usage()
  whole = 4125 * usage.physical_used
    + 17 * usage.logical_used
    + usage.index_bytes * 5 / 4
    + 4352 * min(usage.index_blocks, @plain.open_page())
  expect Fs.files.values().sum(file => file.size) <= 2 * whole
}

fn Pair.reopened(take self) -> Pair {
  Disk.restart(1)
  @plain = @flushed.reopened()
  @kept = reopen(take @kept)
  self
}

fn Pair.compare(self, address: Int, count: Int) {
  var buffer = List.filled(count * block_size, u8(0xff))
  @kept.read(address, edit buffer)
  expect buffer == @plain.read(address, count)
  expect @kept.usage() == @plain.usage() and @kept.work() == @plain.work
}

type Address = Int where 0 <= it < 24
type Count = Int where 0 <= it < 12
type Number = Int where 0 <= it < 40

type Step =
  | write(Address, List<Number>)
  | write_run(Address, Number, Address)
  | discard(Address, Address)
  | clone(Address, Address, Count)
  | flush
  | reopen

test "any steps on a small device" (capacity: Address, steps: List<Step>) {
  var pair = Pair(48, capacity)
  for step in steps + [Step.flush, :reopen] {
    match step {
      :write(address, numbers) => pair.write(address, blocks(numbers.first_items(24)))
      :write_run(address, first, count) => pair.write(address, blocks(run(first, count)))
      :discard(address, count) => pair.discard(address, count)
      :clone(source, destination, count) => pair.clone(source, destination, count)
      :flush => pair.flush()
      :reopen => pair = pair.reopened()
    }

    pair.compare(0, 48)
  }
}

test "runs that are written again in many calls, with reopenings partway through them" {
  set_time_limit(120s)
  size = 14_000
  var pair = Pair(size, each(3000, 12_000)), rng = random.new(7), next_number = 10, reads = 0
  for _ in 0..120 {
    count = 1 + rng.below(600)
    address = rng.below(size - count)
    data = match rng.below(8) {
      0 => blocks(List.filled_by(count, _ => rng.below(3)))
      1..=3 => blocks(run(next_number, count))
      else => pair.plain.read(rng.below(size - count), count)
    }

    next_number += count
    first_part = rng.below(min(count, 40))
    pair.write(address, data[..first_part * block_size])
    if rng.below(4) == 0 {
      pair.flush()
      reads += pair.kept.work().index_reads
      pair = pair.reopened()
    }

    pair.write(address + first_part, data[first_part * block_size..])
    if rng.below(8) == 0 { pair.discard(rng.below(size - count), count) }
    pair.compare(address, count)
  }

  pair.compare(0, size)
  expect reads > 0
}

test "a template with more clones than its counts hold, with reopenings among them" {
  var pair = Pair(3000, each(6, 20)), rng = random.new(1)
  pair.write(0, blocks([1, 2, 0, 3, 1, 4]))
  for round in 0..600 {
    address = 10 * (1 + if round < 280 { round } else { rng.below(280) })
    if rng.below(2) == 0 { pair.discard(address, 6) }
    pair.clone(0, address, 6)
    if rng.below(30) == 0 { pair.flush() }
    if rng.below(200) == 0 { pair = pair.reopened() }
    pair.compare(address, 6)
  }

  pair.flush()
  expect pair.kept.usage().physical_used > 4
  pair.reopened().compare(0, 3000)
}

// Each of these blocks takes a copy, a group of the map and a successor of its own.
test "scattered blocks that are replaced again and again stay within what flushes may cost" {
  var pair = Pair(6400, 400)
  for round in 0..8 {
    for n in 0..400 { pair.write(16 * n, blocks([1 + 400 * round + n])) }
    pair.flush()
  }

  for _ in 0..200 { pair.flush() }
  pair.discard(0, 6400)
  pair.flush()
  pair.reopened().compare(0, 6400)
}
