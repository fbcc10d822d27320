// Blocks, and builds that several jobs write at once, for the scripts and benchmarks.

import dedup { Device, KeptDevice, block_size }
import random
import ./checks { Wrong }

pub const max_call = 32

// Either kind of device.
pub trait Blocks: Any {
  put(edit self, address: Int, data: [u8]) fails dedup.Error
  erase(edit self, address: Int, count: Int) fails dedup.Error
  view(self) -> read Device
}

pub Device is Blocks {
  fn put(edit self, address: Int, data: [u8]) fails dedup.Error { @write(address, data) }
  fn erase(edit self, address: Int, count: Int) fails dedup.Error { @discard(address, count) }
  fn view(self) -> read Device { self }
}

pub KeptDevice is Blocks {
  fn put(edit self, address: Int, data: [u8]) fails dedup.Error { @write(address, data) }
  fn erase(edit self, address: Int, count: Int) fails dedup.Error { @discard(address, count) }
  fn view(self) -> read Device { @device }
}

// A stretch of a build's blocks.
pub data File { first: Int, size: Int }

pub type Turns = in_order | drawn

// Each job writes a file, a call at a time, and then takes the next that's left. If the calls have
// no size, each one's is drawn.
pub data Jobs { count: Int, call: Int?, turns: Turns = :in_order }

pub const one_job = Jobs { count: 1, call: max_call }

pub fn equal_files(count: Int, size: Int) -> List<File> {
  List.filled_by(count, i => File { first: i * size, size })
}

// Makes one block in 100 either zeros, or one of a few that many files have.
pub fn add_common_blocks(edit numbers: [Int], edit rng: random.Rng) {
  for edit number in numbers {
    if rng.below(100) == 0 { number = rng.below(2) * rng.below(32) }
  }
}

// A block for each byte, which is all that it holds.
pub fn filled(bytes: [u8]) -> List<u8> { bytes.flat_map(byte => List.filled(block_size, byte)) }

pub fn run(first: Int, count: Int) -> List<Int> { List.filled_by(count, i => first + i) }

// A block is different for each number, and is all zeros for 0.
fn number_blocks(edit blocks: [u8], numbers: [Int]) {
  for i, number in numbers { blocks.store_le64(i * block_size, u64(number)) }
}

// Writes the numbered blocks from the base on, and checks that they read back.
pub fn write_build(
  edit device: any Blocks,
  base: Int,
  numbers: [Int],
  files: [File],
  jobs: Jobs,
  edit rng: random.Rng,
) {
  var buffer = List.filled(max_call * block_size, u8(0))
  var left = copy files.first_items(jobs.count), started = left.size, job = 0
  while not left.is_empty() {
    job = if jobs.turns is :drawn { rng.below(left.size) } else { job % left.size }
    File { first, size } = left[job]
    count = min(size, jobs.call else (1 + rng.below(max_call)))
    number_blocks(edit buffer, numbers[first..first + count])
    device.put(base + first, buffer[..count * block_size])

    if count < size {
      left[job] = File { first: first + count, size: size - count }
    } else if started < files.size {
      left[job] = files[started]
      started += 1
    } else {
      left.remove(job)
      continue
    }

    job += 1
  }

  check_build(device.view(), base, numbers)
}

// Has one job write the blocks that are numbered from `first` on.
pub fn write_in_order(edit device: any Blocks, address: Int, first: Int, count: Int) {
  var rng = random.new(1)
  write_build(edit device, address, run(first, count), equal_files(1, count), one_job, edit rng)
}

pub fn check_build(device: Device, base: Int, numbers: [Int]) {
  var expected = [u8(0); block_size], buffer = [u8(0); block_size]
  for i in 0..numbers.size {
    number_blocks(edit expected, numbers[i..i + 1])
    device.read(base + i, edit buffer)
    if buffer != expected { fail Wrong { what: "address {base + i} didn't read back" } }
  }
}
