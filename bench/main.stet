// Times the device on several kinds of writes, and shows how many duplicates each one leaves.
// Its argument is how many MiB each kind writes, and the default is 1024.

import dedup { Device, block_size }
import random

// The recent table then covers about 180 MiB.
const index_bytes = 1 << 20

table Kind   | title: Str {
  new_blocks | "new blocks"
  mixed      | "half new blocks, half old runs"
  recent     | "recent duplicates"
  old_run    | "one old run"
  writers_16 | "old runs, by 16 writers at once"
  writers_64 | "old runs, by 64 writers at once"
  bursts     | "old runs that 16 writers left in bursts"
  short_runs | "old runs of 128 blocks, shuffled"
  no_runs    | "old blocks, shuffled"
}

type Bench { device: Device, block: List<u8>, count: Int }

// Writes the numbered block. They differ in their last bytes, so every comparison is a full one.
fn Bench.write(edit self, address: Int, number: Int) {
  @block.store_le64(block_size - 8, u64(number))
  @device.write(address, @block)
}

// Writes `count` blocks, which `number_of` numbers, to the device's second half, and reads them
// back.
fn Bench.time(edit self, name: Str, number_of: fn(Int) -> Int) {
  numbers = List.filled_by(@count, number_of)
  before = @device.usage().physical_used
  start = Clock.monotonic()
  for i, number in numbers { @write(@count + i, number) }
  each = (Clock.monotonic() - start).micros() * 1000 / @count
  stored = @device.usage().physical_used - before
  Console.print("{name.pad_end(40)}{"{each}".pad_start(8)}{"{stored}".pad_start(12)}")

  var buffer = List.filled(block_size, u8(0))
  for i, number in numbers {
    @device.read(@count + i, edit buffer)
    @block.store_le64(block_size - 8, u64(number))
    if buffer != @block { panic("a block didn't read back") }
  }
}

// Starts a device whose first half holds blocks 0 to count - 1, in the order that `number_of`
// gives.
fn Bench.new(count: Size, number_of: fn(Int) -> Int) -> Bench {
  var rng = random.new(1)
  device = Device(2 * count, 2 * count, index_bytes)
  var bench = Bench { device, block: rng.bytes(block_size), count }

  // The system takes several times as long as a write does to supply fresh memory, so use it all
  // once.
  for i in count..2 * count { bench.write(i, i) }
  for i in 0..count { bench.write(number_of(i), number_of(i)) }
  bench.device.discard(count, count)
  bench
}

// Which block is written i-th when writers each have a part of the blocks, and take turns at a
// burst.
fn in_turns(i: Int, count: Int, writers: Int, burst: Int) -> Int {
  turn = i / burst
  turn % writers * (count / writers) + turn / writers * burst + i % burst
}

fn main() -> u8 {
  mebibytes = match Env.args() {
    [] => 1024
    [size] if size.to_int() is some(n) and n >= 16 and n % 4 == 0 => n
    else => {
      Log.line("usage: bench [MiB], which is a multiple of 4 from 16 up")
      return 2
    }
  }

  count = mebibytes * (1 << 20) / block_size
  Console.print("{"writes".pad_end(40)}{"ns each".pad_start(8)}{"new copies".pad_start(12)}")

  var rng = random.new(2), shuffled = List.filled_by(count, i => i)
  var runs = List.filled_by(count / 128, i => i)
  rng.shuffle(edit shuffled)
  rng.shuffle(edit runs)

  for kind in Kind.all {
    var bench = Bench(count, i => if kind is :bursts { in_turns(i, count, 16, 64) } else { i })
    bench.time(kind.title, i => match kind {
      :new_blocks => 2 * count + i
      :mixed => if i % 4096 < 2048 { i } else { 2 * count + i }
      :recent => count - 1 - i % 2048
      :old_run | :bursts => i
      :writers_16 => in_turns(i, count, 16, 1)
      :writers_64 => in_turns(i, count, 64, 1)
      :short_runs => runs[i / 128] * 128 + i % 128
      :no_runs => shuffled[i]
    })
  }

  0
}
