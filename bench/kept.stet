// Times flushing and opening 1 GiB, and each call on a kept device beside the same on one in
// memory.

import dedup { Device, KeptDevice, block_size }
import grants
import io
import random
import ../test/support/builds { Blocks }
import ../test/support/folders { let_go }
import ../test/support/timing { elapsed }

const count = 1 << 18
const addresses = 1 << 28
const rounds = 7

// Writes blocks that are numbered from `first` on, one at a time.
fn write_at(edit device: any Blocks, places: [Int], first: Int) {
  var block = [u8(7); block_size]
  for i, address in places {
    block.store_le64(block_size - 8, u64(first + i))
    device.put(address, block)
  }
}

fn time_flush_and_open(path: Path) {
  var kept = KeptDevice.create(grants.writable(path), 4 * count, 2 * count)
  write_at(edit kept, List.filled_by(count, i => i), 0)
  Console.print("flush 1 GiB: {elapsed(() => kept.flush()).ms()} ms")
  write_at(edit kept, [count], count)
  Console.print("flush one more block: {elapsed(() => kept.flush()).ms()} ms")
  let_go(kept)
  Console.print("open: {elapsed(() => let_go(KeptDevice.open(grants.writable(path)))).ms()} ms")
}

fn time_large_index(path: Path) {
  var kept = KeptDevice.create(grants.writable(path), 8 * count, 8 * count, 256 << 20)
  write_at(edit kept, List.filled_by(4 * count, i => i), 0)
  kept.flush()
  write_at(edit kept, [4 * count], 4 * count)
  Console.print("flush one block, with a 256 MiB index: {elapsed(() => kept.flush()).ms()} ms")
}

const titles = [
  "new blocks",
  "an old run",
  "an old run, scattered",
  "one long discard",
  "discards in order",
  "scattered discards",
]

// Returns a time for each title, and leaves the device empty.
fn time_calls(edit device: any Blocks, scattered: [Int], first: Int) -> List<Duration> {
  low = List.filled_by(count, i => i)
  high = List.filled_by(count, i => count + i)
  var times = List<Duration>()
  for places in [low, high, copy scattered] {
    times.push(elapsed(() => write_at(edit device, places, first)))
  }

  times.push(elapsed(() => device.erase(count, count)))
  for places in [low, copy scattered] {
    times.push(elapsed(() => for address in places { device.erase(address, 1) }))
  }

  times
}

// The two take turns, and each one's best round is shown.
fn compare_calls(path: Path) {
  var rng = random.new(1), scattered = List.filled_by(count, i => 2 * count + 64 * i)
  rng.shuffle(edit scattered)
  var device = Device(addresses, 2 * count), in_memory = List<List<Duration>>()
  var kept = KeptDevice.create(grants.writable(path), addresses, 2 * count)
  var in_folder = List<List<Duration>>()
  for round in 0..rounds {
    in_memory.push(time_calls(edit device, scattered, round * count))
    in_folder.push(time_calls(edit kept, scattered, round * count))
    kept.flush()
  }

  Console.print("{"ns for each block".pad_end(24)} in memory      kept")
  for i, title in titles {
    Console.print("{title.pad_end(24)}{best(in_memory, i)}{best(in_folder, i)}")
  }
}

fn best(rounds_times: [List<Duration>], i: Int) -> Text {
  least = rounds_times.map(times => times[i].micros()).min() else panic("there are rounds")
  (F64(least) * 1000.0 / F64(count)).to_fixed(1).pad_start(10)
}

fn main() {
  io.with_temp_folder(time_flush_and_open)
  io.with_temp_folder(time_large_index)
  io.with_temp_folder(compare_calls)
}
