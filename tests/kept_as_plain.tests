// Makes the same calls on a kept device and on the plain version, with flushes and
// reopenings among them. Their work has to agree too, so the index can't have forgotten anything.

import dedup { Capacity, KeptDevice, block_size, min_index_bytes }
import grants { fake_folder }
import random
import system { FakeDisk }
import ../helpers { blocks, reopen, run }
import ./pair { Address, Call, Pair }
import ./plain { PlainDevice }

with Fs, Disk, FileInfo, FileControl = FakeDisk.new()

type Kept {
  pair: Pair<KeptDevice>,
  flushed: PlainDevice,  // The plain version as it was at the last flush.
  flushes: Int = 1,      // The first is create's.
}

fn Kept.new(size: Size, capacity: Capacity) -> Kept {
  plain = PlainDevice(size, capacity, min_index_bytes)
  device = KeptDevice.create(fake_folder(), size, capacity, min_index_bytes)
  Kept { pair: Pair { device, plain }, flushed: plain }
}

// The limits are README.md's, on what flushes write and on the folder's size.
fn Kept.flush(edit self) {
  @pair.device.flush()
  @flushed = @pair.plain
  @flushes += 1
  allowed_bytes = 3 * (@pair.changed * block_size + @flushes * min_index_bytes)
  expect Disk.write_at.calls.sum(call => call.args.data.size) <= allowed_bytes

  usage = @pair.device.usage()
  whole = 4125 * usage.physical_used
    + 17 * usage.logical_used
    + usage.index_bytes * 5 / 4
    + 4352 * min(usage.index_blocks, @pair.plain.open_page())
  expect Fs.files.values().sum(file => file.size) <= 2 * whole
}

fn Kept.reopened(take self) -> Kept {
  Disk.restart(1)
  @pair.plain = @flushed.reopened()
  @pair.device = reopen(take @pair.device)
  self
}

type Ending = flush | reopen

// Some calls, which may be none, and then a flush or a reopening.
type Round = (List<Call>, Ending)

test "any steps on a small device" (capacity: Address, rounds: List<Round>) {
  var kept = Kept(48, capacity)
  for (calls, ending) in rounds + [([], Ending.flush), ([], :reopen)] {
    for call in calls { kept.pair.make(call, kinds: 40) }
    match ending {
      :flush => kept.flush()
      :reopen => kept = kept.reopened()
    }

    kept.pair.compare(0, 48)
  }
}

test "runs that are written again in many calls, with reopenings partway through them" {
  set_time_limit(120s)
  size = 14_000
  var kept = Kept(size, each(3000, 12_000)), rng = random.new(7), next_number = 10, reads = 0
  for _ in 0..120 {
    count = 1 + rng.below(600)
    address = rng.below(size - count)
    data = match rng.below(8) {
      0 => blocks(List.filled_by(count, _ => rng.below(3)))
      1..=3 => blocks(run(next_number, count))
      else => kept.pair.plain.read(rng.below(size - count), count)
    }

    next_number += count
    first_part = rng.below(min(count, 40))
    kept.pair.write(address, data[..first_part * block_size])
    if rng.below(4) == 0 {
      kept.flush()
      reads += kept.pair.device.work().index_reads
      kept = kept.reopened()
    }

    kept.pair.write(address + first_part, data[first_part * block_size..])
    if rng.below(8) == 0 { kept.pair.discard(rng.below(size - count), count) }
    kept.pair.compare(address, count)
  }

  kept.pair.compare(0, size)
  expect reads > 0
}

test "a template with more clones than its counts hold, with reopenings among them" {
  var kept = Kept(3000, each(6, 20)), rng = random.new(1)
  kept.pair.write(0, blocks([1, 2, 0, 3, 1, 4]))
  for round in 0..600 {
    address = 10 * (1 + if round < 280 { round } else { rng.below(280) })
    if rng.below(2) == 0 { kept.pair.discard(address, 6) }
    kept.pair.clone(0, address, 6)
    if rng.below(30) == 0 { kept.flush() }
    if rng.below(200) == 0 { kept = kept.reopened() }
    kept.pair.compare(address, 6)
  }

  kept.flush()
  expect kept.pair.device.usage().physical_used > 4
  kept.reopened().pair.compare(0, 3000)
}

// Each of these blocks takes a copy, a group of the map and a successor of its own.
test "scattered blocks that are replaced again and again stay within what flushes may cost" {
  var kept = Kept(6400, 400)
  for round in 0..8 {
    for n in 0..400 { kept.pair.write(16 * n, blocks([1 + 400 * round + n])) }
    kept.flush()
  }

  for _ in 0..200 { kept.flush() }
  kept.pair.discard(0, 6400)
  kept.flush()
  kept.reopened().pair.compare(0, 6400)
}
