// Draws the histories of several devices and of their backups, and puts their flushes together.

import dedup { KeptDevice, block_size, min_index_bytes }
import grants { fake_folder }
import io
import random
import system { FakeDisk }
import ../helpers { blocks, holds, run }
import ./fake_files { is_log, log_in }

with Fs, Disk, FileInfo, FileControl = FakeDisk.new()

const size = 60

// A folder's log after a flush, and what the device held.
data Flushed {
  name: Text,
  log: List<u8>,
  numbers: List<Int>,
  capacity: Int,
  beside: Text?,  // The log that was still there when this one was written, if it was a new file.
}

fn last_flush(numbers: [Int], capacity: Int, before: Flushed?) -> Flushed {
  name = log_in(Fs.files.keys())
  log = copy Fs.files[name]
  var beside: Text? = none
  if before is some(earlier) and not log.starts_with(earlier.log) { beside = earlier.name }
  Flushed { name, log, numbers: copy numbers, capacity, beside }
}

fn keep_only(flushes: [Flushed]) {
  for name in io.list_names(".").filter(each => is_log(each)) { io.remove("./{name}") }
  for flush in flushes { io.save("./{flush.name}", flush.log) }
}

// Two devices have the same sizes. Each history sometimes goes back to a backup, and on from there.
fn draw_flushes(edit rng: random.Rng) -> List<Flushed> {
  var flushes = List<Flushed>()
  for capacity in [size, size, size + 1] {
    Fs.files.clear()
    _ = KeptDevice.create(fake_folder(), size, capacity, min_index_bytes)
    flushes.push(last_flush([0].repeat(size), capacity, none))
    for step in 0..9 {
      back = if step >= 2 and rng.below(4) == 0 { 1 + rng.below(2) } else { 0 }
      before = copy flushes[flushes.size - 1 - back]
      keep_only([before])

      written = run(1 + flushes.size * size, [1, size, size][rng.below(3)])
      var kept = KeptDevice.open(fake_folder())
      kept.write(0, blocks(written))
      kept.flush()
      flushes.push(last_flush(written + before.numbers[written.size..], capacity, before))
    }
  }

  flushes
}

// Returns whether it opens, which has to be as that flush. No file may change either way.
fn opens_as(flush: Flushed) -> Bool {
  before = copy Fs.files
  kept = KeptDevice.open(fake_folder()) catch :damaged {
    expect Fs.files == before
    return false
  }

  expect holds(kept.device, 0, flush.numbers) and Fs.files == before
  true
}

test "flushes open together only if a crash could have left them, and then as the later one" {
  set_time_limit(120s)
  var rng = random.new(each(0..4))
  flushes = draw_flushes(edit rng)
  expect flushes.count(flush => flush.beside is not none) >= 3
  for i, later in flushes {
    for earlier in flushes[..i] {
      if earlier.name == later.name { continue }
      keep_only([earlier, later])
      expect opens_as(later) == (later.beside == earlier.name)
      if later.beside != earlier.name { continue }

      for third in flushes.filter(
        flush => flush.name != earlier.name and flush.name != later.name
      ) {
        keep_only([earlier, later, third])
        expect KeptDevice.open(fake_folder()) fails :damaged
      }
    }
  }
}

fn as_named_before(flush: Flushed) -> Flushed {
  Flushed { ..flush, name: flush.name.cut_text("-replaces").0 }
}

fn number_of(flush: Flushed) -> Int {
  flush.name.split('-').get(2)?.to_int() else panic("a log's name has its number")
}

test "an older version's flushes open together if the later is the next, new and of the same sizes" {
  set_time_limit(120s)
  var rng = random.new(each(0..4))
  flushes = draw_flushes(edit rng).map(flush => as_named_before(flush))
  for later in flushes {
    for earlier in flushes {
      if earlier.name == later.name or number_of(earlier) > number_of(later) { continue }
      keep_only([earlier, later])
      is_next = number_of(later) == number_of(earlier) + 1 and later.capacity == earlier.capacity
      expect opens_as(later) == (is_next and later.beside is not none)
      if later.beside is none or not is_next { continue }

      var kept = KeptDevice.open(fake_folder())
      kept.flush()
      expect Fs.files.size == 2
    }
  }
}

// Each process is killed or has a call fail, so what it didn't sync is left for a later power cut.
test "whatever a series of crashes leaves together opens, as the last flush or one begun since" {
  set_time_limit(120s)
  var rng = random.new(each(0..150)), allowed: List<List<Int>> = [[0].repeat(size)]
  _ = KeptDevice.create(fake_folder(), size, size, min_index_bytes)
  for round in 0..12 {
    var kept = KeptDevice.open(fake_folder())
    var found = allowed.filter(each => holds(kept.device, 0, each))
    expect not found.is_empty()

    var numbers = found.remove(0)
    for attempt in 0..1 + rng.below(2) {
      written = run(1 + (2 * round + attempt) * size, [1, size][rng.below(2)])
      kept.write(0, blocks(written))
      numbers[..written.size].copy_from(written)
      allowed.push(numbers)
      Disk.failing_changes = [rng.below(12)] + [0].repeat(20 * rng.below(2))
      kept.flush() catch :disk(_) { continue }
      allowed = [numbers]
    }

    Disk.failing_changes = []
    if rng.below(2) == 0 { Disk.restart(rng.below(1000)) }
  }
}
