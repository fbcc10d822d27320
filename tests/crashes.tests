// Kills, power cuts and failures of the disk, at each step of a create or a flush.

import dedup { KeptDevice, min_index_bytes }
import grants { fake_folder }
import system { FakeDisk }
import ../helpers { blocks, holds, let_go, reopen, run, used }
import ./fake_files { is_log }

with Fs, Disk, FileInfo, FileControl = FakeDisk.new()

// A flush or a create makes fewer changes than this, and fewer calls than that.
const max_changes = 18
const max_calls = 64

fn try_flush(edit kept: KeptDevice) -> Bool {
  kept.flush() catch :disk(_) { return false }
  true
}

fn after_power_cut(take kept: KeptDevice, seed: Int) -> KeptDevice {
  Disk.garbles_torn_writes = true
  Disk.restart(seed)
  reopen(kept)
}

// The device's storage is full, and all of it is replaced after a flush. The next flush adds to the
// log, unless it has been filled more than once before.
fn replaced(count: Int, index_bytes: dedup.IndexSize, fills: Int) -> KeptDevice {
  var kept = KeptDevice.create(fake_folder(), 2 * count, count, index_bytes)
  for fill in reverse 0..fills {
    kept.write(0, blocks(run(1 + 2 * fill * count, count)))
    kept.flush()
  }

  kept.discard(0, count / 2)
  kept.write(count / 2, blocks(run(count + 1, count)))
  kept
}

fn has_first(kept: KeptDevice) -> Bool {
  count = kept.size() / 2
  holds(kept.device, 0, run(1, count) + [0].repeat(count)) and used(kept.device) == (count, count)
}

fn has_second(kept: KeptDevice) -> Bool {
  count = kept.size() / 2
  gap = [0].repeat(count / 2)
  holds(kept.device, 0, gap + run(count + 1, count) + gap) and used(kept.device) == (count, count)
}

// The first has the default index. The others are quicker, and the last starts a new log.
fn each_replaced() -> KeptDevice {
  (count, index_bytes, fills) =
    each((1000, dedup.default_index_bytes, 1), (4, min_index_bytes, 1), (100, min_index_bytes, 2))

  replaced(count, index_bytes, fills)
}

fn folder_bytes() -> Int { Fs.files.values().sum(file => file.size) }

test "the flushes below add to a log or start a new one, and the steps that are tried cover them" {
  var kept = each_replaced()
  (bytes, changes) = (folder_bytes(), Disk.changes_tried)
  Disk.failing_calls = [max_calls - 1]
  kept.flush()
  expect Disk.changes_tried - changes < max_changes and not Disk.failing_calls.is_empty()
  expect (folder_bytes() < bytes) == (kept.size() == 200)
}

test "the steps that are tried cover a create too" {
  Disk.failing_calls = [max_calls - 1]
  let_go(KeptDevice.create(fake_folder(), 8, 4, min_index_bytes))
  expect Disk.changes_tried < max_changes and not Disk.failing_calls.is_empty()
}

test "a power cut at any step of a flush leaves it whole, or else the one before" {
  var kept = each_replaced()
  Disk.power_loss_after = each(0..max_changes)
  is_saved = try_flush(edit kept)
  kept = after_power_cut(kept, each(0..4))
  expect has_second(kept) or (has_first(kept) and not is_saved)

  // What the cut left behind doesn't get in the next flush's way.
  kept.write(kept.size() / 2 - 1, blocks([9999]))
  kept.flush()
  kept = after_power_cut(kept, 0)
  expect holds(kept.device, kept.size() / 2 - 1, [9999]) and Fs.files.size == 2
}

test "if the disk fails at any step of a flush, the device goes on and the next flush saves it" {
  var kept = each_replaced()
  (usage, work) = (kept.usage(), kept.work())
  Disk.failing_changes = [each(0..max_changes)]
  _ = try_flush(edit kept)
  Disk.failing_changes = []
  expect has_second(kept) and kept.usage() == usage and kept.work() == work
  kept.flush()
  expect has_second(after_power_cut(kept, each(0, 1)))
}

test "so it does if any call fails, and a power cut meanwhile leaves one flush or the other" {
  var kept = replaced(100, min_index_bytes, each(1, 2))
  Disk.failing_calls = [each(0..max_calls)]
  var is_saved = try_flush(edit kept)
  Disk.failing_calls = []
  if each(false, true) {
    kept.flush()
    is_saved = true
  }

  kept = after_power_cut(kept, 0)
  expect has_second(kept) or (has_first(kept) and not is_saved)
}

test "a flush that fills the disk says so, and gives the space back" {
  var kept = replaced(100, min_index_bytes, each(1, 2))
  before = copy Fs.files
  Disk.free_bytes = 100_000
  expect kept.flush() fails :disk(cause) and cause.reason is :full
  expect Fs.files == before
  Disk.free_bytes = 1_000_000
  kept.flush()
  expect has_second(after_power_cut(kept, 0))
}

test "a kill at any step of a flush, even one whose sync failed, doesn't harm the next process" {
  var kept = replaced(100, min_index_bytes, each(1, 2))
  Disk.failing_syncs = each(0, 1)
  Disk.snapshot_at = each(0..max_changes)
  _ = try_flush(edit kept)
  let_go(kept)

  var killed = Disk.at_snapshot()
  killed.failing_syncs = 0
  with Fs, Disk, FileInfo, FileControl = edit killed {
    var next = KeptDevice.open(fake_folder())
    expect has_first(next) or has_second(next)
    next.discard(0, 200)
    next.write(7, blocks([9999]))
    Disk.power_loss_after = each(-1, 1, 2, 3)
    has_two_logs = Fs.files.keys().count(name => is_log(name)) == 2
    is_saved = try_flush(edit next)

    // The old log's removal mustn't reach the disk before the new one's name does.
    next = after_power_cut(next, each(0..if has_two_logs { 16 } else { 2 }))
    is_third = holds(next.device, 7, [9999]) and used(next.device) == (1, 1)
    expect is_third or (not is_saved and (has_first(next) or has_second(next)))
  }
}

test "what a crash or a failure leaves in the log doesn't make a flush write the whole device" {
  var kept = KeptDevice.create(fake_folder(), 400, 400, min_index_bytes)
  kept.write(0, blocks(run(1, 400)))
  kept.flush()
  (step, is_cut) = (each(0..4), each(false, true))
  for round in 0..5 {
    kept.write(round, blocks([9999]))
    if is_cut { Disk.power_loss_after = step } else { Disk.failing_changes = [step] }
    _ = try_flush(edit kept)
    Disk.failing_changes = []
    if is_cut { kept = after_power_cut(kept, round) }

    calls = Disk.write_at.calls.size
    kept.write(round, blocks([1000 + round]))
    kept.flush()
    expect Disk.write_at.calls[calls..].sum(call => call.args.data.size) < min_index_bytes
  }

  expect holds(after_power_cut(kept, 0).device, 0, run(1000, 5) + run(6, 395))
}

test "an interrupted create leaves an empty device, or none and room for one" {
  if each(false, true) {
    Disk.power_loss_after = each(0..max_changes)
  } else {
    Disk.failing_calls = [each(0..max_calls)]
  }

  var is_made = true
  let_go(KeptDevice.create(fake_folder(), 8, 4, min_index_bytes)) catch :disk(_) { is_made = false }
  Disk.failing_calls = []
  Disk.restart(each(0..24))
  kept = KeptDevice.open(fake_folder()) catch :no_device {
    expect not is_made
    KeptDevice.create(fake_folder(), 8, 4, min_index_bytes)
  }

  expect kept.size() == 8 and used(kept.device) == (0, 0)
}

test "a disk that fails as a device is opened isn't taken for damage, or for no device" {
  let_go(replaced(4, min_index_bytes, 1))
  Disk.failing_calls = [each(0..max_calls)]
  kept = KeptDevice.open(fake_folder()) catch :disk(_) { KeptDevice.open(fake_folder()) }
  expect has_first(kept)
}
