// Folders whose files were changed after a flush succeeded. test/damage.stet tries every byte.

import dedup { KeptDevice, min_index_bytes }
import grants { fake_folder }
import system { FakeDisk }
import ../helpers { blocks, holds, let_go, reopen, run, used }
import ./fake_files { log_in }

with Fs, Disk, FileInfo, FileControl = FakeDisk.new()

type Files = Map<Text, List<u8>>

// Returns the files as they were after the flush before the last.
fn make_folder(last_block: Int) -> Files {
  var kept = KeptDevice.create(fake_folder(), 1000, 100)
  kept.write(0, blocks([1, 2, 1, 0]))
  kept.flush()
  earlier = copy Fs.files
  kept.write(1, blocks([last_block]))
  kept.discard(0, 1)
  kept.flush()
  earlier
}

// Returns whether it was refused, and checks that no file was changed either way.
fn open_last_flush_or_refuse() -> Bool {
  before = copy Fs.files
  var is_refused = false
  {
    kept = KeptDevice.open(fake_folder())
    expect holds(kept.device, 0, [0, 3, 1, 0]) and used(kept.device) == (2, 2)
  } catch :damaged {
    is_refused = true
  }

  expect KeptDevice.create(fake_folder(), 1, 1, min_index_bytes) fails :already_a_device
  expect Fs.files == before
  is_refused
}

type Offset = Int where 0 <= it < 1 << 16
type Bits = u8 where it != 0

test "a changed byte is refused, or does no harm" (is_log: Bool, offset: Offset, bits: Bits) {
  _ = make_folder(3)
  name = if is_log { log_in(Fs.files.keys()) } else { "dedup-device" }
  at = offset % Fs.files[name].size
  Fs.files[name][at] ^= bits
  _ = open_last_flush_or_refuse()
}

test "a log that's cut short is refused, even where an earlier flush ended" {
  earlier = make_folder(3)
  name = log_in(Fs.files.keys())
  size = each(0, 1, earlier[log_in(earlier.keys())].size, Fs.files[name].size - 1)
  Fs.files[name].truncate(size)
  expect open_last_flush_or_refuse()
}

test "a folder is refused if either file is removed" {
  _ = make_folder(3)
  name = each(log_in(Fs.files.keys()), Text("dedup-device"))
  _ = Fs.files.swap_remove(name)
  expect open_last_flush_or_refuse()
}

test "a log is refused if its blocks change places, or another device's takes its place" {
  _ = make_folder(4)
  other = copy Fs.files[log_in(Fs.files.keys())]
  Fs.files.clear()
  _ = make_folder(3)
  name = log_in(Fs.files.keys())
  expect other.size == Fs.files[name].size
  if each(false, true) { Fs.files[name] = other } else { Fs.files[name].rotate_left(4096) }
  expect open_last_flush_or_refuse()
}

test "bytes after the last flush do no harm, but its log as it was earlier is refused beside it" {
  earlier = make_folder(3)
  Fs.files[log_in(Fs.files.keys())].extend(blocks([7]))
  expect not open_last_flush_or_refuse()
  for name, contents in earlier { Fs.files[name] = contents }
  expect open_last_flush_or_refuse()
}

test "removing a new log doesn't bring back the one that it replaced" {
  var kept = KeptDevice.create(fake_folder(), 100, 100, min_index_bytes)
  for fill in 0..each(1..6) {
    kept.write(0, blocks(run(1 + 100 * fill, 100)))
    kept.flush()
  }

  let_go(kept)
  Disk.restart(0)
  _ = Fs.files.swap_remove(log_in(Fs.files.keys()))
  expect KeptDevice.open(fake_folder()) fails :damaged
}

test "a flush doesn't notice a byte that's changed while the device is open, but the next open does" {
  var kept = KeptDevice.create(fake_folder(), 1000, 100)
  kept.write(0, blocks([1, 2]))
  kept.flush()
  kept = reopen(kept)
  name = log_in(Fs.files.keys())
  Fs.files[name][100] ^= 1

  kept.write(1, blocks([3]))
  kept.flush()
  expect holds(kept.device, 0, [1, 3])
  expect reopen(kept) fails :damaged
}
