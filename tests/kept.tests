// Creating, flushing and opening a kept device, on a disk that doesn't fail.

import dedup { Device, Error, KeptDevice, Overlap, Work, block_size, min_index_bytes }
import grants { fake_folder }
import system { FakeDisk }
import ../helpers { blocks, holds, let_go, reopen, run, used }

with Fs, Disk, FileInfo, FileControl = FakeDisk.new()

const a = 1
const b = 2
const c = 3

const no_work = Work { data_writes: 0, comparisons: 0, index_writes: 0, index_reads: 0 }

test "open gives what was flushed, and nothing that came after" {
  var kept = KeptDevice.create(fake_folder(), 1000, 100)
  kept.write(0, blocks([a, b, a, 0]))
  kept.flush()
  flushed = kept.usage()
  kept.write(1, blocks([c]))
  kept.discard(0, 1)

  kept = reopen(kept)
  expect holds(kept.device, 0, [a, b, a, 0]) and used(kept.device) == (3, 2)
  expect kept.size() == 1000 and kept.usage() == flushed and kept.work() == no_work
  kept.write(1, blocks([c]))
  kept.discard(0, 1)
  kept.flush()

  kept = reopen(kept)
  var buffer = blocks([9, 9, 9, 9])
  kept.read(0, edit buffer)
  expect buffer == blocks([0, c, a, 0]) and used(kept.device) == (2, 2)
}

test "a clone is saved by the next flush, and not before" {
  var kept = KeptDevice.create(fake_folder(), 1000, 100)
  kept.write(0, blocks([a, b, 0, a]))
  kept.write(12, blocks([c, c]))
  kept.flush()
  kept.clone(0, 10, 4)

  kept = reopen(kept)
  expect holds(kept.device, 10, [0, 0, c, c]) and used(kept.device) == (5, 3)
  kept.clone(0, 10, 4)
  kept.flush()

  kept = reopen(kept)
  expect holds(kept.device, 10, [a, b, 0, a]) and used(kept.device) == (6, 2)
  kept.write(1, blocks([c]))
  expect holds(kept.device, 0, [a, c, 0, a]) and holds(kept.device, 10, [a, b, 0, a])
}

test "a clone that failed partway is saved as far as it got, and bad calls are still refused" {
  var kept = KeptDevice.create(fake_folder(), 1000, 1)
  kept.write(0, blocks([a].repeat(128)))
  expect kept.clone(0, 200, 128) fails Error.no_space(127)
  kept.flush()

  kept = reopen(kept)
  expect holds(kept.device, 326, [a, 0]) and used(kept.device) == (255, 1)
  expect kept.clone(0, 999, 2) fails Error.out_of_range
  expect kept.clone(0, 1, 2) fails Overlap {}
  expect kept.write(0, blocks([a])[1..]) fails :partial_block
}

test "a full count and full storage are still full after reopening, and can be flushed" {
  var kept = KeptDevice.create(fake_folder(), 1000, 2)
  kept.write(0, blocks([a].repeat(255)))
  kept.write(300, blocks([b]))
  kept.flush()

  kept = reopen(kept)
  expect used(kept.device) == (256, 2)
  expect kept.write(255, blocks([a])) fails :no_space(0)
  kept.write(0, blocks([a]))
  kept.write(300, blocks([c]))
  kept.flush()

  kept = reopen(kept)
  expect holds(kept.device, 0, [a].repeat(255) + [0]) and holds(kept.device, 300, [c])
}

test "create is the first flush, for any sizes" {
  (logical, physical) = each((0, 0), (0, 5), (17, 0), (1 << 28, 1000))
  index_bytes = each(min_index_bytes, min_index_bytes + 1, 4 << 20)
  kept = reopen(KeptDevice.create(fake_folder(), logical, physical, index_bytes))
  expect kept.usage() == Device(logical, physical, index_bytes).usage()
}

test "no device, in use and already a device are told apart" {
  expect KeptDevice.open(fake_folder()) fails :no_device
  expect Fs.files.is_empty()

  kept = KeptDevice.create(fake_folder(), 1000, 100)
  expect KeptDevice.open(fake_folder()) fails :in_use
  expect KeptDevice.create(fake_folder(), 1, 1) fails :in_use
  let_go(kept)
  expect KeptDevice.create(fake_folder(), 1, 1) fails :already_a_device
  expect KeptDevice.open(fake_folder()).size() == 1000
}

test "shared blocks are saved once, and zeros take no data space" {
  var kept = KeptDevice.create(fake_folder(), 4000, 100, min_index_bytes)
  for copies in 0..10 {
    kept.write(copies * 100, blocks(run(1, 100)))
    kept.write(2000 + copies * 100, blocks([0].repeat(100)))
    kept.flush()
  }

  expect Fs.files.values().sum(file => file.size) < 200 * block_size
}
