// Folders that are copied, with hard links or without.

import dedup { KeptDevice }
import grants
import io
import system { FakeDisk }
import ../helpers { blocks, holds, used }
import ./fake_files { link_folder, log_in, remove_files }

with Fs, Disk, FileInfo, FileControl = FakeDisk.new()

fn open(folder: Str) -> KeptDevice { KeptDevice.open(grants.writable("./{folder}")) }

fn make_original() {
  var kept = KeptDevice.create(grants.writable("./a"), 1000, 100)
  kept.write(0, blocks([1, 2]))
  kept.flush()
}

fn write_and_flush(folder: Str, address: Int, numbers: [Int]) {
  var kept = open(folder)
  kept.write(address, blocks(numbers))
  kept.flush()
}

// This is `cp from/* to/`.
fn copy_files(from: Str, to: Str) {
  io.make_folders("./{to}")
  for name in io.list_names("./{from}") { io.save("./{to}/{name}", io.read("./{from}/{name}")) }
}

fn expect_refusal(folder: Str) {
  before = copy Fs.files
  expect open(folder) fails :damaged
  expect Fs.files == before
}

test "a folder and its hard-linked copy each keep their own last flush" {
  make_original()
  link_folder("a", "s")
  (is_copy_first, is_written) = (each(false, true), each(true, false))
  if not is_copy_first { write_and_flush("a", 1, [3]) }
  write_and_flush("s", 2, [4].repeat(Int(is_written)))
  if is_copy_first { write_and_flush("a", 1, [3]) }
  expect holds(open("a").device, 0, [1, 3, 0])
  expect holds(open("s").device, 0, [1, 2, if is_written { 4 } else { 0 }])
}

test "a plain copy of a linked folder needs neither of the folders that shared its log" {
  make_original()
  link_folder("a", "s")
  write_and_flush("a", 1, [3])
  write_and_flush("s", 2, [4])
  copy_files("s", "t")
  for folder in ["a", "s"] { remove_files(folder) }
  expect holds(open("t").device, 0, [1, 2, 4])

  write_and_flush("t", 0, [5])
  kept = open("t")
  expect holds(kept.device, 0, [5, 2, 4]) and used(kept.device) == (3, 3)
}

test "a folder that's restored from its linked copy goes on from there, and the copy stays" {
  make_original()
  link_folder("a", "s")
  write_and_flush("a", 1, [3])
  remove_files("a")
  copy_files("s", "a")
  expect holds(open("a").device, 0, [1, 2, 0])

  write_and_flush("a", 2, [4])
  expect holds(open("a").device, 0, [1, 2, 4]) and holds(open("s").device, 0, [1, 2, 0])
}

test "a linked copy of a create that was interrupted still has no device, once it's made again" {
  Fs.files["a/dedup-device"] = []
  link_folder("a", "s")
  make_original()
  expect open("s") fails :no_device
}

test "a backup that's copied over a later flush is refused, and opens in an empty folder" {
  make_original()
  copy_files("a", "backup")
  for _ in 0..each(3, 2, 1) { write_and_flush("a", 0, [3]) }
  copy_files("backup", "a")
  expect_refusal("a")
  copy_files("backup", "restored")
  expect holds(open("restored").device, 0, [1, 2])
}

test "another device's files that are copied into a folder are refused" {
  make_original()
  _ = KeptDevice.create(grants.writable("./b"), 500, 50)
  for _ in 0..2 { write_and_flush("b", 0, [3, 4]) }
  copy_files("b", "a")
  expect_refusal("a")
}

test "a backup that's copied over an open device fails its flushes, until it's taken out again" {
  make_original()
  copy_files("a", "backup")
  var kept = open("a")
  kept.write(0, blocks([3]))
  kept.flush()
  log = log_in(io.list_names("./backup"))
  io.save("./a/{log}", io.read("./backup/{log}"))

  before = copy Fs.files
  expect kept.flush() fails :damaged
  expect Fs.files == before
  io.remove("./a/{log}")
  kept.flush()
}
