// Templates that are cloned hundreds of times, on devices with enough other work that the index
// forgets them.

import dedup { Device, KeptDevice, min_index_bytes }
import grants
import io
import random
import ./support/builds { Blocks, Jobs, check_build, equal_files, run, write_build }
import ./support/checks { Wrong, check_use }
import ./support/folders { reopen }

fn write_each(edit device: any Blocks, address: Int, blocks: [Int]) {
  var rng = random.new(1)
  jobs = Jobs { count: 1, call: 1 }
  write_build(edit device, address, blocks, equal_files(1, blocks.size), jobs, edit rng)
}

fn check_copies_with_room(physical_blocks: dedup.Capacity) {
  var device = Device(2_097_152, physical_blocks)
  write_each(edit device, 0, run(1, 64))
  for job in 1..200 { device.clone(0, 100 * job, 64) }
  write_each(edit device, 1_000_000, run(1_000_000, 400_000))
  write_each(edit device, 500_000, [22].repeat(60))

  writes = device.work().data_writes
  device.clone(0, 900_000, 64)
  check_use(device, 412_924, 400_065)
  check_build(device, 900_000, run(1, 64))

  // That clone has left room for all of these.
  for job in 1..55 { device.clone(0, 900_000 + 100 * job, 64) }
  if device.work().data_writes != writes { fail Wrong { what: "a clone stored a block" } }
}

fn check_work_between_clones() {
  var device = Device(2_097_152, 524_288)
  write_each(edit device, 0, run(1, 8))
  for job in 1..=260 {
    device.clone(0, 8 * job, 8)
    if job < 254 { continue }
    write_each(edit device, 1_000_000, run(1_000_000 * job, 400_000))
    device.discard(1_000_000, 400_000)
  }

  check_use(device, 2088, 16)
}

fn check_full_storage() {
  var device = Device(2_097_152, 400_016)
  write_each(edit device, 0, run(1, 8))
  for job in 1..=255 { device.clone(0, 8 * job, 8) }
  write_each(edit device, 1_000_000, run(1_000_000, 400_000))
  device.clone(0, 2048, 8)
  check_use(device, 402_056, 400_016)
}

fn check_reopenings(path: Path) {
  var kept = KeptDevice.create(grants.writable(path), 1_048_576, 524_288, min_index_bytes)
  write_each(edit kept, 0, run(1, 1000))
  for job in 1..=260 {
    kept.clone(0, 1000 * job, 1000)
    if job < 254 { continue }
    write_each(edit kept, 500_000, run(1_000_000 * job, 400_000))
    kept.discard(500_000, 400_000)
    kept.flush()
    kept = reopen(kept, path)
  }

  check_build(kept.device, 0, run(1, 1000).repeat(261))
  check_use(kept.device, 261_000, 2000)
}

fn main() {
  check_copies_with_room(400_065)
  check_copies_with_room(400_075)
  check_work_between_clones()
  check_full_storage()
  io.with_temp_folder(check_reopenings)
}
