// What reopening forgets and what flushes cost, at full size and on the real disk.

import dedup { IndexSize, KeptDevice, default_index_bytes, min_index_bytes }
import grants
import io
import random
import ../test/support/builds {
  Jobs, check_build, equal_files, one_job, run, write_build, write_in_order,
}
import ../test/support/checks { Wrong, check_use }
import ../test/support/folders { folder_bytes, reopen }

const mebibyte = 1 << 20
const build_blocks = 1 << 18

fn create(path: Path, index_bytes: IndexSize) -> KeptDevice {
  KeptDevice.create(grants.writable(path), 4 * build_blocks, 2 * build_blocks, index_bytes)
}

fn check_at_most(what: Str, amount: Int, most: Int) {
  if amount > most {
    fail Wrong { what: "{what} is {amount}, which is over {most}" }
  }
}

// What this process has passed to the system to write.
fn bytes_written() -> Int {
  line = io.read_text("/proc/self/io").lines().first_where(each => each.starts_with("wchar: "))
  line?.trim_prefix("wchar: ").to_int() else panic("Linux counts them")
}

fn check_old_run(path: Path) {
  var kept = create(path, min_index_bytes)
  write_in_order(edit kept, 100_000, 1, 200_000)
  write_in_order(edit kept, 0, 300_000, 20_000)
  kept.flush()
  kept = reopen(kept, path)
  write_in_order(edit kept, 400_000, 300_000, 20_000)
  if kept.usage().logical_used != 240_000 { fail Wrong { what: "the logical use" } }
  check_at_most("the physical use after an old run", kept.usage().physical_used, 220_200)
}

// The jobs are each index's most, by README.md.
fn check_jobs(path: Path, index_bytes: IndexSize, first_jobs: Jobs, jobs: Jobs) {
  var kept = create(path, index_bytes), rng = random.new(1)
  build = run(1, jobs.count * 4096)
  files = equal_files(jobs.count, 4096)
  write_build(edit kept, 0, build, files, first_jobs, edit rng)
  kept.flush()
  kept = reopen(kept, path)
  write_build(edit kept, build_blocks, build, files, jobs, edit rng)
  check_at_most("the physical use after {jobs}", kept.usage().physical_used, build.size * 101 / 100)
  kept.flush()
  check_at_most("the folder's size", folder_bytes(path), 1280 * mebibyte)

  kept = reopen(kept, path)
  check_build(kept.device, 0, build)
  check_build(kept.device, build_blocks, build)
}

fn check_small_flushes(path: Path) {
  var kept = create(path, min_index_bytes)
  write_in_order(edit kept, 0, 1, build_blocks)
  kept.flush()
  before = bytes_written()
  for n in build_blocks..build_blocks + 100 {
    write_in_order(edit kept, n, n + 1, 1)
    kept.flush()
  }

  check_at_most("what 100 flushes wrote", bytes_written() - before, 40 * mebibyte)
  check_build(reopen(kept, path).device, 0, run(1, build_blocks + 100))
}

fn check_refills(path: Path) {
  before = bytes_written()
  var kept = KeptDevice.create(grants.writable(path), 20_000, 20_000, min_index_bytes)
  for fill in 0..50 {
    write_in_order(edit kept, 0, 1 + fill * 20_000, 20_000)
    kept.flush()
    check_at_most("the refilled folder's size", folder_bytes(path), 256 * mebibyte)
  }

  changed = 50 * 20_000 * dedup.block_size + 51 * min_index_bytes
  check_at_most("what the refills wrote", bytes_written() - before, 3 * changed)
  check_build(reopen(kept, path).device, 0, run(1 + 49 * 20_000, 20_000))
}

fn check_clone(path: Path) {
  var kept = create(path, default_index_bytes)
  write_in_order(edit kept, 0, 1, build_blocks)
  kept.flush()
  kept.clone(0, build_blocks, build_blocks)
  kept = reopen(kept, path)
  check_build(kept.device, build_blocks, [0].repeat(build_blocks))

  kept.clone(0, build_blocks, build_blocks)
  before = bytes_written()
  kept.flush()
  check_at_most("what the clone's flush wrote", bytes_written() - before, 16 * mebibyte)
  kept = reopen(kept, path)
  check_build(kept.device, 0, run(1, build_blocks))
  check_build(kept.device, build_blocks, run(1, build_blocks))
  check_use(kept.device, 2 * build_blocks, build_blocks)
}

fn main() {
  io.with_temp_folder(check_old_run)
  for (index_bytes, first_jobs, jobs) in [
    (default_index_bytes, one_job, Jobs { count: 64, call: 16 }),
    (default_index_bytes, Jobs { count: 64, call: none }, Jobs { count: 64, call: 1 }),
    (1 << 20, one_job, Jobs { count: 28, call: 32 }),
    (min_index_bytes, one_job, Jobs { count: 4, call: 1 }),
  ] {
    io.with_temp_folder(path => check_jobs(path, index_bytes, first_jobs, jobs))
  }

  io.with_temp_folder(check_small_flushes)
  io.with_temp_folder(check_refills)
  io.with_temp_folder(check_clone)
}
