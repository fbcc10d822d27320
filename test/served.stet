// Holds README.md to what it says of how many jobs each index serves, and of mixed file sizes.

import dedup { Device, IndexSize, default_index_bytes, min_index_bytes }
import random
import ./support/builds { File, Jobs, equal_files, one_job, run, write_build }
import ./support/checks { Wrong }

// Writes a build, and fails if over that many thousandths of it take new space.
fn check_shared(
  edit device: Device,
  base: Int,
  numbers: [Int],
  files: [File],
  jobs: Jobs,
  most_per_1000: Int,
) {
  var rng = random.new(base)
  before = device.usage().physical_used
  write_build(edit device, base, numbers, files, jobs, edit rng)
  copies = device.usage().physical_used - before
  Console.print("{files.size} files, {jobs}: {copies} of {numbers.size} stored again")
  if 1000 * copies > most_per_1000 * numbers.size { fail Wrong { what: "too much was stored" } }
}

// The files have common blocks in them, so that each job needs its pages.
fn check_served(index_bytes: IndexSize, jobs: Jobs) {
  size = jobs.count * 4096
  files = equal_files(jobs.count, 4096)
  var device = Device(3 * size, 3 * size, index_bytes), rng = random.new(1)
  var numbers = run(100, size)
  builds.add_common_blocks(edit numbers, edit rng)
  write_build(edit device, 0, numbers, files, one_job, edit rng)

  // These push the build out of the recent table.
  write_build(edit device, size, run(100 + size, size), files, one_job, edit rng)
  check_shared(edit device, 2 * size, numbers, files, jobs, 10)
}

// The build is 2 GiB, and its files' sizes are drawn as in bench/day.stet.
fn check_mixed_sizes() {
  size = 1 << 19
  var rng = random.new(1), files = List<File>(), first = 0
  while first < size {
    drawn = F64(4096).pow(rng.float().powi(2)).to_int_clamped(1, 4096)
    files.push(File { first, size: min(drawn, size - first) })
    first += drawn
  }

  var device = Device(3 * size, 2 * size)
  numbers = run(1, size)
  jobs = Jobs { count: 64, call: none }
  write_build(edit device, 0, numbers, files, one_job, edit rng)
  check_shared(edit device, size, numbers, files, jobs, 5)
  rng.shuffle(edit files)
  check_shared(edit device, 2 * size, numbers, files, jobs, 20)
}

fn main() {
  for call in [1, 32] {
    check_served(min_index_bytes, Jobs { count: 4, call })
    check_served(1 << 20, Jobs { count: 28, call })
    check_served(default_index_bytes, Jobs { count: 64, call })
  }

  check_mixed_sizes()
}
