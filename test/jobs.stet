// Writes 1 GiB in order, and has many jobs write it again at once.

import dedup { Device, default_index_bytes }
import random
import ./support/builds { Jobs, check_build, equal_files, one_job, run, write_build }
import ./support/checks { Wrong, check_use }

const build_blocks = 1 << 18

fn check_rewrite(index_bytes: dedup.IndexSize, file_blocks: Int, jobs: Jobs, most_copies: Int) {
  var device = Device(4 * build_blocks, 2 * build_blocks, index_bytes), rng = random.new(1)
  numbers = run(1, build_blocks)
  files = equal_files(build_blocks / file_blocks, file_blocks)
  write_build(edit device, 0, numbers, files, one_job, edit rng)
  write_build(edit device, build_blocks, numbers, files, jobs, edit rng)
  check_build(device, 0, numbers)

  usage = device.usage()
  Console.print("files of {file_blocks} blocks, {jobs}: {usage.physical_used} copies")
  if usage.logical_used != 2 * build_blocks { fail Wrong { what: "the logical use" } }
  if usage.physical_used > most_copies { fail Wrong { what: "over {most_copies} copies" } }
  if usage.index_bytes > index_bytes { fail Wrong { what: "the index's size" } }

  device.discard(0, build_blocks)
  check_build(device, build_blocks, numbers)
  check_use(device, build_blocks, build_blocks)
}

fn main() {
  for call in [1, 16, 32] {
    check_rewrite(default_index_bytes, 4096, Jobs { count: 64, call }, 264_765)
  }

  check_rewrite(default_index_bytes, 512, Jobs { count: 64, call: 8 }, 264_765)
  check_rewrite(1 << 20, 16_384, Jobs { count: 16, call: 1 }, 262_406)
}
