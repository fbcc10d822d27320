// When up to 64 jobs write a build of long files again, at most 1% of it takes new space. The
// files, the jobs, their calls and their turns are all drawn.

import dedup { Device, default_index_bytes }
import random
import ../test/support/builds { File, Jobs, equal_files, max_call, one_job, write_build }
import ../test/support/checks { Wrong }

const max_jobs = 64
const min_file_blocks = 4096

// Other blocks are written over each other at this many addresses, so they take little memory.
const scratch_blocks = 1024

type Server { device: Device, rng: random.Rng, numbers: List<Int>, files: List<File>, end: Int }

fn Server.new(seed: Int) -> Server {
  var rng = random.new(seed), files = List<File>(), blocks = 0
  for _ in 0..max_jobs + rng.below(16) {
    size = min_file_blocks + rng.below(512)
    files.push(File { first: blocks, size })
    blocks += size
  }

  index_bytes = default_index_bytes + rng.below(2) * rng.below(1 << 20)
  Server {
    device: Device(1 << 24, 1 << 20, index_bytes),
    rng,
    numbers: List.filled_by(blocks, i => (seed << 32) + i),
    files,
    end: scratch_blocks,
  }
}

// Half of the draws have the most jobs, and half have calls of many sizes.
fn Server.draw_jobs(edit self) -> Jobs {
  Jobs {
    count: max_jobs - @rng.below(2) * @rng.below(max_jobs),
    call: if @rng.below(2) == 0 { none } else { 1 + @rng.below(max_call) },
    turns: if @rng.below(2) == 0 { :in_order } else { :drawn },
  }
}

// Writes the files at new addresses, in a new order, and then enough else that they aren't recent.
// Returns how many copies the files took.
fn Server.build(edit self, jobs: Jobs) -> Int {
  before = @device.usage().physical_used
  @rng.shuffle(edit @files)
  write_build(edit @device, @end, @numbers, @files, jobs, edit @rng)
  @end += @numbers.size
  copies = @device.usage().physical_used - before

  for _ in 0..256 {
    others = List.filled_by(scratch_blocks, _ => 1 + @rng.below(1 << 62))
    write_build(edit @device, 0, others, equal_files(1, scratch_blocks), one_job, edit @rng)
  }

  @device.discard(0, scratch_blocks)
  copies
}

fn Server.build_again(edit self) {
  jobs = @draw_jobs()
  copies = @build(jobs)
  Console.print("{jobs}: {copies} of {@numbers.size} stored again")
  if 100 * copies > @numbers.size { fail Wrong { what: "over 1% was stored again" } }
}

fn main() {
  for seed in 1..=12 {
    var server = Server(seed)
    if seed % 2 == 0 {
      builds.add_common_blocks(edit server.numbers, edit server.rng)
    }

    _ = server.build(one_job)
    server.build_again()
  }

  // Each of these builds follows one that many jobs wrote.
  for seed in 13..=18 {
    var server = Server(seed)
    _ = server.build(server.draw_jobs())
    for _ in 0..3 { server.build_again() }
  }
}
