// A file that has a sample takes no more space when it's written again, whatever came in between.
// Unlike the plain version, these tests know nothing of how the index searches, so they can't share
// its mistakes.

import dedup { Device, min_index_bytes }
import random
import ../helpers { blocks, holds, is_sample, run, used }

// Its blocks' numbers, and where it was last written.
data File { numbers: List<Int>, address: Int }

type Server { device: Device, rng: random.Rng, files: List<File> = [], end: Int = 0 }

// The files are several times what the recent table holds.
fn Server.new(seed: Int, max_file_blocks: Int) -> Server {
  var server = Server { device: Device(1 << 20, 20_000, min_index_bytes), rng: random.new(seed) }
  var next_number = 1
  while server.end < 12_000 {
    numbers = run(next_number, 1 + server.rng.below(max_file_blocks))
    next_number += numbers.size
    if numbers.any(is_sample) {
      address = server.append(numbers)
      server.files.push(File { numbers, address })
    }
  }

  server
}

// Writes blocks at new addresses, and returns the first.
fn Server.append(edit self, numbers: [Int]) -> Int {
  @device.write(@end, blocks(numbers))
  @end += numbers.size
  @end - numbers.size
}

fn Server.file_near(self, address: Int) -> Int {
  @files.find_min_by(file => (file.address - address).abs()) else panic("there are files")
}

// Writes a file's blocks at new addresses, which has to take no space, and discards the old ones.
fn Server.move(edit self, file: Int) {
  File { numbers, address: old_address } = copy @files[file]
  (logical, physical) = used(@device)
  address = @append(numbers)
  expect used(@device) == (logical + numbers.size, physical) and holds(@device, address, numbers)
  @device.discard(old_address, numbers.size)
  @files[file].address = address
}

test "files that are written again in any order" {
  var server = Server(each(1, 2), each(100, 400))
  for _ in 0..60 {
    // These were written close together, so some of their pages are cached and some aren't.
    address = server.files[server.rng.below(server.files.size)].address
    for _ in 0..5 {
      server.move(server.file_near(address - 500 + server.rng.below(1000)))
    }
  }
}

test "short files, at the age when the recent table has forgotten some of their blocks" {
  var server = Server(each(1, 2), 60)
  for _ in 0..1500 {
    server.move(server.file_near(server.end - 2500 - server.rng.below(3000)))
  }
}

test "files that several writers write at once, each at its own pace" {
  var server = Server(each(1, 2), 200)
  for _ in 0..150 {
    numbers = server.files[server.rng.below(server.files.size)].numbers
    (logical, physical) = used(server.device)
    var done = List.filled(2 + server.rng.below(3), 0)
    while done.any(count => count < numbers.size) {
      writer = server.rng.below(done.size)
      turn = numbers[done[writer]..].first_items(1 + server.rng.below(8))
      server.device.write(server.end + writer * numbers.size + done[writer], blocks(turn))
      done[writer] += turn.size
    }

    expect used(server.device) == (logical + done.sum(), physical)
    expect holds(server.device, server.end, numbers.repeat(done.size))
    server.device.discard(server.end, done.sum())
    server.end += done.sum()
  }
}

test "files whose pieces have been in temporary files, which were discarded or overwritten" {
  var server = Server(each(1, 2), 200)
  for _ in 0..400 {
    file = server.rng.below(server.files.size)

    // A sample only leads to where it was last written, so each file keeps one to itself.
    numbers = server.files[file].numbers
    samples = run(0, numbers.size).filter(at => is_sample(numbers[at]))
    kept = samples[samples.size / 2]
    side = if server.rng.below(2) == 0 { numbers[..kept] } else { numbers[kept + 1..] }
    piece = side[server.rng.below(side.size + 1)..].first_items(1 + server.rng.below(40))

    address = server.append(piece)
    if server.rng.below(2) == 0 {
      server.device.discard(address, piece.size)
    } else {
      server.device.write(address, blocks(run(1_000_000 + address, piece.size)))
    }

    server.move(if server.rng.below(2) == 0 { file } else { server.rng.below(server.files.size) })
  }
}
