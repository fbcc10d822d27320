// Times a build server's day: 16 builds of 2 GiB, on a device of 1 TiB with 4 GiB of storage.

import dedup { Device, block_size }
import random

const builds = 16
const builds_held = 4
const build_blocks = 1 << 19
const jobs = 8
const max_call = 32

// A file's bytes follow from its version, and version 0 is all zeros.
data File { blocks: Int, version: Int, offset: Int }

// A job is partway through a file.
data Job { file: File, done: Int }

type Server {
  device: Device,
  rng: random.Rng,
  noise: List<u8>,
  buffer: List<u8>,
  expected: List<u8>,
  writing: Duration = 0s,
  reading: Duration = 0s,
  discarding: Duration = 0s,
}

// That's about 2,000 files. Half have 8 blocks or fewer, and the largest have 4,096.
fn first_files(edit rng: random.Rng) -> List<File> {
  var files = List<File>(), offset = 0
  while offset < build_blocks {
    drawn = F64(4096).pow(rng.float().powi(2)).to_int_clamped(1, 4096)
    blocks = min(drawn, build_blocks - offset)
    files.push(File {
      blocks,
      version: if rng.below(20) == 0 { 0 } else { files.size + 1 },
      offset,
    })

    offset += blocks
  }

  files
}

// Makes a file's blocks from `first` on. Every word of a block differs from other blocks'.
simd fn make_blocks(edit blocks: [u8], noise: [u8], file: File, first: Int) {
  require noise.size == block_size

  if file.version == 0 { return blocks.fill(0) }
  for i in 0..blocks.size / block_size {
    edit block = blocks.chunk(i, block_size)
    mask = u64(file.version * 4096 + first + i) *% 0x9e37_79b9_7f4a_7c15
    for word in 0..block_size / 8 {
      block.store_le64(word * 8, noise.load_le64(word * 8) +% mask)
    }
  }
}

// The jobs take turns at one call each, and a job that has finished its file takes the next.
fn Server.write_build(edit self, base: Int, files: [File]) {
  var running = files[..jobs].map(file => Job { file, done: 0 }), started = jobs, turn = 0
  while not running.is_empty() {
    turn = (turn + 1) % running.size
    Job { file, done } = running[turn]
    count = min(1 + @rng.below(max_call), file.blocks - done)
    make_blocks(edit @buffer[..count * block_size], @noise, file, done)

    start = Clock.monotonic()
    @device.write(base + file.offset + done, @buffer[..count * block_size])
    @writing += Clock.monotonic() - start

    if done + count < file.blocks {
      running[turn].done += count
    } else if started < files.size {
      running[turn] = Job { file: files[started], done: 0 }
      started += 1
    } else {
      running.remove(turn)
    }
  }
}

fn Server.read_file(edit self, base: Int, file: File) {
  var done = 0
  while done < file.blocks {
    count = min(1 + @rng.below(max_call), file.blocks - done)
    bytes = count * block_size

    start = Clock.monotonic()
    @device.read(base + file.offset + done, edit @buffer[..bytes])
    @reading += Clock.monotonic() - start

    make_blocks(edit @expected[..bytes], @noise, file, done)
    if @buffer[..bytes] != @expected[..bytes] { panic("a file didn't read back") }
    done += count
  }
}

fn Server.discard_build(edit self, base: Int) {
  start = Clock.monotonic()
  @device.discard(base, build_blocks)
  @discarding += Clock.monotonic() - start
}

fn main() {
  var rng = random.new(1), files = first_files(edit rng), versions = files.size
  noise = rng.bytes(block_size)
  buffer = List.filled(max_call * block_size, u8(0))

  start = Clock.monotonic()
  device = Device(1 << 28, 1 << 20)
  starting = Clock.monotonic() - start

  var server = Server { device, rng, noise, buffer, expected: buffer }
  spacing = server.device.size() / builds
  for build in 0..builds {
    if build >= builds_held { server.discard_build((build - builds_held) * spacing) }
    for edit file in files {
      if build > 0 and server.rng.below(20) == 0 and file.version != 0 {
        versions += 1
        file.version = versions
      }
    }

    server.write_build(build * spacing, files)
    for i in build % 4..files.size by 4 { server.read_file(build * spacing, files[i]) }
  }

  // The times go to the log, so that two builds' output can be compared.
  Console.print("{files.size} files, {server.device.usage()}, {server.device.work()}")
  total = starting + server.writing + server.reading + server.discarding
  Log.line(
    "start {starting.ms()} ms, write {server.writing.ms()} ms, read {server.reading.ms()} ms"
  )
  Log.line("discard {server.discarding.ms()} ms, all the device's calls {total.ms()} ms")
}
