// A build server writes the same artifact three times: once when it's new, again straight away, and
// again after so much else that only the index's samples remember it.

import dedup { Device, block_size }
import random

const mebibyte = 1 << 20
const blocks_per_mebibyte = mebibyte / block_size

fn report(device: Device, step: Str) {
  usage = device.usage()
  logical = "{usage.logical_used / blocks_per_mebibyte}".pad_start(3)
  physical = "{usage.physical_used / blocks_per_mebibyte}".pad_start(3)
  Console.print("{step.pad_end(36)} logical {logical} MiB, physical {physical} MiB")
}

fn main() {
  // A device of 1 GiB on 128 MiB of storage, with the smallest index.
  var device = Device(1024 * blocks_per_mebibyte, 128 * blocks_per_mebibyte, dedup.min_index_bytes)
  var rng = random.new(1)
  artifact = rng.bytes(8 * mebibyte)

  device.write(0, artifact)
  report(device, "an artifact")

  device.write(10_000, artifact)
  report(device, "the same under another name")

  device.write(20_000, List.filled(16 * mebibyte, u8(0)))
  report(device, "16 MiB of zeros")

  device.write(30_000, rng.bytes(64 * mebibyte))
  report(device, "64 MiB of other work")

  device.write(50_000, artifact)
  report(device, "the artifact again, long after")

  device.discard(0, 20_000)
  report(device, "its first two names discarded")

  var buffer = List.filled(artifact.size, u8(0))
  device.read(50_000, edit buffer)
  Console.print("the third still reads back: {buffer == artifact}")
}
