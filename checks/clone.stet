// Clones a template that the index has forgotten, empty stretches, and a whole GiB.

import dedup { Device, min_index_bytes }
import ../test/support/builds { check_build, run, write_in_order }
import ../test/support/checks { Wrong, check_use }
import ../test/support/timing { elapsed }

const template_blocks = 1 << 18
const rounds = 5

fn check_forgotten_template() {
  var device = Device(1 << 20, 1 << 19, min_index_bytes)
  write_in_order(edit device, 0, 1, 20_000)
  write_in_order(edit device, 100_000, 20_001, 400_000)
  device.clone(0, 600_000, 20_000)
  check_use(device, 440_000, 420_000)
  check_build(device, 600_000, run(1, 20_000))
}

fn check_empty_stretches() {
  half = 1 << 29
  var device = Device(2 * half, 2000)
  write_in_order(edit device, 0, 1, 1000)
  write_in_order(edit device, 2 * half - 1, 1001, 1)
  time = elapsed(() => device.clone(0, half, half))
  Console.print("clone 2 TiB that's almost empty: {time}")
  if time >= 100ms {
    fail Wrong { what: "a clone of empty stretches took {time}" }
  }

  check_use(device, 2000, 1000)
  check_build(device, half, run(1, 1000))
  check_build(device, 2 * half - 1, [0])
}

fn check_large_template() {
  var device = Device(2 * template_blocks, 2 * template_blocks)
  write_in_order(edit device, 0, 1, template_blocks)
  for _ in 0..rounds {
    device.clone(0, template_blocks, template_blocks)
    check_use(device, 2 * template_blocks, template_blocks)
    check_build(device, template_blocks, run(1, template_blocks))
    device.discard(template_blocks, template_blocks)

    // The next clone follows a write of the same blocks.
    write_in_order(edit device, template_blocks, 1, template_blocks)
    device.discard(template_blocks, template_blocks)
  }
}

fn main() {
  check_forgotten_template()
  check_empty_stretches()
  check_large_template()
}
