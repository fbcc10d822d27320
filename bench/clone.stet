// Times a clone of 1 GiB beside reading and writing it, and a clone that's almost all empty.

import dedup { Device, block_size }
import ../test/support/builds { max_call, write_in_order }
import ../test/support/timing { elapsed }

const template_blocks = 1 << 18
const rounds = 5

fn time_empty_stretches() {
  half = 1 << 29
  var device = Device(2 * half, 2000)
  write_in_order(edit device, 0, 1, 1000)
  write_in_order(edit device, 2 * half - 1, 1001, 1)
  time = elapsed(() => device.clone(0, half, half))
  Console.print("clone 2 TiB that's almost empty: {time}")
}

fn read_and_write(edit device: Device, destination: Int) {
  var buffer = List.filled(max_call * block_size, u8(0))
  for at in 0..template_blocks by max_call {
    device.read(at, edit buffer)
    device.write(destination + at, buffer)
  }
}

fn time_template() {
  var device = Device(2 * template_blocks, 2 * template_blocks)
  write_in_order(edit device, 0, 1, template_blocks)
  for _ in 0..rounds {
    cloning = elapsed(() => device.clone(0, template_blocks, template_blocks))
    device.discard(template_blocks, template_blocks)

    copying = elapsed(() => read_and_write(edit device, template_blocks))
    device.discard(template_blocks, template_blocks)
    Console.print("clone 1 GiB: {cloning.ms()} ms, or read and write it: {copying.ms()} ms")
  }
}

fn main() {
  time_empty_stretches()
  time_template()
}
