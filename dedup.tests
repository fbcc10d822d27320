import ./helpers { blocks, colliding, holds, used }

test "blocks read back as they were written, and as zeros until then" {
  var device = Device(5, 4)
  device.write(1, blocks([1, 2, 3]))
  device.write(2, blocks([4]))
  expect holds(device, 0, [0, 1, 4, 3, 0])
  expect used(device) == (3, 3)
  expect device.usage().logical_blocks == 5 and device.usage().physical_blocks == 4
}

test "zeros need no storage at all" {
  var device = Device(3, 0)
  device.write(0, blocks([0, 0, 0]))
  expect holds(device, 0, [0, 0, 0]) and used(device) == (0, 0)
  expect device.write(0, blocks([1])) fails :no_space(0)
}

test "writing zeros and discarding both give space back" {
  var device = Device(4, 4)
  device.write(0, blocks([1, 2, 3, 4]))
  device.write(0, blocks([0]))
  device.discard(1, 2)
  expect holds(device, 0, [0, 0, 0, 4]) and used(device) == (1, 1)
}

test "a write that fills the storage says how far it got" {
  var device = Device(5, 2)
  device.write(4, blocks([9]))
  expect device.write(1, blocks([1, 0, 2, 3])) fails :no_space(2)
  expect holds(device, 0, [0, 1, 0, 0, 9])

  // A block that isn't shared can still be overwritten.
  device.write(4, blocks([5]))
  expect holds(device, 4, [5])
}

test "blocks that aren't all on the device are refused" {
  var device = Device(4, 4), buffer = blocks([1, 2])
  address = each(-1, 3, 4, 5, Int.min_value(), Int.max_value())
  expect device.write(address, buffer) fails :out_of_range
  expect device.read(address, edit buffer) fails :out_of_range
  expect device.discard(address, 2) fails :out_of_range
  expect device.discard(1, each(-1, 4, Int.max_value())) fails :out_of_range
  expect used(device) == (0, 0) and buffer == blocks([1, 2])
}

test "part of a block is refused" {
  var device = Device(4, 4), buffer = List.filled(each(1, block_size - 1, block_size + 1), u8(1))
  expect device.write(0, buffer) fails :partial_block
  expect device.read(0, edit buffer) fails :partial_block
  expect used(device) == (0, 0)
}

test "part of a block is the reason that's given, even if it's off the device too" {
  var device = Device(4, 4), buffer = List.filled(block_size + 1, u8(1))
  address = each(-1, 3, 4)
  expect device.write(address, buffer) fails :partial_block
  expect device.read(address, edit buffer) fails :partial_block
  expect buffer.all(byte => byte == 1)
}

test "a request for no blocks is fine, even at the end" {
  size = each(0, 2)
  var device = Device(size, 0)
  device.write(size, [])
  device.discard(size, 0)
  expect holds(device, size, [])
}

test "failures explain themselves" {
  expect "{Error.out_of_range}" == "the blocks aren't all on the device"
  expect "{Error.partial_block}" == "the size isn't a multiple of 4096 bytes"
  expect "{Error.no_space(1)}" == "the storage is full, after writing 1 block"
}

test "identical blocks share one copy, until the last of them goes" {
  var device = Device(5, 5)
  device.write(0, blocks([1, 2, 1, 1, 2]))
  expect used(device) == (5, 2)
  device.write(0, blocks([3]))
  device.discard(1, 2)
  expect holds(device, 0, [3, 0, 0, 1, 2]) and used(device) == (3, 3)
  device.discard(3, 2)
  expect used(device) == (1, 1)
}

test "full storage still takes duplicates, and won't overwrite a shared copy" {
  var device = Device(3, 1)
  device.write(0, blocks([1, 1, 1]))
  expect device.write(1, blocks([2])) fails :no_space(0)
  expect holds(device, 0, [1, 1, 1])
}

test "every 256th duplicate gets a fresh copy, which is then shared in turn" {
  var device = Device(600, 3)
  for address in 0..600 {
    device.write(address, blocks([1]))
    expect used(device) == (address + 1, address / 255 + 1)
  }

  // The storage is full and so are the first two counts, but nothing here is new.
  device.write(0, blocks([1].repeat(600)))
  expect holds(device, 0, [1].repeat(600)) and used(device) == (600, 3)
}

test "on full storage, only new bytes at an address with no copy of its own are refused" {
  var device = Device(600, 4)
  device.write(0, blocks([1].repeat(510) + [2, 2, 3]))
  expect device.write(508, blocks([1, 1, 2, 0, 4, 5])) fails :no_space(5)
  expect device.write(507, blocks([1, 5])) fails :no_space(1)
  expect holds(device, 507, [1, 1, 1, 2, 0, 4, 0]) and used(device) == (512, 4)
}

test "a fingerprint that leads to a copy that's been reused does no harm" {
  var device = Device(2, 2)
  device.write(0, blocks([1]))
  device.write(0, blocks([2, 1]))
  expect holds(device, 0, [2, 1])
}

test "different blocks with the same fingerprint aren't shared" {
  expect fingerprint.of(colliding(1)) == fingerprint.of(colliding(2))
  var device = Device(2, 2), buffer = blocks([0, 0])
  device.write(0, colliding(1))
  device.write(1, colliding(2))
  device.read(0, edit buffer)
  expect buffer == concat([colliding(1), colliding(2)]) and used(device) == (2, 2)
}

test "a copy that a call overwrites isn't shared for the bytes that it had when the call began" {
  var device = Device(9, 9)
  device.write(5, blocks([1, 2, 3]))
  device.write(0, blocks([1, 2, 3]))
  device.discard(7, 1)
  device.write(1, blocks([1]))
  device.write(5, blocks([1, 2]))

  // The copies after block 1's are guessed to be those of 2 and 3, and 3's is at address 2 alone.
  device.write(2, blocks([9, 3]))
  expect holds(device, 0, [1, 1, 9, 3, 0, 1, 2])
}

test "a long discard finds every block among empty stretches, and stops at its end" {
  var device = Device(10_000, 9)
  addresses = [0, 1, 1023, 1024, 4095, 7168, 9998, 9999]
  for address in addresses { device.write(address, blocks([address + 1])) }
  device.discard(1, 9998)
  expect used(device) == (2, 2) and holds(device, 0, [1, 0]) and holds(device, 9998, [0, 10_000])
}
