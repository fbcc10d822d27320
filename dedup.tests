import ./helpers { blocks, holds, used }

test "blocks read back as they were written, and as zeros until then" {
  var device = Device(5, 4)
  device.write(1, blocks([1, 2, 3]))
  device.write(2, blocks([4]))
  expect holds(device, 0, [0, 1, 4, 3, 0])
  expect device.usage()
    == Usage { logical_blocks: 5, logical_used: 3, physical_blocks: 4, physical_used: 3 }
}

test "zeros need no storage at all" {
  var device = Device(3, 0)
  device.write(0, blocks([0, 0, 0]))
  expect holds(device, 0, [0, 0, 0]) and used(device) == (0, 0)
  expect device.write(0, blocks([1])) fails :no_space(0)
}

test "writing zeros and discarding both give space back" {
  var device = Device(4, 4)
  device.write(0, blocks([1, 2, 3, 4]))
  device.write(0, blocks([0]))
  device.discard(1, 2)
  expect holds(device, 0, [0, 0, 0, 4]) and used(device) == (1, 1)
}

test "a write that fills the storage says how far it got" {
  var device = Device(5, 2)
  device.write(4, blocks([9]))
  expect device.write(1, blocks([1, 0, 2, 3])) fails :no_space(2)
  expect holds(device, 0, [0, 1, 0, 0, 9])

  // A block that isn't shared can still be overwritten.
  device.write(4, blocks([5]))
  expect holds(device, 4, [5])
}

test "blocks that aren't all on the device are refused" {
  var device = Device(4, 4), buffer = blocks([1, 2])
  address = each(-1, 3, 4, 5, Int.min_value(), Int.max_value())
  expect device.write(address, buffer) fails :out_of_range
  expect device.read(address, edit buffer) fails :out_of_range
  expect device.discard(address, 2) fails :out_of_range
  expect device.discard(1, each(-1, 4, Int.max_value())) fails :out_of_range
  expect used(device) == (0, 0) and buffer == blocks([1, 2])
}

test "part of a block is refused" {
  var device = Device(4, 4), buffer = List.filled(each(1, block_size - 1, block_size + 1), u8(1))
  expect device.write(0, buffer) fails :partial_block
  expect device.read(0, edit buffer) fails :partial_block
  expect used(device) == (0, 0)
}

test "a request for no blocks is fine, even at the end" {
  size = each(0, 2)
  var device = Device(size, 0)
  device.write(size, [])
  device.discard(size, 0)
  expect holds(device, size, [])
}

test "failures explain themselves" {
  expect "{Error.out_of_range}" == "the blocks aren't all on the device"
  expect "{Error.partial_block}" == "the size isn't a multiple of 4096 bytes"
  expect "{Error.no_space(1)}" == "the storage is full, after writing 1 block"
}
