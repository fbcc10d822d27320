// Lemmas for the claims on `Device.write`.

part of dedup

// A batch's blocks are as new after the first `done` blocks are written as they were before.
proof fn new_blocks_add_up(
  start: Device,
  now: Device,
  address: Int,
  data: [u8],
  done: Int,
  batch: [u8],
  count: Int,
) {
  require 0 <= done, 0 <= count, now.is_overwritten(start, address, data, done)
  require every i in 0..count { nth_block(batch, i) == nth_block(data, done + i) }
  claim start.new_blocks(address, data, done + count)
    == start.new_blocks(address, data, done) + now.new_blocks(address + done, batch, count)

  if count > 0 {
    new_blocks_add_up(start, now, address, data, done, batch, count - 1)
  }
}

proof fn new_blocks_only_rise(device: Device, address: Int, data: [u8], fewer: Int, more: Int) {
  require 0 <= fewer <= more
  claim device.new_blocks(address, data, fewer) <= device.new_blocks(address, data, more)

  if fewer < more { new_blocks_only_rise(device, address, data, fewer, more - 1) }
}
