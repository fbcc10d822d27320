// Lemmas for the claims in dedup.stet.

part of dedup

// A group's blocks are as new after the first `done` blocks are written as they were before.
proof fn new_blocks_add_up(
  start: Device,
  now: Device,
  address: Int,
  data: [u8],
  done: Int,
  group: [u8],
  count: Int,
) {
  require 0 <= done, 0 <= count, now.is_overwritten(start, address, data, done)
  require every i in 0..count { nth_block(group, i) == nth_block(data, done + i) }
  claim start.new_blocks(address, data, done + count)
    == start.new_blocks(address, data, done) + now.new_blocks(address + done, group, count)

  if count > 0 {
    new_blocks_add_up(start, now, address, data, done, group, count - 1)
  }
}

proof fn new_blocks_only_rise(device: Device, address: Int, data: [u8], fewer: Int, more: Int) {
  require 0 <= fewer <= more
  claim device.new_blocks(address, data, fewer) <= device.new_blocks(address, data, more)

  if fewer < more { new_blocks_only_rise(device, address, data, fewer, more - 1) }
}

proof fn added_addresses_only_rise(
  device: Device,
  id: Int,
  source: Int,
  destination: Int,
  fewer: Int,
  more: Int,
) {
  require 0 <= fewer <= more
  claim device.added_addresses(id, source, destination, fewer)
    <= device.added_addresses(id, source, destination, more)

  if fewer < more {
    added_addresses_only_rise(device, id, source, destination, fewer, more - 1)
  }
}

// A step of a clone that only gives the next address the source's copy, or does nothing.
proof fn sharing_goes_on(
  start: Device,
  before: Device,
  now: Device,
  source: Int,
  destination: Int,
  done: Int,
  next: Int,
) {
  require 0 <= done < next, before.has_only_shared(start, source, destination, done)
  require now.has_only_pointed(before, destination + done, start.copy_at(source + done))
  claim now.has_only_shared(start, source, destination, next)

  to = destination + done
  prove before.copy_at(to) == start.copy_at(to)
  prove every id in 1..now.store.mapping.references.size {
    now.store.mapping.references[id]
      <= start.store.mapping.references[id] + start.added_addresses(id, source, destination, next)
  } by {
    added_addresses_only_rise(start, id, source, destination, done + 1, next)
  }
}
