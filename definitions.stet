// The terms that a Device's claims are written in. They're never compiled.

part of dedup

// The block that `read` gives for an address.
pub spec fn Device.contents(self, address: Int) -> [u8] {
  if 0 <= address < @size() { @store.contents(address) } else { [] }
}

pub spec fn Device.has_same_sizes(self, before: Device) -> Bool {
  now = @usage()
  was = before.usage()
  now.logical_blocks == was.logical_blocks
    and now.physical_blocks == was.physical_blocks
    and now.index_bytes == was.index_bytes
    and now.index_blocks == was.index_blocks
}

// Whether the work since is within the limits for writing that many blocks. They're README.md's
// numbers, written out so that a change to the index's constants can't move them.
pub spec fn Device.has_worked_for(self, before: Device, blocks: Int) -> Bool {
  now = @work()
  was = before.work()
  now.data_writes - was.data_writes <= blocks
    and now.comparisons - was.comparisons <= 1026 * blocks
    and now.index_reads - was.index_reads <= 34 * blocks
    and now.index_writes - was.index_writes <= 65 * blocks
}

// Whether that many bytes, from the address on, are whole blocks of the device.
pub spec fn Device.fits(self, address: Int, bytes: Int) -> Bool {
  bytes % block_size == 0 and 0 <= address and address + bytes / block_size <= @size()
}

// Whether the data's first `count` blocks are at the address, and all else is as it was before.
pub spec fn Device.is_overwritten(
  self,
  before: Device,
  address: Int,
  data: [u8],
  count: Int,
) -> Bool {
  @size() == before.size() and every at in 0..@size() {
    @contents(at)
      == if address <= at < address + count {
        nth_block(data, at - address)
      } else {
        before.contents(at)
      }
  }
}

// Whether the block is neither zeros nor what the address already holds.
pub spec fn Device.is_new(self, address: Int, block: [u8]) -> Bool {
  block != zeros and block != @contents(address)
}

// How many of the data's first `count` blocks are new, if it's written at the address.
pub spec fn Device.new_blocks(self, address: Int, data: [u8], count: Int) -> Int {
  claim result >= 0

  if count <= 0 { return 0 }
  last = count - 1
  @new_blocks(address, data, last) + Int(@is_new(address + last, nth_block(data, last)))
}

// Whether the block is new, and has neither a free copy to go in nor one of the address's own.
pub spec fn Device.has_no_room(self, address: Int, block: [u8]) -> Bool {
  0 <= address < @size()
    and @is_new(address, block)
    and @usage().physical_used == @usage().physical_blocks
    and not @store.mapping.is_sole_owner(address)
}

pub spec fn nth_block(data: [u8], n: Int) -> [u8] {
  if 0 <= n < data.size / block_size { data[n * block_size..(n + 1) * block_size] } else { [] }
}

// Whether the first `count` blocks that the source had are at the destination, and all else is as
// it was before.
pub spec fn Device.is_cloned(
  self,
  before: Device,
  source: Int,
  destination: Int,
  count: Int,
) -> Bool {
  @size() == before.size() and every at in 0..@size() {
    @contents(at) == before.contents(
      if destination <= at < destination + count { source + at - destination } else { at }
    )
  }
}

// Whether each copy's count has room for all the addresses that a clone would add to it.
pub spec fn Device.has_room_for(self, source: Int, destination: Int, count: Int) -> Bool {
  references = @store.mapping.references
  every id in 1..references.size {
    references[id] + @added_addresses(id, source, destination, count) <= 255
  }
}

// How many of the destination's addresses don't have the copy, where the source's does.
pub spec fn Device.added_addresses(
  self,
  id: Int,
  source: Int,
  destination: Int,
  count: Int,
) -> Int {
  claim result >= 0

  if count <= 0 { return 0 }
  last = count - 1
  @added_addresses(id, source, destination, last)
    + Int(@copy_at(source + last) == id and @copy_at(destination + last) != id)
}

pub spec fn Device.copy_at(self, address: Int) -> CopyId {
  if 0 <= address < @size() { @store.mapping.copies.get(address) } else { no_copy }
}

pub spec fn Device.has_stored_nothing(self, before: Device) -> Bool {
  @work().data_writes <= before.work().data_writes
    and @usage().physical_used <= before.usage().physical_used
}

// Whether the address has a copy that no more addresses can share.
pub spec fn Device.has_full_count(self, address: Int) -> Bool {
  0 <= address < @size() and @store.mapping.references[@store.mapping.copies.get(address)] == 255
}
