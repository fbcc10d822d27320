// A long list of numbers that only takes memory for the stretches that aren't all zero. So a device
// that's always written at new addresses gets back the map of those that it has discarded.

must only panic explicitly

import ./change_set { ChangeSet }

const chunk_size = 1024

// Changes are noted for groups of this many items, so the notes take 8 bytes for each chunk.
pub const group_size = 16

type Chunk { items: [u32; chunk_size], used: Int }
  claim @used == @items.count(item => item != 0)

pub type SparseList {
  chunks: List<Box<Chunk>?>,
  pub readonly size: Size,
  pub readonly changed_groups: ChangeSet = ChangeSet(),
} where chunks.size == size.ceil_div(chunk_size)

pub fn SparseList.new(size: Size) -> SparseList {
  claim result.size == size and every item in result.items() { item == 0 }

  SparseList { chunks: List.filled(size.ceil_div(chunk_size), none), size }
}

pub inline fn SparseList.get(self, at: Int) -> u32 {
  require 0 <= at < @size

  if @chunks[at / chunk_size] is some(chunk) { chunk.items[at % chunk_size] } else { 0 }
}

// Passes over the rest of a chunk, if it's all zeros. Otherwise it returns the same position.
pub inline fn SparseList.skip_zeros(self, at: Int) -> Int {
  require 0 <= at < @size
  claim at <= result <= @size and every skipped in at..result { @get(skipped) == 0 }

  if @chunks[at / chunk_size] is none { min(@size, (at / chunk_size + 1) * chunk_size) } else { at }
}

// The first position from this one on whose item isn't zero, or else the size.
pub fn SparseList.next_nonzero(self, from: Int) -> Int {
  require 0 <= from <= @size
  claim from <= result <= @size and every skipped in from..result { @get(skipped) == 0 }
  claim result == @size or @get(result) != 0

  var at = from
  while at < @size and @get(at) == 0 { at = max(at + 1, @skip_zeros(at)) }
  at
}

// Returns the item that was there.
pub inline fn SparseList.replace(edit self, at: Int, item: u32) -> u32 {
  require 0 <= at < @size
  claim @size == old @size and result == (old self).items()[at]
  claim @items() == (old self).items().with_item_at(at, item)

  edit place = @chunks[at / chunk_size]
  if place is none and item != 0 { place = new_chunk() }
  edit chunk = place else return 0
  previous = replace(edit chunk.items[at % chunk_size], item)
  chunk.used += Int(item != 0) - Int(previous != 0)
  if chunk.used == 0 { place = none }
  @changed_groups.add(at / group_size)
  previous
}

pub fn SparseList.start_changes(edit self) {
  claim @size == old @size and @items() == (old self).items()

  @changed_groups.start(@size.ceil_div(group_size))
}

fn new_chunk() -> Box<Chunk> { Box.of(Chunk { items: [0; chunk_size], used: 0 }) }

pub spec fn SparseList.items(self) -> [u32] {
  claim result.size == @size and every at in 0..@size { result[at] == @get(at) }

  range_list(0, @size).map(at => @get(at))
}
