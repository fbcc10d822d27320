// Simulated storage: numbered blocks in memory, with a count of the work that's done on them.

import ./block { block_size, zeros }
import ./change_set { ChangeSet }
import ./counter { add_one }

// There's a block for each number that a copy can have.
pub type BlockCount = Int where 0 <= it <= 1 << 32

// The bytes end at the last block that has been written, with room set aside for the rest. A list
// that grows gets huge pages, which a list of zeros doesn't, and they're far quicker to supply.
pub type Storage {
  bytes: List<u8>,
  pub readonly size: BlockCount,
  pub readonly writes: Int = 0,
  pub readonly comparisons: Int = 0,
  pub readonly changed: ChangeSet = ChangeSet(),
} where bytes.size % block_size == 0

pub fn Storage.new(size: BlockCount) -> Storage {
  claim result.size == size
  claim every number in 0..size { result.block(number) == zeros }

  var bytes = List<u8>()
  bytes.reserve_exact(size * block_size)
  Storage { bytes, size }
}

pub inline fn Storage.block(self, number: Int) -> [u8] {
  require 0 <= number < @size

  if number * block_size < @bytes.size { @bytes.chunk(number, block_size) } else { zeros }
}

pub fn Storage.write(edit self, number: Int, data: [u8]) {
  require 0 <= number < @size, data.size == block_size
  claim @size == old @size and @has_cost(old self, writes: 1, comparisons: 0)
  claim @block(number) == data
  claim every other in 0..@size { other == number or @block(other) == (old self).block(other) }

  if number * block_size < @bytes.size {
    @bytes.chunk(number, block_size).copy_from(data)
  } else {
    @bytes.grow_to(number * block_size, 0)
    @bytes.extend(data)
  }

  @changed.add(number)
  add_one(edit @writes)
}

pub fn Storage.reset_work(edit self) {
  claim @has_same_blocks(old self) and @writes == 0 and @comparisons == 0

  @writes = 0
  @comparisons = 0
}

pub fn Storage.start_changes(edit self) {
  claim @has_same_blocks(old self)

  @changed.start(@size)
}

// Compares every byte of a stored block with the data, unless that's been done and they were equal.
pub fn Storage.holds(edit self, number: Int, data: [u8], was_equal: Bool = false) -> Bool {
  require 0 <= number < @size
  proved require if was_equal { @block(number) == data }
  claim result == (@block(number) == data) and @has_cost(old self, writes: 0, comparisons: 1)
  claim @size == old @size and @bytes == old @bytes

  add_one(edit @comparisons)
  was_equal or @block(number) == data
}

// Compares every byte of two stored blocks.
pub fn Storage.are_equal(edit self, first: Int, second: Int) -> Bool {
  require 0 <= first < @size, 0 <= second < @size
  claim result == (@block(first) == @block(second))
  claim @has_cost(old self, writes: 0, comparisons: 1)
  claim @size == old @size and @bytes == old @bytes

  add_one(edit @comparisons)
  @block(first) == @block(second)
}

// Whether every other block is as it was before.
pub spec fn Storage.differs_only_at(self, before: Storage, number: Int) -> Bool {
  @size == before.size
    and every other in 0..@size { other == number or @block(other) == before.block(other) }
}

pub spec fn Storage.has_same_blocks(self, before: Storage) -> Bool {
  @size == before.size and @bytes == before.bytes
}

// Whether it has done at most that much work since.
pub spec fn Storage.has_cost(self, before: Storage, writes: Int, comparisons: Int) -> Bool {
  @writes <= before.writes + writes and @comparisons <= before.comparisons + comparisons
}
