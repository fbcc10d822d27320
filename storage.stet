// Simulated storage: numbered blocks in memory, with a count of the work that's done on them.

import ./block { block_size, zeros }

// The bytes are one zeroed allocation, so the system only supplies the parts that get written.
pub type Storage {
  bytes: List<u8>,
  pub readonly size: Size,
  pub readonly writes: Int = 0,
  pub readonly comparisons: Int = 0,
} where bytes.size == size * block_size

pub fn Storage.new(size: Size) -> Storage {
  claim result.size == size
  claim every number in 0..size { result.block(number) == zeros }

  Storage { bytes: List.filled(size * block_size, u8(0)), size }
}

pub fn Storage.block(self, number: Int) -> [u8] {
  require 0 <= number < @size

  @bytes[number * block_size..(number + 1) * block_size]
}

pub fn Storage.write(edit self, number: Int, data: [u8]) {
  require 0 <= number < @size, data.size == block_size
  claim @size == old @size
  claim @block(number) == data
  claim every other in 0..@size { other == number or @block(other) == (old self).block(other) }

  @bytes[number * block_size..(number + 1) * block_size].copy_from(data)
  @writes += 1
}

// Compares every byte of a stored block with the data.
pub fn Storage.holds(edit self, number: Int, data: [u8]) -> Bool {
  require 0 <= number < @size
  claim result == (@block(number) == data)
  claim @size == old @size and @bytes == old @bytes

  @comparisons += 1
  @block(number) == data
}

// Compares every byte of two stored blocks.
pub fn Storage.are_equal(edit self, first: Int, second: Int) -> Bool {
  require 0 <= first < @size, 0 <= second < @size
  claim result == (@block(first) == @block(second))
  claim @size == old @size and @bytes == old @bytes

  @comparisons += 1
  @block(first) == @block(second)
}
