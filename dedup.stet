// A block device over simulated storage that points identical writes at one stored copy.
//
// This file has a Device's public calls, but for `clone`. kept.stet has a KeptDevice's.

pub module

part clone, definitions, image, kept, write_steps, proofs/clone, proofs/write

// A panic would leave a write half done. This has every guard proved, here and in all the imports.
must only panic explicitly

import bytes as binary { Bytes }
import grants
import io
import system
import ./block { is_zero, zeros }
import ./counter
import ./fingerprint { Fingerprint }
import ./folder { Folder }
import ./gather { gather }
import ./history
import ./index { Index }
import ./mapping { CopyId, no_copy }
import ./marks { Marks }
import ./misses { Placement }
import ./scan { Scan, max_blocks }
import ./sparse_list { SparseList, group_size }
import ./storage { Storage }
import ./store { Store }
import ./successors { Successors }

// The size of a block in bytes. Addresses and sizes count blocks unless their names say otherwise.
pub const block_size = block.block_size

// How many addresses can share one stored copy. The next one gets a fresh copy.
pub const max_references = mapping.max_references

// How many blocks of data the storage has room for.
pub type Capacity = mapping.Capacity

// The index's memory, in bytes.
pub type IndexSize = Size where it >= min_index_bytes

pub const min_index_bytes = index.min_bytes
pub const default_index_bytes = index.default_bytes

// It's unique so that a slip can't copy the whole storage.
pub unique type Device { store: Store, index: Index, marks: Marks, successors: Successors }
  claim @marks.capacity() == @store.mapping.capacity
  claim @successors.capacity() == @store.mapping.capacity
  claim @index.misses.address_limit <= @store.size()

  // No call changes the size of the device, its storage or its index.
  claim every method { @has_same_sizes(old self) }

pub type Error =
  | out_of_range   // Some of the blocks aren't on the device. Nothing was changed.
  | partial_block  // The bytes aren't a whole number of blocks. Nothing was changed.
  | no_space(Int)  // The storage filled up after this many of the blocks had been written.

Error is Shown {
  fn text(self) -> Text {
    match self {
      :out_of_range => "the blocks aren't all on the device"
      :partial_block => "the size isn't a multiple of {block_size} bytes"
      :no_space(written) =>
        "the storage is full, after writing {written.with_noun("block", "blocks")}"
    }
  }
}

// What the writes so far have cost the storage, in blocks.
pub data Work { data_writes: Int, comparisons: Int, index_writes: Int, index_reads: Int }

pub data Usage {
  logical_blocks: Int,   // The device's size.
  logical_used: Int,     // The addresses that hold anything but zeros.
  physical_blocks: Int,  // The copies that the storage has room for.
  physical_used: Int,    // The copies that it holds.
  index_bytes: Int,      // The index's memory, which never changes.
  index_blocks: Int,     // The storage that's set aside for its history, on top of physical_blocks.
}

// Makes a device that holds zeros. It may have more logical blocks than physical ones.
pub fn Device.new(
  logical_blocks: Size,
  physical_blocks: Capacity,
  index_bytes: IndexSize = default_index_bytes,
) -> Device {
  claim result.size() == logical_blocks and result.usage().physical_blocks == physical_blocks
  claim result.usage().physical_used == 0 and result.usage().index_bytes <= index_bytes
  claim every address in 0..logical_blocks { result.contents(address) == zeros }

  Device {
    store: Store(logical_blocks, physical_blocks),
    index: Index(index_bytes),
    marks: Marks(physical_blocks),
    successors: Successors(physical_blocks),
  }
}

// The number of logical blocks.
pub fn Device.size(self) -> Size { @store.size() }

// Fills the buffer with the blocks that start at the address.
pub fn Device.read(self, address: Int, edit buffer: [u8]) fails Error {
  claim never panics
  claim terminates
  claim succeeds == @fits(address, buffer.size)
  claim (fails :partial_block) == (buffer.size % block_size != 0)
  claim never fails :no_space(_)
  claim if fails { buffer == old buffer }
  claim if succeeds {
    every i in 0..buffer.size / block_size { nth_block(buffer, i) == @contents(address + i) }
  }

  count = @block_count(address, buffer.size)
  var done = 0
  while done < count {
    size = scan.batch_size(count - done)
    var ids = [no_copy; max_blocks]
    for i in 0..size { ids[i] = @store.mapping.copies.get(address + done + i) }
    gather(edit buffer[done * block_size..(done + size) * block_size], ids[..size], @store.storage)
    done += size
  }
}

// Writes blocks in order, starting at the address. If the storage fills up, the failure says how
// many were written, and the rest of the addresses hold what they held before.
pub fn Device.write(edit self, address: Int, data: [u8]) fails Error {
  claim never panics except [counter.add_one]
  claim terminates
  claim (succeeds or fails :no_space(_)) == (old self).fits(address, data.size)
  claim (fails :partial_block) == (data.size % block_size != 0)
  claim if succeeds {
    @is_overwritten(old self, address, data, data.size / block_size)
  }

  claim if fails :no_space(written) {
    0 <= written < data.size / block_size
      and @is_overwritten(old self, address, data, written)
      and @has_no_room(address + written, nth_block(data, written))
  }

  // Only new bytes take space. Zeros don't, and nor do the bytes that an address already holds.
  claim @usage().physical_used
    <= (old self).usage().physical_used
      + (old self).new_blocks(address, data, data.size / block_size)

  claim if not (old self).fits(address, data.size) { identical(self, old self) }
  claim @has_worked_for(old self, data.size / block_size)

  count = @block_count(address, data.size)
  var done = 0
  while done < count {
    invariant 0 <= done <= count and @is_overwritten(old self, address, data, done)
    invariant @has_worked_for(old self, done)
    invariant @usage().physical_used
      <= (old self).usage().physical_used + (old self).new_blocks(address, data, done)

    if is_zero(data.chunk(done, block_size)) {
      @store.clear(address + done)
      done += 1
      continue
    }

    found = @scan_batch(address + done, data[done * block_size..])
    batch = data[done * block_size..(done + found.blocks) * block_size]
    spec before = self
    written = @write_batch(address + done, batch, found)
    proof new_blocks_add_up(old self, before, address, data, done, batch, written)
    proof new_blocks_only_rise(old self, address, data, done + written, count)
    done += written
    if written < found.blocks { fail :no_space(done) }
  }
}

// Makes blocks read as zeros, and frees the copies that no other address refers to.
pub fn Device.discard(edit self, address: Int, count: Int) fails Error {
  claim never panics
  claim terminates
  claim succeeds == (0 <= address <= address + count <= (old self).size())
  claim if fails { fails :out_of_range and identical(self, old self) }
  claim @size() == (old self).size()
  claim every at in 0..@size() {
    @contents(at)
      == if succeeds and address <= at < address + count {
        zeros[..]
      } else {
        (old self).contents(at)
      }
  }

  @check_range(address, count)
  var next: Size = address
  while next < address + count {
    invariant address <= next and @size() == (old self).size()
    invariant every at in 0..@size() {
      @contents(at)
        == if address <= at < min(next, address + count) {
          zeros[..]
        } else {
          (old self).contents(at)
        }
    }

    if @store.mapping.copies.get(next) == no_copy {
      next = max(next + 1, @store.mapping.copies.skip_zeros(next))
    } else {
      @store.clear(next)
      next += 1
    }
  }
}

pub fn Device.usage(self) -> Usage {
  claim never panics
  claim result.logical_used == range_list(0, @size()).count(at => @contents(at) != zeros)
  claim result.logical_used == @store.mapping.copies.items().count(id => id != no_copy)
  claim 0 <= result.physical_used <= result.physical_blocks
  claim result.physical_used == @store.mapping.references.count(count => count != 0)

  Usage {
    logical_blocks: @size(),
    logical_used: @store.mapping.mapped,
    physical_blocks: @store.mapping.capacity,
    physical_used: @store.mapping.used(),
    index_bytes: @index.bytes(),
    index_blocks: @index.history.size,
  }
}

pub fn Device.work(self) -> Work {
  Work {
    data_writes: @store.storage.writes,
    comparisons: @store.storage.comparisons,
    index_writes: @index.history.writes() - @index.history.restored,
    index_reads: @index.history.reads,
  }
}

fn Device.block_count(self, address: Int, bytes: Size) -> Size {
  if bytes % block_size != 0 { fail Error.partial_block }
  @check_range(address, bytes / block_size)
  bytes / block_size
}

fn Device.check_range(self, address: Int, count: Int) {
  if address < 0 or count < 0 or count > @size() - address { fail Error.out_of_range }
}
