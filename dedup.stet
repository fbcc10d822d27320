// A block device over simulated storage that points identical writes at one stored copy.

pub module

part clone, definitions, image, kept, proofs/clone, proofs/write

// A panic would leave a write half done. This has every guard proved, here and in all the imports.
must only panic explicitly

import bytes as binary { Bytes }
import grants
import io
import system
import ./block { is_zero, zeros }
import ./counter
import ./fingerprint { Fingerprint }
import ./folder { Folder }
import ./gather { gather }
import ./history
import ./index { Index }
import ./mapping { CopyId, no_copy }
import ./marks { Marks }
import ./misses { Placement }
import ./scan { Scan, max_blocks }
import ./sparse_list { SparseList, group_size }
import ./storage { Storage }
import ./store { Store }
import ./successors { Successors }

// The size of a block in bytes. Addresses and sizes count blocks unless their names say otherwise.
pub const block_size = block.block_size

// How many addresses can share one stored copy. The next one gets a fresh copy.
pub const max_references = mapping.max_references

// How many blocks of data the storage has room for.
pub type Capacity = mapping.Capacity

// The index's memory, in bytes.
pub type IndexSize = Size where it >= min_index_bytes

pub const min_index_bytes = index.min_bytes
pub const default_index_bytes = index.default_bytes

// How many blocks are scanned together when their copies can't be guessed. It's few, so that
// guessing starts soon after the index finds a run.
const unguessed_blocks = 4

// It's unique so that a slip can't copy the whole storage.
pub unique type Device { store: Store, index: Index, marks: Marks, successors: Successors }
  claim @marks.capacity() == @store.mapping.capacity
  claim @successors.capacity() == @store.mapping.capacity
  claim @index.misses.address_limit <= @store.size()

  // No call changes the size of the device, its storage or its index.
  claim every method { @has_same_sizes(old self) }

pub type Error =
  | out_of_range   // Some of the blocks aren't on the device. Nothing was changed.
  | partial_block  // The bytes aren't a whole number of blocks. Nothing was changed.
  | no_space(Int)  // The storage filled up after this many of the blocks had been written.

Error is Shown {
  fn text(self) -> Text {
    match self {
      :out_of_range => "the blocks aren't all on the device"
      :partial_block => "the size isn't a multiple of {block_size} bytes"
      :no_space(written) =>
        "the storage is full, after writing {written.with_noun("block", "blocks")}"
    }
  }
}

// What the writes so far have cost the storage, in blocks.
pub data Work { data_writes: Int, comparisons: Int, index_writes: Int, index_reads: Int }

pub data Usage {
  logical_blocks: Int,   // The device's size.
  logical_used: Int,     // The addresses that hold anything but zeros.
  physical_blocks: Int,  // The copies that the storage has room for.
  physical_used: Int,    // The copies that it holds.
  index_bytes: Int,      // The index's memory, which never changes.
  index_blocks: Int,     // The storage that's set aside for its history, on top of physical_blocks.
}

// Makes a device that holds zeros. It may have more logical blocks than physical ones.
pub fn Device.new(
  logical_blocks: Size,
  physical_blocks: Capacity,
  index_bytes: IndexSize = default_index_bytes,
) -> Device {
  claim result.size() == logical_blocks and result.usage().physical_blocks == physical_blocks
  claim result.usage().physical_used == 0 and result.usage().index_bytes <= index_bytes
  claim every address in 0..logical_blocks { result.contents(address) == zeros }

  Device {
    store: Store(logical_blocks, physical_blocks),
    index: Index(index_bytes),
    marks: Marks(physical_blocks),
    successors: Successors(physical_blocks),
  }
}

// The number of logical blocks.
pub fn Device.size(self) -> Size { @store.size() }

// Fills the buffer with the blocks that start at the address.
pub fn Device.read(self, address: Int, edit buffer: [u8]) fails Error {
  claim never panics
  claim terminates
  claim succeeds == @fits(address, buffer.size)
  claim (fails :partial_block) == (buffer.size % block_size != 0)
  claim never fails :no_space(_)
  claim if fails { buffer == old buffer }
  claim if succeeds {
    every i in 0..buffer.size / block_size { nth_block(buffer, i) == @contents(address + i) }
  }

  count = @block_count(address, buffer.size)
  var done = 0
  while done < count {
    size = scan.group_size(count - done)
    var ids = [no_copy; max_blocks]
    for i in 0..size { ids[i] = @store.mapping.copies.get(address + done + i) }
    gather(edit buffer[done * block_size..(done + size) * block_size], ids[..size], @store.storage)
    done += size
  }
}

// Writes blocks in order, starting at the address. If the storage fills up, the failure says how
// many were written, and the rest of the addresses hold what they held before.
pub fn Device.write(edit self, address: Int, data: [u8]) fails Error {
  claim never panics except [counter.add_one]
  claim terminates
  claim (succeeds or fails :no_space(_)) == (old self).fits(address, data.size)
  claim (fails :partial_block) == (data.size % block_size != 0)
  claim if succeeds {
    @is_overwritten(old self, address, data, data.size / block_size)
  }

  claim if fails :no_space(written) {
    0 <= written < data.size / block_size
      and @is_overwritten(old self, address, data, written)
      and @has_no_room(address + written, nth_block(data, written))
  }

  // Only new bytes take space. Zeros don't, and nor do the bytes that an address already holds.
  claim @usage().physical_used
    <= (old self).usage().physical_used
      + (old self).new_blocks(address, data, data.size / block_size)

  claim if not (old self).fits(address, data.size) { identical(self, old self) }
  claim @has_worked_for(old self, data.size / block_size)

  count = @block_count(address, data.size)
  var done = 0
  while done < count {
    invariant 0 <= done <= count and @is_overwritten(old self, address, data, done)
    invariant @has_worked_for(old self, done)
    invariant @usage().physical_used
      <= (old self).usage().physical_used + (old self).new_blocks(address, data, done)

    if is_zero(data.chunk(done, block_size)) {
      @store.clear(address + done)
      done += 1
      continue
    }

    found = @scan_group(address + done, data[done * block_size..])
    group = data[done * block_size..(done + found.blocks) * block_size]
    spec before = self
    written = @write_group(address + done, group, found)
    proof new_blocks_add_up(old self, before, address, data, done, group, written)
    proof new_blocks_only_rise(old self, address, data, done + written, count)
    done += written
    if written < found.blocks { fail :no_space(done) }
  }
}

// Makes blocks read as zeros, and frees the copies that no other address refers to.
pub fn Device.discard(edit self, address: Int, count: Int) fails Error {
  claim never panics
  claim terminates
  claim succeeds == (0 <= address <= address + count <= (old self).size())
  claim if fails { fails :out_of_range and identical(self, old self) }
  claim @size() == (old self).size()
  claim every at in 0..@size() {
    @contents(at)
      == if succeeds and address <= at < address + count {
        zeros[..]
      } else {
        (old self).contents(at)
      }
  }

  @check_range(address, count)
  var next: Size = address
  while next < address + count {
    invariant address <= next and @size() == (old self).size()
    invariant every at in 0..@size() {
      @contents(at)
        == if address <= at < min(next, address + count) {
          zeros[..]
        } else {
          (old self).contents(at)
        }
    }

    if @store.mapping.copies.get(next) == no_copy {
      next = max(next + 1, @store.mapping.copies.skip_zeros(next))
    } else {
      @store.clear(next)
      next += 1
    }
  }
}

pub fn Device.usage(self) -> Usage {
  claim never panics
  claim result.logical_used == range_list(0, @size()).count(at => @contents(at) != zeros)
  claim result.logical_used == @store.mapping.copies.items().count(id => id != no_copy)
  claim 0 <= result.physical_used <= result.physical_blocks
  claim result.physical_used == @store.mapping.references.count(count => count != 0)

  Usage {
    logical_blocks: @size(),
    logical_used: @store.mapping.mapped,
    physical_blocks: @store.mapping.capacity,
    physical_used: @store.mapping.used(),
    index_bytes: @index.bytes(),
    index_blocks: @index.history.size,
  }
}

pub fn Device.work(self) -> Work {
  Work {
    data_writes: @store.storage.writes,
    comparisons: @store.storage.comparisons,
    index_writes: @index.history.writes() - @index.history.restored,
    index_reads: @index.history.reads,
  }
}

fn Device.copy_before(self, address: Int) -> CopyId {
  require address <= @size()

  if address > 0 { @store.mapping.copies.get(address - 1) } else { no_copy }
}

// Scans the first few blocks of the data, which are to be written at the address.
fn Device.scan_group(self, address: Int, data: [u8]) -> Scan {
  require address <= @size(), data.size >= block_size
  claim 0 < result.blocks <= data.size / block_size
  claim every i in 0..result.blocks { @store.is_in(nth_block(data, i), result.equal_to[i]) }

  size = scan.group_size(data.size / block_size)
  var guesses = [no_copy; max_blocks]
  guessed = @successors.guess(@copy_before(address), @store.mapping, edit guesses[..size])
  if guessed == 0 {
    return scan.hash_only(data[..min(size, unguessed_blocks) * block_size])
  }

  scan.hash_and_compare(data[..guessed * block_size], guesses[..guessed], @store.storage)
}

// Writes the blocks that were scanned, and returns how many there was room for.
simd fn Device.write_group(edit self, address: Int, data: [u8], found: Scan) -> Size {
  require 0 <= address, address + found.blocks <= @size(), data.size == found.blocks * block_size
  proved require every i in 0..found.blocks { @store.is_in(nth_block(data, i), found.equal_to[i]) }
  claim result <= found.blocks and @is_overwritten(old self, address, data, result)
  claim @has_worked_for(old self, found.blocks)
  claim if result < found.blocks { @has_no_room(address + result, nth_block(data, result)) }
  claim @usage().physical_used
    <= (old self).usage().physical_used + (old self).new_blocks(address, data, result)

  for print in found.fingerprints[..found.blocks] { @index.prefetch(print) }
  var equal_to = found.equal_to
  for i in 0..found.blocks {
    invariant @is_overwritten(old self, address, data, i) and @has_worked_for(old self, i)
    invariant @usage().physical_used
      <= (old self).usage().physical_used + (old self).new_blocks(address, data, i)
    invariant every later in i..found.blocks {
      @store.is_in(nth_block(data, later), equal_to[later])
    }

    spec before = @store
    block = data.chunk(i, block_size)
    if not @write_block(address + i, block, found.fingerprints[i], equal_to[i]) { return i }

    // This block's copy may have been written just now, since the others were compared with it.
    id = @store.mapping.copies.get(address + i)
    prove every later in i + 1..found.blocks {
      equal_to[later] == id or @store.is_in(nth_block(data, later), equal_to[later])
    } by {
      store.other_copies_are_kept(before, @store, id, nth_block(data, later), equal_to[later])
    }

    equal_to = without(equal_to, id)
  }

  found.blocks
}

inline fn without(ids: [CopyId; max_blocks], id: CopyId) -> [CopyId; max_blocks] {
  claim every i in 0..max_blocks {
    result[i] == if ids[i] == id { no_copy } else { ids[i] }
  }

  var kept = ids
  for i in 0..max_blocks {
    kept[i] = if ids[i] == id { no_copy } else { ids[i] }
  }

  kept
}

// Returns false, with the address as it was, if there's no room. The fingerprint and `equal_to`
// come from the block's scan.
inline fn Device.write_block(
  edit self,
  address: Int,
  data: [u8],
  print: Fingerprint,
  equal_to: CopyId,
) -> Bool {
  require 0 <= address < @size(), data.size == block_size
  proved require @store.is_in(data, equal_to)
  claim @store.differs_only_at(old @store, address)
  claim @store.storage.differs_only_at(old @store.storage, @store.mapping.copies.get(address))
  claim @contents(address) == if result { data } else { (old self).contents(address) }
  claim result or @has_no_room(address, data)
  claim @has_worked_for(old self, 1)
  claim @usage().physical_used
    <= (old self).usage().physical_used + Int(result and (old self).is_new(address, data))
  claim if data == zeros {
    @store.mapping.copies.get(address) == no_copy
      and @usage().physical_used <= (old self).usage().physical_used
  }

  if is_zero(data) {
    @store.clear(address)
    return true
  }

  var leads = List<Placement>()
  indexed = @look_up(print, edit leads)
  if not leads.is_empty() { @follow(leads) }
  @place(address, data, print, equal_to, indexed)
}

// Asks the index for a usable copy, and adds the leads that it finds on the way.
inline fn Device.look_up(edit self, print: Fingerprint, edit leads: List<Placement>) -> CopyId? {
  @index.find(print, edit leads, (sought, id) => is_usable(@store, @marks, sought, id))
}

// Shares or stores a block that isn't zeros and has been looked up. Returns false if there's no
// room.
inline fn Device.place(
  edit self,
  address: Int,
  data: [u8],
  print: Fingerprint,
  equal_to: CopyId,
  indexed: CopyId?,
) -> Bool {
  require 0 <= address < @size(), data.size == block_size
  proved require data != zeros, @store.is_in(data, equal_to)
  claim @store.differs_only_at(old @store, address)
  claim @contents(address) == if result { data } else { (old self).contents(address) }
  claim result or @has_no_room(address, data)
  claim @store.mapping.keeps_full_copies(old @store.mapping, address)
  claim @store.storage.has_cost(old @store.storage, writes: 1, comparisons: 2)
  claim @index.has_only_recorded(old @index, 1)

  hint = indexed else @next_in_run(address, print)
  id = @store.write(address, data, hint, equal_to) else return false
  @index.note_write(Placement { address, fingerprint: print, id }, is_miss: id != hint)
  if id != hint {
    @marks.note(print, id)
    @successors.forget(id)
  }

  @successors.note(@copy_before(address), id)
  true
}

// Whether the copy could be shared, and is likely to have a block with that fingerprint.
inline fn is_usable(stored: Store, marks: Marks, print: Fingerprint, id: CopyId) -> Bool {
  stored.mapping.can_share(id) and marks.matches(print, id)
}

// The copy that last came after the previous address's, if it's usable for this block. A run that
// was written among many other writers' has gaps in the history that the index can't cross.
inline fn Device.next_in_run(self, address: Int, print: Fingerprint) -> CopyId {
  require address <= @size()

  id = @successors.after(@copy_before(address))
  if is_usable(@store, @marks, print, id) { id } else { no_copy }
}

// Shares the blocks that were stored again before their run was recognized.
fn Device.follow(edit self, leads: [Placement]) {
  proved require every lead in leads { 0 <= lead.address < @size() }
  claim @size() == (old self).size() and @store.storage.has_same_blocks(old @store.storage)
  claim every at in 0..@size() { @contents(at) == (old self).contents(at) }
  claim @usage().physical_used <= (old self).usage().physical_used
  claim @store.storage.has_cost(old @store.storage, writes: 0, comparisons: leads.size)
  claim @index.has_only_recorded(old @index, leads.size)

  for done, lead in leads {
    invariant @store.storage.has_cost(old @store.storage, writes: 0, comparisons: done)
    invariant @index.has_only_recorded(old @index, done)

    if @store.merge(lead.address, lead.id) { @index.record(lead.fingerprint, lead.id) }
  }
}

fn Device.block_count(self, address: Int, bytes: Size) -> Size {
  if bytes % block_size != 0 { fail Error.partial_block }
  @check_range(address, bytes / block_size)
  bytes / block_size
}

fn Device.check_range(self, address: Int, count: Int) {
  if address < 0 or count < 0 or count > @size() - address { fail Error.out_of_range }
}
