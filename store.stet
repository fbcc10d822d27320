// The data itself: what each address holds, and the only code that changes it.
//
// The index merely hints at a copy that may hold the same bytes. Everything here is right for any
// hint, so a fingerprint that collides or has gone stale can only cost space.

must only panic explicitly

import ./block { block_size, is_zero, zeros }
import ./fingerprint { Fingerprint }
import ./mapping { Capacity, CopyId, Mapping, no_copy }
import ./sparse_list { SparseList }
import ./storage { Storage }
import ./twins { Twins }

const cache_line = 64

// A copy's number is its block on the storage. The block for no_copy is never written, so it reads
// as zeros. The twins are told whenever a copy's count or bytes change, by `point` and `write`.
pub type Store { pub readonly mapping: Mapping, pub readonly storage: Storage, twins: Twins }
  claim @storage.size == @mapping.capacity + 1
  claim @storage.block(no_copy) == zeros

  // Zeros take no data space: no copy that an address refers to holds them.
  claim every id in @mapping.copies.items() { id == no_copy or @storage.block(id) != zeros }

pub fn Store.new(addresses: Size, capacity: Capacity) -> Store {
  claim result.size() == addresses
  claim every address in 0..addresses { result.contents(address) == zeros }

  Store { mapping: Mapping(addresses, capacity), storage: Storage(capacity + 1), twins: Twins() }
}

// Puts a store together from a map and blocks that were saved, given each copy's fingerprint.
// Returns none if they'd break one of its rules.
pub fn Store.restore(
  take copies: SparseList,
  take storage: Storage,
  prints: [Fingerprint],
) -> Store? {
  require storage.size > 0
  claim if result is some(restored) {
    restored.mapping.copies.items() == (old copies).items()
      and restored.storage.has_same_blocks(old storage)
      and restored.storage.writes == 0
      and restored.storage.comparisons == 0
  }

  storage.reset_work()
  mapping = try Mapping.restore(copies, storage.size - 1)
  if not is_zero(storage.block(no_copy)) { return none }
  for id, count in mapping.references {
    if count > 0 and is_zero(storage.block(id)) { return none }
  }

  prove every id in mapping.copies.items() { id == no_copy or mapping.references[id] > 0 }

  found = find_twins(mapping, storage, prints)
  Store { mapping, storage, twins: found }
}

// Joins all the copies in use that have the same bytes, given each copy's fingerprint. It only
// reads those whose fingerprints are equal.
fn find_twins(mapping: Mapping, storage: Storage, prints: [Fingerprint]) -> Twins {
  require mapping.capacity < storage.size

  var found = Twins(), first_with_print = Map<Fingerprint, CopyId>()

  // This is only for fingerprints that collide, since it has to hash the whole block again.
  var first_with_bytes = Map<[u8], CopyId>()
  for number, print in prints {
    invariant every _, id in first_with_print { id < mapping.references.size }
    invariant every _, id in first_with_bytes { id < mapping.references.size }

    if not mapping.is_in_use(number) { continue }
    id = u32(number)
    var first = copy first_with_print.get_or_insert(print, id)
    if first != id and storage.block(first) != storage.block(id) {
      first = first_with_bytes.get_or_insert(storage.block(id), id)
    }

    if first != id { found.join(first, id, mapping.references) }
  }

  found
}

// The number of addresses.
pub fn Store.size(self) -> Size { @mapping.copies.size }

pub fn Store.contents(self, address: Int) -> [u8] {
  require 0 <= address < @size()

  @storage.block(@mapping.copies.get(address))
}

// Starts to fetch all of an address's block.
pub fn Store.prefetch(self, address: Int) {
  require 0 <= address < @size()

  data = @contents(address)
  for at in 0..block_size by cache_line { data.prefetch(at) }
}

// Makes an address refer to a copy that's in use, or to none.
inline fn Store.point(edit self, address: Int, id: CopyId) {
  require 0 <= address < @size()
  require id == no_copy or @mapping.can_share(id)

  if id != no_copy { @twins.recount(id, @mapping.references[id] + 1) }
  previous = @mapping.point(address, id)
  if previous != no_copy { @twins.recount(previous, @mapping.references[previous]) }
}

// Makes an address hold zeros.
pub fn Store.clear(edit self, address: Int) {
  require 0 <= address < @size()
  claim @differs_only_at(old self, address) and @contents(address) == zeros
  claim @mapping.copies.get(address) == no_copy and @mapping.used() <= (old self).mapping.used()
  claim @mapping.has_only_pointed(old @mapping, address, no_copy)

  @point(address, no_copy)
}

// Makes an address hold data that isn't all zeros, and returns the copy that has it. That's the
// hinted copy if its bytes are the same and its count isn't full. Returns none, with nothing
// changed, if there's no room for a copy that's needed. `equal_to` is a copy that the data has
// already been compared with.
pub inline fn Store.write(
  edit self,
  address: Int,
  data: [u8],
  hint: CopyId,
  equal_to: CopyId = no_copy,
) -> CopyId? {
  require 0 <= address < @size(), data.size == block_size
  proved require data != zeros, @is_in(data, equal_to)
  claim @differs_only_at(old self, address)
  claim @contents(address) == if result is none { (old self).contents(address) } else { data }
  claim @storage.differs_only_at(old @storage, @mapping.copies.get(address))
  claim if result is some(id) { id == @mapping.copies.get(address) }
  claim @storage.has_cost(old @storage, writes: 1, comparisons: 2)
  claim if result is none {
    @mapping.used() == @mapping.capacity
      and not @mapping.is_sole_owner(address)
      and data != (old self).contents(address)
  }

  claim @mapping.used()
    <= (old self).mapping.used() + Int(result is not none and data != (old self).contents(address))
  claim if (old self).mapping.can_share(hint) and (old self).storage.block(hint) == data {
    result == hint
  }

  claim @mapping.keeps_full_copies(old @mapping, address)

  if @mapping.can_share(hint) and @storage.holds(hint, data, hint == equal_to) {
    @point(address, hint)
    return hint
  }

  // Writing what an address already holds mustn't split it from a shared copy, even one whose count
  // is full or that the index has forgotten.
  current = @mapping.copies.get(address)
  if @mapping.references[current] > 1 and @storage.holds(current, data, current == equal_to) {
    return current
  }

  id = try @mapping.make_private(address)
  @twins.recount(current, @mapping.references[current])
  @twins.rewrite(id, @storage.block(id), data)
  @storage.write(id, data)
  id
}

// Moves an address from its copy to the hinted one, if that has the same bytes and its count isn't
// full. Returns whether it did.
pub fn Store.merge(edit self, address: Int, hint: CopyId) -> Bool {
  require 0 <= address < @size()
  claim @differs_only_at(old self, address) and @contents(address) == (old self).contents(address)
  claim @storage.has_same_blocks(old @storage) and @mapping.used() <= (old self).mapping.used()
  claim @storage.has_cost(old @storage, writes: 0, comparisons: 1)

  own = @mapping.copies.get(address)
  if hint == own or own == no_copy { return false }
  if not (@mapping.can_share(hint) and @storage.are_equal(own, hint)) { return false }
  @point(address, hint)
  true
}

// Gives an address the copy that another has, so there's nothing to compare. Returns false, with
// nothing changed, if that would take its count past full.
pub fn Store.share(edit self, from: Int, to: Int) -> Bool {
  require 0 <= from < @size(), 0 <= to < @size()
  claim @differs_only_at(old self, to) and identical(@storage, old @storage)
  claim @mapping.used() <= (old self).mapping.used()
  claim if result {
    @contents(to) == (old self).contents(from)
      and @mapping.copies.get(to) == @mapping.copies.get(from)
      and @mapping.has_only_pointed(old @mapping, to, @mapping.copies.get(from))
  } else {
    identical(self, old self)
      and @mapping.copies.get(to) != @mapping.copies.get(from)
      and @mapping.references[@mapping.copies.get(from)] == mapping.max_references
  }

  id = @mapping.copies.get(from)
  if id == @mapping.copies.get(to) { return true }
  if id != no_copy and not @mapping.can_share(id) { return false }
  @point(to, id)
  true
}

// A copy whose count isn't full, and that's likely to have the same bytes as the address's.
pub fn Store.twin_with_room(self, address: Int) -> CopyId? {
  require 0 <= address < @size()

  @twins.find_room(@mapping.copies.get(address))
}

// Notes that two addresses hold the same bytes, which aren't zeros. A twin is only ever a hint.
pub fn Store.join_twins(edit self, first: Int, second: Int) {
  require 0 <= first < @size(), 0 <= second < @size()

  @twins.join(@mapping.copies.get(first), @mapping.copies.get(second), @mapping.references)
}

// Forgets which addresses and copies have changed, and notes those that do from now on.
pub fn Store.start_changes(edit self) {
  claim @size() == (old self).size() and @mapping.capacity == (old @mapping).capacity
  claim every address in 0..@size() { @contents(address) == (old self).contents(address) }

  @mapping.start_changes()
  @storage.start_changes()
}

// Whether the copy has these bytes. It's true of no_copy, which stands for nothing known.
pub spec fn Store.is_in(self, data: [u8], id: CopyId) -> Bool {
  id == no_copy or (id < @storage.size and @storage.block(id) == data)
}

// Whether every other address holds what it held before.
pub spec fn Store.differs_only_at(self, before: Store, address: Int) -> Bool {
  @size() == before.size() and every other in 0..@size() {
    other == address or @contents(other) == before.contents(other)
  }
}

// What a comparison found stays true while another copy is written.
pub proof fn other_copies_are_kept(
  before: Store,
  after: Store,
  written: CopyId,
  data: [u8],
  id: CopyId,
) {
  require after.storage.differs_only_at(before.storage, written), before.is_in(data, id)
  claim id == written or after.is_in(data, id)
}
