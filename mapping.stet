// Keeps track of which stored copy each address refers to, and of which copies are free.

// Among other things, this proves that no reference count overflows or drops below zero.
must not panic

import ./sparse_list { SparseList }

// The number of a stored copy. They start at 1.
pub type CopyId = u32

// What an address refers to when it holds zeros. It isn't counted, so it never fills up.
pub const no_copy: CopyId = 0

// How many addresses can share one copy, which keeps a reference count to a byte.
pub const max_references = 255

// How many copies there's room for. A CopyId limits that to 16 TiB.
pub type Capacity = Int where 0 <= it <= 0xffff_ffff

pub type Mapping {
  pub readonly copies: SparseList,    // By address.
  pub readonly references: List<u8>,  // By copy, from no_copy to the highest that's been used.
  pub readonly free: List<CopyId>,    // Those above the highest are free too.
  pub readonly capacity: Capacity,
  pub readonly mapped: Int,
}
  claim 1 <= @references.size <= @capacity + 1 and @references[0] == 0
  claim every id in @copies.items() { id < @references.size }
  claim every id in @free { 1 <= id < @references.size }

  // Each reference count is exact.
  claim every id in 1..@references.size {
    @references[id] == @copies.items().count(each => each == id)
  }

  // A copy is free exactly when nobody refers to it, and is never handed out twice.
  claim every id in 1..@references.size {
    @free.count(each => each == id) == if @references[id] == 0 { 1 } else { 0 }
  }

  // The totals that are reported are the real ones.
  claim @mapped == @copies.items().count(id => id != no_copy)
  claim @references.size - 1 - @free.size == @references.count(count => count != 0)

pub fn Mapping.new(addresses: Size, capacity: Capacity) -> Mapping {
  claim result.copies.size == addresses and result.capacity == capacity
  claim every id in result.copies.items() { id == no_copy }
  claim result.used() == 0

  Mapping { copies: SparseList(addresses), references: [0], free: [], capacity, mapped: 0 }
}

// Works out the counts and the free copies for a map that was saved. Returns none if it has a copy
// that there's no room for, or one with too many addresses.
pub fn Mapping.restore(take copies: SparseList, capacity: Capacity) -> Mapping? {
  claim if result is some(restored) {
    restored.capacity == capacity
      and restored.references.size <= capacity + 1
      and restored.copies.items() == (old copies).items()
  }

  (references, mapped) = try count_references(copies, capacity)

  // The lowest is handed out first.
  var free = List<CopyId>()
  for id in reverse 1..references.size {
    invariant every each in free { id <= each < references.size }
    invariant every later in id..references.size {
      free.count(each => each == later) == Int(references[later] == 0)
    }

    invariant references.size - id - free.size == references[id..].count(count => count != 0)

    if references[id] == 0 { free.push(u32(id)) }
  }

  Mapping { copies, references, free, capacity, mapped }
}

// Returns each copy's count, and their total.
fn count_references(copies: SparseList, capacity: Capacity) -> (List<u8>, Int)? {
  claim if result is some((counts, total)) {
    counts.size <= capacity + 1 and are_counts(counts, total, copies.items())
  }

  var references: List<u8> = [0], mapped = 0, done = 0
  loop {
    // The counts are right for the addresses so far, and each step below extends that.
    invariant are_counts(references, mapped, copies.items()[..done])
    decreases copies.size - done

    address = copies.next_nonzero(done)
    proof zeros_add_nothing(references, mapped, copies.items(), done, address)
    if address == copies.size { return (references, mapped) }
    id = copies.get(address)
    if id > capacity or references.get(id) == max_references { return none }
    spec before = references
    references.grow_to(Int(id) + 1, 0)
    references[id] += 1
    proof one_more_is_counted(before, references, mapped, copies.items(), address)
    mapped += 1
    done = address + 1
  }
}

// The number of copies that somebody refers to.
pub fn Mapping.used(self) -> Int { @references.size - 1 - @free.size }

// Whether the number, which may be any, is that of a copy in use that has room for one more
// address.
pub fn Mapping.can_share(self, id: CopyId) -> Bool {
  id < @references.size and 0 < @references[id] < max_references
}

// Whether the number, which may be any, is that of a copy that somebody refers to.
pub fn Mapping.is_in_use(self, number: Size) -> Bool {
  number < @references.size and @references[number] > 0
}

// Whether the address has a copy that no other address refers to.
pub fn Mapping.is_sole_owner(self, address: Int) -> Bool {
  require 0 <= address < @copies.size

  @references[@copies.get(address)] == 1
}

// Makes the address refer to a copy that's in use, or to none. Returns the one that it had.
pub inline fn Mapping.point(edit self, address: Int, id: CopyId) -> ignorable CopyId {
  require 0 <= address < @copies.size
  require id == no_copy or @can_share(id)
  claim @capacity == (old self).capacity and @used() <= (old self).used()
  claim is_changed_at((old @copies).items(), @copies.items(), address, id)
  claim @has_only_pointed(old self, address, id) and result == (old @copies).get(address)

  if id != no_copy {
    @references[id] += 1
    @mapped += 1
  }

  previous = @copies.replace(address, id)
  if previous != no_copy {
    @references[previous] -= 1
    @mapped -= 1
    if @references[previous] == 0 { @free.push(previous) }
  }

  previous
}

// Gives the address a copy that it can overwrite: the one that it has, unless that's shared.
// Returns none if that takes a free copy and there isn't one.
pub fn Mapping.make_private(edit self, address: Int) -> CopyId? {
  require 0 <= address < @copies.size
  claim (result is none)
    == ((old self).used() == @capacity and not (old self).is_sole_owner(address))
  claim @capacity == (old self).capacity
  claim @used() <= (old self).used() + Int(not (old self).is_sole_owner(address))
  claim if result is some(id) {
    1 <= id <= @capacity
      and is_changed_at((old @copies).items(), @copies.items(), address, id)
      and every other, theirs in @copies.items() { other == address or theirs != id }
  } else {
    identical(self, old self)
  }

  if @is_sole_owner(address) { return @copies.get(address) }
  if @free.is_empty() and @references.size <= @capacity {
    spec fresh = @references.size
    proof count_range(@copies.items(), each => each == fresh)
    prove @copies.items().count(each => each == fresh) == 0
    @free.push(u32(@references.size))
    @references.push(0)
  }

  id = try @free.pop()

  // A free copy's count is 0, so no address has it.
  prove @references[id] == 0
  proof count_range(@copies.items(), each => each == id)
  @references[id] = 1

  // The previous copy was shared, so it stays in use.
  previous = @copies.replace(address, id)
  if previous == no_copy { @mapped += 1 } else { @references[previous] -= 1 }

  id
}

pub fn Mapping.start_changes(edit self) {
  claim @capacity == old @capacity and @copies.items() == (old @copies).items()

  @copies.start_changes()
}

// Whether each full copy but the address's own is still full, and still has its addresses.
pub spec fn Mapping.keeps_full_copies(self, before: Mapping, address: Int) -> Bool {
  0 <= address < @copies.size
    and @copies.size == before.copies.size
    and every other in 0..@copies.size {
      id = before.copies.get(other)
      if id != before.copies.get(address) and before.references[id] == max_references {
        @copies.get(other) == id and @references[id] == max_references
      }
    }
}

// Whether no other address has moved, and no count has risen but that copy's, for this address.
pub spec fn Mapping.has_only_pointed(self, before: Mapping, address: Int, id: CopyId) -> Bool {
  0 <= address < before.copies.size
    and @copies.size == before.copies.size
    and @references.size == before.references.size
    and (every at in 0..@copies.size { at == address or @copies.get(at) == before.copies.get(at) })
    and every each in 1..@references.size {
      @references[each]
        <= before.references[each] + Int(each == id and before.copies.get(address) != id)
    }
}

pub spec fn is_changed_at(before: [CopyId], after: [CopyId], address: Int, id: CopyId) -> Bool {
  after.size == before.size and every at in 0..after.size {
    after[at] == if at == address { id } else { before[at] }
  }
}

// Whether each copy's count, and the total, are those of these addresses' copies.
spec fn are_counts(references: [u8], total: Int, ids: [CopyId]) -> Bool {
  references.size >= 1
    and references[0] == 0
    and total == ids.count(id => id != no_copy)
    and (every id in ids { id < references.size })
    and every id in 1..references.size { references[id] == ids.count(each => each == id) }
}

proof fn zeros_add_nothing(references: [u8], total: Int, ids: [CopyId], from: Int, to: Int) {
  require 0 <= from <= to <= ids.size, every at in from..to { ids[at] == no_copy }
  require are_counts(references, total, ids[..from])
  claim are_counts(references, total, ids[..to])

  if from < to { zeros_add_nothing(references, total, ids, from, to - 1) }
}

proof fn one_more_is_counted(before: [u8], after: [u8], total: Int, ids: [CopyId], at: Int) {
  require 0 <= at < ids.size, ids[at] != no_copy, are_counts(before, total, ids[..at])
  require after.size == max(before.size, ids[at] + 1)
  require every id in 0..after.size { after[id] == (before.get(id) else 0) + Int(id == ids[at]) }
  claim are_counts(after, total + 1, ids[..at + 1])
}
