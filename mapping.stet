// Keeps track of which stored copy each address refers to, and of which copies are free.

// Among other things, this proves that no reference count overflows or drops below zero.
must not panic

import ./sparse_list { SparseList }

// The number of a stored copy. They start at 1.
pub type CopyId = u32

// What an address refers to when it holds zeros. It isn't counted, so it never fills up.
pub const no_copy: CopyId = 0

// How many addresses can share one copy, which keeps a reference count to a byte.
pub const max_references = 255

// How many copies there's room for. A CopyId limits that to 16 TiB.
pub type Capacity = Int where 0 <= it <= 0xffff_ffff

pub type Mapping {
  pub readonly copies: SparseList,    // By address.
  pub readonly references: List<u8>,  // By copy, from no_copy to the highest that's been used.
  pub readonly free: List<CopyId>,    // Those above the highest are free too.
  pub readonly capacity: Capacity,
  pub readonly mapped: Int,
}
  claim 1 <= @references.size <= @capacity + 1 and @references[0] == 0
  claim every id in @copies.items() { id < @references.size }
  claim every id in @free { 1 <= id < @references.size }

  // Each reference count is exact.
  claim every id in 1..@references.size {
    @references[id] == @copies.items().count(each => each == id)
  }

  // A copy is free exactly when nobody refers to it, and is never handed out twice.
  claim every id in 1..@references.size {
    @free.count(each => each == id) == if @references[id] == 0 { 1 } else { 0 }
  }

  // The totals that are reported are the real ones.
  claim @mapped == @copies.items().count(id => id != no_copy)
  claim @references.size - 1 - @free.size == @references.count(count => count != 0)

pub fn Mapping.new(addresses: Size, capacity: Capacity) -> Mapping {
  claim result.copies.size == addresses and result.capacity == capacity
  claim every id in result.copies.items() { id == no_copy }
  claim result.used() == 0

  Mapping { copies: SparseList(addresses), references: [0], free: [], capacity, mapped: 0 }
}

// The number of copies that somebody refers to.
pub fn Mapping.used(self) -> Int { @references.size - 1 - @free.size }

// Whether the number, which may be any, is that of a copy in use that has room for one more
// address.
pub fn Mapping.can_share(self, id: CopyId) -> Bool {
  id < @references.size and 0 < @references[id] < max_references
}

// Whether the address has a copy that no other address refers to.
pub fn Mapping.is_sole_owner(self, address: Int) -> Bool {
  require 0 <= address < @copies.size

  @references[@copies.get(address)] == 1
}

// Makes the address refer to a copy that's in use, or to none.
pub inline fn Mapping.point(edit self, address: Int, id: CopyId) {
  require 0 <= address < @copies.size
  require id == no_copy or @can_share(id)
  claim @capacity == (old self).capacity and @used() <= (old self).used()
  claim is_changed_at((old @copies).items(), @copies.items(), address, id)

  if id != no_copy {
    @references[id] += 1
    @mapped += 1
  }

  previous = @copies.replace(address, id)
  if previous != no_copy {
    @references[previous] -= 1
    @mapped -= 1
    if @references[previous] == 0 { @free.push(previous) }
  }
}

// Gives the address a copy that it can overwrite: the one that it has, unless that's shared.
// Returns none if that takes a free copy and there isn't one.
pub fn Mapping.make_private(edit self, address: Int) -> CopyId? {
  require 0 <= address < @copies.size
  claim (result is none)
    == ((old self).used() == @capacity and not (old self).is_sole_owner(address))
  claim @capacity == (old self).capacity
  claim @used() <= (old self).used() + Int(not (old self).is_sole_owner(address))
  claim if result is some(id) {
    1 <= id <= @capacity
      and is_changed_at((old @copies).items(), @copies.items(), address, id)
      and every other, theirs in @copies.items() { other == address or theirs != id }
  } else {
    identical(self, old self)
  }

  if @is_sole_owner(address) { return @copies.get(address) }
  if @free.is_empty() and @references.size <= @capacity {
    spec fresh = @references.size
    proof count_range(@copies.items(), each => each == fresh)
    prove @copies.items().count(each => each == fresh) == 0
    @free.push(u32(@references.size))
    @references.push(0)
  }

  id = try @free.pop()

  // A free copy's count is 0, so no address has it.
  prove @references[id] == 0
  proof count_range(@copies.items(), each => each == id)
  @references[id] = 1

  // The previous copy was shared, so it stays in use.
  previous = @copies.replace(address, id)
  if previous == no_copy { @mapped += 1 } else { @references[previous] -= 1 }
  id
}

pub fn Mapping.start_changes(edit self) {
  claim @capacity == old @capacity and @copies.items() == (old @copies).items()

  @copies.start_changes()
}

pub spec fn is_changed_at(before: [CopyId], after: [CopyId], address: Int, id: CopyId) -> Bool {
  after.size == before.size and every at in 0..after.size {
    after[at] == if at == address { id } else { before[at] }
  }
}
