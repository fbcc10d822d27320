// Keeps track of copies that have the same bytes, so that a clone of a full one finds another with
// room, whatever the index knows. A family is a set of such twins. Most copies aren't in one.

must not panic

import ./mapping { CopyId, max_references }

type Family = u64

pub type Twins {
  families: Map<CopyId, Family> = Map(),
  with_room: Map<Family, Set<CopyId>> = Map(),  // A family whose counts are all full is left out.
  next_family: Family = 0,
}

pub fn Twins.new() -> Twins { Twins {} }

pub fn Twins.has(self, id: CopyId) -> Bool { @families.has(id) }

// A copy in this one's family whose count isn't full.
pub fn Twins.find_room(self, id: CopyId) -> CopyId? {
  open = try @with_room.get(try @families.get(id))
  if open.is_empty() { none } else { open.key_at(0) }
}

// Notes that two copies in use have the same bytes. If each is in a family already, they stay
// there.
pub fn Twins.join(edit self, first: CopyId, second: CopyId, references: [u8]) {
  require first < references.size, second < references.size

  family = @families.get(first) else @families.get(second) else @next_family
  if family == @next_family { @next_family +%= 1 }
  for id in [first, second] {
    if @has(id) { continue }
    @families[id] = family
    @set_room(id, references[id] < max_references)
  }
}

// This is for a copy that's freed, or that gets other bytes.
pub fn Twins.leave(edit self, id: CopyId) {
  @set_room(id, false)
  _ = @families.swap_remove(id)
}

// Notes a copy's count, each time that it has gone up or down by one.
pub inline fn Twins.recount(edit self, id: CopyId, count: u8) {
  if @families.is_empty() { return }
  if count == 0 { @leave(id) }
  if count >= max_references - 1 { @set_room(id, count < max_references) }
}

fn Twins.set_room(edit self, id: CopyId, has_room: Bool) {
  family = copy @families.get(id) else return
  if has_room {
    @with_room.get_or_insert_by(family, () => Set<CopyId>()).add(id)
  } else if edit @with_room.get(family) is some(open) {
    open.swap_remove(id)
    if open.is_empty() { _ = @with_room.swap_remove(family) }
  }
}
