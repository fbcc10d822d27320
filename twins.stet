// Keeps track of copies that have the same bytes, so that a clone of a full one finds another with
// room, whatever the index knows. A family is a set of such twins. Most copies aren't in one.

must not panic

import ./mapping { CopyId, max_references }

type Family = u64

const no_family: Family = 0

pub type Twins {
  families: List<Family> = [],                  // By copy, up to the highest that has been in one.
  with_room: Map<Family, Set<CopyId>> = Map(),  // A family whose counts are all full is left out.
  latest: Family = no_family,
}

pub fn Twins.new() -> Twins { Twins {} }

fn Twins.family_of(self, id: CopyId) -> Family { @families.get(id) else no_family }

fn Twins.has(self, id: CopyId) -> Bool { @family_of(id) != no_family }

// A copy in this one's family whose count isn't full.
pub fn Twins.find_room(self, id: CopyId) -> CopyId? {
  open = try @with_room.get(@family_of(id))
  if open.is_empty() { none } else { open.key_at(0) }
}

// Notes that two copies in use have the same bytes. If each is in a family already, they stay
// there.
pub fn Twins.join(edit self, first: CopyId, second: CopyId, references: [u8]) {
  require first < references.size, second < references.size

  var family = @family_of(if @has(first) { first } else { second })
  if family == no_family {
    @latest +%= 1  // It would take centuries to wrap.
    family = @latest
  }

  for id in [first, second] {
    if @has(id) { continue }
    @families.grow_to(Int(id) + 1, no_family)
    @families[id] = family
    @set_room(id, references[id] < max_references)
  }
}

// Notes a copy's count, each time that it has gone up or down by one.
pub inline fn Twins.recount(edit self, id: CopyId, count: u8) {
  if not @has(id) { return }
  if count == 0 { @leave(id) }
  if count >= max_references - 1 { @set_room(id, count < max_references) }
}

// Notes that a copy is being written. It only stays in its family if its bytes stay the same.
pub inline fn Twins.rewrite(edit self, id: CopyId, before: [u8], after: [u8]) {
  if @has(id) and before != after { @leave(id) }
}

fn Twins.leave(edit self, id: CopyId) {
  if not @has(id) { return }
  @set_room(id, false)
  @families[id] = no_family
}

fn Twins.set_room(edit self, id: CopyId, has_room: Bool) {
  family = @family_of(id)
  if has_room {
    @with_room.get_or_insert_by(family, () => Set<CopyId>()).add(id)
  } else if edit @with_room.get(family) is some(open) {
    open.swap_remove(id)
    if open.is_empty() { _ = @with_room.swap_remove(family) }
  }
}
