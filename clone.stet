// Copies a range of blocks by sharing its stored copies.

part of dedup

// A clone's ranges have an address in common. Nothing was changed. It isn't a case of Error, since
// programs that match all of those would no longer build.
pub data Overlap {}

Overlap is Shown {
  fn text(self) -> Text { "the source and the destination overlap" }
}

// Makes `count` blocks at the destination read as those at the source do, by sharing their copies.
// In all else it's a write of those blocks. So one whose count is full may need space, unless an
// earlier clone left a copy of it with room. If the storage fills up, the failure says how many
// were cloned.
pub fn Device.clone(edit self, source: Int, destination: Int, count: Int) fails Error | Overlap {
  spec is_in_range = count >= 0
    and 0 <= source <= (old self).size() - count
    and 0 <= destination <= (old self).size() - count
  spec overlaps = max(source, destination) < min(source, destination) + count
  spec has_room = (old self).has_room_for(source, destination, count)

  claim never panics except [counter.add_one]
  claim terminates
  claim (fails Error.out_of_range) == not is_in_range
  claim (fails Overlap) == (is_in_range and overlaps)
  claim never fails Error.partial_block
  claim if not is_in_range or overlaps or count == 0 { identical(self, old self) }
  claim if succeeds { @is_cloned(old self, source, destination, count) }
  claim if succeeds {
    every i in 0..count { @contents(destination + i) == @contents(source + i) }
  }

  claim if fails Error.no_space(cloned) {
    0 <= cloned < count
      and @is_cloned(old self, source, destination, cloned)
      and @has_full_count(source + cloned)
      and @has_no_room(destination + cloned, @contents(source + cloned))
  }

  claim if is_in_range and not overlaps and has_room { succeeds and @has_stored_nothing(old self) }

  claim @has_worked_for(old self, max(0, count))

  @check_range(source, count)
  @check_range(destination, count)
  if (source - destination).abs() < count { fail Overlap {} }

  var done: Size = 0, leads = List<Placement>()
  while done < count {
    invariant @is_partly_cloned(old self, source, destination, count, min(done, count), leads.size)

    spec before = self
    step = @clone_next(source + done, destination + done, count - done, edit leads)
    proof cloning_goes_on(old self, before, self, source, destination, count, done, step)
    done += step else fail Error.no_space(done)
  }

  // A lead names another copy for an address that was written lately. Moving the address there
  // adds to that copy's count, and it may be one of the source's. So leads wait until every block
  // has been cloned, or they could use up room that a later block needs. Those for addresses
  // outside the destination are dropped, since they'd use up room that the next clone needs.
  if leads.is_empty() { return }
  @follow(leads.filter(lead => destination <= lead.address < destination + count))
}

// Clones the first of the blocks that are left, or passes over a stretch that's empty in both
// ranges, which may go on past their ends. Returns how far it went, or none if there's no room.
inline fn Device.clone_next(
  edit self,
  from: Int,
  to: Int,
  left: Size,
  edit leads: List<Placement>,
) -> Size? {
  require 0 <= from <= @size() - left, 0 <= to <= @size() - left
  proved require 0 < left <= (from - to).abs()
  claim @has_taken_step(old self, from, to, left, result)
  claim if result is some(blocks) { 0 < blocks <= @size() - from }
  claim @can_afford(old self, 1, leads.size - (old leads).size)

  if @store.mapping.copies.get(from) != no_copy {
    // Most of the time goes on fetching each block, to fingerprint it for the index.
    if left > 1 { @store.prefetch(from + 1) }
    if @clone_block(from, to, edit leads) { 1 } else { none }
  } else if @store.mapping.copies.get(to) != no_copy {
    @store.clear(to)
    1
  } else {
    // Stretches that hold no data are passed over at once, and other empty addresses one by one.
    copies = @store.mapping.copies
    max(1, min(copies.skip_zeros(from) - from, copies.skip_zeros(to) - to))
  }
}

// Clones a block that isn't zeros. Returns false, with the destination as it was, if there's no
// room. Any leads that the index finds are left for the caller.
fn Device.clone_block(edit self, from: Int, to: Int, edit leads: List<Placement>) -> Bool {
  require 0 <= from < @size(), 0 <= to < @size()
  proved require from != to, @store.mapping.copies.get(from) != no_copy
  claim @store.differs_only_at(old @store, to)
  claim @contents(to) == (old self).contents(if result { from } else { to })
  claim result or (@has_full_count(from) and @has_no_room(to, @contents(from)))
  claim @can_afford(old self, 1, leads.size - (old leads).size)

  // Unless its count is full, the source's copy is shared, whatever the index knows.
  claim if (old self).can_share_with(from, to) {
    result and @copy_at(to) == @copy_at(from) and @has_only_pointed(old self, to, @copy_at(from))
  }

  print = fingerprint.of(@store.contents(from))
  indexed = @copy_for_index(from, print, edit leads)
  if not @store.share(from, to) { return @clone_full_copy(from, to, print, indexed) }
  @note_shared(to, print, indexed)
  true
}

// The copy that the index is to name for an address's block, or none if it was asked and knew none.
//
// The index names one copy for a block, and a clone has it name the source's. But if that's
// crowded, the index is asked first, and keeps any other that it knows. Otherwise a write of a
// template that has too many jobs for one copy would store it again, each time that a clone had
// taken the last place in its counts.
inline fn Device.copy_for_index(
  edit self,
  address: Int,
  print: Fingerprint,
  edit leads: List<Placement>,
) -> CopyId? {
  require 0 <= address < @size()

  own = @store.mapping.copies.get(address)
  if is_crowded(@store.mapping.references[own]) { @look_up(print, edit leads) } else { own }
}

fn is_crowded(references: u8) -> Bool { references > max_references / 2 }

// Writes the block of an address whose count is full. It shares a twin that has room, or else the
// index's copy, and is stored again if there's neither. Returns false if there's no room for that.
inline fn Device.clone_full_copy(
  edit self,
  from: Int,
  to: Int,
  print: Fingerprint,
  indexed: CopyId?,
) -> Bool {
  require 0 <= from < @size(), 0 <= to < @size()
  proved require @has_full_count(from), @copy_at(to) != @copy_at(from)
  claim @has_full_count(from)

  hint = @store.twin_with_room(from) else indexed
  if not @place(to, copy @store.contents(from), print, no_copy, hint) { return false }
  @store.join_twins(from, to)
  true
}

// Notes an address that has just been given the source's copy, as a write of its block would.
inline fn Device.note_shared(edit self, address: Int, print: Fingerprint, indexed: CopyId?) {
  require 0 <= address < @size()

  // If the index knew no copy, it's told of this one. That's a miss, so a later sample may yet
  // lead the address to another.
  shared = @store.mapping.copies.get(address)
  noted = Placement { address, fingerprint: print, id: indexed else shared }
  @index.note_write(noted, is_miss: indexed is none)
  @successors.note(@copy_before(address), shared)
}
