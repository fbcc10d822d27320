// Copies a range of blocks by sharing its stored copies.

part of dedup

// A clone's ranges have an address in common. Nothing was changed. It isn't a case of Error, since
// programs that match all of those would no longer build.
pub data Overlap {}

Overlap is Shown {
  fn text(self) -> Text { "the source and the destination overlap" }
}

// Makes `count` blocks at the destination read as those at the source do, by sharing their copies.
// In all else it's a write of those blocks. So one whose count is full may need space, unless an
// earlier clone left a copy of it with room. If the storage fills up, the failure says how many
// were cloned.
pub fn Device.clone(edit self, source: Int, destination: Int, count: Int) fails Error | Overlap {
  spec is_in_range = count >= 0
    and 0 <= source <= (old self).size() - count
    and 0 <= destination <= (old self).size() - count
  spec overlaps = max(source, destination) < min(source, destination) + count
  spec has_room = (old self).has_room_for(source, destination, count)

  claim never panics except [counter.add_one]
  claim terminates
  claim (fails Error.out_of_range) == not is_in_range
  claim (fails Overlap) == (is_in_range and overlaps)
  claim never fails Error.partial_block
  claim if not is_in_range or overlaps or count == 0 { identical(self, old self) }
  claim if succeeds { @is_cloned(old self, source, destination, count) }
  claim if succeeds {
    every i in 0..count { @contents(destination + i) == @contents(source + i) }
  }

  claim if fails Error.no_space(cloned) {
    0 <= cloned < count
      and @is_cloned(old self, source, destination, cloned)
      and @has_full_count(source + cloned)
      and @has_no_room(destination + cloned, @contents(source + cloned))
  }

  claim if is_in_range and not overlaps and has_room { succeeds and @has_stored_nothing(old self) }

  claim @has_worked_for(old self, max(0, count))

  @check_range(source, count)
  @check_range(destination, count)
  if (source - destination).abs() < count { fail Overlap {} }

  var done: Size = 0, leads = List<Placement>()
  while done < count {
    invariant @is_cloned(old self, source, destination, min(done, count))
    invariant @can_afford(old self, min(done, count), leads.size)
    invariant if done == 0 { identical(self, old self) and leads.is_empty() }
    invariant if has_room {
      @has_only_shared(old self, source, destination, min(done, count))
    }

    from = source + done
    to = destination + done
    spec before = self
    spec was_done = done
    prove if has_room { @copy_at(from) == no_copy or @can_share_with(from, to) } by {
      added_addresses_only_rise(old self, @copy_at(from), source, destination, done + 1, count)
    }

    if @store.mapping.copies.get(from) != no_copy {
      // Most of the time goes on fetching each block, to fingerprint it for the index.
      if done + 1 < count { @store.prefetch(from + 1) }
      if not @clone_block(from, to, edit leads) { fail Error.no_space(done) }
      done += 1
    } else if @store.mapping.copies.get(to) != no_copy {
      @store.clear(to)
      done += 1
    } else {
      copies = @store.mapping.copies
      done += max(1, min(copies.skip_zeros(from) - from, copies.skip_zeros(to) - to))
    }

    prove if has_room {
      @has_only_shared(old self, source, destination, min(done, count))
    } by {
      sharing_goes_on(old self, before, self, source, destination, was_done, min(done, count))
    }
  }

  // A lead moves an address to another copy, which may be the source's. So none is followed while
  // the clone could still need that room, and those for other addresses would take the next
  // clone's.
  if leads.is_empty() { return }
  @follow(leads.filter(lead => destination <= lead.address < destination + count))
}

// Clones a block that isn't zeros. Returns false, with the destination as it was, if there's no
// room. Any leads that the index finds are left for the caller.
fn Device.clone_block(edit self, from: Int, to: Int, edit leads: List<Placement>) -> Bool {
  require 0 <= from < @size(), 0 <= to < @size()
  proved require from != to, @store.mapping.copies.get(from) != no_copy
  claim @store.differs_only_at(old @store, to)
  claim @contents(to) == (old self).contents(if result { from } else { to })
  claim result or (@has_full_count(from) and @has_no_room(to, @contents(from)))
  claim @can_afford(old self, 1, leads.size - (old leads).size)

  // Unless its count is full, the source's copy is shared, whatever the index knows.
  claim if (old self).can_share_with(from, to) {
    result and @copy_at(to) == @copy_at(from) and @has_only_pointed(old self, to, @copy_at(from))
  }

  print = fingerprint.of(@store.contents(from))
  own = @store.mapping.copies.get(from)
  indexed = if is_crowded(@store.mapping.references[own]) {
    @look_up(print, edit leads)
  } else {
    own
  }

  if not @store.share(from, to) {
    prove @has_full_count(from)
    hint = @store.twin_with_room(from) else indexed
    is_placed = @place(to, copy @store.contents(from), print, no_copy, hint)
    if is_placed { @store.join_twins(from, to) }
    prove @has_full_count(from)
    return is_placed
  }

  // If the index was asked and knew no copy, this is a miss, and a sample may yet lead to one.
  id = @store.mapping.copies.get(to)
  prove id <= @store.mapping.capacity
  noted = Placement { address: to, fingerprint: print, id: indexed else id }
  @index.note_write(noted, indexed else no_copy)
  @successors.note(@copy_before(to), id)
  true
}

// The index names one copy for a block, and a clone has it name the source's. But if that's
// crowded, the index is asked first, and keeps any other that it knows. Otherwise a write of a
// template that has too many jobs for one copy would store it again, each time that a clone had
// taken the last place in its counts.
fn is_crowded(references: u8) -> Bool { references > max_references / 2 }
