// Copies a range of blocks by sharing its stored copies.

part of dedup

// A clone's ranges have an address in common. Nothing was changed. It isn't a case of Error, since
// programs that match all of those would no longer build.
pub data Overlap {}

Overlap is Shown {
  fn text(self) -> Text { "the source and the destination overlap" }
}

// Makes `count` blocks at the destination read as those at the source do, by sharing their copies.
// In all else it's a write of those blocks. So one whose count is full may need space, and if the
// storage fills up, the failure says how many were cloned.
pub fn Device.clone(edit self, source: Int, destination: Int, count: Int) fails Error | Overlap {
  @check_range(source, count)
  @check_range(destination, count)
  if (source - destination).abs() < count { fail Overlap {} }

  var done: Size = 0
  while done < count {
    from = source + done
    to = destination + done
    if @store.mapping.copies.get(from) != no_copy {
      // Most of the time goes on fetching each block, to fingerprint it for the index.
      if done + 1 < count { @store.prefetch(from + 1) }
      if not @clone_block(from, to) { fail Error.no_space(done) }
      done += 1
    } else if @store.mapping.copies.get(to) != no_copy {
      @store.clear(to)
      done += 1
    } else {
      copies = @store.mapping.copies
      done += max(1, min(copies.skip_zeros(from) - from, copies.skip_zeros(to) - to))
    }
  }
}

// Clones a block that isn't zeros. Returns false, with the destination as it was, if there's no
// room.
fn Device.clone_block(edit self, from: Int, to: Int) -> Bool {
  require 0 <= from < @size(), 0 <= to < @size()

  print = fingerprint.of(@store.contents(from))
  own = @store.mapping.copies.get(from)
  indexed = if is_crowded(@store.mapping.references[own]) { @look_up(print) } else { own }
  if not @store.share(from, to) {
    return @place(to, copy @store.contents(from), print, no_copy, indexed)
  }

  // If the index was asked and knew no copy, this is a miss, and a sample may yet lead to one.
  id = @store.mapping.copies.get(to)
  noted = Placement { address: to, fingerprint: print, id: indexed else id }
  @index.note_write(noted, indexed else no_copy)
  @successors.note(@copy_before(to), id)
  true
}

// The index names one copy for a block, and a clone has it name the source's. But if that's
// crowded, the index is asked first, and keeps any other that it knows. Otherwise a template with
// too many jobs for one copy would be stored again each time that a job took the last place in its
// counts.
fn is_crowded(references: u8) -> Bool { references > max_references / 2 }
