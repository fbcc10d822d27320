// What holds partway through a clone, and lemmas for the claims on `Device.clone`.

part of dedup

// Whether this is `start` after the first `done` blocks of a clone, with that many leads waiting.
spec fn Device.is_partly_cloned(
  self,
  start: Device,
  source: Int,
  destination: Int,
  count: Int,
  done: Int,
  leads: Int,
) -> Bool {
  0 <= done <= count
    and @is_cloned(start, source, destination, done)
    and @can_afford(start, done, leads)
    and (if done == 0 { identical(self, start) and leads == 0 })
    and if start.has_room_for(source, destination, count) {
      @has_only_shared(start, source, destination, done)
    }
}

// Whether that many blocks have been cloned since, or else none for want of room. If the first
// block had no copy, or one that could be shared, that's all that was done with it.
spec fn Device.has_taken_step(
  self,
  before: Device,
  from: Int,
  to: Int,
  left: Int,
  blocks: Int?,
) -> Bool {
  @is_cloned(before, from, to, min(blocks else 0, left))
    and (if blocks is none { @has_full_count(from) and @has_no_room(to, @contents(from)) })
    and if before.copy_at(from) == no_copy or before.can_share_with(from, to) {
      blocks is not none and @has_only_pointed(before, to, before.copy_at(from))
    }
}

// Whether one address's copy has room for another address, or has it already.
spec fn Device.can_share_with(self, from: Int, to: Int) -> Bool {
  not @has_full_count(from) or @copy_at(to) == @copy_at(from)
}

// Whether nothing has been stored, no other address has moved, and only that copy's count has
// risen.
spec fn Device.has_only_pointed(self, before: Device, address: Int, id: CopyId) -> Bool {
  @has_stored_nothing(before) and @store.mapping.has_only_pointed(before.store.mapping, address, id)
}

// Whether nothing has been stored, and the map has changed by no more than cloning that many
// blocks.
spec fn Device.has_only_shared(
  self,
  before: Device,
  source: Int,
  destination: Int,
  count: Int,
) -> Bool {
  now = @store.mapping.references
  was = before.store.mapping.references
  @has_stored_nothing(before)
    and @size() == before.size()
    and now.size == was.size
    and (every at in 0..@size() {
      destination <= at < destination + count or @copy_at(at) == before.copy_at(at)
    })
    and every id in 1..now.size {
      now[id] <= was[id] + before.added_addresses(id, source, destination, count)
    }
}

// Whether the work since leaves enough, of what that many blocks may cost, to follow the leads.
//
// Following a lead takes a comparison, and adds an entry to the history. A block adds one entry of
// its own, and can find a lead for each of the last 1,024 writes, which makes 1,025 entries. A page
// is written at most once in 16 entries, so that's the 65 page writes of `has_worked_for`.
spec fn Device.can_afford(self, before: Device, blocks: Int, leads: Int) -> Bool {
  now = @work()
  was = before.work()
  now.data_writes - was.data_writes <= blocks
    and now.comparisons - was.comparisons + leads <= 1026 * blocks
    and now.index_reads - was.index_reads <= 34 * blocks
    and @index.history.progress() - before.index.history.progress() + leads <= 1025 * blocks
    and @index.history.restored == before.index.history.restored
}

proof fn added_addresses_only_rise(
  device: Device,
  id: Int,
  source: Int,
  destination: Int,
  fewer: Int,
  more: Int,
) {
  require 0 <= fewer <= more
  claim device.added_addresses(id, source, destination, fewer)
    <= device.added_addresses(id, source, destination, more)

  if fewer < more {
    added_addresses_only_rise(device, id, source, destination, fewer, more - 1)
  }
}

// If the source's copies had room for the whole clone, they have it for each step.
proof fn cloning_goes_on(
  start: Device,
  before: Device,
  now: Device,
  source: Int,
  destination: Int,
  count: Int,
  done: Int,
  step: Int?,
) {
  require 0 <= done < count <= (source - destination).abs()
  require 0 <= source <= start.size() - count, 0 <= destination <= start.size() - count
  require now.has_taken_step(before, source + done, destination + done, count - done, step)
  require if step is some(blocks) { blocks > 0 }
  require if start.has_room_for(source, destination, count) {
    before.has_only_shared(start, source, destination, done)
  }

  claim if start.has_room_for(source, destination, count) {
    step is some(blocks)
      and now.has_only_shared(start, source, destination, min(done + blocks, count))
  }

  if start.has_room_for(source, destination, count) {
    from = source + done
    added_addresses_only_rise(start, before.copy_at(from), source, destination, done + 1, count)
    prove before.copy_at(from) == no_copy or before.can_share_with(from, destination + done)
    if step is some(blocks) {
      sharing_goes_on(start, before, now, source, destination, done, min(done + blocks, count))
    }
  }
}

// A step of a clone that only gives the next address the source's copy, or does nothing.
proof fn sharing_goes_on(
  start: Device,
  before: Device,
  now: Device,
  source: Int,
  destination: Int,
  done: Int,
  next: Int,
) {
  require 0 <= done < next, before.has_only_shared(start, source, destination, done)
  require now.has_only_pointed(before, destination + done, start.copy_at(source + done))
  claim now.has_only_shared(start, source, destination, next)

  to = destination + done
  prove before.copy_at(to) == start.copy_at(to)
  prove every id in 1..now.store.mapping.references.size {
    now.store.mapping.references[id]
      <= start.store.mapping.references[id] + start.added_addresses(id, source, destination, next)
  } by {
    added_addresses_only_rise(start, id, source, destination, done + 1, next)
  }
}
