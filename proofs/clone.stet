// What holds partway through a clone, and lemmas for the claims on `Device.clone`.

part of dedup

// Whether one address's copy has room for another address, or has it already.
spec fn Device.can_share_with(self, from: Int, to: Int) -> Bool {
  not @has_full_count(from) or @copy_at(to) == @copy_at(from)
}

// Whether nothing has been stored, no other address has moved, and only that copy's count has
// risen.
spec fn Device.has_only_pointed(self, before: Device, address: Int, id: CopyId) -> Bool {
  @has_stored_nothing(before) and @store.mapping.has_only_pointed(before.store.mapping, address, id)
}

// Whether nothing has been stored, and the map has changed by no more than cloning that many
// blocks.
spec fn Device.has_only_shared(
  self,
  before: Device,
  source: Int,
  destination: Int,
  count: Int,
) -> Bool {
  now = @store.mapping.references
  was = before.store.mapping.references
  @has_stored_nothing(before)
    and @size() == before.size()
    and now.size == was.size
    and (every at in 0..@size() {
      destination <= at < destination + count or @copy_at(at) == before.copy_at(at)
    })
    and every id in 1..now.size {
      now[id] <= was[id] + before.added_addresses(id, source, destination, count)
    }
}

// Whether the work since leaves enough, of what that many blocks may cost, to follow the leads.
spec fn Device.can_afford(self, before: Device, blocks: Int, leads: Int) -> Bool {
  now = @work()
  was = before.work()
  now.data_writes - was.data_writes <= blocks
    and now.comparisons - was.comparisons + leads <= 1026 * blocks
    and now.index_reads - was.index_reads <= 34 * blocks
    and @index.history.progress() - before.index.history.progress() + leads <= 1025 * blocks
    and @index.history.restored == before.index.history.restored
}

proof fn added_addresses_only_rise(
  device: Device,
  id: Int,
  source: Int,
  destination: Int,
  fewer: Int,
  more: Int,
) {
  require 0 <= fewer <= more
  claim device.added_addresses(id, source, destination, fewer)
    <= device.added_addresses(id, source, destination, more)

  if fewer < more {
    added_addresses_only_rise(device, id, source, destination, fewer, more - 1)
  }
}

// A step of a clone that only gives the next address the source's copy, or does nothing.
proof fn sharing_goes_on(
  start: Device,
  before: Device,
  now: Device,
  source: Int,
  destination: Int,
  done: Int,
  next: Int,
) {
  require 0 <= done < next, before.has_only_shared(start, source, destination, done)
  require now.has_only_pointed(before, destination + done, start.copy_at(source + done))
  claim now.has_only_shared(start, source, destination, next)

  to = destination + done
  prove before.copy_at(to) == start.copy_at(to)
  prove every id in 1..now.store.mapping.references.size {
    now.store.mapping.references[id]
      <= start.store.mapping.references[id] + start.added_addresses(id, source, destination, next)
  } by {
    added_addresses_only_rise(start, id, source, destination, done + 1, next)
  }
}
