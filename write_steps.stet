// The inside of a write. Its blocks are scanned in batches, and each is then looked up in the
// index, and shared or stored. A clone uses some of these steps too.

part of dedup

// How many blocks are scanned together when their copies can't be guessed. It's few, so that
// guessing starts soon after the index finds a run.
const unguessed_blocks = 4

fn Device.copy_before(self, address: Int) -> CopyId {
  require address <= @size()

  if address > 0 { @store.mapping.copies.get(address - 1) } else { no_copy }
}

// Scans the first few blocks of the data, which are to be written at the address.
fn Device.scan_batch(self, address: Int, data: [u8]) -> Scan {
  require address <= @size(), data.size >= block_size
  claim 0 < result.blocks <= data.size / block_size
  claim every i in 0..result.blocks { @store.is_in(nth_block(data, i), result.equal_to[i]) }

  size = scan.batch_size(data.size / block_size)
  var guesses = [no_copy; max_blocks]
  guessed = @successors.guess(@copy_before(address), @store.mapping, edit guesses[..size])
  if guessed == 0 {
    return scan.hash_only(data[..min(size, unguessed_blocks) * block_size])
  }

  scan.hash_and_compare(data[..guessed * block_size], guesses[..guessed], @store.storage)
}

// Writes the blocks that were scanned, and returns how many there was room for.
simd fn Device.write_batch(edit self, address: Int, data: [u8], found: Scan) -> Size {
  require 0 <= address, address + found.blocks <= @size(), data.size == found.blocks * block_size
  proved require every i in 0..found.blocks { @store.is_in(nth_block(data, i), found.equal_to[i]) }
  claim result <= found.blocks and @is_overwritten(old self, address, data, result)
  claim @has_worked_for(old self, found.blocks)
  claim if result < found.blocks { @has_no_room(address + result, nth_block(data, result)) }
  claim @usage().physical_used
    <= (old self).usage().physical_used + (old self).new_blocks(address, data, result)

  for print in found.fingerprints[..found.blocks] { @index.prefetch(print) }
  var equal_to = found.equal_to
  for i in 0..found.blocks {
    invariant @is_overwritten(old self, address, data, i) and @has_worked_for(old self, i)
    invariant @usage().physical_used
      <= (old self).usage().physical_used + (old self).new_blocks(address, data, i)
    invariant every later in i..found.blocks {
      @store.is_in(nth_block(data, later), equal_to[later])
    }

    spec before = @store
    block = data.chunk(i, block_size)
    if not @write_block(address + i, block, found.fingerprints[i], equal_to[i]) { return i }

    // This block's copy may have been written just now, since the others were compared with it.
    id = @store.mapping.copies.get(address + i)
    prove every later in i + 1..found.blocks {
      equal_to[later] == id or @store.is_in(nth_block(data, later), equal_to[later])
    } by {
      store.other_copies_are_kept(before, @store, id, nth_block(data, later), equal_to[later])
    }

    equal_to = without(equal_to, id)
  }

  found.blocks
}

inline fn without(ids: [CopyId; max_blocks], id: CopyId) -> [CopyId; max_blocks] {
  claim every i in 0..max_blocks {
    result[i] == if ids[i] == id { no_copy } else { ids[i] }
  }

  var kept = ids
  for i in 0..max_blocks {
    kept[i] = if ids[i] == id { no_copy } else { ids[i] }
  }

  kept
}

// Returns false, with the address as it was, if there's no room. The fingerprint and `equal_to`
// come from the block's scan.
inline fn Device.write_block(
  edit self,
  address: Int,
  data: [u8],
  print: Fingerprint,
  equal_to: CopyId,
) -> Bool {
  require 0 <= address < @size(), data.size == block_size
  proved require @store.is_in(data, equal_to)
  claim @store.differs_only_at(old @store, address)
  claim @store.storage.differs_only_at(old @store.storage, @store.mapping.copies.get(address))
  claim @contents(address) == if result { data } else { (old self).contents(address) }
  claim result or @has_no_room(address, data)
  claim @has_worked_for(old self, 1)
  claim @usage().physical_used
    <= (old self).usage().physical_used + Int(result and (old self).is_new(address, data))
  claim if data == zeros {
    @store.mapping.copies.get(address) == no_copy
      and @usage().physical_used <= (old self).usage().physical_used
  }

  if is_zero(data) {
    @store.clear(address)
    return true
  }

  var leads = List<Placement>()
  indexed = @look_up(print, edit leads)
  if not leads.is_empty() { @follow(leads) }
  @place(address, data, print, equal_to, indexed)
}

// Asks the index for a usable copy, and adds the leads that it finds on the way.
inline fn Device.look_up(edit self, print: Fingerprint, edit leads: List<Placement>) -> CopyId? {
  @index.find(print, edit leads, (sought, id) => is_usable(@store, @marks, sought, id))
}

// Shares or stores a block that isn't zeros and has been looked up. Returns false if there's no
// room.
inline fn Device.place(
  edit self,
  address: Int,
  data: [u8],
  print: Fingerprint,
  equal_to: CopyId,
  indexed: CopyId?,
) -> Bool {
  require 0 <= address < @size(), data.size == block_size
  proved require data != zeros, @store.is_in(data, equal_to)
  claim @store.differs_only_at(old @store, address)
  claim @contents(address) == if result { data } else { (old self).contents(address) }
  claim result or @has_no_room(address, data)
  claim @store.mapping.keeps_full_copies(old @store.mapping, address)
  claim @store.storage.has_cost(old @store.storage, writes: 1, comparisons: 2)
  claim @index.has_only_recorded(old @index, 1)

  hint = indexed else @next_in_run(address, print)
  id = @store.write(address, data, hint, equal_to) else return false
  @index.note_write(Placement { address, fingerprint: print, id }, is_miss: id != hint)
  if id != hint {
    @marks.note(print, id)
    @successors.forget(id)
  }

  @successors.note(@copy_before(address), id)
  true
}

// Whether the copy could be shared, and is likely to have a block with that fingerprint.
inline fn is_usable(stored: Store, marks: Marks, print: Fingerprint, id: CopyId) -> Bool {
  stored.mapping.can_share(id) and marks.matches(print, id)
}

// The copy that last came after the previous address's, if it's usable for this block. A run that
// was written among many other writers' has gaps in the history that the index can't cross.
inline fn Device.next_in_run(self, address: Int, print: Fingerprint) -> CopyId {
  require address <= @size()

  id = @successors.after(@copy_before(address))
  if is_usable(@store, @marks, print, id) { id } else { no_copy }
}

// Shares the blocks that were stored again before their run was recognized.
fn Device.follow(edit self, leads: [Placement]) {
  proved require every lead in leads { 0 <= lead.address < @size() }
  claim @size() == (old self).size() and @store.storage.has_same_blocks(old @store.storage)
  claim every at in 0..@size() { @contents(at) == (old self).contents(at) }
  claim @usage().physical_used <= (old self).usage().physical_used
  claim @store.storage.has_cost(old @store.storage, writes: 0, comparisons: leads.size)
  claim @index.has_only_recorded(old @index, leads.size)

  for done, lead in leads {
    invariant @store.storage.has_cost(old @store.storage, writes: 0, comparisons: done)
    invariant @index.has_only_recorded(old @index, done)

    if @store.merge(lead.address, lead.id) { @index.record(lead.fingerprint, lead.id) }
  }
}
