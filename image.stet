// A device as a series of small pieces, each of which replaces any earlier one for the same thing.
// So the whole device and then its changes, flush by flush, give the device as it was last flushed.

part of dedup

internal data Sizes { logical_blocks: Size, physical_blocks: Capacity, index_bytes: IndexSize }

// Reference counts, free copies, twins and marks aren't saved, since they follow from the rest.
type Piece =
  | sizes(Sizes)  // This comes first, and only once.
  | block(CopyId, [u8])
  | address(Size, CopyId)
  | successor(CopyId, CopyId)
  | index(index.Piece)

Piece is Bytes

// The sizes that these pieces start with.
internal fn sizes_in(pieces: [u8]) -> Sizes? {
  var at = 0
  :sizes(sizes) = try binary.try_decode_at<Piece>(pieces, edit at) else return none
  sizes
}

// The most bytes that each is saved in.
const copy_bytes = block_size + 16
const address_bytes = 17
const successor_bytes = 13
const page_bytes = block_size + 256

// Gives everything but the sizes.
fn Device.save_all<E>(self, put: fn(Piece) fails E) fails E {
  for id, count in @store.mapping.references {
    if count == 0 { continue }
    put(:block(u32(id), @store.storage.block(id)))
    put(:successor(u32(id), @successors.after(u32(id))))
  }

  copies = @store.mapping.copies
  var address = copies.next_nonzero(0)
  while address < copies.size {
    put(:address(address, copies.get(address)))
    address = copies.next_nonzero(address + 1)
  }

  @index.save(0, piece => put(:index(piece)))
}

// Gives what has changed since `start_changes`. A free copy is left out, since it's written again
// before any address has it.
fn Device.save_changes<E>(self, put: fn(Piece) fails E) fails E {
  for number in @store.storage.changed.list() {
    if @store.mapping.is_in_use(number) { put(:block(u32(number), @store.storage.block(number))) }
  }

  for id in @successors.changed.list() {
    if @store.mapping.is_in_use(id) { put(:successor(u32(id), @successors.after(u32(id)))) }
  }

  copies = @store.mapping.copies
  for group in copies.changed_groups.list() {
    for address in group * group_size..min(copies.size, (group + 1) * group_size) {
      put(:address(address, copies.get(address)))
    }
  }

  @index.save(@index.history.flushed, piece => put(:index(piece)))
}

// The most bytes that `save_all` gives.
fn Device.whole_bytes(self) -> folder.Bound {
  @store.mapping.used() * (copy_bytes + successor_bytes)
    + @store.mapping.mapped * address_bytes
    + @saved_index_bytes(0)
}

// The most bytes that `save_changes` gives.
fn Device.changed_bytes(self) -> folder.Bound {
  @store.storage.changed.size() * copy_bytes
    + @successors.changed.size() * successor_bytes
    + @store.mapping.copies.changed_groups.size() * group_size * address_bytes
    + @saved_index_bytes(@index.history.flushed)
}

// A bucket's piece is under a quarter larger than the bucket, and the rest is smaller.
fn Device.saved_index_bytes(self, from: history.PageCount) -> Int {
  @index.bytes() / 4 * 5 + @index.history.kept_since(from) * page_bytes
}

// Forgets what has changed so far, and notes what does from now on.
fn Device.start_changes(edit self) {
  @store.start_changes()
  @successors.start_changes()
  @index.start_changes()
}

// A device that's being read back. Its map and its blocks needn't agree until the last piece.
type Image {
  copies: SparseList,
  storage: Storage,
  index: Index,
  marks: Marks,
  successors: Successors,
  prints: List<Fingerprint> = [],  // By copy.
}
  claim @marks.capacity() == @successors.capacity() == @storage.size - 1 and @storage.size > 0
  claim @index.misses.address_limit <= @copies.size

fn Image.new(sizes: Sizes) -> Image {
  Image {
    copies: SparseList(sizes.logical_blocks),
    storage: Storage(sizes.physical_blocks + 1),
    index: Index(sizes.index_bytes),
    marks: Marks(sizes.physical_blocks),
    successors: Successors(sizes.physical_blocks),
  }
}

// Returns false for a piece that no device of these sizes could have given.
fn Image.add(edit self, piece: Piece) -> Bool {
  match piece {
    :block(id, data) if id < @storage.size and data.size == block_size => {
      @storage.write(id, data)
      @prints.grow_to(Int(id) + 1, 0)
      @prints[id] = fingerprint.of(data)
      @marks.note(@prints[id], id)
    }
    :address(address, id) if address < @copies.size => _ = @copies.replace(address, id)
    :successor(id, next) if id < @storage.size => {
      @successors.forget(id)
      @successors.note(id, next)
    }
    :index(part) => return @index.restore(part, @copies.size)
    else => return false
  }

  true
}

// Returns none if the pieces don't add up to a device that keeps every rule.
fn Image.finish(take self) -> Device? {
  claim if result is some(device) {
    device.work() == Work { data_writes: 0, comparisons: 0, index_writes: 0, index_reads: 0 }
  }

  @index.reset_work()
  store = try Store.restore(take @copies, take @storage, @prints)
  Device { store, index: take @index, marks: take @marks, successors: take @successors }
}
