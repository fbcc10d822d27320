import ./mapping { max_references }

fn filled(byte: u8) -> [u8; block_size] { [byte; block_size] }

test "a hinted copy with the same bytes is shared, and not written again" {
  var store = Store(2, 2)
  expect store.write(0, filled(1), no_copy) == 1
  expect store.write(1, filled(1), 1) == 1
  expect store.mapping.used() == 1 and store.storage.writes == 1
}

test "a hinted copy that differs in one byte isn't shared" {
  var store = Store(2, 2), other = filled(1)
  other[each(0, block_size - 1)] = 2
  expect store.write(0, filled(1), no_copy) == 1
  expect store.write(1, other, 1) == 2
  expect store.contents(0) == filled(1) and store.contents(1) == other
}

test "a freed copy isn't shared, though it still has the bytes" {
  var store = Store(3, 2)
  expect store.write(0, filled(1), no_copy) == 1
  store.clear(0)
  expect store.write(1, filled(1), 1) is not none
  expect store.write(2, filled(2), no_copy) is not none
  expect store.contents(0) == zeros and store.contents(1) == filled(1)
}

test "a full count gets a new address a fresh copy, and leaves the old ones where they are" {
  var store = Store(max_references + 1, 2)
  for address in 0..max_references { expect store.write(address, filled(1), 1) == 1 }
  expect store.write(3, filled(1), 1) == 1
  expect store.write(max_references, filled(1), 1) == 2
}

test "a merge frees a copy only if the bytes are the same" {
  var store = Store(3, 3), other = filled(1)
  other[block_size - 1] = 2
  for address, data in [filled(1), other, filled(1)] { _ = store.write(address, data, no_copy) }
  expect not store.merge(1, 1) and not store.merge(0, 1)
  expect store.merge(2, 1)
  expect [0, 1, 2].map(at => store.mapping.copies.get(at)) == [1, 2, 1]
    and store.mapping.used() == 2
}

test "a merge moves one address of a shared copy, and the last to go frees it" {
  var store = Store(4, 2)
  for address, hint in [no_copy, no_copy, 2] { _ = store.write(address, filled(1), hint) }
  expect store.merge(1, 1) and store.mapping.used() == 2
  expect store.merge(2, 1) and store.mapping.used() == 1
  expect not store.merge(3, 1)
}

type Few = u8 where it < 5
type Step = write(Few, Few, Few) | clear(Few) | merge(Few, Few)

test "whatever is hinted, it holds what a plain list of blocks does" (steps: List<Step>) {
  var store = Store(5, 3), model = [u8(0); 5]
  for step in steps {
    match step {
      :write(address, byte, hint) if byte != 0 => {
        if store.write(address, filled(byte), hint) is not none { model[address] = byte }
      }
      :merge(address, hint) => _ = store.merge(address, hint)
      :clear(address) | :write(address, _, _) => {
        store.clear(address)
        model[address] = 0
      }
    }

    for address, byte in model { expect store.contents(address) == filled(byte) }
  }
}

test "it notes the copies that are written, and the groups of addresses that change" {
  var store = Store(100, 5)
  for address in [0, 20, 40] { _ = store.write(address, filled(u8(address + 1)), no_copy) }
  store.start_changes()
  expect store.write(99, filled(1), 1) == 1
  store.clear(20)
  expect store.storage.changed.list().is_empty()

  // This is written in place, though it has the hinted copy.
  expect store.write(40, filled(7), 3) == 3
  expect store.storage.changed.list() == [3]
  expect store.mapping.copies.changed_groups.list() == [1, 6]
}

// The copies are by address, and the bytes fill the blocks from no_copy's on. Only odd and even
// bytes have different fingerprints.
fn restored(copies: [CopyId], bytes: [u8]) -> Store? {
  var map = SparseList(copies.size), storage = Storage(bytes.size)
  for address, id in copies { _ = map.replace(address, id) }
  for id, byte in bytes { storage.write(id, filled(byte)) }
  Store.restore(map, storage, bytes.map(byte => u64(byte % 2)))
}

test "a restored store has exact counts, and hands out just the copies that nobody has" {
  var store = restored([4, 0, 2, 4], [0, 9, 2, 0, 4, 0]) else panic("it breaks no rule")
  expect store.mapping.references == [0, 0, 1, 0, 2] and store.storage.writes == 0
  expect store.mapping.mapped == 3 and store.mapping.used() == 2
  expect store.write(0, filled(7), no_copy) == 1 and store.write(1, filled(8), no_copy) == 3
  expect [0, 1, 2, 3].map(address => store.contents(address)[0]) == [7, 8, 2, 4]
}

test "what would break a rule isn't restored" {
  expect restored(List.filled(max_references, u32(1)), [0, 1]) is not none
  expect restored(List.filled(max_references + 1, u32(1)), [0, 1]) is none
  expect restored([2], [0, 1]) is none
  expect restored([1], [0, 0]) is none
  expect restored([0], [1, 1]) is none
}

test "restored copies are twins just if they're in use and equal, though fingerprints collide" {
  bytes: List<u8> = [0, 1, 1, 3, 2, 5, 3, 1, 2, 3, 4]
  store = restored([2, 3, 4, 5, 6, 7, 8, 9, 10], bytes) else panic("it breaks no rule")

  // Each family's lowest copy is offered first. Copies 5 and 10 have no twin.
  found = List.filled_by(9, address => store.twin_with_room(address) else no_copy)
  expect found == [2, 3, 4, no_copy, 3, 2, 4, 3, no_copy]
}

test "a copy stays a twin when it's written with its own bytes, and not when it gets others" {
  var store = Store(max_references + 1, 2)
  for address in 0..=max_references { _ = store.write(address, filled(1), 1) }
  store.join_twins(0, max_references)
  byte = each(u8(1), 2)
  expect store.write(max_references, filled(byte), no_copy) == 2
  expect (store.twin_with_room(0) == 2) == (byte == 1)
}
