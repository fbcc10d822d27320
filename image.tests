import ./helpers { blocks, holds, run, used }

const sizes = Sizes { logical_blocks: 40, physical_blocks: 8, index_bytes: min_index_bytes }

// Adds the changes, or else the whole device, and holds their size to what was said.
fn save_to(edit log: List<u8>, edit device: Device, is_whole: Bool) {
  before = log.size
  if is_whole {
    device.save_all(piece => binary.encode_to(piece, edit log))
  } else {
    device.save_changes(piece => binary.encode_to(piece, edit log))
  }

  expect log.size - before <= if is_whole { device.whole_bytes() } else { device.changed_bytes() }
  device.start_changes()
}

fn read_back(log: [u8]) -> Device {
  var image = Image(sizes), at = 0
  while at < log.size {
    expect image.add(binary.try_decode_at<Piece>(log, edit at) else panic("it was just written"))
  }

  image.finish() else panic("it keeps every rule")
}

type Address = Int where 0 <= it < 20
type Number = Int where 0 <= it < 12
type Step = write(Address, List<Number>) | discard(Address, Address) | save_changes | save_all

test "the whole device and then its changes give the device that was last saved" (
  steps: List<Step>,
) {
  var device = Device(40, 8, min_index_bytes), log = List<u8>()
  save_to(edit log, edit device, true)
  for step in steps + [Step.save_changes] {
    match step {
      :write(address, numbers) => device.write(address, blocks(numbers.first_items(20))) catch _ {}
      :discard(address, count) => device.discard(address, count)
      :save_changes => save_to(edit log, edit device, false)
      :save_all => {
        log.clear()
        save_to(edit log, edit device, true)
      }
    }
  }

  restored = read_back(log)
  expect restored.usage() == device.usage()
  for address in 0..40 {
    id = device.store.mapping.copies.get(address)
    expect restored.store.mapping.copies.get(address) == id
    expect restored.store.contents(address) == device.store.contents(address)
    expect restored.successors.after(id) == device.successors.after(id)
  }
}

test "a full index is saved in no more bytes than was said" {
  var device = Device(1 << 20, 30_000, min_index_bytes), log = List<u8>()
  device.start_changes()
  for n in 1..=30_000 { device.write(n * 32, blocks([n])) }
  save_to(edit log, edit device, each(false, true))
}

test "a piece that doesn't fit the sizes is refused" {
  var image = Image(sizes)
  expect not image.add(:sizes(sizes))
  expect not image.add(:block(9, blocks([1])))
  expect not image.add(:block(1, blocks([1])[1..]))
  expect not image.add(:address(40, 1))
  expect not image.add(:successor(9, 1))
}

test "an address whose copy wasn't saved gives no device" {
  var image = Image(sizes)
  expect image.add(:block(1, blocks([1]))) and image.add(:address(0, each(2, 9)))
  expect image.finish() is none
}
