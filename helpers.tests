// Blocks, pages and devices for the tests.

import grants { fake_folder }
import random
import ./dedup { Device, KeptDevice, block_size }
import ./mapping { CopyId }
import ./page { Page }
import ./tests/plain { fingerprint }

// A block that's different for each number, and is all zeros for 0.
pub fn numbered(number: Int) -> [u8; block_size] {
  var data = [u8(0); block_size]
  data.store_le64(number % 512 * 8, u64(number))
  data
}

// Blocks that all have the same fingerprint. The first word's low half cancels the fingerprint's
// first key, so its high half isn't hashed.
pub fn colliding(variant: u32) -> [u8; block_size] {
  var data = [u8(0); block_size], keys = random.new(1)
  data.store_le32(0, u32.wrap(keys.next()))
  data.store_le32(4, variant)
  data
}

// Whether the index keeps the numbered block as a sample.
pub fn is_sample(number: Int) -> Bool { fingerprint(numbered(number)) % 32 == 0 }

pub fn page_with(print: u64, id: CopyId) -> Page {
  var made = Page()
  expect made.add(print, id)
  made
}

pub fn blocks(numbers: [Int]) -> List<u8> {
  var data = List<u8>()
  for number in numbers { data.extend(numbered(number)) }
  data
}

// Whether the device has these numbered blocks, from the address on.
pub fn holds(device: Device, address: Int, numbers: [Int]) -> Bool {
  var buffer = List.filled(numbers.size * block_size, u8(0xff))
  device.read(address, edit buffer)
  buffer == blocks(numbers)
}

// The logical and the physical blocks in use.
pub fn used(device: Device) -> (Int, Int) {
  (device.usage().logical_used, device.usage().physical_used)
}

pub fn run(first: Int, count: Int) -> List<Int> { List.filled_by(count, i => first + i) }

// Writes numbered blocks one at a time, so that the device can't see what's coming.
pub fn write_each(edit device: Device, address: Int, numbers: [Int]) {
  for i, number in numbers { device.write(address + i, numbered(number)) }
}

// Lets go of the device, and then opens the fake disk's folder.
pub fn reopen(take kept: KeptDevice) -> KeptDevice {
  let_go(kept)
  KeptDevice.open(fake_folder())
}

pub fn let_go(take _kept: KeptDevice) {}
