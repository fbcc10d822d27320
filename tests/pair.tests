// Makes the same calls on a device and on the plain version, and compares all that they answer.

import dedup { Device, Error, KeptDevice, Overlap, Usage, Work, block_size }
import ../helpers { blocks, run }
import ./plain { PlainDevice }

// The calls that both kinds of device have.
pub trait EitherDevice: Any {
  write(edit self, address: Int, data: [u8]) fails Error
  discard(edit self, address: Int, count: Int) fails Error
  clone(edit self, source: Int, destination: Int, count: Int) fails Error | Overlap
  read(self, address: Int, edit buffer: [u8]) fails Error
  usage(self) -> Usage
  work(self) -> Work
}

pub Device is EitherDevice {
  fn write(edit self, address: Int, data: [u8]) fails Error { @write(address, data) }
  fn discard(edit self, address: Int, count: Int) fails Error { @discard(address, count) }

  fn clone(edit self, source: Int, destination: Int, count: Int) fails Error | Overlap {
    @clone(source, destination, count)
  }

  fn read(self, address: Int, edit buffer: [u8]) fails Error { @read(address, edit buffer) }
  fn usage(self) -> Usage { @usage() }
  fn work(self) -> Work { @work() }
}

pub KeptDevice is EitherDevice {
  fn write(edit self, address: Int, data: [u8]) fails Error { @write(address, data) }
  fn discard(edit self, address: Int, count: Int) fails Error { @discard(address, count) }

  fn clone(edit self, source: Int, destination: Int, count: Int) fails Error | Overlap {
    @clone(source, destination, count)
  }

  fn read(self, address: Int, edit buffer: [u8]) fails Error { @read(address, edit buffer) }
  fn usage(self) -> Usage { @usage() }
  fn work(self) -> Work { @work() }
}

pub data Pair<D: EitherDevice> {
  device: D,
  plain: PlainDevice,
  changed: Int = 0,  // How many blocks have been written, cloned or discarded.
}

pub fn Pair.write(edit self, address: Int, data: [u8]) {
  var written = data.size / block_size, expected = written
  @device.write(address, data) catch :no_space(n) { written = n }
  @plain.write(address, data) catch :no_space(n) { expected = n }
  expect written == expected and @device.work() == @plain.work
  @changed += written
}

pub fn Pair.discard(edit self, address: Int, count: Int) {
  @device.discard(address, count)
  @plain.discard(address, count)
  @changed += count
}

pub fn Pair.clone(edit self, source: Int, destination: Int, count: Int) {
  if run(source, count).any(address => destination <= address < destination + count) {
    expect @device.clone(source, destination, count) fails Overlap {}
    return
  }

  var cloned = count, expected = count
  @device.clone(source, destination, count) catch Error.no_space(n) { cloned = n }
  @plain.clone(source, destination, count) catch :no_space(n) { expected = n }
  expect cloned == expected and @device.work() == @plain.work
  @changed += cloned
}

pub fn Pair.compare(self, address: Int, count: Int) {
  var buffer = List.filled(count * block_size, u8(0xff))
  @device.read(address, edit buffer)
  expect buffer == @plain.read(address, count)
  expect @device.usage() == @plain.usage() and @device.work() == @plain.work
}

// A call that's drawn for a device of 48 blocks.
pub type Call =
  | write(Address, List<Number>)
  | write_run(Address, Number, Address)
  | discard(Address, Address)
  | clone(Address, Address, Count)

pub type Address = Int where 0 <= it < 24
pub type Count = Int where 0 <= it < 12
pub type Number = Int where 0 <= it < 40

// Its blocks' numbers are brought below `kinds`, so the fewer there are, the more often they
// repeat.
pub fn Pair.make(edit self, call: Call, kinds: Int) {
  match call {
    :write(address, numbers) => @write(address, blocks(numbers.first_items(24).map(n => n % kinds)))
    :write_run(address, first, count) => @write(address, blocks(run(first % kinds, count)))
    :discard(address, count) => @discard(address, count)
    :clone(source, destination, count) => @clone(source, destination, count)
  }

  @compare(0, 48)
}
