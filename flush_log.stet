// A file that flushes are added to, in frames that each have a checksum.
//
// A frame is its size in 4 bytes, its contents, and the CRC-64 of the sizes and contents of all the
// frames so far. A size of 0 ends a flush, and the next starts at a new block of the disk, so that
// a torn write can't harm the one before.
//
// If other bytes have been added to the file, the log resumes after them. It does so with a link,
// which has the `size` and the `resumed` of its end before that, in 8 bytes each.

must only panic explicitly

import bytes { Bytes }
import crc
import io

const size_bytes = 4
const checksum_bytes = 8
const link_bytes = 16
const disk_block = 4096

// A frame is written once it has this much. No value is nearly as large, so none has twice as much.
const frame_bytes = 1 << 20

// Where a flush ended, and the checksum of all that's before that.
pub data End {
  size: Size,
  checksum: u64,
  resumed: Size = 0,  // Where the latest link is, or 0 if there's none.
}

pub const empty = End { size: 0, checksum: 0 }

pub type Writer { file: io.File, end: End, frame: List<u8> }

// The file has to end there, unless `pass_over` is called first.
pub fn Writer.new(take file: io.File, end: End) -> Writer {
  Writer { file, end, frame: List.filled(size_bytes, u8(0)) }
}

// Leaves the file's first bytes as they are, though the log may end sooner.
pub fn Writer.pass_over(edit self, file_bytes: Size) fails io.Error {
  if file_bytes <= @end.size { return }
  resumed = file_bytes.round_up(disk_block)
  size = Size.of(resumed + link_bytes) else fail @file.error(:too_large)
  @file.write_at(resumed, concat([u64(@end.size).le_bytes(), u64(@end.resumed).le_bytes()]))
  @end = End { ..@end, size, resumed }
}

pub fn Writer.add<T: Bytes<bytes.Anywhere>>(edit self, value: T) fails io.Error {
  bytes.encode_to(value, edit @frame)
  if @frame.size >= frame_bytes { @write_frame() }
}

// Ends the flush. Once this succeeds, its bytes survive a power cut.
pub fn Writer.finish(take self) -> End fails io.Error {
  claim if succeeds { io.File.sync returned _ }
  claim before io.File.write_at(_, _, _) { io.File.sync never called }

  @write_frame()
  @frame.grow_to((@end.size + size_bytes).round_up(disk_block) - @end.size, 0)
  @write()
  @file.sync()
  (take @file).close()
  @end
}

fn Writer.write_frame(edit self) fails io.Error {
  if @frame.size <= size_bytes { return }
  @frame.store_le32(0, u32.of(@frame.size - size_bytes) else panic("no value is that large"))
  @end.checksum = crc.crc64(@end.checksum, @frame)
  @frame.put_le64(@end.checksum)
  @write()
}

fn Writer.write(edit self) fails io.Error {
  size = Size.of(@end.size + @frame.size) else fail @file.error(:too_large)
  @file.write_at(@end.size, @frame)
  @end.size = size
  @frame.clear()
  @frame.grow_to(size_bytes, 0)
}

// Frames that follow one another in the file.
data Stretch { start: Size, stop: Size }

// Those that make up the log, in order. Returns none if a link isn't one that could've been
// written. One that's wrong in any other way leads to frames whose checksums don't follow on.
fn stretches(file: io.File, end: End) -> List<Stretch>? fails io.Error {
  if file.size() < end.size { return none }
  var found = List<Stretch>(), stop: Size = end.size, resumed: Size = end.resumed
  while resumed > 0 {
    decreases stop

    if resumed + link_bytes > stop { return none }
    found.push(Stretch { start: resumed + link_bytes, stop })
    link = try file.read_exact(resumed, link_bytes)
    if link.load_le64(0) > resumed or link.load_le64(8) > resumed { return none }
    stop = Int(link.load_le64(0))
    resumed = Int(link.load_le64(8))
  }

  found.push(Stretch { start: 0, stop })
  found.reversed()
}

// Where a frame starts in the file, and the size that it gives for its contents.
pub data Frame { start: Size, size: u32 }

pub fn Frame.ends_flush(self) -> Bool { @size == 0 }

// Where the next one starts.
pub fn Frame.stop(self) -> Int {
  contents = @start + size_bytes
  if @ends_flush() { contents.round_up(disk_block) } else { contents + @size + checksum_bytes }
}

// Visits each frame up to that end, and reads only their sizes. Returns false if they don't lead
// there, or if `visit` does. What's past the end is ignored.
pub fn walk(file: io.File, end: End, visit: fn(Frame) -> Bool fails io.Error) -> Bool
    fails io.Error {
  parts = stretches(file, end) else return false
  for stretch in parts {
    var at: Int = stretch.start
    while at < stretch.stop {
      decreases stretch.stop - at

      head = file.read_exact(at, size_bytes) else return false
      frame = Frame { start: at, size: head.load_le32(0) }
      if frame.size > 2 * frame_bytes or not visit(frame) { return false }
      at = frame.stop()
    }

    if at != stretch.stop { return false }
  }

  true
}

// Gives the contents of each frame up to that end, once its checksum has been checked. Returns
// false if the file isn't as it was written, or if `accept` does.
pub fn read(file: io.File, end: End, accept: fn([u8]) -> Bool) -> Bool fails io.Error {
  var buffer = List<u8>(), checksum = empty.checksum
  is_whole = walk(file, end, frame => {
    if frame.ends_flush() { return true }
    size = Int(frame.size)
    rest = size + checksum_bytes
    buffer.grow_to(rest, 0)
    if file.read_at(frame.start + size_bytes, edit buffer[..rest]) < rest { return false }
    checksum = crc.crc64(crc.crc64(checksum, frame.size.le_bytes()), buffer[..size])
    checksum == buffer.load_le64(size) and accept(buffer[..size])
  })

  is_whole and checksum == end.checksum
}
