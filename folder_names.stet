// The names of a kept device's files. A log's name says which flush it ends with.

must only panic explicitly

import ./flush_log { End }

pub const lock_name = "dedup-device"

// A new file is written under this name, and renamed once it's whole.
pub const draft_name = "dedup-draft"

const log_prefix = "dedup-log-"

pub data Flush {
  number: Size,
  end: End,
  replaces: u64? = none,  // The checksum of the flush before, if this one started a new log.
}

// The name that the log has once this flush has taken effect.
pub fn Flush.name(self) -> Text {
  var name = "{log_prefix}{@number}-{@end.size}-{@end.checksum}"
  if @end.resumed > 0 { name.add("-resumed-{@end.resumed}") }
  if @replaces is some(checksum) { name.add("-replaces-{checksum}") }
  name
}

fn Flush.from_name(name: Str) -> Flush? {
  words = (try name.strip_prefix(log_prefix)).split('-').list()
  [number, size, checksum, ..] = words else return none
  end = End { size: try size_in(size), checksum: try checksum.to_u64() }
  var flush = Flush { number: try size_in(number), end }
  if words is [_, _, _, "resumed", at] { flush.end.resumed = try size_in(at) }
  if words is [_, _, _, "replaces", replaced] { flush.replaces = replaced.to_u64() }
  if flush.name() == name { flush } else { none }
}

fn size_in(word: Str) -> Size? { Size.of(try word.to_int()) }

// The flushes that the logs among these files are named for. The latest is last.
pub fn flushes_in(names: [Text]) -> List<Flush> {
  names.filter_map(name => Flush.from_name(name)).sorted_by(flush => flush.number)
}
