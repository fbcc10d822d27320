// A few fingerprints, each with a number, in the order they were last put in.

import bytes { Bytes }
import ./fingerprint { Fingerprint }

pub const ways = 16
pub const entry_bytes = 8
pub const bucket_bytes = ways * entry_bytes

// An entry keeps only a fingerprint's low bits, as its tag. The high ones choose the bucket.
pub type Bucket { tags: [u32; ways], values: [u32; ways] }
pub Bucket is Bytes

pub fn Bucket.new() -> Bucket {
  claim result.size() == 0

  Bucket { tags: [0; ways], values: [0; ways] }
}

// The top bit is set so that no tag is 0, which marks an empty way.
fn tag_of(fingerprint: Fingerprint) -> u32 { u32.wrap(fingerprint) | 0x8000_0000 }

// Has a bit for each way with that tag. It tests them all at once, with no branch for each.
inline fn Bucket.ways_with(self, tag: u32) -> u32 {
  claim result < 1 << ways
  claim if result == 0 {
    every each in @tags { each != tag }
  }

  var matches: u32 = 0
  for way in 0..ways {
    matches |= if @tags[way] == tag { u32(1) << way } else { 0 }
  }

  matches
}

inline fn Bucket.way_of(self, fingerprint: Fingerprint) -> Int? {
  matches = @ways_with(tag_of(fingerprint))
  if matches == 0 { none } else { matches.trailing_zeros() }
}

pub inline fn Bucket.get(self, fingerprint: Fingerprint) -> u32? {
  @values[try @way_of(fingerprint)]
}

// Puts an entry first. It replaces the fingerprint's earlier entry, or else the last one.
pub inline fn Bucket.put(edit self, fingerprint: Fingerprint, value: u32) {
  dropped = @way_of(fingerprint) else ways - 1
  @tags = with_first(@tags, tag_of(fingerprint), u32(dropped))
  @values = with_first(@values, value, u32(dropped))
}

// Moves the items before the dropped one along, with no branch or call.
inline fn with_first(items: [u32; ways], first: u32, dropped: u32) -> [u32; ways] {
  var moved = items
  for way in 0..ways { moved[way] = items[(way + ways - 1) % ways] }
  for way in 0..ways {
    moved[way] = if way == 0 { first } else { moved[way] }
  }

  for way in 0..ways {
    moved[way] = if u32(way) <= dropped { moved[way] } else { items[way] }
  }

  moved
}

// Like `put`, but it keeps no order and forgets nothing. Returns false if there's no room.
pub inline fn Bucket.add(edit self, fingerprint: Fingerprint, value: u32) -> Bool {
  claim result or (identical(self, old self) and @size() == ways)
  claim @size() <= (old self).size() + 1

  tag = tag_of(fingerprint)

  // The empty ways come last, so a way that has the tag is found before them.
  usable = @ways_with(tag) | @ways_with(0)
  if usable == 0 { return false }
  @tags[usable.trailing_zeros()] = tag
  @values[usable.trailing_zeros()] = value
  true
}

// How many ways are in use.
pub fn Bucket.size(self) -> Int {
  claim 0 <= result <= ways

  @tags.count(tag => tag != 0)
}

// Appends the tags that are in use, and then their values.
pub fn Bucket.pack(self, edit words: List<u32>) {
  claim words.size == (old words).size + 2 * @size()

  words.extend(@tags[..@size()])
  words.extend(@values[..@size()])
}

// Undoes `pack`. It reads past the bucket's own words, since a whole vector is quicker to load.
pub inline fn Bucket.unpack(words: [u32], size: u8) -> Bucket {
  require words.size >= Int(size) + ways

  var unpacked = Bucket()
  for way in 0..ways {
    tag = words[way]
    unpacked.tags[way] = if u32(way) < u32(size) { tag } else { 0 }
  }

  for way in 0..ways { unpacked.values[way] = words[Int(size) + way] }
  unpacked
}

// A bucket can be kept in two parts. The head is a quarter of it, and is enough to rule out nearly
// every fingerprint that it doesn't have.
pub type Head { highs: [u16; ways] }
pub type Tail { lows: [u16; ways], values: [u32; ways] }

fn high_half(tag: u32) -> u16 { u16(tag >> 16) }

pub inline fn Bucket.head(self) -> Head {
  var highs = [u16(0); ways]
  for way in 0..ways { highs[way] = high_half(@tags[way]) }
  Head { highs }
}

pub inline fn Bucket.tail(self) -> Tail {
  var lows = [u16(0); ways]
  for way in 0..ways { lows[way] = u16.wrap(@tags[way]) }
  Tail { lows, values: @values }
}

pub inline fn Bucket.join(head: Head, tail: Tail) -> Bucket {
  var joined = Bucket { tags: [0; ways], values: tail.values }
  for way in 0..ways {
    joined.tags[way] = (u32(head.highs[way]) << 16) | u32(tail.lows[way])
  }

  joined
}

// Returns false only if its bucket doesn't have the fingerprint.
pub inline fn Head.may_have(self, fingerprint: Fingerprint) -> Bool {
  high = high_half(tag_of(fingerprint))
  var matches: u16 = 0
  for way in 0..ways { matches |= u16(@highs[way] == high) }
  matches != 0
}

// Whether any of the heads may have the fingerprint. It takes no branch for each.
pub inline fn any_may_have(heads: [Head], fingerprint: Fingerprint) -> Bool {
  high = high_half(tag_of(fingerprint))
  var nearest = [high; ways]
  for head in heads {
    for way in 0..ways { nearest[way] = min(nearest[way], head.highs[way] ^ high) }
  }

  nearest.has(0)
}
