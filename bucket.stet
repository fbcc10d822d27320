// A few fingerprints, each with a number, in the order they were last put in.

import ./fingerprint { Fingerprint }

pub const ways = 16
pub const entry_bytes = 8
pub const bucket_bytes = ways * entry_bytes

// An entry keeps only a fingerprint's low bits, as its tag. The high ones choose the bucket.
pub type Bucket { tags: [u32; ways], values: [u32; ways] }

pub fn Bucket.new() -> Bucket { Bucket { tags: [0; ways], values: [0; ways] } }

// The top bit is set so that no tag is 0, which marks an empty way.
fn tag_of(fingerprint: Fingerprint) -> u32 { u32.wrap(fingerprint) | 0x8000_0000 }

// Tests all the tags at once, with no branch for each.
inline fn Bucket.way_of(self, fingerprint: Fingerprint) -> Int? {
  tag = tag_of(fingerprint)
  var matches: u32 = 0
  for way in 0..ways {
    matches |= if @tags[way] == tag { u32(1) << way } else { 0 }
  }

  if matches == 0 { none } else { matches.trailing_zeros() }
}

pub inline fn Bucket.get(self, fingerprint: Fingerprint) -> u32? {
  @values[try @way_of(fingerprint)]
}

// Puts an entry first. It replaces the fingerprint's earlier entry, or else the last one.
pub inline fn Bucket.put(edit self, fingerprint: Fingerprint, value: u32) {
  dropped = @way_of(fingerprint) else ways - 1
  @tags = with_first(@tags, tag_of(fingerprint), u32(dropped))
  @values = with_first(@values, value, u32(dropped))
}

// Moves the items before the dropped one along, with no branch or call.
inline fn with_first(items: [u32; ways], first: u32, dropped: u32) -> [u32; ways] {
  var moved = [first; ways]
  for way in 1..ways { moved[way] = items[way - 1] }
  for way in 0..ways {
    moved[way] = if u32(way) <= dropped { moved[way] } else { items[way] }
  }

  moved
}

// Whether `put` would keep the entries of all other fingerprints.
pub inline fn Bucket.has_room_for(self, fingerprint: Fingerprint) -> Bool {
  @tags[ways - 1] == 0 or @way_of(fingerprint) is not none
}

pub fn Bucket.encode(self, edit bytes: [u8]) {
  require bytes.size == bucket_bytes

  for way in 0..ways { bytes.store_le32(way * 4, @tags[way]) }
  for way in 0..ways { bytes.store_le32((ways + way) * 4, @values[way]) }
}

pub fn Bucket.decode(bytes: [u8]) -> Bucket {
  require bytes.size == bucket_bytes

  var decoded = Bucket()
  for way in 0..ways { decoded.tags[way] = bytes.load_le32(way * 4) }
  for way in 0..ways { decoded.values[way] = bytes.load_le32((ways + way) * 4) }
  decoded
}
