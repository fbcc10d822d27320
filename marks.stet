// Keeps a few bits of each copy's fingerprint. The index isn't told when a copy gets new bytes, and
// these show which of its entries are out of date, without reading the copy.

import ./fingerprint { Fingerprint }
import ./mapping { Capacity, CopyId }

pub type Marks { by_copy: List<u16> }
  claim every method { @capacity() == (old self).capacity() }

pub fn Marks.new(capacity: Capacity) -> Marks {
  claim result.capacity() == capacity

  Marks { by_copy: List.filled(capacity + 1, u16(0)) }
}

// The highest number that a copy can have.
pub fn Marks.capacity(self) -> Int { @by_copy.size - 1 }

// It's the high bits, since all samples have the same low ones.
fn mark_of(fingerprint: Fingerprint) -> u16 { u16(fingerprint >> 48) }

pub fn Marks.note(edit self, fingerprint: Fingerprint, id: CopyId) {
  require id <= @capacity()

  @by_copy[id] = mark_of(fingerprint)
}

// The number may be any.
pub fn Marks.matches(self, fingerprint: Fingerprint, id: CopyId) -> Bool {
  @by_copy.get(id) == mark_of(fingerprint)
}
