// The positions in a list that have changed since the last flush.

must only panic explicitly

// It notes nothing, and takes no memory, until it's started. So a device that isn't kept in a
// folder doesn't pay for it.
pub type ChangeSet {
  words: List<u64> = [],    // A bit for each position.
  touched: List<Int> = [],  // The words that aren't zero, so that a flush needn't search them all.
}
  claim every at in @touched { 0 <= at < @words.size }

pub fn ChangeSet.new() -> ChangeSet { ChangeSet {} }

// Forgets the changes so far, and notes those from now on in a list of that size.
pub fn ChangeSet.start(edit self, size: Size) {
  if @words.is_empty() { @words = List.filled(size.ceil_div(64), u64(0)) }
  for at in @touched { @words[at] = 0 }
  @touched = []
}

pub inline fn ChangeSet.add(edit self, position: Size) {
  at = position / 64
  if at >= @words.size or (@words[at] >> (position % 64)) & 1 == 1 { return }
  if @words[at] == 0 { @touched.push(at) }
  @words[at] |= u64(1) << (position % 64)
}

// The positions, in order.
pub fn ChangeSet.list(self) -> List<Size> {
  var positions = List<Size>()
  for at in @touched.sorted() {
    for bit in 0..64 {
      if (@words[at] >> bit) & 1 == 1 { positions.push(at * 64 + bit) }
    }
  }

  positions
}

pub fn ChangeSet.size(self) -> Size { @touched.sum(at => @words[at].count_ones()) }
