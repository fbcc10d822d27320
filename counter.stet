// Counts events, such as comparisons and page reads.

// This is the one place where a write may panic, and that takes 2^63 events. At one in each
// nanosecond, that's 292 years.
pub inline fn add_one(edit count: Int) {
  claim count == old count + 1

  count += 1
}
