import splitmix

test "a packed page has the same entries, from none to all 512" {
  var original = Page()
  prints = List.filled_by(3000, n => splitmix.mix(u64(n)))
  for n in 0..each(0, 1, typical_entries, 3000) { _ = original.add(prints[n], u32(n)) }
  unpacked = original.pack().unpack()
  for print in prints { expect unpacked.get(print) == original.get(print) }
}
