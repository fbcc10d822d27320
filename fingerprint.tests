test "each bit of a block changes its fingerprint in its own way" {
  var data = [u8(0); block_size], seen = Set.of([of(data)])
  for bit in 0..block_size * 8 {
    data[bit / 8] = u8(1) << (bit % 8)
    expect not seen.has(of(data))
    seen.add(of(data))
    data[bit / 8] = 0
  }
}

test "the order of a block's words matters" {
  var first = [u8(0); block_size], second = [u8(0); block_size]
  first.store_le64(0, 1)
  first.store_le64(64, 2)
  second.store_le64(0, 2)
  second.store_le64(64, 1)
  expect of(first) != of(second)
}
