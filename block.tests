test "a block with any bit set isn't zero" {
  var data = [u8(0); block_size]
  expect is_zero(data)
  for at in 0..block_size {
    data[at] = u8(1) << (at % 8)
    expect not is_zero(data)
    data[at] = 0
  }
}
