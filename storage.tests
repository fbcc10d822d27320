test "a write changes one block, and is counted" {
  var storage = Storage(3)
  storage.write(1, [u8(7); block_size])
  expect storage.block(0) == [u8(0); block_size] and storage.block(2) == [u8(0); block_size]
  expect storage.block(1) == [u8(7); block_size]
  expect storage.writes == 1
}

test "a comparison notices one wrong byte" {
  var storage = Storage(1), data = [u8(7); block_size]
  storage.write(0, data)
  expect storage.holds(0, data)
  data[each(0, 1, 2048, block_size - 1)] = 6
  expect not storage.holds(0, data)
  expect storage.comparisons == 2
}

test "blocks can be written in any order" {
  var storage = Storage(4)
  for number in [2, 0, 3, 2] { storage.write(number, [u8(number + 1); block_size]) }
  for number, byte in [u8(1), 0, 3, 4] { expect storage.block(number) == [byte; block_size] }
}
