import random

test "gathering agrees with copying one block at a time" {
  var rng = random.new(1), storage = Storage(8)
  for number in 1..6 { storage.write(number, rng.bytes(block_size)) }
  ids = List.filled_by(each(0, 1, 2, 16), _ => u32(rng.below(8)))
  var buffer = rng.bytes(ids.size * block_size)
  gather(edit buffer, ids, storage)
  for i, id in ids { expect buffer.chunk(i, block_size) == storage.block(id) }
}
