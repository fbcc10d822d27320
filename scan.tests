import random

// Block n of the data is also in copy n + 1.
fn storage_with(data: [u8]) -> Storage {
  var storage = Storage(max_blocks + 1)
  for n in 0..data.size / block_size { storage.write(n + 1, data.chunk(n, block_size)) }
  storage
}

test "a scan agrees with hashing and comparing one block at a time" {
  var rng = random.new(1)
  count = each(0..=max_blocks)
  data = rng.bytes(count * block_size)
  storage = storage_with(data)
  guesses =
    List.filled_by(count, n => u32(if n % 3 == 2 { rng.below(storage.size) } else { n + 1 }))
  found = hash_and_compare(data, guesses, storage)
  hashed = hash_only(data)
  expect found.blocks == count and hashed.blocks == count
  for n, guess in guesses {
    expect found.fingerprints[n] == fingerprint.of(data.chunk(n, block_size))
    expect found.fingerprints[n] == hashed.fingerprints[n] and hashed.equal_to[n] == no_copy
    expect found.equal_to[n] == if guess == n + 1 { guess } else { no_copy }
  }
}

test "a scan notices any one wrong byte" {
  var rng = random.new(1), data = rng.bytes(2 * block_size)
  storage = storage_with(data)
  for at in 0..data.size {
    data[at] ^= u8(1) << (at % 8)
    expected: [CopyId; 2] = if at < block_size { [no_copy, 2] } else { [1, no_copy] }
    expect hash_and_compare(data, [1, 2], storage).equal_to[..2] == expected
    data[at] ^= u8(1) << (at % 8)
  }
}
