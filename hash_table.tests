import splitmix

test "a table keeps its size, and remembers the latest entries" {
  var entries = HashTable(10 * bucket_bytes + 5)
  for n in 0..5000 { entries.put(splitmix.mix(u64(n)), u32(n)) }
  expect entries.bytes() == 10 * bucket_bytes
  for n in 0..4000 { expect entries.get(splitmix.mix(u64(n))) is none }
  for n in 4950..5000 { expect entries.get(splitmix.mix(u64(n))) == u32(n) }
}
