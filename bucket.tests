test "an empty bucket finds nothing, even for a fingerprint of 0" {
  expect Bucket().get(each(0, 1)) is none
}

test "a full bucket forgets the entry that was put in longest ago" {
  var bucket = Bucket()
  for n in 0..ways { bucket.put(u64(n), u32(n)) }
  bucket.put(0, 100)
  bucket.put(ways, 200)
  expect bucket.get(0) == 100 and bucket.get(1) is none and bucket.get(ways) == 200
  for n in 2..ways { expect bucket.get(u64(n)) == u32(n) }
}

test "adding replaces a fingerprint's entry, and refuses to push out another's" {
  var bucket = Bucket()
  for n in 0..ways {
    expect bucket.add(u64(n), 0) and bucket.add(u64(n / 2), u32(n))
  }

  expect not bucket.add(ways, 1) and bucket.get(ways) is none
  expect bucket.size() == ways and bucket.get(3) == 7
}

test "a search of many buckets at once agrees with a search of each" (contents: List<List<u8>>) {
  var buckets = List.filled(contents.size, Bucket())
  for i, prints in contents {
    for print in prints { buckets[i].put(print, 1) }
  }

  for print in 0..256 {
    expect any_has(buckets, u64(print)) == buckets.any(each => each.get(u64(print)) is not none)
  }
}
