test "an empty bucket finds nothing, even for a fingerprint of 0" {
  expect Bucket().get(each(0, 1)) is none
}

test "a full bucket forgets the entry that was put in longest ago" {
  var bucket = Bucket()
  for n in 0..ways { bucket.put(u64(n), u32(n)) }
  bucket.put(0, 100)
  bucket.put(ways, 200)
  expect bucket.get(0) == 100 and bucket.get(1) is none and bucket.get(ways) == 200
  for n in 2..ways { expect bucket.get(u64(n)) == u32(n) }
}

test "adding replaces a fingerprint's entry, and refuses to push out another's" {
  var bucket = Bucket()
  for n in 0..ways {
    expect bucket.add(u64(n), 0) and bucket.add(u64(n / 2), u32(n))
  }

  expect not bucket.add(ways, 1) and bucket.get(ways) is none
  expect bucket.size() == ways and bucket.get(3) == 7
}

test "a bucket's head and tail join up again" (prints: List<Fingerprint>) {
  var whole = Bucket()
  for i, print in prints { whole.put(print, u32(i)) }
  expect Bucket.join(whole.head(), whole.tail()) == whole
}

// These fingerprints differ in the bits that a head has, so the heads' answers are exact.
test "a search of many heads at once agrees with a search of each bucket" (
  contents: List<List<u8>>,
) {
  var buckets = List.filled(contents.size, Bucket())
  for i, numbers in contents {
    for number in numbers { buckets[i].put(u64(number) << 16, 1) }
  }

  heads = buckets.map(each => each.head())
  for number in 0..256 {
    print = u64(number) << 16
    has_it = buckets.map(each => each.get(print) is not none)
    expect heads.map(head => head.may_have(print)) == has_it
    expect any_may_have(heads, print) == has_it.has(true)
  }
}
