// A table from fingerprints to numbers that never grows. It makes room by forgetting old entries,
// and an operation touches one bucket.

import ./bucket { Bucket, bucket_bytes }
import ./fingerprint { Fingerprint }

pub type HashTable { pub readonly buckets: List<Bucket> } where buckets.size > 0
  claim every pub method { @buckets.size == (old @buckets).size }

// Makes the largest table that fits in that many bytes.
pub fn HashTable.new(bytes: Int) -> HashTable {
  require bytes >= bucket_bytes
  claim bytes - bucket_bytes < result.bytes() <= bytes

  HashTable { buckets: List.filled(bytes / bucket_bytes, Bucket()) }
}

pub fn HashTable.bytes(self) -> Int { @buckets.size * bucket_bytes }

fn HashTable.place(self, fingerprint: Fingerprint) -> Int {
  Int(fingerprint.mul_high(u64(@buckets.size)))
}

fn HashTable.bucket(self, fingerprint: Fingerprint) -> edit Bucket { @buckets[@place(fingerprint)] }

pub fn HashTable.prefetch(self, fingerprint: Fingerprint) { @buckets.prefetch(@place(fingerprint)) }

pub fn HashTable.get(self, fingerprint: Fingerprint) -> u32? {
  @bucket(fingerprint).get(fingerprint)
}

pub fn HashTable.put(edit self, fingerprint: Fingerprint, value: u32) {
  @bucket(fingerprint).put(fingerprint, value)
}

// Puts back a bucket that was saved. Returns false if the table has no such place.
pub fn HashTable.restore(edit self, place: Size, saved: Bucket) -> Bool {
  if place >= @buckets.size { return false }
  @buckets[place] = saved
  true
}
