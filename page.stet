// The fingerprints of a few hundred blocks that were written one after another, each with its copy.
// A page fills one block of storage. It's laid out as a hash table, so it can be searched as it is.

import ./block { block_size }
import ./bucket { Bucket, bucket_bytes }
import ./fingerprint { Fingerprint }
import ./mapping { CopyId }

const bucket_count = block_size / bucket_bytes

// About how many of a page's 512 entries are in use when the first of its buckets overflows.
pub const typical_entries = 320

pub type Page { buckets: [Bucket; bucket_count] }

pub fn Page.new() -> Page { Page { buckets: [Bucket(); bucket_count] } }

fn Page.bucket(self, fingerprint: Fingerprint) -> edit Bucket {
  @buckets[Int(fingerprint >> 32) % bucket_count]
}

pub fn Page.get(self, fingerprint: Fingerprint) -> CopyId? { @bucket(fingerprint).get(fingerprint) }

pub fn Page.has_room_for(self, fingerprint: Fingerprint) -> Bool {
  @bucket(fingerprint).has_room_for(fingerprint)
}

pub fn Page.put(edit self, fingerprint: Fingerprint, id: CopyId) {
  @bucket(fingerprint).put(fingerprint, id)
}

pub fn Page.encode(self) -> [u8; block_size] {
  var bytes = [u8(0); block_size]
  for i, each in @buckets {
    each.encode(edit bytes[i * bucket_bytes..(i + 1) * bucket_bytes])
  }

  bytes
}

pub fn Page.decode(bytes: [u8]) -> Page {
  require bytes.size == block_size

  var decoded = Page()
  for i in 0..bucket_count {
    decoded.buckets[i] = Bucket.decode(bytes[i * bucket_bytes..(i + 1) * bucket_bytes])
  }

  decoded
}
