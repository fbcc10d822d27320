// The fingerprints of a few hundred blocks that were written one after another, each with its copy.
// A page fills one block of storage. It's laid out as a hash table, so it can be searched as it is.

import bytes { Bytes }
import ./block { block_size }
import ./bucket { Bucket, bucket_bytes, ways }
import ./fingerprint { Fingerprint }
import ./mapping { CopyId }

pub const bucket_count = block_size / bucket_bytes

// About how many of a page's 512 entries are in use when the first of its buckets overflows.
pub const typical_entries = 320

pub type Page { pub readonly buckets: [Bucket; bucket_count] }

// A page without its empty ways, which are over a third of it.
pub type PackedPage { sizes: [u8; bucket_count], words: List<u32> }
  claim every size in @sizes { size <= ways }
  claim @words.size == 2 * @sizes.sum(size => Int(size)) + ways

  // It's no larger than the page that it stands for, apart from the words that pad its end.
  claim 4 * (@words.size - ways) <= block_size

pub PackedPage is Bytes

pub fn Page.new() -> Page {
  claim result.buckets_hold_at_most(0)

  Page { buckets: [Bucket(); bucket_count] }
}

// Which of a page's buckets a fingerprint goes in.
pub fn bucket_of(fingerprint: Fingerprint) -> Int { Int(fingerprint >> 32) % bucket_count }

fn Page.bucket(self, fingerprint: Fingerprint) -> edit Bucket { @buckets[bucket_of(fingerprint)] }

pub inline fn Page.get(self, fingerprint: Fingerprint) -> CopyId? {
  @bucket(fingerprint).get(fingerprint)
}

// Returns false, with nothing changed, if that would push out another fingerprint's entry.
pub inline fn Page.add(edit self, fingerprint: Fingerprint, id: CopyId) -> Bool {
  claim result or (identical(self, old self) and not @buckets_hold_at_most(ways - 1))
  claim every entries: Int {
    if (old self).buckets_hold_at_most(entries) { @buckets_hold_at_most(entries + 1) }
  }

  @bucket(fingerprint).add(fingerprint, id)
}

pub fn Page.pack(self) -> PackedPage {
  var packed = PackedPage { sizes: [0; bucket_count], words: [] }
  for i, each in @buckets {
    invariant every n in 0..i { packed.sizes[n] == @buckets[n].size() }

    packed.sizes[i] = u8(each.size())
  }

  packed.words.reserve_exact(2 * packed.sizes.sum(size => Int(size)) + ways)
  for i, each in @buckets {
    invariant packed.words.size == 2 * packed.sizes[..i].sum(size => Int(size))

    each.pack(edit packed.words)
  }

  // This lets the last bucket be loaded whole, like the others.
  packed.words.grow_by(ways, 0)
  packed
}

pub simd fn PackedPage.unpack(self) -> Page {
  var unpacked = Page(), at = 0
  for i, size in @sizes {
    unpacked.buckets[i] = Bucket.unpack(@words[at..], size)
    at += 2 * Int(size)
  }

  unpacked
}

pub spec fn Page.buckets_hold_at_most(self, entries: Int) -> Bool {
  every each in @buckets { each.size() <= entries }
}
