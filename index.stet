// Guesses which stored copy has the same bytes as a block, in a fixed amount of memory.
//
// Every block's fingerprint goes in a table of recent ones, and in the history on storage. One in
// 32 is also a sample, which stays in memory far longer and says which page of the history it's in.
// When a sample comes by again, its page is read, and that has the blocks that were written around
// it. Each page that's of use has the next one read, so the run is followed to its end.

import ./block { block_size }
import ./bucket { entry_bytes }
import ./fingerprint { Fingerprint }
import ./hash_table { HashTable }
import ./history { History }
import ./mapping { CopyId }
import ./page { typical_entries }
import ./page_cache { PageCache }

const sample_rate = 32

// A lookup tries every cached page, so more would slow down writes. A run needs two at a time.
const max_cached_pages = 64

pub const min_bytes = 128 << 10

pub type Index {
  recent: HashTable,   // From a fingerprint to its copy.
  samples: HashTable,  // From a fingerprint to its slot in the history.
  pub readonly history: History,
  cache: PageCache,
}

// The fingerprint decides, so a block is a sample wherever and whenever it's written.
fn is_sample(fingerprint: Fingerprint) -> Bool { fingerprint % sample_rate == 0 }

pub fn Index.new(bytes: Size) -> Index {
  require bytes >= min_bytes

  cache = PageCache(min(max_cached_pages, bytes / 4 / page_cache.entry_bytes))
  table_bytes = (bytes - cache.bytes() - block_size) / 2

  // The history is as long as the samples can cover.
  pages = table_bytes / entry_bytes * sample_rate / typical_entries
  Index {
    recent: HashTable(table_bytes),
    samples: HashTable(table_bytes),
    history: History(pages),
    cache,
  }
}

// The memory that it takes, with the history's open page.
pub fn Index.bytes(self) -> Int {
  @recent.bytes() + @samples.bytes() + @cache.bytes() + block_size
}

// Returns the copy that a block with this fingerprint last had. It may since have been freed or
// reused.
pub fn Index.find(edit self, fingerprint: Fingerprint) -> CopyId? {
  // This comes first even if the sample is recent, since its neighbors may not be.
  if is_sample(fingerprint) and @samples.get(fingerprint) is some(slot) {
    _ = @load(@history.number_in(slot))
  }

  if @recent.get(fingerprint) is some(id) { return id }
  hit = try @cache.find(fingerprint)
  _ = @cache.touch(hit.number)
  if @load(hit.number + 1) { @cache.find(fingerprint)?.id } else { hit.id }
}

// Notes that a block has been written. Duplicates are noted too, so that the latest pages have the
// whole of a run that mixes old and new blocks, and so that what's in use doesn't age out.
pub fn Index.record(edit self, fingerprint: Fingerprint, id: CopyId) {
  @recent.put(fingerprint, id)
  slot = @history.append(fingerprint, id)
  if is_sample(fingerprint) { @samples.put(fingerprint, slot) }
}

// Has the page in the cache, if the history has it. Returns whether it had to be read.
fn Index.load(edit self, number: Int) -> Bool {
  if @cache.touch(number) { return false }
  @cache.insert(number, @history.read(number) else return false)
  true
}
