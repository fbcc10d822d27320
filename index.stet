// Guesses which stored copy has the same bytes as a block, in a fixed amount of memory.
//
// Every block's fingerprint goes in a table of recent ones, and in the history on storage. One in
// 32 is also a sample, which stays in memory far longer and says which page of the history it's in.
// When a sample comes by again, its page and the next are read, and they have the blocks that were
// written around it. Each page that's of use has the next one read, so the run is followed to its
// end.

import bytes as binary { Bytes }
import ./block { block_size }
import ./bucket { Bucket, entry_bytes }
import ./fingerprint { Fingerprint }
import ./hash_table { HashTable }
import ./history { History, PageCount, SavedNumber }
import ./mapping { CopyId }
import ./misses { Misses, Placement, are_below }
import ./page { PackedPage, typical_entries }
import ./page_cache { PageCache }

const sample_rate = 32

// How many pages one write may search for the start of a run. A run that was written among other
// writers' blocks can go on for many pages before its first sample.
const max_look_back = 32

// How many pages in a row that search passes with nothing found, as when writers took turns in
// bursts.
const max_gap = 3

// The history's open page, and the recent misses.
const fixed_bytes = block_size + misses.bytes

pub const min_bytes = 128 << 10
pub const default_bytes = 4 << 20

// An index that's smaller than the default serves fewer writers, and keeps its memory for samples.
fn cache_pages(bytes: Size) -> Int {
  if bytes >= default_bytes { return page_cache.max_pages }
  min(64, bytes / 4 / page_cache.entry_bytes)
}

pub type Index {
  recent: HashTable,   // From a fingerprint to its copy.
  samples: HashTable,  // From a fingerprint to its slot in the history.
  pub readonly history: History,
  cache: PageCache,
  pub readonly misses: Misses,
}
  claim every method {
    @bytes() == (old self).bytes() and @history.size == (old @history).size
  }

// The fingerprint decides, so a block is a sample wherever and whenever it's written.
fn is_sample(fingerprint: Fingerprint) -> Bool { fingerprint % sample_rate == 0 }

pub fn Index.new(bytes: Size) -> Index {
  require bytes >= min_bytes
  claim result.bytes() <= bytes and result.misses.address_limit == 0

  cache = PageCache(cache_pages(bytes))
  table_bytes = (bytes - cache.bytes() - fixed_bytes) / 2

  // The history is as long as the samples can cover.
  pages = table_bytes / entry_bytes * sample_rate / typical_entries
  Index {
    recent: HashTable(table_bytes),
    samples: HashTable(table_bytes),
    history: History(min(pages, history.max_pages)),
    cache,
    misses: Misses(),
  }
}

// The memory that it takes.
pub fn Index.bytes(self) -> Int {
  @recent.bytes() + @samples.bytes() + @cache.bytes() + fixed_bytes
}

// Starts to fetch the buckets that `find` will need.
pub inline fn Index.prefetch(self, fingerprint: Fingerprint) {
  @recent.prefetch(fingerprint)
  if is_sample(fingerprint) { @samples.prefetch(fingerprint) }
}

// Returns the latest copy that a block with this fingerprint had, among those that are usable. An
// entry whose copy has been freed, reused or filled is passed over, so that it can't hide another.
// If pages are read on the way, `leads` gets the copies that they name for recent misses.
pub inline fn Index.find(
  edit self,
  fingerprint: Fingerprint,
  edit leads: List<Placement>,
  is_usable: pure fn(Fingerprint, CopyId) -> Bool,
) -> CopyId? {
  claim @has_only_read(old self, max_look_back + 2, old leads, leads)
  claim if result is some(id) { is_usable(fingerprint, id) }

  // This comes first even if the sample is recent, since its neighbors may not be.
  if is_sample(fingerprint) and @samples.get(fingerprint) is some(slot) {
    number = @history.number_in(slot)
    @load(number, edit leads, is_usable)

    // A page that was already cached may have been read for another run, which starts elsewhere.
    if number > 0 and @cache.start_search(number) { @look_back(number, edit leads, is_usable) }
    if number < @history.writes() { @load(number + 1, edit leads, is_usable) }
    return @find_recent(fingerprint, is_usable) else @cache.find(fingerprint, is_usable)?.id
  }

  if @find_recent(fingerprint, is_usable) is some(id) { return id }
  hit = try @cache.find(fingerprint, is_usable)
  _ = @cache.touch(hit.number)
  @load(hit.number + 1, edit leads, is_usable)
  hit.id
}

inline fn Index.find_recent(
  self,
  fingerprint: Fingerprint,
  is_usable: pure fn(Fingerprint, CopyId) -> Bool,
) -> CopyId? {
  id = try @recent.get(fingerprint)
  if is_usable(fingerprint, id) { id } else { none }
}

// Notes a write. It's a miss if no copy was found for it, so that one is still to be sought.
pub inline fn Index.note_write(edit self, written: Placement, is_miss: Bool) {
  proved require 0 <= written.address < Int.max_value()
  claim @misses.address_limit <= max((old @misses).address_limit, written.address + 1)
  claim @has_only_recorded(old self, 1)

  @misses.note(written, is_miss)
  if is_miss { @cache.forget_searches() }
  @record(written.fingerprint, written.id)
}

// Notes which copy a block has. Duplicates are noted too, so that the latest pages have the
// whole of a run that mixes old and new blocks, and so that what's in use doesn't age out.
pub inline fn Index.record(edit self, fingerprint: Fingerprint, id: CopyId) {
  claim @has_only_recorded(old self, 1) and identical(@misses, old @misses)

  @recent.put(fingerprint, id)
  slot = @history.append(fingerprint, id)
  if is_sample(fingerprint) { @samples.put(fingerprint, slot) }
}

// Has the page in the cache, if the history has it.
inline fn Index.load(
  edit self,
  number: Int,
  edit leads: List<Placement>,
  is_usable: pure fn(Fingerprint, CopyId) -> Bool,
) {
  claim @has_only_read(old self, 1, old leads, leads)

  if not @cache.touch(number) { @read_into_cache(number, edit leads, is_usable) }
}

fn Index.read_into_cache(
  edit self,
  number: Int,
  edit leads: List<Placement>,
  is_usable: pure fn(Fingerprint, CopyId) -> Bool,
) {
  claim @has_only_read(old self, 1, old leads, leads)

  loaded = @history.read(number) else return
  _ = @misses.take_found(loaded, edit leads, is_usable)
  @cache.insert(number, loaded)
}

// Looks for the start of a run in the pages before the one that it was recognized in.
fn Index.look_back(
  edit self,
  from: Int,
  edit leads: List<Placement>,
  is_usable: pure fn(Fingerprint, CopyId) -> Bool,
) {
  require from >= 0
  claim @has_only_read(old self, max_look_back, old leads, leads)

  var gap = 0
  for distance in 1..=max_look_back {
    gap += 1

    // Each miss was sought in the cached pages, when it was written or when they were read.
    if not @cache.has(from - distance) {
      if @misses.is_empty() { return }
      earlier = @history.read(from - distance) else return
      if @misses.take_found(earlier, edit leads, is_usable) { gap = 0 }
    }

    if gap > max_gap { return }
  }
}

// What the index is saved as.
pub type Piece =
  | recent(Size, Bucket)
  | samples(Size, Bucket)
  | page(SavedNumber, PackedPage)
  | open_page(PackedPage)
  | cached(List<Int>)
  | misses(List<misses.Write>, Int)

pub Piece is Bytes

// Gives all that's in its memory, and the history's pages from that number on. A bucket that has
// had an entry is never empty again, so the empty ones are left out.
pub fn Index.save<E>(self, from: PageCount, put: fn(Piece) fails E) fails E {
  for place, each in @recent.buckets {
    if each.size() > 0 { put(:recent(place, each)) }
  }

  for place, each in @samples.buckets {
    if each.size() > 0 { put(:samples(place, each)) }
  }

  @history.each_since(from, (number, packed) => {
    put(:page(SavedNumber.of(number) else panic("no device lives that long"), packed))
  })

  put(:open_page(@history.pack_open()))
  put(:cached(@cache.oldest_first()))
  put(:misses(@misses.ring, @misses.next))
}

// Takes the pieces in the order they were saved. Returns false for one that no index of this size
// could have given, on a device with that many addresses.
pub fn Index.restore(edit self, piece: Piece, addresses: Size) -> Bool {
  claim @misses.address_limit <= max((old @misses).address_limit, addresses)

  match piece {
    :recent(place, saved) => return @recent.restore(place, saved)
    :samples(place, saved) => return @samples.restore(place, saved)
    :page(number, saved) => @history.restore(number, saved)
    :open_page(saved) => @history.restore_open(saved)
    :cached(numbers) => @restore_cache(numbers)
    :misses(ring, next) => @misses = Misses.restore(ring, next, addresses) else return false
  }

  true
}

// A page that the ring no longer has is left out.
fn Index.restore_cache(edit self, numbers: [Int]) {
  @cache.clear()
  for number in numbers {
    if @history.read(number) is some(loaded) { @cache.insert(number, loaded) }
  }
}

pub fn Index.start_changes(edit self) { @history.start_changes() }

pub fn Index.reset_work(edit self) {
  claim @history.reads == 0 and @history.restored == @history.writes()

  @history.reset_work()
}

// Whether it has read at most that many pages and added to none, and each lead that was added to
// those that it had was one of its latest writes.
pub spec fn Index.has_only_read(
  self,
  before: Index,
  pages: Int,
  had: [Placement],
  leads: [Placement],
) -> Bool {
  @history.reads <= before.history.reads + pages
    and @history.progress() == before.history.progress()
    and leads.size - had.size == before.misses.waiting() - @misses.waiting()
    and @misses.address_limit == before.misses.address_limit
    and if are_below(had, @misses.address_limit) { are_below(leads, @misses.address_limit) }
}

// Whether it has added at most that many entries to the history, and read no page.
pub spec fn Index.has_only_recorded(self, before: Index, entries: Int) -> Bool {
  @history.reads == before.history.reads
    and @history.progress() <= before.history.progress() + entries
}
