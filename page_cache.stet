// The pages of the history that are in memory, because they're being followed.

import ./block { block_size }
import ./counter { add_one }
import ./fingerprint { Fingerprint }
import ./mapping { CopyId }
import ./page { Page }

// These are kept apart from the pages, so that a search of them reads little memory.
type Entry { number: Int, last_used: Int }

pub const entry_bytes = 16 + block_size

// A new block is looked up in every page, so more would slow down writes. A run needs two at a
// time.
pub const max_pages = 64

// A page and its entry have the same place in their lists.
pub type PageCache {
  pages: List<Page>,
  entries: List<Entry> = [],
  newest_first: List<u8> = [],                          // The places, by falling page number.
  is_searched: [Bool; max_pages] = [false; max_pages],  // By place. See `start_search`.
  capacity: Int where 0 < it <= max_pages,
  clock: Int = 0,
}
  claim @pages.size == @entries.size == @newest_first.size and @pages.size <= @capacity
  claim every place in @newest_first { place < @entries.size }
  claim every place in 0..@entries.size { @newest_first.count(each => each == place) == 1 }
  claim every entry in @entries { entry.number < Int.max_value() }
  claim every method { @capacity == old @capacity }

pub data Hit { number: Int, id: CopyId }

pub fn PageCache.new(capacity: Size) -> PageCache {
  require 0 < capacity <= max_pages

  var pages = List<Page>()
  pages.reserve_exact(capacity)
  PageCache { pages, capacity }
}

pub fn PageCache.bytes(self) -> Int { @capacity * entry_bytes }

inline fn PageCache.place_of(self, number: Int) -> u8? {
  claim if result is some(place) { place < @entries.size }

  for place in @newest_first {
    if @entries[place].number == number { return place }
  }

  none
}

pub fn PageCache.has(self, number: Int) -> Bool { @place_of(number) is not none }

// Marks a page as just used. Returns false if it isn't here.
pub inline fn PageCache.touch(edit self, number: Int) -> Bool {
  place = @place_of(number) else return false
  add_one(edit @clock)
  @entries[place].last_used = @clock
  true
}

// Notes that the pages before this one are being searched. Returns false if it isn't here, or if
// that's been done since `forget_searches`.
pub fn PageCache.start_search(edit self, number: Int) -> Bool {
  place = @place_of(number) else return false
  not replace(edit @is_searched[place], true)
}

pub inline fn PageCache.forget_searches(edit self) { @is_searched = [false; max_pages] }

// Adds a page that isn't here. If there's no room, the one that was used longest ago goes.
pub fn PageCache.insert(edit self, number: Int, page: Page) {
  proved require number < Int.max_value()

  add_one(edit @clock)
  entry = Entry { number, last_used: @clock }
  var place = @entries.size
  if place < @capacity {
    @entries.push(entry)
    @pages.push(page)
  } else {
    place = @entries.find_min_by(each => each.last_used) else never
    @entries[place] = entry
    @pages[place] = page
    proof counts_add_up(@newest_first, place)
    @newest_first.retain(other => other != place)
  }

  @is_searched[place] = false
  rank = @newest_first.partition_point(other => @entries[other].number > number)
  @newest_first.insert(rank, u8(place))
}

// Finds the newest page that names a usable copy. A run is followed forward, so that's usually one
// of the first pages that are tried.
pub inline fn PageCache.find(
  self,
  fingerprint: Fingerprint,
  is_usable: pure fn(Fingerprint, CopyId) -> Bool,
) -> Hit? {
  claim if result is some(hit) {
    hit.number < Int.max_value() and is_usable(fingerprint, hit.id)
  }

  for place in @newest_first {
    if @pages[place].get(fingerprint) is some(id) and is_usable(fingerprint, id) {
      return Hit { number: @entries[place].number, id }
    }
  }

  none
}

proof fn counts_add_up(places: [u8], place: Int) {
  claim places.count(each => each == place) + places.count(each => each != place) == places.size

  if places.size > 0 { counts_add_up(places[..places.size - 1], place) }
}
