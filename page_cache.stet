// The pages of the history that are in memory, because they're being followed.

import ./block { block_size }
import ./bucket { Bucket, Head, Tail, any_may_have }
import ./fingerprint { Fingerprint }
import ./mapping { CopyId }
import ./page { Page, bucket_count, bucket_of }

// A page, with its number and the rest that's kept by its place.
pub const entry_bytes = 16 + block_size

// A run needs two pages at a time, so this serves 64 writers, with some to spare for the pages that
// they've finished with. A new block is looked up in every page, so more would slow down writes.
pub const max_pages = 152

// A block that isn't in this many of the latest pages is often new. It's then quicker to rule out
// all the pages at once than to try each in turn.
const likely_pages = 4

// A page has the same place in each row of buckets, and in the list of numbers.
pub type PageCache {
  // A row has the same bucket of every page, with the heads apart from the tails, so that a search
  // of them all reads little memory.
  heads: List<Head>,
  tails: List<Tail>,
  numbers: List<Int> = [],
  latest_first: List<u8> = [],                          // The places, by when they were last used.
  is_searched: [Bool; max_pages] = [false; max_pages],  // By place. See `start_search`.
  capacity: Int where 0 < it <= max_pages,
}
  claim @heads.size == @tails.size == bucket_count * @capacity
  claim @numbers.size == @latest_first.size <= @capacity
  claim every place in @latest_first { place < @numbers.size }
  claim every place in 0..@numbers.size { @latest_first.count(each => each == place) == 1 }
  claim every number in @numbers { number < Int.max_value() }
  claim every method { @capacity == old @capacity }

pub data Hit { number: Int, id: CopyId }

pub fn PageCache.new(capacity: Size) -> PageCache {
  require 0 < capacity <= max_pages

  PageCache {
    heads: List.filled(bucket_count * capacity, Bucket().head()),
    tails: List.filled(bucket_count * capacity, Bucket().tail()),
    capacity,
  }
}

pub fn PageCache.bytes(self) -> Int { @capacity * entry_bytes }

// The pages' numbers, from the one that was used longest ago.
pub fn PageCache.oldest_first(self) -> List<Int> {
  @latest_first.reversed().map(place => @numbers[place])
}

pub fn PageCache.clear(edit self) {
  @numbers.clear()
  @latest_first.clear()
}

// Where the page is in the order of use.
inline fn PageCache.rank_of(self, number: Int) -> Int? {
  claim if result is some(rank) { 0 <= rank < @latest_first.size }

  @latest_first.find_where(place => @numbers[place] == number)
}

pub fn PageCache.has(self, number: Int) -> Bool { @rank_of(number) is not none }

// Marks a page as just used. Returns false if it isn't here.
pub inline fn PageCache.touch(edit self, number: Int) -> Bool {
  rank = @rank_of(number) else return false
  for at in reverse 0..rank { @latest_first.swap(at, at + 1) }
  true
}

// Notes that the pages before this one are being searched. Returns false if it isn't here, or if
// that's been done since `forget_searches`.
pub fn PageCache.start_search(edit self, number: Int) -> Bool {
  rank = @rank_of(number) else return false
  not replace(edit @is_searched[@latest_first[rank]], true)
}

pub inline fn PageCache.forget_searches(edit self) { @is_searched = [false; max_pages] }

// Adds a page that isn't here. If there's no room, the one that was used longest ago goes.
pub simd fn PageCache.insert(edit self, number: Int, page: Page) {
  proved require number < Int.max_value()

  var place = @numbers.size
  if place < @capacity {
    @numbers.push(number)
  } else {
    place = @latest_first.pop() else never
    @numbers[place] = number
  }

  for row, each in page.buckets {
    @heads[row * @capacity + place] = each.head()
    @tails[row * @capacity + place] = each.tail()
  }

  @is_searched[place] = false
  @latest_first.insert(0, u8(place))
}

// Finds the page that was used last, of those that name a usable copy. So a run's page is among the
// first that are tried, however many others there are.
pub inline fn PageCache.find(
  self,
  fingerprint: Fingerprint,
  is_usable: pure fn(Fingerprint, CopyId) -> Bool,
) -> Hit? {
  claim if result is some(hit) {
    hit.number < Int.max_value() and is_usable(fingerprint, hit.id)
  }

  heads = @heads.chunk(bucket_of(fingerprint), @capacity)
  tails = @tails.chunk(bucket_of(fingerprint), @capacity)
  for rank, place in @latest_first {
    if rank == likely_pages and not any_may_have(heads, fingerprint) { break }
    if not heads[place].may_have(fingerprint) { continue }
    id = Bucket.join(heads[place], tails[place]).get(fingerprint) else continue
    if is_usable(fingerprint, id) { return Hit { number: @numbers[place], id } }
  }

  none
}
