// The pages of the history that are in memory, because they're being followed.

import ./block { block_size }
import ./fingerprint { Fingerprint }
import ./mapping { CopyId }
import ./page { Page }

type Entry { number: Int, last_used: Int, page: Page }

pub const entry_bytes = 16 + block_size

pub type PageCache { entries: List<Entry>, capacity: Size, clock: Int = 0 }

pub data Hit { number: Int, id: CopyId }

pub fn PageCache.new(capacity: Size) -> PageCache {
  require capacity > 0

  var entries = List<Entry>()
  entries.reserve_exact(capacity)
  PageCache { entries, capacity }
}

pub fn PageCache.bytes(self) -> Int { @capacity * entry_bytes }

// Marks a page as just used. Returns false if it isn't here.
pub fn PageCache.touch(edit self, number: Int) -> Bool {
  at = @entries.find_where(entry => entry.number == number) else return false
  @clock += 1
  @entries[at].last_used = @clock
  true
}

// Adds a page that isn't here. If there's no room, the one that was used longest ago goes.
pub fn PageCache.insert(edit self, number: Int, page: Page) {
  @clock += 1
  entry = Entry { number, last_used: @clock, page }
  if @entries.size < @capacity {
    @entries.push(entry)
  } else if @entries.find_min_by(each => each.last_used) is some(oldest) {
    @entries[oldest] = entry
  }
}

// If several pages have the fingerprint, the newest is the likeliest to name a copy that's in use.
pub simd fn PageCache.find(self, fingerprint: Fingerprint) -> Hit? {
  var newest: Hit? = none
  for entry in @entries {
    id = entry.page.get(fingerprint) else continue
    if newest is some(hit) and hit.number > entry.number { continue }
    newest = Hit { number: entry.number, id }
  }

  newest
}
