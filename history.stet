// The fingerprints of the blocks that were written, in order, in a ring of pages on storage.

import ./bucket { ways }
import ./counter { add_one }
import ./fingerprint { Fingerprint }
import ./mapping { CopyId }
import ./page { PackedPage, Page }

// Pages are numbered from 0 as they're opened. A page's slot is its place in the ring.
pub type Slot = u32

// That many pages, which are 16 TiB, use every slot.
pub const max_pages = 1 << 32

pub type PageCount = Int where it >= 0

// No device lives to write this page, and one that had would still be far from overflowing.
pub type SavedNumber = Int where 0 <= it < 1 << 62

// The ring stands for a block of storage for each page, but only takes memory for the entries.
pub type History {
  ring: List<PackedPage>,
  pub readonly size: Int where 0 < it <= max_pages,
  pub readonly reads: Int = 0,
  open: Page,  // This one is still being filled, and isn't on the storage yet.
  open_number: Int = 0,
  open_slot: Slot = 0,
  // How many pages had been written at the last flush, and when the device was opened.
  pub readonly flushed: PageCount = 0,
  pub readonly restored: PageCount = 0,
  // How many entries have been added to the open page, up to the fewest that could fill it.
  added: ProofOnly<Int> = proof_only(0),
}
  // The ring never has more pages than its size, and each new one then replaces the oldest.
  claim @open_number >= 0 and @ring.size == min(@open_number, @size)
  claim @open_slot == @open_number % @size
  claim 0 <= @added <= ways and @open.buckets_hold_at_most(@added)
  claim every method { @size == old @size }

pub fn History.new(pages: Size) -> History {
  require 0 < pages <= max_pages
  claim result.size == pages

  var ring = List<PackedPage>()
  ring.reserve_exact(pages)
  History { ring, size: pages, open: Page() }
}

// How many pages have been written to the storage.
pub fn History.writes(self) -> Int { @open_number }

// Adds an entry, and returns the slot of its page.
pub inline fn History.append(edit self, fingerprint: Fingerprint, id: CopyId) -> Slot {
  claim @progress() <= (old self).progress() + 1 and @reads == old @reads

  if @open.add(fingerprint, id) {
    @added = proof_only(min(ways, @added + 1))
  } else {
    @open_next(fingerprint, id)
  }

  @open_slot
}

// Writes the open page, and starts the next with an entry.
fn History.open_next(edit self, fingerprint: Fingerprint, id: CopyId) {
  claim @writes() == (old self).writes() + 1 and @added == 1 and @reads == old @reads

  if @open_slot < @ring.size { @ring[@open_slot] = @open.pack() } else { @ring.push(@open.pack()) }
  @open = Page()
  _ = @open.add(fingerprint, id)
  @added = proof_only(1)
  add_one(edit @open_number)
  @open_slot = u32(@open_number % @size)
}

// The number of the latest page to have that slot.
pub fn History.number_in(self, slot: Slot) -> Int {
  @open_number - (@open_number - slot).floor_mod(@size)
}

// Returns none unless the page has been written, and not yet overwritten.
pub fn History.read(edit self, number: Int) -> Page? {
  claim if result is not none { 0 <= number < @writes() }
  claim @reads == old @reads + Int(result is not none) and @progress() == (old self).progress()

  if not max(0, @open_number - @size) <= number < @open_number { return none }
  add_one(edit @reads)
  @ring[number % @size].unpack()
}

// How many of the pages from that number on are still in the ring.
pub fn History.kept_since(self, number: PageCount) -> Size {
  claim result <= @size and result <= @writes()

  min(@ring.size, max(0, @open_number - number))
}

// Gives those pages, oldest first, each with its number.
pub fn History.each_since<E>(self, from: PageCount, f: fn(Int, PackedPage) fails E) fails E {
  for number in @open_number - @kept_since(from)..@open_number { f(number, @ring[number % @size]) }
}

pub fn History.pack_open(self) -> PackedPage { @open.pack() }

pub fn History.start_changes(edit self) { @flushed = @open_number }

// Puts back a page that was saved. The first needn't be page 0, since the ring may have gone round.
pub fn History.restore(edit self, number: SavedNumber, take saved: PackedPage) {
  @open_number = max(@open_number, number + 1)
  @open_slot = u32(@open_number % @size)
  while @ring.size < min(@open_number, @size) { @ring.push(Page().pack()) }
  @ring[number % @size] = saved
}

pub fn History.restore_open(edit self, saved: PackedPage) {
  @open = saved.unpack()
  @added = proof_only(ways)
}

pub fn History.reset_work(edit self) {
  claim @reads == 0 and @restored == @writes()

  @reads = 0
  @restored = @open_number
}

// An entry adds at most 1 to this, and a page that's written stands for `ways` of it. So even
// fingerprints that all fall in one bucket can't have pages written more often than that.
pub spec fn History.progress(self) -> Int {
  claim ways * @writes() <= result <= ways * (@writes() + 1)

  ways * @open_number + @added
}
