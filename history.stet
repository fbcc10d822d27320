// The fingerprints of the blocks that were written, in order, in a ring of pages on storage.

import ./fingerprint { Fingerprint }
import ./mapping { CopyId }
import ./page { Page }
import ./storage { Storage }

// Pages are numbered from 0 as they're opened. A page's slot is its place in the ring.
pub type Slot = u32

pub type History {
  pub readonly storage: Storage,
  pub readonly reads: Int = 0,
  open: Page,  // This one is still being filled, and isn't on the storage yet.
  open_number: Int = 0,
}

pub fn History.new(pages: Size) -> History {
  require pages > 0

  History { storage: Storage(pages), open: Page() }
}

// Adds an entry, and returns the slot of its page.
pub fn History.append(edit self, fingerprint: Fingerprint, id: CopyId) -> Slot {
  if not @open.has_room_for(fingerprint) {
    @storage.write(@open_number % @storage.size, @open.encode())
    @open = Page()
    @open_number += 1
  }

  @open.put(fingerprint, id)
  u32(@open_number % @storage.size)
}

// The number of the latest page to have that slot.
pub fn History.number_in(self, slot: Slot) -> Int {
  @open_number - (@open_number - slot).floor_mod(@storage.size)
}

// Returns none unless the page has been written, and not yet overwritten.
pub fn History.read(edit self, number: Int) -> Page? {
  if not max(0, @open_number - @storage.size) <= number < @open_number { return none }
  @reads += 1
  Page.decode(@storage.block(number % @storage.size))
}
