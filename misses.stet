// The latest writes. Those that the index knew no copy for are the misses.
//
// An old run isn't recognized until its first sample comes by, and by then the blocks before that
// have been stored again. They're looked for in each page that's read, so that they can be shared
// after all.

import bytes as binary { Bytes }
import ./fingerprint { Fingerprint }
import ./mapping { CopyId, no_copy }
import ./page { Page }

// How many writes a miss is remembered for. That covers the start of a run many times over, to
// allow for other writers' blocks in between.
const window = 1024

// An address, with a copy that a block with that fingerprint has had.
pub data Placement { address: Int, fingerprint: Fingerprint, id: CopyId }

pub const bytes = window * 24

pub data Write is Bytes { address: Int, fingerprint: Fingerprint, id: CopyId, is_miss: Bool }

const no_write = Write { address: 0, fingerprint: 0, id: no_copy, is_miss: false }

// A ring with an entry for each write, until it becomes a lead.
pub type Misses {
  pub readonly ring: List<Write>,
  pub readonly next: Int = 0,
  // It's above every address that has been noted, so it shows that a lead is on the device.
  pub readonly address_limit: ProofOnly<Int> = proof_only(0),
}
  claim every write in @ring { write.id == no_copy or 0 <= write.address < @address_limit }
  claim @ring.size == window and 0 <= @next < window

pub fn Misses.new() -> Misses { Misses { ring: List.filled(window, no_write) } }

// Returns none unless it's a whole ring of writes to a device with that many addresses.
pub fn Misses.restore(ring: [Write], next: Int, addresses: Size) -> Misses? {
  claim if result is some(restored) { restored.address_limit == addresses }

  if ring.size != window or not 0 <= next < window { return none }
  if not ring.all(write => write.id == no_copy or 0 <= write.address < addresses) { return none }
  Misses { ring: copy ring, next, address_limit: proof_only(addresses) }
}

pub inline fn Misses.note(edit self, written: Placement, is_miss: Bool) {
  proved require 0 <= written.address < Int.max_value()

  Placement { address, fingerprint, id } = written
  @address_limit = proof_only(max(@address_limit, address + 1))
  @ring[@next] = Write { address, fingerprint, id, is_miss }
  @next = (@next + 1) % window
}

// Whether no miss is left to look for.
pub fn Misses.is_empty(self) -> Bool { not @ring.any(each => each.is_miss) }

// Moves the misses for which the page names another copy to `leads`, each with that copy. Returns
// whether there were any. If so, it does the same for the other writes, since a miss's copy is only
// freed once those that have shared it since are moved too.
pub fn Misses.take_found(
  edit self,
  found_in: Page,
  edit leads: List<Placement>,
  is_usable: pure fn(Fingerprint, CopyId) -> Bool,
) -> Bool {
  claim @has_only_moved(old self, old leads, leads)

  before = leads.size
  @take_kind(true, found_in, edit leads, is_usable)
  if leads.size == before { return false }
  @take_kind(false, found_in, edit leads, is_usable)
  true
}

// Does that for just the misses, or just the other writes.
simd fn Misses.take_kind(
  edit self,
  is_miss: Bool,
  found_in: Page,
  edit leads: List<Placement>,
  is_usable: pure fn(Fingerprint, CopyId) -> Bool,
) {
  claim @has_only_moved(old self, old leads, leads)

  for edit write in @ring {
    if write.is_miss != is_miss or write.id == no_copy { continue }
    id = found_in.get(write.fingerprint) else continue
    if id != write.id and is_usable(write.fingerprint, id) {
      leads.push(Placement { address: write.address, fingerprint: write.fingerprint, id })
      write = no_write
    }
  }
}

// Whether each lead that was added to those that it had is a write that has left the ring.
pub spec fn Misses.has_only_moved(
  self,
  before: Misses,
  had: [Placement],
  leads: [Placement],
) -> Bool {
  @address_limit == before.address_limit
    and leads.size + @waiting() == had.size + before.waiting()
    and if are_below(had, @address_limit) { are_below(leads, @address_limit) }
}

// How many writes could still become leads.
pub spec fn Misses.waiting(self) -> Int {
  claim 0 <= result <= window

  @ring.count(each => each.id != no_copy)
}

pub spec fn are_below(leads: [Placement], limit: Int) -> Bool {
  every lead in leads { 0 <= lead.address < limit }
}
