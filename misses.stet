// The latest writes that the index knew no copy for.
//
// An old run isn't recognized until its first sample comes by, and by then the blocks before that
// have been stored again. They're looked for in each page that's read, so that they can be shared
// after all.

import ./fingerprint { Fingerprint }
import ./mapping { CopyId, no_copy }
import ./page { Page }

// How many writes a miss is remembered for. That covers the start of a run many times over, to
// allow for other writers' blocks in between.
const window = 1024

// An address, with a copy that a block with that fingerprint has had.
pub data Placement { address: Int, fingerprint: Fingerprint, id: CopyId }

pub const bytes = window * 24

// A ring with an entry for each write. Those that weren't misses have no copy.
pub type Misses {
  ring: List<Placement>,
  next: Int = 0,
  // It's above every address that has been noted, so it shows that a lead is on the device.
  pub readonly address_limit: ProofOnly<Int> = proof_only(0),
}
  claim every miss in @ring { miss.id == no_copy or 0 <= miss.address < @address_limit }
  claim @ring.size == window and 0 <= @next < window

pub fn Misses.new() -> Misses {
  Misses { ring: List.filled(window, Placement { address: 0, fingerprint: 0, id: no_copy }) }
}

pub fn Misses.note_miss(edit self, placement: Placement) {
  proved require 0 <= placement.address < Int.max_value()

  @address_limit = proof_only(max(@address_limit, placement.address + 1))
  @ring[@next] = placement
  @next = (@next + 1) % window
}

pub fn Misses.note_hit(edit self) {
  @ring[@next].id = no_copy
  @next = (@next + 1) % window
}

pub fn Misses.is_empty(self) -> Bool { @ring.all(each => each.id == no_copy) }

// Moves the misses for which the page names another copy to `leads`, each with that copy. Returns
// whether there were any.
pub simd fn Misses.take_found(edit self, found_in: Page, edit leads: List<Placement>) -> Bool {
  claim @address_limit == old @address_limit
  claim if are_below(old leads, @address_limit) { are_below(leads, @address_limit) }
  claim leads.size + @waiting() == (old leads).size + (old self).waiting()

  before = leads.size
  for edit miss in @ring {
    if miss.id != no_copy and found_in.get(miss.fingerprint) is some(id) and id != miss.id {
      leads.push(Placement { ..miss, id })
      miss.id = no_copy
    }
  }

  leads.size > before
}

// How many misses could still become leads.
pub spec fn Misses.waiting(self) -> Int {
  claim 0 <= result <= window

  @ring.count(each => each.id != no_copy)
}

pub spec fn are_below(leads: [Placement], limit: Int) -> Bool {
  every lead in leads { 0 <= lead.address < limit }
}
