// Remembers which copy last came after each copy, at the next address. That guesses the copies of a
// run before it's been hashed, so that they can be compared meanwhile. It also carries a run on
// where the index finds no copy.

import ./change_set { ChangeSet }
import ./mapping { Capacity, CopyId, Mapping, no_copy }

pub type Successors {
  next: List<CopyId>,
  // Guessing stops until it would have been right, as a wrong guess costs a read.
  was_wrong: Bool = false,
  pub readonly changed: ChangeSet = ChangeSet(),
}
  claim every method { @capacity() == (old self).capacity() }

pub fn Successors.new(capacity: Capacity) -> Successors {
  claim result.capacity() == capacity

  Successors { next: List.filled(capacity + 1, no_copy) }
}

// The highest number that a copy can have.
pub fn Successors.capacity(self) -> Int { @next.size - 1 }

// Returns no_copy if none has come after it.
pub fn Successors.after(self, id: CopyId) -> CopyId {
  require id <= @capacity()

  @next[id]
}

pub fn Successors.note(edit self, id: CopyId, next: CopyId) {
  require id <= @capacity()

  if id == no_copy { return }
  guessed = replace(edit @next[id], next)
  if guessed != no_copy { @was_wrong = guessed != next }
  if guessed != next { @changed.add(id) }
}

// This is for a copy that has new bytes.
pub fn Successors.forget(edit self, id: CopyId) {
  require id <= @capacity()

  @next[id] = no_copy
  @changed.add(id)
}

pub fn Successors.start_changes(edit self) { @changed.start(@next.size) }

// Guesses the copies that come after one, for as long as they could be shared. Returns how many it
// guessed.
pub fn Successors.guess(self, after: CopyId, mapping: Mapping, edit guesses: [CopyId]) -> Size {
  require after <= @capacity(), mapping.capacity == @capacity()
  claim result <= guesses.size and every i in 0..result { mapping.can_share(guesses[i]) }

  if @was_wrong { return 0 }
  var id = after
  for i in 0..guesses.size {
    id = @next[id]
    if not mapping.can_share(id) { return i }
    guesses[i] = id
  }

  guesses.size
}
