import ./helpers { page_with }

test "a miss becomes a lead once, and only to another copy" {
  var misses = Misses(), leads = List<Placement>()
  misses.note(Placement { address: 7, fingerprint: 5, id: 9 }, is_miss: true)
  expect not misses.take_found(page_with(5, 9), edit leads, (_, _) => true)
  expect not misses.take_found(page_with(0, 2), edit leads, (_, _) => true)
  expect misses.take_found(page_with(5, 2), edit leads, (_, _) => true)
  expect not misses.take_found(page_with(5, 2), edit leads, (_, _) => true)
  expect leads == [Placement { address: 7, fingerprint: 5, id: 2 }]
}

test "a miss is forgotten after a window of writes" {
  var misses = Misses(), leads = List<Placement>()
  misses.note(Placement { address: 7, fingerprint: 5, id: 9 }, is_miss: true)
  later = each(window - 1, window)
  for _ in 0..later {
    misses.note(Placement { address: 8, fingerprint: 6, id: 3 }, is_miss: false)
  }

  expect misses.take_found(page_with(5, 2), edit leads, (_, _) => true) == (later < window)
}

test "a write that shared a copy only becomes a lead along with a miss" {
  var misses = Misses(), leads = List<Placement>()
  is_miss = each(true, false)
  misses.note(Placement { address: 7, fingerprint: 5, id: 9 }, is_miss)
  misses.note(Placement { address: 8, fingerprint: 5, id: 9 }, is_miss: false)
  expect misses.take_found(page_with(5, 2), edit leads, (_, _) => true) == is_miss
  expect leads.size == if is_miss { 2 } else { 0 }
}
