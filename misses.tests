fn page_with(fingerprint: Fingerprint, id: CopyId) -> Page {
  var made = Page()
  expect made.add(fingerprint, id)
  made
}

test "a miss becomes a lead once, and only to another copy" {
  var misses = Misses(), leads = List<Placement>()
  misses.note_miss(Placement { address: 7, fingerprint: 5, id: 9 })
  expect not misses.take_found(page_with(5, 9), edit leads)
  expect not misses.take_found(page_with(0, 2), edit leads)
  expect misses.take_found(page_with(5, 2), edit leads)
  expect not misses.take_found(page_with(5, 2), edit leads)
  expect leads == [Placement { address: 7, fingerprint: 5, id: 2 }]
}

test "a miss is forgotten after a window of writes" {
  var misses = Misses(), leads = List<Placement>()
  misses.note_miss(Placement { address: 7, fingerprint: 5, id: 9 })
  later = each(window - 1, window)
  for _ in 0..later { misses.note_hit() }
  expect misses.take_found(page_with(5, 2), edit leads) == (later < window)
}
