test "guesses follow the copies that came next, up to one that's free or has new bytes" {
  var mapping = Mapping(4, 4), successors = Successors(4), guesses = [no_copy; 4]
  for address in 0..4 { _ = mapping.make_private(address) }
  for (id, next) in [(no_copy, u32(1)), (1, 4), (4, 2), (2, 3)] { successors.note(id, next) }
  expect successors.guess(no_copy, mapping, edit guesses) == 0
  expect successors.guess(1, mapping, edit guesses) == 3 and guesses == [4, 2, 3, no_copy]
  expect successors.guess(1, mapping, edit guesses[..2]) == 2

  mapping.point(2, no_copy)
  expect successors.guess(1, mapping, edit guesses) == 2
  successors.forget(4)
  expect successors.guess(1, mapping, edit guesses) == 1
}

test "after a wrong guess there are none, until one would have been right" {
  var mapping = Mapping(3, 3), successors = Successors(3), guesses = [no_copy; 1]
  for address in 0..3 { _ = mapping.make_private(address) }
  successors.note(1, 2)
  successors.note(1, 3)
  expect successors.guess(1, mapping, edit guesses) == 0

  // One writer's wrong guess mustn't stop the others' runs from being carried on.
  expect successors.after(1) == 3 and successors.after(3) == no_copy
  successors.note(1, 3)
  expect successors.guess(1, mapping, edit guesses) == 1
}

test "it notes the copies whose successors change" {
  var successors = Successors(4)
  for id in 1..=3 { successors.note(u32(id), 4) }
  successors.start_changes()
  successors.note(1, 4)
  successors.note(2, 1)
  successors.forget(3)
  expect successors.changed.list() == [2, 3]
}
