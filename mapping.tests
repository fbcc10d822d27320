test "a copy is free again once its last address lets go" {
  var mapping = Mapping(3, 1)
  expect mapping.make_private(0) == 1
  mapping.point(1, 1)
  mapping.point(0, no_copy)
  expect mapping.used() == 1 and mapping.mapped == 1
  expect mapping.make_private(2) is none

  mapping.point(1, no_copy)
  expect mapping.used() == 0 and mapping.mapped == 0 and not mapping.can_share(1)
  expect mapping.make_private(2) == 1
}

test "only a copy that isn't shared is offered for overwriting" {
  var mapping = Mapping(2, 2)
  expect mapping.make_private(0) == 1
  expect mapping.make_private(0) == 1
  mapping.point(1, 1)
  expect mapping.make_private(0) == 2
  expect [0, 1].map(at => mapping.copies.get(at)) == [2, 1] and mapping.references == [0, 1, 1]
}

test "a copy with 255 references can't take another" {
  var mapping = Mapping(300, 1)
  expect mapping.make_private(0) == 1
  for address in 1..255 { mapping.point(address, 1) }
  expect not mapping.can_share(1)
  mapping.point(7, no_copy)
  expect mapping.can_share(1)
}

test "a number that isn't a copy's can't be shared" {
  expect not Mapping(1, 1).can_share(each(no_copy, 1, 2, 0xffff_ffff))
}
