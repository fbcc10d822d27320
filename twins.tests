test "a family has room in just the copies that are in it, in use and not full" {
  var twins = Twins()
  expect twins.find_room(1) is none
  twins.join(1, 2, [0, 255, 254])
  expect twins.find_room(1) == 2 and twins.find_room(2) == 2 and twins.find_room(3) is none

  twins.recount(2, 255)
  twins.recount(3, 254)
  expect twins.find_room(1) is none
  twins.join(2, 3, [0, 255, 255, 1])
  expect twins.find_room(1) == 3
  twins.recount(3, 0)
  expect twins.find_room(1) is none and not twins.has(3)
  twins.recount(1, 254)
  expect twins.find_room(2) == 1
}

test "families are kept apart, and nothing is left of one whose copies have gone" {
  var twins = Twins()
  references: List<u8> = [0, 255, 1, 255, 1]
  twins.join(1, 2, references)
  twins.join(3, 4, references)
  expect twins.find_room(1) == 2 and twins.find_room(3) == 4
  for id in 1..=4 { twins.leave(u32(id)) }
  expect twins.families.all(family => family == no_family) and twins.with_room.is_empty()
}
