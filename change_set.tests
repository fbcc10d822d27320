test "it notes nothing until it's started" {
  var changes = ChangeSet()
  changes.add(3)
  changes.start(10)
  expect changes.list().is_empty() and changes.size() == 0
}

type Position = Int where 0 <= it < 200

test "it has each position that was added since the last start, once" (
  rounds: List<List<Position>>,
) {
  var changes = ChangeSet()
  for positions in rounds {
    changes.start(200)
    for position in positions { changes.add(position) }
    expect changes.list() == Set.of(positions).keys().sorted()
    expect changes.size() == Set.of(positions).size
  }
}
