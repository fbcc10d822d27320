import splitmix
import ./page { typical_entries }

test "every entry is in the page that it was given" {
  var history = History(20), numbers = List<Int>()
  for n in 0..10 * typical_entries {
    numbers.push(history.number_in(history.append(splitmix.mix(u64(n)), u32(n + 1))))
  }

  expect numbers.is_sorted() and 9 <= history.open_number <= 11
  for n, number in numbers {
    found = history.read(number) else history.open
    expect found.get(splitmix.mix(u64(n))) == u32(n + 1)
  }
}

test "the ring keeps only its latest pages" {
  var history = History(3), n: u64 = 0
  expect history.read(-1) is none and history.read(0) is none
  while history.open_number < 7 {
    _ = history.append(splitmix.mix(n), 1)
    n += 1
  }

  expect List.filled_by(9, i => i).filter(number => history.read(number) is not none) == [4, 5, 6]
  expect [u32(0), 1, 2].map(slot => history.number_in(slot)) == [6, 7, 5]
  expect history.writes() == 7 and history.reads == 3
}

test "a fingerprint that repeats takes one entry, with its latest copy" {
  var history = History(3)
  for id in 1..=1000 { expect history.append(5, u32(id)) == 0 }
  expect history.open.get(5) == 1000
}

test "the 1,025 entries that one write can add fill 65 pages, if they all fall in one bucket" {
  var history = History(3)
  for n in 0..ways { _ = history.append(u64(n), 1) }
  expect history.writes() == 0
  for n in ways..ways + 1025 { _ = history.append(u64(n), 1) }
  expect history.writes() == 65 and history.ring.size == 3
}
