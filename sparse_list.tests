type Place = Int where 0 <= it < 5
type Small = u32 where it < 3

test "it holds what a plain list does, and only has chunks for that" (steps: List<(Place, Small)>) {
  size = 2 * chunk_size + 1
  places = [0, 1, chunk_size - 1, chunk_size, size - 1]
  var sparse = SparseList(size), plain = List.filled(size, u32(0))
  for (place, item) in steps {
    expect sparse.replace(places[place], item) == plain[places[place]]
    plain[places[place]] = item
    for at in places {
      expect sparse.get(at) == plain[at]
      expect plain[at..sparse.skip_zeros(at)].all(skipped => skipped == 0)
    }

    for number, chunk in sparse.chunks {
      expect (chunk is none) == places.all(at => at / chunk_size != number or plain[at] == 0)
    }
  }
}

test "an empty chunk is skipped in one step" {
  sparse = SparseList(chunk_size + 5)
  expect sparse.skip_zeros(1) == chunk_size and sparse.skip_zeros(chunk_size) == sparse.size
}

test "it finds the next item that isn't zero, past empty chunks" {
  var list = SparseList(5000)
  for at in [3, 1023, 4096] { _ = list.replace(at, 1) }
  expect [0, 3, 4, 1024, 4097, 5000].map(from => list.next_nonzero(from))
    == [3, 3, 1023, 4096, 5000, 5000]
}
