import splitmix

fn print_of(n: Int) -> Fingerprint { splitmix.mix(u64(n)) }

fn find(edit index: Index, n: Int) -> CopyId? {
  var leads = List<Placement>()
  index.find(print_of(n), edit leads, (_, _) => true)
}

// Block n is in copy n.
fn index_of_blocks(count: Int) -> Index {
  var made = Index(min_bytes)
  for n in 1..=count { made.record(print_of(n), u32(n)) }
  made
}

test "it uses nearly all of its memory, and no more" {
  bytes = each(min_bytes, min_bytes + 1, 1_000_000, default_bytes - 1, default_bytes, 64 << 20)
  expect bytes - 256 <= Index(bytes).bytes() <= bytes
}

test "a sample leads to the rest of a run that the recent table has forgotten" {
  var index = index_of_blocks(30_000)
  run = List.filled_by(3000, i => 2000 + i)
  expect run.all(n => index.recent.get(print_of(n)) is none)

  first_sample = run.first_where(n => is_sample(print_of(n))) else panic("the run is long")
  for n in first_sample..5000 { expect find(edit index, n) == u32(n) }

  // Each page was read once, along with the few before the run that its start was sought in.
  expect index.history.reads <= 3000 / typical_entries + 3 + max_gap
}

test "new blocks cause no reads" {
  var index = index_of_blocks(30_000)
  for n in 40_000..45_000 { expect find(edit index, n) is none }
  expect index.history.reads == 0
}

test "once the ring has gone round, it still finds old runs, but not the oldest" {
  var index = index_of_blocks(260_000)
  expect index.history.writes() > index.history.size
  expect index.bytes() == Index(min_bytes).bytes()
  for n in 1..2000 { expect find(edit index, n) is none }
  for n in 200_000..200_500 { _ = find(edit index, n) }
  for n in 200_500..202_000 { expect find(edit index, n) == u32(n) }
}

fn save_to(edit other: Index, index: Index, from: PageCount) {
  index.save(from, piece => {
    read_back = binary.try_decode<Piece>(binary.encode(piece)) else panic("it was just written")
    expect other.restore(read_back, 1)
  })
}

fn pieces(index: Index) -> List<Piece> {
  var all = List<Piece>()
  index.save(0, piece => all.push(piece))
  all
}

// The ring goes round before the first save, between the two, or not at all.
test "what was saved, and then what has changed, gives the same index" {
  (first, more) = each((0, 100), (30_000, 30_000), (30_000, 260_000), (260_000, 1000))
  var index = index_of_blocks(first), restored = Index(min_bytes)
  save_to(edit restored, index, 0)
  index.start_changes()
  for n in first + 1..=first + more {
    index.note_write(Placement { address: 0, fingerprint: print_of(n), id: u32(n) }, is_miss: true)
  }

  old_run = max(1, first + more - 20_000)
  for n in old_run..old_run + 500 { _ = find(edit index, n) }

  // A flush that failed late may have its pieces saved again by the next.
  for _ in 0..each(1, 2) { save_to(edit restored, index, index.history.flushed) }
  expect binary.encode(pieces(restored)) == binary.encode(pieces(index))
  for n in old_run + 500..old_run + 3000 { expect find(edit restored, n) == find(edit index, n) }
}

test "a piece that doesn't fit the index or the device is refused" {
  var index = Index(min_bytes), ring = copy index.misses.ring
  expect not index.restore(:recent(index.recent.buckets.size, Bucket()), 5)
  expect not index.restore(:samples(index.samples.buckets.size, Bucket()), 5)
  expect not index.restore(:misses(ring[1..], 0), 5)
  expect not index.restore(:misses(ring, each(-1, ring.size)), 5)
  ring[7] = misses.Write { address: 5, fingerprint: 1, id: 1, is_miss: true }
  expect not index.restore(:misses(ring, 0), 5) and index.restore(:misses(ring, 0), 6)
}
