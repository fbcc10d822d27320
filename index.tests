import splitmix

fn print_of(n: Int) -> Fingerprint { splitmix.mix(u64(n)) }

fn find(edit index: Index, n: Int) -> CopyId? {
  var leads = List<Placement>()
  index.find(print_of(n), edit leads, (_, _) => true)
}

// Block n is in copy n.
fn index_of_blocks(count: Int) -> Index {
  var made = Index(min_bytes)
  for n in 1..=count { made.record(print_of(n), u32(n)) }
  made
}

test "it uses nearly all of its memory, and no more" {
  bytes = each(min_bytes, min_bytes + 1, 1_000_000, default_bytes - 1, default_bytes, 64 << 20)
  expect bytes - 256 <= Index(bytes).bytes() <= bytes
}

test "a sample leads to the rest of a run that the recent table has forgotten" {
  var index = index_of_blocks(30_000)
  run = List.filled_by(3000, i => 2000 + i)
  expect run.all(n => index.recent.get(print_of(n)) is none)

  first_sample = run.first_where(n => is_sample(print_of(n))) else panic("the run is long")
  for n in first_sample..5000 { expect find(edit index, n) == u32(n) }

  // Each page was read once, along with the few before the run that its start was sought in.
  expect index.history.reads <= 3000 / typical_entries + 3 + max_gap
}

test "new blocks cause no reads" {
  var index = index_of_blocks(30_000)
  for n in 40_000..45_000 { expect find(edit index, n) is none }
  expect index.history.reads == 0
}

test "once the ring has gone round, it still finds old runs, but not the oldest" {
  var index = index_of_blocks(260_000)
  expect index.history.writes() > index.history.size
  expect index.bytes() == Index(min_bytes).bytes()
  for n in 1..2000 { expect find(edit index, n) is none }
  for n in 200_000..200_500 { _ = find(edit index, n) }
  for n in 200_500..202_000 { expect find(edit index, n) == u32(n) }
}
