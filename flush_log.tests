import system { FakeDisk }

with Fs, Disk, FileInfo, FileControl = FakeDisk.new()

fn flush(after: End, values: [Text]) -> End {
  var writer = Writer(io.open_to_write("log"), after)
  writer.pass_over(Fs.files["log"].size)
  for value in values { writer.add(value) }
  writer.finish()
}

fn read_values(end: End) -> List<Text>? {
  var values = List<Text>()
  is_whole = read(io.open("log"), end, frame => {
    var at = 0
    while at < frame.size {
      values.push(bytes.try_decode_at<Text>(frame, edit at) else return false)
    }

    true
  })

  if is_whole { values } else { none }
}

test "it reads back up to any flush's end, across frames" {
  long = List.filled_by(600, i => "{i}".repeat(1000))
  first = flush(empty, ["a", "b"])
  second = flush(first, long)
  third = flush(second, [])
  expect read_values(first) == ["a", "b"]
  expect read_values(second) == ["a", "b"] + long and read_values(third) == ["a", "b"] + long
  expect Fs.files["log"].size == third.size
}

test "a flush ends at a block of the disk, wherever its last frame does" {
  text = "x".repeat(each(4070..4090))
  first = flush(empty, [text])
  expect first.size % 4096 == 0 and read_values(flush(first, ["y"])) == [text, "y"]
}

test "a changed byte is noticed, unless it's one that only fills a block" {
  end = flush(flush(empty, ["first"]), ["second"])
  at = each(0, 4096) + each(0..30)
  bits = each(u8(1), 6, 7, 0xff)
  Fs.files["log"][at] ^= bits
  expect read_values(end) == if at % 4096 < 22 + at / 4096 { none } else { ["first", "second"] }
}

test "a log that's short, or that's another's, is noticed" {
  end = flush(flush(empty, ["first"]), ["second"])
  size = each(0, 3, 10, 4096, 8191)
  Fs.files["log"].truncate(size)
  expect read_values(end) is none
  Fs.files["log"].clear()
  expect flush(flush(empty, ["other"]), ["second"]).size == end.size
  expect read_values(end) is none
}

test "logs that share a file each pass over the other's flushes, and over part of one" {
  shared = flush(empty, ["a"])
  var mine = shared, theirs = shared
  for round in 0..3 {
    mine = flush(mine, ["m{round}"])
    Fs.files["log"].grow_by(round * 100, 0xff)
    theirs = flush(flush(theirs, []), ["t{round}"])
  }

  expect read_values(mine) == ["a", "m0", "m1", "m2"]
  expect read_values(theirs) == ["a", "t0", "t1", "t2"] and read_values(shared) == ["a"]
}

test "a changed link is noticed" {
  first = flush(flush(empty, ["a"]), ["b"])
  _ = flush(first, ["other"])
  end = flush(first, ["c"])
  (at, bits) = (end.resumed + each(0..16), each(u8(1), 0x10, 0x20, 0x30, 0xff))
  Fs.files["log"][at] ^= bits
  expect read_values(end) is none
}
