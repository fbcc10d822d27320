import bytes
import grants { fake_folder }
import system { FakeDisk }

with Fs, Disk, FileInfo, FileControl = FakeDisk.new()

// A flush takes one block of the disk, so a log has room for two.
fn flush(edit folder: Folder, number: Int) {
  folder.flush(4096, 4096, (edit writer, _) => writer.add([number]))
}

// The numbers of the flushes that are in the log.
fn read_log() -> List<Int> {
  var numbers = List<Int>()
  _ = Folder.open(fake_folder(), frame => {
    numbers += bytes.try_decode<List<Int>>(frame) else return false
    true
  })

  numbers
}

fn make(flushes: Int) -> Folder {
  var folder = Folder.create(fake_folder())
  for number in 1..=flushes { flush(edit folder, number) }
  folder
}

fn log_name() -> Text {
  (flushes_in(Fs.files.keys()).last() else panic("there's a log")).name()
}

test "flushes are added to the log, until it would be over twice the whole" {
  (flushes, kept) = each((1, 1), (2, 2), (3, 1), (4, 2), (5, 1))
  _ = make(flushes)
  expect read_log() == List.filled_by(kept, i => flushes - kept + i + 1)
  expect Fs.files.keys().sorted() == [Text(lock_name), log_name()]
}

test "a folder has no device until its first flush" {
  expect read_log() fails Error.no_device
  _ = make(0)
  expect read_log() fails Error.no_device
  _ = make(1)
  expect make(0) fails Error.already_a_device
}

test "a folder is in use until it's let go" {
  var held: Folder? = make(each(0, 1, 3))
  expect read_log() fails Error.in_use
  expect make(0) fails Error.in_use
  if edit held is some(folder) { flush(edit folder, 9) }
  held = none
  expect read_log().last() == 9
}

test "it stays in use if a call fails as its lock's file is replaced" {
  var folder = make(0)
  Disk.failing_calls = [each(0..64)]
  flush(edit folder, 1) catch io.Error(_) {}
  Disk.failing_calls = []
  expect read_log() fails Error.in_use
  flush(edit folder, 2)
  expect read_log() fails Error.in_use
  expect Fs.files[lock_name].size > 0 and Fs.files.size == 2
  flush(edit folder, 3)
}

test "a folder that has lost either file is damaged, and still has a device" {
  _ = make(2)
  name = each(Text(lock_name), log_name())
  _ = Fs.files.swap_remove(name)
  before = copy Fs.files
  expect read_log() fails Error.damaged
  expect make(0) fails Error.already_a_device
  expect Fs.files == before
}

test "a flush fails as damaged if a file has gone or been cut short meanwhile" {
  var folder = make(1)
  name = log_name()
  match each(0..3) {
    0 => io.remove(lock_name)
    1 => io.remove("./{name}")
    else => Fs.files[name].truncate(100)
  }

  expect flush(edit folder, 2) fails Error.damaged
}

test "two flushes that stop at any steps, and then a power cut, leave logs that open together" {
  flushes = each(1, 2)
  var held: Folder? = make(flushes)
  for number in flushes + 1..=flushes + 2 {
    if edit held is some(folder) {
      Disk.failing_changes = [each(0..10)] + [0].repeat(20)
      flush(edit folder, number) catch io.Error(_) {}
      Disk.failing_changes = []
    }

    if number == flushes + 1 and each(false, true) {
      held = none
      held = Folder.open(fake_folder(), _ => true)
    }
  }

  held = none
  Disk.restart(each(0..24))
  expect read_log().last() is some(last) and last >= flushes
}

test "other files in the folder are left alone" {
  for name in ["notes", "dedup-log-old", "dedup-log-01-0-0"] { Fs.files[name] = [1] }
  _ = make(3)
  expect read_log() == [3] and Fs.files.size == 5
}

test "failures explain themselves" {
  expect "{Error.no_device}" == "there's no device in the folder"
  expect "{Error.already_a_device}" == "there's already a device in the folder"
  expect "{Error.in_use}" == "the folder's device is in use"
  expect "{Error.damaged}" == "the folder's device is damaged"
  cause = io.Error { path: "a", reason: :full }
  expect "{Error.disk(cause)}" == "{cause}"
}
