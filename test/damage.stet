// Changes each byte of each of a folder's files in turn, cuts each to every length, and removes
// each.

import dedup { KeptDevice }
import grants
import io
import ./support/builds { filled }
import ./support/checks { Wrong }

fn make_folder(path: Path) {
  var kept = KeptDevice.create(grants.writable(path), 1000, 100)
  kept.write(0, filled([1, 2, 1, 0]))
  kept.flush()
  kept.write(1, filled([3]))
  kept.discard(0, 1)
  kept.flush()
}

fn read_files(path: Path) -> List<(Text, List<u8>)> {
  io.list_names(path).map(name => (name, io.read("{path}/{name}")))
}

fn check_open(path: Path, damage: Str) {
  before = read_files(path)
  kept = KeptDevice.open(grants.writable(path)) catch :damaged {
    if read_files(path) != before { fail Wrong { what: "the files changed, after {damage}" } }
    return
  }

  var buffer = filled([9, 9, 9, 9])
  kept.read(0, edit buffer)
  usage = kept.usage()
  if buffer != filled([0, 3, 1, 0]) or usage.logical_used != 2 or usage.physical_used != 2 {
    fail Wrong { what: "it isn't the last flush, after {damage}" }
  }
}

fn main() {
  io.with_temp_folder(path => {
    make_folder(path)
    for (name, contents) in read_files(path) {
      file = io.open_to_write("{path}/{name}")
      for at, byte in contents {
        file.write_at(at, [byte ^ u8(1 + at % 255)])
        check_open(path, "changing byte {at} of {name}")
        file.write_at(at, [byte])
      }

      for size in reverse 0..contents.size {
        file.resize(size)
        check_open(path, "cutting {name} to {size} bytes")
      }

      io.remove("{path}/{name}")
      check_open(path, "removing {name}")
      io.save("{path}/{name}", contents)
    }

    _ = KeptDevice.open(grants.writable(path))
  })
}
