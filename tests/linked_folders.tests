// Draws what's done with the devices of folders that have files in common, and looks at what each
// folder opens as after every step.

import dedup { FolderError, KeptDevice, block_size, min_index_bytes }
import grants
import io
import random
import system { FakeDisk }
import ../helpers { blocks, run }
import ./fake_files { link_folder, remove_files }

with Fs, Disk, FileInfo, FileControl = FakeDisk.new()

const size = 60
const folders = 3

fn files(folder: Int) -> grants.Writable { grants.writable("./{folder}") }

type Outcome = bytes(List<u8>) | refused(FolderError)

fn bytes_of(kept: KeptDevice) -> Outcome {
  var buffer = List.filled(size * block_size, u8(0))
  kept.read(0, edit buffer)
  :bytes(buffer)
}

// What each folder would open as, if all the devices were let go now.
fn outcomes() -> List<Outcome> {
  var disk = Disk.at_snapshot()
  with Fs, Disk, FileInfo, FileControl = edit disk {
    List.filled_by(folders, folder => {
      bytes_of(KeptDevice.open(files(folder))) catch FolderError(e) { Outcome.refused(e) }
    })
  }
}

// Returns none if the disk fails, or another folder's device is in the way.
fn open_or_create(folder: Int) -> KeptDevice? {
  {
    KeptDevice.open(files(folder)) catch :no_device {
      KeptDevice.create(files(folder), size, size, min_index_bytes)
    }
  } catch :in_use | :disk(_) {
    return none
  }
}

test "nothing that's done with one folder's device changes what another folder opens as" {
  set_time_limit(120s)
  var rng = random.new(each(0..60)), held = List<KeptDevice?>()
  for folder in 0..folders {
    io.make_folders("./{folder}")
    held.push(none)
  }

  var before = outcomes()
  for step in 0..40 {
    folder = rng.below(folders)
    var expected: Outcome? = none
    match rng.below(8) {
      0 => {
        from = (folder + 1 + rng.below(folders - 1)) % folders
        held[folder] = none
        remove_files("{folder}")
        link_folder("{from}", "{folder}", is_lock_copied: rng.below(3) == 0)
        expected = before[from]
      }
      1..=3 => {
        held[folder] = none
        expected = before[folder]
      }
      else => {
        // The disk fails once, or else for the rest of this step.
        if rng.below(3) == 0 {
          Disk.failing_changes = [rng.below(8)] + [0].repeat(20 * rng.below(2))
        }

        if held[folder] is none { held[folder] = open_or_create(folder) }
        if edit held[folder] is some(kept) {
          // Writing all of it a few times starts a new log.
          kept.write(0, blocks(run(1 + step * size, [0, 1, size][rng.below(3)])))
          expected = bytes_of(kept)
          kept.flush() catch :disk(_) { expected = none }
        }

        Disk.failing_changes = []
      }
    }

    after = outcomes()
    for other in 0..folders { expect other == folder or after[other] == before[other] }
    expect after[folder] != :refused(:damaged) and (expected is none or after[folder] == expected)
    before = after
  }
}
