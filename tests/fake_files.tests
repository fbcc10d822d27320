// A kept device's files on the fake disk, for the tests.

import file_details
import io

pub fn is_log(name: Str) -> Bool { name.starts_with("dedup-log-") }

pub fn log_in(names: [Text]) -> Text {
  names.first_where(name => is_log(name)) else panic("there's a log")
}

// This is `rm folder/*`.
pub fn remove_files(folder: Str) {
  for name in io.list_names("./{folder}") { io.remove("./{folder}/{name}") }
}

// This is `cp -al from to`. If the lock's file is copied instead, nothing keeps both devices from
// being open at once.
pub fn link_folder(from: Str, to: Str, is_lock_copied: Bool = false) {
  io.make_folders("./{to}")
  for name in io.list_names("./{from}") {
    if is_lock_copied and name == "dedup-device" {
      io.save("./{to}/{name}", io.read("./{from}/{name}"))
    } else {
      file_details.make_hard_link("./{from}/{name}", "./{to}/{name}")
    }
  }
}
