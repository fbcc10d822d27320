// The file that's locked by whoever has a folder.
//
// It's made before the first log, and is empty until it's marked, after the first flush. So a log
// that's been removed can be told from a create that was interrupted.

must only panic explicitly

import grants
import io
import system { Disk }
import ./folder { Error }
import ./folder_names { draft_name, lock_name }

const mark_text = "This folder has a dedup device. All of its dedup- files are needed.\n"

// Marking replaces the file. Both are held until it's certain which one has the name.
pub unique type Lock { file: io.File, replacement: io.File? = none }

// Returns none if its file is missing and isn't to be created.
pub fn Lock.acquire(edit files: grants.Writable, mode: system.OpenMode) -> Lock?
    fails Error | io.Error {
  file = files.open(lock_name, mode, none) catch io.Error(e) {
    if e.reason is :missing and mode is :write { return none }
    fail e
  }

  // If the sizes differ, a device has marked the folder since this file was opened.
  if not try_lock(file) or file.size() != size_by_name(files) { fail Error.in_use }
  Lock { file }
}

// Whether the folder has had a device.
pub fn Lock.is_marked(self) -> Bool fails io.Error { @file.size() > 0 }

// Marks the folder, unless that's been done. It replaces the file, since writing in it would also
// mark a hard-linked folder that has no log.
pub fn Lock.mark(edit self, edit files: grants.Writable) fails Error | io.Error {
  if size_by_name(files) == 0 {
    draft = files.open(draft_name, :create_new, none)
    if not try_lock(draft) { fail Error.in_use }
    draft.write_at(0, mark_text)
    draft.sync()
    @replacement = draft
    files.rename(draft_name, lock_name)
  }

  if @replacement.take() is some(file) { @file = file }
}

// The size of the file that has the lock's name now.
fn size_by_name(files: grants.Writable) -> Int? fails io.Error {
  files.readable.stat(lock_name)?.size
}

// Returns false if another handle has it locked.
pub fn try_lock(file: io.File) -> Bool fails io.Error {
  match Disk.lock(file.handle, 0, 1, :exclusive) {
    :done => true
    :failed(:busy) => false
    :failed(reason) => fail file.error(reason)
  }
}
