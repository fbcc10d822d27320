// Keeps a log of flushes in a folder, so that each is saved whole or not at all.
//
// The log's name says where the last flush ended, and has the checksum up to there. A flush takes
// effect when the log is renamed, which is after its bytes are on the disk. So whatever a crash
// leaves past that end is ignored, and a log that's cut short or changed can't pass for an earlier
// flush. A flush that saves the whole device writes a new log, and then removes the old one. So
// a crash can leave two logs, but only if the later one's name says that it replaces the earlier.
//
// Any file may be a hard link to another folder's, and a package can't ask whether it is. Only the
// names are this folder's own. So bytes past the log's end may be another folder's last flush, and
// a flush goes after them. It never changes or cuts off bytes that it didn't add itself.

must only panic explicitly

import grants
import io
import system
import ./flush_log { Writer }
import ./folder_lock { Lock, try_lock }
import ./folder_names { Flush, draft_name, flushes_in, lock_name }
import ./older_logs

pub type Error = no_device | already_a_device | in_use | damaged | disk(io.Error)

Error is Shown {
  fn text(self) -> Text {
    match self {
      :no_device => "there's no device in the folder"
      :already_a_device => "there's already a device in the folder"
      :in_use => "the folder's device is in use"
      :damaged => "the folder's device is damaged"
      :disk(cause) => "{cause}"
    }
  }
}

// The log's file from `start` on, which no other folder can add to while this has it locked.
type Tail { log: io.File, start: Size }

// This is for the bytes of a flush that never took effect, so no folder has a name for them.
fn Tail.cut_off(self) fails io.Error {
  if @log.size() > @start { @log.resize(@start) }
}

// Where the latest flush stopped. The next one starts by recovering from there.
type State =
  | finished                // It succeeded.
  | unsynced                // Nothing is left over, but the names may not all be on the disk.
  | writing(Tail?)          // Some of its bytes may be in the draft, or in the tail.
  | renaming(Flush, Tail?)  // Its bytes are on the disk, and it may or may not have taken effect.
  | replacing(Flush)        // It has taken effect in a new log, and this earlier one remains.

pub unique type Folder {
  files: grants.Writable,
  lock: Lock,
  last: Flush?,  // The latest that's known to have taken effect.
  state: State,
}

// Takes a folder that has no device. It has one once a flush has taken effect.
pub fn Folder.create(take files: grants.Writable) -> Folder fails Error | io.Error {
  files.make_folders(".")

  // The lock's file is never made again beside a log, since a device may have the one that's gone.
  mode: system.OpenMode = if has_log(files) { :write } else { :open_or_create }
  lock = Lock.acquire(edit files, mode) else fail Error.already_a_device
  if has_log(files) or lock.is_marked() { fail Error.already_a_device }
  files.sync_parent(lock_name)
  Folder { files, lock, last: none, state: :finished }
}

// Takes a folder that has a device, and gives `accept` its frames, as `flush_log.read` does.
pub fn Folder.open(take files: grants.Writable, accept: fn([u8]) -> Bool) -> Folder
    fails Error | io.Error {
  // This comes first, so that a device that's being created isn't taken for a damaged one.
  had_log = has_log(files)
  lock = Lock.acquire(edit files, :write) else fail if had_log { Error.damaged } else { :no_device }
  var flushes = flushes_in(files.readable.list_names("."))
  last = flushes.pop() else fail if lock.is_marked() { Error.damaged } else { :no_device }
  replaced = flushes.pop()
  if not flushes.is_empty() { fail Error.damaged }
  if replaced is some(earlier) and not has_replaced(edit files, last, earlier) {
    fail Error.damaged
  }

  if not flush_log.read(files.open(last.name(), :read, none), last.end, accept) {
    fail Error.damaged
  }

  state: State = if replaced is some(earlier) { :replacing(earlier) } else { :unsynced }
  Folder { files, lock, last, state }
}

// Whether the later flush started a new log in place of the earlier one's.
fn has_replaced(edit files: grants.Writable, later: Flush, earlier: Flush) -> Bool fails io.Error {
  if later.number != earlier.number + 1 { return false }
  if later.replaces is some(checksum) { return checksum == earlier.end.checksum }
  older_logs.could_replace(edit files, later, earlier)
}

fn has_log(files: grants.Writable) -> Bool fails io.Error {
  names = files.readable.list_names(".") catch io.Error { reason: :missing, .. } { return false }
  not flushes_in(names).is_empty()
}

// The most bytes that a flush could write. The limit is far above what any device's lists allow.
pub type Bound = i128 where -(1 << 80) <= it <= 1 << 80

// Whether to save the whole device in a new log. That keeps the log to twice the device's size, and
// as it drops at least as much as it writes, flushes write at most twice their changes in all.
fn should_start_again(log_bytes: Size, changed_bytes: Bound, whole_bytes: Bound) -> Bool {
  log_bytes + changed_bytes > 2 * whole_bytes
}

// Saves what `fill` adds. That's the whole device if it's passed true, and otherwise what has
// changed since the last flush that succeeded. The sizes are the most that each could be.
pub fn Folder.flush(
  edit self,
  changed_bytes: Bound,
  whole_bytes: Bound,
  fill: fn(edit Writer, Bool) fails io.Error,
) fails Error | io.Error {
  // The log is only renamed once its bytes are on the disk, and a flush only succeeds if it was.
  claim before grants.Writable.rename(_, _, _, durable) { durable and Writer.finish returned _ }
  claim if succeeds { Folder.save returned _ }

  @recover()

  // If a power cut could undo an earlier rename or removal but keep this flush's rename, it could
  // leave two logs that open would refuse.
  if replace(edit @state, :unsynced) is not :finished { @files.sync_parent(lock_name) }
  tail = @take_tail()
  is_whole = tail is not some(held) or should_start_again(held.start, changed_bytes, whole_bytes)
  @save(tail, is_whole, fill) catch e {
    // This gives a full disk its space back. If it can't, the next flush tries again.
    @recover() catch _ {}
    fail e
  }

  // While an old log is there, removing the new one would bring back an earlier flush.
  if is_whole {
    @check_for_damage(@files.readable.list_names("."))
    @remove_replaced_log()
  }

  @lock.mark(edit @files)
  @state = :finished
}

// Returns none if there's no log, or if another folder is adding to its file.
fn Folder.take_tail(edit self) -> Tail? fails Error | io.Error {
  last = try @last
  log = @files.open(last.name(), :write, none)
  if not try_lock(log) { return none }
  start = log.size()
  if start < last.end.size { fail Error.damaged }
  Tail { log, start }
}

// Writes a flush, and has it take effect. If it fails, the state says where it stopped.
fn Folder.save(
  edit self,
  take tail: Tail?,
  is_whole: Bool,
  fill: fn(edit Writer, Bool) fails io.Error,
) fails io.Error {
  claim if succeeds { grants.Writable.rename returned _ }

  (name, start) = if not is_whole and @last is some(last) {
    (last.name(), last.end)
  } else {
    (Text(draft_name), flush_log.empty)
  }

  end = {
    var writer = Writer(@files.open(name, if is_whole { :create_new } else { :write }, none), start)
    if not is_whole and tail is some(held) { writer.pass_over(held.start) }
    fill(edit writer, is_whole)
    writer.finish()
  } catch e {
    @state = :writing(tail)
    fail e
  }

  number = Size.of((@last?.number else 0) + 1) else panic("no device lives that long")
  next = Flush { number, end, replaces: if is_whole { @last?.end.checksum } else { none } }
  @state = :renaming(next, tail)
  @files.rename(name, next.name())
  @take_effect(next)
}

fn Folder.take_effect(edit self, flush: Flush) {
  @state = if flush.replaces is not none and @last is some(earlier) {
    :replacing(earlier)
  } else {
    :unsynced
  }

  @last = flush
}

// Removes what's left of a flush that failed or was interrupted, or of the log that it replaced.
fn Folder.recover(edit self) fails Error | io.Error {
  names = @files.readable.list_names(".")
  if @state is :renaming(next, _) and names.has(next.name()) { @take_effect(next) }
  @check_for_damage(names)
  if names.has(draft_name) { @files.remove(draft_name) }
  match @state {
    :finished | :unsynced => {}
    :writing(tail) | :renaming(_, tail) => {
      if tail is some(held) { held.cut_off() }
      @state = :unsynced
    }
    :replacing(_) => @remove_replaced_log()
  }
}

// Fails if someone else has changed the folder so that it no longer has the lock or the last flush,
// or has a flush that isn't this device's.
fn Folder.check_for_damage(self, names: [Text]) fails Error {
  flushes = flushes_in(names)
  replaced: Flush? = if @state is :replacing(earlier) { earlier } else { none }
  if flushes.last() != @last or not names.has(lock_name) { fail Error.damaged }
  if flushes.any(flush => flush != @last and flush != replaced) { fail Error.damaged }
}

fn Folder.remove_replaced_log(edit self) fails io.Error {
  :replacing(earlier) = @state else return

  // The flush that made the new log may have stopped before its name was on the disk.
  @files.sync_parent(lock_name)
  @files.remove(earlier.name())
  @state = :unsynced
}
