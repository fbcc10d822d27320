// The rule for two logs that an older version left in a folder.
//
// Those versions wrote neither `replaces` nor `resumed` in a log's name. So whether one log was
// started in place of the other has to be judged from what's in them.

must only panic explicitly

import grants
import io
import ./dedup { Sizes, sizes_in }
import ./flush_log { End }
import ./folder_names { Flush }

// Whether such a version could have started the later flush's log in place of the earlier one's.
// It could if the later log has just that flush, and both are of devices with the same sizes.
pub fn could_replace(edit files: grants.Writable, later: Flush, earlier: Flush) -> Bool
    fails io.Error {
  if not has_older_name(later) or not has_older_name(earlier) { return false }
  log = files.open(later.name(), :read, none)
  first_flush_end(log, later.end) == later.end.size
    and device_sizes(log, later.end) is some(sizes)
    and device_sizes(files.open(earlier.name(), :read, none), earlier.end) == sizes
}

fn has_older_name(flush: Flush) -> Bool { flush.replaces is none and flush.end.resumed == 0 }

fn first_flush_end(log: io.File, end: End) -> Int? fails io.Error {
  var found: Int? = none
  _ = flush_log.walk(log, end, frame => {
    if frame.ends_flush() { found = frame.stop() }
    found is none
  })

  found
}

// Returns none if the log's first frame isn't as it was written.
fn device_sizes(log: io.File, end: End) -> Sizes? fails io.Error {
  var found: Sizes? = none
  _ = flush_log.read(log, end, frame => {
    found = sizes_in(frame)
    false
  })

  found
}
