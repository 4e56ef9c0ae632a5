// Deletes old files from done/, since a repair's summary often has a tenant's address.
import tasks
import ./progress { Store }
import ./repairs { Id }

// Looks must come at least once a minute, and each takes some time itself.
const time_between_looks = 30s

// Runs until it's canceled.
pub fn run(store: Store, keep: Duration) {
  loop {
    look(store, keep)
    if tasks.sleep(time_between_looks) is not :woke { return }
  }
}

// Whatever fails is logged, and left for the next look.
fn look(store: Store, keep: Duration) {
  ids = store.finished() catch e {
    return log_failure("all repairs: will retry: clearing out: {e}")
  }

  var has_deleted = false
  for id in ids {
    // Calls on files block the other tasks, so without this every turn would wait for a backlog.
    if not tasks.yield_now() { return }

    is_deleted = clear_out(store, id, keep) catch e {
      log_failure("repair {id}: will retry: clearing out: {e}")
      continue
    }

    if is_deleted {
      Log.line("repair {id}: cleared out")
      has_deleted = true
    }
  }

  if has_deleted {
    store.sync_finished() catch e { log_failure("all repairs: clearing out: {e}") }
  }
}

// Deletes the repair's file if it's old enough, and returns whether it did.
fn clear_out(store: Store, id: Id, keep: Duration) -> Bool {
  finished_at = store.finished_at(id) else return false
  if Clock.now() - finished_at < keep { return false }

  store.remove_finished(id)
  true
}

// A call that a stop cuts short isn't worth logging.
fn log_failure(line: LogLine) {
  if not tasks.is_canceled() { Log.line(line) }
}
