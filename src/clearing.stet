// Deletes old files from done/, since a repair's summary often has a tenant's address.
import tasks
import ./progress { Store }
import ./repairs { Id }

// Looks must come at least once a minute, and each takes some time itself.
const time_between_looks = 30s

// Runs until it's canceled. `is_open` says whether a repair is still open, if that's known.
pub fn run(store: Store, keep: Duration, is_open: fn(Id) -> Bool?) {
  loop {
    look(store, keep, is_open)
    if tasks.sleep(time_between_looks) is not :woke { return }
  }
}

// Whatever fails is logged, and left for the next look.
fn look(store: Store, keep: Duration, is_open: fn(Id) -> Bool?) {
  claim never fails
  claim before clear_out(_, _, age, _) { age == keep }

  ids = store.finished() catch e {
    return log_failure("all repairs: will retry: clearing out: {e}")
  }

  var has_deleted = false
  for id in ids {
    // Calls on files block the other tasks, so without this every turn would wait for a backlog.
    if not tasks.yield_now() { return }

    is_deleted = clear_out(store, id, keep, is_open(id)) catch e {
      log_failure("repair {id}: will retry: clearing out: {e}")
      continue
    }

    if is_deleted {
      Log.line("repair {id}: cleared out")
      has_deleted = true
    }
  }

  if has_deleted {
    store.sync_finished() catch e { log_failure("all repairs: clearing out: {e}") }
  }
}

// Deletes the repair's file if it's old and no longer needed, and returns whether it did.
fn clear_out(store: Store, id: Id, keep: Duration, is_open: Bool?) -> Bool {
  // Only this repair's file is deleted, and only if it's a plain file that's at least `keep` old.
  claim before Store.remove_finished(_, removed) {
    removed == id
      and last Store.finished_at(_, id) returned some(at)
      and last Clock.now returned now
      and now - at >= keep
  }

  // Deleting it never lets an open repair start over.
  claim before Store.remove_finished(_, _) {
    is_open == false or (is_open is none and Store.has_final_report(_, id) returned true)
  }

  // Nothing else keeps an old file, and the result says what happened.
  claim if succeeds { result == (Store.remove_finished(_, id) returned _) }
  claim if succeeds and not result {
    is_open == true
      or (is_open is none and Store.has_final_report(_, id) returned false)
      or Store.finished_at(_, id) returned none
      or (last Store.finished_at(_, id) returned some(at)
        and last Clock.now returned now
        and now - at < keep)
  }

  finished_at = store.finished_at(id) else return false
  if Clock.now() - finished_at < keep { return false }

  // A file that was moved here by hand is all that keeps its open repair from starting over.
  may_be_open = is_open else (not store.has_final_report(id))
  if may_be_open {
    Log.line("repair {id}: kept, since it may still be open")
    return false
  }

  store.remove_finished(id)
  true
}

// A call that a stop cuts short isn't worth logging.
fn log_failure(line: LogLine) {
  if not tasks.is_canceled() { Log.line(line) }
}
