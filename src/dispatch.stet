// What the worker can do with one job: pick it up, take its turns, alert the manager and put it
// down.
import error
import tasks
import ./alerts { Problem, Trouble }
import ./approvals { Approvals }
import ./courier { Courier }
import ./jobs { Job, Message, News }
import ./offers { Offers }
import ./pace
import ./progress { Progress, Store }
import ./repairs { Approval, Id }
import ./reports { Report, Status }
import ./sending { Delivery }

part turn

pub const max_stop_time = 10s

pub data Timing { stage: Duration, patience: Duration, arrival: Duration, poll: Duration }

pub data Dispatcher { approvals: Approvals, offers: Offers, store: Store, timing: Timing }

// A job that this run is working on.
pub type Active {
  id: Id,
  pub readonly progress: Progress,
  // This is none even for a job that was loaded, since a killed run may not have synced its file.
  saved: Progress? = none,
  reported_revision: Int = 0,
  // Unlike the services' news, the answers to notices can't be read again.
  has_unsaved_answers: Bool = false,
  // This is when failures began to keep the job from a contractor, if every turn since has met one.
  held_up_since: Moment? = none,
}

fn Active.collect_from_courier(edit self) {
  for contractor in Courier.take_confirmed() {
    invariant (old @progress.job).is_award_delivered() or not @progress.job.is_award_delivered()

    @progress.job.mark_delivered(Message { contractor, notice: :canceled })
    @has_unsaved_answers = true
  }
}

// Counts the time from now as part of any hold-up that the next turn meets.
pub fn Active.begin_waiting(edit self, now: Moment) { @held_up_since = @held_up_since else now }

// Says whether this is the job's latest save, made before the turn began or since.
spec fn is_on_disk(at_start: Active, progress: Progress) -> Bool {
  (Store.save never called and at_start.saved == progress)
    or (last Store.save(_, at_start.id, saved) returned _ and saved == progress)
}

// Says whether the courier has told of this notice's confirmation.
spec fn is_from_courier(message: Message) -> Bool {
  message.notice is :canceled
    and any Courier.take_confirmed() returned told { told.has(message.contractor) }
}

// Resumes the repair's job, or starts one. Returns none if it was finished earlier.
pub fn Dispatcher.pick_up(self, id: Id) -> Active? {
  // A job that was saved is resumed as it was, and never started over.
  claim before Job.new(_, _) {
    Store.load(_, id) returned none and Store.is_finished(_, id) returned false
  }

  claim if succeeds and result is some(active) {
    active.id == id
      and active.saved is none
      and active.reported_revision == 0
      and every Store.load(_, _) returned loaded { loaded is none or loaded == active.progress }
  }

  // Every failure is named for the manager, and named rightly.
  claim (fails Trouble { problem: :cannot_load, .. })
    == (Store.load failed _ or Store.is_finished failed _)
  claim (fails Trouble { problem: :cannot_read, .. }) == (Approvals.repair failed _)
  claim never fails Trouble { problem: :cannot_save, .. }

  saved = @store.load(id) catch e { fail Trouble { problem: :cannot_load, cause: "{e}" } }
  if saved is some(progress) { return Active { id, progress } }

  is_finished = @store.is_finished(id) catch e {
    fail Trouble { problem: :cannot_load, cause: "{e}" }
  }

  if is_finished {
    Log.line("repair {id}: listed as open, but already finished")
    return none
  }

  repair = @approvals.repair(id) catch e { fail Trouble { problem: :cannot_read, cause: "{e}" } }
  Active { id, progress: Progress { job: Job.new(repair, Clock.now()) } }
}

// An alert that fails isn't retried here, since the next try raises another if the trouble lasts.
pub fn Dispatcher.alert(self, id: Id, problem: Problem) {
  claim Approvals.send_alert(_, id, problem) called

  // An alert can change no offer, award, cancellation or report.
  claim never uses network except [Approvals.send_alert]
  claim never uses files

  Log.line("repair {id}: {problem.name}, NEEDS MANAGER")
  @approvals.send_alert(id, problem) catch e { Log.line("repair {id}: {e}") }
}

// Says whether a turn that got no news would have a flag to tell the manager of.
pub fn Dispatcher.is_flag_due(self, active: Active) -> Bool {
  report = @report_now(active)
  is_reported =
    active.progress.report == report and active.reported_revision == active.progress.revision
  report.needs_manager and not is_reported
}

// Says whether the landlord has withdrawn or completed the repair, and the job has yet to act on
// it.
pub fn Dispatcher.has_just_ended(self, active: Active) -> Bool {
  job = active.progress.job
  job.called_off_at() is none
    and not job.is_completed
    and @approvals.approval(active.id) != :approved
}

// Saves what would otherwise be lost with this run, even though its task has been canceled.
pub fn Dispatcher.put_down(self, edit active: Active) {
  claim if succeeds and (old active.has_unsaved_answers or active.progress != old active.progress) {
    is_on_disk(old active, active.progress)
  }

  // It adds nothing but the courier's confirmations.
  claim active.progress == Progress { ..old active.progress, job: active.progress.job }
  claim before Job.mark_delivered(_, message) { is_from_courier(message) }
  claim never uses network

  active.collect_from_courier()
  if active.has_unsaved_answers { tasks.uncanceled(max_stop_time, () => @save(edit active)) }
}

fn Dispatcher.report_now(self, active: Active) -> Report {
  reports.report_on(active.progress.job, Clock.now(), @timing.patience, active.held_up_since)
}

fn Dispatcher.save(self, edit active: Active) {
  if active.saved == active.progress { return }

  active.saved = none  // A save that fails may leave either version on the disk.
  @store.save(active.id, active.progress) catch e {
    fail Trouble { problem: :cannot_save, cause: "{e}" }
  }

  active.saved = active.progress
  active.has_unsaved_answers = false
}
