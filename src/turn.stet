// One turn of one job: read the services, decide, save, and only then send.
part of dispatch

// Returns whether the job is finished. If a call fails, the turn does what it can without it before
// it fails, so that trouble at one service doesn't hold up a cancellation or a report at the other.
pub fn Dispatcher.take_turn(self, edit active: Active) -> Bool {
  spec was = old active.progress.job

  // ## Reading and deciding

  // The approval is read last, so an acceptance that came after a withdrawal can never win. Only a
  // completion, after which nobody wins, can have the events read again.
  claim before Offers.events(_, _) {
    Approvals.approval never called or last Approvals.approval returned :completed
  }

  // The job is told just what the services said of this repair, and none only if a call failed.
  claim Job.advance called
  claim before Job.advance(_, news, _, _) {
    if news.events is some(events) {
      last Offers.events(_, old active.id) returned heard and heard == events
    } else {
      Offers.events failed _
    }
  }

  claim before Job.advance(_, news, _, _) {
    if news.approval is some(approval) {
      last Approvals.approval(_, old active.id) returned answer and answer == approval
    } else {
      Approvals.approval failed _
    }
  }

  // A withdrawal that's read is acted on, whatever else fails.
  claim Approvals.approval never returned :withdrawn
    or active.progress.job.called_off_at() is not none
  claim if active.progress.job.called_off_at() is not none {
    any Dispatcher.deliver(_, _, job, _) returned _ { job.called_off_at() is not none }
  }

  // ## Saving and sending

  // No offer or award goes out, even as a retry, unless this turn read that the repair is approved.
  claim before Offers.send(_, id, _, message) {
    message.notice is :canceled or last Approvals.approval(_, id) returned :approved
  }

  // Until a withdrawal, whatever a contractor is told comes from the job that's on the disk.
  claim never uses Offers.send except [Dispatcher.deliver]
  claim before Dispatcher.deliver(_, id, job, _) {
    id == old active.id
      and (is_on_disk(old active, Progress { ..old active.progress, job })
        or (job.called_off_at() is not none
          and job.repair == old active.progress.job.repair
          and every contractor, _ in old active.progress.job.offers { job.offers.has(contractor) }))
  }

  // A notice only counts as delivered once the offers service has confirmed it, to this turn or
  // to the courier.
  claim before Job.mark_delivered(_, message) {
    (any Offers.send(_, _, _, sent) returned _ { sent == message }) or is_from_courier(message)
  }

  // No award goes out unless the job, which is on the disk by then, has a note of one.
  claim before Dispatcher.deliver(_, _, job, approval) {
    (was.award_sent_at is none or job.award_sent_at == was.award_sent_at)
      and every contractor, offer in job.offers {
        if approval == :approved and job.bears_out(Message { contractor, notice: :awarded }) {
          offer.is_confirmed(:awarded) or job.award_sent_at is not none
        }
      }
  }

  // Only a stop makes a turn leave a note of its own, so any that a turn finds is an earlier run's.
  claim active.progress.job.award_sent_at == was.award_sent_at
    or (was.award_sent_at is none and was_award_cut_short())

  // ## Timing

  // A contractor only counts as unreachable if their notice failed, and the events could be read.
  claim before Job.time_stage(_, blamed, _, _) {
    every contractor in blamed {
      Offers.events returned _
        and any Offers.send(_, _, _, sent) failed _ { sent.contractor == contractor }
    }
  }

  // The winner is timed by the note that the turn found, and no report is made on a delivered award
  // that has no due time.
  claim before Job.time_arrival(job, _, _) {
    if job.award is some(award) and job.offers[award.contractor].delivered == :awarded {
      job.award_sent_at == was.award_sent_at
    }
  }

  claim before reports.report_on(job, _, _, _) {
    if job.award is some(award) and job.offers[award.contractor].delivered == :awarded {
      job.deadline is not none
    }
  }

  // A report goes by a hold-up exactly when this turn met one, and any mix of them has one start.
  claim before reports.report_on(job, _, _, since) {
    if Offers.events failed _ or Approvals.approval failed _ or job.needs_confirmation() {
      since is not none and (old active.held_up_since is none or since == old active.held_up_since)
    } else {
      since is none
    }
  }

  claim every reports.report_on(_, _, _, since) returned _ { active.held_up_since == since }

  // ## Reporting and finishing

  // The manager gets the report on this job, once both are saved.
  claim before Approvals.send_report(_, id, revision, report) {
    id == old active.id
      and last reports.report_on(job, _, _, _) returned made
      and made == report
      and is_on_disk(old active, Progress { job, report, revision })
  }

  // A new report has a higher revision, so that the approvals service keeps it.
  claim active.progress.revision > old active.progress.revision
    or (active.progress.revision == old active.progress.revision
      and active.progress.report == old active.progress.report)

  // A job only ends once the approvals service has confirmed its final report.
  claim before Store.finish(_, id, progress) {
    id == old active.id
      and progress.report is some(report)
      and report.status.is_final
      and (old active.reported_revision == progress.revision
        or Approvals.send_report(_, id, progress.revision, report) returned _)
  }

  // A turn only succeeds if its report is confirmed, and says truly whether the job has ended.
  claim active.reported_revision == old active.reported_revision
    or Approvals.send_report(_, _, active.reported_revision, _) returned _
  claim if succeeds {
    active.reported_revision == active.progress.revision and result == (Store.finish returned _)
  }

  // ## How it leaves the job

  // The next turn relies on this.
  claim if active.saved is some(saved) { is_on_disk(old active, saved) }

  // A turn that leaves its job unsaved says so, whatever else failed, and no other turn does.
  claim (fails Trouble { problem: :cannot_save, .. }) == has_save_failed()
  claim (fails Trouble { .. }) == has_save_failed()

  // Nor can a turn skip a save and pass for a healthy one.
  claim fails Trouble { .. } or is_on_disk(old active, active.progress)

  // Whether or not it fails, a turn goes back on no decision and forgets no offer.
  claim active.id == old active.id and active.progress.job.repair == was.repair
  claim was.award is none or active.progress.job.award == was.award
  claim was.called_off_at() is none or active.progress.job.called_off_at() == was.called_off_at()
  claim every contractor, _ in was.offers { active.progress.job.offers.has(contractor) }
  claim was.deadline is none or active.progress.job.deadline == was.deadline
  claim every contractor, offer in was.offers {
    if offer.has_arrived { active.progress.job.offers[contractor].has_arrived }
  }

  reading = @read_services(active)
  decided_at = Clock.now()
  active.progress.job.advance(reading.news, decided_at, @timing.stage)

  deliveries = @save_and_send(edit active, reading.news.approval, decided_at) catch e {
    active.time_hold_up(reading.unread_at, decided_at)
    fail e
  }

  active.collect_from_courier()
  @time_by_answers(edit active.progress.job, reading.news, deliveries)
  active.time_hold_up(reading.unread_at, decided_at)

  status = @save_and_report(edit active)
  if (reading.failure else sending.first_failure(deliveries)) is some(e) { fail e }
  if status.is_final { @finish(active) }
  status.is_final
}

// ## The steps, in order

type Reading {
  news: News,
  unread_at: Moment?,     // This is when the first read that failed began.
  failure: error.Error?,  // This is why it failed.
}

fn Dispatcher.read_services(self, active: Active) -> Reading {
  var failures = List<error.Error>()

  events_asked_at = Clock.now()
  var events = @read_events(active.id, edit failures)
  approval_asked_at = Clock.now()
  approval: Approval? = @approvals.approval(active.id) catch e {
    failures.push(e)
    none
  }

  // An arrival just before the completion may have been missed, and here it decides how the job
  // ends.
  if approval == :completed and events is not none and active.progress.job.is_award_pending() {
    events = @read_events(active.id, edit failures)
  }

  var unread_at: Moment? = none
  if approval is none { unread_at = approval_asked_at }
  if events is none { unread_at = events_asked_at }
  Reading { news: News { events, approval }, unread_at, failure: failures.first() }
}

fn Dispatcher.read_events(self, id: Id, edit failures: List<error.Error>) -> List<jobs.Event>? {
  pace.heed_limit(() => @offers.events(id)) catch e {
    failures.push(e)
    none
  }
}

// Saves the job, sends its notices and marks those that are confirmed. Only a failed save fails it.
fn Dispatcher.save_and_send(
  self,
  edit active: Active,
  approval: Approval?,
  now: Moment,
) -> List<Delivery> {
  is_noted = approval == :approved and active.progress.job.note_award(now)

  // The approvals service remembers a withdrawal, so its cancellations needn't wait for the disk.
  // The save is tried again before the report.
  @save(edit active) catch e {
    if active.progress.job.called_off_at() is none {
      if is_noted { active.progress.job.drop_award_note() }
      fail e
    }
  }

  deliveries = @deliver(active.id, active.progress.job, approval)
  for delivery in deliveries {
    active.has_unsaved_answers = true
    if delivery is :delivered(message, _) { active.progress.job.mark_delivered(message) }
  }

  // The note is only left for the next run if a stop came before the award's answer.
  is_unanswered =
    active.progress.job.is_award_pending() and deliveries.any(each => each is :cut_short(:awarded))
  if is_noted and not is_unanswered { active.progress.job.drop_award_note() }
  deliveries
}

fn Dispatcher.deliver(self, id: Id, job: Job, approval: Approval?) -> List<Delivery> {
  // A contractor is only told what's true of this job.
  claim before Offers.send(_, sent_id, repair, message) {
    sent_id == id and repair == job.repair and job.bears_out(message)
  }

  claim before Offers.send(_, _, _, message) {
    message.notice is :canceled or approval == :approved
  }

  claim every delivery in result {
    if delivery is :delivered(message, _) {
      any Offers.send(_, _, _, sent) returned _ { sent == message }
    }
  }

  claim every delivery in result {
    if delivery is :failed(contractor, _) {
      any Offers.send(_, _, _, sent) failed _ { sent.contractor == contractor }
    }
  }

  // The courier is given just the cancellations that are owed to those who haven't accepted.
  claim Courier.set_unconfirmed called
  claim before Courier.set_unconfirmed(others) {
    every contractor: Id {
      others.has(contractor)
        == (job.offers.get(contractor) is some(offer)
          and job.is_offer_called_off(contractor)
          and not offer.is_accepted
          and offer.delivered != :canceled)
    }
  }

  // So once the job is given or withdrawn, a turn only sends to those who accepted.
  claim before Offers.send(_, _, _, message) {
    (job.award is none and job.called_off_at() is none) or job.has_accepted(message.contractor)
  }

  outbox = job.outbox(approval)
  was_done = Courier.is_done()
  Courier.set_unconfirmed(
    outbox.filter(each => courier.carries(job, each)).map(each => each.contractor)
  )

  messages = outbox.filter(each => not courier.carries(job, each))
  deliveries = sending.send_batch(messages, job.award?.contractor, (message, time_left) => {
    if not tasks.limit_waits(time_left, pace.wait_for_next_call) { return Delivery.postponed }

    sending.send(@offers, id, job.repair, message)
  })

  if was_done { courier.give_head_start() }
  deliveries
}

// Times the stage and the winner from the confirmations of their own notices.
fn Dispatcher.time_by_answers(self, edit job: Job, news: News, deliveries: [Delivery]) {
  // If the events couldn't be read either, it's the service that failed, and not a contractor.
  unreachable = if news.events is none { List<Id>() } else { sending.unreachable(deliveries) }
  reached_at = sending.first_confirmed_at(deliveries, message => {
    job.is_next_stage_waiting_for(message.contractor)
  })

  job.time_stage(unreachable, reached_at else Clock.now(), @timing.stage)

  awarded_at = sending.first_confirmed_at(deliveries, message => message.notice is :awarded)
  job.time_arrival(awarded_at, @timing.arrival)
}

// `unread_at` is when the turn's first failed read began, and `decided_at` when its notices were
// due.
fn Active.time_hold_up(edit self, unread_at: Moment?, decided_at: Moment) {
  is_held_up = unread_at is not none or @progress.job.needs_confirmation()
  @held_up_since = if is_held_up { @held_up_since else unread_at else decided_at } else { none }
}

// Saves the job with its report, and sends that unless it's been confirmed. Returns its status.
fn Dispatcher.save_and_report(self, edit active: Active) -> Status {
  report = @report_now(active)
  if active.progress.report != report { log_report(active.id, report) }
  active.progress.set_report(report)
  @save(edit active)
  if active.reported_revision != active.progress.revision {
    @approvals.send_report(active.id, active.progress.revision, report)
    active.reported_revision = active.progress.revision
  }

  report.status
}

fn log_report(id: Id, report: Report) {
  var line: LogLine = "repair {id}: {report.status.name}"
  if report.contractor is some(contractor) { line.add(", contractor {contractor}") }
  if not report.awaiting.is_empty() { line.add(", cancellations pending: {report.awaiting.size}") }
  for contractor in report.overdue { line.add(", no word from {contractor}") }
  if report.needs_manager { line.add(", NEEDS MANAGER") }
  Log.line(line)
}

fn Dispatcher.finish(self, active: Active) {
  @store.finish(active.id, active.progress) catch e {
    fail Trouble { problem: :cannot_save, cause: "{e}" }
  }
}

// ## The terms of the claims

// Says whether the turn's latest save failed, or its move to done/ did.
spec fn has_save_failed() -> Bool {
  (Store.save called and not (last Store.save returned _)) or Store.finish failed _
}

// Says whether a stop came while the turn's award was waiting for its answer.
spec fn was_award_cut_short() -> Bool {
  any Dispatcher.deliver(_, _, _, _) returned deliveries {
    any delivery in deliveries { delivery is :cut_short(:awarded) }
  }
}
