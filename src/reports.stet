// What the property manager is told about a job.
import time
import ./jobs { Job, Offer }
import ./repairs { Id }

pub table Status | needs_manager: Bool | is_final: Bool {
  offering       | false               | false
  unfilled       | true                | false  // The last stage is over. The offers stay open.
  stalled        | true                | false  // Failures are holding up a stage or the award.
  assigned       | false               | false
  late           | true                | false
  on_site        | false               | false
  abandoned      | true                | false  // The winner has backed out.
  canceling      | false               | false
  canceled       | false               | true
  completed      | false               | true
}

// The worker stops at a final report, so no other kind may be final.
claim every status: Status { status.is_final == (status is :canceled | :completed) }

pub data Report {
  status: Status,
  contractor: Id?,     // This is the winner, if one was chosen.
  awaiting: List<Id>,  // These contractors' cancellations aren't final.
  overdue: List<Id>,   // Of those, these have been silent for too long.
  needs_manager: Bool,
  due: time.Timestamp? = none,
  arrived: Bool? = none,  // This is true or none, so that it's left out until the winner arrives.
}

// `patience` is how long a contractor or a service may be silent before the manager is needed.
// `held_up_since` is when failures began to keep the job from a contractor, if they still do.
pub fn report_on(job: Job, now: Moment, patience: Duration, held_up_since: Moment?) -> Report {
  // These give each status, in README.md's order, and :offering is what's left. Their terms are at
  // the end of this file.
  claim (result.status is :canceled) == is_canceled_for_good(job)
  claim (result.status is :completed) == is_completed_for_good(job)
  claim (result.status is :canceling)
    == (job.called_off_at() is not none and not is_canceled_for_good(job))
  claim (result.status is :abandoned) == (is_under_way(job) and has_left(job))
  claim (result.status is :on_site) == (is_under_way(job) and has_come(job) and not has_left(job))
  claim (result.status is :late) == (is_winner_awaited(job) and is_past_due(job, now))
  claim (result.status is :assigned)
    == (is_winner_awaited(job) and is_awarded(job) and not is_past_due(job, now))
  claim (result.status is :unfilled) == has_everyone_had_their_chance(job, now)
  claim if result.status is :stalled { is_held_up(job, now, patience, held_up_since) }

  // These give the other fields.
  claim result.contractor == job.award?.contractor
  claim every contractor in result.awaiting + result.overdue { job.offers.has(contractor) }
  claim every contractor, offer in job.offers {
    result.awaiting.has(contractor)
        == (job.is_offer_called_off(contractor) and not is_cleared(offer))
      and result.overdue.has(contractor)
        == (not is_cleared(offer) and is_past_patience(job, contractor, now, patience))
  }

  claim result.needs_manager
    == (result.status is :unfilled | :stalled | :late | :abandoned
      or not result.overdue.is_empty()
      or is_unpaid(job))
  claim if result.status is :assigned | :late and job.deadline is some(deadline) {
    result.due == time.Timestamp.of(min(deadline.base + job.delay, deadline.latest).round_down(1s))
  } else {
    result.due is none
  }

  claim result.arrived == if has_come(job) { some(true) } else { none }

  // A tenant is never left waiting with nothing under way, and the manager none the wiser.
  claim if is_held_up(job, now, patience, held_up_since)
      and not is_awarded(job)
      and not has_come(job)
      and job.called_off_at() is none
      and not job.is_completed {
    result.needs_manager
  }

  // Nor past the latest time, however much a winner is delayed, or for one who has backed out.
  claim if job.called_off_at() is none
      and not job.is_completed
      and (has_left(job)
        or (not has_come(job) and job.deadline is some(deadline) and now >= deadline.latest)) {
    result.needs_manager
  }

  // The manager is never told that nobody wants a job that nobody has heard of.
  claim if result.status is :unfilled and not job.offers.is_empty() {
    any _, offer in job.offers {
      offer.delivered is not none or offer.is_declined or offer.has_backed_out
    }
  }

  status = status_of(job, now, patience, held_up_since)
  awaiting = job.unsettled()
  overdue = awaiting.filter(id => job.canceled_at(id) is some(since) and now >= since + patience)
  Report {
    status,
    contractor: job.award?.contractor,
    needs_manager: status.needs_manager or not overdue.is_empty() or may_be_working_unpaid(job),
    due: if status is :assigned | :late and job.due() is some(due) {
      time.Timestamp.of(due.round_down(1s))
    } else {
      none
    },
    arrived: if job.has_winner_arrived() { true } else { none },
    awaiting,
    overdue,
  }
}

fn may_be_working_unpaid(job: Job) -> Bool {
  job.called_off_at() is not none
    and job.winning_offer() is some(offer)
    and offer.has_arrived
    and not offer.is_acknowledged
    and not offer.has_backed_out
}

fn status_of(job: Job, now: Moment, patience: Duration, held_up_since: Moment?) -> Status {
  is_settled = job.unsettled().is_empty()
  if job.called_off_at() is not none {
    return if is_settled { :canceled } else { :canceling }
  }

  if job.is_completed and is_settled { return :completed }
  if job.is_abandoned() { return :abandoned }
  if job.has_winner_arrived() { return :on_site }
  if job.due() is some(due) and now >= due and not job.is_completed { return :late }
  if job.is_award_delivered() { return :assigned }
  if job.award is none and job.waiting().is_empty() and job.is_stage_over(now) {
    return if job.has_everyone_declined_or_backed_out() or not job.is_stage_unconfirmed() {
      :unfilled
    } else {
      :stalled
    }
  }

  // A restart forgets `held_up_since`, but not when the next step was due.
  next_step_due = job.award?.at else job.stage_ends
  since = min(next_step_due, held_up_since else next_step_due)
  if now >= since + patience { :stalled } else { :offering }
}

// ## The terms of the claims
// They're defined apart from the code, so that a slip in it can't change them too.

// The offer is canceled, no acceptance of it is on its way, and one that came is acknowledged.
spec fn is_cleared(offer: Offer) -> Bool {
  offer.delivered == :canceled
    and offer.is_closed
    and (offer.is_acknowledged or not offer.is_accepted)
}

// The repair is called off, and nobody who was asked might still turn up.
spec fn is_canceled_for_good(job: Job) -> Bool {
  job.called_off_at() is not none and every _, offer in job.offers { is_cleared(offer) }
}

// The landlord has said that it's completed, and only the winner might still turn up.
spec fn is_completed_for_good(job: Job) -> Bool {
  job.is_completed
    and job.called_off_at() is none
    and every contractor, offer in job.offers { job.has_won(contractor) or is_cleared(offer) }
}

spec fn is_under_way(job: Job) -> Bool {
  job.called_off_at() is none and not is_completed_for_good(job)
}

// The offers service has confirmed the award.
spec fn is_awarded(job: Job) -> Bool {
  job.award is some(award) and job.offers[award.contractor].delivered == :awarded
}

spec fn has_come(job: Job) -> Bool {
  job.award is some(award) and job.offers[award.contractor].has_arrived
}

spec fn has_left(job: Job) -> Bool {
  job.award is some(award) and job.offers[award.contractor].has_backed_out
}

spec fn is_winner_awaited(job: Job) -> Bool {
  is_under_way(job) and not has_come(job) and not has_left(job)
}

spec fn is_past_due(job: Job, now: Moment) -> Bool {
  not job.is_completed
    and job.deadline is some(deadline)
    and (now >= deadline.base + job.delay or now >= deadline.latest)
}

// The repair still needs a contractor, and everyone in the trade has been asked.
spec fn is_last_stage(job: Job) -> Bool {
  job.award is none and job.called_off_at() is none and every listed in job.repair.contractors {
    job.offers.has(listed.id) or not listed.trades.has(job.repair.trade)
  }
}

spec fn has_everyone_had_their_chance(job: Job, now: Moment) -> Bool {
  is_last_stage(job)
    and ((now >= job.stage_ends and not job.is_stage_unconfirmed())
      or every _, offer in job.offers { offer.is_declined or offer.has_backed_out })
}

// The next step or a hold-up has waited for the patience, or the last stage's time is up.
spec fn is_held_up(job: Job, now: Moment, patience: Duration, held_up_since: Moment?) -> Bool {
  now >= (job.award?.at else job.stage_ends) + patience
    or (held_up_since is some(start) and now >= start + patience)
    or (is_last_stage(job) and now >= job.stage_ends)
}

// A loser's silence is timed from the award, and anyone else's from when the repair was called off.
spec fn is_past_patience(job: Job, contractor: Id, now: Moment, patience: Duration) -> Bool {
  since = if job.award is none or job.has_won(contractor) {
    job.called_off_at()
  } else {
    job.award?.at
  }

  since is some(at) and now >= at + patience
}

// The repair is called off, and its winner is there and hasn't acknowledged that.
spec fn is_unpaid(job: Job) -> Bool {
  job.called_off_at() is not none
    and has_come(job)
    and not has_left(job)
    and job.award is some(award)
    and not job.offers[award.contractor].is_acknowledged
}
