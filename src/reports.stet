// What the property manager is told about a job.
import time
import ./jobs { Job, Offer }
import ./repairs { Id }

pub table Status | needs_manager: Bool | is_final: Bool {
  offering       | false               | false
  unfilled       | true                | false  // The last stage is over. The offers stay open.
  stalled        | true                | false  // Failures are holding up a stage or the award.
  assigned       | false               | false
  late           | true                | false
  on_site        | false               | false
  abandoned      | true                | false  // The winner has backed out.
  canceling      | false               | false
  canceled       | false               | true
  completed      | false               | true
}

// The worker stops at a final report, so no other kind may be final.
claim every status: Status { status.is_final == (status is :canceled | :completed) }

pub data Report {
  status: Status,
  contractor: Id?,     // This is the winner, if one was chosen.
  awaiting: List<Id>,  // These contractors' cancellations aren't final.
  overdue: List<Id>,   // Of those, these have been silent for too long.
  needs_manager: Bool,
  due: time.Timestamp? = none,
  arrived: Bool? = none,  // This is true or none, so that it's left out until the winner arrives.
}

// The offer is canceled, no acceptance of it is on its way, and one that came is acknowledged.
spec fn is_cleared(offer: Offer) -> Bool {
  offer.delivered == :canceled
    and offer.is_closed
    and (offer.is_acknowledged or not offer.is_accepted)
}

// `patience` is how long a contractor or a service may be silent before the manager is needed.
// `held_up_since` is when failures began to keep the job from a contractor, if they still do.
pub fn report_on(job: Job, now: Moment, patience: Duration, held_up_since: Moment?) -> Report {
  // A repair is called canceled exactly when nobody who was asked might still turn up.
  claim (result.status is :canceled)
    == (job.called_off_at is not none and every _, offer in job.offers { is_cleared(offer) })

  // It's called completed exactly when the landlord has said so, and only the winner might.
  claim (result.status is :completed)
    == (job.is_completed
      and job.called_off_at is none
      and every contractor, offer in job.offers { job.has_won(contractor) or is_cleared(offer) })

  // It's assigned only once the offers service has confirmed the award, and it names the winner.
  claim result.contractor == job.award?.contractor
  spec is_assigned = job.award is some(award) and job.offers[award.contractor].delivered == :awarded
  spec has_left = job.award is some(award) and job.offers[award.contractor].has_backed_out
  spec is_under_way = job.called_off_at is none and result.status is not :completed
  spec has_come = job.award is some(award) and job.offers[award.contractor].has_arrived
  spec is_past_due = not job.is_completed
    and job.deadline is some(deadline)
    and (now >= deadline.base + job.delay or now >= deadline.latest)
  claim (result.status is :assigned)
    == (is_under_way and is_assigned and not has_left and not has_come and not is_past_due)
  claim (result.status is :late) == (is_under_way and is_past_due and not has_left and not has_come)
  claim (result.status is :on_site) == (is_under_way and has_come and not has_left)
  claim (result.status is :abandoned) == (is_under_way and has_left)
  claim (result.status is :canceling | :canceled) == (job.called_off_at is not none)

  claim if result.status is :assigned | :late and job.deadline is some(deadline) {
    result.due == time.Timestamp.of(min(deadline.base + job.delay, deadline.latest).round_down(1s))
  } else {
    result.due is none
  }

  // However much a winner is delayed, a tenant isn't left waiting past the latest time, or for one
  // who has backed out, with the manager none the wiser.
  claim if job.called_off_at is none
      and not job.is_completed
      and (has_left
        or (not has_come and job.deadline is some(deadline) and now >= deadline.latest)) {
    result.needs_manager
  }

  // Whatever the status, it says so once the winner has arrived, and not before.
  claim result.arrived == if has_come { some(true) } else { none }

  // It's unfilled exactly when everyone in the trade has had their chance.
  spec is_last_stage = job.award is none
    and job.called_off_at is none
    and every listed in job.repair.contractors {
      job.offers.has(listed.id) or not listed.trades.has(job.repair.trade)
    }

  claim (result.status is :unfilled)
    == (is_last_stage
      and ((now >= job.stage_ends and not job.is_stage_unconfirmed())
        or every _, offer in job.offers { offer.is_declined or offer.has_backed_out }))

  // The manager is never told that nobody wants a job that nobody has heard of.
  claim if result.status is :unfilled and not job.offers.is_empty() {
    any _, offer in job.offers {
      offer.delivered is not none or offer.is_declined or offer.has_backed_out
    }
  }

  // A tenant is never left waiting with nothing under way, and the manager none the wiser.
  spec is_held_up = now >= (job.award?.at else job.stage_ends) + patience
    or (held_up_since is some(start) and now >= start + patience)
    or (is_last_stage and now >= job.stage_ends)
  claim if is_held_up
      and not is_assigned
      and not has_come
      and job.called_off_at is none
      and not job.is_completed {
    result.needs_manager
  }

  claim if result.status is :stalled { is_held_up }

  // A loser's silence is timed from the award, and anyone else's from the withdrawal.
  claim every contractor, offer in job.offers {
    since = if job.award is none or job.has_won(contractor) {
      job.called_off_at
    } else {
      job.award?.at
    }

    result.awaiting.has(contractor)
        == (job.is_offer_called_off(contractor) and not is_cleared(offer))
      and result.overdue.has(contractor)
        == (not is_cleared(offer) and since is some(at) and now >= at + patience)
  }

  claim every contractor in result.awaiting + result.overdue { job.offers.has(contractor) }
  spec is_unpaid = job.called_off_at is not none
    and has_come
    and not has_left
    and job.award is some(award)
    and not job.offers[award.contractor].is_acknowledged
  claim result.needs_manager
    == (result.status is :unfilled | :stalled | :late | :abandoned
      or not result.overdue.is_empty()
      or is_unpaid)

  status = status_of(job, now, patience, held_up_since)
  awaiting = job.unsettled()
  overdue = awaiting.filter(id => job.canceled_at(id) is some(since) and now >= since + patience)
  Report {
    status,
    contractor: job.award?.contractor,
    needs_manager: status.needs_manager or not overdue.is_empty() or may_be_working_unpaid(job),
    due: if status is :assigned | :late and job.due() is some(due) {
      time.Timestamp.of(due.round_down(1s))
    } else {
      none
    },
    arrived: if job.has_winner_arrived() { true } else { none },
    awaiting,
    overdue,
  }
}

fn may_be_working_unpaid(job: Job) -> Bool {
  job.called_off_at is not none
    and job.winning_offer() is some(offer)
    and offer.has_arrived
    and not offer.is_acknowledged
    and not offer.has_backed_out
}

fn status_of(job: Job, now: Moment, patience: Duration, held_up_since: Moment?) -> Status {
  is_settled = job.unsettled().is_empty()
  if job.called_off_at is not none {
    return if is_settled { :canceled } else { :canceling }
  }

  if job.is_completed and is_settled { return :completed }
  if job.is_abandoned() { return :abandoned }
  if job.has_winner_arrived() { return :on_site }
  if job.due() is some(due) and now >= due and not job.is_completed { return :late }
  if job.is_award_delivered() { return :assigned }
  if job.award is none and job.waiting().is_empty() and job.is_stage_over(now) {
    return if job.has_everyone_declined_or_backed_out() or not job.is_stage_unconfirmed() {
      :unfilled
    } else {
      :stalled
    }
  }

  // A restart forgets `held_up_since`, but not when the next step was due.
  next_step_due = job.award?.at else job.stage_ends
  since = min(next_step_due, held_up_since else next_step_due)
  if now >= since + patience { :stalled } else { :offering }
}
