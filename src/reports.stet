// What the property manager is told about a job.
import ./jobs { Job }
import ./repairs { Id }

pub table Status | needs_manager: Bool | is_final: Bool {
  offering       | false               | false
  unfilled       | true                | false  // Every stage is over. The offers stay open.
  stalled        | true                | false  // Failing calls are holding up the next stage or the award.
  assigned       | false               | false
  canceling      | false               | false
  canceled       | false               | true
  completed      | false               | true
}

pub data Report {
  status: Status,
  contractor: Id?,     // This is the winner, if one was chosen.
  awaiting: List<Id>,  // These contractors' cancellations aren't final.
  overdue: List<Id>,   // Of those, these have been silent for too long.
  needs_manager: Bool,
}

// `patience` is how long a contractor or a service may be silent before the manager is needed.
pub fn report_on(job: Job, now: Moment, patience: Duration) -> Report {
  // A repair is called canceled exactly when nobody who was asked might still turn up.
  claim (result.status is :canceled)
    == (job.withdrawn_at is not none and every _, offer in job.offers {
      offer.delivered == :canceled
        and offer.is_closed
        and (offer.is_acknowledged or not offer.is_accepted)
    })

  // The manager hears of everyone who accepted, and has been silent too long about a cancellation.
  claim every contractor, offer in job.offers {
    if offer.is_accepted
        and not offer.is_acknowledged
        and job.canceled_at(contractor) is some(since)
        and now >= since + patience {
      result.needs_manager and result.overdue.has(contractor)
    }
  }

  status = status_of(job, now, patience)
  awaiting = job.unsettled()
  overdue = awaiting.filter(id => job.canceled_at(id) is some(since) and now >= since + patience)
  Report {
    status,
    contractor: job.award?.contractor,
    needs_manager: status.needs_manager or not overdue.is_empty(),
    awaiting,
    overdue,
  }
}

fn status_of(job: Job, now: Moment, patience: Duration) -> Status {
  is_settled = job.unsettled().is_empty()
  if job.withdrawn_at is not none {
    return if is_settled { :canceled } else { :canceling }
  }

  if job.is_completed and is_settled { return :completed }
  if job.is_award_delivered() { return :assigned }
  if job.award is none and job.waiting().is_empty() and job.is_stage_over(now) { return :unfilled }

  next_step_due = job.award?.at else job.stage_ends
  if now >= next_step_due + patience { :stalled } else { :offering }
}
