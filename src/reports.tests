import ./jobs { Event }
import ./repairs { Repair }
import ./samples { burst_pipe, event, flush, minute, send_stage, started, step }

fn report_at(job: Job, at: Int) -> Report { report_on(job, minute(at), 15m, none) }

test "a winner's silence is flagged until they acknowledge the cancellation" {
  var job = started()
  var events: List<Event> = [event("ann", :accepted)]
  step(edit job, 1, events)
  _ = flush(edit job)
  step(edit job, 5, events, :withdrawn)
  _ = flush(edit job)
  events += [event("ann", :closed), event("bo", :closed)]
  step(edit job, 6, events, :withdrawn)

  waiting = Report {
    status: :canceling,
    contractor: "ann",
    awaiting: ["ann"],
    overdue: [],
    needs_manager: false,
  }

  expect report_at(job, 19) == waiting
  expect report_at(job, 20) == Report { ..waiting, overdue: ["ann"], needs_manager: true }
  expect report_at(job, 1_000_000).status == :canceling

  events.push(event("ann", :cancel_acknowledged))
  step(edit job, 30, events, :withdrawn)
  expect report_at(job, 30) == Report { ..waiting, status: :canceled, awaiting: [] }
}

test "a repair isn't over while a contractor who accepted and lost is silent" {
  var job = started()
  var events: List<Event> = [event("ann", :accepted), event("bo", :accepted)]
  step(edit job, 1, events)
  _ = flush(edit job)
  events.push(event("bo", :closed))
  step(edit job, 16, events, :completed)
  expect report_at(job, 16) == Report {
    status: :assigned,
    contractor: "ann",
    awaiting: ["bo"],
    overdue: ["bo"],
    needs_manager: true,
  }

  events.push(event("bo", :cancel_acknowledged))
  step(edit job, 17, events, :completed)
  expect report_at(job, 17).status == :completed
}

test "a repair that nobody takes is flagged, and can still be accepted" {
  var job = started()
  send_stage(edit job, 0)
  step(edit job, 10)
  send_stage(edit job, 10)
  step(edit job, 20)
  expect report_at(job, 30) is Report { status: :stalled, needs_manager: true, .. }
  send_stage(edit job, 20)
  expect report_at(job, 29) is Report { status: :offering, needs_manager: false, .. }
  expect report_at(job, 30) is Report { status: :unfilled, needs_manager: true, .. }

  step(edit job, 40, [event("di", :accepted)])
  _ = flush(edit job)
  expect report_at(job, 40) is Report { status: :assigned, needs_manager: false, .. }
}

test "a repair with nobody in its trade is flagged at once" {
  job = Job.new(Repair { ..burst_pipe(), trade: "roofing" }, minute(0))
  expect report_at(job, 0) is Report { status: :unfilled, needs_manager: true, .. }
}

test "a stage or an award that's held up is flagged, even if restarts keep beginning the count again" {
  var job = started()
  expect report_at(job, 24).status == :offering
  expect report_at(job, 25) is Report { status: :stalled, needs_manager: true, .. }

  step(edit job, 30, [event("ann", :accepted)])
  expect report_at(job, 44).status == :offering and report_at(job, 45).status == :stalled
}

test "a hold-up is flagged once it has lasted the patience" {
  expect report_on(started(), minute(15), 15m, minute(1)).status == :offering
  expect report_on(started(), minute(16), 15m, minute(1)).status == :stalled
}

test "a repair that everyone declined is unfilled, even if no offer was confirmed" {
  var job = Job.new(Repair { ..burst_pipe(), trade: "heating" }, minute(0))
  step(edit job, 0)
  step(edit job, 1, [event("cy", :declined)])
  expect report_on(job, minute(each(1, 60)), 15m, minute(0)).status == :unfilled
}

// Returns a job whose award to ann was confirmed at minute 1, so that she's due at minute 31.
fn assigned() -> Job {
  var job = started()
  step(edit job, 1, [event("ann", :accepted)])
  _ = flush(edit job)
  job.time_arrival(minute(1), 30m)
  job
}

test "only the winner's arrival counts, and backing out comes before it without taking it back" {
  var job = assigned()
  step(edit job, 2, [event("bo", :closed), event("bo", :arrived), event("bo", :backed_out)])
  expect report_at(job, 2) is Report { status: :assigned, arrived: none, .. }
  step(edit job, 3, [event("ann", :arrived)])
  expect report_at(job, 3)
    is Report { status: :on_site, arrived: some(true), needs_manager: false, .. }
  step(edit job, 4, [event("ann", :backed_out)])
  expect report_at(job, 4)
    is Report { status: :abandoned, arrived: some(true), needs_manager: true, .. }
}

test "a withdrawal and an arrival, in either order, are flagged until the winner answers" {
  var job = assigned()
  if each(true, false) {
    step(edit job, 2, [event("ann", :arrived)])
  } else {
    step(edit job, 2, [], :withdrawn)
  }

  expect not report_at(job, 2).needs_manager

  step(edit job, 3, [event("ann", :arrived)], :withdrawn)
  expect report_at(job, 3) is Report { status: :canceling, overdue: [], needs_manager: true, .. }
  step(edit job, 4, [event("ann", each(:cancel_acknowledged, :backed_out))], :withdrawn)
  expect report_at(job, 4) is Report { status: :canceling, needs_manager: false, .. }
}

test "a winner is late from the due time, unless the repair is completed" {
  var job = assigned()
  expect report_at(job, 30).status == :assigned and report_at(job, 31).status == :late

  // It isn't over, since bo's offer hasn't been closed.
  step(edit job, 32, [], :completed)
  expect report_at(job, 32).status == :assigned
}
