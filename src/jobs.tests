import ./samples { burst_pipe, event, flush, minute, plumber, send_stage, started, step }

test "each stage that times out adds the next tier in the trade" {
  var job = started()
  send_stage(edit job, 0)
  step(edit job, 9)
  expect job.offers.keys() == ["ann", "bo"]
  step(edit job, 10)
  expect job.offers.keys() == ["ann", "bo", "cy"]
  send_stage(edit job, 10)
  step(edit job, 20)
  send_stage(edit job, 20)
  step(edit job, 30)
  expect job.offers.keys() == ["ann", "bo", "cy", "di"]
}

test "a long pause skips no stage" {
  var job = started()
  send_stage(edit job, 0)
  step(edit job, 1_000_000)
  send_stage(edit job, 1_000_000)
  step(edit job, 1_000_009)
  expect job.offers.keys() == ["ann", "bo", "cy"]
}

test "a stage is timed from its first confirmed offer, and not from a later one" {
  var job = started()
  step(edit job, 60)
  job.mark_delivered(Message { contractor: "bo", notice: :offered })
  job.time_stage(["ann"], minute(60), 10m)
  send_stage(edit job, 65)
  step(edit job, 69)
  expect job.offers.keys() == ["ann", "bo"]
  step(edit job, 70)
  expect job.offers.keys() == ["ann", "bo", "cy"]
}

test "a stage that reaches nobody is passed over once an offer of its own fails after its time" {
  var job = started()
  job.time_stage(["ann", "bo"], minute(9), 10m)
  step(edit job, 10)
  expect job.offers.keys() == ["ann", "bo"]

  job.time_stage(["ann"], minute(10), 10m)
  step(edit job, 10)
  job.time_stage(["ann", "bo"], minute(20), 10m)
  step(edit job, 20)
  expect job.offers.keys() == ["ann", "bo", "cy"]
}

test "a stage ends early only when everyone has declined" {
  var job = started()
  send_stage(edit job, 0)
  step(edit job, 1, [event("ann", :declined)])
  expect job.offers.size == 2
  step(edit job, 2, [event("ann", :declined), event("bo", :declined)])
  expect job.offers.keys() == ["ann", "bo", "cy"]
}

test "a contractor who is listed twice takes up one stage" {
  contractors: List<Contractor> = [plumber("ann", 2), plumber("ann", -1), plumber("bo", 3)]
  var job = Job.new(Repair { ..burst_pipe(), contractors }, minute(0))
  step(edit job, 0)
  send_stage(edit job, 0)
  step(edit job, 10)
  expect job.offers.keys() == ["ann", "bo"]
}

test "of two who accept together, the first to reach the service gets the job" {
  var job = started()
  expect flush(edit job) == "ann offered, bo offered"
  step(edit job, 1, [event("bo", :accepted), event("ann", :accepted)])
  expect flush(edit job) == "ann canceled, bo awarded"

  // Nothing changes that, even events in another order after the stage has run out.
  step(edit job, 30, [event("ann", :accepted), event("bo", :accepted)])
  expect flush(edit job) == ""
}

test "an earlier stage's offer can be accepted, even as a later stage times out" {
  var job = started()
  send_stage(edit job, 0)
  step(edit job, 10)
  send_stage(edit job, 10)
  step(edit job, 20, [event("ann", :accepted)])
  expect flush(edit job) == "ann awarded, bo canceled, cy canceled"
}

test "a contractor who wasn't asked can't take the job" {
  var job = started()
  step(edit job, 1, [event("sparks", :accepted), event("di", :accepted)])
  expect job.award is none
}

test "a message stays in the outbox until it's delivered" {
  var job = started()
  job.mark_delivered(Message { contractor: "ann", notice: :offered })
  job.time_stage([], minute(0), 10m)
  step(edit job, 10)
  expect flush(edit job) == "bo offered, cy offered"
}

test "a withdrawal cancels every offer, even an unconfirmed one, and ends the stages" {
  var job = started()
  job.mark_delivered(Message { contractor: "ann", notice: :offered })
  job.time_stage([], minute(0), 10m)
  step(edit job, 10, [], :withdrawn)
  expect flush(edit job) == "ann canceled, bo canceled"

  // A stale read that still says approved doesn't bring it back.
  step(edit job, 30, [event("ann", :accepted)], :approved)
  expect flush(edit job) == "" and job.award is none
}

test "an acceptance that crosses the withdrawal wins nothing, and has to be acknowledged" {
  var job = started()
  step(edit job, 1, [], :withdrawn)
  _ = flush(edit job)
  expect job.unsettled() == ["ann", "bo"]

  var events: List<Event> = [event("ann", :accepted), event("ann", :closed), event("bo", :closed)]
  step(edit job, 2, events, :withdrawn)
  expect job.award is none and job.unsettled() == ["ann"]

  events.push(event("ann", :cancel_acknowledged))
  step(edit job, 3, events, :withdrawn)
  expect job.unsettled().is_empty()
}

test "a withdrawal calls off the winner's visit" {
  var job = started()
  step(edit job, 1, [event("ann", :accepted)])
  _ = flush(edit job)
  step(edit job, 5, [event("ann", :accepted)], :withdrawn)
  expect flush(edit job) == "ann canceled"
  expect job.canceled_at("ann") == minute(5) and job.canceled_at("bo") == minute(1)
}

test "without a fresh approval, nothing is offered or awarded" {
  var job = started()
  job.advance(News { events: [event("ann", :accepted)], approval: none }, minute(20), 10m)
  expect job.award is none and job.offers.size == 2 and job.outbox(none).is_empty()
}

test "without the events no stage opens, but a withdrawal still cancels" {
  var job = started()
  send_stage(edit job, 0)
  job.advance(News { events: none, approval: :approved }, minute(20), 10m)
  expect job.offers.size == 2
  job.advance(News { events: none, approval: :withdrawn }, minute(21), 10m)
  expect job.outbox(none).map(message => message.notice) == [:canceled, :canceled]
}

test "a repair that's completed before the winner is told is called off" {
  var job = started()
  step(edit job, 1, [event("ann", :accepted)])
  step(edit job, 2, [event("ann", :accepted)], :completed)
  expect flush(edit job) == "ann canceled, bo canceled"
}

test "someone who has backed out can't win, even if a later read leaves that out" {
  var job = started()
  send_stage(edit job, 0)
  step(edit job, 1, [event("ann", :accepted), event("ann", :backed_out)])
  step(edit job, 2, [event("ann", :accepted)])
  expect job.award is none and job.offers.size == 2

  step(edit job, 3, [event("ann", :accepted), event("bo", :accepted)])
  expect flush(edit job) == "ann canceled, bo awarded"
}

test "a winner who backs out isn't sent the award, and nobody else gets it" {
  var job = started()
  var events: List<Event> = [event("ann", :accepted), event("bo", :accepted)]
  step(edit job, 1, events)
  events.push(event("ann", :backed_out))
  step(edit job, 60, events)
  expect flush(edit job) == "bo canceled" and job.called_off_at() is none
}

test "a repair that's completed after its winner backed out is called off" {
  var job = started()
  step(edit job, 1, [event("ann", :accepted)])
  _ = flush(edit job)
  step(edit job, 2, [event("ann", :accepted), event("ann", :backed_out)], :completed)
  expect flush(edit job) == "ann canceled" and not job.is_completed
}

test "backing out doesn't undo a completion that was read before it" {
  var job = started()
  step(edit job, 1, [event("ann", :accepted)])
  _ = flush(edit job)
  step(edit job, 2, [event("ann", :accepted)], :completed)
  step(edit job, 3, [event("ann", :accepted), event("ann", :backed_out)], :completed)
  expect flush(edit job) == "" and job.is_completed
}

test "an arrival confirms the award, so it isn't sent again" {
  var job = started()
  step(edit job, 1, [event("ann", :accepted)])
  step(edit job, 2, [event("ann", :accepted), event("ann", :arrived)])
  expect flush(edit job) == "bo canceled"
}

test "a completion with the award unconfirmed waits for the events, and goes by them" {
  (events, is_completed): (List<Event>, Bool) = each(
    ([], false),
    ([event("bo", :arrived)], false),
    ([event("ann", :arrived)], true),
    ([event("ann", :arrived), event("ann", :backed_out)], false),
  )
  var job = started()
  step(edit job, 1, [event("ann", :accepted)])
  job.advance(News { events: none, approval: :completed }, minute(2), 10m)
  expect job.called_off_at() is none and not job.is_completed

  step(edit job, 3, events, :completed)
  expect job.is_completed == is_completed and (job.called_off_at() is none) == is_completed
}

test "a completion doesn't wait for the events if there's no winner, or they've backed out" {
  var job = started()
  if each(false, true) {
    step(edit job, 1, [event("ann", :accepted)])
    step(edit job, 2, [event("ann", :backed_out)])
  }

  job.advance(News { events: none, approval: :completed }, minute(3), 10m)
  expect job.called_off_at() == minute(3)
}

test "each of the winner's delays counts once, even equal ones, up to one allowance" {
  var job = started()
  var events: List<Event> = [
    event("ann", :accepted),
    event("ann", :delayed(5)),
    event("bo", :delayed(7)),
  ]
  step(edit job, 1, events)
  _ = flush(edit job)
  job.time_arrival(minute(1), 30m)
  expect job.due() == minute(36)

  events.push(event("ann", :delayed(5)))
  for _ in 0..2 { step(edit job, 2, events) }
  step(edit job, 3, [event("ann", :accepted)])
  expect job.due() == minute(41)

  for _ in 0..2 { events.push(event("ann", :delayed(Int.max_value()))) }
  step(edit job, 4, events)
  expect job.due() == minute(61) and json.decode<Job>(json.encode(job)) == job
}
