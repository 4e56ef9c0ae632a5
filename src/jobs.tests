import ./samples { burst_pipe, event, minute, plumber }

// Stages last ten minutes in these tests.
fn Job.step(edit self, at: Int, events: List<Event> = []) { @advance(events, minute(at), 10m) }

// Delivers the whole outbox, and returns it as "ann offered, bo offered".
fn Job.flush(edit self) -> Text {
  messages = @outbox()
  for message in messages { @mark_delivered(message) }
  messages.map(message => "{message.contractor} {message.notice.name}").join(", ")
}

fn started() -> Job {
  var job = Job.new(burst_pipe(), minute(0))
  job.step(0)
  job
}

test "each stage that times out adds the next tier in the trade" {
  var job = started()
  job.step(9)
  expect job.offers.keys() == ["ann", "bo"]
  job.step(10)
  expect job.offers.keys() == ["ann", "bo", "cy"]
  job.step(20)
  job.step(30)
  expect job.offers.keys() == ["ann", "bo", "cy", "di"]
}

test "a long pause skips no stage" {
  var job = started()
  job.step(1_000_000)
  job.step(1_000_009)
  expect job.offers.keys() == ["ann", "bo", "cy"]
}

test "a stage ends early only when everyone has declined" {
  var job = started()
  job.step(1, [event("ann", :declined)])
  expect job.offers.size == 2
  job.step(2, [event("ann", :declined), event("bo", :declined)])
  expect job.offers.keys() == ["ann", "bo", "cy"]
}

test "a contractor who is listed twice takes up one stage" {
  contractors: List<Contractor> = [plumber("ann", 2), plumber("ann", -1), plumber("bo", 3)]
  var job = Job.new(Repair { ..burst_pipe(), contractors }, minute(0))
  job.step(0)
  job.step(10)
  expect job.offers.keys() == ["ann", "bo"]
}

test "of two who accept together, the first to reach the service gets the job" {
  var job = started()
  expect job.flush() == "ann offered, bo offered"
  job.step(1, [event("bo", :accepted), event("ann", :accepted)])
  expect job.flush() == "ann canceled, bo awarded"

  // Nothing changes that, even events in another order after the stage has run out.
  job.step(30, [event("ann", :accepted), event("bo", :accepted)])
  expect job.flush() == ""
}

test "an earlier stage's offer can be accepted, even as a later stage times out" {
  var job = started()
  job.step(10)
  job.step(20, [event("ann", :accepted)])
  expect job.flush() == "ann awarded, bo canceled, cy canceled"
}

test "a contractor who wasn't asked can't take the job" {
  var job = started()
  job.step(1, [event("sparks", :accepted), event("di", :accepted)])
  expect job.award is none
}

test "a message stays in the outbox until it's delivered" {
  var job = started()
  job.mark_delivered(Message { contractor: "ann", notice: :offered })
  job.step(10)
  expect job.flush() == "bo offered, cy offered"
}
