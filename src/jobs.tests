import ./samples { burst_pipe, event, minute, plumber }

// Stages last ten minutes in these tests.
fn Job.step(edit self, at: Int, events: List<Event> = []) { @advance(events, minute(at), 10m) }

fn started() -> Job {
  var job = Job.new(burst_pipe(), minute(0))
  job.step(0)
  job
}

test "each stage that times out adds the next tier in the trade" {
  var job = started()
  job.step(9)
  expect job.offers.keys() == ["ann", "bo"]
  job.step(10)
  expect job.offers.keys() == ["ann", "bo", "cy"]
  job.step(20)
  job.step(30)
  expect job.offers.keys() == ["ann", "bo", "cy", "di"]
}

test "a long pause skips no stage" {
  var job = started()
  job.step(1_000_000)
  job.step(1_000_009)
  expect job.offers.keys() == ["ann", "bo", "cy"]
}

test "a stage ends early only when everyone has declined" {
  var job = started()
  job.step(1, [event("ann", :declined)])
  expect job.offers.size == 2
  job.step(2, [event("ann", :declined), event("bo", :declined)])
  expect job.offers.keys() == ["ann", "bo", "cy"]
}

test "a contractor who is listed twice takes up one stage" {
  contractors: List<Contractor> = [plumber("ann", 2), plumber("ann", -1), plumber("bo", 3)]
  var job = Job.new(Repair { ..burst_pipe(), contractors }, minute(0))
  job.step(0)
  job.step(10)
  expect job.offers.keys() == ["ann", "bo"]
}
