// Values that several files of tests share.
import ./jobs { Event, EventKind, Job, News }
import ./repairs { Approval, Contractor, Id, Repair }

pub fn minute(n: Int) -> Moment { Moment.epoch() + 1m * n }

pub fn plumber(id: Id, tier: Int) -> Contractor { Contractor { id, trades: ["plumbing"], tier } }

pub fn event(contractor: Id, kind: EventKind) -> Event { Event { contractor, kind } }

// Its stages are ann and bo, then cy, then di. They're listed out of order on purpose.
pub fn burst_pipe() -> Repair {
  Repair {
    trade: "plumbing",
    summary: "Burst pipe in 4B",
    contractors: [
      plumber("di", 9),
      plumber("ann", 1),
      Contractor { id: "sparks", trades: ["electrical"], tier: 0 },
      Contractor { id: "cy", trades: ["heating", "plumbing"], tier: 2 },
      plumber("bo", 1),
    ],
  }
}

// Advances a job whose stages last ten minutes.
pub fn step(edit job: Job, at: Int, events: List<Event> = [], approval: Approval = :approved) {
  job.advance(News { events, approval }, minute(at), 10m)
}

// Delivers the whole outbox, and returns it as "ann offered, bo offered".
pub fn flush(edit job: Job) -> Text {
  messages = job.outbox(:approved)
  for message in messages { job.mark_delivered(message) }
  messages.map(message => "{message.contractor} {message.notice.name}").join(", ")
}

// Delivers the newest stage's offers, which starts its ten minutes.
pub fn send_stage(edit job: Job, at: Int) {
  _ = flush(edit job)
  job.time_stage([], minute(at), 10m)
}

// Returns the burst pipe's job, with its first stage opened at minute 0.
pub fn started() -> Job {
  var job = Job.new(burst_pipe(), minute(0))
  step(edit job, 0)
  job
}
