// Values that several files of tests share.
import ./jobs { Event, EventKind }
import ./repairs { Contractor, Id, Repair }

pub fn minute(n: Int) -> Moment { Moment.epoch() + 1m * n }

pub fn plumber(id: Id, tier: Int) -> Contractor { Contractor { id, trades: ["plumbing"], tier } }

pub fn event(contractor: Id, kind: EventKind) -> Event { Event { contractor, kind } }

// Its stages are ann and bo, then cy, then di. They're listed out of order on purpose.
pub fn burst_pipe() -> Repair {
  Repair {
    trade: "plumbing",
    summary: "Burst pipe in 4B",
    contractors: [
      plumber("di", 9),
      plumber("ann", 1),
      Contractor { id: "sparks", trades: ["electrical"], tier: 0 },
      Contractor { id: "cy", trades: ["heating", "plumbing"], tier: 2 },
      plumber("bo", 1),
    ],
  }
}
