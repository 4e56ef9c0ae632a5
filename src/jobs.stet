// The rules for dispatching one repair. Nothing here calls a service or reads the clock.
import ./repairs { Contractor, Id, Repair }

// What has happened to an offer, according to the offers service.
pub data Event { contractor: Id, kind: EventKind }
pub type EventKind = accepted | declined

pub data Offer { is_accepted: Bool = false, is_declined: Bool = false }

pub type Job {
  pub readonly repair: Repair,
  // An offer is here from before it's sent, so none can be out that the job doesn't know of.
  pub readonly offers: Map<Id, Offer> = Map(),
  pub readonly stage_ends: Moment,
}
  // Only contractors in the repair's trade are offered it.
  claim every id, _ in @offers {
    @repair.contractors.any(each => each.id == id and each.trades.has(@repair.trade))
  }

pub fn Job.new(take repair: Repair, now: Moment) -> Job {
  claim result.offers.is_empty()

  Job { repair, stage_ends: now }
}

// Returns the contractors in the right trade who haven't been offered the repair yet.
pub fn Job.waiting(self) -> List<Contractor> {
  @repair.contractors.filter(each => each.trades.has(@repair.trade) and not @offers.has(each.id))
}

pub fn Job.is_stage_over(self, now: Moment) -> Bool {
  now >= @stage_ends or @offers.all((_, offer) => offer.is_declined)
}

// Moves the job on, given all of its events so far.
pub fn Job.advance(edit self, events: [Event], now: Moment, stage_length: Duration) {
  @hear(events)
  if @is_stage_over(now) { @open_stage(now + stage_length) }
}

fn Job.hear(edit self, events: [Event]) {
  for event in events {
    edit offer = @offers.get(event.contractor) else continue
    match event.kind {
      :accepted => offer.is_accepted = true
      :declined => offer.is_declined = true
    }
  }
}

// Adds offers for the most preferred tier that's left, if any. Earlier offers stay open.
fn Job.open_stage(edit self, ends: Moment) {
  waiting = @waiting()
  best = waiting.min_by(each => each.tier) else return
  for contractor in waiting {
    if contractor.tier == best.tier { @offers[contractor.id] = Offer {} }
  }

  @stage_ends = ends
}
