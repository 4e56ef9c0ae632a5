// The rules for dispatching one repair. Nothing here calls a service or reads the clock.
import ./repairs { Contractor, Id, Repair }

// What has happened to an offer, according to the offers service.
pub data Event { contractor: Id, kind: EventKind }
pub type EventKind = accepted | declined

// What a contractor is told. The offers service only lets an offer move forward in this order, so a
// notice that's repeated or arrives late does no harm.
pub type Notice = offered | awarded | canceled

pub data Message { contractor: Id, notice: Notice }

pub data Offer {
  delivered: Notice? = none,  // This is the last notice that the offers service confirmed.
  is_accepted: Bool = false,
  is_declined: Bool = false,
}

pub data Award { contractor: Id, at: Moment }

pub type Job {
  pub readonly repair: Repair,
  // An offer is here from before it's sent, so none can be out that the job doesn't know of.
  pub readonly offers: Map<Id, Offer> = Map(),
  pub readonly stage_ends: Moment,
  pub readonly award: Award? = none,
}
  // The job goes to a contractor who accepted it, and never passes to another.
  claim if @award is some(award) {
    @offers.get(award.contractor) is some(offer) and offer.is_accepted
  }
  claim every method { old @award is none or @award == old @award }

  // No offer or acceptance is ever forgotten.
  claim every method {
    every id, was in old @offers {
      @offers.get(id) is some(offer) and (offer.is_accepted or not was.is_accepted)
    }
  }

  // Only contractors in the repair's trade are offered it.
  claim every id, _ in @offers {
    @repair.contractors.any(each => each.id == id and each.trades.has(@repair.trade))
  }

pub fn Job.new(take repair: Repair, now: Moment) -> Job {
  claim result.offers.is_empty()

  Job { repair, stage_ends: now }
}

// Returns the contractors in the right trade who haven't been offered the repair yet.
pub fn Job.waiting(self) -> List<Contractor> {
  @repair.contractors.filter(each => each.trades.has(@repair.trade) and not @offers.has(each.id))
}

pub fn Job.is_stage_over(self, now: Moment) -> Bool {
  now >= @stage_ends or @offers.all((_, offer) => offer.is_declined)
}

// Moves the job on, given all of its events so far, oldest first.
pub fn Job.advance(edit self, events: [Event], now: Moment, stage_length: Duration) {
  @hear(events)
  if @award is not none { return }

  if @first_to_accept(events) is some(contractor) {
    @award = Award { contractor, at: now }
  } else if @is_stage_over(now) {
    @open_stage(now + stage_length)
  }
}

fn Job.hear(edit self, events: [Event]) {
  for event in events {
    edit offer = @offers.get(event.contractor) else continue
    match event.kind {
      :accepted => offer.is_accepted = true
      :declined => offer.is_declined = true
    }
  }
}

fn Job.first_to_accept(self, events: [Event]) -> Id? {
  first = try events.first_where(event => event.kind is :accepted and @offers.has(event.contractor))
  first.contractor
}

// Adds offers for the most preferred tier that's left, if any. Earlier offers stay open.
fn Job.open_stage(edit self, ends: Moment) {
  waiting = @waiting()
  best = waiting.min_by(each => each.tier) else return
  for contractor in waiting {
    if contractor.tier == best.tier { @offers[contractor.id] = Offer {} }
  }

  @stage_ends = ends
}

// Returns when this contractor's offer was called off, or none if it still stands.
pub fn Job.canceled_at(self, contractor: Str) -> Moment? {
  if @award is some(award) and award.contractor != contractor { award.at } else { none }
}

pub fn Job.notice_for(self, contractor: Str) -> Notice {
  if @canceled_at(contractor) is not none { return :canceled }
  if @award is none { :offered } else { :awarded }
}

// Returns what contractors have yet to be told.
pub fn Job.outbox(self) -> List<Message> {
  claim every message in result {
    if message.notice is :awarded {
      @award is some(award) and award.contractor == message.contractor
    }
  }

  var messages = List<Message>()
  for contractor, offer in @offers {
    notice = @notice_for(contractor)
    if offer.delivered != notice { messages.push(Message { contractor, notice }) }
  }

  messages
}

pub fn Job.mark_delivered(edit self, message: Message) {
  edit offer = @offers.get(message.contractor) else panic("messages come from the outbox")
  offer.delivered = message.notice
}
