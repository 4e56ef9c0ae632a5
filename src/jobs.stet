// The rules for dispatching one repair. Nothing here calls a service or reads the clock.
import json { Json }
import time
import ./repairs { Approval, Contractor, Id, Minutes, Repair }

// What has happened to an offer, according to the offers service.
pub data Event { contractor: Id, kind: EventKind }

pub type EventKind =
  | accepted
  | declined
  | cancel_acknowledged
  | closed  // The offer is canceled, and no acceptance of it is still on its way.
  | arrived
  | delayed(Minutes)
  | backed_out

// What the two services said just now. A field is none if its service couldn't be read.
pub data News {
  events: List<Event>?,  // These are all of the repair's events so far, oldest first.
  approval: Approval?,
}

spec fn News.tells(self, contractor: Id, kind: EventKind) -> Bool {
  @events is some(events) and events.has(Event { contractor, kind })
}

// What a contractor is told. The offers service only lets an offer move forward in this order, so a
// notice that's repeated or arrives late does no harm.
pub type Notice = offered | awarded | canceled

pub data Message { contractor: Id, notice: Notice }

pub data Offer {
  delivered: Notice? = none,  // This is the last notice that the offers service confirmed.
  is_accepted: Bool = false,
  is_declined: Bool = false,
  is_acknowledged: Bool = false,
  is_closed: Bool = false,
  has_arrived: Bool = false,
  has_backed_out: Bool = false,
}

// Says whether the offer's cancellation is final, so that its contractor won't turn up.
pub fn Offer.is_settled(self) -> Bool {
  @delivered == :canceled and @is_closed and (@is_acknowledged or not @is_accepted)
}

// Says whether the contractor is known to have had this notice. Only one who was awarded can
// arrive.
pub spec fn Offer.is_confirmed(self, notice: Notice) -> Bool {
  @delivered == notice or (notice is :awarded and @has_arrived)
}

pub data Award { contractor: Id, at: Moment }

// The winner is due at `base` plus their delays, but never after `latest`.
pub data Deadline { base: Moment, latest: Moment }

pub type Job {
  pub readonly repair: Repair,
  // An offer is here from before it's sent, so none can be out that the job doesn't know of.
  pub readonly offers: Map<Id, Offer> = Map(),
  pub readonly stage_ends: Moment,
  // This only holds back the next stage. It has the latest one's contractors until an offer to one
  // is confirmed, or that stage is passed over. To tell which, use `is_stage_unconfirmed`.
  unreached: Set<Id> = Set(),
  pub readonly award: Award? = none,
  // This is when an award went out whose answer isn't saved, and so may have been a confirmation.
  pub readonly award_sent_at: Moment? = none,
  pub readonly deadline: Deadline? = none,  // This is set once the award is delivered.
  pub readonly delay: time.Seconds = 0s,    // This is the sum of the winner's delays.
  // Read this by `called_off_at`. It keeps the name that saved files have, since renaming a field
  // in the Json line would stop the log from saying which rule a damaged file breaks.
  withdrawn_at: Moment? = none,
  pub readonly is_completed: Bool = false,
}
  // The job goes to a contractor who accepted it, and never passes to another.
  claim if @award is some(award) {
    @offers.get(award.contractor) is some(offer) and offer.is_accepted
  }
  claim every method { old @award is none or @award == old @award }

  // Only a winner has a deadline, and one that's been set stays.
  claim if @deadline is not none { @award is not none }
  claim every method { old @deadline is none or @deadline == old @deadline }

  // A job with no winner can't be completed, since its offers would be left open.
  claim if @is_completed { @award is not none }

  // A job that's called off stays so, and nobody is offered or given it after that.
  claim every method {
    if old @called_off_at() is not none {
      @called_off_at() == old @called_off_at()
        and @award == old @award
        and every id, _ in @offers { (old @offers).has(id) }
    }
  }

  // No offer, acceptance, arrival or backing out is ever forgotten.
  claim every method {
    every id, was in old @offers {
      @offers.get(id) is some(offer)
        and (offer.is_accepted or not was.is_accepted)
        and (offer.has_arrived or not was.has_arrived)
        and (offer.has_backed_out or not was.has_backed_out)
    }
  }

  // The trade, the summary and the contractors are those that the job began with.
  claim every method { @repair == old @repair }

  // Only news can decide anything, or change what a contractor is taken to have said.
  claim every pub method except [advance, time_stage, note_award, drop_award_note, time_arrival] {
    identical(self, Job { ..old self, offers: @offers }) and every id, offer in @offers {
      (old @offers).get(id) is some(was) and offer == Offer { ..was, delivered: offer.delivered }
    }
  }

  // Only contractors in the repair's trade are offered it.
  // allow(slow-guard): these are one landlord's contractors, and a run loads each job once.
  claim every id, _ in @offers {
    @repair.contractors.any(each => each.id == id and each.trades.has(@repair.trade))
  }

pub Job is Json

pub fn Job.new(take repair: Repair, now: Moment) -> Job {
  claim result.repair == repair and result.offers.is_empty()
  claim result.stage_ends == now and result.unreached.is_empty()
  claim result.called_off_at() is none and not result.is_completed
  claim result.award_sent_at is none and result.deadline is none and result.delay == 0s

  Job { repair, stage_ends: now }
}

// Returns when the repair was called off, by a withdrawal or by a completion that doesn't stand.
pub fn Job.called_off_at(self) -> Moment? { @withdrawn_at }

// Says whether the next stage is waiting for a confirmed offer, and this contractor's would do.
pub fn Job.is_next_stage_waiting_for(self, contractor: Id) -> Bool { @unreached.has(contractor) }

// Returns the contractors in the right trade who haven't been offered the repair yet.
pub fn Job.waiting(self) -> List<Contractor> {
  @repair.contractors.filter(each => each.trades.has(@repair.trade) and not @offers.has(each.id))
}

pub fn Job.is_stage_over(self, now: Moment) -> Bool {
  now >= @stage_ends or @has_everyone_declined_or_backed_out()
}

pub fn Job.has_everyone_declined_or_backed_out(self) -> Bool {
  @offers.all((_, offer) => offer.is_declined or offer.has_backed_out)
}

spec fn Job.is_listed_at(self, id: Id, tier: Int) -> Bool {
  any listed in @repair.contractors {
    listed.id == id and listed.trades.has(@repair.trade) and listed.tier == tier
  }
}

// The contractor is listed in the trade at a lower tier than this.
spec fn Job.is_before_tier(self, id: Id, tier: Int) -> Bool {
  any listed in @repair.contractors {
    listed.id == id and listed.trades.has(@repair.trade) and listed.tier < tier
  }
}

// Someone has been asked whose stage comes after this contractor's.
spec fn Job.is_in_earlier_stage(self, id: Id) -> Bool {
  any later in @repair.contractors {
    later.trades.has(@repair.trade)
      and @offers.has(later.id)
      and @is_before_tier(id, later.tier)
      and not @is_before_tier(later.id, later.tier)
  }
}

// Says whether a stage has opened, and none of the latest one's offers is confirmed, even if it has
// been passed over. Hold-ups and reports go by this.
pub fn Job.is_stage_unconfirmed(self) -> Bool {
  claim result
    == (not @offers.is_empty()
      and every id, offer in @offers { offer.delivered is none or @is_in_earlier_stage(id) })

  tiers = @asked_tiers()
  latest = tiers.values().max() else return false
  prove every id, tier in tiers { @is_in_earlier_stage(id) == (tier != latest) }
  @offers.all((id, offer) => offer.delivered is none or tiers.get(id) != latest)
}

// Returns the tier at which each contractor was asked, which is their lowest in the trade.
fn Job.asked_tiers(self) -> Map<Id, Int> {
  claim every id, _ in @offers { result.has(id) }
  claim every id, tier in result {
    @offers.has(id) and @is_listed_at(id, tier) and not @is_before_tier(id, tier)
  }

  var tiers = Map<Id, Int>()
  for at, listed in @repair.contractors {
    invariant every id, tier in tiers { @offers.has(id) and @is_listed_at(id, tier) }
    invariant every each in @repair.contractors[..at] {
      if each.trades.has(@repair.trade) and @offers.has(each.id) {
        tiers.get(each.id) is some(tier) and tier <= each.tier
      }
    }

    if listed.trades.has(@repair.trade) and @offers.has(listed.id) {
      tiers[listed.id] = min(listed.tier, tiers.get(listed.id) else listed.tier)
    }
  }

  tiers
}

// Says whether the job can't get a contractor until an offer or its award is confirmed.
pub fn Job.needs_confirmation(self) -> Bool {
  claim result
    == (@called_off_at() is none
      and if @award is some(award) {
        not (@offers[award.contractor].is_confirmed(:awarded)
          or @offers[award.contractor].has_backed_out)
      } else {
        @is_stage_unconfirmed()
      })

  @is_award_pending() or (@award is none and @called_off_at() is none and @is_stage_unconfirmed())
}

// The contractor was asked, and neither earlier news nor this says that they've backed out.
spec fn Job.may_win(self, contractor: Id, news: News) -> Bool {
  @offers.get(contractor) is some(offer)
    and not offer.has_backed_out
    and not news.tells(contractor, :backed_out)
}

// The job has no winner, and both services were read just now and say that it's still wanted.
spec fn Job.is_seeking(self, news: News) -> Bool {
  @award is none
    and @called_off_at() is none
    and news.approval == :approved
    and news.events is not none
}

// The stage went out, nobody who may win has accepted, and it has timed out or everyone asked has
// declined or backed out.
spec fn Job.has_stage_failed(self, news: News, now: Moment) -> Bool {
  @unreached.is_empty()
    and (every id, _ in @offers { not (news.tells(id, :accepted) and @may_win(id, news)) })
    and (now >= @stage_ends or every id, offer in @offers {
      offer.is_declined or news.tells(id, :declined) or not @may_win(id, news)
    })
}

// The contractor is in the trade, and everyone in it who is preferred to them has been asked.
spec fn Job.is_in_line(self, id: Id) -> Bool {
  any listed in @repair.contractors {
    listed.id == id and listed.trades.has(@repair.trade) and every other in @repair.contractors {
      if other.trades.has(@repair.trade) and other.tier < listed.tier { @offers.has(other.id) }
    }
  }
}

spec fn minutes_delayed(events: [Event], contractor: Id) -> Int {
  events.sum(event => if event.contractor == contractor and event.kind is :delayed(minutes) {
    minutes
  } else {
    0
  })
}

pub fn Job.advance(edit self, news: News, now: Moment, stage_length: Duration) {
  spec is_confirmed = old @award is some(award)
    and ((old @offers)[award.contractor].is_confirmed(:awarded)
      or news.tells(award.contractor, :arrived))
  spec has_winner_left =
    old @award is some(award) and not (old self).may_win(award.contractor, news)
  spec may_have_come = old @award is not none and not has_winner_left and news.events is none

  // A completion stands if the award was confirmed and the winner hasn't backed out.
  claim @is_completed
    == (old @is_completed
      or (news.approval == :completed
        and old @called_off_at() is none
        and is_confirmed
        and not has_winner_left))

  // Any other calls the repair off, unless unread events may hold its winner's arrival. So does a
  // withdrawal, and nothing else.
  claim if old @called_off_at() is none {
    @called_off_at()
      == if news.approval == :withdrawn
          or (news.approval == :completed and not @is_completed and not may_have_come) {
            now
          } else {
            none
          }
  }

  // While the repair is still wanted, the first to accept of those who may win gets it.
  claim if (old self).is_seeking(news)
      and news.events is some(events)
      and events.first_where(
        event => event.kind is :accepted and (old self).may_win(event.contractor, news)
      ) is some(first) {
    @award == Award { contractor: first.contractor, at: now }
  } else {
    @award == old @award
  }

  // An offer's replies are exactly those that the offers service has told of, even after a
  // withdrawal. A new offer has none.
  claim every contractor, offer in @offers {
    if (old @offers).get(contractor) is some(was) {
      offer.is_accepted == (was.is_accepted or news.tells(contractor, :accepted))
        and offer.is_declined == (was.is_declined or news.tells(contractor, :declined))
        and offer.is_acknowledged
          == (was.is_acknowledged or news.tells(contractor, :cancel_acknowledged))
        and offer.is_closed == (was.is_closed or news.tells(contractor, :closed))
        and offer.has_arrived == (was.has_arrived or news.tells(contractor, :arrived))
        and offer.has_backed_out == (was.has_backed_out or news.tells(contractor, :backed_out))
        and offer.delivered == was.delivered
    } else {
      offer == Offer {}
    }
  }

  // Once a stage has failed, and not before, the next tier is asked: all of it, and nobody else.
  claim every id: Id {
    if not (old @offers).has(id) {
      @offers.has(id)
        == ((old self).is_seeking(news)
          and (old self).has_stage_failed(news, now)
          and (old self).is_in_line(id))
    }
  }

  // A new stage has reached nobody yet, and no other news moves a stage's end.
  claim @stage_ends
    == if any id, _ in @offers { not (old @offers).has(id) } {
      now + stage_length
    } else {
      old @stage_ends
    }

  claim every id: Id {
    @unreached.has(id)
      == ((old @unreached).has(id) or (@offers.has(id) and not (old @offers).has(id)))
  }

  // Each of the winner's delays counts once, as far as a Duration goes, and nobody else's does.
  claim if @award is some(award) and news.events is some(events) {
    @delay.micros() == max(
      old @delay.micros(),
      min(minutes_delayed(events, award.contractor) * 60_000_000, 1 << 60),
    )
  } else {
    @delay == old @delay
  }

  claim @deadline == old @deadline and @award_sent_at == old @award_sent_at

  // Whatever the winner does or fails to do, a repair that's still approved isn't called off.
  claim if news.approval is none or news.approval == :approved {
    @called_off_at() == old @called_off_at()
  }

  if news.events is some(events) { @hear(events) }
  @decide(news, now, stage_length)
  if news.events is some(events) { @add_up_delays(events) }
}

fn Job.decide(edit self, news: News, now: Moment, stage_length: Duration) {
  approval = news.approval else return
  if @called_off_at() is not none { return }

  match approval {
    // Without the events, someone may have accepted already, so no stage is opened.
    :approved => if news.events is some(events) { @seek_contractor(events, now, stage_length) }
    :completed if @is_completed => {}
    // The winner may have had the award, and done the work. Only the events can tell.
    :completed if @is_award_pending() => if news.events is not none { @withdrawn_at = now }
    :completed if @award is not none and not @is_abandoned() => @is_completed = true
    // A repair that was completed some other way needs no visit either.
    :completed | :withdrawn => @withdrawn_at = now
  }
}

pub fn Job.has_accepted(self, contractor: Id) -> Bool {
  @offers.get(contractor) is some(offer) and offer.is_accepted
}

pub fn Job.winning_offer(self) -> Offer? {
  award = try @award
  @offers.get(award.contractor)
}

pub fn Job.is_award_delivered(self) -> Bool {
  @winning_offer() is some(offer) and offer.delivered == :awarded
}

// Says whether the award still stands, and neither the offers service nor an arrival has confirmed
// it.
pub fn Job.is_award_pending(self) -> Bool {
  @award is not none
    and @called_off_at() is none
    and not (@is_award_delivered() or @has_winner_arrived() or @is_abandoned())
}

pub fn Job.has_winner_arrived(self) -> Bool {
  @winning_offer() is some(offer) and offer.has_arrived
}

pub fn Job.is_abandoned(self) -> Bool { @winning_offer() is some(offer) and offer.has_backed_out }

fn Job.seek_contractor(edit self, events: [Event], now: Moment, stage_length: Duration) {
  require @called_off_at() is none
  claim every id, offer in @offers { offer == ((old @offers).get(id) else Offer {}) }

  if @award is not none { return }

  if @first_to_accept(events) is some(contractor) {
    @award = Award { contractor, at: now }
  } else if @unreached.is_empty() and @is_stage_over(now) {
    @open_stage(now + stage_length)
  }
}

fn Job.hear(edit self, events: [Event]) {
  claim every contractor, offer in @offers {
    (old @offers).get(contractor) is some(was)
      and offer.is_accepted
        == (was.is_accepted or events.has(Event { contractor, kind: :accepted }))
      and offer.is_declined
        == (was.is_declined or events.has(Event { contractor, kind: :declined }))
      and offer.delivered == was.delivered
      and offer.is_acknowledged
        == (was.is_acknowledged or events.has(Event { contractor, kind: :cancel_acknowledged }))
      and offer.is_closed == (was.is_closed or events.has(Event { contractor, kind: :closed }))
      and offer.has_arrived == (was.has_arrived or events.has(Event { contractor, kind: :arrived }))
      and offer.has_backed_out
        == (was.has_backed_out or events.has(Event { contractor, kind: :backed_out }))
  }

  for event in events {
    edit offer = @offers.get(event.contractor) else continue
    match event.kind {
      :accepted => offer.is_accepted = true
      :declined => offer.is_declined = true
      :cancel_acknowledged => offer.is_acknowledged = true
      :closed => offer.is_closed = true
      :arrived => offer.has_arrived = true
      :delayed(_) => {}  // These are added up once the winner is known.
      :backed_out => offer.has_backed_out = true
    }
  }
}

// Every read has all of the delays so far, so they're added up afresh. An old reply takes none
// back.
fn Job.add_up_delays(edit self, events: [Event]) {
  award = @award else return
  var total = 0s
  for at, event in events {
    invariant total.micros()
      == min(minutes_delayed(events[..at], award.contractor) * 60_000_000, 1 << 60)

    if event.contractor == award.contractor and event.kind is :delayed(minutes) {
      total += 1m * minutes
    }
  }

  @delay = max(@delay, total)
}

fn Job.first_to_accept(self, events: [Event]) -> Id? {
  first = try events.first_where(event => {
    event.kind is :accepted
      and @offers.get(event.contractor) is some(offer)
      and offer.is_accepted
      and not offer.has_backed_out
  })

  first.contractor
}

// Adds offers for the most preferred tier that's left, if any. Earlier offers stay open.
fn Job.open_stage(edit self, ends: Moment) {
  require @called_off_at() is none
  claim every id, offer in @offers { offer == ((old @offers).get(id) else Offer {}) }
  claim every id: Id {
    @offers.has(id) == ((old @offers).has(id) or (old self).is_in_line(id))
  }

  claim @stage_ends
    == if any id, _ in @offers { not (old @offers).has(id) } { ends } else { old @stage_ends }
  claim every id: Id {
    @unreached.has(id)
      == ((old @unreached).has(id) or (@offers.has(id) and not (old @offers).has(id)))
  }

  waiting = @waiting()
  best = waiting.min_by(each => each.tier) else return
  prove every each in waiting {
    if each.tier == best.tier { (old self).is_in_line(each.id) }
  }

  prove every id: Id {
    if not @offers.has(id) and @is_in_line(id) {
      any each in waiting { each.id == id and each.tier == best.tier }
    }
  }

  for at, contractor in waiting {
    invariant every id, _ in old @offers { @offers.has(id) }
    invariant every id, _ in @offers { (old @offers).has(id) or (old self).is_in_line(id) }
    invariant every each in waiting[..at] {
      if each.tier == best.tier { @offers.has(each.id) }
    }

    if contractor.tier == best.tier {
      @offers[contractor.id] = Offer {}
      @unreached.add(contractor.id)
    }
  }

  @stage_ends = ends
}

// Gives a stage its full time from when its first offer is confirmed, or passes it over.
// `unreachable` has those whose offers failed in this turn while the offers service was up.
// `answered_at` is when the turn's first notice to anyone that the next stage is waiting for was
// confirmed, or if none was, when the turn had sent all that it could.
pub fn Job.time_stage(edit self, unreachable: [Id], answered_at: Moment, stage_length: Duration) {
  claim identical(self, Job { ..old self, stage_ends: @stage_ends, unreached: @unreached })

  spec is_reached = any id, offer in old @offers {
    (old @unreached).has(id) and offer.delivered == :offered
  }

  claim @stage_ends == if is_reached { answered_at + stage_length } else { old @stage_ends }

  // A stage that has reached nobody is only passed over if an offer still fails after its time, and
  // there's someone left to ask.
  spec is_passed_over = answered_at >= old @stage_ends
    and not (old self).waiting().is_empty()
    and any id in unreachable { (old @unreached).has(id) }
  claim if is_reached or is_passed_over {
    @unreached.is_empty()
  } else {
    @unreached == old @unreached
  }

  if @offers.any((id, offer) => @unreached.has(id) and offer.delivered == :offered) {
    @stage_ends = answered_at + stage_length
    @unreached.clear()
  } else if answered_at >= @stage_ends
      and unreachable.any(id => @unreached.has(id))
      and not @waiting().is_empty() {
    @unreached.clear()
  }
}

// Notes that a pending award is going out, and returns whether it made a note. If the worker stops
// before it has saved the answer, the next run sends the award again, and the note keeps that later
// confirmation from putting off the winner's latest time. So an earlier run's note is never
// replaced.
pub fn Job.note_award(edit self, now: Moment) -> Bool {
  claim result == (old @award_sent_at is none and (old self).is_award_pending())
  claim identical(self, Job {
    ..old self,
    award_sent_at: if result { now } else { old @award_sent_at },
  })

  if @award_sent_at is not none or not @is_award_pending() { return false }
  @award_sent_at = now
  true
}

// Takes back a note whose award has had its answer, or didn't go out.
pub fn Job.drop_award_note(edit self) {
  claim identical(self, Job { ..old self, award_sent_at: none })

  @award_sent_at = none
}

// Sets the deadline, once the award is delivered. `confirmed_at` is when that happened, if it was
// in this turn. An older worker didn't save that time, so its winners are timed from their choice.
pub fn Job.time_arrival(edit self, confirmed_at: Moment?, usual_allowance: Duration) {
  claim identical(self, Job { ..old self, deadline: @deadline })

  spec allowed = if (old @repair).arrival_minutes is some(minutes) {
    1m * minutes
  } else {
    usual_allowance
  }

  claim if old @deadline is none
      and @award is some(award)
      and @offers[award.contractor].delivered == :awarded {
    start = confirmed_at else award.at
    @deadline is some(deadline)
      and deadline.base == start + allowed
      and deadline.latest
        == (if @award_sent_at is some(sent) and sent < start { sent } else { start }) + allowed * 2
  } else {
    @deadline == old @deadline
  }

  award = @award else return
  if @deadline is not none or not @is_award_delivered() { return }

  allowance = @repair.allowance(usual_allowance)
  start = confirmed_at else award.at
  first_start = min(start, @award_sent_at else start)
  @deadline = Deadline { base: start + allowance, latest: first_start + allowance * 2 }
}

pub fn Job.due(self) -> Moment? {
  deadline = try @deadline
  min(deadline.base + @delay, deadline.latest)
}

// The claims have these definitions of their own, so that a slip in the code can't change them too.
pub spec fn Job.has_won(self, contractor: Str) -> Bool {
  @award is some(award) and award.contractor == contractor
}

pub spec fn Job.is_offer_called_off(self, contractor: Str) -> Bool {
  @called_off_at() is not none or (@award is not none and not @has_won(contractor))
}

// The message is for someone who was asked, and tells them the truth about their offer.
pub spec fn Job.bears_out(self, message: Message) -> Bool {
  @offers.has(message.contractor) and match message.notice {
    :offered => @award is none and @called_off_at() is none
    :awarded => @has_won(message.contractor)
      and @called_off_at() is none
      and not @offers[message.contractor].has_backed_out
    :canceled => @is_offer_called_off(message.contractor)
  }
}

// Returns when this contractor's offer was called off, or none if it still stands.
pub fn Job.canceled_at(self, contractor: Str) -> Moment? {
  claim (result is not none) == @is_offer_called_off(contractor)

  if @award is some(award) and award.contractor != contractor { award.at } else { @called_off_at() }
}

pub fn Job.notice_for(self, contractor: Str) -> Notice {
  if @canceled_at(contractor) is not none { return :canceled }
  if @award is none { :offered } else { :awarded }
}

// Returns what contractors have yet to be told. Only cancellations go out without an approval that
// was read just now, since it may have been withdrawn while a message waited for its retry.
pub fn Job.outbox(self, approval: Approval?) -> List<Message> {
  // It has no notice that's untrue or already confirmed.
  claim every message in result {
    @bears_out(message) and not @offers[message.contractor].is_confirmed(message.notice)
  }

  // It has every other, except that an offer or an award waits for an approval.
  claim every contractor, offer in @offers {
    every notice: Notice {
      if @bears_out(Message { contractor, notice })
          and (notice is :canceled or approval == :approved) {
        offer.is_confirmed(notice) or result.has(Message { contractor, notice })
      }
    }
  }

  // The first claim would allow an offer or an award without an approval, and this rules that out.
  claim every message in result { message.notice is :canceled or approval == :approved }

  var messages = List<Message>()
  for contractor, offer in @offers {
    notice = @notice_for(contractor)
    if notice is :awarded and not @is_award_pending() { continue }

    may_send = notice is :canceled or approval == :approved
    if may_send and offer.delivered != notice { messages.push(Message { contractor, notice }) }
  }

  messages
}

pub fn Job.mark_delivered(edit self, message: Message) {
  claim every contractor, offer in @offers {
    offer.delivered
      == if contractor == message.contractor {
        message.notice
      } else {
        (old @offers)[contractor].delivered
      }
  }

  edit offer = @offers.get(message.contractor) else panic("messages come from the outbox")
  offer.delivered = message.notice
}

// Returns the contractors whose offers were called off, but not yet for good.
pub fn Job.unsettled(self) -> List<Id> {
  claim every contractor in result { @offers.has(contractor) }
  claim every contractor, offer in @offers {
    result.has(contractor) == (@canceled_at(contractor) is not none and not offer.is_settled())
  }

  var contractors = List<Id>()
  for contractor, offer in @offers {
    if @canceled_at(contractor) is not none and not offer.is_settled() {
      contractors.push(contractor)
    }
  }

  contractors
}
