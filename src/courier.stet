// Holds and sends one repair's cancellations to those who haven't accepted. They go out from a task
// of their own, so that the turns, and anyone who has accepted, needn't wait for them. That's safe
// because, unlike an offer or an award, a cancellation never stops being true.
import tasks
import ./jobs { Job, Message }
import ./offers { Offers }
import ./pace
import ./repairs { Id, Repair }
import ./sending { Delivery }

// A turn gives new cancellations this long, so that it usually saves their confirmations itself.
const head_start = 250ms

pub shared port Courier = Bag {
  set_unconfirmed,
  unconfirmed,
  is_done,
  confirm,
  take_confirmed,
  changes,
}

pub type Bag { waiting: Set<Id> = Set(), confirmed: Set<Id> = Set(), changed: tasks.Notify }

pub fn Bag.new() -> Bag { Bag { changed: tasks.Notify.new() } }

fn Bag.unconfirmed(self) -> List<Id> { @waiting.keys() }
fn Bag.is_done(self) -> Bool { @waiting.is_empty() }
fn Bag.changes(self) -> tasks.Notify { @changed }

fn Bag.set_unconfirmed(edit self, contractors: [Id]) {
  @waiting = Set.of(contractors).difference(@confirmed)
  @changed.wake_all()
}

fn Bag.confirm(edit self, contractor: Id) {
  @waiting.swap_remove(contractor)
  @confirmed.add(contractor)
  @changed.wake_all()
}

fn Bag.take_confirmed(edit self) -> List<Id> { replace(edit @confirmed, Set()).keys() }

// Says whether this notice is the courier's to send, and not a turn's.
pub fn carries(job: Job, message: Message) -> Bool {
  message.notice is :canceled and not job.has_accepted(message.contractor)
}

// Waits until there's something to send. Returns false if the task is canceled first.
pub fn wait_for_work() -> Bool {
  Courier.changes().wait_until(forever, () => not Courier.is_done())
}

pub fn give_head_start() {
  _ = Courier.changes().wait_until(head_start, () => Courier.is_done())
}

// Sends as many of the cancellations as there's time for, and then fails if any did.
pub fn make_round(service: Offers, id: Id, repair: Repair) {
  claim before Offers.send(_, sent_id, sent_repair, message) {
    sent_id == id
      and sent_repair == repair
      and message.notice is :canceled
      and any Courier.unconfirmed() returned given { given.has(message.contractor) }
  }

  claim before Courier.confirm(contractor) {
    any Offers.send(_, _, _, sent) returned _ { sent == Message { contractor, notice: :canceled } }
  }

  messages = Courier.unconfirmed().map(contractor => Message { contractor, notice: :canceled })
  deliveries = sending.send_batch(messages, none, (message, _) => {
    if not pace.wait_in(:courier) { return Delivery.postponed }

    delivery = sending.send(service, id, repair, message)
    if delivery is :delivered(_, _) { Courier.confirm(message.contractor) }
    delivery
  })

  if sending.first_failure(deliveries) is some(e) { fail e }
}
