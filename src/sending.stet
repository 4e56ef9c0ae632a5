// Sends a batch of notices, for a turn or for the courier.
import error
import random
import tasks
import ./jobs { Message, Notice }
import ./offers { Offers }
import ./pace
import ./repairs { Id, Repair }

const max_sends_at_once = 8

// A batch starts no send after this long, so a slow service can't delay the next look at the
// approval.
const send_window = 5s

pub type Delivery =
  | delivered(Message, at: Moment)
  | failed(contractor: Id, error.Error)
  | cut_short(Notice)  // The worker is stopping, and the notice may have got through.
  | postponed

// Passes as many of the messages to `send_one` as there's time for, each with the time that's left
// to start it. They go in a random order, apart from any that's to `first`. In a fixed one, the
// same few notices that hang could use up every batch.
pub fn send_batch(
  take messages: List<Message>,
  first: Id?,
  send_one: concurrent fn(Message, Duration) -> Delivery,
) -> List<Delivery> {
  var rng = random.new(Random.below(1 << 32))
  rng.shuffle(edit messages)
  if messages.find_where(each => first == each.contractor) is some(at) { messages.swap(0, at) }

  deadline = Clock.monotonic() + send_window
  tasks.map(messages, max_tasks: max_sends_at_once, message => {
    time_left = deadline - Clock.monotonic()
    if time_left > 0s { send_one(message, time_left) } else { Delivery.postponed }
  })
}

pub fn send(service: Offers, id: Id, repair: Repair, message: Message) -> Delivery {
  pace.heed_limit(() => service.send(id, repair, message)) catch e {
    return if tasks.is_canceled() {
      :cut_short(message.notice)
    } else {
      :failed(message.contractor, e)
    }
  }

  :delivered(message, Clock.now())
}

pub fn first_failure(deliveries: [Delivery]) -> error.Error? {
  for delivery in deliveries {
    if delivery is :failed(_, e) { return e }
  }

  none
}

// Returns when the first of the notices that `is_wanted` picks was confirmed, if any was.
pub fn first_confirmed_at(deliveries: [Delivery], is_wanted: fn(Message) -> Bool) -> Moment? {
  deliveries
    .filter_map(each => if each is :delivered(message, at) and is_wanted(message) {
      at
    } else {
      none
    })
    .min()
}

// Returns the contractors whose notices failed, other than for an outage of the whole service.
pub fn unreachable(deliveries: [Delivery]) -> List<Id> {
  deliveries.filter_map(each => if each is :failed(contractor, e) and not offers.is_outage(e) {
    contractor
  } else {
    none
  })
}
