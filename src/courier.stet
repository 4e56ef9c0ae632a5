// Holds one repair's cancellations to those who haven't accepted. They go out from a task of their
// own, so that the turns, and anyone who has accepted, needn't wait for them. That's safe because,
// unlike an offer or an award, a cancellation never stops being true.
import tasks
import ./repairs { Id }

// A turn gives new cancellations this long, so that it usually saves their confirmations itself.
const head_start = 250ms

pub shared port Courier = Bag {
  set_unconfirmed,
  unconfirmed,
  is_done,
  confirm,
  take_confirmed,
  changes,
}

pub type Bag { waiting: Set<Id> = Set(), confirmed: Set<Id> = Set(), changed: tasks.Notify }

pub fn Bag.new() -> Bag { Bag { changed: tasks.Notify.new() } }

fn Bag.unconfirmed(self) -> List<Id> { @waiting.keys() }
fn Bag.is_done(self) -> Bool { @waiting.is_empty() }
fn Bag.changes(self) -> tasks.Notify { @changed }

fn Bag.set_unconfirmed(edit self, contractors: [Id]) {
  @waiting = Set.of(contractors).difference(@confirmed)
  @changed.wake_all()
}

fn Bag.confirm(edit self, contractor: Id) {
  @waiting.swap_remove(contractor)
  @confirmed.add(contractor)
  @changed.wake_all()
}

fn Bag.take_confirmed(edit self) -> List<Id> { replace(edit @confirmed, Set()).keys() }

// Waits until there's something to send. Returns false if the task is canceled first.
pub fn wait_for_work() -> Bool {
  Courier.changes().wait_until(forever, () => not Courier.is_done())
}

pub fn give_head_start() {
  _ = Courier.changes().wait_until(head_start, () => Courier.is_done())
}
