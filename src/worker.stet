// Finds repairs, and gives each one a task that takes turns until its job is finished.
import backoff
import queue
import semaphore
import tasks
import ./alerts { Problem, Streak, Trouble }
import ./clearing
import ./courier { Courier }
import ./dispatch { Active, Dispatcher }
import ./jobs { Job }
import ./pace { Line, Pace }
import ./repairs { Id, Repair }

// These bound the connections and files that are open, and not the number of repairs.
const max_turns_at_once = 32
const max_retries_at_once = 32
const max_rounds_at_once = 32
const max_alerts_at_once = 32

const first_retry_delay = 1s
const max_retry_delay = 30s

// Under a rate limit, a withdrawal or a completion waits in line for this long at most.
const max_ending_wait = 30s

// Clearing out starts without a listing if none has come by then.
const first_listing_wait = 2s
const listing_read = tasks.Notify.new()

// Each of these is a pool of permits, for work that may be under way at once.
shared port Turns = semaphore.Semaphore
shared port TurnRetries = semaphore.Semaphore
shared port Rounds = semaphore.Semaphore
shared port RoundRetries = semaphore.Semaphore
shared port Alerts = semaphore.Semaphore

shared port Followed = FollowedRepairs { add, remove, set_listed, has_listing, is_open }

// The repairs that have a task. None ever has two, so a job needs no lock.
type FollowedRepairs {
  ids: Set<Id> = Set(),
  listed: Set<Id>? = none,  // This is the latest listing, whose repairs may yet be given one.
}

fn FollowedRepairs.add(edit self, id: Id) -> Bool { @ids.add(id) }
fn FollowedRepairs.remove(edit self, id: Id) { @ids.swap_remove(id) }
fn FollowedRepairs.set_listed(edit self, listed: [Id]) { @listed = Set.of(listed) }
fn FollowedRepairs.has_listing(self) -> Bool { @listed is not none }

// Says whether the repair has a task or may be given one, or none if it's too soon to know.
fn FollowedRepairs.is_open(self, id: Id) -> Bool? {
  if @ids.has(id) { true } else { @listed?.has(id) }
}

// Frees a repair however its task ends, so one that panicked is picked up at the next listing.
unique type Following { id: Id } cleanup Followed.remove(id)

// Runs until it's canceled. `keep` is how long a finished job's file is kept, if not for ever.
pub fn run(dispatcher: Dispatcher, keep: Duration?) {
  unfinished = dispatcher.store.unfinished()
  with Turns = semaphore.Semaphore.new(max_turns_at_once),
      TurnRetries = semaphore.Semaphore.new(max_retries_at_once),
      Rounds = semaphore.Semaphore.new(max_rounds_at_once),
      RoundRetries = semaphore.Semaphore.new(max_retries_at_once),
      Alerts = semaphore.Semaphore.new(max_alerts_at_once),
      Pace = pace.Pacer(),
      Followed = FollowedRepairs {} {
    _ = tasks.all(
      () => follow_all(dispatcher, unfinished),
      () => if keep is some(time) { clear_old_files(dispatcher, time) },
    )
  }
}

fn clear_old_files(dispatcher: Dispatcher, keep: Duration) {
  _ = listing_read.wait_until(first_listing_wait, () => Followed.has_listing())
  clearing.run(dispatcher.store, keep, id => Followed.is_open(id))
}

fn follow_all(dispatcher: Dispatcher, unfinished: [Id]) {
  queue.Queue<Id>.new(max_turns_at_once).feed_workers(
    max_tasks: tasks.unlimited,
    start => find_repairs(dispatcher, unfinished, id => if Followed.add(id) { _ = start(id) }),
    id => follow(dispatcher, id),
  ) catch queue.Unfinished(_) {}  // The next run resumes those.
}

fn find_repairs(dispatcher: Dispatcher, unfinished: [Id], found: fn(Id)) {
  for id in unfinished { found(id) }

  while with_retries("all repairs", _ => dispatcher.approvals.open_repairs()) is some(listed) {
    Followed.set_listed(listed)
    listing_read.wake_all()
    for id in listed { found(id) }

    if tasks.sleep(dispatcher.timing.poll) is not :woke { return }
  }
}

fn follow(dispatcher: Dispatcher, id: Id) {
  _following = Following { id }
  var streak = Streak()

  // Alerts go out from a task of their own, so that no turn ever waits for one. `due` holds the
  // latest try's alert until there's a permit for it.
  queue.Queue<Problem>.new(1).with_handle(due => {
    tasks.cancel_when(
      () => work_on(dispatcher, id, problem => {
        _ = queue.drain(due)
        alert = streak.record(problem, Clock.monotonic(), dispatcher.timing.patience)
        if alert is some(latest) { _ = queue.put(due, latest) }
      }),
      () => send_alerts(dispatcher, id, due),
    )
  })
}

// Runs until it's canceled.
fn send_alerts(
  dispatcher: Dispatcher,
  id: Id,
  due: fn(take queue.Request<Problem>) -> queue.Response<Problem>,
) {
  while queue.wait_for_item(due) {
    semaphore.with_permit(Alerts, () => {
      if queue.try_pop(due) is :ok(problem) { dispatcher.alert(id, problem) }
    }) catch tasks.CancelReason(_) {
      return
    }
  }
}

// Takes turns until the job is finished, and tells `after_try` what problem each try met, if any.
fn work_on(dispatcher: Dispatcher, id: Id, after_try: fn(Problem?)) {
  // Picking a job up doesn't end a streak, since the try goes on to the job's first save.
  picked_up = with_retries("repair {id}", is_retry => when_free(:turn, is_retry, () => {
    dispatcher.pick_up(id) catch e {
      after_try(e.problem)
      fail e
    }
  })) else return

  var active = picked_up else return
  repair = active.progress.job.repair
  with Courier = courier.Bag() {
    tasks.cancel_when(
      () => take_turns(dispatcher, id, edit active, after_try),
      () => make_rounds(dispatcher, id, repair),
    )
    dispatcher.put_down(edit active) catch e { Log.line("repair {id}: not saved at the stop: {e}") }
  }
}

// Runs until it's canceled.
fn make_rounds(dispatcher: Dispatcher, id: Id, repair: Repair) {
  while courier.wait_for_work() {
    with_retries("repair {id}", is_retry => when_free(:round, is_retry, () => {
      courier.make_round(dispatcher.offers, id, repair)
    })) else return
  }
}

// Runs until the job is finished or the worker is stopping.
fn take_turns(dispatcher: Dispatcher, id: Id, edit active: Active, after_try: fn(Problem?)) {
  var problem: Problem? = none
  loop {
    is_finished = with_retries("repair {id}", is_retry => {
      // Alerts follow tries, so a repair that has a problem doesn't wait.
      if problem is none { keep_pace(dispatcher, id, edit active) }

      when_free(:turn, is_retry, () => dispatcher.take_turn(edit active) catch e {
        problem = if e is Trouble(trouble) { trouble.problem } else { none }
        after_try(problem)
        fail e
      })
    }) else return

    problem = none
    after_try(problem)
    if is_finished or tasks.sleep(dispatcher.timing.poll) is not :woke { return }
  }
}

// Under a rate limit, waits until the offers service has room for the job's next turn. A flag that
// comes due ends the wait, and a withdrawal or a completion moves it to the quickest line.
fn keep_pace(dispatcher: Dispatcher, id: Id, edit active: Active) {
  if not Pace.is_limited(Clock.monotonic()) { return }

  // The job's events can't be read while it's in line.
  now = Clock.now()
  active.begin_waiting(now)
  line = line_for(active.progress.job, now)
  (has_room, has_ended, _) = tasks.race(
    () => pace.wait_in(line),
    () => wait_for_ending(dispatcher, id, active),
    () => wait_for_flag(dispatcher, active),
  )
  if has_ended and not has_room {
    _ = tasks.limit_waits(max_ending_wait, () => pace.wait_in(:sending))
  }
}

fn line_for(job: Job, now: Moment) -> Line {
  if job.outbox(:approved).any(message => not courier.carries(job, message)) { return :sending }
  if job.award is not none or job.called_off_at() is not none { return :watching }
  if not job.is_stage_over(now) { return :seeking }
  if job.waiting().is_empty() { :watching } else { :sending }
}

// Returns false if the task is canceled first.
fn wait_for_ending(dispatcher: Dispatcher, id: Id, active: Active) -> Bool {
  while tasks.sleep(dispatcher.timing.poll) is :woke {
    has_ended = with_retries("repair {id}", is_retry => when_free(:turn, is_retry, () => {
      dispatcher.has_just_ended(active)
    }))

    if has_ended == true { return true }
  }

  false
}

fn wait_for_flag(dispatcher: Dispatcher, active: Active) {
  while not dispatcher.is_flag_due(active) {
    if tasks.sleep(dispatcher.timing.poll) is not :woke { return }
  }
}

type Work = turn | round

// The courier's rounds have their own pools, so that they take no turn's permit. So do retries, so
// that repairs whose calls hang can't crowd out the others.
fn when_free<T, E>(kind: Work, is_retry: Bool, work: fn() -> T fails E) -> T {
  match (kind, is_retry) {
    (:turn, false) => semaphore.with_permit(Turns, work)
    (:turn, true) => semaphore.with_permit(TurnRetries, work)
    (:round, false) => semaphore.with_permit(Rounds, work)
    (:round, true) => semaphore.with_permit(RoundRetries, work)
  }
}

// Repeats the attempt until it succeeds, and tells it whether it's a retry. Returns none only if
// the worker is stopping.
fn with_retries<T, E: Shown>(subject: LogLine, attempt: fn(Bool) -> T fails E) -> T? {
  var delays = backoff.Backoff.new(first_delay: first_retry_delay, max_delay: max_retry_delay)
  var is_retry = false
  loop {
    return some(attempt(is_retry) catch e {
      if tasks.is_canceled() { return none }
      Log.line("{subject}: will retry: {e}")
      if tasks.sleep(delays.next_delay()) is not :woke { return none }
      is_retry = true
      continue
    })
  }
}
