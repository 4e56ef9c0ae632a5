// Spaces out the calls to the offers service once it has answered 429, and decides whose go first.
// The limit isn't known, so each 429 halves the pace, and each call quickens it a little.
import error
import semaphore { Request, Response, Semaphore }
import tasks
import ./offers

// These are in calls a minute. At the slowest, a read and its notice are over a second apart.
const first_pace = 6000
const slowest_pace = 50
const gain_per_call = 6  // So a pace that's used to the full doubles in 7 s.

// The calls are no longer spaced out this long after the last 429. It outlasts a retry's wait.
const limit_lasts = 1m

// Lines share the calls in proportion to their places, and each is served in order, so nobody waits
// for ever. One that's empty leaves its share to the others.
pub table Line | places: Size {
  sending      | 8  // These are turns that have a notice to send.
  courier      | 4  // These are cancellations to those who haven't accepted.
  seeking      | 4  // These are turns that look for an acceptance.
  watching     | 1
}

pub shared port Pace = Pacer { is_limited, slow_down, time_to_wait, count_call, line, front, next }

type PerMinute = Int where it >= slowest_pace
type Limit { pace: PerMinute, slowed_at: MonotonicTime, called_at: MonotonicTime }

pub type Pacer {
  limit: Limit? = none,
  lines: List<Semaphore>,
  // Only one caller from all the lines competes for the next call at a time. So a notice that skips
  // the lines waits behind one of them, and not behind all who have a place.
  front_of_lines: Semaphore,
  next_call: Semaphore,  // Whoever has this is waiting out the gap after the last call.
}

pub fn Pacer.new() -> Pacer {
  Pacer {
    lines: Line.all.map(line => Semaphore.new(line.places)),
    front_of_lines: Semaphore.new(1),
    next_call: Semaphore.new(1),
  }
}

fn Pacer.line(edit self, line: Line, request: Request) -> Response {
  edit places = @lines.get(Int(line)) else panic("each line has its places")
  places.handle(request)
}

fn Pacer.front(edit self, request: Request) -> Response { @front_of_lines.handle(request) }
fn Pacer.next(edit self, request: Request) -> Response { @next_call.handle(request) }

fn Pacer.is_limited(self, now: MonotonicTime) -> Bool {
  @limit is some(limit) and now - limit.slowed_at < limit_lasts
}

// Takes a 429 for a call that was made at `asked_at`.
fn Pacer.slow_down(edit self, asked_at: MonotonicTime, now: MonotonicTime) {
  var pace = first_pace
  if @limit is some(limit) and @is_limited(now) {
    // A call that was made at an earlier pace says nothing of this one.
    if asked_at <= limit.slowed_at { return }
    pace = max(limit.pace / 2, slowest_pace)
  }

  @limit = Limit { pace, slowed_at: now, called_at: now }
}

fn Pacer.time_to_wait(self, now: MonotonicTime) -> Duration {
  limit = @limit else return 0s
  limit.called_at + 1m / limit.pace - now
}

fn Pacer.count_call(edit self, now: MonotonicTime) {
  edit limit = @limit else return
  limit.pace = limit.pace.checked_add(gain_per_call) else panic("no run makes that many calls")
  limit.called_at = now
}

// Makes a call to the offers service, and slows the pace if the answer is a 429.
pub fn heed_limit<T>(call: fn() -> T fails error.Error) -> T {
  asked_at = Clock.monotonic()
  call() catch e {
    if offers.is_rate_limit(e) { Pace.slow_down(asked_at, Clock.monotonic()) }
    fail e
  }
}

// Waits for a call's time, by way of this line. Returns false if the task is canceled first.
pub fn wait_in(line: Line) -> Bool {
  semaphore.with_permit_from(
    request => Pace.line(line, request),
    () => {
      semaphore.with_permit_from(request => Pace.front(request), wait_for_next_call)
    },
  ) catch tasks.CancelReason(_) {
    false
  }
}

// Does the same without joining a line, as the notices of a turn that has been through one do.
pub fn wait_for_next_call() -> Bool {
  if not Pace.is_limited(Clock.monotonic()) { return true }

  semaphore.with_permit_from(
    request => Pace.next(request),
    () => {
      // A 429 may come during the sleep, and put the time off.
      while Pace.time_to_wait(Clock.monotonic()) > 0s {
        if tasks.sleep(Pace.time_to_wait(Clock.monotonic())) is not :woke { return false }
      }

      Pace.count_call(Clock.monotonic())
      true
    },
  ) catch tasks.CancelReason(_) {
    false
  }
}
