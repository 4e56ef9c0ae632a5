// What the manager is told when the worker can't keep track of a repair. A report can't say that,
// since it has to be saved before it's sent.

pub type Problem =
  | cannot_read  // The repair's trade, summary and contractors can't be read.
  | cannot_load  // Its saved progress is damaged or unreadable.
  | cannot_save  // Its progress can't be saved.

// A failure that the manager hears of if it lasts.
pub data Trouble { problem: Problem, cause: LogLine }

pub Trouble is Shown {
  fn text(self) -> LogLine { @cause }
}

// A repair's latest tries that have all met a problem, in any mix.
pub type Streak { began_at: MonotonicTime? = none }

pub fn Streak.new() -> Streak {
  claim result.began_at is none

  Streak {}
}

// Takes the problem that a try met, if any, and returns the one to alert the manager to, if any.
pub fn Streak.record(
  edit self,
  problem: Problem?,
  now: MonotonicTime,
  patience: Duration,
) -> Problem? {
  // Any problem carries a streak on, and a try that meets none ends it.
  claim @began_at == if problem is none { none } else { old @began_at else now }

  // The alert names this try's problem, and comes exactly when the streak has lasted the patience.
  claim result == if @began_at is some(at) and now - at >= patience { problem } else { none }

  if problem is none {
    @began_at = none
    return none
  }

  began_at = @began_at else now
  @began_at = began_at
  if now - began_at >= patience { problem } else { none }
}
