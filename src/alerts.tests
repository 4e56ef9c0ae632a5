data Try { seconds_after_last: u8, problem: Problem? }

// This looks back over all the tries, where a Streak keeps one time.
test "a try alerts exactly if it and every try for a whole patience met a problem" (
  tries: List<Try>,
  patience_seconds: u8,
) {
  patience = 1s * (Int(patience_seconds) + 1)
  var streak = Streak(), now = Clock.monotonic(), times = List<MonotonicTime>()
  for latest, each in tries {
    now += 1s * each.seconds_after_last
    times.push(now)
    var has_lasted = false
    for first in 0..latest {
      is_unbroken = tries[first..=latest].all(one => one.problem is not none)
      if is_unbroken and now - times[first] >= patience { has_lasted = true }
    }

    expect streak.record(each.problem, now, patience)
      == if has_lasted { each.problem } else { none }
  }
}
