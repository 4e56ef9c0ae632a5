// Sharing the calls once the offers service answers 429.
import server/scenarios { Peers, becomes_true, checkpoint, set_disk_fault, wait }
import /src/fake_services { RateLimit, Services }
import /src/main { with_services }
import ./helpers { is_reported_in, start_worker }

with scenarios, Peers = Services {}

type Backlog = offering | unfilled | assigned | canceling

type CallsPerSecond = Int where 1 <= it <= 2

type Bucket = Int where 1 <= it <= 10

// Approves a repair whose one contractor accepts at once.
fn approve_for_eager(id: Str) {
  Peers.approve_for_crowd(id, 1)
  Peers.repairs[id].is_accepted_at_once = true
}

// Starts the worker, and waits until this many repairs, named old0 and up, are assigned.
fn start_with_assigned(count: Size, options: Str = "") {
  Peers.repairs.clear()
  for n in 0..count { approve_for_eager("old{n}") }
  _ = start_worker(options)
  wait(7s)
}

test "under a rate limit, new repairs and cancellations come first, and old ones are still read" {
  set_time_limit(120s)
  with_services(() => {
    start_with_assigned(200)
    for n in 0..200 { Peers.arrive("old{n}", "p0") }
    wait(6s)
    Peers.offers_limit = RateLimit { per_second: 10, bucket: 10 }
    wait(30s)

    // Each step takes 5 s, so twelve are a minute.
    for step in 0..45 {
      if step < 20 { approve_for_eager("new{step}") }
      if step == 9 {
        Peers.withdraw("old0")
        Peers.back_out("old1", "p0")
      }

      if 12 <= step < 32 { expect Peers.status("new{step - 12}") == "assigned" }
      if step == 21 { expect Peers.told("old0") == "p0 canceled" }
      wait(5s)
    }

    expect Peers.status("old1") == "abandoned"
    Peers.offers_limit = none
    wait(1m)
    since = checkpoint()
    Peers.back_out("old2", "p0")
    wait(6s)
    expect Peers.status("old2") == "abandoned"
    for n in 2..200 by 20 {
      expect not since.outgoing_calls("GET /repairs/old{n}/events").is_empty()
    }
  })
}

test "whatever the limit and the old repairs, a new one gets its contractor, and all are read" (
  per_second: CallsPerSecond,
  bucket: Bucket,
  backlog: Backlog,
) {
  set_time_limit(120s)
  old_ids = List.filled_by(20 * per_second, n => "old{n}")
  with_services(() => {
    Peers.repairs.clear()
    for id in old_ids {
      Peers.approve_for_crowd(id, if backlog is :unfilled { 0 } else { 1 })
      Peers.repairs[id].is_accepted_at_once = backlog is :assigned | :canceling
    }

    _ = start_worker()
    wait(7s)
    if backlog is :canceling {
      for id in old_ids { Peers.withdraw(id) }
    }

    wait(5s)
    expect old_ids.all(id => Peers.status(id) == backlog.name)
    Peers.offers_limit = RateLimit { per_second, bucket }
    wait(10s)

    for id in old_ids { Peers.repairs[id].was_read = false }
    Peers.approve("r1")
    Peers.repairs["r1"].is_accepted_at_once = true

    // Those that are still looking for a contractor have as good a claim as the new one.
    expect is_reported_in(if backlog is :offering { 3m } else { 1m }, "assigned")
    expect becomes_true(3m, () => {
      Peers.told("r1").contains("canceled") and old_ids.all(id => Peers.repairs[id].was_read)
    })
  })
}

test "a withdrawal doesn't wait for its repair's place among those that are watched" {
  with_services(() => {
    start_with_assigned(100)
    Peers.offers_limit = RateLimit { per_second: 1, bucket: 3 }
    wait(20s)
    for id in ["old0", "old50", "old99"] {
      Peers.withdraw(id)
      expect becomes_true(20s, () => Peers.told(id) == "p0 canceled")
    }
  })
}

test "old repairs are still read while new ones could use every call" {
  with_services(() => {
    start_with_assigned(2)
    Peers.offers_limit = RateLimit { per_second: 2, bucket: 2 }
    for n in 0..80 { Peers.approve("new{n}") }
    wait(15s)
    Peers.back_out("old1", "p0")
    expect becomes_true(90s, () => Peers.status("old1") == "abandoned")
    expect Peers.repairs.any((_, repair) => repair.notices.is_empty())
  })
}

test "no flag waits in line, even if the offers service refuses every call" {
  with_services(() => {
    start_with_assigned(50, "--arrival 30s --patience 30s")
    for n in 0..50 { Peers.approve_for_crowd("new{n}", 1) }
    wait(5s)
    Peers.offers_limit = RateLimit { per_second: 1, bucket: 0 }
    wait(45s)
    for n in 0..50 {
      expect Peers.status("old{n}") == "late" and Peers.status("new{n}") == "stalled"
    }
  })
}

test "no alert waits in line" {
  with_services(() => {
    start_with_assigned(100, "--patience 1s")
    set_disk_fault(:full)
    Peers.arrive("old0", "p0")
    expect becomes_true(15s, () => Peers.alert_count("old0") > 0)
    Peers.offers_limit = RateLimit { per_second: 1, bucket: 1 }
    wait(15s)
    count = Peers.alert_count("old0")
    expect becomes_true(30s, () => Peers.alert_count("old0") > count)
  })
}
