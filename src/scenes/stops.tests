// Stopping, being killed, losing power, and resuming.
import server/scenarios {
  Peers, becomes_true, checkpoint, consistently, power_loss, set_disk_fault, wait,
}
import /src/fake_services { Services }
import /src/main { with_services }
import ./helpers {
  Tenths, is_due, is_reported_in, is_told_in, set_call, set_clock, start_worker, stop, work_for,
}

with scenarios, Peers = Services {}

// What keeps the worker from saving a confirmation straight away.
type Lag = other_is_slow | other_hangs | other_fails | disk_is_full

// Lets the award reach ann, and kills the worker before the reply.
fn kill_during_award(options: Str) {
  process = start_worker(options)
  expect is_reported_in(10s, "offering")
  set_call(:notices_to("ann"), :slow(3s))
  Peers.accept("r1", "ann")
  wait(2s)
  process.signal(:kill)
  expect is_told_in(10s, "ann awarded, bo canceled") and Peers.status("r1") == "offering"
  set_call(:notices_to("ann"), :ok)
}

// ## Clean stops

test "after a clean stop, a stage carries on with the time that it had left" {
  options = "--stage 1m --patience 2m"
  with_services(() => {
    process = start_worker(options)
    wait(32s)
    process.signal(each(:term, :int, :hup))
    expect process.wait_for_exit(1s) == 0

    since = checkpoint()
    _ = start_worker(options)
    expect consistently(25s, () => Peers.told("r1") == "ann offered, bo offered")
    expect is_told_in(10s, "ann offered, bo offered, cy offered")
    expect since.outgoing_calls("PUT /repairs/r1/offers").size == 1
  })
}

test "a stage that ends far in the future can be resumed" {
  with_services(() => {
    process = start_worker("--stage {each("100000000h", "300000000h")}")
    expect is_reported_in(10s, "offering")
    stop(process)

    Peers.accept("r1", "ann")
    _ = start_worker("--stage 1m --patience 2m")
    expect is_reported_in(10s, "assigned")
  })
}

test "a stop doesn't wait for a call that hangs, and the next run sends it again" {
  options = "--stage 1m --patience 2m"
  with_services(() => {
    set_call(:notices, :stall)
    process = start_worker(options)
    wait(2s)
    stop(process)

    set_call(:notices, :ok)
    _ = start_worker(options)
    expect is_told_in(10s, "ann offered, bo offered")
  })
}

test "preferred contractors still come first if the worker stopped before their offers went out" {
  options = "--stage 1m --patience 2m"
  with_services(() => {
    set_call(:notices, :status(503))
    work_for(1s, options)
    set_call(:notices, :ok)
    wait(5m)

    _ = start_worker(options)
    wait(3s)
    expect Peers.told("r1") == "ann offered, bo offered"
  })
}

test "an overdue offer that a stop cuts short doesn't count as one that failed" {
  options = "--stage 1m --patience 2m"
  with_services(() => {
    set_call(:notices, :stall)
    work_for(1s, options)
    wait(5m)
    work_for(1s, options)

    set_call(:notices, :ok)
    work_for(7s, options)
    expect Peers.told("r1") == "ann offered, bo offered"
  })
}

test "an award that was confirmed just before a clean stop stands, and times the winner" {
  is_completed = each(true, false)
  options = "--stage 1m --patience 2m"
  with_services(() => {
    work_for(1s, options)
    set_call(:notices_to("bo"), :slow(3s))
    Peers.accept("r1", "ann")
    set_clock("12:00:00")
    work_for(2s, options)

    if is_completed { Peers.complete("r1") }
    wait(30m)
    _ = start_worker(options)
    wait(15s)
    expect Peers.told("r1") == "ann awarded, bo canceled" and Peers.repairs["r1"].chosen == "ann"
    expect if is_completed {
      Peers.status("r1") == "completed"
    } else {
      is_due("assigned", "14:00:00")
    }
  })
}

test "a stage whose first offer was confirmed just before a clean stop doesn't begin again" {
  options = "--stage 2m"
  with_services(() => {
    set_call(:notices_to("bo"), :slow(3s))
    process = start_worker(options)
    wait(2s)
    stop(process)
    wait(150s)
    _ = start_worker(options)
    expect is_told_in(10s, "ann offered, bo offered, cy offered")
  })
}

test "cancellations that were confirmed between two turns are saved by a clean stop" {
  with_services(() => {
    process = start_worker()
    wait(1s)
    expect Peers.told("r1") == "ann offered, bo offered"
    set_call(:notices, :slow(1s))
    Peers.withdraw("r1")

    // The turn at 5 s hands them to the courier, they're confirmed at 6 s, and the next is at 10 s.
    wait(6s)
    expect Peers.told("r1") == "ann canceled, bo canceled" and Peers.status("r1") == "canceling"
    stop(process)

    since = checkpoint()
    _ = start_worker()
    expect is_reported_in(2s, "canceled")
    expect since.outgoing_calls("PUT /repairs/r1/offers").is_empty()
  })
}

test "a clean stop that can't save logs that, and the next run sends the offers again" {
  with_services(() => {
    set_call(:notices_to("bo"), :slow(3s))
    process = start_worker()
    wait(100ms)
    expect Peers.told("r1") == "ann offered"
    set_disk_fault(:full)
    wait(1s)
    stop(process)
    expect process.stderr()
      .lines()
      .any(line => line.starts_with("repair r1: not saved at the stop: "))

    set_disk_fault(:ok)
    since = checkpoint()
    _ = start_worker()
    wait(5s)
    for (who, count) in [("ann", 1), ("bo", 1), ("cy", 0)] {
      sent = since.outgoing_calls("PUT /repairs/r1/offers/{who}")
      expect sent.size == count and sent.all(call => call.contains(`"notice":"offered"`))
    }
  })
}

test "a repair is resumed with the contractors that it began with" {
  options = "--stage 5s --poll 100ms"
  with_services(() => {
    Peers.list_plumbers("r1", [("ann", 1), ("bo", 1), ("cy", 2)])
    process = start_worker(options)
    expect is_told_in(1s, "ann offered, bo offered")
    Peers.list_plumbers("r1", [("ann", 1), ("bo", 1), ("di", 2)])
    stop(process)

    _ = start_worker(options)
    expect is_reported_in(15s, "unfilled")
    expect consistently(15s, () => Peers.told("r1") == "ann offered, bo offered, cy offered")
  })
}

test "whenever a clean stop comes, and whatever is under way, a confirmation is kept" (
  tenths: Tenths,
) {
  set_time_limit(120s)
  (notice, has_accepted) =
    each(("offered", false), ("awarded", true), ("canceled", true), ("canceled", false))
  lag = each(Lag.all)
  options = "--stage 1m --patience 2m --poll 1s --arrival 30m"
  with_services(() => {
    if notice != "offered" { work_for(1s, "--stage 1m --patience 2m") }
    if has_accepted {
      for who in ["ann", "bo"] { Peers.accept("r1", who) }
    }

    if notice == "canceled" { Peers.withdraw("r1") }

    // Ann's notice is confirmed at noon.
    set_call(:notices_to("ann"), :slow(1s))
    set_call(:notices_to("bo"), match lag {
      :other_is_slow => :slow(3s)
      :other_hangs => :stall
      :other_fails => :status(500)
      :disk_is_full => :ok
    })

    set_clock("11:59:59")
    process = start_worker(options)
    wait(800ms)
    if lag is :disk_is_full { set_disk_fault(:full) }
    wait(500ms + 100ms * tenths)
    set_disk_fault(:ok)
    stop(process)

    // It restarts 57 s after the first confirmation, which is bo's if only the disk lags.
    since = checkpoint()
    set_call(:notices_to("bo"), :ok)
    set_clock(if lag is :disk_is_full { "12:00:56" } else { "12:00:57" })
    _ = start_worker(options)
    wait(2500ms)
    if notice == "awarded" { expect is_due("assigned", "12:30:00") }
    expect not Peers.told("r1").contains("cy")
    wait(2s)
    expect Peers.told("r1").contains("cy") == (notice == "offered")
    expect since.outgoing_calls("PUT /repairs/r1/offers/ann").is_empty()
  })
}

// ## Kills and power cuts

test "a restart doesn't begin a silence again, or let a late acceptance take the job" {
  options = "--stage 1m --patience 2m"
  with_services(() => {
    process = start_worker(options)
    expect is_reported_in(10s, "offering")
    Peers.send_acceptance("r1", "ann")
    Peers.accept("r1", "bo")
    expect is_reported_in(10s, "assigned")
    process.signal(each(:term, :kill))
    Peers.receive_acceptance("r1", "ann")
    wait(2m)

    _ = start_worker(options)
    expect becomes_true(1s, () => Peers.is_flagged("r1"))
    expect Peers.told("r1") == "ann canceled, bo awarded"
  })
}

test "an award whose replies are lost goes to nobody else, even after a power cut" {
  options = "--stage 1m --patience 2m"
  with_services(() => {
    _ = start_worker(options)
    expect is_reported_in(10s, "offering")
    set_call(:notices, :late(3s))
    Peers.send_acceptance("r1", "ann")
    Peers.accept("r1", "bo")
    expect is_told_in(10s, "ann canceled, bo awarded")

    power_loss()
    Peers.receive_acceptance("r1", "ann")
    set_call(:notices, :ok)
    _ = start_worker(options)
    expect is_reported_in(10s, "assigned") and Peers.told("r1") == "ann canceled, bo awarded"
  })
}

test "a winner who did the work isn't sent a cancellation because the award's reply was lost" {
  options = "--stage 1m --patience 2m --poll 1s"
  with_services(() => {
    kill_during_award(options)
    Peers.arrive("r1", "ann")
    Peers.complete("r1")
    set_call(:events, :status(503))
    _ = start_worker(options)
    wait(1m)
    set_call(:events, :ok)
    expect is_reported_in(35s, "completed") and Peers.told("r1") == "ann awarded, bo canceled"
    expect Peers.report_has("r1", `"contractor":"ann"`) and Peers.report_has("r1", `"arrived":true`)
  })
}

test "an arrival confirms the award even if it and the completion come between a turn's two reads" {
  options = "--stage 1m --patience 2m --poll 1s"
  with_services(() => {
    kill_during_award(options)
    set_call(:approval, :slow(2s))
    _ = start_worker(options)
    wait(1s)
    Peers.arrive("r1", "ann")
    Peers.complete("r1")
    expect is_reported_in(10s, "completed") and Peers.told("r1") == "ann awarded, bo canceled"
  })
}

test "a confirmation that's lost before it's saved puts off the due time by one allowance at most" {
  (restart_at, status, due) =
    each(("12:10:00", "assigned", "12:40:00"), ("15:00:00", "late", "13:00:00"))

  // A kill loses a reply while the turn waits for another. A clean stop only loses one that's to
  // come.
  (slow, is_killed) = each(("bo", true), ("ann", true), ("ann", false))
  options = "--stage 1m --patience 2m --poll 1s --arrival 30m"
  with_services(() => {
    work_for(1s, "--stage 1m --patience 2m")
    for who in ["ann", "bo"] { Peers.accept("r1", who) }
    set_call(:notices_to(slow), :slow(3s))
    set_clock("12:00:00")
    process = start_worker(options)
    wait(1s)
    process.signal(if is_killed { :kill } else { :term })
    expect process.wait_for_exit(1s) is not none and is_told_in(10s, "ann awarded, bo canceled")

    Peers.acknowledge("r1", "bo")
    set_call(:notices_to(slow), :ok)
    set_clock(restart_at)
    _ = start_worker(options)
    expect becomes_true(2s, () => is_due(status, due))
    Peers.delay("r1", "ann", 30)
    expect becomes_true(2s, () => is_due(status, "13:00:00"))
  })
}
