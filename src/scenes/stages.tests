// Who is asked when, and who gets the job.
import server/scenarios {
  HostProcess, PeerResponse, Peers, becomes_true, consistently, power_loss, set_disk_fault,
  set_peer, wait,
}
import /src/fake_services { Services }
import /src/main { with_services }
import ./helpers { is_reported_in, is_told_in, set_call, start_worker, stop, work_for }

with scenarios, Peers = Services {}

type Obstacle =
  | stopped
  | power_cut
  | disk_full
  | approvals_down
  | offers_down
  | notices_unavailable
  | notices_throttled

// Keeps the worker's offers from going out for a while, and then lets it work again.
fn obstruct(obstacle: Obstacle, process: HostProcess, time: Duration, options: Str) {
  match obstacle {
    :stopped => process.signal(:term)
    :power_cut => power_loss()
    :disk_full => set_disk_fault(:full)
    :approvals_down => set_peer("approvals", :down)
    :offers_down => set_peer("offers", :status(500))
    :notices_unavailable => set_call(:notices, :status(503))
    :notices_throttled => set_call(:notices, :status(429))
  }

  wait(time)
  set_disk_fault(:ok)
  for service in ["approvals", "offers"] { set_peer(service, :ok, optional: true) }
  set_call(:notices, :ok)
  if obstacle is :stopped | :power_cut { _ = start_worker(options) }
}

test "a repair goes through its stages, is assigned and is completed" {
  with_services(() => {
    process = start_worker("--stage 1m --patience 2m")
    expect is_told_in(10s, "ann offered, bo offered")
    expect consistently(55s, () => Peers.told("r1") == "ann offered, bo offered")
    expect is_told_in(10s, "ann offered, bo offered, cy offered")

    Peers.accept("r1", "cy")
    expect is_reported_in(10s, "assigned")
    expect consistently(70s, () => Peers.told("r1") == "ann canceled, bo canceled, cy awarded")

    Peers.complete("r1")
    expect is_reported_in(10s, "completed")
    stop(process)
    expect process.stderr() == """
      repair r1: offering
      repair r1: assigned, contractor cy, cancellations pending: 2
      repair r1: assigned, contractor cy
      repair r1: completed, contractor cy

      """
  })
}

test "of two who accept together, one gets the job and the other has to acknowledge losing it" {
  with_services(() => {
    _ = start_worker("--stage 1m --patience 2m")
    expect is_told_in(10s, "ann offered, bo offered")
    Peers.accept("r1", "bo")
    Peers.accept("r1", "ann")
    expect is_told_in(10s, "ann canceled, bo awarded")
    expect becomes_true(130s, () => Peers.is_flagged("r1"))

    Peers.acknowledge("r1", "ann")
    expect becomes_true(10s, () => not Peers.is_flagged("r1"))
  })
}

test "whatever fails, one of two who accept together gets the job" {
  options = "--stage 1m --patience 2m"
  with_services(() => {
    work_for(1s, options)
    Peers.accept("r1", "bo")
    Peers.accept("r1", "ann")
    simulate(() => work_for(2s, options))

    work_for(7s, options)
    expect Peers.told("r1") == "ann canceled, bo awarded" and Peers.status("r1") == "assigned"
  })
}

test "a repair that everyone declines is flagged without waiting out the stages" {
  with_services(() => {
    _ = start_worker("--stage 1m --patience 2m")
    for contractor in ["ann", "bo", "cy", "di"] {
      expect becomes_true(10s, () => Peers.told("r1").contains("{contractor} offered"))
      Peers.decline("r1", contractor)
    }

    expect is_reported_in(10s, "unfilled") and Peers.is_flagged("r1")
  })
}

test "more repairs than there are turns all run at once, each to its own end" {
  with_services(() => {
    for n in 0..40 { Peers.approve("r{n}") }
    _ = start_worker("--stage 1m --patience 2m")
    wait(3s)
    for n in 0..40 {
      if n % 2 == 0 { Peers.accept("r{n}", "ann") } else { Peers.withdraw("r{n}") }
    }

    wait(10s)
    for n in 0..40 {
      expect Peers.status("r{n}") == if n % 2 == 0 { "assigned" } else { "canceled" }
    }
  })
}

test "whatever holds up a stage's offers, it has its full time before the next is asked" {
  (opens_at, earlier, with_stage, next) = each(
    (0s, "", "ann offered, bo offered", "cy"),
    (1m, "ann offered, bo offered", "ann offered, bo offered, cy offered", "di"),
  )
  obstacle = each(Obstacle.all)
  options = "--stage 1m --patience 2m"
  with_services(() => {
    process = start_worker(options)
    if opens_at > 0s { wait(opens_at - 2s) }

    // The stage opens, and its first tries fail. A full disk stops it before that.
    if obstacle is not :disk_full {
      set_call(:notices, :status(500))
      wait(10s)
    } else if opens_at == 0s {
      Peers.repairs.clear()
      wait(1s)
      Peers.approve("r1")
    }

    expect Peers.told("r1") == earlier
    obstruct(obstacle, process, each(30s, 4m), options)
    expect becomes_true(35s, () => Peers.told("r1") != earlier)
    wait(1s)
    expect consistently(55s, () => Peers.told("r1") == with_stage)
    expect is_told_in(15s, "{with_stage}, {next} offered")
  })
}

test "a stage whose own offers always fail doesn't keep the repair from the next" {
  with_services(() => {
    response = each(PeerResponse.status(404), :status(422), :status(500), :stall)
    for who in ["ann", "bo"] { set_call(:notices_to(who), response) }

    _ = start_worker("--stage 1m --patience 2m")
    expect consistently(55s, () => Peers.told("r1") == "")
    expect is_told_in(90s, "cy offered")
  })
}

test "a contractor who can't be reached doesn't hold up the stages" {
  with_services(() => {
    set_call(:notices_to("ann"), :status(422))
    _ = start_worker("--stage 1m --patience 2m")
    expect is_told_in(95s, "bo offered, cy offered")
  })
}

test "offers that always hang don't keep the others from going out" {
  with_services(() => {
    Peers.approve_for_crowd("r1", 9)
    for n in 0..8 { set_call(:notices_to("p{n}"), :stall) }

    _ = start_worker("--stage 1m --patience 2m")
    wait(1m)
    expect Peers.told("r1") == "p8 offered"
  })
}
