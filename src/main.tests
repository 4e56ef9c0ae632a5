// These tests run the real main against the fake services, on a simulated network, disk and clock.
import server/scenarios {
  HostProcess, Peers, becomes_true, checkpoint, consistently, peer_address, read_file, run_command,
  start_command, wait,
}
import ./fake_services { Services }

with scenarios, Peers = Services {}

// Runs a scene in which the repair r1 has been approved.
fn with_services(scene: fn()) {
  settings: [Str] = [
    "APPROVALS_URL={peer_address("approvals")}",
    "APPROVALS_TOKEN=approvals-token",
    "OFFERS_URL={peer_address("offers")}",
    "OFFERS_TOKEN=offers-token",
  ]
  Peers.approve("r1")
  scenarios.run(main, autostart: false, settings: settings, scene)
}

fn start_worker() -> HostProcess { start_command("--state state --stage 1m --patience 2m") }

fn is_soon_told(notices: Str) -> Bool { becomes_true(10s, () => Peers.told("r1") == notices) }
fn is_soon_reported(status: Str) -> Bool { becomes_true(10s, () => Peers.status("r1") == status) }

test "a repair goes through its stages, is assigned and is completed" {
  with_services(() => {
    process = start_worker()
    expect is_soon_told("ann offered, bo offered")
    expect consistently(55s, () => Peers.told("r1") == "ann offered, bo offered")
    expect is_soon_told("ann offered, bo offered, cy offered")

    Peers.accept("r1", "cy")
    expect is_soon_reported("assigned")
    expect consistently(70s, () => Peers.told("r1") == "ann canceled, bo canceled, cy awarded")

    Peers.complete("r1")
    expect is_soon_reported("completed")
    process.signal(:term)
    expect process.wait_for_exit(1s) == 0
    expect process.stderr() == """
      repair r1: offering
      repair r1: assigned, contractor cy, cancellations pending: 2
      repair r1: assigned, contractor cy
      repair r1: completed, contractor cy

      """
  })
}

test "of two who accept together, one gets the job and the other has to acknowledge losing it" {
  with_services(() => {
    _ = start_worker()
    expect is_soon_told("ann offered, bo offered")
    Peers.accept("r1", "bo")
    Peers.accept("r1", "ann")
    expect is_soon_told("ann canceled, bo awarded")
    expect becomes_true(130s, () => Peers.is_flagged("r1"))

    Peers.acknowledge("r1", "ann")
    expect becomes_true(10s, () => not Peers.is_flagged("r1"))
  })
}

test "a withdrawal cancels the offers and ends the stages" {
  with_services(() => {
    _ = start_worker()
    expect is_soon_told("ann offered, bo offered")
    Peers.withdraw("r1")
    expect becomes_true(15s, () => Peers.status("r1") == "canceled")

    since = checkpoint()
    wait(70s)
    expect Peers.told("r1") == "ann canceled, bo canceled"
    expect since.outgoing_calls("GET /repairs/r1").is_empty()
    expect read_file("state/open/r1.json") is none
  })
}

test "a repair that's withdrawn before the worker sees it is canceled with no offers" {
  with_services(() => {
    Peers.withdraw("r1")
    _ = start_worker()
    expect is_soon_reported("canceled") and Peers.told("r1") == ""
  })
}

test "an acceptance that's on its way holds up the cancellation, and silence is flagged" {
  with_services(() => {
    process = start_worker()
    expect is_soon_told("ann offered, bo offered")
    Peers.send_acceptance("r1", "ann")
    Peers.withdraw("r1")
    expect is_soon_reported("canceling")
    wait(30s)
    Peers.receive_acceptance("r1", "ann")

    expect consistently(85s, () => Peers.status("r1") == "canceling" and not Peers.is_flagged("r1"))
    expect becomes_true(15s, () => Peers.is_flagged("r1"))
    expect Peers.repairs["r1"].report.contains(`"overdue":["ann"]`)
    expect process.stderr().contains("no word from ann, NEEDS MANAGER")

    Peers.acknowledge("r1", "ann")
    expect is_soon_reported("canceled") and not Peers.is_flagged("r1")
  })
}

test "a repair that everyone declines is flagged without waiting out the stages" {
  with_services(() => {
    _ = start_worker()
    for contractor in ["ann", "bo", "cy", "di"] {
      expect becomes_true(10s, () => Peers.told("r1").contains("{contractor} offered"))
      Peers.decline("r1", contractor)
    }

    expect is_soon_reported("unfilled") and Peers.is_flagged("r1")
  })
}

test "after a clean stop, a stage carries on with the time that it had left" {
  with_services(() => {
    process = start_worker()
    wait(32s)
    process.signal(each(:term, :int))
    expect process.wait_for_exit(1s) == 0

    since = checkpoint()
    _ = start_worker()
    expect consistently(25s, () => Peers.told("r1") == "ann offered, bo offered")
    expect is_soon_told("ann offered, bo offered, cy offered")
    expect since.outgoing_calls("PUT /repairs/r1/offers").size == 1
  })
}

test "a second worker on the same folder is refused" {
  with_services(() => {
    _ = start_worker()
    wait(1s)
    second = run_command("--state state")
    expect second.exit_code == 1 and second.stderr.contains("another worker is using")
  })
}

test "a missing setting or a bad option exits with 2" {
  scenarios.run(main, autostart: false, () => {
    unset = run_command("--state state")
    expect unset.exit_code == 2 and unset.stderr.contains("APPROVALS_URL")
    too_short = run_command("--state state --stage 0s")
    expect too_short.exit_code == 2 and too_short.stderr.contains("longer than 0s")
  })
}

test "more repairs than there are turns all run at once, each to its own end" {
  with_services(() => {
    for n in 0..40 { Peers.approve("r{n}") }
    _ = start_worker()
    wait(3s)
    for n in 0..40 {
      if n % 2 == 0 { Peers.accept("r{n}", "ann") } else { Peers.withdraw("r{n}") }
    }

    wait(10s)
    for n in 0..40 {
      expect Peers.status("r{n}") == if n % 2 == 0 { "assigned" } else { "canceled" }
    }
  })
}
