// These tests run the real main against the fake services, on a simulated network, disk and clock.
import server/scenarios {
  HostProcess, Peers, becomes_true, consistently, peer_address, start_command,
}
import ./fake_services { Services }

with scenarios, Peers = Services {}

// Runs a scene in which the repair r1 has been approved.
fn with_services(scene: fn()) {
  settings: [Str] = [
    "APPROVALS_URL={peer_address("approvals")}",
    "APPROVALS_TOKEN=approvals-token",
    "OFFERS_URL={peer_address("offers")}",
    "OFFERS_TOKEN=offers-token",
  ]
  Peers.approve("r1")
  scenarios.run(main, autostart: false, settings: settings, scene)
}

fn start_worker() -> HostProcess { start_command("--state state --stage 1m --patience 2m") }

fn is_soon_told(notices: Str) -> Bool { becomes_true(10s, () => Peers.told("r1") == notices) }
fn is_soon_reported(status: Str) -> Bool { becomes_true(10s, () => Peers.status("r1") == status) }

test "a repair goes through its stages, is assigned and is completed" {
  with_services(() => {
    process = start_worker()
    expect is_soon_told("ann offered, bo offered")
    expect consistently(55s, () => Peers.told("r1") == "ann offered, bo offered")
    expect is_soon_told("ann offered, bo offered, cy offered")

    Peers.accept("r1", "cy")
    expect is_soon_reported("assigned")
    expect consistently(70s, () => Peers.told("r1") == "ann canceled, bo canceled, cy awarded")

    Peers.complete("r1")
    expect is_soon_reported("completed")
    process.signal(:term)
    expect process.wait_for_exit(1s) == 0
    expect process.stderr() == """
      repair r1: offering
      repair r1: assigned, contractor cy, cancellations pending: 2
      repair r1: assigned, contractor cy
      repair r1: completed, contractor cy

      """
  })
}
