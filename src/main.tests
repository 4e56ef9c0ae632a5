// These tests, and those in scenes/, run the real main against the fake services, on a simulated
// network, disk and clock.
import server/scenarios {
  Peers, becomes_true, checkpoint, peer_address, read_file, run_command, wait, write_file,
}
import ./fake_services { Services }
import ./scenes/helpers { is_told_in, start_worker }

with scenarios, Peers = Services {}

// Runs a scene in which the repair r1 has been approved.
pub fn with_services(scene: fn()) {
  settings: [Str] = [
    "APPROVALS_URL={peer_address("approvals")}",
    "APPROVALS_TOKEN=approvals-token",
    "OFFERS_URL={peer_address("offers")}",
    "OFFERS_TOKEN=offers-token",
  ]
  Peers.approve("r1")
  scenarios.run(main, autostart: false, settings: settings, scene)
}

test "by default it looks every 5 s, a stage lasts 10 minutes and a silence 15" {
  with_services(() => {
    since = checkpoint()
    _ = start_worker()
    wait(58s)
    expect since.outgoing_calls("GET /repairs/r1/approval").size == 12
    wait(9m)
    expect Peers.told("r1") == "ann offered, bo offered"
    expect is_told_in(10s, "ann offered, bo offered, cy offered")

    Peers.accept("r1", "cy")
    Peers.withdraw("r1")
    wait(15m - 2s)
    expect not Peers.is_flagged("r1") and becomes_true(15s, () => Peers.is_flagged("r1"))
  })
}

test "a second worker on the same folder is refused" {
  with_services(() => {
    _ = start_worker("--stage 1m --patience 2m")
    wait(1s)
    second = run_command("--state state")
    expect second.exit_code == 1 and second.stderr.contains("another worker is using")
  })
}

test "a --state that's a plain file is refused, and left as it was" {
  with_services(() => {
    write_file("state", "my notes")
    since = checkpoint()
    refused = run_command("--state state")
    expect refused.exit_code == 1
    expect refused.stderr == "repair-dispatch: \"state/open\": it isn't a folder\n"
    expect since.outgoing_calls("GET").is_empty() and since.outgoing_calls("PUT").is_empty()
    expect read_file("state") == "my notes"
  })
}

test "a missing setting or a bad option exits with 2" {
  scenarios.run(main, autostart: false, () => {
    unset = run_command("--state state")
    expect unset.exit_code == 2 and unset.stderr.contains("APPROVALS_URL")
    too_short = run_command("--state state --stage 0s")
    expect too_short.exit_code == 2 and too_short.stderr.contains("longer than 0s")
  })
}
