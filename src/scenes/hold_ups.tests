// Flagging a repair that failures keep from a contractor.
import server/scenarios {
  PeerResponse, Peers, becomes_true, consistently, remove_file, set_disk_fault, set_peer, wait,
  write_file,
}
import /src/fake_services { Services }
import /src/main { with_services }
import ./helpers {
  Call, has_no_alert_for, is_reported_in, is_told_in, next_alert, set_call, start_worker, stop,
}

with scenarios, Peers = Services {}

// The manager hears of each by an alert, or if it has none, by a stalled report.
table Blocker  | alert: Str? {
  unreadable   | "cannot_read"
  disk_full    | "cannot_save"
  disk_failing | "cannot_save"
  damaged_file | "cannot_load"
  no_approval  | none
  offers_down  | none
}

fn set_blocker(blocker: Blocker, is_on: Bool) {
  match blocker {
    :unreadable => Peers.repairs["r1"].is_readable = not is_on
    :disk_full => set_disk_fault(if is_on { :full } else { :ok })
    :disk_failing => set_disk_fault(if is_on { :error } else { :ok })
    :damaged_file => if is_on {
      write_file("state/open/r1.json", "\{")
    } else {
      remove_file("state/open/r1.json")
    }
    :no_approval => set_call(:approval, if is_on { :status(500) } else { :ok })
    :offers_down => set_peer("offers", if is_on { :down } else { :ok })
  }
}

// A repair can't get a contractor without these.
table Need | call: Call {
  events   | :events
  approval | :approval
  notices  | :notices
}

table Failure | response: PeerResponse {
  broken      | :status(500)
  unavailable | :status(503)
  limited     | :status(429)
  hanging     | :stall
}

type Spells = List<(Need, Failure)> where it.size == 4

test "the manager is told of a stage that an outage keeps from going out" {
  with_services(() => {
    set_call(:notices, :status(503))
    _ = start_worker("--stage 1m --patience 2m")
    expect becomes_true(215s, () => Peers.status("r1") == "stalled" and Peers.is_flagged("r1"))
  })
}

test "a stage with no confirmed offer is stalled after --patience, until it has one" {
  response = PeerResponse.status(each(503, 429, 500))
  with_services(() => {
    set_call(:notices, response)
    _ = start_worker("--stage 2m --patience 5s --poll 100ms")
    wait(5s)
    expect not Peers.is_flagged("r1")
    wait(35s)
    expect consistently(20s, () => Peers.status("r1") == "stalled" and Peers.is_flagged("r1"))

    set_call(:notices, :ok)
    wait(35s)
    expect Peers.told("r1") == "ann offered, bo offered"
    expect Peers.status("r1") == "offering" and not Peers.is_flagged("r1")
  })
}

test "a stage with one confirmed offer isn't held up" {
  with_services(() => {
    set_call(:notices_to("bo"), :status(503))
    _ = start_worker("--stage 2m --patience 5s --poll 100ms")
    wait(95s)
    expect Peers.status("r1") == "offering" and Peers.repairs["r1"].revision == 1
  })
}

test "an acceptance that waits for an unreadable approval is stalled, unless that's brief" {
  is_brief = each(false, true)
  with_services(() => {
    process = start_worker("--stage 2m --patience 5s --poll 100ms")
    expect is_reported_in(10s, "offering")
    set_call(:approval, :status(500))
    Peers.accept("r1", "ann")
    wait(if is_brief { 2s } else { 5s })
    expect Peers.status("r1") == "offering"
    if not is_brief {
      wait(35s)
      expect consistently(20s, () => Peers.status("r1") == "stalled")
      expect Peers.told("r1") == "ann offered, bo offered"
    }

    set_call(:approval, :ok)
    expect is_reported_in(35s, "assigned") and not Peers.is_flagged("r1")
    expect process.stderr().contains("stalled") == not is_brief
  })
}

test "a last stage that has reached nobody is stalled and not unfilled, and then gets its time" {
  response = PeerResponse.status(each(503, 500))
  with_services(() => {
    Peers.approve_for_crowd("r1", 2)
    set_call(:notices, response)
    process = start_worker("--stage 5s --patience 10m --poll 100ms")
    wait(40s)
    expect consistently(20s, () => Peers.status("r1") == "stalled")
    expect not process.stderr().contains("unfilled")

    set_call(:notices, :ok)
    expect is_reported_in(35s, "offering")
    expect consistently(4s, () => Peers.status("r1") == "offering")
    expect is_reported_in(2s, "unfilled")
  })
}

test "an outage of the offers service is reported as stalled, and raises no alert" {
  with_services(() => {
    set_peer("offers", :status(503))
    _ = start_worker("--stage 1m --patience 2m --poll 1s")
    expect is_reported_in(155s, "stalled")
    wait(8m)
    expect Peers.status("r1") == "stalled" and Peers.alert_count("r1") == 0
  })
}

test "a loser's cancellation that's overdue stays flagged when the award's hold-up ends" {
  with_services(() => {
    _ = start_worker("--stage 1m --patience 2m --poll 1s")
    expect is_reported_in(10s, "offering")
    for who in ["ann", "bo"] { set_call(:notices_to(who), :stall) }
    Peers.accept("r1", "ann")
    expect is_reported_in(3m, "stalled")

    set_call(:notices_to("ann"), :ok)
    expect is_reported_in(45s, "assigned") and Peers.is_flagged("r1")
    expect Peers.report_has("r1", `"overdue":["bo"]`)

    set_call(:notices_to("bo"), :ok)
    expect becomes_true(45s, () => not Peers.is_flagged("r1"))
  })
}

test "a hold-up is timed from the start of a read that hangs" {
  with_services(() => {
    _ = start_worker("--patience 8s --poll 100ms")
    expect is_told_in(1s, "ann offered, bo offered")
    set_call(:events, :stall)
    expect is_reported_in(12s, "stalled") and Peers.is_flagged("r1")
  })
}

test "a restart begins a hold-up's count again, which clears the flag meanwhile" {
  options = "--patience 20s --poll 100ms"
  with_services(() => {
    process = start_worker(options)
    expect is_told_in(1s, "ann offered, bo offered")
    set_call(:approval, :status(500))
    expect is_reported_in(55s, "stalled")
    stop(process)

    _ = start_worker(options)
    wait(1s)
    expect consistently(19s, () => Peers.status("r1") == "offering" and not Peers.is_flagged("r1"))
    expect is_reported_in(35s, "stalled") and Peers.is_flagged("r1")
  })
}

test "whatever keeps a new repair from everyone, it's flagged after a while, until that's over" {
  blocker = each(Blocker.all)
  with_services(() => {
    Peers.repairs.clear()
    _ = start_worker("--stage 1m --patience 2m")
    wait(1s)
    Peers.approve("r1")
    set_blocker(blocker, true)
    expect consistently(2m, () => not Peers.is_flagged("r1") and Peers.alert_count("r1") == 0)
    expect next_alert(40s) == blocker.alert and Peers.is_flagged("r1") == (blocker.alert is none)
    status = if blocker.alert is none { "stalled" } else { "" }
    expect consistently(1m, () => Peers.status("r1") == status and Peers.told("r1") == "")
    expect next_alert(35s) == blocker.alert

    set_blocker(blocker, false)
    expect becomes_true(35s, () => Peers.status("r1") == "offering" and not Peers.is_flagged("r1"))
    expect Peers.told("r1") == "ann offered, bo offered" and has_no_alert_for(35s)
  })
}

test "whatever mix of failures keeps a repair from a contractor, it's flagged on time" (
  spells: Spells,
  has_accepted: Bool,
) {
  set_time_limit(120s)
  with_services(() => {
    _ = start_worker("--stage 1h --patience 2m --poll 1s")
    if has_accepted {
      wait(500ms)
      Peers.accept("r1", "ann")
    }

    // Each spell lasts 45 s, so the patience runs out in the third, with a minute left for a retry.
    for at, (need, failure) in spells {
      set_call(need.call, failure.response, optional: true)
      wait(1s)
      for other in [Need.events, Need.approval] {
        if other != need { set_call(other.call, :ok) }
      }

      wait(28s)
      if at < 3 { expect not Peers.is_flagged("r1") }
      wait(16s)
    }

    expect Peers.status("r1") == "stalled" and Peers.is_flagged("r1")
    for need in Need.all { set_call(need.call, :ok) }
    retried_by = Clock.now() + 45s
    expect is_reported_in(45s, if has_accepted { "assigned" } else { "offering" })

    // Bo's cancellation may have been failing for the patience too, and has retries of its own.
    expect Peers.is_flagged("r1") == Peers.report_has("r1", `"overdue":["bo"]`)
    expect becomes_true(retried_by - Clock.now(), () => not Peers.is_flagged("r1"))
  })
}
