// When alerts begin and end, and alerts that fail. disk.tests has those for each fault of the disk.
import server/scenarios { Peers, becomes_true, checkpoint, set_disk_fault, wait }
import /src/fake_services { Services }
import /src/main { with_services }
import ./helpers {
  Call, has_no_alert_for, is_reported_in, next_alert, set_call, start_and_assign, start_worker,
  stop,
}

with scenarios, Peers = Services {}

type Break = good_turn | failed_call | restart

test "the manager is told of a repair that can't be read" {
  with_services(() => {
    Peers.repairs["r1"].is_readable = false
    _ = start_worker("--stage 1m --patience 2m")
    expect next_alert(155s) == "cannot_read" and Peers.status("r1") == ""
  })
}

test "a repair that can't be read gets alerts and no report, and its reports then count from 1" {
  with_services(() => {
    Peers.repairs["r1"].details_status = 500
    since = checkpoint()
    _ = start_worker("--stage 1m --patience 2m --poll 1s")
    expect has_no_alert_for(2m) and next_alert(40s) == "cannot_read"
    expect since.outgoing_calls("PUT /repairs/r1/report").is_empty()

    Peers.repairs["r1"].details_status = 200
    expect becomes_true(35s, () => Peers.status("r1") != "")
    expect Peers.status("r1") == "offering" and Peers.repairs["r1"].revision == 1
    expect Peers.told("r1") == "ann offered, bo offered"
  })
}

test "a failed call to the approvals service raises no alert, unless it's for the repair itself" {
  call: Call = each(:approval, :report)
  with_services(() => {
    set_call(call, :status(500))
    _ = start_worker("--stage 1m --patience 2m --poll 1s")
    expect has_no_alert_for(4m)
  })
}

test "problems in a mix count as one stretch, and each alert names the latest" {
  (read_fails_for, first_problem) = each((80s, "cannot_save"), (3m, "cannot_read"))
  with_services(() => {
    Peers.repairs.clear()
    _ = start_worker("--stage 1m --patience 2m --poll 1s")
    wait(1s)
    set_disk_fault(:full)
    Peers.approve("r1")
    Peers.repairs["r1"].details_status = 500
    wait(read_fails_for)
    Peers.repairs["r1"].details_status = 200
    if read_fails_for < 2m {
      expect has_no_alert_for(2m - read_fails_for) and next_alert(40s) == "cannot_save"
    }

    expect next_alert(35s) == "cannot_save" and Peers.repairs["r1"].alerts[0] == first_problem
  })
}

test "after a try that meets no problem, or a restart, trouble waits a whole patience again" {
  interruption = each(Break.all)
  options = "--stage 1m --patience 2m --poll 1s"
  with_services(() => {
    process = start_worker(options)
    expect is_reported_in(10s, "offering")
    set_disk_fault(:full)
    Peers.accept("r1", "ann")
    expect next_alert(160s) == "cannot_save"

    if interruption is :restart {
      stop(process)
      _ = start_worker(options)
    } else {
      if interruption is :failed_call { set_call(:notices, :status(500)) }
      set_disk_fault(:ok)
      expect has_no_alert_for(35s)
      set_disk_fault(:full)
      Peers.withdraw("r1")
    }

    expect has_no_alert_for(2m) and next_alert(65s) == "cannot_save"
  })
}

test "an alert that fails is logged and sent again, and doesn't hold up a withdrawal" {
  with_services(() => {
    process = start_worker("--stage 1m --patience 2m --poll 1s")
    expect is_reported_in(10s, "offering")
    set_disk_fault(:full)
    set_call(:alert, :status(500))
    Peers.accept("r1", "ann")
    wait(3m)
    expect process.stderr().contains("repair r1: cannot_save, NEEDS MANAGER")
    expect process.stderr().contains("repair r1: sending the alert")

    since = checkpoint()
    Peers.withdraw("r1")
    wait(35s)
    expect Peers.told("r1") == "ann canceled, bo canceled"
    sent = since.outgoing_calls("PUT")
    expect sent[0].contains("canceled") and sent[1].contains("canceled")
    expect sent[2].contains("cannot_save")

    wait(25s)
    set_call(:alert, :ok)
    expect next_alert(35s) == "cannot_save" and Peers.status("r1") == "offering"
  })
}

test "an alert that hangs delays neither a retry nor a stop" {
  with_services(() => {
    process = start_worker("--patience 1ms --poll 1s")
    expect is_reported_in(10s, "offering")
    set_disk_fault(:full)
    set_call(:alert, :stall)
    Peers.accept("r1", "ann")
    expect becomes_true(3s, () => process.stderr().contains("cannot_save"))

    set_disk_fault(:ok)
    expect is_reported_in(4s, "assigned")
    stop(process)
  })
}

test "many alerts that hang hold up no repair's retries, and another's alert still gets through" {
  set_time_limit(120s)
  with_services(() => {
    _ = start_and_assign("--stage 1m --patience 2m --poll 1s")
    set_disk_fault(:full)
    Peers.complete("r1")
    for n in 0..150 {
      Peers.approve_for_crowd("sick{n}", 1)
      set_call(:alert, :stall, "sick{n}")
    }

    wait(3m)
    since = checkpoint()
    expect next_alert(90s) == "cannot_save"
    wait(2m)
    tries = since.outgoing_calls("GET /repairs/r1/approval")
    expect tries.size >= 4
    for n in 1..tries.size { expect tries[n].at - tries[n - 1].at <= 30s.ms() }
  })
}
