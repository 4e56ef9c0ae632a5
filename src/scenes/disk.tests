// A disk that's full or failing, and files that are damaged.
import server/scenarios {
  HostProcess, Peers, becomes_true, checkpoint, consistently, read_file, remove_file,
  set_disk_fault, wait, write_file,
}
import /src/fake_services { Services }
import /src/main { with_services }
import ./helpers {
  Call, deny, has_no_alert_for, is_reported_in, is_told_in, next_alert, set_call, set_clock,
  start_and_assign, start_worker, stop,
}

with scenarios, Peers = Services {}

// How far r1 has got, and the news that the worker has to save next.
type Step = first_seen | accepted | withdrawn | completed | acknowledged

table Fault       | problem: Str  | needs_restart: Bool {
  disk_full       | "cannot_save" | false
  disk_failing    | "cannot_save" | false
  full_at_restart | "cannot_save" | true
  file_damaged    | "cannot_load" | true
  file_denied     | "cannot_load" | true
}

fn work_up_to(step: Step, options: Str) -> HostProcess {
  if step is :withdrawn | :completed { return start_and_assign(options) }
  if step is :acknowledged {
    process = start_and_assign(options)
    Peers.withdraw("r1")
    wait(3s)
    return process
  }

  if step is :first_seen { Peers.repairs.clear() }
  process = start_worker(options)
  wait(3s)
  process
}

// Returns the status that r1 gets once the worker can take the step.
fn bring_news(step: Step) -> Str {
  match step {
    :first_seen => {
      Peers.approve("r1")
      "offering"
    }
    :accepted => {
      Peers.accept("r1", "ann")
      "assigned"
    }
    :withdrawn => {
      Peers.withdraw("r1")
      "canceling"
    }
    :completed => {
      Peers.complete("r1")
      "completed"
    }
    :acknowledged => {
      Peers.acknowledge("r1", "ann")
      "canceled"
    }
  }
}

// ## A full disk

test "an award isn't sent until it's saved" {
  with_services(() => {
    _ = start_worker("--stage 1m --patience 2m")
    expect is_reported_in(10s, "offering")
    set_disk_fault(:full)
    Peers.accept("r1", "ann")
    expect consistently(20s, () => Peers.told("r1") == "ann offered, bo offered")

    set_disk_fault(:ok)
    expect is_reported_in(35s, "assigned")
  })
}

test "a withdrawal calls off the visit even if the disk is full, and is final once it's saved" {
  options = "--stage 1m --patience 2m"
  with_services(() => {
    process = start_worker(options)
    expect is_reported_in(10s, "offering")
    Peers.accept("r1", "ann")
    expect is_reported_in(10s, "assigned")
    set_disk_fault(:full)
    Peers.withdraw("r1")
    expect is_told_in(10s, "ann canceled, bo canceled")

    // That loses the withdrawal, until it's read again.
    if each(false, true) {
      process.signal(:kill)
      expect process.wait_for_exit(15s) is not none
      _ = start_worker(options)
    }

    Peers.acknowledge("r1", "ann")
    expect consistently(40s, () => Peers.status("r1") == "assigned")
    set_disk_fault(:ok)
    expect is_reported_in(35s, "canceled")
  })
}

test "an award that a full disk held up for hours still gives the winner their whole allowance" {
  with_services(() => {
    _ = start_worker("--stage 1m --patience 2m --poll 1s --arrival 30m")
    expect is_reported_in(10s, "offering")
    set_disk_fault(:full)
    Peers.accept("r1", "ann")
    wait(5s)
    set_clock("12:00:00")
    set_disk_fault(:ok)
    expect is_reported_in(10s, "assigned") and Peers.report_has("r1", "T12:30:0")
  })
}

test "the manager is alerted for as long as a full disk holds up an award" {
  with_services(() => {
    _ = start_worker("--stage 1m --patience 2m --poll 1s")
    expect is_reported_in(10s, "offering")
    report = Peers.repairs["r1"].report
    set_disk_fault(:full)
    Peers.accept("r1", "ann")
    expect has_no_alert_for(2m) and next_alert(40s) == "cannot_save"
    for _ in 0..12 { expect next_alert(35s) == "cannot_save" }
    expect Peers.told("r1") == "ann offered, bo offered" and Peers.repairs["r1"].report == report

    set_disk_fault(:ok)
    expect is_reported_in(35s, "assigned")
    expect Peers.told("r1") == "ann awarded, bo canceled" and has_no_alert_for(3m)
  })
}

test "the manager is alerted when a full disk hides a winner's silence" {
  with_services(() => {
    _ = start_and_assign("--stage 1m --patience 2m --poll 1s")
    set_disk_fault(:full)
    Peers.withdraw("r1")
    wait(5s)
    expect Peers.told("r1") == "ann canceled, bo canceled" and Peers.alert_count("r1") == 0
    expect has_no_alert_for(2m - 5s) and next_alert(40s) == "cannot_save"

    set_disk_fault(:ok)
    expect is_reported_in(35s, "canceling")
    expect Peers.report_has("r1", `"overdue":["ann"]`)
  })
}

test "two short spells of a full disk raise no alert" {
  with_services(() => {
    _ = start_worker("--stage 1m --patience 2m --poll 1s")
    expect is_reported_in(10s, "offering")
    set_disk_fault(:full)
    Peers.accept("r1", "ann")
    wait(80s)
    set_disk_fault(:ok)
    expect is_reported_in(35s, "assigned")

    set_disk_fault(:full)
    Peers.withdraw("r1")
    wait(80s)
    set_disk_fault(:ok)
    wait(3m)
    expect Peers.status("r1") == "canceling" and Peers.alert_count("r1") == 0
  })
}

test "no other call's failure hides a full disk" {
  call: Call = each(:approval, :events, :notices)
  with_services(() => {
    _ = start_and_assign("--stage 1m --patience 2m --poll 1s")
    set_disk_fault(:full)
    Peers.withdraw("r1")
    set_call(:notices, :status(500))
    wait(2s)
    set_call(call, :status(503))
    expect has_no_alert_for(2m - 2s) and next_alert(40s) == "cannot_save"
  })
}

// ## Files that can't be used

test "a damaged file or a bad id is logged, and doesn't hold up other repairs" {
  with_services(() => {
    for id in ["broken", "../escape"] { Peers.approve(id) }
    write_file("state/open/broken.json", "\{")
    process = start_worker("--stage 1m --patience 2m")
    wait(3s)
    expect Peers.told("r1") == "ann offered, bo offered" and Peers.told("broken") == ""
    expect read_file("state/open/broken.json") == "\{"
    expect process.stderr().contains("repair broken: will retry: its saved file is damaged")
    expect process.stderr().contains("../escape: invalid id")
  })
}

test "the manager is alerted until an assigned repair's damaged file is put back" {
  is_withdrawn = each(false, true)
  options = "--stage 1m --patience 2m --poll 1s"
  with_services(() => {
    stop(start_and_assign(options))
    whole = read_file("state/open/r1.json") else panic("r1 was saved")
    write_file("state/open/r1.json", whole[..40])
    if is_withdrawn { Peers.withdraw("r1") }
    Peers.approve("r2")

    since = checkpoint()
    _ = start_worker(options)
    expect becomes_true(1s, () => Peers.told("r2") == "ann offered, bo offered")
    expect has_no_alert_for(2m - 1s) and next_alert(40s) == "cannot_load"
    expect read_file("state/open/r1.json") == whole[..40]
    expect since.outgoing_calls("PUT /repairs/r1/offers").is_empty()

    write_file("state/open/r1.json", whole)
    expect has_no_alert_for(3m) and Peers.alert_count("r2") == 0
    expect Peers.report_has("r1", `"contractor":"ann"`)
    expect (Peers.status("r1"), Peers.told("r1"))
      == if is_withdrawn {
        ("canceling", "ann canceled, bo canceled")
      } else {
        ("assigned", "ann awarded, bo canceled")
      }
  })
}

test "moving a damaged file to done/, as README.md advises, ends the alerts and sends nothing" {
  options = "--stage 1m --patience 2m --poll 1s"
  with_services(() => {
    stop(start_and_assign(options))
    write_file("state/open/r1.json", "\{")
    _ = start_worker(options)
    expect next_alert(160s) == "cannot_load"

    since = checkpoint()
    write_file("state/done/r1.json", "\{")
    remove_file("state/open/r1.json")
    wait(3m)
    expect since.outgoing_calls("PUT").is_empty()
  })
}

test "a done/ folder that can't be used is alerted too, for a new repair or a finished one" {
  (step, problem) = each((Step.first_seen, "cannot_load"), (Step.completed, "cannot_save"))
  with_services(() => {
    _ = work_up_to(step, "--stage 1m --patience 2m --poll 1s")
    deny(["state/done/r1.json"])
    status = bring_news(step)
    expect has_no_alert_for(2m) and next_alert(40s) == problem

    deny([])
    expect has_no_alert_for(35s) and Peers.status("r1") == status
    expect (read_file("state/done/r1.json") is not none) == (step is :completed)
  })
}

test "however far a repair has got, trouble with its file is alerted until that's over" {
  set_time_limit(120s)
  (step, fault) = (each(Step.all), each(Fault.all))
  options = "--stage 1m --patience 2m --poll 1s"
  with_services(() => {
    process = work_up_to(step, options)
    if fault.needs_restart { stop(process) }
    whole = read_file("state/open/r1.json")
    match fault {
      :disk_full | :full_at_restart => set_disk_fault(:full)
      :disk_failing => set_disk_fault(:error)
      :file_damaged => write_file("state/open/r1.json", "\{")
      :file_denied => deny(["state/open/r1.json"])
    }

    status = bring_news(step)
    report = Peers.repairs["r1"].report
    if fault.needs_restart { _ = start_worker(options) }
    expect has_no_alert_for(2m) and next_alert(40s) == fault.problem
    expect next_alert(35s) == fault.problem and Peers.repairs["r1"].report == report

    set_disk_fault(:ok)
    deny([])
    if fault is :file_damaged {
      remove_file("state/open/r1.json")
      if whole is some(text) { write_file("state/open/r1.json", text) }
    }

    expect has_no_alert_for(35s) and Peers.status("r1") == status and has_no_alert_for(35s)
  })
}
