// These tests, and those in scenes/, run the real main against the fake services, on a simulated
// network, disk and clock.
import file_details
import system { FileTime }
import server/scenarios {
  HostProcess, PeerResponse, Peers, becomes_true, checkpoint, consistently, main_host, move_clock,
  peer_address, power_loss, read_file, remove_file, run_command, set_disk_fault, set_peer, wait,
  write_file,
}
import ./fake_services { RateLimit, Services }
import ./scenes/helpers {
  Call, Tenths, deny, is_due, is_reported_in, is_told_in, set_call, set_clock, start_and_assign,
  start_worker, stop, today_at, wait_until, work_for,
}

with scenarios, Peers = Services {}

// Runs a scene in which the repair r1 has been approved.
pub fn with_services(scene: fn()) {
  settings: [Str] = [
    "APPROVALS_URL={peer_address("approvals")}",
    "APPROVALS_TOKEN=approvals-token",
    "OFFERS_URL={peer_address("offers")}",
    "OFFERS_TOKEN=offers-token",
  ]
  Peers.approve("r1")
  scenarios.run(main, autostart: false, settings: settings, scene)
}

test "by default it looks every 5 s, a stage lasts 10 minutes and a silence 15" {
  with_services(() => {
    since = checkpoint()
    _ = start_worker()
    wait(58s)
    expect since.outgoing_calls("GET /repairs/r1/approval").size == 12
    wait(9m)
    expect Peers.told("r1") == "ann offered, bo offered"
    expect is_told_in(10s, "ann offered, bo offered, cy offered")

    Peers.accept("r1", "cy")
    Peers.withdraw("r1")
    wait(15m - 2s)
    expect not Peers.is_flagged("r1") and becomes_true(15s, () => Peers.is_flagged("r1"))
  })
}

test "a second worker on the same folder is refused" {
  with_services(() => {
    _ = start_worker("--stage 1m --patience 2m")
    wait(1s)
    second = run_command("--state state")
    expect second.exit_code == 1 and second.stderr.contains("another worker is using")
  })
}

test "a missing setting or a bad option exits with 2" {
  scenarios.run(main, autostart: false, () => {
    unset = run_command("--state state")
    expect unset.exit_code == 2 and unset.stderr.contains("APPROVALS_URL")
    too_short = run_command("--state state --stage 0s")
    expect too_short.exit_code == 2 and too_short.stderr.contains("longer than 0s")
  })
}

test "a winner who backs out is flagged, isn't replaced, and has to acknowledge a withdrawal" {
  with_services(() => {
    _ = start_worker("--stage 1m --patience 2m --poll 1s")
    expect is_reported_in(10s, "offering")
    for who in ["ann", "bo"] { Peers.accept("r1", who) }
    expect is_reported_in(10s, "assigned")
    Peers.acknowledge("r1", "bo")
    wait(5m)
    Peers.back_out("r1", "ann")
    expect is_reported_in(2s, "abandoned") and Peers.is_flagged("r1")
    expect Peers.report_has("r1", `"contractor":"ann"`)
    wait(5m)
    expect Peers.told("r1") == "ann awarded, bo canceled" and Peers.status("r1") == "abandoned"

    Peers.withdraw("r1")
    expect is_reported_in(2s, "canceling") and Peers.told("r1") == "ann canceled, bo canceled"
    expect consistently(2m - 2s, () => not Peers.is_flagged("r1"))
    expect becomes_true(4s, () => Peers.report_has("r1", `"overdue":["ann"]`))
    Peers.acknowledge("r1", "ann")
    expect is_reported_in(2s, "canceled")
  })
}

test "someone who backs out before a winner is chosen counts as having declined" {
  does_bo_accept = each(true, false)
  with_services(() => {
    work_for(5s, "--stage 1m --patience 2m")
    Peers.accept("r1", "ann")
    if does_bo_accept { Peers.accept("r1", "bo") } else { Peers.decline("r1", "bo") }
    Peers.back_out("r1", "ann")
    wait(10s)
    _ = start_worker("--stage 1m --patience 2m --poll 1s")
    wait(2s)
    if not does_bo_accept {
      expect Peers.told("r1") == "ann offered, bo offered, cy offered"
      return
    }

    expect Peers.told("r1") == "ann canceled, bo awarded"
    expect consistently(30s, () => Peers.report_has("r1", `"awaiting":["ann"]`))
    Peers.acknowledge("r1", "ann")
    expect becomes_true(2s, () => Peers.report_has("r1", `"awaiting":[]`))
  })
}

test "a withdrawal after the winner has arrived needs the manager at once, until they acknowledge" {
  with_services(() => {
    _ = start_and_assign("--stage 1m --patience 2m --poll 1s")
    wait(10m)
    Peers.arrive("r1", "ann")
    expect is_reported_in(2s, "on_site")
    wait(5m)
    Peers.withdraw("r1")
    expect is_reported_in(5s, "canceling") and Peers.told("r1") == "ann canceled, bo canceled"
    expect Peers.report_has("r1", `"overdue":[],"needs_manager":true,"arrived":true`)

    wait(1m)
    Peers.acknowledge("r1", "ann")
    expect is_reported_in(2s, "canceled")
    expect Peers.report_has("r1", `"needs_manager":false,"arrived":true`)
  })
}

test "an arrival that can't be read until after the completion is still reported" {
  with_services(() => {
    _ = start_and_assign("--stage 1m --patience 2m --poll 1s")
    set_call(:events, :status(503))
    Peers.arrive("r1", "ann")
    Peers.complete("r1")
    expect is_reported_in(2s, "completed") and not Peers.report_has("r1", "arrived")

    set_call(:events, :ok)
    expect becomes_true(35s, () => Peers.report_has("r1", `"arrived":true`))
    expect Peers.status("r1") == "completed"
  })
}

// Starts the worker, and has ann accept so that her award goes out at 12:00:00.
fn accept_at_noon(options: Str) -> HostProcess {
  set_clock("11:59:55")
  process = start_worker(options)
  wait_until("11:59:59.5")
  Peers.accept("r1", "ann")
  wait_until("12:00:01.5")
  process
}

fn expect_late_from(time_of_day: Str) {
  wait(today_at(time_of_day) - 1ms - Clock.now())
  expect is_due("assigned", time_of_day)
  wait(2s)
  expect is_due("late", time_of_day)
}

test "a winner who arrives in time is on site until the repair is completed" {
  with_services(() => {
    _ = accept_at_noon("--stage 1m --patience 2m --poll 1s --arrival 30m")
    expect is_due("assigned", "12:30:00") and not Peers.report_has("r1", "arrived")
    wait_until("12:20:00")
    Peers.arrive("r1", "ann")
    expect is_reported_in(2s, "on_site")
    wait_until("13:00:00")
    expect Peers.status("r1") == "on_site"
    expect Peers.report_has("r1", `"needs_manager":false,"arrived":true}`)

    Peers.complete("r1")
    expect is_reported_in(2s, "completed") and Peers.report_has("r1", `"arrived":true`)
  })
}

test "a silent winner is late at the due time, which a stop and a new option don't move" {
  with_services(() => {
    process = accept_at_noon("--stage 1m --patience 2m --poll 1s --arrival 30m")
    since = checkpoint()
    wait_until("12:10:00")
    stop(process)
    wait_until("12:25:00")
    _ = start_worker("--stage 1m --patience 2m --poll 1s --arrival 2h")
    expect_late_from("12:30:00")

    wait_until("12:40:00")
    Peers.arrive("r1", "ann")
    expect is_reported_in(2s, "on_site") and not Peers.is_flagged("r1")
    expect since.outgoing_calls("PUT /repairs/r1/offers").is_empty()
  })
}

test "delays put off the due time once each, and by one allowance at most" {
  options = "--stage 1m --patience 2m --poll 1s --arrival 30m"
  with_services(() => {
    Peers.repairs["r1"].arrival_minutes = "10"
    process = accept_at_noon(options)
    expect is_due("assigned", "12:10:00")
    wait_until("12:05:00")
    Peers.delay("r1", "ann", 4)
    expect becomes_true(2s, () => is_due("assigned", "12:14:00"))
    stop(process)
    _ = start_worker(options)
    expect_late_from("12:14:00")

    wait_until("12:15:00")
    Peers.delay("r1", "ann", 45)
    expect becomes_true(2s, () => is_due("assigned", "12:20:00"))
    expect_late_from("12:20:00")
    report = Peers.repairs["r1"].report
    Peers.delay("r1", "ann", 5)
    expect consistently(10s, () => Peers.repairs["r1"].report == report)
  })
}

test "a winner is late even while the events or the approval can't be read" {
  call: Call = each(:events, :approval)
  with_services(() => {
    _ = accept_at_noon("--stage 1m --patience 2m --poll 1s --arrival 30m")
    set_call(call, :status(503))
    wait_until("12:29:00")
    expect is_reported_in(91s, "late") and is_due("late", "12:30:00")
  })
}

test "a winner is timed from the award's own reply, and not from their choice or another's reply" {
  options = "--stage 1m --patience 2m --poll 1s --arrival 30m"
  with_services(() => {
    process = start_worker(options)
    expect is_reported_in(10s, "offering")
    set_call(:notices, :status(503))
    Peers.accept("r1", "ann")
    expect is_reported_in(3m, "stalled") and not Peers.report_has("r1", `"due"`)
    stop(process)

    set_call(:notices, :ok)
    set_call(:notices_to("bo"), :stall)
    set_clock("12:00:00")
    _ = start_worker(options)
    expect is_reported_in(15s, "assigned") and Peers.report_has("r1", "T12:30:00Z")
  })
}

test "by default a winner has 2 hours, and one who is due far in the future can be resumed" {
  (option, due) =
    each(("", "2027-01-06T14:00:00Z"), ("--arrival 300000000h", "9999-12-31T23:59:59"))
  options = "--stage 1m --patience 2m"
  with_services(() => {
    work_for(1s, options)
    Peers.accept("r1", "ann")
    set_clock("12:00:00")
    process = start_worker(option)
    expect is_reported_in(10s, "assigned") and Peers.report_has("r1", due)
    stop(process)

    Peers.arrive("r1", "ann")
    _ = start_worker(options)
    expect is_reported_in(10s, "on_site")
  })
}

// This is a file as the worker wrote it before it watched winners.
const assigned_by_older_worker =
  `{"job":{"repair":{"trade":"plumbing","summary":"Burst pipe at r1",`
    + `"contractors":[{"id":"ann","trades":["plumbing"],"tier":1},`
    + `{"id":"bo","trades":["plumbing"],"tier":1},{"id":"cy","trades":["plumbing"],"tier":2}]},`
    + `"offers":{"ann":{"delivered":"awarded","is_accepted":true,"is_declined":false,`
    + `"is_acknowledged":false,"is_closed":false},"bo":{"delivered":"canceled","is_accepted":false,`
    + `"is_declined":false,"is_acknowledged":false,"is_closed":true}},`
    + `"stage_ends":"2027-01-06T12:00:55.000Z","unreached":[],`
    + `"award":{"contractor":"ann","at":"2027-01-06T12:00:00.000Z"},"is_completed":false},`
    + `"report":{"status":"assigned","contractor":"ann","awaiting":[],"overdue":[],`
    + `"needs_manager":false},"revision":3}`

test "a repair that an older worker assigned is timed from when its winner was chosen" {
  with_services(() => {
    write_file("state/open/r1.json", assigned_by_older_worker)
    set_clock("12:10:00")
    process = start_worker("--stage 1m --patience 2m --poll 1s --arrival 30m")
    expect is_reported_in(2s, "assigned") and is_due("assigned", "12:30:00")
    Peers.repairs["r1"].events.push(("bo", "arrived"))
    Peers.delay("r1", "ann", -5)
    wait(3s)
    stop(process)

    _ = start_worker("--stage 1m --patience 2m --poll 1s --arrival 2h")
    wait(3s)
    expect Peers.repairs["r1"].revision == 4 and is_due("assigned", "12:30:00")
  })
}

test "a repair's own allowance is used if it's valid, and otherwise logged" {
  (minutes, due) = each(("10", "12:10:00"), (`"soon"`, "12:30:00"))
  with_services(() => {
    Peers.repairs["r1"].arrival_minutes = minutes
    process = accept_at_noon("--stage 1m --patience 2m --poll 1s --arrival 30m")
    expect is_due("assigned", due)
    expect process.stderr().contains("repair r1: ignored arrival_minutes") == (minutes != "10")
  })
}

// Approves a repair whose only stage has ann and this many others.
fn approve_with_crowd(id: Str, size: Size) {
  Peers.approve_for_crowd(id, size)
  Peers.repairs[id].contractors.push(`{"id": "ann", "trades": ["plumbing"], "tier": 1}`)
}

fn set_crowds_notices(id: Str, response: PeerResponse) {
  for who in Peers.repairs[id].notices.keys() {
    if who != "ann" { set_call(:notices_to(who), response, id, optional: true) }
  }
}

fn is_ann_told(id: Str, notice: Str) -> Bool { Peers.repairs[id].notices.get("ann") == notice }

fn is_crowd_told(id: Str, size: Size, notice: Str) -> Bool {
  Peers.repairs[id].notices.count((who, told) => who != "ann" and told == notice) == size
}

test "ten awards or cancellations don't wait for crowds whose notices are slow" {
  set_time_limit(120s)
  (size, response) = each((30, PeerResponse.stall), (200, PeerResponse.slow(2s)))
  notice = each("awarded", "canceled")
  ids = List.filled_by(10, n => "r{n}")
  with_services(() => {
    for id in ids { approve_with_crowd(id, size) }
    _ = start_worker()
    wait(11s)
    for id in ids {
      expect is_crowd_told(id, size, "offered")
      set_crowds_notices(id, response)
      Peers.accept(id, "ann")
      if notice == "canceled" { Peers.withdraw(id) }
    }

    expect becomes_true(10s, () => ids.all(id => is_ann_told(id, notice)))
    wait(1s)
    for id in ids { set_crowds_notices(id, :ok) }
    expect becomes_true(20s, () => ids.all(id => is_crowd_told(id, size, "canceled")))
  })
}

// How ann comes to be owed a notice.
table Occasion          | notice: Str {
  accepts               | "awarded"
  accepts_with_everyone | "awarded"
  award_is_retried      | "awarded"
  withdrawn_at_once     | "canceled"
  withdrawn_later       | "canceled"
  withdrawn_earlier     | "canceled"
}

test "however and whenever she's owed a notice, one who accepted has it within a poll" (
  tenths: Tenths,
) {
  set_time_limit(120s)
  occasion = each(Occasion.all)
  response = each(PeerResponse.stall, PeerResponse.slow(9s), PeerResponse.status(500))
  with_services(() => {
    approve_with_crowd("r1", 20)
    _ = start_worker("--stage 1m --patience 2m --poll 1s")
    wait(500ms)
    set_crowds_notices("r1", response)
    Peers.send_acceptance("r1", "ann")
    if occasion is :withdrawn_earlier {
      Peers.withdraw("r1")
      wait(200ms * tenths)
    }

    Peers.receive_acceptance("r1", "ann")
    match occasion {
      :accepts_with_everyone => for n in 0..20 { Peers.accept("r1", "p{n}") }
      :award_is_retried => {
        set_call(:notices_to("ann"), :status(500))
        wait(1s)
        set_call(:notices_to("ann"), :ok)
      }
      :withdrawn_later => wait(200ms * tenths)
      else => {}
    }

    if occasion.notice == "canceled" { Peers.withdraw("r1") }
    wait(1500ms)
    expect is_ann_told("r1", occasion.notice)

    set_crowds_notices("r1", :ok)
    expect becomes_true(45s, () => is_crowd_told("r1", 20, "canceled"))
  })
}

test "the others get their cancellations even if notices to those who accepted keep failing" {
  response = each(PeerResponse.stall, PeerResponse.status(500))
  with_services(() => {
    approve_with_crowd("r1", 20)
    _ = start_worker("--stage 1m --patience 2m")
    wait(1s)
    set_crowds_notices("r1", response)
    for n in 0..20 { Peers.accept("r1", "p{n}") }
    expect becomes_true(6s, () => is_ann_told("r1", "canceled"))
  })
}

// Approves a repair whose one contractor accepts at once.
fn approve_for_eager(id: Str) {
  Peers.approve_for_crowd(id, 1)
  Peers.repairs[id].is_accepted_at_once = true
}

test "under a rate limit, new repairs and cancellations come first, and old ones are still read" {
  set_time_limit(120s)
  with_services(() => {
    start_with_assigned(200)
    for n in 0..200 { Peers.arrive("old{n}", "p0") }
    wait(6s)
    Peers.offers_limit = RateLimit { per_second: 10, bucket: 10 }
    wait(30s)

    // Each step takes 5 s, so twelve are a minute.
    for step in 0..45 {
      if step < 20 { approve_for_eager("new{step}") }
      if step == 9 {
        Peers.withdraw("old0")
        Peers.back_out("old1", "p0")
      }

      if 12 <= step < 32 { expect Peers.status("new{step - 12}") == "assigned" }
      if step == 21 { expect Peers.told("old0") == "p0 canceled" }
      wait(5s)
    }

    expect Peers.status("old1") == "abandoned"
    Peers.offers_limit = none
    wait(1m)
    since = checkpoint()
    Peers.back_out("old2", "p0")
    wait(6s)
    expect Peers.status("old2") == "abandoned"
    for n in 2..200 by 20 {
      expect not since.outgoing_calls("GET /repairs/old{n}/events").is_empty()
    }
  })
}

type Backlog = offering | unfilled | assigned | canceling

type CallsPerSecond = Int where 1 <= it <= 2

type Bucket = Int where 1 <= it <= 10

test "whatever the limit and the old repairs, a new one gets its contractor, and all are read" (
  per_second: CallsPerSecond,
  bucket: Bucket,
  backlog: Backlog,
) {
  set_time_limit(120s)
  old_ids = List.filled_by(20 * per_second, n => "old{n}")
  with_services(() => {
    Peers.repairs.clear()
    for id in old_ids {
      Peers.approve_for_crowd(id, if backlog is :unfilled { 0 } else { 1 })
      Peers.repairs[id].is_accepted_at_once = backlog is :assigned | :canceling
    }

    _ = start_worker()
    wait(7s)
    if backlog is :canceling {
      for id in old_ids { Peers.withdraw(id) }
    }

    wait(5s)
    expect old_ids.all(id => Peers.status(id) == backlog.name)
    Peers.offers_limit = RateLimit { per_second, bucket }
    wait(10s)

    for id in old_ids { Peers.repairs[id].was_read = false }
    Peers.approve("r1")
    Peers.repairs["r1"].is_accepted_at_once = true

    // Those that are still looking for a contractor have as good a claim as the new one.
    expect is_reported_in(if backlog is :offering { 3m } else { 1m }, "assigned")
    expect becomes_true(3m, () => {
      Peers.told("r1").contains("canceled") and old_ids.all(id => Peers.repairs[id].was_read)
    })
  })
}

// Starts the worker, and waits until this many repairs, named old0 and up, are assigned.
fn start_with_assigned(count: Size, options: Str = "") {
  Peers.repairs.clear()
  for n in 0..count { approve_for_eager("old{n}") }
  _ = start_worker(options)
  wait(7s)
}

test "a withdrawal doesn't wait for its repair's place among those that are watched" {
  with_services(() => {
    start_with_assigned(100)
    Peers.offers_limit = RateLimit { per_second: 1, bucket: 3 }
    wait(20s)
    for id in ["old0", "old50", "old99"] {
      Peers.withdraw(id)
      expect becomes_true(20s, () => Peers.told(id) == "p0 canceled")
    }
  })
}

test "old repairs are still read while new ones could use every call" {
  with_services(() => {
    start_with_assigned(2)
    Peers.offers_limit = RateLimit { per_second: 2, bucket: 2 }
    for n in 0..80 { Peers.approve("new{n}") }
    wait(15s)
    Peers.back_out("old1", "p0")
    expect becomes_true(90s, () => Peers.status("old1") == "abandoned")
    expect Peers.repairs.any((_, repair) => repair.notices.is_empty())
  })
}

test "no flag waits in line, even if the offers service refuses every call" {
  with_services(() => {
    start_with_assigned(50, "--arrival 30s --patience 30s")
    for n in 0..50 { Peers.approve_for_crowd("new{n}", 1) }
    wait(5s)
    Peers.offers_limit = RateLimit { per_second: 1, bucket: 0 }
    wait(45s)
    for n in 0..50 {
      expect Peers.status("old{n}") == "late" and Peers.status("new{n}") == "stalled"
    }
  })
}

test "no alert waits in line" {
  with_services(() => {
    start_with_assigned(100, "--patience 1s")
    set_disk_fault(:full)
    Peers.arrive("old0", "p0")
    expect becomes_true(15s, () => Peers.alert_count("old0") > 0)
    Peers.offers_limit = RateLimit { per_second: 1, bucket: 1 }
    wait(15s)
    count = Peers.alert_count("old0")
    expect becomes_true(30s, () => Peers.alert_count("old0") > count)
  })
}

const day = 24h

fn set_age(name: Str, age: Duration) {
  main_host().run_function(() => {
    state = io.Folder.open_to_edit("state")
    file_details.set_metadata(state, name, modified: FileTime.of(Clock.now() - age))
    state.sync(name)  // Otherwise a power cut would bring the real date back.
  })
}

fn is_kept(id: Str) -> Bool { read_file("state/done/{id}.json") is not none }

// Has a worker complete r1 and cancel r2 and r3, and makes their files 31, 400 and 29 days old.
fn finish_three_repairs() {
  for id in ["r2", "r3"] {
    Peers.approve(id)
    Peers.withdraw(id)
  }

  process = start_and_assign("--stage 1m --patience 2m --poll 1s")
  Peers.complete("r1")
  expect becomes_true(5s, () => is_kept("r1"))
  stop(process)
  for (id, days) in [("r1", 31), ("r2", 400), ("r3", 29)] { set_age("done/{id}.json", day * days) }
}

test "files that are older than --keep are cleared out at the start, and logged once" {
  with_services(() => {
    finish_three_repairs()
    youngest = read_file("state/done/r3.json") else panic("r3 was finished")
    process = start_worker("--poll 1s --keep 30d")
    expect becomes_true(5s, () => not is_kept("r1") and not is_kept("r2"))
    wait(3m)
    stop(process)
    expect process.stderr() == "repair r1: cleared out\nrepair r2: cleared out\n"

    main_host().edit_disk(disk => disk.restart(0))
    expect not is_kept("r1") and read_file("state/done/r3.json") == youngest
  })
}

test "nothing is cleared out without --keep, or with one that's refused" {
  with_services(() => {
    finish_three_repairs()
    for keep in ["0s", "soon"] {
      refused = run_command("--state state --poll 1s --keep {keep}")
      expect refused.exit_code == 2 and refused.stderr.contains("--keep")
    }

    _ = start_worker("--stage 1m --patience 2m --poll 1s")
    wait(1h)
    expect ["r1", "r2", "r3"].all(is_kept)
  })
}

test "a file ages from when it was written to done/, even while the worker is stopped" {
  options = "--poll 1s --keep 1h"
  with_services(() => {
    set_clock("09:00:00")
    process = start_worker(options)
    expect is_reported_in(10s, "offering")
    Peers.accept("r1", "ann")
    expect is_reported_in(10s, "assigned")
    set_clock("12:00:00")
    Peers.complete("r1")
    expect becomes_true(2s, () => is_kept("r1"))
    wait_until("12:20:00")
    stop(process)

    wait_until("12:40:00")
    _ = start_worker(options)
    wait_until("12:59:59")
    expect is_kept("r1")
    wait_until("13:01:05")
    expect not is_kept("r1")
  })
}

test "clearing out leaves open repairs, other things in done/ and a file from the future" {
  with_services(() => {
    process = start_worker("--stage 1m --patience 2m --poll 1s")
    expect is_reported_in(4m, "unfilled")
    stop(process)
    others = ["done/notes.txt", "done/r2.json.bak", "done/R3.json", "done/r5.json"]
    for name in others { write_file("state/{name}", "") }
    main_host().run_function(() => io.make_folders("state/done/r4.json"))
    for name in others { set_age(name, day * 40) }
    for name in ["open/r1.json", "done/r4.json"] { set_age(name, day * 40) }
    set_age("done/r5.json", day * -365)

    clearer = start_worker("--poll 1s --keep 30d")
    wait(1h)
    expect others.all(name => read_file("state/{name}") is not none)
    expect main_host().edit_disk(disk => disk.is_folder("state/done/r4.json"))
    expect read_file("state/open/r1.json") is not none and clearer.stderr() == ""
    Peers.accept("r1", "ann")
    expect is_told_in(10s, "ann awarded, bo canceled, cy canceled, di canceled")
  })
}

test "a file that can't be deleted is logged and tried again, and holds up nothing" {
  with_services(() => {
    finish_three_repairs()
    deny(["state/done/r1.json"])
    process = start_worker("--poll 1s --keep 30d")
    expect becomes_true(5s, () => not is_kept("r2"))
    wait(20m)
    Peers.approve("r4")
    expect becomes_true(2s, () => Peers.told("r4") == "ann offered, bo offered")
    expect process.stderr()
      .contains(`repair r1: will retry: clearing out: "state/done/r1.json": access is denied`)
    expect is_kept("r1") and Peers.repairs.all((_, repair) => repair.alerts.is_empty())

    deny([])
    expect becomes_true(65s, () => not is_kept("r1"))
    expect process.stderr().count("repair r1: cleared out") == 1
  })
}

fn set_done_mode(mode: Int) {
  main_host().run_function(() => file_details.chmod("state/done", mode))
}

test "a done/ folder that can't be listed or changed is logged and tried again, with no alert" {
  (mode, subject) = each((0o300, "all repairs"), (0o500, "repair r2"))
  with_services(() => {
    finish_three_repairs()
    set_done_mode(mode)
    process = start_worker("--poll 1s --keep 30d")
    wait(20m)
    expect process.stderr().contains("{subject}: will retry: clearing out: ")
    expect not process.stderr().contains("cleared out")
    expect is_kept("r1") and Peers.repairs.all((_, repair) => repair.alerts.is_empty())

    set_done_mode(0o700)
    expect becomes_true(65s, () => not is_kept("r1") and not is_kept("r2"))
  })
}

// Moves r1's file to done/, as README.md advises for a damaged one. A move keeps a file's date.
fn set_aside(contents: Str) {
  write_file("state/done/r1.json", contents)
  set_age("done/r1.json", day * 40)
  remove_file("state/open/r1.json")
}

test "a file that was set aside stays until its repair has a final report, so that can't start over" {
  is_damaged = each(true, false)
  response = each(PeerResponse.ok, PeerResponse.status(503), PeerResponse.stall)
  with_services(() => {
    stop(start_and_assign("--stage 1m --patience 2m --poll 1s"))
    whole = read_file("state/open/r1.json") else panic("r1 was saved")
    set_aside(if is_damaged { whole[..40] } else { whole[..] })

    since = checkpoint()
    set_peer("approvals", response)
    process = start_worker("--poll 1s --keep 30d")
    wait(70s)
    set_peer("approvals", :ok)
    wait(70s)
    expect since.outgoing_calls("PUT").is_empty() and is_kept("r1")
    expect process.stderr().contains("repair r1: kept, since it may still be open")

    Peers.repairs["r1"].status = "canceled"
    expect becomes_true(65s, () => not is_kept("r1"))
  })
}

test "a repair that's finished by hand between two of its retries doesn't start over" {
  pause = 3s * each(0..10)
  with_services(() => {
    stop(start_and_assign("--stage 1m --patience 2m --poll 1s"))
    write_file("state/open/r1.json", "\{")
    _ = start_worker("--poll 1s --keep 30d")
    wait(1m + pause)

    since = checkpoint()
    set_aside("\{")
    Peers.repairs["r1"].status = "canceled"
    wait(65s)
    expect since.outgoing_calls("PUT").is_empty() and not is_kept("r1")
  })
}

test "a finished repair's file stays while its id is listed as open again" {
  with_services(() => {
    finish_three_repairs()
    Peers.approve("r1")
    _ = start_worker("--poll 1s --keep 30d")
    wait(70s)
    expect Peers.told("r1") == "" and is_kept("r1") and not is_kept("r2")
  })
}

test "finished repairs are cleared out even if the approvals service is down" {
  response = each(PeerResponse.status(503), PeerResponse.stall)
  with_services(() => {
    finish_three_repairs()
    set_peer("approvals", response)
    _ = start_worker("--poll 1s --keep 30d")
    expect becomes_true(5s, () => not is_kept("r1") and not is_kept("r2"))
  })
}

// test/run.py has 20,000 files, but a real disk can clear those before anything is kept waiting.
test "no cancellation, offer, award or stop waits for a backlog, even if syncs are slow" {
  set_time_limit(120s)
  options = "--poll 1s --keep 30d"
  with_services(() => {
    finish_three_repairs()
    Peers.approve("r4")
    process = start_worker("--stage 1m --patience 2m --poll 1s")
    wait(1s)
    Peers.accept("r4", "ann")
    wait(2s)
    stop(process)
    contents = read_file("state/done/r1.json") else panic("r1 was finished")
    backlog = List.filled_by(2000, n => "old{n}")
    for id in backlog { write_file("state/done/{id}.json", contents) }
    move_clock(day * 31)

    Peers.withdraw("r4")
    Peers.approve("r5")
    set_disk_fault(:slow(20ms))
    clearer = start_worker(options)
    expect becomes_true(1s, () => Peers.told("r4") == "ann canceled, bo canceled")
    expect becomes_true(1s, () => Peers.told("r5") == "ann offered, bo offered")
    Peers.accept("r5", "bo")
    expect becomes_true(2s, () => Peers.told("r5") == "ann canceled, bo awarded")
    stop(clearer)
    expect 0 < backlog.count(id => is_kept(id)) < backlog.size

    _ = start_worker(options)
    wait(20s)
    expect not backlog.any(id => is_kept(id))
  })
}

test "whatever fails, the old files go in the end, and no others do" {
  options = "--poll 1s --keep 30d"
  with_services(() => {
    finish_three_repairs()
    Peers.approve("r1")
    set_aside("\{")
    simulate(() => {
      process = start_worker(options)
      wait(3s)
      process.signal(:term)
      expect process.wait_for_exit(15s) is not none
    })

    _ = start_worker(options)
    wait(5s)
    expect is_kept("r1") and not is_kept("r2") and is_kept("r3") and Peers.told("r1") == ""
  })
}

// The pauses, and the waits at the end of a story, go by these.
const story_options = "--stage 1m --patience 2m"

type Plumber = ann | bo | cy | di

type Action =
  | accept(Plumber)
  | accept_slowly(Plumber)  // The acceptance stays on its way until `acceptances_arrive`.
  | acceptances_arrive
  | decline(Plumber)
  | acknowledge(Plumber)
  | arrive
  | delay(Plumber, minutes: Int)
  | back_out(Plumber)
  | withdraw
  | complete
  | stop
  | kill
  | cut_power
  | set_approvals(Health)
  | set_offers(Health)

table Health | response: PeerResponse {
  well       | :ok
  flaky      | :flaky(50)
  down       | :down
}

table Pause | time: Duration {
  instant   | 0s
  one_poll  | 6s
  one_stage | 65s
}

type Story = List<(Action, Pause)> where it.size <= 12

fn is_winner_expected() -> Bool {
  repair = Peers.repairs["r1"]
  repair.winner is some(winner) and repair.may_turn_up.has(winner)
}

// Returns the status that goes with what the winner has done, while the repair isn't over.
fn winners_status(is_past_due: Bool) -> Str {
  repair = Peers.repairs["r1"]
  if repair.has_winner_sent("backed_out") { return "abandoned" }
  if repair.has_winner_sent("arrived") { return "on_site" }
  if is_past_due { "late" } else { "assigned" }
}

// An action does nothing if the person couldn't take it yet, or any longer.
fn act(action: Action, edit process: HostProcess) {
  is_approved = Peers.repairs["r1"].approval == "approved"
  may_send_news =
    is_approved or (Peers.repairs["r1"].approval == "withdrawn" and is_winner_expected())
  match action {
    :accept(who) => if Peers.may_answer("r1", who.name) { Peers.accept("r1", who.name) }
    :accept_slowly(who) => if Peers.may_answer("r1", who.name) {
      Peers.send_acceptance("r1", who.name)
    }
    :acceptances_arrive => Peers.receive_acceptances("r1")
    :decline(who) => if Peers.may_answer("r1", who.name) { Peers.decline("r1", who.name) }
    :acknowledge(who) => if Peers.repairs["r1"].notices.get(who.name) == "canceled" {
      Peers.acknowledge("r1", who.name)
    }
    :withdraw => if is_approved { Peers.withdraw("r1") }
    :arrive => if may_send_news and Peers.repairs["r1"].winner is some(who) {
      Peers.arrive("r1", who)
    }
    :delay(who, minutes) => Peers.delay("r1", who.name, minutes)
    :back_out(who) => if may_send_news and Peers.repairs["r1"].events.has((who.name, "accepted")) {
      Peers.back_out("r1", who.name)
    }
    :complete => if is_approved and Peers.status("r1") == winners_status(false) {
      Peers.complete("r1")
    }
    :stop | :kill => {
      process.signal(if action is :stop { :term } else { :kill })
      expect process.wait_for_exit(15s) is not none
      process = start_worker(story_options)
    }
    :cut_power => {
      power_loss()
      process = start_worker(story_options)
    }
    :set_approvals(health) => set_peer("approvals", health.response, optional: true)
    :set_offers(health) => set_peer("offers", health.response, optional: true)
  }
}

// Says how r1 has to stand once the failures are over and every wait has run out. It goes only by
// what the people did.
fn expect_fair_ending(is_past_due: Bool) {
  repair = Peers.repairs["r1"]

  // Someone who backed out was passed over, unless the worker had chosen them by then.
  first_to_accept = repair.events
    .first_where(((who, kind)) => {
      kind == "accepted" and (repair.chosen == who or not repair.events.has((who, "backed_out")))
    })
    .map(event => event.0)
  if repair.approval == "approved" and first_to_accept is none {
    expect Peers.told("r1") == "ann offered, bo offered, cy offered, di offered"
    expect repair.status == "unfilled" and Peers.is_flagged("r1")
    return
  }

  has_left = repair.has_winner_sent("backed_out")
  has_come = repair.has_winner_sent("arrived")
  is_called_off = repair.approval == "withdrawn" or (repair.approval == "completed" and has_left)
  wanted = if is_called_off { none } else { first_to_accept }
  expect repair.winner == first_to_accept or ((is_called_off or has_left) and repair.winner is none)
  for contractor, notice in repair.notices {
    expect notice
      == if wanted != contractor {
        "canceled"
      } else if repair.winner is none {
        "offered"
      } else {
        "awarded"
      }
  }

  is_anyone_silent = repair.may_turn_up.any(contractor => wanted != contractor)
  expect repair.status
    == if is_called_off {
      if is_anyone_silent { "canceling" } else { "canceled" }
    } else if repair.approval == "completed" and not is_anyone_silent {
      "completed"
    } else {
      winners_status(is_past_due and repair.approval == "approved")
    }

  expect Peers.is_flagged("r1") == (is_anyone_silent or repair.status is "late" | "abandoned")
  expect Peers.report_has("r1", `"arrived":true`) == has_come
  expect Peers.report_has("r1", `"due"`) == (repair.status is "assigned" | "late")
}

fn play(story: [(Action, Pause)]) {
  with_services(() => {
    var process = start_worker(story_options)
    expect is_reported_in(10s, "offering")
    for (action, pause) in story {
      act(action, edit process)
      wait(pause.time)
    }

    for service in ["approvals", "offers"] { set_peer(service, :ok, optional: true) }
    Peers.receive_acceptances("r1")
    wait(5m)
    expect_fair_ending(false)

    // That's two allowances, so no delay can still be running.
    move_clock(4h)
    wait(6s)
    expect_fair_ending(true)

    // Whatever came before, the repair can still be called off for good.
    act(:withdraw, edit process)
    wait(10s)
    for who in Plumber.all { act(:acknowledge(who), edit process) }
    wait(10s)
    expect_fair_ending(true)
    expect read_file("state/done/r1.json") is not none
  })
}

test "whatever people do and whatever fails, a repair ends as it should" (story: Story) {
  set_time_limit(120s)
  play(story)
}

test "whatever follows an acceptance, and whatever fails, a repair ends as it should" (
  story: Story,
) {
  set_time_limit(120s)
  var whole: List<(Action, Pause)> = [(:accept(:ann), :one_poll)]
  whole.extend(story)
  play(whole)
}
