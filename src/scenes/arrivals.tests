// Watching the winner until they reach the tenant.
import server/scenarios {
  HostProcess, Peers, becomes_true, checkpoint, consistently, wait, write_file,
}
import /src/fake_services { Services }
import /src/main { with_services }
import ./helpers {
  Call, is_due, is_reported_in, set_call, set_clock, start_and_assign, start_worker, stop, today_at,
  wait_until, work_for,
}

with scenarios, Peers = Services {}

// This is a file as the worker wrote it before it watched winners.
const assigned_by_older_worker =
  `{"job":{"repair":{"trade":"plumbing","summary":"Burst pipe at r1",`
    + `"contractors":[{"id":"ann","trades":["plumbing"],"tier":1},`
    + `{"id":"bo","trades":["plumbing"],"tier":1},{"id":"cy","trades":["plumbing"],"tier":2}]},`
    + `"offers":{"ann":{"delivered":"awarded","is_accepted":true,"is_declined":false,`
    + `"is_acknowledged":false,"is_closed":false},"bo":{"delivered":"canceled","is_accepted":false,`
    + `"is_declined":false,"is_acknowledged":false,"is_closed":true}},`
    + `"stage_ends":"2027-01-06T12:00:55.000Z","unreached":[],`
    + `"award":{"contractor":"ann","at":"2027-01-06T12:00:00.000Z"},"is_completed":false},`
    + `"report":{"status":"assigned","contractor":"ann","awaiting":[],"overdue":[],`
    + `"needs_manager":false},"revision":3}`

// Starts the worker, and has ann accept so that her award goes out at 12:00:00.
fn accept_at_noon(options: Str) -> HostProcess {
  set_clock("11:59:55")
  process = start_worker(options)
  wait_until("11:59:59.5")
  Peers.accept("r1", "ann")
  wait_until("12:00:01.5")
  process
}

fn expect_late_from(time_of_day: Str) {
  wait(today_at(time_of_day) - 1ms - Clock.now())
  expect is_due("assigned", time_of_day)
  wait(2s)
  expect is_due("late", time_of_day)
}

// ## Arriving and backing out

test "a winner who arrives in time is on site until the repair is completed" {
  with_services(() => {
    _ = accept_at_noon("--stage 1m --patience 2m --poll 1s --arrival 30m")
    expect is_due("assigned", "12:30:00") and not Peers.report_has("r1", "arrived")
    wait_until("12:20:00")
    Peers.arrive("r1", "ann")
    expect is_reported_in(2s, "on_site")
    wait_until("13:00:00")
    expect Peers.status("r1") == "on_site"
    expect Peers.report_has("r1", `"needs_manager":false,"arrived":true}`)

    Peers.complete("r1")
    expect is_reported_in(2s, "completed") and Peers.report_has("r1", `"arrived":true`)
  })
}

test "a withdrawal after the winner has arrived needs the manager at once, until they acknowledge" {
  with_services(() => {
    _ = start_and_assign("--stage 1m --patience 2m --poll 1s")
    wait(10m)
    Peers.arrive("r1", "ann")
    expect is_reported_in(2s, "on_site")
    wait(5m)
    Peers.withdraw("r1")
    expect is_reported_in(5s, "canceling") and Peers.told("r1") == "ann canceled, bo canceled"
    expect Peers.report_has("r1", `"overdue":[],"needs_manager":true,"arrived":true`)

    wait(1m)
    Peers.acknowledge("r1", "ann")
    expect is_reported_in(2s, "canceled")
    expect Peers.report_has("r1", `"needs_manager":false,"arrived":true`)
  })
}

test "an arrival that can't be read until after the completion is still reported" {
  with_services(() => {
    _ = start_and_assign("--stage 1m --patience 2m --poll 1s")
    set_call(:events, :status(503))
    Peers.arrive("r1", "ann")
    Peers.complete("r1")
    expect is_reported_in(2s, "completed") and not Peers.report_has("r1", "arrived")

    set_call(:events, :ok)
    expect becomes_true(35s, () => Peers.report_has("r1", `"arrived":true`))
    expect Peers.status("r1") == "completed"
  })
}

test "a winner who backs out is flagged, isn't replaced, and has to acknowledge a withdrawal" {
  with_services(() => {
    _ = start_worker("--stage 1m --patience 2m --poll 1s")
    expect is_reported_in(10s, "offering")
    for who in ["ann", "bo"] { Peers.accept("r1", who) }
    expect is_reported_in(10s, "assigned")
    Peers.acknowledge("r1", "bo")
    wait(5m)
    Peers.back_out("r1", "ann")
    expect is_reported_in(2s, "abandoned") and Peers.is_flagged("r1")
    expect Peers.report_has("r1", `"contractor":"ann"`)
    wait(5m)
    expect Peers.told("r1") == "ann awarded, bo canceled" and Peers.status("r1") == "abandoned"

    Peers.withdraw("r1")
    expect is_reported_in(2s, "canceling") and Peers.told("r1") == "ann canceled, bo canceled"
    expect consistently(2m - 2s, () => not Peers.is_flagged("r1"))
    expect becomes_true(4s, () => Peers.report_has("r1", `"overdue":["ann"]`))
    Peers.acknowledge("r1", "ann")
    expect is_reported_in(2s, "canceled")
  })
}

test "someone who backs out before a winner is chosen counts as having declined" {
  does_bo_accept = each(true, false)
  with_services(() => {
    work_for(5s, "--stage 1m --patience 2m")
    Peers.accept("r1", "ann")
    if does_bo_accept { Peers.accept("r1", "bo") } else { Peers.decline("r1", "bo") }
    Peers.back_out("r1", "ann")
    wait(10s)
    _ = start_worker("--stage 1m --patience 2m --poll 1s")
    wait(2s)
    if not does_bo_accept {
      expect Peers.told("r1") == "ann offered, bo offered, cy offered"
      return
    }

    expect Peers.told("r1") == "ann canceled, bo awarded"
    expect consistently(30s, () => Peers.report_has("r1", `"awaiting":["ann"]`))
    Peers.acknowledge("r1", "ann")
    expect becomes_true(2s, () => Peers.report_has("r1", `"awaiting":[]`))
  })
}

// ## The due time

test "a silent winner is late at the due time, which a stop and a new option don't move" {
  with_services(() => {
    process = accept_at_noon("--stage 1m --patience 2m --poll 1s --arrival 30m")
    since = checkpoint()
    wait_until("12:10:00")
    stop(process)
    wait_until("12:25:00")
    _ = start_worker("--stage 1m --patience 2m --poll 1s --arrival 2h")
    expect_late_from("12:30:00")

    wait_until("12:40:00")
    Peers.arrive("r1", "ann")
    expect is_reported_in(2s, "on_site") and not Peers.is_flagged("r1")
    expect since.outgoing_calls("PUT /repairs/r1/offers").is_empty()
  })
}

test "delays put off the due time once each, and by one allowance at most" {
  options = "--stage 1m --patience 2m --poll 1s --arrival 30m"
  with_services(() => {
    Peers.repairs["r1"].arrival_minutes = "10"
    process = accept_at_noon(options)
    expect is_due("assigned", "12:10:00")
    wait_until("12:05:00")
    Peers.delay("r1", "ann", 4)
    expect becomes_true(2s, () => is_due("assigned", "12:14:00"))
    stop(process)
    _ = start_worker(options)
    expect_late_from("12:14:00")

    wait_until("12:15:00")
    Peers.delay("r1", "ann", 45)
    expect becomes_true(2s, () => is_due("assigned", "12:20:00"))
    expect_late_from("12:20:00")
    report = Peers.repairs["r1"].report
    Peers.delay("r1", "ann", 5)
    expect consistently(10s, () => Peers.repairs["r1"].report == report)
  })
}

test "a winner is late even while the events or the approval can't be read" {
  call: Call = each(:events, :approval)
  with_services(() => {
    _ = accept_at_noon("--stage 1m --patience 2m --poll 1s --arrival 30m")
    set_call(call, :status(503))
    wait_until("12:29:00")
    expect is_reported_in(91s, "late") and is_due("late", "12:30:00")
  })
}

test "a winner is timed from the award's own reply, and not from their choice or another's reply" {
  options = "--stage 1m --patience 2m --poll 1s --arrival 30m"
  with_services(() => {
    process = start_worker(options)
    expect is_reported_in(10s, "offering")
    set_call(:notices, :status(503))
    Peers.accept("r1", "ann")
    expect is_reported_in(3m, "stalled") and not Peers.report_has("r1", `"due"`)
    stop(process)

    set_call(:notices, :ok)
    set_call(:notices_to("bo"), :stall)
    set_clock("12:00:00")
    _ = start_worker(options)
    expect is_reported_in(15s, "assigned") and Peers.report_has("r1", "T12:30:00Z")
  })
}

test "by default a winner has 2 hours, and one who is due far in the future can be resumed" {
  (option, due) =
    each(("", "2027-01-06T14:00:00Z"), ("--arrival 300000000h", "9999-12-31T23:59:59"))
  options = "--stage 1m --patience 2m"
  with_services(() => {
    work_for(1s, options)
    Peers.accept("r1", "ann")
    set_clock("12:00:00")
    process = start_worker(option)
    expect is_reported_in(10s, "assigned") and Peers.report_has("r1", due)
    stop(process)

    Peers.arrive("r1", "ann")
    _ = start_worker(options)
    expect is_reported_in(10s, "on_site")
  })
}

test "a repair that an older worker assigned is timed from when its winner was chosen" {
  with_services(() => {
    write_file("state/open/r1.json", assigned_by_older_worker)
    set_clock("12:10:00")
    process = start_worker("--stage 1m --patience 2m --poll 1s --arrival 30m")
    expect is_reported_in(2s, "assigned") and is_due("assigned", "12:30:00")
    Peers.repairs["r1"].events.push(("bo", "arrived"))
    Peers.delay("r1", "ann", -5)
    wait(3s)
    stop(process)

    _ = start_worker("--stage 1m --patience 2m --poll 1s --arrival 2h")
    wait(3s)
    expect Peers.repairs["r1"].revision == 4 and is_due("assigned", "12:30:00")
  })
}

test "a repair's own allowance is used if it's valid, and otherwise logged" {
  (minutes, due) = each(("10", "12:10:00"), (`"soon"`, "12:30:00"))
  with_services(() => {
    Peers.repairs["r1"].arrival_minutes = minutes
    process = accept_at_noon("--stage 1m --patience 2m --poll 1s --arrival 30m")
    expect is_due("assigned", due)
    expect process.stderr().contains("repair r1: ignored arrival_minutes") == (minutes != "10")
  })
}
