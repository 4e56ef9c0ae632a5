// These tests, and those in scenes/, run the real main against the fake services, on a simulated
// network, disk and clock.
import file_details
import system { FileTime }
import server/scenarios {
  HostProcess, PeerResponse, Peers, becomes_true, checkpoint, main_host, move_clock, peer_address,
  power_loss, read_file, remove_file, run_command, set_disk_fault, set_peer, wait, write_file,
}
import ./fake_services { Services }
import ./scenes/helpers {
  deny, is_reported_in, is_told_in, set_clock, start_and_assign, start_worker, stop, wait_until,
}

with scenarios, Peers = Services {}

// Runs a scene in which the repair r1 has been approved.
pub fn with_services(scene: fn()) {
  settings: [Str] = [
    "APPROVALS_URL={peer_address("approvals")}",
    "APPROVALS_TOKEN=approvals-token",
    "OFFERS_URL={peer_address("offers")}",
    "OFFERS_TOKEN=offers-token",
  ]
  Peers.approve("r1")
  scenarios.run(main, autostart: false, settings: settings, scene)
}

test "by default it looks every 5 s, a stage lasts 10 minutes and a silence 15" {
  with_services(() => {
    since = checkpoint()
    _ = start_worker()
    wait(58s)
    expect since.outgoing_calls("GET /repairs/r1/approval").size == 12
    wait(9m)
    expect Peers.told("r1") == "ann offered, bo offered"
    expect is_told_in(10s, "ann offered, bo offered, cy offered")

    Peers.accept("r1", "cy")
    Peers.withdraw("r1")
    wait(15m - 2s)
    expect not Peers.is_flagged("r1") and becomes_true(15s, () => Peers.is_flagged("r1"))
  })
}

test "a second worker on the same folder is refused" {
  with_services(() => {
    _ = start_worker("--stage 1m --patience 2m")
    wait(1s)
    second = run_command("--state state")
    expect second.exit_code == 1 and second.stderr.contains("another worker is using")
  })
}

test "a missing setting or a bad option exits with 2" {
  scenarios.run(main, autostart: false, () => {
    unset = run_command("--state state")
    expect unset.exit_code == 2 and unset.stderr.contains("APPROVALS_URL")
    too_short = run_command("--state state --stage 0s")
    expect too_short.exit_code == 2 and too_short.stderr.contains("longer than 0s")
  })
}

const day = 24h

fn set_age(name: Str, age: Duration) {
  main_host().run_function(() => {
    state = io.Folder.open_to_edit("state")
    file_details.set_metadata(state, name, modified: FileTime.of(Clock.now() - age))
    state.sync(name)  // Otherwise a power cut would bring the real date back.
  })
}

fn is_kept(id: Str) -> Bool { read_file("state/done/{id}.json") is not none }

// Has a worker complete r1 and cancel r2 and r3, and makes their files 31, 400 and 29 days old.
fn finish_three_repairs() {
  for id in ["r2", "r3"] {
    Peers.approve(id)
    Peers.withdraw(id)
  }

  process = start_and_assign("--stage 1m --patience 2m --poll 1s")
  Peers.complete("r1")
  expect becomes_true(5s, () => is_kept("r1"))
  stop(process)
  for (id, days) in [("r1", 31), ("r2", 400), ("r3", 29)] { set_age("done/{id}.json", day * days) }
}

test "files that are older than --keep are cleared out at the start, and logged once" {
  with_services(() => {
    finish_three_repairs()
    youngest = read_file("state/done/r3.json") else panic("r3 was finished")
    process = start_worker("--poll 1s --keep 30d")
    expect becomes_true(5s, () => not is_kept("r1") and not is_kept("r2"))
    wait(3m)
    stop(process)
    expect process.stderr() == "repair r1: cleared out\nrepair r2: cleared out\n"

    main_host().edit_disk(disk => disk.restart(0))
    expect not is_kept("r1") and read_file("state/done/r3.json") == youngest
  })
}

test "nothing is cleared out without --keep, or with one that's refused" {
  with_services(() => {
    finish_three_repairs()
    for keep in ["0s", "soon"] {
      refused = run_command("--state state --poll 1s --keep {keep}")
      expect refused.exit_code == 2 and refused.stderr.contains("--keep")
    }

    _ = start_worker("--stage 1m --patience 2m --poll 1s")
    wait(1h)
    expect ["r1", "r2", "r3"].all(is_kept)
  })
}

test "a file ages from when it was written to done/, even while the worker is stopped" {
  options = "--poll 1s --keep 1h"
  with_services(() => {
    set_clock("09:00:00")
    process = start_worker(options)
    expect is_reported_in(10s, "offering")
    Peers.accept("r1", "ann")
    expect is_reported_in(10s, "assigned")
    set_clock("12:00:00")
    Peers.complete("r1")
    expect becomes_true(2s, () => is_kept("r1"))
    wait_until("12:20:00")
    stop(process)

    wait_until("12:40:00")
    _ = start_worker(options)
    wait_until("12:59:59")
    expect is_kept("r1")
    wait_until("13:01:05")
    expect not is_kept("r1")
  })
}

test "clearing out leaves open repairs, other things in done/ and a file from the future" {
  with_services(() => {
    process = start_worker("--stage 1m --patience 2m --poll 1s")
    expect is_reported_in(4m, "unfilled")
    stop(process)
    others = ["done/notes.txt", "done/r2.json.bak", "done/R3.json", "done/r5.json"]
    for name in others { write_file("state/{name}", "") }
    main_host().run_function(() => io.make_folders("state/done/r4.json"))
    for name in others { set_age(name, day * 40) }
    for name in ["open/r1.json", "done/r4.json"] { set_age(name, day * 40) }
    set_age("done/r5.json", day * -365)

    clearer = start_worker("--poll 1s --keep 30d")
    wait(1h)
    expect others.all(name => read_file("state/{name}") is not none)
    expect main_host().edit_disk(disk => disk.is_folder("state/done/r4.json"))
    expect read_file("state/open/r1.json") is not none and clearer.stderr() == ""
    Peers.accept("r1", "ann")
    expect is_told_in(10s, "ann awarded, bo canceled, cy canceled, di canceled")
  })
}

test "a file that can't be deleted is logged and tried again, and holds up nothing" {
  with_services(() => {
    finish_three_repairs()
    deny(["state/done/r1.json"])
    process = start_worker("--poll 1s --keep 30d")
    expect becomes_true(5s, () => not is_kept("r2"))
    wait(20m)
    Peers.approve("r4")
    expect becomes_true(2s, () => Peers.told("r4") == "ann offered, bo offered")
    expect process.stderr()
      .contains(`repair r1: will retry: clearing out: "state/done/r1.json": access is denied`)
    expect is_kept("r1") and Peers.repairs.all((_, repair) => repair.alerts.is_empty())

    deny([])
    expect becomes_true(65s, () => not is_kept("r1"))
    expect process.stderr().count("repair r1: cleared out") == 1
  })
}

fn set_done_mode(mode: Int) {
  main_host().run_function(() => file_details.chmod("state/done", mode))
}

test "a done/ folder that can't be listed or changed is logged and tried again, with no alert" {
  (mode, subject) = each((0o300, "all repairs"), (0o500, "repair r2"))
  with_services(() => {
    finish_three_repairs()
    set_done_mode(mode)
    process = start_worker("--poll 1s --keep 30d")
    wait(20m)
    expect process.stderr().contains("{subject}: will retry: clearing out: ")
    expect not process.stderr().contains("cleared out")
    expect is_kept("r1") and Peers.repairs.all((_, repair) => repair.alerts.is_empty())

    set_done_mode(0o700)
    expect becomes_true(65s, () => not is_kept("r1") and not is_kept("r2"))
  })
}

// Moves r1's file to done/, as README.md advises for a damaged one. A move keeps a file's date.
fn set_aside(contents: Str) {
  write_file("state/done/r1.json", contents)
  set_age("done/r1.json", day * 40)
  remove_file("state/open/r1.json")
}

test "a file that was set aside stays until its repair has a final report, so that can't start over" {
  is_damaged = each(true, false)
  response = each(PeerResponse.ok, PeerResponse.status(503), PeerResponse.stall)
  with_services(() => {
    stop(start_and_assign("--stage 1m --patience 2m --poll 1s"))
    whole = read_file("state/open/r1.json") else panic("r1 was saved")
    set_aside(if is_damaged { whole[..40] } else { whole[..] })

    since = checkpoint()
    set_peer("approvals", response)
    process = start_worker("--poll 1s --keep 30d")
    wait(70s)
    set_peer("approvals", :ok)
    wait(70s)
    expect since.outgoing_calls("PUT").is_empty() and is_kept("r1")
    expect process.stderr().contains("repair r1: kept, since it may still be open")

    Peers.repairs["r1"].status = "canceled"
    expect becomes_true(65s, () => not is_kept("r1"))
  })
}

test "a repair that's finished by hand between two of its retries doesn't start over" {
  pause = 3s * each(0..10)
  with_services(() => {
    stop(start_and_assign("--stage 1m --patience 2m --poll 1s"))
    write_file("state/open/r1.json", "\{")
    _ = start_worker("--poll 1s --keep 30d")
    wait(1m + pause)

    since = checkpoint()
    set_aside("\{")
    Peers.repairs["r1"].status = "canceled"
    wait(65s)
    expect since.outgoing_calls("PUT").is_empty() and not is_kept("r1")
  })
}

test "a finished repair's file stays while its id is listed as open again" {
  with_services(() => {
    finish_three_repairs()
    Peers.approve("r1")
    _ = start_worker("--poll 1s --keep 30d")
    wait(70s)
    expect Peers.told("r1") == "" and is_kept("r1") and not is_kept("r2")
  })
}

test "finished repairs are cleared out even if the approvals service is down" {
  response = each(PeerResponse.status(503), PeerResponse.stall)
  with_services(() => {
    finish_three_repairs()
    set_peer("approvals", response)
    _ = start_worker("--poll 1s --keep 30d")
    expect becomes_true(5s, () => not is_kept("r1") and not is_kept("r2"))
  })
}

// test/run.py has 20,000 files, but a real disk can clear those before anything is kept waiting.
test "no cancellation, offer, award or stop waits for a backlog, even if syncs are slow" {
  set_time_limit(120s)
  options = "--poll 1s --keep 30d"
  with_services(() => {
    finish_three_repairs()
    Peers.approve("r4")
    process = start_worker("--stage 1m --patience 2m --poll 1s")
    wait(1s)
    Peers.accept("r4", "ann")
    wait(2s)
    stop(process)
    contents = read_file("state/done/r1.json") else panic("r1 was finished")
    backlog = List.filled_by(2000, n => "old{n}")
    for id in backlog { write_file("state/done/{id}.json", contents) }
    move_clock(day * 31)

    Peers.withdraw("r4")
    Peers.approve("r5")
    set_disk_fault(:slow(20ms))
    clearer = start_worker(options)
    expect becomes_true(1s, () => Peers.told("r4") == "ann canceled, bo canceled")
    expect becomes_true(1s, () => Peers.told("r5") == "ann offered, bo offered")
    Peers.accept("r5", "bo")
    expect becomes_true(2s, () => Peers.told("r5") == "ann canceled, bo awarded")
    stop(clearer)
    expect 0 < backlog.count(id => is_kept(id)) < backlog.size

    _ = start_worker(options)
    wait(20s)
    expect not backlog.any(id => is_kept(id))
  })
}

test "whatever fails, the old files go in the end, and no others do" {
  options = "--poll 1s --keep 30d"
  with_services(() => {
    finish_three_repairs()
    Peers.approve("r1")
    set_aside("\{")
    simulate(() => {
      process = start_worker(options)
      wait(3s)
      process.signal(:term)
      expect process.wait_for_exit(15s) is not none
    })

    _ = start_worker(options)
    wait(5s)
    expect is_kept("r1") and not is_kept("r2") and is_kept("r3") and Peers.told("r1") == ""
  })
}

// The pauses, and the waits at the end of a story, go by these.
const story_options = "--stage 1m --patience 2m"

type Plumber = ann | bo | cy | di

type Action =
  | accept(Plumber)
  | accept_slowly(Plumber)  // The acceptance stays on its way until `acceptances_arrive`.
  | acceptances_arrive
  | decline(Plumber)
  | acknowledge(Plumber)
  | arrive
  | delay(Plumber, minutes: Int)
  | back_out(Plumber)
  | withdraw
  | complete
  | stop
  | kill
  | cut_power
  | set_approvals(Health)
  | set_offers(Health)

table Health | response: PeerResponse {
  well       | :ok
  flaky      | :flaky(50)
  down       | :down
}

table Pause | time: Duration {
  instant   | 0s
  one_poll  | 6s
  one_stage | 65s
}

type Story = List<(Action, Pause)> where it.size <= 12

fn is_winner_expected() -> Bool {
  repair = Peers.repairs["r1"]
  repair.winner is some(winner) and repair.may_turn_up.has(winner)
}

// Returns the status that goes with what the winner has done, while the repair isn't over.
fn winners_status(is_past_due: Bool) -> Str {
  repair = Peers.repairs["r1"]
  if repair.has_winner_sent("backed_out") { return "abandoned" }
  if repair.has_winner_sent("arrived") { return "on_site" }
  if is_past_due { "late" } else { "assigned" }
}

// An action does nothing if the person couldn't take it yet, or any longer.
fn act(action: Action, edit process: HostProcess) {
  is_approved = Peers.repairs["r1"].approval == "approved"
  may_send_news =
    is_approved or (Peers.repairs["r1"].approval == "withdrawn" and is_winner_expected())
  match action {
    :accept(who) => if Peers.may_answer("r1", who.name) { Peers.accept("r1", who.name) }
    :accept_slowly(who) => if Peers.may_answer("r1", who.name) {
      Peers.send_acceptance("r1", who.name)
    }
    :acceptances_arrive => Peers.receive_acceptances("r1")
    :decline(who) => if Peers.may_answer("r1", who.name) { Peers.decline("r1", who.name) }
    :acknowledge(who) => if Peers.repairs["r1"].notices.get(who.name) == "canceled" {
      Peers.acknowledge("r1", who.name)
    }
    :withdraw => if is_approved { Peers.withdraw("r1") }
    :arrive => if may_send_news and Peers.repairs["r1"].winner is some(who) {
      Peers.arrive("r1", who)
    }
    :delay(who, minutes) => Peers.delay("r1", who.name, minutes)
    :back_out(who) => if may_send_news and Peers.repairs["r1"].events.has((who.name, "accepted")) {
      Peers.back_out("r1", who.name)
    }
    :complete => if is_approved and Peers.status("r1") == winners_status(false) {
      Peers.complete("r1")
    }
    :stop | :kill => {
      process.signal(if action is :stop { :term } else { :kill })
      expect process.wait_for_exit(15s) is not none
      process = start_worker(story_options)
    }
    :cut_power => {
      power_loss()
      process = start_worker(story_options)
    }
    :set_approvals(health) => set_peer("approvals", health.response, optional: true)
    :set_offers(health) => set_peer("offers", health.response, optional: true)
  }
}

// Says how r1 has to stand once the failures are over and every wait has run out. It goes only by
// what the people did.
fn expect_fair_ending(is_past_due: Bool) {
  repair = Peers.repairs["r1"]

  // Someone who backed out was passed over, unless the worker had chosen them by then.
  first_to_accept = repair.events
    .first_where(((who, kind)) => {
      kind == "accepted" and (repair.chosen == who or not repair.events.has((who, "backed_out")))
    })
    .map(event => event.0)
  if repair.approval == "approved" and first_to_accept is none {
    expect Peers.told("r1") == "ann offered, bo offered, cy offered, di offered"
    expect repair.status == "unfilled" and Peers.is_flagged("r1")
    return
  }

  has_left = repair.has_winner_sent("backed_out")
  has_come = repair.has_winner_sent("arrived")
  is_called_off = repair.approval == "withdrawn" or (repair.approval == "completed" and has_left)
  wanted = if is_called_off { none } else { first_to_accept }
  expect repair.winner == first_to_accept or ((is_called_off or has_left) and repair.winner is none)
  for contractor, notice in repair.notices {
    expect notice
      == if wanted != contractor {
        "canceled"
      } else if repair.winner is none {
        "offered"
      } else {
        "awarded"
      }
  }

  is_anyone_silent = repair.may_turn_up.any(contractor => wanted != contractor)
  expect repair.status
    == if is_called_off {
      if is_anyone_silent { "canceling" } else { "canceled" }
    } else if repair.approval == "completed" and not is_anyone_silent {
      "completed"
    } else {
      winners_status(is_past_due and repair.approval == "approved")
    }

  expect Peers.is_flagged("r1") == (is_anyone_silent or repair.status is "late" | "abandoned")
  expect Peers.report_has("r1", `"arrived":true`) == has_come
  expect Peers.report_has("r1", `"due"`) == (repair.status is "assigned" | "late")
}

fn play(story: [(Action, Pause)]) {
  with_services(() => {
    var process = start_worker(story_options)
    expect is_reported_in(10s, "offering")
    for (action, pause) in story {
      act(action, edit process)
      wait(pause.time)
    }

    for service in ["approvals", "offers"] { set_peer(service, :ok, optional: true) }
    Peers.receive_acceptances("r1")
    wait(5m)
    expect_fair_ending(false)

    // That's two allowances, so no delay can still be running.
    move_clock(4h)
    wait(6s)
    expect_fair_ending(true)

    // Whatever came before, the repair can still be called off for good.
    act(:withdraw, edit process)
    wait(10s)
    for who in Plumber.all { act(:acknowledge(who), edit process) }
    wait(10s)
    expect_fair_ending(true)
    expect read_file("state/done/r1.json") is not none
  })
}

test "whatever people do and whatever fails, a repair ends as it should" (story: Story) {
  set_time_limit(120s)
  play(story)
}

test "whatever follows an acceptance, and whatever fails, a repair ends as it should" (
  story: Story,
) {
  set_time_limit(120s)
  var whole: List<(Action, Pause)> = [(:accept(:ann), :one_poll)]
  whole.extend(story)
  play(whole)
}
