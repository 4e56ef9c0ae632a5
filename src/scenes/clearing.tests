// Clearing out old files, with --keep.
import file_details
import io
import system { FileTime }
import server/scenarios {
  PeerResponse, Peers, becomes_true, checkpoint, main_host, move_clock, read_file, remove_file,
  run_command, set_disk_fault, set_peer, wait, write_file,
}
import /src/fake_services { Services }
import /src/main { with_services }
import ./helpers {
  deny, is_reported_in, is_told_in, set_clock, start_and_assign, start_worker, stop, wait_until,
}

with scenarios, Peers = Services {}

const day = 24h

fn set_age(name: Str, age: Duration) {
  main_host().run_function(() => {
    state = io.Folder.open_to_edit("state")
    file_details.set_metadata(state, name, modified: FileTime.of(Clock.now() - age))
    state.sync(name)  // Otherwise a power cut would bring the real date back.
  })
}

fn is_kept(id: Str) -> Bool { read_file("state/done/{id}.json") is not none }

// Has a worker complete r1 and cancel r2 and r3, and makes their files 31, 400 and 29 days old.
fn finish_three_repairs() {
  for id in ["r2", "r3"] {
    Peers.approve(id)
    Peers.withdraw(id)
  }

  process = start_and_assign("--stage 1m --patience 2m --poll 1s")
  Peers.complete("r1")
  expect becomes_true(5s, () => is_kept("r1"))
  stop(process)
  for (id, days) in [("r1", 31), ("r2", 400), ("r3", 29)] { set_age("done/{id}.json", day * days) }
}

fn set_done_mode(mode: Int) {
  main_host().run_function(() => file_details.chmod("state/done", mode))
}

// Moves r1's file to done/, as README.md advises for a damaged one. A move keeps a file's date.
fn set_aside(contents: Str) {
  write_file("state/done/r1.json", contents)
  set_age("done/r1.json", day * 40)
  remove_file("state/open/r1.json")
}

test "files that are older than --keep are cleared out at the start, and logged once" {
  with_services(() => {
    finish_three_repairs()
    youngest = read_file("state/done/r3.json") else panic("r3 was finished")
    process = start_worker("--poll 1s --keep 30d")
    expect becomes_true(5s, () => not is_kept("r1") and not is_kept("r2"))
    wait(3m)
    stop(process)
    expect process.stderr() == "repair r1: cleared out\nrepair r2: cleared out\n"

    main_host().edit_disk(disk => disk.restart(0))
    expect not is_kept("r1") and read_file("state/done/r3.json") == youngest
  })
}

test "nothing is cleared out without --keep, or with one that's refused" {
  with_services(() => {
    finish_three_repairs()
    for keep in ["0s", "soon"] {
      refused = run_command("--state state --poll 1s --keep {keep}")
      expect refused.exit_code == 2 and refused.stderr.contains("--keep")
    }

    _ = start_worker("--stage 1m --patience 2m --poll 1s")
    wait(1h)
    expect ["r1", "r2", "r3"].all(is_kept)
  })
}

test "a file ages from when it was written to done/, even while the worker is stopped" {
  options = "--poll 1s --keep 1h"
  with_services(() => {
    set_clock("09:00:00")
    process = start_worker(options)
    expect is_reported_in(10s, "offering")
    Peers.accept("r1", "ann")
    expect is_reported_in(10s, "assigned")
    set_clock("12:00:00")
    Peers.complete("r1")
    expect becomes_true(2s, () => is_kept("r1"))
    wait_until("12:20:00")
    stop(process)

    wait_until("12:40:00")
    _ = start_worker(options)
    wait_until("12:59:59")
    expect is_kept("r1")
    wait_until("13:01:05")
    expect not is_kept("r1")
  })
}

test "clearing out leaves open repairs, other things in done/ and a file from the future" {
  with_services(() => {
    process = start_worker("--stage 1m --patience 2m --poll 1s")
    expect is_reported_in(4m, "unfilled")
    stop(process)
    others = ["done/notes.txt", "done/r2.json.bak", "done/R3.json", "done/r5.json"]
    for name in others { write_file("state/{name}", "") }
    main_host().run_function(() => io.make_folders("state/done/r4.json"))
    for name in others { set_age(name, day * 40) }
    for name in ["open/r1.json", "done/r4.json"] { set_age(name, day * 40) }
    set_age("done/r5.json", day * -365)

    clearer = start_worker("--poll 1s --keep 30d")
    wait(1h)
    expect others.all(name => read_file("state/{name}") is not none)
    expect main_host().edit_disk(disk => disk.is_folder("state/done/r4.json"))
    expect read_file("state/open/r1.json") is not none and clearer.stderr() == ""
    Peers.accept("r1", "ann")
    expect is_told_in(10s, "ann awarded, bo canceled, cy canceled, di canceled")
  })
}

test "a file that can't be deleted is logged and tried again, and holds up nothing" {
  with_services(() => {
    finish_three_repairs()
    deny(["state/done/r1.json"])
    process = start_worker("--poll 1s --keep 30d")
    expect becomes_true(5s, () => not is_kept("r2"))
    wait(20m)
    Peers.approve("r4")
    expect becomes_true(2s, () => Peers.told("r4") == "ann offered, bo offered")
    expect process.stderr()
      .contains(`repair r1: will retry: clearing out: "state/done/r1.json": access is denied`)
    expect is_kept("r1") and Peers.repairs.all((_, repair) => repair.alerts.is_empty())

    deny([])
    expect becomes_true(65s, () => not is_kept("r1"))
    expect process.stderr().count("repair r1: cleared out") == 1
  })
}

test "a done/ folder that can't be listed or changed is logged and tried again, with no alert" {
  (mode, subject) = each((0o300, "all repairs"), (0o500, "repair r2"))
  with_services(() => {
    finish_three_repairs()
    set_done_mode(mode)
    process = start_worker("--poll 1s --keep 30d")
    wait(20m)
    expect process.stderr().contains("{subject}: will retry: clearing out: ")
    expect not process.stderr().contains("cleared out")
    expect is_kept("r1") and Peers.repairs.all((_, repair) => repair.alerts.is_empty())

    set_done_mode(0o700)
    expect becomes_true(65s, () => not is_kept("r1") and not is_kept("r2"))
  })
}

test "a file that was set aside stays until its repair has a final report, so that can't start over" {
  is_damaged = each(true, false)
  response = each(PeerResponse.ok, PeerResponse.status(503), PeerResponse.stall)
  with_services(() => {
    stop(start_and_assign("--stage 1m --patience 2m --poll 1s"))
    whole = read_file("state/open/r1.json") else panic("r1 was saved")
    set_aside(if is_damaged { whole[..40] } else { whole[..] })

    since = checkpoint()
    set_peer("approvals", response)
    process = start_worker("--poll 1s --keep 30d")
    wait(70s)
    set_peer("approvals", :ok)
    wait(70s)
    expect since.outgoing_calls("PUT").is_empty() and is_kept("r1")
    expect process.stderr().contains("repair r1: kept, since it may still be open")

    Peers.repairs["r1"].status = "canceled"
    expect becomes_true(65s, () => not is_kept("r1"))
  })
}

test "a repair that's finished by hand between two of its retries doesn't start over" {
  pause = 3s * each(0..10)
  with_services(() => {
    stop(start_and_assign("--stage 1m --patience 2m --poll 1s"))
    write_file("state/open/r1.json", "\{")
    _ = start_worker("--poll 1s --keep 30d")
    wait(1m + pause)

    since = checkpoint()
    set_aside("\{")
    Peers.repairs["r1"].status = "canceled"
    wait(65s)
    expect since.outgoing_calls("PUT").is_empty() and not is_kept("r1")
  })
}

test "a finished repair's file stays while its id is listed as open again" {
  with_services(() => {
    finish_three_repairs()
    Peers.approve("r1")
    _ = start_worker("--poll 1s --keep 30d")
    wait(70s)
    expect Peers.told("r1") == "" and is_kept("r1") and not is_kept("r2")
  })
}

test "finished repairs are cleared out even if the approvals service is down" {
  response = each(PeerResponse.status(503), PeerResponse.stall)
  with_services(() => {
    finish_three_repairs()
    set_peer("approvals", response)
    _ = start_worker("--poll 1s --keep 30d")
    expect becomes_true(5s, () => not is_kept("r1") and not is_kept("r2"))
  })
}

// test/run.py has 20,000 files, but a real disk can clear those before anything is kept waiting.
test "no cancellation, offer, award or stop waits for a backlog, even if syncs are slow" {
  set_time_limit(120s)
  options = "--poll 1s --keep 30d"
  with_services(() => {
    finish_three_repairs()
    Peers.approve("r4")
    process = start_worker("--stage 1m --patience 2m --poll 1s")
    wait(1s)
    Peers.accept("r4", "ann")
    wait(2s)
    stop(process)
    contents = read_file("state/done/r1.json") else panic("r1 was finished")
    backlog = List.filled_by(2000, n => "old{n}")
    for id in backlog { write_file("state/done/{id}.json", contents) }
    move_clock(day * 31)

    Peers.withdraw("r4")
    Peers.approve("r5")
    set_disk_fault(:slow(20ms))
    clearer = start_worker(options)
    expect becomes_true(1s, () => Peers.told("r4") == "ann canceled, bo canceled")
    expect becomes_true(1s, () => Peers.told("r5") == "ann offered, bo offered")
    Peers.accept("r5", "bo")
    expect becomes_true(2s, () => Peers.told("r5") == "ann canceled, bo awarded")
    stop(clearer)
    expect 0 < backlog.count(id => is_kept(id)) < backlog.size

    _ = start_worker(options)
    wait(20s)
    expect not backlog.any(id => is_kept(id))
  })
}

test "whatever fails, the old files go in the end, and no others do" {
  options = "--poll 1s --keep 30d"
  with_services(() => {
    finish_three_repairs()
    Peers.approve("r1")
    set_aside("\{")
    simulate(() => {
      process = start_worker(options)
      wait(3s)
      process.signal(:term)
      expect process.wait_for_exit(15s) is not none
    })

    _ = start_worker(options)
    wait(5s)
    expect is_kept("r1") and not is_kept("r2") and is_kept("r3") and Peers.told("r1") == ""
  })
}
