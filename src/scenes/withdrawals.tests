// Calling a repair off, and waiting for those who might still turn up.
import server/scenarios { Peers, becomes_true, checkpoint, consistently, read_file, wait }
import /src/fake_services { Services }
import /src/main { with_services }
import ./helpers { is_reported_in, is_told_in, set_call, start_worker, work_for }

with scenarios, Peers = Services {}

test "a withdrawal cancels the offers and ends the stages" {
  with_services(() => {
    _ = start_worker("--stage 1m --patience 2m")
    expect is_told_in(10s, "ann offered, bo offered")
    Peers.withdraw("r1")
    expect is_reported_in(15s, "canceled")

    since = checkpoint()
    wait(70s)
    expect Peers.told("r1") == "ann canceled, bo canceled"
    expect since.outgoing_calls("GET /repairs/r1").is_empty()
    expect read_file("state/open/r1.json") is none
  })
}

test "a repair that's withdrawn before the worker sees it is canceled with no offers" {
  with_services(() => {
    Peers.withdraw("r1")
    _ = start_worker("--stage 1m --patience 2m")
    expect is_reported_in(10s, "canceled") and Peers.told("r1") == ""
  })
}

test "an acceptance that's on its way holds up the cancellation, and silence is flagged" {
  with_services(() => {
    process = start_worker("--stage 1m --patience 2m")
    expect is_told_in(10s, "ann offered, bo offered")
    Peers.send_acceptance("r1", "ann")
    Peers.withdraw("r1")
    expect is_reported_in(10s, "canceling")
    wait(30s)
    Peers.receive_acceptance("r1", "ann")

    expect consistently(85s, () => Peers.status("r1") == "canceling" and not Peers.is_flagged("r1"))
    expect becomes_true(15s, () => Peers.is_flagged("r1"))
    expect Peers.report_has("r1", `"overdue":["ann"]`)
    expect process.stderr().contains("no word from ann, NEEDS MANAGER")

    Peers.acknowledge("r1", "ann")
    expect is_reported_in(10s, "canceled") and not Peers.is_flagged("r1")
  })
}

test "an acceptance that comes after a withdrawal can't win, even between a turn's two reads" {
  with_services(() => {
    _ = start_worker("--stage 1m --patience 2m")
    expect is_reported_in(10s, "offering")
    set_call(:events, :slow(2s))
    set_call(:approval, :slow(2s))

    // A turn and the wait after it now take 9 s, so these cover each part of one.
    wait(500ms + 1s * each(0..9))
    Peers.withdraw("r1")
    Peers.accept("r1", "ann")
    expect is_reported_in(20s, "canceling")
    expect Peers.told("r1") == "ann canceled, bo canceled" and Peers.repairs["r1"].winner is none
  })
}

test "offers that arrive after their cancellation don't reopen the repair" {
  with_services(() => {
    set_call(:notices, :late(25s))
    _ = start_worker("--stage 1m --patience 2m")
    wait(2s)
    Peers.withdraw("r1")
    set_call(:notices, :ok)
    wait(30s)
    expect Peers.status("r1") == "canceled" and Peers.told("r1") == "ann canceled, bo canceled"
  })
}

test "a withdrawal cuts short a large stage that's going out slowly" {
  with_services(() => {
    Peers.approve_for_crowd("r1", 40)
    set_call(:notices, :slow(6s))
    since = checkpoint()
    _ = start_worker("--stage 1m --patience 2m")
    wait(1s)
    Peers.withdraw("r1")
    expect is_reported_in(2m, "canceled")
    expect since.outgoing_calls("PUT").count(call => call.contains("offered")) == 8
  })
}

test "whatever fails while offers go out, a withdrawal cancels them all" {
  options = "--stage 1m --patience 2m"
  with_services(() => {
    simulate(() => {
      work_for(2s, options)
      Peers.withdraw("r1")
      work_for(7s, options)
    })

    work_for(7s, options)
    expect Peers.status("r1") == "canceled"
    expect Peers.told("r1") is "" | "ann canceled, bo canceled"
    expect read_file("state/open/r1.json") is none
    expect read_file("state/done/r1.json") is not none
  })
}

test "whatever fails, an accepted visit is canceled only once that's acknowledged" {
  options = "--stage 1m --patience 2m"
  with_services(() => {
    work_for(1s, options)
    Peers.send_acceptance("r1", "ann")
    Peers.withdraw("r1")
    simulate(() => {
      work_for(2s, options)
      Peers.receive_acceptance("r1", "ann")
      work_for(2s, options)
    })

    work_for(7s, options)
    expect Peers.status("r1") == "canceling"
    Peers.acknowledge("r1", "ann")
    work_for(1s, options)
    expect Peers.status("r1") == "canceled"
  })
}
