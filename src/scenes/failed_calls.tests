// Calls that fail or hang, and replies that make no sense.
import json
import server/scenarios { Peers, becomes_true, checkpoint, consistently, set_peer, wait }
import /src/fake_services { Services }
import /src/main { with_services }
import ./helpers { Call, is_reported_in, is_told_in, set_call, start_worker }

with scenarios, Peers = Services {}

// Approves more repairs than there are turns, makes one of their calls hang, and starts the worker.
fn start_with_hanging_repairs(call: Call, options: Str) {
  for n in 0..100 {
    Peers.approve_for_crowd("sick{n}", 1)
    set_call(call, :stall, "sick{n}")
  }

  _ = start_worker(options)
  wait(45s)  // By now each has had its first turn.
}

// ## Retries

test "a failed call is retried without end, after waits that grow from 1 s to 30 s at most" {
  with_services(() => {
    set_call(:notices, :status(503))
    since = checkpoint()
    _ = start_worker("--stage 1m --patience 2m")
    wait(20m)

    tries = since.outgoing_calls("PUT /repairs/r1/offers/ann")
    waits = List.filled_by(tries.size - 1, n => Duration.from_ms(tries[n + 1].at - tries[n].at))
    expect waits[0] <= 1s and waits.all(time => time <= 30s)
    expect waits.sum(time => time.ms()) >= (20m - 30s).ms()
    expect waits.size < 120  // So they average over 10 s, and a sick service isn't hammered.
  })
}

test "while the approval can't be read, nobody is offered or given the job" {
  with_services(() => {
    _ = start_worker("--stage 1m --patience 2m")
    expect is_reported_in(10s, "offering")
    set_peer("approvals", each(:down, :status(404)))
    Peers.accept("r1", "ann")
    expect consistently(70s, () => Peers.told("r1") == "ann offered, bo offered")

    set_peer("approvals", :ok)
    expect is_told_in(35s, "ann awarded, bo canceled")
  })
}

test "an offer that's waiting for its retry doesn't go out while the approval can't be read" {
  with_services(() => {
    set_call(:notices, :status(503))
    _ = start_worker("--stage 1m --patience 2m")
    expect is_reported_in(10s, "offering")
    set_peer("approvals", :down)
    set_call(:notices, :ok)
    expect consistently(45s, () => Peers.told("r1") == "")

    set_peer("approvals", :ok)
    expect becomes_true(35s, () => Peers.told("r1").starts_with("ann offered, bo offered"))
  })
}

test "while the approval can't be read, an award's retry waits and a cancellation's doesn't" {
  with_services(() => {
    _ = start_worker("--stage 1m --patience 2m")
    expect is_reported_in(10s, "offering")
    set_call(:notices, :status(503))
    Peers.accept("r1", "ann")
    expect becomes_true(10s, () => Peers.report_has("r1", `"contractor":"ann"`))
    set_peer("approvals", :down)
    set_call(:notices, :ok)
    wait(70s)
    expect Peers.told("r1") == "ann offered, bo canceled"

    set_peer("approvals", :ok)
    expect is_told_in(35s, "ann awarded, bo canceled")
  })
}

test "while the offers service is down, the manager is told and a cancellation isn't final" {
  with_services(() => {
    since = checkpoint()
    _ = start_worker("--stage 1m --patience 2m")
    expect is_reported_in(10s, "offering")
    set_peer("offers", :status(503))
    expect becomes_true(4m, () => Peers.status("r1") == "stalled" and Peers.is_flagged("r1"))
    Peers.withdraw("r1")
    expect becomes_true(4m, () => Peers.status("r1") == "canceling" and Peers.is_flagged("r1"))

    set_peer("offers", :ok)
    expect is_reported_in(40s, "canceled")
    expect since.was_logged("repair r1: will retry: reading the offers' events")
    expect since.places_reached("offers-token") == [:peer("offers")]
  })
}

// ## Calls that hang

test "a repair whose calls hang doesn't hold up another" {
  with_services(() => {
    set_call(:notices, :stall)
    _ = start_worker("--stage 1m --patience 2m")
    wait(1s)
    Peers.approve("r2")
    expect becomes_true(5s, () => Peers.told("r2") == "ann offered, bo offered")
  })
}

test "many repairs whose offers hang don't hold up a new one" {
  with_services(() => {
    start_with_hanging_repairs(:notices, "--stage 1m --patience 2m")
    Peers.approve("r2")
    expect becomes_true(6s, () => Peers.told("r2") == "ann offered, bo offered")
  })
}

test "whichever call hangs for many repairs, a healthy one is awarded and canceled on time" {
  call: Call = each(:details, :approval, :report, :events, :notices)
  with_services(() => {
    start_with_hanging_repairs(call, "--stage 1m --patience 2m")
    Peers.accept("r1", "ann")
    expect is_told_in(6s, "ann awarded, bo canceled")
    Peers.withdraw("r1")
    expect is_told_in(6s, "ann canceled, bo canceled")
  })
}

// ## Odd replies

test "a finished repair isn't started over if its id is used again" {
  with_services(() => {
    Peers.withdraw("r1")
    process = start_worker("--stage 1m --patience 2m")
    expect is_reported_in(10s, "canceled")
    Peers.approve("r1")
    wait(15s)
    expect Peers.told("r1") == "" and process.stderr().contains("already finished")
  })
}

test "a listed entry that isn't a string is logged and skipped" {
  with_services(() => {
    Peers.listing = `{"open": [1042, null, "r1", {"id": "r2"}]}`
    since = checkpoint()
    process = start_worker("--stage 1m --patience 2m")
    wait(4s)
    expect Peers.told("r1") == "ann offered, bo offered"
    expect process.stderr().count(": invalid id") == 3
    expect process.stderr().contains("repair 1042: invalid id")
    for id in ["1042", "null", "r2"] { expect since.outgoing_calls("GET /repairs/{id}").is_empty() }
  })
}

test "whatever else is listed, a sound repair is offered" (odd: json.Sample, is_first: Bool) {
  var entries: List<Text> = [`"r1"`]
  entries.insert(if is_first { 0 } else { 1 }, json.encode(odd.tree()))
  with_services(() => {
    Peers.listing = json.object().raw_list("open", entries).finish()
    _ = start_worker("--stage 1m --patience 2m")
    expect is_told_in(10s, "ann offered, bo offered")
  })
}

test "a listing that isn't a list is a failed call" {
  with_services(() => {
    Peers.listing = each(`{"open": "r1"}`, `{"open": null}`, `{}`)
    process = start_worker("--stage 1m --patience 2m")
    wait(5s)
    expect Peers.told("r1") == "" and process.stderr().count("all repairs: will retry") > 1

    Peers.listing = none
    expect is_told_in(10s, "ann offered, bo offered")
  })
}

test "an electrician with a bad id doesn't keep a burst pipe from the plumbers" {
  with_services(() => {
    Peers.repairs["r1"].contractors.push(`{"id": "Volt & Co", "trades": ["electrical"], "tier": 1}`)
    process = start_worker("--stage 1m --patience 2m")
    expect is_told_in(10s, "ann offered, bo offered")
    expect process.stderr().contains("repair r1: skipped a contractor")
  })
}
