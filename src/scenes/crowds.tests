// Someone who has accepted doesn't wait for the notices to the others.
import server/scenarios { PeerResponse, Peers, becomes_true, wait }
import /src/fake_services { Services }
import /src/main { with_services }
import ./helpers { Tenths, set_call, start_worker }

with scenarios, Peers = Services {}

// How ann comes to be owed a notice.
table Occasion          | notice: Str {
  accepts               | "awarded"
  accepts_with_everyone | "awarded"
  award_is_retried      | "awarded"
  withdrawn_at_once     | "canceled"
  withdrawn_later       | "canceled"
  withdrawn_earlier     | "canceled"
}

// Approves a repair whose only stage has ann and this many others.
fn approve_with_crowd(id: Str, size: Size) {
  Peers.approve_for_crowd(id, size)
  Peers.repairs[id].contractors.push(`{"id": "ann", "trades": ["plumbing"], "tier": 1}`)
}

fn set_crowds_notices(id: Str, response: PeerResponse) {
  for who in Peers.repairs[id].notices.keys() {
    if who != "ann" { set_call(:notices_to(who), response, id, optional: true) }
  }
}

fn is_ann_told(id: Str, notice: Str) -> Bool { Peers.repairs[id].notices.get("ann") == notice }

fn is_crowd_told(id: Str, size: Size, notice: Str) -> Bool {
  Peers.repairs[id].notices.count((who, told) => who != "ann" and told == notice) == size
}

test "ten awards or cancellations don't wait for crowds whose notices are slow" {
  set_time_limit(120s)
  (size, response) = each((30, PeerResponse.stall), (200, PeerResponse.slow(2s)))
  notice = each("awarded", "canceled")
  ids = List.filled_by(10, n => "r{n}")
  with_services(() => {
    for id in ids { approve_with_crowd(id, size) }
    _ = start_worker()
    wait(11s)
    for id in ids {
      expect is_crowd_told(id, size, "offered")
      set_crowds_notices(id, response)
      Peers.accept(id, "ann")
      if notice == "canceled" { Peers.withdraw(id) }
    }

    expect becomes_true(10s, () => ids.all(id => is_ann_told(id, notice)))
    wait(1s)
    for id in ids { set_crowds_notices(id, :ok) }
    expect becomes_true(20s, () => ids.all(id => is_crowd_told(id, size, "canceled")))
  })
}

test "however and whenever she's owed a notice, one who accepted has it within a poll" (
  tenths: Tenths,
) {
  set_time_limit(120s)
  occasion = each(Occasion.all)
  response = each(PeerResponse.stall, PeerResponse.slow(9s), PeerResponse.status(500))
  with_services(() => {
    approve_with_crowd("r1", 20)
    _ = start_worker("--stage 1m --patience 2m --poll 1s")
    wait(500ms)
    set_crowds_notices("r1", response)
    Peers.send_acceptance("r1", "ann")
    if occasion is :withdrawn_earlier {
      Peers.withdraw("r1")
      wait(200ms * tenths)
    }

    Peers.receive_acceptance("r1", "ann")
    match occasion {
      :accepts_with_everyone => for n in 0..20 { Peers.accept("r1", "p{n}") }
      :award_is_retried => {
        set_call(:notices_to("ann"), :status(500))
        wait(1s)
        set_call(:notices_to("ann"), :ok)
      }
      :withdrawn_later => wait(200ms * tenths)
      else => {}
    }

    if occasion.notice == "canceled" { Peers.withdraw("r1") }
    wait(1500ms)
    expect is_ann_told("r1", occasion.notice)

    set_crowds_notices("r1", :ok)
    expect becomes_true(45s, () => is_crowd_told("r1", 20, "canceled"))
  })
}

test "the others get their cancellations even if notices to those who accepted keep failing" {
  response = each(PeerResponse.stall, PeerResponse.status(500))
  with_services(() => {
    approve_with_crowd("r1", 20)
    _ = start_worker("--stage 1m --patience 2m")
    wait(1s)
    set_crowds_notices("r1", response)
    for n in 0..20 { Peers.accept("r1", "p{n}") }
    expect becomes_true(6s, () => is_ann_told("r1", "canceled"))
  })
}
