// Generated stories of what people do and what fails, each checked by how it ends.
import server/scenarios {
  HostProcess, PeerResponse, Peers, move_clock, power_loss, read_file, set_peer, wait,
}
import /src/fake_services { Services }
import /src/main { with_services }
import ./helpers { is_reported_in, start_worker }

with scenarios, Peers = Services {}

// The pauses, and the waits at the end of a story, go by these.
const story_options = "--stage 1m --patience 2m"

type Plumber = ann | bo | cy | di

type Action =
  | accept(Plumber)
  | accept_slowly(Plumber)  // The acceptance stays on its way until `acceptances_arrive`.
  | acceptances_arrive
  | decline(Plumber)
  | acknowledge(Plumber)
  | arrive
  | delay(Plumber, minutes: Int)
  | back_out(Plumber)
  | withdraw
  | complete
  | stop
  | kill
  | cut_power
  | set_approvals(Health)
  | set_offers(Health)

table Health | response: PeerResponse {
  well       | :ok
  flaky      | :flaky(50)
  down       | :down
}

table Pause | time: Duration {
  instant   | 0s
  one_poll  | 6s
  one_stage | 65s
}

type Story = List<(Action, Pause)> where it.size <= 12

fn is_winner_expected() -> Bool {
  repair = Peers.repairs["r1"]
  repair.winner is some(winner) and repair.may_turn_up.has(winner)
}

// Returns the status that goes with what the winner has done, while the repair isn't over.
fn winners_status(is_past_due: Bool) -> Str {
  repair = Peers.repairs["r1"]
  if repair.has_winner_sent("backed_out") { return "abandoned" }
  if repair.has_winner_sent("arrived") { return "on_site" }
  if is_past_due { "late" } else { "assigned" }
}

// An action does nothing if the person couldn't take it yet, or any longer.
fn act(action: Action, edit process: HostProcess) {
  is_approved = Peers.repairs["r1"].approval == "approved"
  may_send_news =
    is_approved or (Peers.repairs["r1"].approval == "withdrawn" and is_winner_expected())
  match action {
    :accept(who) => if Peers.may_answer("r1", who.name) { Peers.accept("r1", who.name) }
    :accept_slowly(who) => if Peers.may_answer("r1", who.name) {
      Peers.send_acceptance("r1", who.name)
    }
    :acceptances_arrive => Peers.receive_acceptances("r1")
    :decline(who) => if Peers.may_answer("r1", who.name) { Peers.decline("r1", who.name) }
    :acknowledge(who) => if Peers.repairs["r1"].notices.get(who.name) == "canceled" {
      Peers.acknowledge("r1", who.name)
    }
    :withdraw => if is_approved { Peers.withdraw("r1") }
    :arrive => if may_send_news and Peers.repairs["r1"].winner is some(who) {
      Peers.arrive("r1", who)
    }
    :delay(who, minutes) => Peers.delay("r1", who.name, minutes)
    :back_out(who) => if may_send_news and Peers.repairs["r1"].events.has((who.name, "accepted")) {
      Peers.back_out("r1", who.name)
    }
    :complete => if is_approved and Peers.status("r1") == winners_status(false) {
      Peers.complete("r1")
    }
    :stop | :kill => {
      process.signal(if action is :stop { :term } else { :kill })
      expect process.wait_for_exit(15s) is not none
      process = start_worker(story_options)
    }
    :cut_power => {
      power_loss()
      process = start_worker(story_options)
    }
    :set_approvals(health) => set_peer("approvals", health.response, optional: true)
    :set_offers(health) => set_peer("offers", health.response, optional: true)
  }
}

// Says how r1 has to stand once the failures are over and every wait has run out. It goes only by
// what the people did.
fn expect_fair_ending(is_past_due: Bool) {
  repair = Peers.repairs["r1"]

  // Someone who backed out was passed over, unless the worker had chosen them by then.
  first_to_accept = repair.events
    .first_where(((who, kind)) => {
      kind == "accepted" and (repair.chosen == who or not repair.events.has((who, "backed_out")))
    })
    .map(event => event.0)
  if repair.approval == "approved" and first_to_accept is none {
    expect Peers.told("r1") == "ann offered, bo offered, cy offered, di offered"
    expect repair.status == "unfilled" and Peers.is_flagged("r1")
    return
  }

  has_left = repair.has_winner_sent("backed_out")
  has_come = repair.has_winner_sent("arrived")
  is_called_off = repair.approval == "withdrawn" or (repair.approval == "completed" and has_left)
  wanted = if is_called_off { none } else { first_to_accept }
  expect repair.winner == first_to_accept or ((is_called_off or has_left) and repair.winner is none)
  for contractor, notice in repair.notices {
    expect notice
      == if wanted != contractor {
        "canceled"
      } else if repair.winner is none {
        "offered"
      } else {
        "awarded"
      }
  }

  is_anyone_silent = repair.may_turn_up.any(contractor => wanted != contractor)
  expect repair.status
    == if is_called_off {
      if is_anyone_silent { "canceling" } else { "canceled" }
    } else if repair.approval == "completed" and not is_anyone_silent {
      "completed"
    } else {
      winners_status(is_past_due and repair.approval == "approved")
    }

  expect Peers.is_flagged("r1") == (is_anyone_silent or repair.status is "late" | "abandoned")
  expect Peers.report_has("r1", `"arrived":true`) == has_come
  expect Peers.report_has("r1", `"due"`) == (repair.status is "assigned" | "late")
}

fn play(story: [(Action, Pause)]) {
  with_services(() => {
    var process = start_worker(story_options)
    expect is_reported_in(10s, "offering")
    for (action, pause) in story {
      act(action, edit process)
      wait(pause.time)
    }

    for service in ["approvals", "offers"] { set_peer(service, :ok, optional: true) }
    Peers.receive_acceptances("r1")
    wait(5m)
    expect_fair_ending(false)

    // That's two allowances, so no delay can still be running.
    move_clock(4h)
    wait(6s)
    expect_fair_ending(true)

    // Whatever came before, the repair can still be called off for good.
    act(:withdraw, edit process)
    wait(10s)
    for who in Plumber.all { act(:acknowledge(who), edit process) }
    wait(10s)
    expect_fair_ending(true)
    expect read_file("state/done/r1.json") is not none
  })
}

test "whatever people do and whatever fails, a repair ends as it should" (story: Story) {
  set_time_limit(120s)
  play(story)
}

test "whatever follows an acceptance, and whatever fails, a repair ends as it should" (
  story: Story,
) {
  set_time_limit(120s)
  var whole: List<(Action, Pause)> = [(:accept(:ann), :one_poll)]
  whole.extend(story)
  play(whole)
}
