// Both services, and the people behind them. They share no types with the worker, so they check
// what it really sends. Each `expect` here is a rule that holds in every scene.
import json
import server/scenarios { FakeResponse, PeerRequest, Peers }

// The usual repair's stages are ann and bo, then cy, then di.
const usual_contractors: List<Text> = [
  `{"id": "di", "trades": ["plumbing"], "tier": 3}`,
  `{"id": "sparks", "trades": ["electrical"], "tier": 1}`,
  `{"id": "ann", "trades": ["plumbing"], "tier": 1}`,
  `{"id": "bo", "trades": ["plumbing"], "tier": 1}`,
  `{"id": "cy", "trades": ["heating", "plumbing"], "tier": 2}`,
]

table rank(notice: Str) -> Int {
  "offered"  => 1
  "awarded"  => 2
  "canceled" => 3
  else       => 0
}

pub data FakeRepair {
  summary: Text,
  contractors: List<Text> = usual_contractors,
  arrival_minutes: Text? = none,  // This is JSON, so that it can be of any type.
  is_readable: Bool = true,
  is_accepted_at_once: Bool = false,
  was_read: Bool = false,  // The worker has been given its events.
  details_status: Int = 200,
  approval: Text = "approved",
  notices: Map<Text, Text> = Map(),
  events: List<(Text, Text)> = [],
  delays: List<(Text, Int)> = [],  // These are listed after the other events.
  winner: Text? = none,
  on_the_way: Set<Text> = Set(),  // These contractors' acceptances haven't arrived yet.
  may_turn_up: Set<Text> = Set(),
  accepted_in_time: Set<Text> = Set(),
  revision: Int = 0,
  status: Text = "",
  report: Text = "",
  chosen: Text? = none,     // This is who the reports name, even if the award never went out.
  alerts: List<Text> = [],  // These are the problems that the manager was told of, oldest first.
}

fn FakeRepair.is_open(self) -> Bool { @status != "canceled" and @status != "completed" }

pub fn FakeRepair.has_winner_sent(self, kind: Str) -> Bool {
  @chosen is some(winner) and @events.has((winner, kind))
}

fn FakeRepair.details(self) -> Text {
  details = json.object()
    .put("trade", "plumbing")
    .put("summary", @summary)
    .raw_list("contractors", @contractors)
  minutes = @arrival_minutes else return details.finish()
  details.raw("arrival_minutes", minutes).finish()
}

fn FakeRepair.close_if_quiet(edit self, contractor: Str) {
  if @notices.get(contractor) == "canceled" and not @on_the_way.has(contractor) {
    @events.push_unique((contractor, "closed"))
  }
}

fn FakeRepair.take_notice(edit self, contractor: Str, notice: Str) {
  expect contractor != "sparks" and rank(notice) > 0
  expect @is_open() or @notices.has(contractor)
  if notice == "canceled" and @approval == "approved" { expect @winner != contractor }
  if notice == "awarded" {
    expect @winner is none or @winner == contractor
    expect @accepted_in_time.has(contractor)
    @winner = contractor
  }

  if rank(notice) > rank(@notices.get(contractor) else "") { @notices[contractor] = notice }
  @close_if_quiet(contractor)
}

fn FakeRepair.take_report(edit self, request: PeerRequest) {
  revision = request.int_at("revision")
  expect revision >= 1
  if revision == @revision { expect request.body == @report }
  if revision <= @revision { return }

  // A final report only changes to add an arrival that couldn't be read in time.
  has_arrived = request.body.contains(`"arrived":true`)
  had_arrived = @report.contains(`"arrived":true`)
  expect @is_open()
    or (@status == "completed"
      and request.text_at("report.status") == @status
      and has_arrived
      and not had_arrived)
  expect has_arrived or not had_arrived
  if has_arrived {
    expect @winner is some(winner) and @events.has((winner, "arrived"))
  }

  chosen: Text? = if request.body.contains(`"contractor"`) {
    request.text_at("report.contractor")
  } else {
    none
  }

  expect @chosen is none or @chosen == chosen
  @chosen = chosen
  @revision = revision
  @report = request.body
  @status = request.text_at("report.status")
  if @is_open() { return }

  // A final report leaves no offer open, and nobody who might turn up unwanted.
  expect @approval != "approved"
  for contractor, notice in @notices {
    if @status == "completed" and @winner == contractor { continue }
    expect notice == "canceled" and not @may_turn_up.has(contractor)
  }
}

fn FakeRepair.history(self) -> Text {
  events = @events.map(((contractor, kind)) => {
    json.object().put("contractor", contractor).put("kind", kind).finish()
  })

  delays = @delays.map(((contractor, minutes)) => {
    json.object()
      .put("contractor", contractor)
      .put("kind", "delayed")
      .put("minutes", minutes)
      .finish()
  })

  json.object().raw_list("events", events + delays).finish()
}

// A bucket of calls that refills steadily.
pub data RateLimit { per_second: Int, bucket: Int, full_at: Moment = Moment.epoch() }

fn RateLimit.allows(edit self, now: Moment) -> Bool {
  refill = 1s / @per_second
  full_at = max(@full_at, now) + refill
  if full_at - now > refill * @bucket { return false }
  @full_at = full_at
  true
}

pub shared type Services {
  pub offers_limit: RateLimit? = none,
  pub repairs: Map<Text, FakeRepair> = Map(),
  pub listing: Text? = none,  // This is sent in place of the true list of open repairs.
}

pub Services is Peers {
  fn respond(edit self, request: PeerRequest) -> FakeResponse {
    expect request.header("authorization") == "Bearer {request.peer}-token"
    if request.route is ["GET", "repairs"] {
      if @listing is some(body) { return FakeResponse { body } }
      open = @repairs.keys().filter(id => @repairs[id].is_open())
      return FakeResponse { body: json.object().put("open", open).finish() }
    }

    if request.peer == "offers" and edit @offers_limit is some(limit) {
      if not limit.allows(request.at) { return FakeResponse { status: 429 } }
    }

    edit repair = @repairs.get(request.route[2]) else return FakeResponse { status: 404 }
    match (request.peer[..], request.route[..]) {
      ("approvals", ["GET", "repairs", _]) => {
        body = if repair.is_readable { repair.details() } else { `{}` }
        return FakeResponse { status: repair.details_status, body }
      }
      ("approvals", ["GET", "repairs", _, "approval"]) => {
        return FakeResponse { body: json.object().put("approval", repair.approval).finish() }
      }
      ("approvals", ["PUT", "repairs", _, "report"]) => repair.take_report(request)
      ("approvals", ["PUT", "repairs", _, "alert"]) =>
        repair.alerts.push(request.text_at("problem"))
      ("offers", ["GET", "repairs", _, "events"]) => {
        repair.was_read = true
        return FakeResponse { body: repair.history() }
      }
      ("offers", ["PUT", "repairs", id, "offers", contractor]) => {
        expect request.text_at("trade") == "plumbing"
        expect request.text_at("summary") == repair.summary
        repair.take_notice(contractor, request.text_at("notice"))
        if repair.is_accepted_at_once and @may_answer(id, contractor) { @accept(id, contractor) }
      }
      else => return FakeResponse { status: 404 }
    }

    FakeResponse { status: 204 }
  }
}

// ## What people do

// Each repair has a summary of its own, so that a notice can't describe another one.
pub fn Services.approve(edit self, id: Str) {
  @repairs[id] = FakeRepair { summary: "Burst pipe at {id}" }
}

pub fn Services.withdraw(edit self, id: Str) { @repairs[id].approval = "withdrawn" }
pub fn Services.complete(edit self, id: Str) { @repairs[id].approval = "completed" }

// Replaces the repair's contractors with these, each an id and a tier.
pub fn Services.list_plumbers(edit self, id: Str, plumbers: [(Str, Int)]) {
  @repairs[id].contractors = plumbers.map(((who, tier)) => {
    json.object().put("id", who).raw("trades", `["plumbing"]`).put("tier", tier).finish()
  })
}

// Approves a repair whose only stage has this many plumbers, named p0 and up.
pub fn Services.approve_for_crowd(edit self, id: Str, size: Size) {
  plumbers =
    List.filled_by(size, n => `{"trades": ["plumbing"], "tier": 1, "id": "pN"}`.replace("N", "{n}"))
  @repairs[id] = FakeRepair { summary: "Flood at {id}", contractors: plumbers }
}

pub fn Services.send_acceptance(edit self, id: Str, contractor: Str) {
  edit repair = @repairs[id]
  expect repair.notices.get(contractor) == "offered"
  repair.on_the_way.add(contractor)
  repair.may_turn_up.add(contractor)
}

pub fn Services.receive_acceptance(edit self, id: Str, contractor: Str) {
  edit repair = @repairs[id]
  repair.on_the_way.swap_remove(contractor)
  repair.events.push((contractor, "accepted"))
  if repair.approval == "approved" { repair.accepted_in_time.add(contractor) }
  repair.close_if_quiet(contractor)
}

pub fn Services.receive_acceptances(edit self, id: Str) {
  for contractor in @repairs[id].on_the_way.keys() { @receive_acceptance(id, contractor) }
}

pub fn Services.accept(edit self, id: Str, contractor: Str) {
  @send_acceptance(id, contractor)
  @receive_acceptance(id, contractor)
}

pub fn Services.decline(edit self, id: Str, contractor: Str) {
  @repairs[id].events.push((contractor, "declined"))
}

pub fn Services.arrive(edit self, id: Str, contractor: Str) {
  edit repair = @repairs[id]
  expect repair.winner == contractor
  repair.events.push((contractor, "arrived"))
}

pub fn Services.delay(edit self, id: Str, contractor: Str, minutes: Int) {
  @repairs[id].delays.push((contractor, minutes))
}

pub fn Services.back_out(edit self, id: Str, contractor: Str) {
  edit repair = @repairs[id]
  expect repair.events.has((contractor, "accepted"))
  repair.events.push((contractor, "backed_out"))
}

pub fn Services.acknowledge(edit self, id: Str, contractor: Str) {
  edit repair = @repairs[id]
  expect repair.notices.get(contractor) == "canceled"
  repair.may_turn_up.swap_remove(contractor)
  repair.events.push((contractor, "cancel_acknowledged"))
}

// ## What people see

// Returns what each contractor was last told, as "ann awarded, bo canceled".
pub fn Services.told(self, id: Str) -> Text {
  @repairs[id].notices.map((contractor, notice) => "{contractor} {notice}").sorted().join(", ")
}

// A contractor answers once, and only while their offer is open.
pub fn Services.may_answer(self, id: Str, contractor: Str) -> Bool {
  repair = @repairs[id]
  repair.notices.get(contractor) == "offered"
    and not repair.on_the_way.has(contractor)
    and not repair.events.any(event => event.0 == contractor)
}

pub fn Services.status(self, id: Str) -> Text { @repairs[id].status }

pub fn Services.report_has(self, id: Str, part: Str) -> Bool { @repairs[id].report.contains(part) }

pub fn Services.alert_count(self, id: Str) -> Size { @repairs[id].alerts.size }

pub fn Services.is_flagged(self, id: Str) -> Bool {
  @repairs[id].report.contains(`"needs_manager":true`)
}

test "the fake ignores a late offer, and closes only when no acceptance is on its way" {
  var services = Services {}
  services.approve("r1")
  services.repairs["r1"].take_notice("ann", "offered")
  services.send_acceptance("r1", "ann")
  for notice in ["canceled", "offered"] { services.repairs["r1"].take_notice("ann", notice) }
  expect services.told("r1") == "ann canceled" and services.repairs["r1"].events.is_empty()

  services.receive_acceptance("r1", "ann")
  expect services.repairs["r1"].events == [("ann", "accepted"), ("ann", "closed")]
}
