// What several files of scenes share. Unless a helper takes an id, it's about the repair r1.
import time
import server/scenarios {
  Behavior, HostProcess, PeerResponse, Peers, becomes_true, main_host, move_clock,
  set_peer_behavior, start_command, wait,
}
import /src/fake_services { Services }

with scenarios, Peers = Services {}

pub type Tenths = Int where 0 <= it <= 200

// ## Running the worker

pub fn start_worker(options: Str = "") -> HostProcess { start_command("--state state {options}") }

pub fn stop(process: HostProcess) {
  process.signal(:term)
  expect process.wait_for_exit(1s) == 0
}

// Runs the worker for a while, as a supervisor would, and then stops it.
pub fn work_for(time: Duration, options: Str) {
  process = start_worker(options)
  wait(time)
  process.signal(:term)
  expect process.wait_for_exit(15s) is not none
}

// Starts the worker, and waits until r1 is assigned to ann and nothing more is due.
pub fn start_and_assign(options: Str) -> HostProcess {
  process = start_worker(options)
  expect is_reported_in(10s, "offering")
  Peers.accept("r1", "ann")
  expect is_reported_in(10s, "assigned")
  wait(3s)
  process
}

// ## Making things fail

// One of the worker's calls about a repair.
pub type Call = details | approval | report | alert | events | notices | notices_to(Text)

// Sets how the services respond to this call from now on. The scene fails if no call gets the
// response, unless it's `optional`.
pub fn set_call(call: Call, response: PeerResponse, id: Str = "r1", optional: Bool = false) {
  (service, path): (Str, Text) = match call {
    :details => ("approvals", "/repairs/{id}")  // A path covers those below it too.
    :approval => ("approvals", "/repairs/{id}/approval")
    :report => ("approvals", "/repairs/{id}/report")
    :alert => ("approvals", "/repairs/{id}/alert")
    :events => ("offers", "/repairs/{id}/events")
    :notices => ("offers", "/repairs/{id}/offers")
    :notices_to(contractor) => ("offers", "/repairs/{id}/offers/{contractor}")
  }

  set_peer_behavior(service, Behavior { path, response }, optional)
}

pub fn deny(paths: List<Text>) {
  main_host().edit_disk(disk => { disk.denied = paths })
}

// ## What people see

pub fn is_told_in(time: Duration, notices: Str) -> Bool {
  becomes_true(time, () => Peers.told("r1") == notices)
}

pub fn is_reported_in(time: Duration, status: Str) -> Bool {
  becomes_true(time, () => Peers.status("r1") == status)
}

// Returns the problem in r1's next alert, or none if that doesn't come in time.
pub fn next_alert(time: Duration) -> Text? {
  count = Peers.alert_count("r1")
  if not becomes_true(time, () => Peers.alert_count("r1") > count) { return none }
  Peers.repairs["r1"].alerts[count]
}

pub fn has_no_alert_for(time: Duration) -> Bool {
  count = Peers.alert_count("r1")
  wait(time)
  Peers.alert_count("r1") == count
}

pub fn is_due(status: Str, time_of_day: Str) -> Bool {
  Peers.status("r1") == status
    and Peers.report_has("r1", `"due":"2027-01-06T` + time_of_day + `Z"`)
    and Peers.is_flagged("r1") == (status == "late")
}

// ## The time of day

pub fn today_at(time_of_day: Str) -> Moment {
  time.parse("2027-01-06T{time_of_day}Z") else panic("not a time of day")
}

pub fn set_clock(time_of_day: Str) { move_clock(today_at(time_of_day) - Clock.now()) }

pub fn wait_until(time_of_day: Str) { wait(today_at(time_of_day) - Clock.now()) }
