import system { FakeDisk }
import ./samples { event, flush, minute, started, step }

with Fs, Disk, FileInfo, FileControl = FakeDisk.new()

fn assigned() -> Progress {
  var progress = Progress { job: started() }
  step(edit progress.job, 1, [event("ann", :accepted)])
  _ = flush(edit progress.job)
  progress.set_report(reports.report_on(progress.job, minute(1), 15m, none))
  progress
}

test "a job reads back as it was saved, until it's finished" {
  store = Store.open("state")
  expect store.load("r1") is none
  store.save("r1", assigned())
  expect store.load("r1") == assigned()
  expect store.unfinished() == ["r1"] and not store.is_finished("r1")

  for _ in 0..2 { store.finish("r1", assigned()) }
  expect store.unfinished().is_empty() and store.is_finished("r1")
}

test "a file keeps the field names that every earlier worker wrote" {
  var progress = Progress { job: started() }
  step(edit progress.job, 1, [], :withdrawn)
  saved = json.encode(progress)
  expect saved.contains(`"unreached":["ann","bo"],`)
  expect saved.contains(`"withdrawn_at":"1970-01-01T00:01:00.000Z"`)
  expect json.decode_saved<Progress>(saved) == progress
}

test "a damaged file isn't taken for a missing one" {
  store = Store.open("state")
  saved = json.encode(assigned())
  winner_never_accepted = saved.replace(`"is_accepted":true`, `"is_accepted":false`)
  completed_with_no_winner =
    json.encode(Progress { job: started() }).replace(`"is_completed":false`, `"is_completed":true`)
  io.save(
    "state/open/r1.json",
    each("", saved[..40], winner_never_accepted[..], completed_with_no_winner[..]),
  )
  expect store.load("r1") fails error.Error(e) and e.operator_message().contains("is damaged")
}

test "a file that breaks a rule is refused with the fields that the rule is about" {
  at = `"1970-01-01T00:00:00.000Z"`
  (member, fields) = each(
    (`"award":{"contractor":"ann","at":` + at + "}", `"offers" and "award"`),
    (`"deadline":{"base":` + at + `,"latest":` + at + "}", `"award" and "deadline"`),
    (copy `"is_completed":true`, `"award" and "is_completed"`),
    (copy `"offers":{"bo":{}}`, `"repair" and "offers"`),
  )
  store = Store.open("state")
  repair = `"repair":{"trade":"plumbing","summary":"","contractors":[]}`
  io.save("state/open/r1.json", `{"job":{` + repair + `,"stage_ends":` + at + "," + member + "}}")
  expect store.load("r1") fails error.Error(e)
    and e.operator_message().ends_with("breaks a rule on {fields}")
}
