import error
import ./samples { plumber }

fn service() -> Approvals {
  Approvals { api: web.Client { site: web.site("https://approvals.example") } }
}

test "an approval is read" {
  var http = web.FakeHttp { replies: [web.reply(200, `{"approval":"withdrawn"}`)] }
  with Http = edit http { expect service().approval("r1") == :withdrawn }
}

test "an unclear answer is neither an approval nor a withdrawal" {
  reply = each(web.reply(404), web.reply(200, `{}`), web.reply(200, `{"approval":"maybe"}`))
  var http = web.FakeHttp { replies: [reply] }
  with Http = edit http { expect service().approval("r1") fails error.Error { .. } }
}

test "whatever else is listed, the contractors who can be read are" (odd: json.Sample, id: Text) {
  entry = each(
    json.encode(odd.tree()),
    json.object().put("id", id).raw("trades", "[]").put("tier", 1).finish(),
    json.object().put("id", "odd").raw("trades", json.encode(odd.tree())).put("tier", 1).finish(),
  )
  var listed: List<Text> = [
    `{"id":"ann","trades":["plumbing"],"tier":1}`,
    `{"id":"bo","trades":["plumbing"],"tier":2}`,
  ]
  listed.insert(each(0..=2), entry)
  body =
    json.object().put("trade", "plumbing").put("summary", "Leak").raw_list("contractors", listed)
  var http = web.FakeHttp { replies: [web.reply(200, body.finish())] }
  with Http = edit http {
    plumbers = service().repair("r1").contractors.filter(each => each.trades.has("plumbing"))
    expect plumbers.has(plumber("ann", 1)) and plumbers.has(plumber("bo", 2))
  }
}

test "a repair's own allowance is a whole number from 1 to 10080, and any other is left out" {
  (written, expected): (Str, ArrivalMinutes?) = each(
    ("1", 1),
    ("10080", 10_080),
    ("20.0", 20),
    ("2e1", 20),
    ("0", none),
    ("-5", none),
    ("10081", none),
    ("1e30", none),
    ("1.5", none),
    (`"20"`, none),
    (`"Infinity"`, none),
    ("null", none),
    ("[20]", none),
  )
  body = `{"trade":"plumbing","summary":"Leak","contractors":[],"arrival_minutes":N}`.replace(
    "N",
    written,
  )
  var http = web.FakeHttp { replies: [web.reply(200, body)] }
  with Http = edit http { expect service().repair("r1").arrival_minutes == expected }
}

fn flagged() -> Report {
  Report {
    status: :canceling,
    contractor: "ann",
    awaiting: ["ann", "bo"],
    overdue: ["bo"],
    needs_manager: true,
  }
}

test "a report is sent as README.md shows it, with no contractor until there's a winner" {
  unfilled = Report { ..flagged(), status: :unfilled, contractor: none, awaiting: [], overdue: [] }
  var http = web.FakeHttp { replies: [web.reply(204), web.reply(204)] }
  with Http = edit http {
    service().send_report("r1", 4, flagged())
    service().send_report("r2", 5, unfilled)
  }

  expect http.sent.map(call => "{call.method} {call.url}") == [
    "PUT https://approvals.example/repairs/r1/report",
    "PUT https://approvals.example/repairs/r2/report",
  ]
  expect http.sent[0].body.utf8()
    == `{"revision":4,"report":{"status":"canceling",`
      + `"contractor":"ann","awaiting":["ann","bo"],"overdue":["bo"],"needs_manager":true}}`
  expect http.sent[1].body.utf8()
    == `{"revision":5,"report":{"status":"unfilled",`
      + `"awaiting":[],"overdue":[],"needs_manager":true}}`
}

test "a report that's refused doesn't count as sent" {
  var http = web.FakeHttp { replies: [web.reply(each(302, 404, 409, 500))] }
  with Http = edit http {
    expect service().send_report("r1", 4, flagged()) fails error.Error { .. }
  }
}

test "an alert is sent as README.md shows it" {
  (problem, body) = each(
    (Problem.cannot_read, `{"problem":"cannot_read"}`),
    (Problem.cannot_load, `{"problem":"cannot_load"}`),
    (Problem.cannot_save, `{"problem":"cannot_save"}`),
  )
  var http = web.FakeHttp { replies: [web.reply(204)] }
  with Http = edit http { service().send_alert("r1", problem) }

  expect http.sent.map(call => "{call.method} {call.url}")
    == ["PUT https://approvals.example/repairs/r1/alert"]
  expect http.sent[0].body.utf8() == body
}

test "an alert that's refused doesn't count as sent" {
  var http = web.FakeHttp { replies: [web.reply(each(302, 404, 500))] }
  with Http = edit http {
    expect service().send_alert("r1", :cannot_save) fails error.Error { .. }
  }
}
