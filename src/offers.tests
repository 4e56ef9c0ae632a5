import error
import ./samples { burst_pipe, event }

fn service() -> Offers {
  Offers { api: web.Client { site: web.site("https://offers.example") } }
}

test "events are read" {
  body = `{"events":[{"contractor":"ann","kind":"cancel_acknowledged"}]}`
  var http = web.FakeHttp { replies: [web.reply(200, body)] }
  with Http = edit http {
    expect service().events("r1") == [event("ann", :cancel_acknowledged)]
  }
}

fn events_in(listed: List<Text>) -> List<Event> {
  var http = web.FakeHttp {
    replies: [web.reply(200, json.object().raw_list("events", listed).finish())],
  }

  with Http = edit http { service().events("r1") }
}

fn with_minutes(kind: Str, minutes: Str) -> Text {
  json.object().put("contractor", "ann").put("kind", kind).raw("minutes", minutes).finish()
}

test "a delay is read if its minutes are a whole number above 0, however large" {
  (written, minutes): (Str, Int) =
    each(("1", 1), ("20.0", 20), ("99999999999999999999", Int.max_value()))
  expect events_in([with_minutes("delayed", written)]) == [event("ann", :delayed(minutes))]
}

test "any other delay is ignored, and hides no other event" {
  minutes = each("0", "-5", "0.5", "20.5", `"20"`, `"NaN"`, "null", "true", "[20]")
  listed: List<Text> = [
    with_minutes("delayed", minutes),
    `{"contractor":"ann","kind":"delayed"}`,
    with_minutes("arrived", minutes),
  ]
  expect events_in(listed) == [event("ann", :arrived)]
}

test "whoever else has an event, a contractor's acceptance is read" (name: Text, odd: json.Sample) {
  stranger = each(json.encode(name), json.encode(odd.tree()))
  events: List<Text> = [
    json.object().raw("contractor", stranger).put("kind", "declined").finish(),
    `{"contractor":"ann","kind":"accepted"}`,
  ]
  body = json.object().raw_list("events", events).finish()
  var http = web.FakeHttp { replies: [web.reply(200, body)] }
  with Http = edit http {
    expect service().events("r1").last() == event("ann", :accepted)
  }
}

test "a notice goes to its contractor's offer, with the repair's trade and summary" {
  notice = each(Notice.all)
  var http = web.FakeHttp { replies: [web.reply(204)] }
  with Http = edit http {
    service().send("r1", burst_pipe(), Message { contractor: "ann", notice })
  }

  expect http.sent.size == 1 and http.sent[0].method == "PUT"
  expect http.sent[0].url == "https://offers.example/repairs/r1/offers/ann"
  expect http.sent[0].body.utf8()
    == `{"notice":"NAME","trade":"plumbing","summary":"Burst pipe in 4B"}`.replace(
      "NAME",
      notice.name,
    )
}

test "a history that can't be read isn't taken for an empty one" {
  reply = each(
    web.reply(404),
    web.reply(200, `{}`),
    web.reply(200, `{"events":[{"contractor":"ann","kind":"maybe"}]}`),
  )
  var http = web.FakeHttp { replies: [reply] }
  with Http = edit http { expect service().events("r1") fails error.Error { .. } }
}

test "a notice that's refused doesn't count as delivered" {
  message = Message { contractor: "ann", notice: :canceled }
  var http = web.FakeHttp { replies: [web.reply(each(302, 404, 409, 500))] }
  with Http = edit http {
    expect service().send("r1", burst_pipe(), message) fails error.Error { .. }
  }
}
