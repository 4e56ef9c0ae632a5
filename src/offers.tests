import error
import ./samples { burst_pipe, event }

fn service() -> Offers {
  Offers { api: web.Client { site: web.site("https://offers.example") } }
}

test "events are read" {
  body = `{"events":[{"contractor":"ann","kind":"cancel_acknowledged"}]}`
  var http = web.FakeHttp { replies: [web.reply(200, body)] }
  with Http = edit http {
    expect service().events("r1") == [event("ann", :cancel_acknowledged)]
  }
}

test "a notice that's refused doesn't count as delivered" {
  message = Message { contractor: "ann", notice: :canceled }
  var http = web.FakeHttp { replies: [web.reply(each(404, 409, 500))] }
  with Http = edit http {
    expect service().send("r1", burst_pipe(), message) fails error.Error { .. }
  }
}
