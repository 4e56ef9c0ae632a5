import error

fn service() -> Approvals {
  Approvals { api: web.Client { site: web.site("https://approvals.example") } }
}

test "an approval is read" {
  var http = web.FakeHttp { replies: [web.reply(200, `{"approval":"withdrawn"}`)] }
  with Http = edit http { expect service().approval("r1") == :withdrawn }
}

test "an unclear answer is neither an approval nor a withdrawal" {
  reply = each(web.reply(404), web.reply(200, `{}`), web.reply(200, `{"approval":"maybe"}`))
  var http = web.FakeHttp { replies: [reply] }
  with Http = edit http { expect service().approval("r1") fails error.Error { .. } }
}
