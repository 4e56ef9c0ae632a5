// The service that carries offers to contractors, and brings back their replies.
import error
import json { Json }
import web
import ./jobs { Event, EventKind, Message, Notice }
import ./repairs { Id, Repair }

pub type Offers { api: web.Client }

pub fn from_env() -> Offers {
  Offers { api: web.from_env(url: "OFFERS_URL", bearer: "OFFERS_TOKEN") }
}

data History is Json { events: List<ListedEvent> }
data ListedEvent { contractor: json.RawJson, kind: ListedKind, minutes: json.RawJson? }

type ListedKind =
  | accepted
  | declined
  | cancel_acknowledged
  | closed
  | arrived
  | delayed
  | backed_out

// Returns none for a delay whose minutes aren't a whole number above 0.
fn ListedEvent.read_kind(self) -> EventKind? {
  match @kind {
    :accepted => :accepted
    :declined => :declined
    :cancel_acknowledged => :cancel_acknowledged
    :closed => :closed
    :arrived => :arrived
    :delayed => :delayed(try repairs.read_minutes(try @minutes))
    :backed_out => :backed_out
  }
}

// Leaves out the events of anyone whose id is invalid, since they can't have been asked.
pub fn Offers.events(self, id: Id) -> List<Event> {
  reply = @api.get_json<History>("/repairs/{id}/events") catch e {
    fail error.with_context(e, "reading the offers' events")
  }

  reply.events.filter_map(each => Event {
    contractor: try repairs.read_id(each.contractor),
    kind: try each.read_kind(),
  })
}

data NoticeBody is Json { notice: Notice, trade: Text, summary: Text }

// An offer's address is its repair and its contractor, so sending it again can't make a second one.
pub fn Offers.send(self, id: Id, repair: Repair, message: Message) {
  claim if succeeds { web.Client.request returned _ }
  claim before web.Client.request(_, _, call) {
    call.body is :json(body) and json.spells(body, NoticeBody {
      notice: message.notice,
      trade: repair.trade,
      summary: repair.summary,
    })
  }

  body =
    json.encode(NoticeBody { notice: message.notice, trade: repair.trade, summary: repair.summary })
  call = web.Request { method: "PUT", body: :json(body) }
  _ = @api.request("/repairs/{id}/offers/{message.contractor}", call) catch e {
    fail error.with_context(e, "sending a notice to {message.contractor}")
  }
}

// Says whether a call failed because the whole service is unavailable or wants fewer calls.
pub fn is_outage(failure: error.Error) -> Bool { failure.code is "503" | "429" }

pub fn is_rate_limit(failure: error.Error) -> Bool { failure.code is "429" }
