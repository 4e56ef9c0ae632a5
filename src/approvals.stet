// The service that holds the landlord's approvals, and shows our reports and alerts to the manager.
import error
import json { Json }
import web
import ./alerts { Problem }
import ./repairs { Approval, ArrivalMinutes, Contractor, Id, Repair }
import ./reports { Report }

pub type Approvals { api: web.Client }

pub fn from_env() -> Approvals {
  Approvals { api: web.from_env(url: "APPROVALS_URL", bearer: "APPROVALS_TOKEN") }
}

data Listing is Json { open: List<json.RawJson> }

// Lists the repairs that have no final report. Leaves out any entry that isn't a valid id, so that
// it doesn't hold up the others.
pub fn Approvals.open_repairs(self) -> List<Id> {
  reply = @api.get_json<Listing>("/repairs") catch e {
    fail error.with_context(e, "reading the open repairs")
  }

  reply.open.filter_map(entry => repairs.read_id(entry) else {
    text = entry.decode<Text>() catch _ { entry.json() }
    Log.line("repair {text}: invalid id")
    none
  })
}

data Details is Json {
  trade: Text,
  summary: Text,
  contractors: List<json.RawJson>,
  arrival_minutes: json.RawJson?,
}

// Leaves out any contractor who can't be read, so that the others are still asked.
pub fn Approvals.repair(self, id: Id) -> Repair {
  reply = @api.get_json<Details>("/repairs/{id}") catch e {
    fail error.with_context(e, "reading the repair")
  }

  var contractors = List<Contractor>()
  for at, entry in reply.contractors {
    contractors.push(entry.decode<Contractor>() catch e {
      Log.line("repair {id}: skipped a contractor, number {at + 1} in its list: {e}")
      continue
    })
  }

  arrival_minutes = if reply.arrival_minutes is some(value) {
    read_allowance(id, value)
  } else {
    none
  }

  Repair { trade: reply.trade, summary: reply.summary, contractors, arrival_minutes }
}

fn read_allowance(id: Id, value: json.RawJson) -> ArrivalMinutes? {
  if repairs.read_minutes(value) is some(number) and ArrivalMinutes.of(number) is some(minutes) {
    return minutes
  }

  Log.line(
    "repair {id}: ignored arrival_minutes, which isn't a whole number from 1 to 10080: {value.text()}"
  )
  none
}

data Standing is Json { approval: Approval }

pub fn Approvals.approval(self, id: Id) -> Approval {
  reply = @api.get_json<Standing>("/repairs/{id}/approval") catch e {
    fail error.with_context(e, "reading the approval")
  }

  reply.approval
}

data NumberedReport is Json { revision: Int, report: Report }

pub fn Approvals.send_report(self, id: Id, revision: Int, report: Report) {
  claim if succeeds { web.Client.request returned _ }
  claim before web.Client.request(_, _, call) {
    call.body is :json(body) and json.spells(body, NumberedReport { revision, report })
  }

  body = json.encode(NumberedReport { revision, report })
  _ = @api.request("/repairs/{id}/report", web.Request {
    method: "PUT",
    body: :json(body),
  }) catch e {
    fail error.with_context(e, "sending the report")
  }
}

data Alert is Json { problem: Problem }

// The service shows an alert for five minutes, so there's no call to clear one.
pub fn Approvals.send_alert(self, id: Id, problem: Problem) {
  claim if succeeds { web.Client.request returned _ }
  claim before web.Client.request(_, _, call) {
    call.body is :json(body) and json.spells(body, Alert { problem })
  }

  call = web.Request { method: "PUT", body: :json(json.encode(Alert { problem })) }
  _ = @api.request("/repairs/{id}/alert", call) catch e {
    fail error.with_context(e, "sending the alert")
  }
}
