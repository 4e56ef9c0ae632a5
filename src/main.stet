// repair-dispatch --state FOLDER [--stage DURATION] [--patience DURATION] [--arrival DURATION]
//   [--poll DURATION] [--keep DURATION]
//
// Offers approved repairs to contractors until it's stopped. APPROVALS_URL and OFFERS_URL say where
// the two services are, and APPROVALS_TOKEN and OFFERS_TOKEN are their tokens.
must only panic explicitly

import cli
import io
import sockets
import web
import ./approvals { Approvals }
import ./clearing
import ./courier { Courier }
import ./dispatch { Dispatcher, Timing }
import ./jobs { Job }
import ./offers { Offers }
import ./progress { Store }
import ./worker

// Offers urgent repairs to contractors in timed stages. It needs APPROVALS_URL, APPROVALS_TOKEN,
// OFFERS_URL and OFFERS_TOKEN in its environment.
data Options {
  state: cli.File,         // where progress is saved
  stage: Period = 10m,     // how long a stage lasts
  patience: Period = 15m,  // how long a silence or a problem lasts before it's flagged
  arrival: Period = 2h,    // how long a winner has to arrive, unless the repair says
  poll: Period = 5s,       // how often to look for news
  keep: Period?,           // how long a finished repair's file is kept, if not for ever
}

Options is cli.Cli {
  state as "--state FOLDER"
  stage as "--stage DURATION"
  patience as "--patience DURATION"
  arrival as "--arrival DURATION"
  poll as "--poll DURATION"
  keep as "--keep DURATION"
}

type Period = Duration where it > 0s, "must be longer than 0s"

// There's no way around the claims on a turn, and on picking up a job.
claim never uses network except [
  web.Client.get_json,
  Offers.send,
  Approvals.send_report,
  Approvals.send_alert,
]

claim never uses files except [
  files.read,
  Store.open,
  Store.save,
  Store.finish,
  Store.remove_finished,
  Store.sync_finished,
]

claim never uses Store.remove_finished except [clearing.clear_out]
claim never uses Offers.send except [Dispatcher.take_turn, courier.make_round]
claim never uses Courier.set_unconfirmed except [Dispatcher.take_turn]
claim never uses Courier.confirm except [courier.make_round]
claim never uses Approvals.send_report except [Dispatcher.take_turn]
claim never uses Approvals.send_alert except [Dispatcher.alert]
claim never uses Store.save except [Dispatcher.take_turn, Dispatcher.put_down]
claim never uses Store.finish except [Dispatcher.take_turn]
claim never uses Job.advance except [Dispatcher.take_turn]
claim never uses Job.mark_delivered except [Dispatcher.take_turn, Dispatcher.put_down]
claim never uses Job.time_stage except [Dispatcher.take_turn]
claim never uses Job.note_award except [Dispatcher.take_turn]
claim never uses Job.drop_award_note except [Dispatcher.take_turn]
claim never uses Job.time_arrival except [Dispatcher.take_turn]
claim never uses Job.new except [Dispatcher.pick_up]

fn main() -> u8 {
  options = cli.read<Options>("repair-dispatch") catch e { return cli.report(e) }
  Options { state, stage, patience, arrival, poll, keep } = options

  (approval_service, offer_service) = (approvals.from_env(), offers.from_env()) catch e {
    return io.report(2, "repair-dispatch: {e}")
  }

  store = Store.open(state.path()) catch e {
    if e.reason is :busy {
      return io.report(1, "repair-dispatch: another worker is using {state}")
    }

    return io.report(1, "repair-dispatch: {e}")
  }

  dispatcher = Dispatcher {
    approvals: approval_service,
    offers: offer_service,
    store,
    timing: Timing { stage, patience, arrival, poll },
  }

  _ = sockets.until_signal(
    [:int, :term, :hup],
    dispatch.max_stop_time,
    () => worker.run(dispatcher, keep),
  ) catch e {
    return io.report(1, "repair-dispatch: {e}")
  }

  0
}
