// Answers requests on the store's core. The store has a core to itself, since a hung disk can block
// that whole core, and any other that asks the store for anything.
import error
import tasks
import server/mailbox
import ./rejection { Rejection }
import ./requests { Envelope, Outcome, Request, Requests }
import ./saving { Receipt, database }
import ./site { Site }
import ./snapshot { Snapshot }
import ./state { State }
import ./watchdog { Watchdog }

// Carries out requests until `Requests` is closed.
pub fn run(site: Site) {
  tasks.cancel_when(
    () => answer_requests(site),
    // The store may finish a save by itself, if the task that began it was stopped.
    () => while tasks.sleep(1s) is :woke { Snapshot.update(database.state()) },
  )
}

fn answer_requests(site: Site) {
  // Otherwise a second handler could escape the claim below.
  claim mailbox.serve_each.calls.size <= 1

  mailbox.serve_each(Requests, envelope => {
    // The only command that's applied is the one that the mailbox delivered.
    claim before State.apply(command: command) { envelope.request == :command(command) }

    answer(site, envelope)
  })
}

fn answer(site: Site, envelope: Envelope) -> Outcome {
  receipt = carry_out(site, envelope.request) catch e {
    outcome: Outcome = match e {
      Rejection(reason) => :rejected(reason)
      error.Error(failure) => {
        Log.line("can't save a change: {failure}")
        :down
      }
    }

    Watchdog.note_failure(envelope.watch_id)
    return outcome
  }

  Snapshot.update(database.state())
  Watchdog.note_success(envelope.watch_id, receipt.orders_decided_at)
  :done
}

fn carry_out(site: Site, request: Request) -> Receipt {
  match request {
    :command(command) => saving.change(site, command)
    :new_orders => saving.new_orders(site)
  }
}
