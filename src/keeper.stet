// Answers requests on the store's core. The store has a core to itself, since a hung disk can block
// that whole core, and any other that asks the store for anything.
import error
import tasks
import server/mailbox
import ./rejection { Rejection }
import ./requests { Outcome, Request, Requests }
import ./saving { Receipt, database }
import ./site { Site }
import ./snapshot { Snapshot }
import ./watchdog { Watchdog }

// Carries out requests until `Requests` is closed.
pub fn run(site: Site) {
  tasks.cancel_when(
    () => mailbox.serve_each(Requests, ((id, request)) => answer(site, id, request)),
    // The store may finish a save by itself, if the task that began it was stopped.
    () => while tasks.sleep(1s) is :woke { Snapshot.update(database.state()) },
  )
}

fn answer(site: Site, id: Int, request: Request) -> Outcome {
  receipt = carry_out(site, request) catch e {
    outcome: Outcome = match e {
      Rejection(reason) => :rejected(reason)
      error.Error(failure) => {
        Log.line("can't save a change: {failure}")
        :down
      }
    }

    Watchdog.note_failure(id)
    return outcome
  }

  Snapshot.update(database.state())
  Watchdog.note_success(id, receipt.orders_decided_at)
  :done
}

fn carry_out(site: Site, request: Request) -> Receipt {
  match request {
    :command(command) => saving.change(site, command)
    :new_orders => saving.new_orders(site)
  }
}
