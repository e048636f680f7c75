// How the connections' core asks for a change. keeper.stet answers, on the store's core.
import tasks
import server/mailbox
import ./rejection { Rejection }
import ./state { Command }
import ./watchdog { Watched }

pub type Request = command(Command) | new_orders

pub type Outcome = done | rejected(Rejection) | down

// A change may or may not have been saved.
pub data Down {}

// A request, and the id that the watchdog knows it by.
pub data Envelope { request: Request, watch_id: Int }

pub locked port Requests = mailbox.Mailbox<Envelope, Outcome>

// Returns once the change is on disk, and in `Snapshot`.
pub fn ask(command: Command) {
  match send(watchdog.watch(until: :any_answer), :command(command)) {
    :done => {}
    :rejected(reason) => fail reason
    :down => fail Down {}
  }
}

// Has the orders decided again. However that fails, it counts as stuck until they're saved.
pub fn ask_for_new_orders() {
  // Nobody has signed in here, so this sends no command.
  claim before mailbox.call<Envelope, Outcome>(request: sent) { sent.request is :new_orders }

  watched = watchdog.watch(until: :success)
  while send(watched, :new_orders) is :down and tasks.sleep(1s) is :woke {}
}

fn send(watched: Watched, request: Request) -> Outcome {
  mailbox.call(Requests, Envelope { request, watch_id: watched.id }) catch _ { :down }
}
