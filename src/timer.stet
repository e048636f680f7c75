// Brings the crews' orders up to date as services and their stops begin and end.
import tasks
import ./requests
import ./site { Site }
import ./snapshot { Snapshot }

// This polls, and doesn't sleep until the next service, so that it notices if the clock is set.
pub fn run(site: Site) {
  while tasks.sleep(1s) is :woke {
    if Snapshot.state().is_out_of_date(site, Clock.now()) { requests.ask_for_new_orders() }
  }
}
