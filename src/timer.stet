// Brings the crews' orders up to date as services and their stops begin and end.
import tasks
import ./keeper { Saved }
import ./site { Site }

const patience = 10s  // How long new orders may take to be saved.

// This polls, and doesn't sleep until the next service, so that it notices if the clock is set.
pub fn run(site: Site) {
  while tasks.sleep(1s) is :woke {
    if Saved.state().is_out_of_date(site, Clock.now()) {
      // A deadline wouldn't do here, since it doesn't interrupt a write to a disk that hangs.
      tasks.cancel_when(refresh_until_saved, quit_if_late)
    }
  }
}

fn refresh_until_saved() {
  loop {
    keeper.ask(:refresh) catch _ {
      if tasks.sleep(1s) is :woke { continue }
    }

    return
  }
}

// A crew would take silence for permission to go on, but it can see a closed connection.
fn quit_if_late() {
  if tasks.sleep(patience) is :woke {
    Log.line("stopping, since the crews' new orders weren't saved within {patience}")
    tasks.quit(1)
  }
}
