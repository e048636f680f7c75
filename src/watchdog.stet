// Notices when the disk has hung, or won't take the crews' new orders. It never asks the store,
// whose core may be blocked.
import tasks

pub const patience = 10s  // How long a save may be stuck.

pub locked port Saves = Progress { begin, end, note_saved, stuck_since }

pub type Progress {
  began: Map<Int, MonotonicTime> = Map(),  // each request that the store has yet to answer
  last_id: Int = 0,
  decided: MonotonicTime,  // when the orders that are on disk were decided
}

pub fn Progress.new() -> Progress { Progress { decided: Clock.monotonic() } }

fn Progress.begin(edit self, now: MonotonicTime) -> Int {
  @last_id += 1
  @began[@last_id] = now
  @last_id
}

fn Progress.end(edit self, id: Int) { @began.swap_remove(id) }

fn Progress.note_saved(edit self, decided: MonotonicTime) { @decided = max(@decided, decided) }

// Waiting behind other saves isn't being stuck, since each of them brings the orders up to date.
fn Progress.stuck_since(self) -> MonotonicTime? { max(try @began.values().min(), @decided) }

// A request is watched until this is dropped, or the store's core ends it. That core doesn't leave
// it to the caller's, which may be too busy to hear the answer for longer than `patience`.
pub unique type Watched { pub readonly id: Int } cleanup Saves.end(id)

pub fn watch() -> Watched { Watched { id: Saves.begin(Clock.monotonic()) } }

// Returns true once a save has been stuck for `patience`, or false if the task is canceled.
pub fn wait_until_stuck() -> Bool {
  loop {
    now = Clock.monotonic()
    left = (Saves.stuck_since() else now) + patience - now
    if left <= 0s { return true }
    if tasks.sleep(left) is not :woke { return false }
  }
}
