// Notices when the disk has hung, or won't take the crews' new orders. It never asks the store,
// whose core may be blocked.
import tasks

pub const patience = 10s  // How long a save may be stuck.

// What the watchdog waits for, before it stops timing a request.
pub type Goal =
  | any_answer
  | success  // The caller sends it again after each failure, and those don't restart the timing.

pub locked port Watchdog = Progress { begin, forget, note_success, note_failure, stuck_since }

data Pending { began: MonotonicTime, goal: Goal }

pub type Progress {
  pending: Map<Int, Pending> = Map(),  // each request that has yet to reach its goal, by its id
  last_id: Int = 0,
  orders_decided_at: MonotonicTime,  // of the orders that are on disk
}

pub fn Progress.new() -> Progress { Progress { orders_decided_at: Clock.monotonic() } }

fn Progress.begin(edit self, now: MonotonicTime, goal: Goal) -> Int {
  @last_id += 1
  @pending[@last_id] = Pending { began: now, goal }
  @last_id
}

fn Progress.forget(edit self, id: Int) { @pending.swap_remove(id) }

// The store's core notes how each request ends. It doesn't leave that to the caller's core, which
// may be too busy to hear the answer for longer than `patience`.
fn Progress.note_success(edit self, id: Int, orders_decided_at: MonotonicTime) {
  @orders_decided_at = max(@orders_decided_at, orders_decided_at)
  @forget(id)
}

fn Progress.note_failure(edit self, id: Int) {
  if @pending.get(id)?.goal is some(:any_answer) { @forget(id) }
}

// Waiting behind other saves isn't being stuck, since each of them brings the orders up to date.
fn Progress.stuck_since(self) -> MonotonicTime? {
  oldest = try @pending.map((_, request) => request.began).min()
  max(oldest, @orders_decided_at)
}

// A request is timed until it reaches its goal, or this is dropped.
pub unique type Watched { pub readonly id: Int } cleanup Watchdog.forget(id)

pub fn watch(until: Goal) -> Watched { Watched { id: Watchdog.begin(Clock.monotonic(), until) } }

// Returns true once a save has been stuck for `patience`, or false if the task is canceled.
pub fn wait_until_stuck() -> Bool {
  loop {
    now = Clock.monotonic()
    left = (Watchdog.stuck_since() else now) + patience - now
    if left <= 0s { return true }
    if tasks.sleep(left) is not :woke { return false }
  }
}
