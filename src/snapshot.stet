// The state as it was last saved. The connections' core reads it here, since asking the store could
// block on a hung disk.
import ./state { State }
import ./wakeups

pub locked port Snapshot = LatestState { state, update }

pub type LatestState { latest: Frozen<State> }

pub fn LatestState.new(take latest: Frozen<State>) -> LatestState { LatestState { latest } }

fn LatestState.state(self) -> Frozen<State> { @latest }

fn LatestState.update(edit self, take latest: Frozen<State>) {
  earlier = replace(edit @latest, latest)
  wakeups.wake_affected_crews(earlier, @latest)
}
