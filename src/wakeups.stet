// Wakes a crew's connections when a save may have news for them.
import tasks
import ./names { Name }
import ./state { State }

const updated = tasks.Notify.new()

// This is woken when a crew's row changes, or it's counted and the services change.
pub fn news_for(crew: Name) -> tasks.Notify { updated.derive_from_text(crew) }

pub fn wake_affected_crews(earlier: State, latest: State) {
  for row in earlier.crews.all() {
    if latest.revision != earlier.revision or latest.crews.get(row.key()) != row.value() {
      news_for(row.key()).wake_all()
    }
  }

  for row in latest.crews.all() {
    if not earlier.crews.has(row.key()) { news_for(row.key()).wake_all() }
  }
}
