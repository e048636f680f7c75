// The saved state. A change edits a draft of it, which is discarded if the change is rejected.
import server/saved_state
import server/store
import ./names { Name }
import ./rejection { Rejection }
import ./services { Service }
import ./site { Site }

const max_services = 1_000

pub type State {
  pub readonly services: store.Table<Name, Service> = store.Table(max_rows: max_services),
}

pub State is store.Tables

pub State is saved_state.Stored {
  fn rules(_before: State, _after: State, edit _tx: saved_state.Tx) {}
}

pub const database = saved_state.Database<State>.new()

// Adds a service, or replaces the one that has this id.
pub fn State.publish(edit self, site: Site, id: Name, service: Service, now: Moment) {
  if service.sections().any(name => site.find(name) is none) { fail Rejection.section }
  if service.end <= service.start { fail Rejection.times }

  // Otherwise a mistyped date would end a service that's under way.
  if service.end <= now { fail Rejection.past }
  if @services.size() >= max_services and not @services.has(id) { fail Rejection.full }
  @services.put(id, service)
}
