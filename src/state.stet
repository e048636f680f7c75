// The saved state. A change edits a draft of it, which is discarded if the change is rejected.
import server/saved_state
import server/store
import ./crews { Crew }
import ./names { Name }
import ./noise { Machines }
import ./rejection { Rejection }
import ./services { Service }
import ./site { Site }

const max_services = 1_000
const max_crews = 500

pub type State {
  pub readonly services: store.Table<Name, Service> = store.Table(max_rows: max_services),
  pub readonly crews: store.Table<Name, Crew> = store.Table(max_rows: max_crews),
}

pub State is store.Tables

pub State is saved_state.Stored {
  fn rules(_before: State, _after: State, edit _tx: saved_state.Tx) {}
}

pub const database = saved_state.Database<State>.new()

// Adds a service, or replaces the one that has this id.
pub fn State.publish(edit self, site: Site, id: Name, service: Service, now: Moment) {
  if service.sections().any(name => site.find(name) is none) { fail Rejection.section }
  if service.end <= service.start { fail Rejection.times }

  // Otherwise a mistyped date would end a service that's under way.
  if service.end <= now { fail Rejection.past }
  if @services.size() >= max_services and not @services.has(id) { fail Rejection.full }
  @services.put(id, service)
}

// Records where a crew is, and which machines it has.
pub fn State.place_crew(edit self, site: Site, name: Name, section: Name, machines: Machines) {
  if site.find(section) is none { fail Rejection.section }
  if @crews.size() >= max_crews and not @crews.has(name) { fail Rejection.full }
  @crews.put(name, Crew { section, machines })
}

pub fn State.remove_crew(edit self, name: Name) {
  if not @crews.has(name) { fail Rejection.missing }
  @crews.remove(name)
}
