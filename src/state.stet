// The saved state. A change edits a draft of it, which is discarded if the change is rejected.
import server/saved_state
import server/store
import ./crews { Crew }
import ./names { Name }
import ./noise { Machines }
import ./rejection { Rejection }
import ./services { Service }
import ./site { Site }

const max_services = 1_000
const max_crews = 500

// Counts the changes to the services, so that a feed can tell which ones are news.
pub type Revision = Int

pub data Booking { service: Service, revision: Revision }

pub type State {
  pub readonly revision: Revision = 0,
  pub readonly bookings: store.Table<Name, Booking> = store.Table(max_rows: max_services),
  pub readonly crews: store.Table<Name, Crew> = store.Table(max_rows: max_crews),
}

pub State is store.Tables

pub State is saved_state.Stored {
  fn rules(_before: State, _after: State, edit _tx: saved_state.Tx) {}
}

pub const database = saved_state.Database<State>.new()

// Adds a service, or replaces the one that has this id.
pub fn State.publish(edit self, site: Site, id: Name, service: Service, now: Moment) {
  if service.sections().any(name => site.find(name) is none) { fail Rejection.section }
  if service.end <= service.start { fail Rejection.times }

  // Otherwise a mistyped date would end a service that's under way.
  if service.end <= now { fail Rejection.past }
  if @bookings.size() >= max_services and not @bookings.has(id) { fail Rejection.full }
  @revision += 1
  @bookings.put(id, Booking { service, revision: @revision })
}

pub fn State.end_service(edit self, id: Name) {
  if not @bookings.has(id) { fail Rejection.missing }
  @revision += 1
  @bookings.remove(id)
}

// Records where a crew is, and which machines it has.
pub fn State.place_crew(edit self, site: Site, name: Name, section: Name, machines: Machines) {
  if site.find(section) is none { fail Rejection.section }
  if @crews.size() >= max_crews and not @crews.has(name) { fail Rejection.full }
  @crews.put(name, Crew { section, machines })
}

pub fn State.remove_crew(edit self, name: Name) {
  if not @crews.has(name) { fail Rejection.missing }
  @crews.remove(name)
}

// Returns a section that a saved row names and the distance table lacks.
pub fn State.unknown_section(self, site: Site) -> Name? {
  in_use = @crews.all().values().map(crew => crew.section)
    + @bookings.all().values().flat_map(booking => booking.service.sections())
  in_use.first_where(name => site.find(name) is none)
}
