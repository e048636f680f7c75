// The saved state. A change edits a draft of it, which is discarded if the change is rejected.
import server/rules
import server/saved_state
import server/store
import ./crews { Crew }
import ./names { Name }
import ./noise { Machines }
import ./orders
import ./plan
import ./rejection { Rejection }
import ./services { Service }
import ./site { Site }

const max_services = 1_000
const max_crews = 500

// Counts the changes to the services, so that a feed can tell which ones are news.
pub type Revision = Int

pub data Booking {
  service: Service,
  revision: Revision,
  is_current: Bool = false,  // as of when the crews' orders were decided
}

pub type State {
  pub readonly revision: Revision = 0,
  pub readonly bookings: store.Table<Name, Booking> = store.Table(max_rows: max_services),
  pub readonly crews: store.Table<Name, Crew> = store.Table(max_rows: max_crews),
}

pub State is store.Tables

pub State is saved_state.Stored {
  fn rules(_before: State, _after: State, edit _tx: saved_state.Tx) {}
}

pub const database = saved_state.Database<State>.new()

// Every change goes through here, so it's saved together with the orders that follow from it.
pub fn change(site: Site, apply: pure fn(edit State, Moment) fails Rejection uses nothing) {
  database.change(rules.no_caller(), (state, tx) => {
    apply(edit state, tx.now)
    state.decide_orders(site, tx.now)
  })
}

// Decides the orders again, when only the time or the settings have changed.
pub fn refresh(site: Site) {
  database.change(rules.no_caller(), (state, tx) => {
    tx.allow_when_full()
    state.decide_orders(site, tx.now)
  })
}

// ## Services

// Adds a service, or replaces the one that has this id.
pub fn State.publish(edit self, site: Site, id: Name, service: Service, now: Moment) {
  if service.sections().any(name => site.find(name) is none) { fail Rejection.section }
  if service.end <= service.start { fail Rejection.times }

  // Otherwise a mistyped date would end a service that's under way.
  if service.end <= now { fail Rejection.past }
  if @bookings.size() >= max_services and not @bookings.has(id) { fail Rejection.full }
  @revision += 1
  @bookings.put(id, Booking { service, revision: @revision })
}

pub fn State.end_service(edit self, id: Name) {
  if not @bookings.has(id) { fail Rejection.missing }
  @remove_booking(id)
}

fn State.remove_booking(edit self, id: Name) {
  @revision += 1
  @bookings.remove(id)
}

// ## Crews

// Records where a crew is, and which machines it has. A pause goes with it, until it's released.
pub fn State.place_crew(edit self, site: Site, name: Name, section: Name, machines: Machines) {
  if site.find(section) is none { fail Rejection.section }
  if @crews.size() >= max_crews and not @crews.has(name) { fail Rejection.full }
  @crews.put(name, Crew { section, machines, order: @crews.get(name)?.order else :work })
}

pub fn State.confirm_pause(edit self, name: Name) {
  edit crew = @crews.get_to_edit(name) else fail Rejection.missing
  :pause(suggestions, _) = crew.order else fail Rejection.working
  crew.order = :pause(suggestions, true)
}

pub fn State.remove_crew(edit self, name: Name) {
  if not @crews.has(name) { fail Rejection.missing }
  @crews.remove(name)
}

// ## Orders

// Whether a service has begun or ended since the orders were decided.
pub fn State.is_out_of_date(self, site: Site, now: Moment) -> Bool {
  @bookings.all().any(row => {
    booking = row.value()
    booking.service.end <= now or booking.is_current != booking.service.is_current(site.lead, now)
  })
}

fn State.decide_orders(edit self, site: Site, now: Moment) {
  services = @advance_services(site, now)
  rows = @crews.all().to_list()
  decided = orders.decide(site, services, now, rows.map(row => row.1))
  for i, (name, crew) in rows {
    if decided[i] != crew { @crews.put(name, decided[i]) }
  }
}

// Removes the services that have ended, notes which are current, and returns those that are left.
fn State.advance_services(edit self, site: Site, now: Moment) -> List<Service> {
  var left = List<Service>()
  for (id, booking) in take @bookings.all().to_list() {
    if booking.service.end <= now {
      @remove_booking(id)
      continue
    }

    is_current = booking.service.is_current(site.lead, now)
    if is_current != booking.is_current { @bookings.put(id, Booking { ..booking, is_current }) }
    left.push(booking.service)
  }

  left
}

// Returns a section that the distance table lacks, if a crew or an unfinished service names one.
pub fn State.unknown_section(self, site: Site, now: Moment) -> Name? {
  unfinished = @bookings.all().values().filter(booking => now < booking.service.end)
  in_use = @crews.all().values().map(crew => crew.section)
    + unfinished.flat_map(booking => booking.service.sections())
  in_use.first_where(name => site.find(name) is none)
}
