// The types that are saved, and the rules that every change to them keeps. Only this module can
// edit them, and each of its parts has one reason to.
part state/commands

import server/rules
import server/saved_state
import server/store
import ./crews { Crew }
import ./names { Name }
import ./noise { Levels }
import ./orders
import ./plan
import ./rejection { Rejection }
import ./services { Delay, Service }
import ./site { Section, Site }

const max_services = 1_000
const max_crews = 500

// Counts the changes to the services, so that a feed can tell which ones are news. When only a stop
// moves on, the state gets a new revision but the booking keeps its own, and isn't announced again.
pub type Revision = Int

pub data Booking {
  service: Service,
  revision: Revision,
  is_current: Bool = false,              // as of when the crews' orders were decided
  stops_as_of: Moment = Moment.epoch(),  // a time when each stop stood as it did then
}

pub type State {
  pub readonly revision: Revision = 0,
  pub readonly bookings: store.Table<Name, Booking> = store.Table(max_rows: max_services),
  pub readonly crews: store.Table<Name, Crew> = store.Table(max_rows: max_crews),
}

pub State is store.Tables

pub State is saved_state.Stored {
  // The rules about orders need the Site, which isn't saved, so they're claimed in `save`.
  fn rules(before: State, after: State, edit tx: saved_state.Tx) {
    kept = tx.keeps_rule("a change to a service gets a new revision", after.counts_changes(before))
    proved require kept
    proved require after.follows(before)

    confirmed = tx.keeps_rule("a STOPPED is for one place and levels", after.holds_still(before))
    proved require confirmed
  }
}

// Whether each crew that's shown as stopped was paused already, in the same section and with the
// same levels. Otherwise the office would trust a STOPPED that was about something else.
fn State.holds_still(self, before: State) -> Bool {
  @crews.all_changes(before.crews, (_, earlier, row) => {
    crew = row else return true
    not crew.has_confirmed_pause()
      or (earlier is some(was)
        and was.order is :pause(_, _)
        and was.section == crew.section
        and was.machines == crew.machines)
  })
}

// A feed looks only at revisions, so a change that had none would never be announced.
fn State.counts_changes(self, before: State) -> Bool {
  @revision >= before.revision and @bookings.all_changes(before.bookings, (_, earlier, booking) => {
    is_same = booking?.service == earlier?.service and booking?.revision == earlier?.revision
    (is_same or before.revision < (booking?.revision else @revision) <= @revision)
      and (booking?.stops_as_of == earlier?.stops_as_of or before.revision < @revision)
  })
}

// The same rule, between a state and any earlier one.
pub spec fn State.follows(self, earlier: State) -> Bool {
  @revision >= earlier.revision and every id: Name {
    (was, booking) = (earlier.bookings.row(id), @bookings.row(id))
    is_same = booking?.service == was?.service and booking?.revision == was?.revision
    (is_same or earlier.revision < (booking?.revision else @revision) <= @revision)
      and (booking?.stops_as_of == was?.stops_as_of or earlier.revision < @revision)
  }
}

pub proof fn changes_add_up(first: State, second: State, third: State) {
  require second.follows(first) and third.follows(second)
  claim third.follows(first)
}

// So in a store that began empty, a service that has kept its revision hasn't changed.
pub proof fn a_revision_names_one_service(earlier: State, later: State, id: Name) {
  require earlier.follows(State {}) and later.follows(earlier)
  claim if later.bookings.row(id)?.revision == earlier.bookings.row(id)?.revision {
    later.bookings.row(id)?.service == earlier.bookings.row(id)?.service
  }
}

pub const database = saved_state.Database<State>.new()

// Applies a command.
pub fn change(
  site: Site,
  apply: pure fn(edit State, Moment) fails Rejection uses nothing,
) -> MonotonicTime {
  save(site, (state, _, now) => apply(edit state, now))
}

// Decides the orders again, when only the time or the settings have changed.
pub fn refresh(site: Site) -> MonotonicTime {
  save(site, (state, tx, _) => {
    claim identical(state, old state)

    tx.allow_when_full()
  })
}

// Every change goes through here, so it's saved together with the orders that follow from it. A
// claim in main.stet rules out any other way to save. Returns when the orders were decided.
fn save<E: Copy + Owned>(
  site: Site,
  apply: pure fn(edit State, edit saved_state.Tx, Moment) fails E uses nothing,
) -> MonotonicTime {
  database.change(rules.no_caller(), (state, tx) => {
    claim if succeeds {
      last Clock.now returned time and state.is_settled(site, time)
    }

    now = Clock.now()  // `tx.now` stands still if the clock is set back by up to a minute.
    apply(edit state, edit tx, now)
    state.decide_orders(site, now)
    Clock.monotonic()
  })
}

pub spec fn State.service_list(self) -> [Service] { @bookings.entries().map(row => row.1.service) }

pub spec fn State.crew_list(self) -> [Crew] { @crews.entries().map(row => row.1) }

// Whether a service hasn't ended, and it and its stops stand as the booking says at this time.
spec fn Booking.is_as_of(self, site: Site, now: Moment) -> Bool {
  now < @service.end
    and @is_current == (@service.start - site.lead <= now)
    and @service.has_same_stops_at(site.lead, @stops_as_of, now)
}

pub spec fn State.is_as_of(self, site: Site, now: Moment) -> Bool {
  every id: Name {
    if @bookings.row(id) is some(booking) { booking.is_as_of(site, now) }
  }
}

// Whether each booking is one of the earlier ones, with at most its stops brought up to this time.
pub spec fn State.has_only_aged(self, earlier: State, now: Moment) -> Bool {
  every id: Name {
    if @bookings.row(id) is some(booking) {
      earlier.bookings.row(id) is some(was)
        and booking.service == was.service
        and booking.revision == was.revision
        and (booking.stops_as_of == was.stops_as_of or booking.stops_as_of == now)
    }
  }
}

// Whether the saved orders keep the planner's rules at this time, for all of the saved services.
pub spec fn State.is_settled(self, site: Site, now: Moment) -> Bool {
  @is_as_of(site, now) and orders.keep_rules(site, @service_list(), now, @crew_list())
}

// The same of the pauses alone, whatever the suggestions are.
pub spec fn State.has_right_pauses(self, site: Site, now: Moment) -> Bool {
  @is_as_of(site, now) and orders.are_rightly_paused(site, @service_list(), now, @crew_list())
}

// Whether a service or a stop has begun or ended since the orders were decided.
pub fn State.is_out_of_date(self, site: Site, now: Moment) -> Bool {
  claim result == not @is_as_of(site, now)

  @bookings.all().any(row => {
    booking = row.value()
    booking.service.end <= now
      or booking.is_current != booking.service.is_current(site.lead, now)
      or booking.service.has_moved_on(site.lead, booking.stops_as_of, now)
  })
}

// The timer misses nothing: until a service or a stop begins or ends, the saved orders stay right.
pub proof fn orders_last(state: State, site: Site, decided: Moment, now: Moment) {
  require state.is_settled(site, decided) and state.is_as_of(site, now)
  claim state.is_settled(site, now)

  // The same services and stops are current at both times.
  prove every service in state.service_list() {
    decided < service.end
      and now < service.end
      and (service.start - site.lead <= decided) == (service.start - site.lead <= now)
      and service.has_same_stops_at(site.lead, decided, now)
  }

  // So quiet is needed in the same places, and the same places are protected.
  prove every service in state.service_list() {
    every at: Section {
      plan.needs_quiet(site, service, decided, at) == plan.needs_quiet(site, service, now, at)
        and plan.is_visited(site, service, decided, at) == plan.is_visited(site, service, now, at)
    }
  }

  prove every service in state.service_list() {
    plan.is_protected(site, state.service_list(), service, decided)
      == plan.is_protected(site, state.service_list(), service, now)
  }
}

fn State.decide_orders(edit self, site: Site, now: Moment) {
  claim @is_settled(site, now)
  claim orders.change_fairly(site, @service_list(), now, (old self).crew_list(), @crew_list())

  // Pauses that are right already stay just as they are.
  claim if (old self).has_right_pauses(site, now) {
    orders.sources_of(site, @crew_list()) == orders.sources_of(site, (old self).crew_list())
  }

  // Only a service that has ended is lost, and nothing about a crew changes but its order.
  claim every id: Name {
    service = (old @bookings).row(id)?.service
    @bookings.row(id)?.service == if service is some(it) and now < it.end { service } else { none }
  }

  // A booking keeps its revision, so it isn't announced again.
  claim @has_only_aged(old self, now)

  claim every name: Name {
    match ((old @crews).row(name), @crews.row(name)) {
      (some(earlier), some(crew)) => crew.is_reordered(earlier)
      (earlier, crew) => earlier is none and crew is none
    }
  }

  if @is_out_of_date(site, now) { @advance_services(site, now) }
  var services = List<Service>()
  for booking in take @bookings.all().values() { services.push(take booking.service) }
  prove services == @service_list()
  @replace_crews(orders.decide(site, services, now, @crews.all().values()))
}

// Takes a row for each crew, in the order of their names, and saves those that have changed.
fn State.replace_crews(edit self, crews: [Crew]) {
  proved require crews.size == @crews.entries().size
  claim identical(@bookings, old @bookings) and @revision == old @revision
  claim @crew_list() == crews
  claim @crews.entries().map(row => row.0) == (old @crews).entries().map(row => row.0)

  rows = @crews.all().to_list()
  for i, (name, crew) in rows {
    invariant @crews.entries().size == rows.size and every j in 0..rows.size {
      @crews.entries()[j] == (rows[j].0, if j < i { crews[j] } else { rows[j].1 })
    }

    if crews[i] != crew { @crews.put(name, crews[i]) }
  }
}

// Removes the services that have ended, and notes how the others and their stops stand.
fn State.advance_services(edit self, site: Site, now: Moment) {
  claim identical(@crews, old @crews)
  claim @is_as_of(site, now) and @has_only_aged(old self, now)
  claim every id: Name {
    service = (old @bookings).row(id)?.service
    @bookings.row(id)?.service == if service is some(it) and now < it.end { service } else { none }
  }

  rows = @bookings.all().to_list()
  for done, (id, booking) in rows {
    // The rows that are done are as of now, and the rest haven't been touched.
    invariant every i in 0..rows.size {
      row = @bookings.row(rows[i].0)
      if i < done { row?.is_as_of(site, now) != false } else { row == rows[i].1 }
    }

    if booking.service.end <= now {
      @remove_booking(id)
      continue
    }

    is_current = booking.service.is_current(site.lead, now)
    if booking.service.has_moved_on(site.lead, booking.stops_as_of, now) {
      @revision += 1  // It may have gone out of a crew's earshot.
      @bookings.put(id, Booking { ..booking, is_current, stops_as_of: now })
    } else if is_current != booking.is_current {
      @bookings.put(id, Booking { ..booking, is_current })
    }
  }
}

// Returns a section that the distance table lacks, if a crew is there or an unfinished service
// names it.
pub fn State.unknown_section(self, site: Site, now: Moment) -> Name? {
  unfinished = @bookings.all().values().filter(booking => now < booking.service.end)
  in_use = @crews.all().values().map(crew => crew.section)
    + unfinished.flat_map(booking => booking.service.sections())
  in_use.first_where(name => site.find(name) is none)
}
