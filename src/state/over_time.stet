// Proofs of what stays true from one save to a later one, and between saves. None of this runs.
part of state

pub proof fn changes_add_up(first: State, second: State, third: State) {
  require second.follows(first) and third.follows(second)
  claim third.follows(first)
}

// So in a store that began empty, a service that has kept its revision hasn't changed.
pub proof fn a_revision_names_one_service(earlier: State, later: State, id: Name) {
  require earlier.follows(State {}) and later.follows(earlier)
  claim if later.bookings.row(id)?.revision == earlier.bookings.row(id)?.revision {
    later.bookings.row(id)?.service == earlier.bookings.row(id)?.service
  }
}

// The timer misses nothing: until a service or a stop begins or ends, the saved orders stay right.
pub proof fn orders_last(state: State, site: Site, decided: Moment, now: Moment) {
  require state.is_settled(site, decided) and state.is_as_of(site, now)
  claim state.is_settled(site, now)

  // The same services and stops are current at both times.
  prove every service in state.service_list() {
    decided < service.end
      and now < service.end
      and (service.start - site.lead <= decided) == (service.start - site.lead <= now)
      and service.has_same_stops_at(site.lead, decided, now)
  }

  // So quiet is needed in the same places, and the same places are protected.
  prove every service in state.service_list() {
    every at: Section {
      plan.needs_quiet(site, service, decided, at) == plan.needs_quiet(site, service, now, at)
        and plan.is_visited(site, service, decided, at) == plan.is_visited(site, service, now, at)
    }
  }

  prove every service in state.service_list() {
    plan.is_protected(site, state.service_list(), service, decided)
      == plan.is_protected(site, state.service_list(), service, now)
  }
}
