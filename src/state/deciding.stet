// Gives the saved crews the orders that follow from the saved services.
part of state

pub spec fn State.service_list(self) -> [Service] { @bookings.entries().map(row => row.1.service) }

pub spec fn State.crew_list(self) -> [Crew] { @crews.entries().map(row => row.1) }

// Whether the saved orders keep the planner's rules at this time, for all of the saved services.
pub spec fn State.is_settled(self, site: Site, now: Moment) -> Bool {
  @is_as_of(site, now) and orders.keep_rules(site, @service_list(), now, @crew_list())
}

// The same of the pauses alone, whatever the suggestions are.
pub spec fn State.has_right_pauses(self, site: Site, now: Moment) -> Bool {
  @is_as_of(site, now) and orders.are_rightly_paused(site, @service_list(), now, @crew_list())
}

pub fn State.decide_orders(edit self, site: Site, now: Moment) {
  claim @is_settled(site, now)
  claim orders.change_fairly(site, @service_list(), now, (old self).crew_list(), @crew_list())

  // Pauses that are right already stay just as they are.
  claim if (old self).has_right_pauses(site, now) {
    orders.sources_of(site, @crew_list()) == orders.sources_of(site, (old self).crew_list())
  }

  // Only a service that has ended is lost, and nothing about a crew changes but its order.
  claim every id: Name {
    service = (old @bookings).row(id)?.service
    @bookings.row(id)?.service == if service is some(it) and now < it.end { service } else { none }
  }

  // A booking keeps its revision, so it isn't announced again.
  claim @has_only_aged(old self, now)

  claim every name: Name {
    match ((old @crews).row(name), @crews.row(name)) {
      (some(earlier), some(crew)) => crew.is_reordered(earlier)
      (earlier, crew) => earlier is none and crew is none
    }
  }

  if @is_out_of_date(site, now) { @advance_services(site, now) }
  var services = List<Service>()
  for booking in take @bookings.all().values() { services.push(take booking.service) }
  prove services == @service_list()
  @replace_crews(orders.decide(site, services, now, @crews.all().values()))
}

// Takes a row for each crew, in the order of their names, and saves those that have changed.
fn State.replace_crews(edit self, crews: [Crew]) {
  proved require crews.size == @crews.entries().size
  claim identical(@bookings, old @bookings) and @revision == old @revision
  claim @crew_list() == crews
  claim @crews.entries().map(row => row.0) == (old @crews).entries().map(row => row.0)

  rows = @crews.all().to_list()
  for i, (name, crew) in rows {
    invariant @crews.entries().size == rows.size and every j in 0..rows.size {
      @crews.entries()[j] == (rows[j].0, if j < i { crews[j] } else { rows[j].1 })
    }

    if crews[i] != crew { @crews.put(name, crews[i]) }
  }
}
