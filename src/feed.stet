// What one crew's connection is sent without asking. A feed remembers what it has said and sends
// the difference, so a slow client skips ahead, and a new connection is told everything afresh.
import ./crews { Crew }
import ./names { Name }
import ./news { News, Notice }
import ./protocol { service_line }
import ./site { Site }
import ./state { Booking, Revision, State }

pub type Feed {
  name: Name,
  crew: Crew? = none,                      // the crew's row at the last update
  revision: Revision = 0,                  // the services' revision at the last update
  announced: Map<Name, Revision> = Map(),  // the services that the crew knows of
  notice: Notice? = none,                  // the last order sent, or none if one is due
}

// A service's booking, if the crew is counted and would be heard there. This goes by the booking's
// time and not the clock's, so a CLEAR is sent together with the order that follows from it.
spec fn heard_at(site: Site, state: State, name: Name, id: Name) -> Booking? {
  (crew, booking) = (try state.crews.row(name), try state.bookings.row(id))
  if crew.is_in_earshot(site, booking.service, booking.stops_as_of) { booking } else { none }
}

// Whether the crew has been told of just the services in earshot, and of its saved order.
spec fn Feed.has_told(self, site: Site, state: State) -> Bool {
  @revision == state.revision
    and @crew == state.crews.row(@name)
    and @notice is some(notice)
    and notice.tells(state.crews.row(@name))
    and every id: Name {
      @announced.get(id) == heard_at(site, state, @name, id)?.revision
    }
}

// Nothing is assumed about what a crew was told before this connection. So by `update`'s claims,
// the first update tells it everything, and ends with its order.
pub fn Feed.new(name: Name) -> Feed {
  claim result.name == name and result.announced.is_empty() and result.notice is none

  Feed { name }
}

// If this is false, the crew has nothing to be told.
pub fn Feed.is_behind(self, state: State) -> Bool {
  claim every site: Site {
    every earlier: State {
      if not result and @has_told(site, earlier) and state.follows(earlier) {
        @has_told(site, state)
      }
    }
  }

  // Otherwise the connection would never rest.
  claim every site: Site {
    if @has_told(site, state) { not result }
  }

  @notice is none or state.revision != @revision or state.crews.get(@name) != @crew
}

// Returns the lines that bring the crew up to date.
pub fn Feed.update(edit self, site: Site, state: State) -> Text {
  claim @name == old @name and @has_told(site, state)

  // The last order that the crew was sent is the saved one.
  claim if @notice is some(notice) and notice != old @notice {
    result.ends_with(protocol.notice_line(notice))
  }

  protocol.news_lines(@catch_up(site, state))
}

fn Feed.catch_up(edit self, site: Site, state: State) -> News {
  claim @name == old @name and @has_told(site, state)

  // The news is exactly the difference between what the crew had been told and that.
  claim result.notice == if @notice == old @notice { none } else { @notice }
  claim every id: Name {
    result.cleared.has(id) == ((old @announced).has(id) and not @announced.has(id))
  }

  claim every id: Name {
    if heard_at(site, state, @name, id) is some(booking)
        and (old @announced).get(id) != booking.revision {
      result.services.get(id) == service_line(id, booking.service)
    } else {
      not result.services.has(id)
    }
  }

  @crew = state.crews.get(@name)
  @revision = state.revision

  var services = Map<Name, Text>(), in_earshot = Map<Name, Revision>()
  if @crew is some(crew) {
    for row in state.bookings.all() {
      invariant every id: Name {
        booking = if _rest.rows_left().has(id) { none } else { heard_at(site, state, @name, id) }
        in_earshot.get(id) == booking?.revision
          and if booking is some(heard) and @announced.get(id) != heard.revision {
            services.get(id) == service_line(id, heard.service)
          } else {
            not services.has(id)
          }
      }

      (id, booking) = (row.key(), row.value())
      if not crew.would_be_heard(site, booking.service, booking.stops_as_of) { continue }
      in_earshot[id] = booking.revision
      if @announced.get(id) != booking.revision { services[id] = service_line(id, booking.service) }
    }
  }

  cleared = @announced.keys().filter(id => not in_earshot.has(id))
  @announced = in_earshot

  notice = news.notice_for(@crew)
  is_known = replace(edit @notice, notice) == notice
  News { services, cleared, notice: if is_known { none } else { notice } }
}

// Unless the timer's check is true, the booking's time is as good as the clock's.
pub proof fn earshot_is_as_of_now(site: Site, state: State, name: Name, id: Name, now: Moment) {
  require state.is_as_of(site, now)
  claim if state.crews.row(name) is some(crew) and state.bookings.row(id) is some(booking) {
    (heard_at(site, state, name, id) is not none) == crew.is_in_earshot(site, booking.service, now)
  }
}

// If the clock only goes forward and a crew stays as it is, it already knows of each service that
// it would be heard at. So by `catch_up`'s claims, it's sent no SERVICE line.
pub proof fn time_repeats_no_service(
  site: Site,
  feed: Feed,
  before: State,
  after: State,
  id: Name,
  now: Moment,
) {
  require feed.has_told(site, before) and after.has_only_aged(before, now)
  require before.bookings.row(id) is some(was) and was.stops_as_of <= now
  require before.crews.row(feed.name) is some(earlier)
    and after.crews.row(feed.name) is some(crew)
    and crew.is_reordered(earlier)
  claim if heard_at(site, after, feed.name, id) is some(booking) {
    feed.announced.get(id) == booking.revision
  }
}

// Has the next update send the crew's order, even if it hasn't changed.
pub fn Feed.repeat_order(edit self) {
  claim identical(self, Feed { ..old self, notice: none })

  @notice = none
}
