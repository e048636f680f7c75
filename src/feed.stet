// What one crew's connection is sent without asking. A feed remembers what it has said and sends
// the difference, so a slow client skips ahead, and a new connection is told everything afresh.
import ./crews { Crew }
import ./names { Name }
import ./news { News, Notice }
import ./protocol { service_line }
import ./site { Site }
import ./state { Revision, State }

pub type Feed {
  name: Name,
  crew: Crew? = none,                      // the crew's row at the last update
  revision: Revision = 0,                  // the services' revision at the last update
  announced: Map<Name, Revision> = Map(),  // the services that the crew knows of
  notice: Notice? = :gone,                 // the last order sent, or none to send it again
}

pub fn Feed.new(name: Name) -> Feed { Feed { name } }

pub fn Feed.is_behind(self, state: State) -> Bool {
  state.revision != @revision or state.crews.get(@name) != @crew
}

// Returns the lines that bring the crew up to date.
pub fn Feed.update(edit self, site: Site, state: State) -> Text {
  protocol.news_lines(@catch_up(site, state))
}

fn Feed.catch_up(edit self, site: Site, state: State) -> News {
  @crew = state.crews.get(@name)
  @revision = state.revision

  var services = Map<Name, Text>(), in_earshot = Map<Name, Revision>()
  if @crew is some(crew) {
    for row in state.bookings.all() {
      (id, booking) = (row.key(), row.value())
      if not crew.would_be_heard(site, booking.service) { continue }
      in_earshot[id] = booking.revision
      if @announced.get(id) != booking.revision { services[id] = service_line(id, booking.service) }
    }
  }

  cleared = @announced.keys().filter(id => not in_earshot.has(id))
  @announced = in_earshot

  notice = news.notice_for(@crew)
  is_known = replace(edit @notice, notice) == notice
  News { services, cleared, notice: if is_known { none } else { notice } }
}

// Has the next update send the crew's order, even if it hasn't changed.
pub fn Feed.repeat_order(edit self) { @notice = none }
