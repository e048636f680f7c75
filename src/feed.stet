// What one crew's connection is sent without asking. A feed remembers what it has said and sends
// the difference, so a slow client skips ahead, and a new connection is told everything afresh.
import time
import ./crews { Crew }
import ./names { Name }
import ./services { Service }
import ./site { Site }
import ./state { Revision, State }

pub type Feed {
  name: Name,
  crew: Crew? = none,                      // the crew's row at the last update
  revision: Revision = 0,                  // the services' revision at the last update
  announced: Map<Name, Revision> = Map(),  // the services that the crew knows of
}

pub fn Feed.new(name: Name) -> Feed { Feed { name } }

pub fn Feed.is_behind(self, state: State) -> Bool {
  state.revision != @revision or state.crews.get(@name) != @crew
}

// Returns the lines that bring the crew up to date.
pub fn Feed.update(edit self, site: Site, state: State) -> Text {
  if not @is_behind(state) { return "" }
  @crew = state.crews.get(@name)
  @revision = state.revision
  @update_services(site, state)
}

fn Feed.update_services(edit self, site: Site, state: State) -> Text {
  var lines = "", in_earshot = Map<Name, Revision>()
  if @crew is some(crew) {
    for row in state.bookings.all() {
      (id, booking) = (row.key(), row.value())
      if not crew.would_be_heard(site, booking.service) { continue }
      in_earshot[id] = booking.revision
      if @announced.get(id) != booking.revision { lines.add(announcement(id, booking.service)) }
    }
  }

  for id, _ in @announced {
    if not in_earshot.has(id) { lines.add("CLEAR {id}\n") }
  }

  @announced = in_earshot
  lines
}

fn announcement(id: Name, service: Service) -> Text {
  var line = "SERVICE {id} {service.plot.section}/{service.plot.grave}"
  line.add(" {time.Timestamp.of(service.start)} {time.Timestamp.of(service.end)} {service.limit}")
  for section in service.route { line.add(" {section}") }
  line + "\n"
}
