// What one crew's connection is sent without asking. A feed remembers what it has said and sends
// the difference, so a slow client skips ahead, and a new connection is told everything afresh.
import ./crews { Crew }
import ./names { Name }
import ./protocol { order_line, service_line }
import ./site { Site }
import ./state { Revision, State }

// What a crew is told when it isn't counted. A new connection starts as if it had been told this.
const gone_line = "GONE\n"

pub type Feed {
  name: Name,
  crew: Crew? = none,                      // the crew's row at the last update
  revision: Revision = 0,                  // the services' revision at the last update
  announced: Map<Name, Revision> = Map(),  // the services that the crew knows of
  order_line: Text? = gone_line,           // the last order sent, or none to send it again
}

pub fn Feed.new(name: Name) -> Feed { Feed { name } }

pub fn Feed.is_behind(self, state: State) -> Bool {
  state.revision != @revision or state.crews.get(@name) != @crew
}

// Returns the lines that bring the crew up to date.
pub fn Feed.update(edit self, site: Site, state: State) -> Text {
  @crew = state.crews.get(@name)
  @revision = state.revision

  // The services come first, so that a crew knows what it's pausing for.
  @update_services(site, state) + @update_order()
}

// Has the next update send the crew's order, even if it hasn't changed.
pub fn Feed.repeat_order(edit self) { @order_line = none }

fn Feed.update_order(edit self) -> Text {
  line = @crew.map(crew => order_line(crew)) else gone_line
  if replace(edit @order_line, line) == line { "" } else { line }
}

fn Feed.update_services(edit self, site: Site, state: State) -> Text {
  var lines = "", in_earshot = Map<Name, Revision>()
  if @crew is some(crew) {
    for row in state.bookings.all() {
      (id, booking) = (row.key(), row.value())
      if not crew.would_be_heard(site, booking.service) { continue }
      in_earshot[id] = booking.revision
      if @announced.get(id) != booking.revision { lines.add(service_line(id, booking.service)) }
    }
  }

  for id, _ in @announced {
    if not in_earshot.has(id) { lines.add("CLEAR {id}\n") }
  }

  @announced = in_earshot
  lines
}
