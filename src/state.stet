// The types that are saved, and the rules that every change to them keeps. No other module can
// edit them, so the code that does is in this one's parts.
part state/aging, state/commands, state/deciding, state/over_time

import server/saved_state
import server/store
import ./crews { Crew }
import ./names { Name }
import ./noise { Levels }
import ./orders
import ./plan
import ./rejection { Rejection }
import ./services { Delay, Service }
import ./site { Section, Site }

const max_services = 1_000
const max_crews = 500

// Counts the changes to the services, so that a feed can tell which ones are news. When only a stop
// moves on, the state gets a new revision but the booking keeps its own, and isn't announced again.
pub type Revision = Int

pub data Booking {
  service: Service,
  revision: Revision,
  is_current: Bool = false,              // as of when the crews' orders were decided
  stops_as_of: Moment = Moment.epoch(),  // a time when each stop stood as it did then
}

pub type State {
  pub readonly revision: Revision = 0,
  pub readonly bookings: store.Table<Name, Booking> = store.Table(max_rows: max_services),
  pub readonly crews: store.Table<Name, Crew> = store.Table(max_rows: max_crews),
}

pub State is store.Tables

pub State is saved_state.Stored {
  // The rules about orders need the Site, which isn't saved, so saving.stet claims them.
  fn rules(before: State, after: State, edit tx: saved_state.Tx) {
    kept = tx.keeps_rule("a change to a service gets a new revision", after.counts_changes(before))
    proved require kept
    proved require after.follows(before)

    is_fresh = after.has_no_stale_stopped(before)
    confirmed = tx.keeps_rule("a STOPPED is for one place and levels", is_fresh)
    proved require confirmed
  }
}

// Whether each crew that's shown as stopped was paused already, in the same section and with the
// same levels. Otherwise the office would trust a STOPPED that was about something else.
fn State.has_no_stale_stopped(self, before: State) -> Bool {
  @crews.all_changes(before.crews, (_, earlier, row) => {
    crew = row else return true
    not crew.has_confirmed_pause()
      or (earlier is some(was)
        and was.order is :pause(_, _)
        and was.section == crew.section
        and was.machines == crew.machines)
  })
}

// A feed looks only at revisions, so a change that had none would never be announced.
fn State.counts_changes(self, before: State) -> Bool {
  @revision >= before.revision and @bookings.all_changes(before.bookings, (_, earlier, booking) => {
    is_same = booking?.service == earlier?.service and booking?.revision == earlier?.revision
    (is_same or before.revision < (booking?.revision else @revision) <= @revision)
      and (booking?.stops_as_of == earlier?.stops_as_of or before.revision < @revision)
  })
}

// The same rule, between a state and any earlier one.
pub spec fn State.follows(self, earlier: State) -> Bool {
  @revision >= earlier.revision and every id: Name {
    (was, booking) = (earlier.bookings.row(id), @bookings.row(id))
    is_same = booking?.service == was?.service and booking?.revision == was?.revision
    (is_same or earlier.revision < (booking?.revision else @revision) <= @revision)
      and (booking?.stops_as_of == was?.stops_as_of or earlier.revision < @revision)
  }
}

// Returns a section that the distance table lacks, if a crew is there or an unfinished service
// names it.
pub fn State.unknown_section(self, site: Site, now: Moment) -> Name? {
  unfinished = @bookings.all().values().filter(booking => now < booking.service.end)
  in_use = @crews.all().values().map(crew => crew.section)
    + unfinished.flat_map(booking => booking.service.sections())
  in_use.first_where(name => site.find(name) is none)
}
