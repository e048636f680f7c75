// A burial service, as the records office publishes it.
import server/store
import ./names { Name }
import ./noise { Decibels }

// Whole minutes after a service's start.
pub type Minute = Int where 0 <= it <= 1_440

// When the procession is at a section.
pub data Stop { from: Minute, to: Minute }

// One word of a route. With no stop it's a plain section, which is kept quiet throughout.
pub data Waypoint { section: Name, stop: Stop? = none }

pub Waypoint is store.Row {
  version = 2

  // Before there were stops, a route was saved as a list of names.
  fn upgrade(take section: Name) -> Waypoint { Waypoint { section } }
}

// The sections that the procession passes on its way to the grave.
pub type Route = List<Waypoint> where it.size <= 32

pub data Plot { section: Name, grave: Name }

pub data Service { plot: Plot, route: Route, start: Moment, end: Moment, limit: Decibels }

// Every section that the service names.
pub fn Service.sections(self) -> List<Name> {
  @route.map(waypoint => waypoint.section) + [@plot.section]
}

pub fn Service.time_at(self, minute: Minute) -> Moment { @start + 1m * minute }

// Whether the service and each of its stops end after they begin, and no stop outlasts the service.
pub fn Service.has_valid_times(self) -> Bool {
  @start < @end and @route.all(waypoint => {
    stop = waypoint.stop else return true
    stop.from < stop.to and @time_at(stop.to) <= @end
  })
}

// A service is current from `lead` before it starts, which gives the crews time to stop.
pub fn Service.is_current(self, lead: Duration, now: Moment) -> Bool { @start - lead <= now < @end }
