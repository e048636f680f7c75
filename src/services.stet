// A burial service, as the records office publishes it.
import server/store
import ./names { Name }
import ./noise { Decibels }

// Whole minutes after a service's start.
pub type Minute = Int where 0 <= it <= 1_440

// When the procession is at a section. LATE leaves `to` alone if it would still be in the past, and
// keeps those minutes in `lag`. So `to + lag` is the published `to`, plus every LATE since.
pub data Stop { from: Minute, to: Minute, lag: Size = 0 }

// One word of a route. With no stop it's a plain section, which is kept quiet throughout.
pub data Waypoint { section: Name, stop: Stop? = none }

pub Waypoint is store.Row {
  version = 2

  // Before there were stops, a route was saved as a list of names.
  fn upgrade(take section: Name) -> Waypoint { Waypoint { section } }
}

// The sections that the procession passes on its way to the grave.
pub type Route = List<Waypoint> where it.size <= 32

pub data Plot { section: Name, grave: Name }

pub data Service { plot: Plot, route: Route, start: Moment, end: Moment, limit: Decibels }

// Every section that the service names.
pub fn Service.sections(self) -> List<Name> {
  @route.map(waypoint => waypoint.section) + [@plot.section]
}

pub fn Service.time_at(self, minute: Minute) -> Moment { @start + 1m * minute }

// Whether the service and each of its stops end after they begin, and no stop outlasts the service.
pub fn Service.has_valid_times(self) -> Bool {
  claim result
    == (@start < @end and every waypoint in @route {
      if waypoint.stop is some(stop) { stop.from < stop.to and @start + 1m * stop.to <= @end }
    })

  @start < @end and @route.all(waypoint => {
    stop = waypoint.stop else return true
    stop.from < stop.to and @time_at(stop.to) <= @end
  })
}

// A service is current from `lead` before it starts, which gives the crews time to stop.
pub fn Service.is_current(self, lead: Duration, now: Moment) -> Bool { @start - lead <= now < @end }

// ## Stops

pub type Phase = coming | current | over

pub fn Service.phase_of(self, stop: Stop, lead: Duration, now: Moment) -> Phase {
  if @time_at(stop.to) <= now { return :over }
  if @time_at(stop.from) - lead <= now { :current } else { :coming }
}

// Whether the same stops are over at two times, and the same ones are current.
pub spec fn Service.has_same_stops_at(self, lead: Duration, then: Moment, now: Moment) -> Bool {
  every waypoint in @route {
    if waypoint.stop is some(stop) {
      (from, to) = (@start + 1m * stop.from - lead, @start + 1m * stop.to)
      (then < to) == (now < to) and (from <= then < to) == (from <= now < to)
    }
  }
}

// Whether a stop has become current or over between two times.
pub fn Service.has_moved_on(self, lead: Duration, then: Moment, now: Moment) -> Bool {
  claim result == not @has_same_stops_at(lead, then, now)

  @route.any(waypoint => {
    waypoint.stop is some(stop) and @phase_of(stop, lead, then) != @phase_of(stop, lead, now)
  })
}

// The sections that have to be quiet now.
pub fn Service.current_sections(self, lead: Duration, now: Moment) -> List<Name> {
  is_current = @is_current(lead, now)
  on_route = @route.filter_map(waypoint => {
    counts = if waypoint.stop is some(stop) {
      @phase_of(stop, lead, now) is :current
    } else {
      is_current
    }

    if counts { copy waypoint.section } else { none }
  })

  if is_current { on_route + [@plot.section] } else { on_route }
}

// The sections where the mourners are, or have yet to come.
pub fn Service.remaining_sections(self, now: Moment) -> List<Name> {
  on_route = @route.filter_map(waypoint => {
    if waypoint.stop is some(stop) and @time_at(stop.to) <= now {
      none
    } else {
      copy waypoint.section
    }
  })

  on_route + [@plot.section]
}

// ## Running late

// How many minutes one LATE adds.
pub type Delay = Int where 1 <= it <= 120

// The end of the year 9999. No later time can be published, or written in a SERVICE line.
const latest_end = Moment.from_seconds(253_402_300_800) - 1us

// Whether this is `earlier` with the minutes added to its end and to each `from` that's still in
// the future, with each `to` as late as the whole service if that's in the future, and with nothing
// else changed.
pub spec fn Service.is_delayed(self, earlier: Service, minutes: Int, now: Moment) -> Bool {
  self == Service { ..earlier, route: @route, end: earlier.end + 1m * minutes }
    and @route.size == earlier.route.size
    and every i in 0..@route.size { @route[i].is_delayed(earlier.route[i], @start, minutes, now) }
}

spec fn Waypoint.is_delayed(
  self,
  earlier: Waypoint,
  start: Moment,
  minutes: Int,
  now: Moment,
) -> Bool {
  @section == earlier.section and match (earlier.stop, @stop) {
    (some(was), some(stop)) => {
      from = if now < start + 1m * was.from { was.from + minutes } else { was.from }
      late_to = was.to + was.lag + minutes
      to = if now < start + 1m * late_to { late_to } else { was.to }
      stop.from == from and stop.to == to and stop.to + stop.lag == late_to
    }
    (was, stop) => was is none and stop is none
  }
}

// However many LATEs are sent together, they leave the same times as one for their sum.
pub proof fn delays_add_up(
  first: Service,
  second: Service,
  third: Service,
  so_far: u32,
  minutes: Delay,
  now: Moment,
) {
  require second.is_delayed(first, so_far, now) and third.is_delayed(second, minutes, now)
  claim third.is_delayed(first, Int(so_far) + minutes, now)
}

// Whether the quiet at the grave, at each plain section and at each stop whose `from` has come
// begins no later than it did, ends no sooner, and is as strict.
pub spec fn Service.keeps_quiet_of(self, earlier: Service, now: Moment) -> Bool {
  @plot == earlier.plot
    and @limit <= earlier.limit
    and @start == earlier.start
    and @end >= earlier.end
    and @route.size == earlier.route.size
    and every i in 0..@route.size {
      @route[i].section == earlier.route[i].section and match earlier.route[i].stop {
        none => @route[i].stop is none
        some(was) => now < earlier.start + 1m * was.from
          or (@route[i].stop is some(stop) and stop.from <= was.from and stop.to >= was.to)
      }
    }
}

// Whether the service would end after the year 9999, or a `to` would be moved past 1440.
pub spec fn Service.would_overrun(self, minutes: Delay, now: Moment) -> Bool {
  (@end + 1m * minutes).micros() >= 253_402_300_800_000_000 or any waypoint in @route {
    waypoint.stop is some(stop)
      and stop.to + stop.lag + minutes > 1_440
      and now < @start + 1m * (stop.to + stop.lag + minutes)
  }
}

// Returns none if the service or one of its stops would end too late.
pub fn Service.delayed(self, minutes: Delay, now: Moment) -> Service? {
  claim if result is some(late) { late.is_delayed(self, minutes, now) }
  claim if @has_valid_times() { (result is none) == @would_overrun(minutes, now) }

  end = @end + 1m * minutes
  if end > latest_end { return none }

  var route = copy @route
  for edit waypoint in route {
    stop = waypoint.stop else continue
    from = if @time_at(stop.from) > now { stop.from + minutes } else { stop.from }
    late_to = stop.to + stop.lag + minutes
    to = if @start + 1m * late_to > now { late_to } else { stop.to }
    waypoint.stop = Stop { from: try Minute.of(from), to: try Minute.of(to), lag: late_to - to }
  }

  Service { ..self, route, end }
}
