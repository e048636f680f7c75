// A burial service, as the records office publishes it.
import ./names { Name }
import ./noise { Decibels }

// The sections that the procession passes on its way to the grave.
pub type Route = List<Name> where it.size <= 32

pub data Plot { section: Name, grave: Name }

pub data Service { plot: Plot, route: Route, start: Moment, end: Moment, limit: Decibels }

// The sections where the mourners will be.
pub fn Service.sections(self) -> List<Name> { @route + [@plot.section] }

// A service is current from `lead` before it starts, which gives the crews time to stop.
pub fn Service.is_current(self, lead: Duration, now: Moment) -> Bool { @start - lead <= now < @end }
