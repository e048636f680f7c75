// A grounds crew, as the broker knows it.
import ./names { Name }
import ./noise { Machines }
import ./plan { is_visited }
import ./quiet { Source, share }
import ./services { Service }
import ./site { Section, Site }

// `has_stopped` is whether the crew has confirmed this pause, in its present section and with its
// present levels.
pub type Order = work | pause(suggestions: List<Name>, has_stopped: Bool)

// The same order, with any STOPPED taken back.
pub fn Order.unconfirmed(self) -> Order {
  match self {
    :work => :work
    :pause(suggestions, _) => :pause(suggestions, has_stopped: false)
  }
}

pub data Crew {
  section: Name,
  machines: Machines,
  order: Order = :work,
  next_job: Name? = none,  // the section of its next job, which a new distance table may lack
}

pub spec fn Crew.is_paused(self) -> Bool { @order is not :work }

// Whether the crew is paused and has sent STOPPED. Both the rules and the code that they check ask
// this, so it has a claim of its own.
pub fn Crew.has_confirmed_pause(self) -> Bool {
  claim result == (@order is :pause(_, true))

  match @order {
    :work => false
    :pause(_, has_stopped) => has_stopped
  }
}

pub spec fn Crew.suggestions(self) -> [Name] {
  if @order is :pause(suggestions, _) { suggestions } else { [] }
}

// Whether the distance table has every section that the row names.
pub spec fn Crew.is_on(self, site: Site) -> Bool {
  site.find(@section) is not none and every name in @suggestions() { site.find(name) is not none }
}

// Whether this is `earlier` with at most a new order. A pause stays confirmed for as long as it
// lasts, and the broker never confirms one itself.
pub spec fn Crew.is_reordered(self, earlier: Crew) -> Bool {
  @section == earlier.section
    and @machines == earlier.machines
    and @next_job == earlier.next_job
    and @has_confirmed_pause() == (@is_paused() and earlier.has_confirmed_pause())
}

// The crew as the rules see it. This means nothing unless its section is in the table.
pub spec fn Crew.modeled(self, site: Site) -> Source {
  claim result.is_paused == @is_paused()

  Source {
    section: site.find(@section) else 0,
    loudness: @machines.sum(level => noise.energy_of(level)),
    is_paused: @is_paused(),
  }
}

pub fn Crew.as_source(self, site: Site) -> Source {
  claim site.find(@section) is not none and result == @modeled(site)

  Source {
    section: site.section(@section),
    loudness: noise.loudness_of(@machines),
    is_paused: @order is :pause(_, _),
  }
}

// Whether the crew's machines, if they were running, would be heard at the grave, at a plain
// section or at a stop that isn't over.
pub spec fn Crew.is_in_earshot(self, site: Site, service: Service, now: Moment) -> Bool {
  any at: Section {
    is_visited(site, service, now, at) and share(site, @modeled(site), at) > 0
  }
}

pub fn Crew.would_be_heard(self, site: Site, service: Service, now: Moment) -> Bool {
  claim result == @is_in_earshot(site, service, now)

  source = @as_source(site)
  service.remaining_sections(now)
    .any(name => site.noise(source.loudness, source.section, site.section(name)) > 0)
}
