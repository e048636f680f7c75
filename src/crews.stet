// A grounds crew, as the broker knows it.
import ./names { Name }
import ./noise { Machines }
import ./quiet { Source }
import ./services { Service }
import ./site { Site }

// `has_stopped` is whether the crew has confirmed this pause.
pub type Order = work | pause(suggestions: List<Name>, has_stopped: Bool)

pub data Crew { section: Name, machines: Machines, order: Order = :work }

pub fn Crew.as_source(self, site: Site) -> Source {
  Source {
    section: site.section(@section),
    loudness: noise.loudness_of(@machines),
    is_paused: @order is :pause(_, _),
  }
}

// Whether the crew's machines, if they were running, would be heard at the grave or on the route.
pub fn Crew.would_be_heard(self, site: Site, service: Service) -> Bool {
  source = @as_source(site)
  service.sections()
    .any(name => site.noise(source.loudness, source.section, site.section(name)) > 0)
}
