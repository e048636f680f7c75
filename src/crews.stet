// A grounds crew, as the broker knows it.
import ./names { Name }
import ./noise { Machines }
import ./services { Service }
import ./site { Site }

pub data Crew { section: Name, machines: Machines }

// Whether the crew's machines, if they were running, would be heard at the grave or on the route.
pub fn Crew.would_be_heard(self, site: Site, service: Service) -> Bool {
  (loudness, from) = (noise.loudness_of(@machines), site.section(@section))
  service.sections().any(name => site.noise(loudness, from, site.section(name)) > 0)
}
