// Turns the published services and the time into a decision for every crew. The spec functions that
// `decide` and `suggest` claim are the broker's main rules.
import ./moves { Offer }
import ./noise { Limit, energy_of }
import ./quiet { Source, Spot, share, total }
import ./services { Service }
import ./site { Section, Site }

// Whether a section holds a service's grave, is a plain section of its route, or has a stop that
// isn't over.
pub spec fn is_visited(site: Site, service: Service, now: Moment, at: Section) -> Bool {
  site.find(service.plot.section) == at or any waypoint in service.route {
    site.find(waypoint.section) == at and match waypoint.stop {
      some(stop) => now < service.start + 1m * stop.to
      none => true
    }
  }
}

// Whether a service needs quiet at a section now. That's at its grave and its plain sections while
// it's current, and at each stop while that's current.
pub spec fn needs_quiet(site: Site, service: Service, now: Moment, at: Section) -> Bool {
  is_current = service.start - site.lead <= now < service.end
  (site.find(service.plot.section) == at and is_current) or any waypoint in service.route {
    site.find(waypoint.section) == at and match waypoint.stop {
      some(stop) => service.start + 1m * stop.from - site.lead <= now < service.start + 1m * stop.to
      none => is_current
    }
  }
}

// ## Pauses

// The crews left working are within each service's limit, wherever it needs quiet now. That counts
// any crew that has just been released.
pub spec fn keeps_quiet(site: Site, services: [Service], now: Moment, crews: [Source]) -> Bool {
  every service in services {
    every at: Section {
      if needs_quiet(site, service, now, at) { total(site, crews, at) <= energy_of(service.limit) }
    }
  }
}

// A crew is paused only if it would take a service over its limit, somewhere that needs quiet now.
pub spec fn idles_nobody(site: Site, services: [Service], now: Moment, crews: [Source]) -> Bool {
  every crew in crews {
    if crew.is_paused {
      any service in services {
        any at: Section {
          needs_quiet(site, service, now, at)
            and total(site, crews, at) + share(site, crew, at) > energy_of(service.limit)
        }
      }
    }
  }
}

// A working crew is asked to pause only if a current service would still be over its limit
// somewhere, with every crew that's louder there paused.
pub spec fn pauses_loudest_first(
  site: Site,
  services: [Service],
  now: Moment,
  before: [Source],
  after: [Source],
) -> Bool {
  after.size == before.size and every i in 0..after.size {
    if after[i].is_paused and not before[i].is_paused {
      any service in services {
        any at: Section {
          needs_quiet(site, service, now, at)
            and quiet.total_from(site, before, at, i) > energy_of(service.limit)
        }
      }
    }
  }
}

// A working crew is asked to pause only if it would take a current service over its limit even with
// nobody released. So it never loses its place to a crew that was waiting.
pub spec fn displaces_nobody(
  site: Site,
  services: [Service],
  now: Moment,
  before: [Source],
  after: [Source],
) -> Bool {
  kept = quiet.without_releases(before, after)
  after.size == before.size and every i in 0..after.size {
    if after[i].is_paused and not before[i].is_paused {
      any service in services {
        any at: Section {
          needs_quiet(site, service, now, at)
            and total(site, kept, at) + share(site, after[i], at) > energy_of(service.limit)
        }
      }
    }
  }
}

// Whether these are the sections that need quiet now, each with the lowest limit there.
spec fn are_current_spots(site: Site, services: [Service], now: Moment, spots: [Spot]) -> Bool {
  every service in services {
    every at: Section {
      if needs_quiet(site, service, now, at) {
        any spot in spots {
          spot.section == at and spot.limit <= energy_of(service.limit)
        }
      }
    }
  }
    and every spot in spots {
      any service in services {
        needs_quiet(site, service, now, spot.section) and spot.limit == energy_of(service.limit)
      }
    }
}

// A crew is left waiting only if it would take a current service over its limit even with nobody
// released who would use a larger part of a limit.
pub spec fn releases_smallest_first(
  site: Site,
  services: [Service],
  now: Moment,
  before: [Source],
  after: [Source],
) -> Bool {
  after.size == before.size and any spots: List<Spot> {
    are_current_spots(site, services, now, spots) and every i in 0..after.size {
      if after[i].is_paused and before[i].is_paused {
        quiet.had_no_room(site, spots, before, after, i)
      }
    }
  }
}

pub fn decide(site: Site, services: [Service], now: Moment, edit crews: List<Source>) {
  claim quiet.are_same_crews(old crews, crews)
  claim keeps_quiet(site, services, now, crews)
  claim idles_nobody(site, services, now, crews)
  claim pauses_loudest_first(site, services, now, old crews, crews)
  claim displaces_nobody(site, services, now, old crews, crews)
  claim releases_smallest_first(site, services, now, old crews, crews)
  claim if keeps_quiet(site, services, now, old crews)
      and idles_nobody(site, services, now, old crews) {
    crews == old crews
  }

  spots = spots_of(services.map(service => current_demand(site, service, now)))
  prove are_current_spots(site, services, now, spots)
  quiet.settle(site, spots, edit crews)
}

// ## Suggestions

// Whether a service needs quiet at some time from now until the last current one ends.
pub spec fn is_protected(site: Site, services: [Service], service: Service, now: Moment) -> Bool {
  now < service.end and any other in services {
    other.start - site.lead <= now < other.end and service.start - site.lead < other.end
  }
}

// Whether a section is somewhere else in the cemetery, and no protected service visits it.
spec fn is_open(site: Site, services: [Service], now: Moment, crew: Source, to: Section) -> Bool {
  to < site.names.size and to != crew.section and every service in services {
    not (is_protected(site, services, service, now) and is_visited(site, service, now, to))
  }
}

// At each protected service, the offers go unheard, or else all of them together fit in its limit.
pub spec fn spares_services(
  site: Site,
  services: [Service],
  now: Moment,
  crews: [Source],
  offers: [Offer],
) -> Bool {
  offers.size == crews.size
    and every i in 0..crews.size { offers[i].crew == crews[i] }
    and every service in services {
      every at: Section {
        if is_protected(site, services, service, now) and is_visited(site, service, now, at) {
          added = moves.reserved(site, offers, at)
          added == 0 or total(site, crews, at) + added <= energy_of(service.limit)
        }
      }
    }
}

// Only a paused crew is offered sections: up to three, and never its own or one with mourners. If
// its next job is among them it's first, and the others are nearest first.
pub spec fn offers_open_sections(
  site: Site,
  services: [Service],
  now: Moment,
  offers: [Offer],
) -> Bool {
  every offer in offers {
    offer.is_in_order(site)
      and every to in offer.sections { is_open(site, services, now, offer.crew, to) }
  }
}

// An open section is passed over only for three that may come before it, or because a protected
// service couldn't bear it on top of what has been offered.
pub spec fn withholds_nothing(
  site: Site,
  services: [Service],
  now: Moment,
  crews: [Source],
  offers: [Offer],
) -> Bool {
  every offer in offers {
    every to: Section {
      if offer.crew.is_paused
          and is_open(site, services, now, offer.crew, to)
          and not offer.covers(site, to) {
        any service in services {
          is_protected(site, services, service, now) and any at: Section {
            used = total(site, crews, at) + moves.reserved(site, offers, at)
            added = site.modeled_noise(offer.crew.loudness, to, at)
            is_visited(site, service, now, at)
              and added > 0
              and used + added > energy_of(service.limit)
          }
        }
      }
    }
  }
}

// A paused crew's next job is left out only if it isn't open, or a protected service couldn't bear
// it on top of the next jobs that have been offered. No other suggestion crowds it out.
pub spec fn offers_next_jobs(
  site: Site,
  services: [Service],
  now: Moment,
  crews: [Source],
  offers: [Offer],
) -> Bool {
  every offer in offers {
    if offer.crew.is_paused
        and offer.next_job is some(to)
        and is_open(site, services, now, offer.crew, to)
        and not offer.sections.has(to) {
      any service in services {
        is_protected(site, services, service, now) and any at: Section {
          used = total(site, crews, at) + moves.reserved(site, moves.only_next_jobs(offers), at)
          added = site.modeled_noise(offer.crew.loudness, to, at)
          is_visited(site, service, now, at)
            and added > 0
            and used + added > energy_of(service.limit)
        }
      }
    }
  }
}

// Returns an offer for each crew, in the same order.
pub fn suggest(
  site: Site,
  services: [Service],
  now: Moment,
  crews: [Source],
  next_jobs: [Section?],
) -> List<Offer> {
  claim spares_services(site, services, now, crews, result)
  claim offers_open_sections(site, services, now, result)
  claim withholds_nothing(site, services, now, crews, result)
  claim offers_next_jobs(site, services, now, crews, result)
  claim result.map(offer => offer.next_job) == next_jobs

  last_end = last_current_end(site, services, now)
  protected = services.filter(service => now < service.end and service.start - site.lead < last_end)
  spots = spots_of(protected.map(service => remaining_demand(site, service, now)))

  // The spots are just the protected sections, each with the lowest limit there.
  prove every service in protected {
    every at: Section {
      if is_visited(site, service, now, at) {
        any spot in spots {
          spot.section == at and spot.limit <= energy_of(service.limit)
        }
      }
    }
  }

  prove every spot in spots {
    any service in protected {
      is_visited(site, service, now, spot.section) and spot.limit == energy_of(service.limit)
    }
  }

  moves.offer(site, spots, crews, next_jobs)
}

// Returns `now` if no service is current.
fn last_current_end(site: Site, services: [Service], now: Moment) -> Moment {
  claim every service in services {
    if service.start - site.lead <= now < service.end { service.end <= result }
  }

  claim result == now or any service in services {
    service.start - site.lead <= now < service.end and service.end == result
  }

  var last = now
  for service in services {
    if service.is_current(site.lead, now) and service.end > last { last = service.end }
  }

  last
}

// Wherever quiet is needed now, it's protected from suggestions too.
pub proof fn current_quiet_is_protected(
  site: Site,
  services: [Service],
  now: Moment,
  service: Service,
  at: Section,
) {
  require services.has(service) and now < service.end and needs_quiet(site, service, now, at)
  claim is_protected(site, services, service, now) and is_visited(site, service, now, at)
}

// Whichever crews take their suggestions and start work, no service is pushed over its limit. One
// that hasn't begun, or a stop that hasn't, may be over it already, and then it gets no louder.
pub proof fn suggested_moves_are_safe(
  site: Site,
  services: [Service],
  now: Moment,
  before: [Source],
  offers: [Offer],
  after: [Source],
  service: Service,
  at: Section,
) {
  require spares_services(site, services, now, before, offers) and moves.follows(offers, after)
  require services.has(service) and is_protected(site, services, service, now)
  require is_visited(site, service, now, at)
  claim total(site, after, at) <= max(energy_of(service.limit), total(site, before, at))

  moves.moves_add_no_more_than_is_reserved(site, before, offers, after, at)
}

// ## Spots

// The sections that count for one service, and its limit.
data Demand { sections: List<Section>, limit: Limit }

fn current_demand(site: Site, service: Service, now: Moment) -> Demand {
  claim every at: Section {
    result.sections.has(at) == needs_quiet(site, service, now, at)
  }

  claim result.limit == energy_of(service.limit)

  sections = service.current_sections(site.lead, now).map(name => site.section(name))
  Demand { sections, limit: energy_of(service.limit) }
}

fn remaining_demand(site: Site, service: Service, now: Moment) -> Demand {
  claim every at: Section {
    result.sections.has(at) == is_visited(site, service, now, at)
  }

  claim result.limit == energy_of(service.limit)

  sections = service.remaining_sections(now).map(name => site.section(name))
  Demand { sections, limit: energy_of(service.limit) }
}

// Returns a spot for each of these sections, with the lowest of the limits there.
fn spots_of(demands: [Demand]) -> List<Spot> {
  claim every demand in demands {
    every at in demand.sections {
      any spot in result { spot.section == at and spot.limit <= demand.limit }
    }
  }

  claim every spot in result {
    any demand in demands {
      demand.sections.has(spot.section) and spot.limit == demand.limit
    }
  }

  var limits = Map<Section, Limit>()
  for done, demand in demands {
    invariant every earlier in demands[..done] {
      every at in earlier.sections { limits.get(at) is some(limit) and limit <= earlier.limit }
    }

    invariant every at, limit in limits {
      any earlier in demands { earlier.sections.has(at) and limit == earlier.limit }
    }

    lower_limits(edit limits, demand.sections, demand.limit)
  }

  limits.map((section, limit) => Spot { section, limit })
}

fn lower_limits(edit limits: Map<Section, Limit>, sections: [Section], limit: Limit) {
  claim every at: Section {
    before = (old limits).get(at)
    limits.get(at) == if sections.has(at) { min(before else limit, limit) } else { before }
  }

  for at in sections { limits[at] = min(limits.get(at) else limit, limit) }
}
