// Gives each crew's row the order that the planner decides for it. The planner works with positions
// in lists, and a row has names, so this is where the rules are carried over to what's saved.
import ./crews { Crew, Order }
import ./moves { Offer }
import ./plan
import ./quiet { Source }
import ./services { Service }
import ./site { Site }

pub spec fn sources_of(site: Site, crews: [Crew]) -> [Source] {
  crews.map(crew => crew.modeled(site))
}

pub spec fn offers_of(site: Site, crews: [Crew]) -> [Offer] {
  claim result.size == crews.size

  crews.map(crew => Offer {
    crew: crew.modeled(site),
    next_job: if crew.next_job is some(name) { site.find(name) } else { none },
    sections: crew.suggestions().map(name => site.find(name) else 0),
  })
}

// Whether these crews' orders keep the planner's rules.
pub spec fn keep_rules(site: Site, services: [Service], now: Moment, crews: [Crew]) -> Bool {
  (sources, offers) = (sources_of(site, crews), offers_of(site, crews))
  every crew in crews { crew.is_on(site) }
    and are_rightly_paused(site, services, now, crews)
    and plan.spares_services(site, services, now, sources, offers)
    and plan.offers_open_sections(site, services, now, offers)
    and plan.withholds_nothing(site, services, now, sources, offers)
    and plan.offers_next_jobs(site, services, now, sources, offers)
}

// Whether the crews are within every limit, and each pause is needed.
pub spec fn are_rightly_paused(
  site: Site,
  services: [Service],
  now: Moment,
  crews: [Crew],
) -> Bool {
  sources = sources_of(site, crews)
  plan.keeps_quiet(site, services, now, sources) and plan.idles_nobody(site, services, now, sources)
}

// Whether the right crews were chosen to pause and to be released, between two sets of orders.
pub spec fn change_fairly(
  site: Site,
  services: [Service],
  now: Moment,
  earlier: [Crew],
  crews: [Crew],
) -> Bool {
  (before, after) = (sources_of(site, earlier), sources_of(site, crews))
  plan.pauses_loudest_first(site, services, now, before, after)
    and plan.displaces_nobody(site, services, now, before, after)
    and plan.releases_smallest_first(site, services, now, before, after)
}

// Returns the same crews, with their new orders.
pub fn decide(site: Site, services: [Service], now: Moment, crews: [Crew]) -> List<Crew> {
  claim result.size == crews.size and every i in 0..crews.size { result[i].is_reordered(crews[i]) }
  claim keep_rules(site, services, now, result)
  claim change_fairly(site, services, now, crews, result)
  claim if are_rightly_paused(site, services, now, crews) {
    sources_of(site, result) == sources_of(site, crews)
  }

  var sources = crews.map(crew => crew.as_source(site))
  plan.decide(site, services, now, edit sources)
  next_jobs = crews.map(crew => site.find(try crew.next_job))
  offers = plan.suggest(site, services, now, sources, next_jobs)
  decided = List.filled_by(crews.size, i => with_offer(site, crews[i], offers[i]))
  prove sources_of(site, decided) == sources
  prove offers_of(site, decided) == offers
  decided
}

fn with_offer(site: Site, crew: Crew, offer: Offer) -> Crew {
  claim result.is_reordered(crew) and result.is_paused() == offer.crew.is_paused
  claim every name in result.suggestions() { site.find(name) is not none }
  claim if offer.crew.is_paused {
    result.suggestions().map(name => site.find(name) else 0) == offer.sections
  }

  suggestions = offer.sections.map(section => site.names[section])
  has_stopped = crew.has_confirmed_pause()
  order: Order = if offer.crew.is_paused { :pause(suggestions, has_stopped) } else { :work }
  Crew { ..crew, order }
}
