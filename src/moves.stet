// Suggests other sections to the crews that are paused. Each suggestion reserves its share of every
// limit, so it stays good whichever of the others are taken.
import ./quiet { Headroom, Source, Spot, total }
import ./site { Section, Site }

const max_suggestions = 3

// The sections where a crew could work instead: its next job, and then the others, nearest first.
pub data Offer { crew: Source, next_job: Section?, sections: List<Section> }

// What a crew would add at a section, if it worked in all of its suggested sections at once.
spec fn reserved_by(site: Site, offer: Offer, at: Section) -> Int {
  claim result >= 0

  offer.sections.sum(to => site.modeled_noise(offer.crew.loudness, to, at))
}

pub spec fn reserved(site: Site, offers: [Offer], at: Section) -> Int {
  offers.sum(offer => reserved_by(site, offer, at))
}

// The offers as they'd be if nothing had been suggested but next jobs.
pub spec fn only_next_jobs(offers: [Offer]) -> [Offer] {
  offers.map(offer => Offer {
    ..offer,
    sections: if offer.next_job is some(to) and offer.sections.has(to) { [to] } else { [] },
  })
}

// Whether the offers go unheard at a spot, or else fit within its limit.
pub spec fn is_spared(site: Site, spot: Spot, crews: [Source], offers: [Offer]) -> Bool {
  added = reserved(site, offers, spot.section)
  added == 0 or total(site, crews, spot.section) + added <= spot.limit
}

// Whether a section is somewhere else in the cemetery, where there are no mourners.
spec fn is_open(site: Site, spots: [Spot], crew: Source, to: Section) -> Bool {
  to < site.names.size and to != crew.section and every spot in spots { spot.section != to }
}

// Whether a section may be suggested before another: the next job is first, and then the nearest.
spec fn Offer.may_precede(self, site: Site, first: Section, second: Section) -> Bool {
  @next_job != second
    and (@next_job == first
      or site.meters(@crew.section, first) <= site.meters(@crew.section, second))
}

// Whether an offer has up to three different sections in that order, and none for a working crew.
pub spec fn Offer.is_in_order(self, site: Site) -> Bool {
  @sections.size <= (if @crew.is_paused { 3 } else { 0 }) and every j in 0..@sections.size {
    every i in 0..j {
      @sections[i] != @sections[j] and @may_precede(site, @sections[i], @sections[j])
    }
  }
}

// Whether an offer has this section, or else has three that may come before it.
pub spec fn Offer.covers(self, site: Site, to: Section) -> Bool {
  @sections.has(to)
    or (@sections.size == 3 and every offered in @sections { @may_precede(site, offered, to) })
}

// Whether a spot could bear a crew's work in section `to`, on top of all of the offers.
spec fn could_bear(
  site: Site,
  spot: Spot,
  crews: [Source],
  offers: [Offer],
  crew: Source,
  to: Section,
) -> Bool {
  at = spot.section
  added = site.modeled_noise(crew.loudness, to, at)
  added == 0 or total(site, crews, at) + reserved(site, offers, at) + added <= spot.limit
}

// Whether each paused crew is offered its next job, unless that isn't open, or a spot couldn't bear
// it on top of the next jobs that were offered.
spec fn has_next_jobs(site: Site, spots: [Spot], crews: [Source], offers: [Offer]) -> Bool {
  every offer in offers {
    if offer.crew.is_paused
        and offer.next_job is some(to)
        and is_open(site, spots, offer.crew, to)
        and not offer.sections.has(to) {
      any spot in spots {
        not could_bear(site, spot, crews, only_next_jobs(offers), offer.crew, to)
      }
    }
  }
}

// Returns an offer for each crew, which is empty if it's working or there's nowhere for it to go.
pub fn offer(site: Site, spots: [Spot], crews: [Source], next_jobs: [Section?]) -> List<Offer> {
  require next_jobs.size == crews.size
  claim result.size == crews.size and every i in 0..crews.size {
    result[i].crew == crews[i] and result[i].next_job == next_jobs[i]
  }

  claim has_next_jobs(site, spots, crews, result)
  claim every spot in spots { is_spared(site, spot, crews, result) }
  claim every offer in result {
    offer.is_in_order(site) and every to in offer.sections { is_open(site, spots, offer.crew, to) }
  }

  // Nothing is withheld: a section is passed over only for ones that come before it, or for lack of
  // room.
  claim every offer in result {
    every to: Section {
      if offer.crew.is_paused
          and is_open(site, spots, offer.crew, to)
          and not offer.covers(site, to) {
        any spot in spots { not could_bear(site, spot, crews, result, offer.crew, to) }
      }
    }
  }

  free = sections_without_mourners(site, spots)
  var headroom = Headroom(site, spots, crews)
  var offers = offer_next_jobs(site, free, edit headroom, crews, next_jobs)
  spec jobs = offers
  var untried = offers.map(offer => farthest_first(site, free, offer.crew, offer.next_job))

  // The crews take turns, so each gets its first suggestion before any gets a second.
  for round in 0..max_suggestions {
    invariant headroom.spots == spots and untried.size == crews.size and offers.size == crews.size
    invariant is_tally(site, headroom, crews, offers)
    invariant every i in 0..crews.size {
      goes_on_from(offers[i], jobs[i])
        and has_searched(site, headroom, offers[i], untried[i], round)
    }

    for next in 0..crews.size {
      invariant is_tally(site, headroom, crews, offers)
      invariant every i in 0..crews.size {
        turns = if i < next { round + 1 } else { round }
        goes_on_from(offers[i], jobs[i])
          and has_searched(site, headroom, offers[i], untried[i], turns)
      }

      if offers[next].sections.size > round { continue }  // Its next job was its first turn.
      if reserve_nearest(site, edit headroom, crews[next], edit untried[next]) is some(to) {
        add_section(site, edit offers, next, to)
      }
    }
  }

  prove only_next_jobs(offers) == jobs
  offers
}

// The next jobs get room before anything else is suggested, so only another next job can take it.
fn offer_next_jobs(
  site: Site,
  free: [Section],
  edit headroom: Headroom,
  crews: [Source],
  next_jobs: [Section?],
) -> List<Offer> {
  proved require next_jobs.size == crews.size and every s in 0..headroom.spots.size {
    headroom.used[s] == total(site, crews, headroom.spots[s].section)
  }

  claim headroom.spots == old headroom.spots and is_tally(site, headroom, crews, result)
  claim result.size == crews.size and every i in 0..crews.size {
    result[i].crew == crews[i]
      and result[i].next_job == next_jobs[i]
      and has_tried_next_job(site, free, headroom, result[i])
  }

  var offers =
    List.filled_by(crews.size, i => Offer { crew: crews[i], next_job: next_jobs[i], sections: [] })
  for next, crew in crews {
    // The headroom counts the jobs that have been offered so far, and they all fit.
    invariant headroom.spots == old headroom.spots and is_tally(site, headroom, crews, offers)
    invariant offers.size == crews.size and every i in 0..crews.size {
      offers[i].crew == crews[i]
        and offers[i].next_job == next_jobs[i]
        and if i < next {
          has_tried_next_job(site, free, headroom, offers[i])
        } else {
          offers[i].sections.size == 0
        }
    }

    to = next_jobs[next] else continue
    is_wanted = crew.is_paused and to != crew.section and free.has(to)
    if is_wanted and headroom.admit(site, crew.loudness, to) {
      add_section(site, edit offers, next, to)
    }
  }

  offers
}

fn sections_without_mourners(site: Site, spots: [Spot]) -> List<Section> {
  claim every at: Section {
    result.has(at) == (at < site.names.size and every spot in spots { spot.section != at })
  }

  claim has_no_repeats(result)

  taken = Set.of(spots.map(spot => spot.section))
  List.filled_by(site.names.size, at => Section(at)).filter(at => not taken.has(at))
}

// The other sections to try for a crew. Of two that are equally far, the table's first is tried
// first.
fn farthest_first(site: Site, free: [Section], crew: Source, next_job: Section?) -> List<Section> {
  proved require has_no_repeats(free)
  claim every to: Section {
    result.has(to) == (crew.is_paused and free.has(to) and to != crew.section and next_job != to)
  }

  claim has_no_repeats(result)
  claim is_farthest_first(site, crew.section, result)

  if not crew.is_paused { return [] }
  var others = free.filter(to => to != crew.section and next_job != to)
  others.sort_by_int(to => site.distance(crew.section, to))
  others.reversed()
}

// Room only shrinks, so a section that has been turned down needn't be tried again.
fn reserve_nearest(
  site: Site,
  edit headroom: Headroom,
  crew: Source,
  edit untried: List<Section>,
) -> Section? {
  claim headroom.spots == old headroom.spots
  claim every s in 0..headroom.spots.size {
    spot = headroom.spots[s]
    added = if result is some(to) { site.modeled_noise(crew.loudness, to, spot.section) } else { 0 }
    headroom.used[s] == (old headroom).used[s] + added
      and (added == 0 or headroom.used[s] <= spot.limit)
  }

  claim untried.is_prefix_of(old untried)
  claim if result is some(to) {
    untried.size < old untried.size and (old untried)[untried.size] == to
  } else {
    untried.size == 0
  }

  claim every to in old untried {
    untried.has(to) or result == to or not (old headroom).has_room(site, crew.loudness, to)
  }

  while untried.pop() is some(to) {
    invariant every s in 0..headroom.spots.size { headroom.used[s] == (old headroom).used[s] }
    invariant every k in untried.size..old untried.size {
      not (old headroom).has_room(site, crew.loudness, (old untried)[k])
    }

    if headroom.admit(site, crew.loudness, to) { return to }
  }

  none
}

fn add_section(site: Site, edit offers: List<Offer>, index: Size, to: Section) {
  require index < offers.size
  claim offers.size == old offers.size
  claim every i in 0..offers.size {
    offers[i].crew == (old offers)[i].crew and offers[i].next_job == (old offers)[i].next_job
  }

  claim every i in 0..offers.size {
    offers[i].sections
      == if i == index { (old offers)[i].sections + [to] } else { (old offers)[i].sections }
  }

  claim every at: Section {
    reserved(site, offers, at)
      == reserved(site, old offers, at) + site.modeled_noise(offers[index].crew.loudness, to, at)
  }

  offers[index].sections.push(to)
}

// ## What's true during the search

// Whether the headroom counts just the working crews and the offers, and the offers fit.
spec fn is_tally(site: Site, headroom: Headroom, crews: [Source], offers: [Offer]) -> Bool {
  every s in 0..headroom.spots.size {
    at = headroom.spots[s].section
    headroom.used[s] == total(site, crews, at) + reserved(site, offers, at)
      and is_spared(site, headroom.spots[s], crews, offers)
  }
}

spec fn has_no_repeats(sections: [Section]) -> Bool {
  every j in 0..sections.size {
    every i in 0..j { sections[i] != sections[j] }
  }
}

spec fn is_farthest_first(site: Site, from: Section, sections: [Section]) -> Bool {
  every j in 0..sections.size {
    every i in 0..j {
      site.meters(from, sections[i]) >= site.meters(from, sections[j])
    }
  }
}

// Whether an offer is just the next job of a crew that could go there, or else is empty.
spec fn has_tried_next_job(site: Site, free: [Section], headroom: Headroom, offer: Offer) -> Bool {
  crew = offer.crew
  if offer.next_job is some(to) and crew.is_paused and to != crew.section and free.has(to) {
    offer.sections == [to]
      or (offer.sections.size == 0 and not headroom.has_room(site, crew.loudness, to))
  } else {
    offer.sections.size == 0
  }
}

// Whether an offer is for the same crew as an earlier one, and has its next job just if that did.
spec fn goes_on_from(offer: Offer, earlier: Offer) -> Bool {
  offer.crew == earlier.crew
    and offer.next_job == earlier.next_job
    and if offer.next_job is some(to) {
      offer.sections.has(to) == earlier.sections.has(to)
    } else {
      true
    }
}

// How far the search for one crew has got, after it has had some turns.
spec fn has_searched(
  site: Site,
  headroom: Headroom,
  offer: Offer,
  untried: [Section],
  turns: Int,
) -> Bool {
  (crew, offered) = (offer.crew, offer.sections)
  offer.is_in_order(site)
    and offered.size <= max(turns, 1)
    and (offered.size >= turns or untried.size == 0)
    and has_no_repeats(untried)
    and is_farthest_first(site, crew.section, untried)
    and every to in offered { is_open(site, headroom.spots, crew, to) }
    and every to in untried {
      crew.is_paused
        and offer.next_job != to
        and is_open(site, headroom.spots, crew, to)
        and every earlier in offered { earlier != to and offer.may_precede(site, earlier, to) }
    }
    and every to: Section {
      if crew.is_paused
          and is_open(site, headroom.spots, crew, to)
          and headroom.has_room(site, crew.loudness, to) {
        offered.has(to) or untried.has(to)
      }
    }
}

// ## Taking the suggestions

// Whether each crew in `after` has stayed as it was, or has gone to one of its suggested sections.
pub spec fn follows(offers: [Offer], after: [Source]) -> Bool {
  after.size == offers.size and every i in 0..after.size {
    after[i] == offers[i].crew
      or (after[i].loudness == offers[i].crew.loudness and offers[i].sections.has(after[i].section))
  }
}

pub proof fn moves_add_no_more_than_is_reserved(
  site: Site,
  before: [Source],
  offers: [Offer],
  after: [Source],
  at: Section,
) {
  require follows(offers, after)
  require before.size == offers.size and every i in 0..before.size { offers[i].crew == before[i] }
  claim total(site, after, at) <= total(site, before, at) + reserved(site, offers, at)

  if after.size > 0 {
    last = after.size - 1
    moves_add_no_more_than_is_reserved(site, before[..last], offers[..last], after[..last], at)
  }
}
