// Suggests other sections to the crews that are paused. Each suggestion reserves its share of every
// limit, so it stays good whichever of the others are taken.
import ./quiet { Headroom, Source, Spot, total }
import ./site { Section, Site }

const max_suggestions = 3

// The sections where a crew could work instead, nearest first.
pub data Offer { crew: Source, sections: List<Section> }

// What a crew would add at a section, if it worked in all of its suggested sections at once.
spec fn reserved_by(site: Site, offer: Offer, at: Section) -> Int {
  claim result >= 0

  offer.sections.sum(to => site.modeled_noise(offer.crew.loudness, to, at))
}

pub spec fn reserved(site: Site, offers: [Offer], at: Section) -> Int {
  offers.sum(offer => reserved_by(site, offer, at))
}

// Whether the offers go unheard at a spot, or else fit within its limit.
pub spec fn is_spared(site: Site, spot: Spot, crews: [Source], offers: [Offer]) -> Bool {
  added = reserved(site, offers, spot.section)
  added == 0 or total(site, crews, spot.section) + added <= spot.limit
}

// Returns an offer for each crew, which is empty if it's working or there's nowhere for it to go.
pub fn offer(site: Site, spots: [Spot], crews: [Source]) -> List<Offer> {
  claim result.size == crews.size and every i in 0..crews.size { result[i].crew == crews[i] }
  claim every spot in spots { is_spared(site, spot, crews, result) }

  free = sections_without_mourners(site, spots)
  var untried = crews.map(crew => farthest_first(site, free, crew))
  var offers = crews.map(crew => Offer { crew, sections: [] })
  var headroom = Headroom(site, spots, crews)

  // The crews take turns, so each gets its first suggestion before any gets a second.
  for turn in 0..max_suggestions * crews.size {
    invariant every s in 0..spots.size {
      at = spots[s].section
      headroom.used[s] == total(site, crews, at) + reserved(site, offers, at)
        and is_spared(site, spots[s], crews, offers)
    }

    next = turn % crews.size
    if reserve_nearest(site, edit headroom, crews[next], edit untried[next]) is some(to) {
      add_section(site, edit offers, next, to)
    }
  }

  offers
}

fn sections_without_mourners(site: Site, spots: [Spot]) -> List<Section> {
  taken = Set.of(spots.map(spot => spot.section))
  List.filled_by(site.names.size, at => Section(at)).filter(at => not taken.has(at))
}

// The sections to try for a crew. Of two that are equally far, the table's first is tried first.
fn farthest_first(site: Site, free: [Section], crew: Source) -> List<Section> {
  if not crew.is_paused { return [] }
  var others = free.filter(to => to != crew.section)
  others.sort_by_int(to => site.distance(crew.section, to))
  others.reversed()
}

// Room only shrinks, so a section that has been turned down needn't be tried again.
fn reserve_nearest(
  site: Site,
  edit headroom: Headroom,
  crew: Source,
  edit untried: List<Section>,
) -> Section? {
  claim headroom.spots == old headroom.spots
  claim every s in 0..headroom.spots.size {
    spot = headroom.spots[s]
    added = if result is some(to) { site.modeled_noise(crew.loudness, to, spot.section) } else { 0 }
    headroom.used[s] == (old headroom).used[s] + added
      and (added == 0 or headroom.used[s] <= spot.limit)
  }

  while untried.pop() is some(to) {
    invariant every s in 0..headroom.spots.size { headroom.used[s] == (old headroom).used[s] }

    if headroom.admit(site, crew.loudness, to) { return to }
  }

  none
}

fn add_section(site: Site, edit offers: List<Offer>, index: Size, to: Section) {
  require index < offers.size
  claim offers.size == old offers.size
  claim every i in 0..offers.size { offers[i].crew == (old offers)[i].crew }
  claim every at: Section {
    reserved(site, offers, at)
      == reserved(site, old offers, at) + site.modeled_noise(offers[index].crew.loudness, to, at)
  }

  offers[index].sections.push(to)
}

// ## Taking the suggestions

// Whether each crew in `after` has stayed as it was, or has gone to one of its suggested sections.
pub spec fn follows(offers: [Offer], after: [Source]) -> Bool {
  after.size == offers.size and every i in 0..after.size {
    after[i] == offers[i].crew
      or (after[i].loudness == offers[i].crew.loudness and offers[i].sections.has(after[i].section))
  }
}

pub proof fn moves_add_no_more_than_is_reserved(
  site: Site,
  before: [Source],
  offers: [Offer],
  after: [Source],
  at: Section,
) {
  require follows(offers, after)
  require before.size == offers.size and every i in 0..before.size { offers[i].crew == before[i] }
  claim total(site, after, at) <= total(site, before, at) + reserved(site, offers, at)

  if after.size > 0 {
    last = after.size - 1
    moves_add_no_more_than_is_reserved(site, before[..last], offers[..last], after[..last], at)
  }
}
