// Decides which crews pause and which may work, given the spots that have to be kept quiet.
import ./noise { Energy, Limit }
import ./site { Section, Site }

// A section where there are mourners, and the most noise that may be heard there.
pub data Spot { section: Section, limit: Limit }

// A crew, as a source of noise.
pub data Source { section: Section, loudness: Energy, is_paused: Bool }

// ## The terms of the rules

// What a crew's machines would add at a section, if they were running.
pub spec fn share(site: Site, crew: Source, at: Section) -> Int {
  site.modeled_noise(crew.loudness, crew.section, at)
}

// The combined noise of the crews that are left working.
pub spec fn total(site: Site, crews: [Source], at: Section) -> Int {
  crews.sum(crew => if crew.is_paused { 0 } else { share(site, crew, at) })
}

pub spec fn is_quiet(site: Site, spots: [Spot], crews: [Source]) -> Bool {
  every spot in spots { total(site, crews, spot.section) <= spot.limit }
}

// Whether a spot would go over its limit if this paused crew started again.
pub spec fn is_needed(site: Site, spot: Spot, crews: [Source], crew: Source) -> Bool {
  total(site, crews, spot.section) + share(site, crew, spot.section) > spot.limit
}

// Whether two lists have the same crews, in the same places and with the same machines.
pub spec fn are_same_crews(before: [Source], after: [Source]) -> Bool {
  after.size == before.size and every i in 0..before.size {
    after[i].section == before[i].section and after[i].loudness == before[i].loudness
  }
}

// Whether crew `i` is asked to pause before crew `j`, for a spot in this section. The louder crew
// comes first, and in a tie the one that's listed first.
spec fn pauses_before(site: Site, crews: [Source], at: Section, i: Int, j: Int) -> Bool {
  if not (0 <= i < crews.size and 0 <= j < crews.size) { return false }
  (first, second) = (share(site, crews[i], at), share(site, crews[j], at))
  first > second or (first == second and i < j)
}

// The noise that would be left if every crew that's asked before crew `i` paused.
pub spec fn total_from(site: Site, crews: [Source], at: Section, i: Int) -> Int {
  range_list(0, crews.size).sum(j => {
    if crews[j].is_paused or pauses_before(site, crews, at, j, i) {
      0
    } else {
      share(site, crews[j], at)
    }
  })
}

// The crews as they'd be after a decision, if it had made its pauses and released nobody.
pub spec fn without_releases(before: [Source], after: [Source]) -> [Source] {
  range_list(0, min(before.size, after.size))
    .map(i => Source { ..after[i], is_paused: before[i].is_paused or after[i].is_paused })
}

// Whether the largest part of a limit that one crew would use is smaller than the other's largest.
spec fn uses_less(site: Site, spots: [Spot], crew: Source, other: Source) -> Bool {
  opaque
  any peak in spots {
    every spot in spots {
      share(site, crew, spot.section) * peak.limit < share(site, other, peak.section) * spot.limit
    }
  }
}

// Whether crew `i` is offered room before crew `j`. In a tie, the one that's listed first is last.
spec fn releases_before(site: Site, spots: [Spot], crews: [Source], i: Int, j: Int) -> Bool {
  if not (0 <= i < crews.size and 0 <= j < crews.size) { return false }
  uses_less(site, spots, crews[i], crews[j])
    or (i > j and not uses_less(site, spots, crews[j], crews[i]))
}

// The crews as they'd be after a decision, if it had released nobody who comes after crew `i`.
spec fn at_turn_of(
  site: Site,
  spots: [Spot],
  before: [Source],
  after: [Source],
  i: Int,
) -> [Source] {
  range_list(0, min(before.size, after.size)).map(j => {
    is_later = before[j].is_paused and releases_before(site, spots, before, i, j)
    Source { ..after[j], is_paused: after[j].is_paused or is_later }
  })
}

// Whether some spot couldn't bear crew `i` when its turn came.
pub spec fn had_no_room(
  site: Site,
  spots: [Spot],
  before: [Source],
  after: [Source],
  i: Int,
) -> Bool {
  opaque
  0 <= i < after.size and any spot in spots {
    is_needed(site, spot, at_turn_of(site, spots, before, after, i), after[i])
  }
}

// ## Pausing and releasing

// Pauses crews until every spot is within its limit, and releases each one that no spot needs.
pub fn settle(site: Site, spots: [Spot], edit crews: List<Source>) {
  claim are_same_crews(old crews, crews)
  claim is_quiet(site, spots, crews)
  claim every crew in crews {
    if crew.is_paused {
      any spot in spots { is_needed(site, spot, crews, crew) }
    }
  }

  // A crew that's at work isn't stopped to make room for one that's paused.
  claim every i in 0..crews.size {
    if crews[i].is_paused and not (old crews)[i].is_paused {
      any spot in spots {
        is_needed(site, spot, without_releases(old crews, crews), crews[i])
      }
    }
  }

  // A crew isn't left waiting to make room for one that would use a larger part of a limit.
  claim every i in 0..crews.size {
    if crews[i].is_paused and (old crews)[i].is_paused {
      had_no_room(site, spots, old crews, crews, i)
    }
  }

  // Nobody is stopped while every spot is within its limit.
  claim if is_quiet(site, spots, old crews) {
    every i in 0..crews.size {
      if crews[i].is_paused { (old crews)[i].is_paused }
    }
  }

  // Nor is anybody released, if every pause is needed as well.
  claim if is_quiet(site, spots, old crews) and every crew in old crews {
    not crew.is_paused or any spot in spots { is_needed(site, spot, old crews, crew) }
  } {
    crews == old crews
  }

  // A crew is asked to pause only if pausing all the louder ones wouldn't be enough at some spot.
  claim every i in 0..crews.size {
    if crews[i].is_paused and not (old crews)[i].is_paused {
      any spot in spots { total_from(site, old crews, spot.section, i) > spot.limit }
    }
  }

  was_paused = crews.map(crew => crew.is_paused)
  for at, spot in spots {
    // A pause only takes noise away, so the spots that are done stay quiet.
    invariant are_same_crews(old crews, crews) and is_quiet(site, spots[..at], crews)
    invariant if is_quiet(site, spots, old crews) { crews == old crews }

    // Nobody is released here, so what's too loud now was too loud with the original crews.
    invariant only_pauses(old crews, crews)

    // So each pause that has been made so far was needed with all of the louder crews paused.
    invariant every i in 0..crews.size {
      if crews[i].is_paused and not (old crews)[i].is_paused {
        any earlier in spots {
          total_from(site, old crews, earlier.section, i) > earlier.limit
        }
      }
    }

    pause_loudest(site, spot, edit crews)
  }

  // A pause for one spot may have made room at another. That goes first to the crews that were
  // working, which then never hear of their pause.
  order = release_order(site, spots, crews)
  release_unneeded(site, spots, order.filter(i => not was_paused[i]), edit crews)
  spec kept = crews
  release_unneeded(site, spots, order.filter(i => was_paused[i]), edit crews)
  prove without_releases(old crews, crews) == kept
  prove every i in 0..crews.size {
    if crews[i].is_paused and was_paused[i] { had_no_room(site, spots, old crews, crews, i) }
  } by {
    prove had_no_room(site, spots, kept, crews, i)
    same_turns(site, spots, old crews, kept, crews, i)
  }
}

pub fn working_noise(site: Site, crews: [Source], at: Section) -> Int {
  claim result == total(site, crews, at)

  var sum = 0
  for crew in crews {
    if not crew.is_paused { sum += site.noise(crew.loudness, crew.section, at) }
  }

  sum
}

fn pause_loudest(site: Site, spot: Spot, edit crews: List<Source>) {
  claim are_same_crews(old crews, crews)
  claim total(site, crews, spot.section) <= spot.limit
  claim every at: Section { total(site, crews, at) <= total(site, old crews, at) }
  claim if total(site, old crews, spot.section) <= spot.limit { crews == old crews }
  claim only_pauses(old crews, crews)

  // A crew is paused only if pausing all the louder ones wouldn't be enough.
  claim every i in 0..crews.size {
    if crews[i].is_paused and not (old crews)[i].is_paused {
      total_from(site, old crews, spot.section, i) > spot.limit
    }
  }

  while working_noise(site, crews, spot.section) > spot.limit {
    loudest = loudest_working(site, crews, spot.section) else panic("somebody makes the noise")
    crews[loudest].is_paused = true
  }
}

spec fn only_pauses(before: [Source], after: [Source]) -> Bool {
  are_same_crews(before, after) and every i in 0..before.size {
    if before[i].is_paused { after[i].is_paused }
  }
}

// Of crews that are equally loud, this returns the first.
fn loudest_working(site: Site, crews: [Source], at: Section) -> Size? {
  claim if result is some(i) {
    i < crews.size and not crews[i].is_paused and every other in crews {
      if not other.is_paused { share(site, other, at) <= share(site, crews[i], at) }
    }
  }

  claim if result is some(i) {
    every other in crews[..i] {
      other.is_paused or share(site, other, at) < share(site, crews[i], at)
    }
  }

  var loudest: Size? = none, most = 0
  for i, crew in crews {
    invariant if loudest is some(best) {
      best < i and not crews[best].is_paused and most == share(site, crews[best], at)
    }

    invariant every other in crews[..i] { other.is_paused or share(site, other, at) <= most }

    if crew.is_paused { continue }
    heard = site.noise(crew.loudness, crew.section, at)
    if heard > most { (loudest, most) = (i, heard) }
  }

  loudest
}

// Goes through the crews at these positions in turn, and releases each one that there's room for.
fn release_unneeded(site: Site, spots: [Spot], order: [Size], edit crews: List<Source>) {
  proved require is_quiet(site, spots, crews) and every i in order { i < crews.size }
  proved require is_in_release_order(site, spots, crews, order)
  claim are_same_crews(old crews, crews)
  claim is_quiet(site, spots, crews)
  claim every i in 0..crews.size {
    crews[i] == (old crews)[i] or (order.has(i) and not crews[i].is_paused)
  }

  claim every at: Section { total(site, crews, at) >= total(site, old crews, at) }
  claim every i in order {
    if crews[i].is_paused {
      any spot in spots { is_needed(site, spot, crews, crews[i]) }
    }
  }

  claim every i in order {
    if crews[i].is_paused { had_no_room(site, spots, old crews, crews, i) }
  }

  var headroom = Headroom(site, spots, crews)
  for done, next in order {
    invariant every s in 0..spots.size { headroom.used[s] == total(site, crews, spots[s].section) }

    invariant every i in order[..done] {
      if crews[i].is_paused {
        any spot in spots { is_needed(site, spot, crews, crews[i]) }
      }
    }

    invariant are_same_crews(old crews, crews) and every i in 0..crews.size {
      crews[i] == (old crews)[i] or (order[..done].has(i) and not crews[i].is_paused)
    }

    invariant every i in order[..done] {
      if crews[i].is_paused { had_no_room(site, spots, old crews, crews, i) }
    }

    prove at_turn_of(site, spots, old crews, crews, next) == crews
    crew = crews[next]
    if crew.is_paused and headroom.admit(site, crew.loudness, crew.section) {
      crews[next].is_paused = false
    }
  }
}

// ## The order of releases

// How much of a limit a crew would use. It's kept as a fraction, so that it compares exactly.
data Part { share: Energy, limit: Limit }

fn Part.is_less_than(self, other: Part) -> Bool {
  claim result == (@share * other.limit < other.share * @limit)

  i128(@share) * other.limit < i128(other.share) * @limit
}

// Returns the crews' positions, in the order that they're offered room.
fn release_order(site: Site, spots: [Spot], crews: [Source]) -> List<Size> {
  claim every i in result { i < crews.size }
  claim every i in 0..crews.size { result.has(i) }
  claim is_in_release_order(site, spots, crews, result)

  parts = crews.map(crew => largest_part(site, spots, crew))

  // Comparing two crews' largest parts is the same as comparing them at every spot.
  prove every i in 0..crews.size {
    every j in 0..crews.size {
      uses_less(site, spots, crews[i], crews[j]) == parts[i].is_less_than(parts[j])
    }
  }

  var order = List.filled_by(crews.size, i => Size(i))
  order.sort_with((i, j) => {
    parts[i].is_less_than(parts[j]) or (i > j and not parts[j].is_less_than(parts[i]))
  })

  order
}

spec fn is_in_release_order(site: Site, spots: [Spot], crews: [Source], order: [Size]) -> Bool {
  opaque
  every later in 0..order.size {
    every earlier in 0..later {
      not releases_before(site, spots, crews, order[later], order[earlier])
    }
  }
}

fn largest_part(site: Site, spots: [Spot], crew: Source) -> Part {
  claim every spot in spots {
    share(site, crew, spot.section) * result.limit <= result.share * spot.limit
  }

  claim result.share == 0 or any spot in spots {
    result.share == share(site, crew, spot.section) and result.limit == spot.limit
  }

  var largest = Part { share: 0, limit: 1 }
  for spot in spots {
    part = Part { share: site.noise(crew.loudness, crew.section, spot.section), limit: spot.limit }
    if largest.is_less_than(part) { largest = part }
  }

  largest
}

// A crew that ends up paused takes no room, so it doesn't matter when its pause began.
proof fn same_turns(
  site: Site,
  spots: [Spot],
  before: [Source],
  kept: [Source],
  after: [Source],
  i: Int,
) {
  require are_same_crews(before, kept) and are_same_crews(before, after)
  require every j in 0..after.size {
    after[j].is_paused or before[j].is_paused == kept[j].is_paused
  }

  claim had_no_room(site, spots, before, after, i) == had_no_room(site, spots, kept, after, i)

  prove at_turn_of(site, spots, before, after, i) == at_turn_of(site, spots, kept, after, i)
}

// ## Headroom

// How much of each spot's limit is used.
pub type Headroom { pub readonly spots: List<Spot>, pub readonly used: List<Int> }
  where used.size == spots.size

pub fn Headroom.new(site: Site, spots: [Spot], crews: [Source]) -> Headroom {
  claim result.spots == spots
  claim every s in 0..spots.size { result.used[s] == total(site, crews, spots[s].section) }

  Headroom { spots: copy spots, used: spots.map(spot => working_noise(site, crews, spot.section)) }
}

pub spec fn Headroom.has_room(self, site: Site, loudness: Energy, from: Section) -> Bool {
  every s in 0..@spots.size {
    added = site.modeled_noise(loudness, from, @spots[s].section)
    added == 0 or @used[s] + added <= @spots[s].limit
  }
}

// Counts some more noise, if every spot where it's heard has room for it. Returns whether it did.
pub fn Headroom.admit(edit self, site: Site, loudness: Energy, from: Section) -> Bool {
  claim @spots == old @spots
  claim result == (old self).has_room(site, loudness, from)
  claim every s in 0..@spots.size {
    added = site.modeled_noise(loudness, from, @spots[s].section)
    @used[s] == (old @used)[s] + if result { added } else { 0 }
  }

  for s, spot in @spots {
    added = site.noise(loudness, from, spot.section)
    if added > 0 and @used[s] + added > spot.limit { return false }
  }

  for s in 0..@spots.size { @used[s] += site.noise(loudness, from, @spots[s].section) }
  true
}
