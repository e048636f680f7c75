// Everything is heard. Within a section all of a noise arrives, and next door a quarter of it.
fn two_sections() -> Site {
  Site.read(",a,b\na,1,2\nb,2,1\n", 0) catch _ { panic("a bad table") }
}

pub fn working(section: Section, loudness: Energy) -> Source {
  Source { section, loudness, is_paused: false }
}

pub fn paused(section: Section, loudness: Energy) -> Source {
  Source { section, loudness, is_paused: true }
}

// Returns the loudness of each crew that's paused afterward.
fn paused_by(spots: [Spot], crews: [Source]) -> List<Energy> {
  var settled = copy crews
  settle(two_sections(), spots, edit settled)
  settled.filter(crew => crew.is_paused).map(crew => crew.loudness)
}

const in_a = Spot { section: 0, limit: 100 }
const in_b = Spot { section: 1, limit: 100 }

test "the loudest crews pause, until the total is at the limit or under it" {
  expect paused_by([in_a], []) == []
  expect paused_by([in_a], [working(0, 40), working(0, 60)]) == []
  expect paused_by([in_a], [working(0, 40), working(0, 61)]) == [61]
  expect paused_by([in_a], [working(0, 70), working(0, 50), working(0, 60)]) == [70, 60]
}

test "a crew's share is what arrives at the spot, and not how loud its machines are" {
  expect paused_by([in_a], [working(1, 200), working(0, 60)]) == [60]
}

test "of two crews that are equally loud, the first pauses" {
  expect paused_by([in_a], [working(1, 240), working(0, 60)]) == [240]
}

test "a crew isn't left paused for one spot when a pause for another has made room" {
  // In a, they make 60 and 50. In b, the second makes 200, and has to pause anyway.
  expect paused_by([in_a, in_b], [working(0, 60), working(1, 200)]) == [200]
}

test "a crew is released only when every spot can bear it" {
  expect paused_by([in_a, in_b], [paused(0, 500)]) == [500]
  expect paused_by([in_b], [paused(0, 500)]) == [500]
  expect paused_by([], [paused(0, 500)]) == []
}

test "when there's room for one of two paused crews, the quieter is released" {
  expect paused_by([in_a], [paused(0, 70), paused(0, 50)]) == [70]
}

test "a paused crew doesn't displace a louder one that's working within the limit" {
  expect paused_by([in_a], [working(0, 90), paused(0, 20)]) == [20]
}

test "paused crews are ranked by the largest part of a limit that each would use" {
  // In a, they make 70 and 60 of 100. In b, the second makes 240.
  crews = [paused(0, 70), paused(1, 240)]
  expect paused_by([in_a], crews) == [70]
  expect paused_by([in_a, Spot { section: 1, limit: 1_000 }], crews) == [70]
  expect paused_by([in_a, Spot { section: 1, limit: 343 }], crews) == [70]
  expect paused_by([in_a, Spot { section: 1, limit: 342 }], crews) == [240]
}

test "of two crews that would use equal parts of different limits, the first waits" {
  spots = [in_a, Spot { section: 1, limit: 300 }]
  expect paused_by(spots, [paused(0, 80), paused(1, 240)]) == [80]
  expect paused_by(spots, [paused(1, 240), paused(0, 80)]) == [240]
}

test "parts of the highest limits are compared exactly" {
  // These differ in the 28th decimal place.
  top = noise.energy_of(140)
  spots = [Spot { section: 0, limit: top }, Spot { section: 1, limit: top - 1 }]
  (larger, smaller) = (paused(0, top - 1), paused(1, top - 2))
  expect paused_by(spots, [larger, smaller]) == [top - 1]
  expect paused_by(spots, [smaller, larger]) == [top - 1]
}

test "crews that were working are ranked the same way, and ahead of those that were paused" {
  // In a, they make 70, 60 and 50, so the first two are paused. The third then has to pause for c,
  // which makes room in a for one of them, or for the fourth.
  site = Site.read(",a,b,c\na,1,2,2\nb,2,1,2\nc,2,2,1\n", 0)
  spots = [in_a, Spot { section: 1, limit: 1_000 }, Spot { section: 2, limit: 100 }]
  var crews: List<Source> = [working(0, 70), working(1, 240), working(2, 200), paused(0, 45)]
  settle(site, spots, edit crews)
  expect crews.map(crew => crew.is_paused) == [true, false, true, true]
}

// Who is paused first is proved, so this holds releases to the reverse of that order. The shares
// are few, so that many are tied.
test "at one spot, the same crews wait whether they all began at work or all paused" {
  crews = List.filled_by(4, _ => working(each(0, 1), each(30, 60, 120, 240)))
  var from_work = copy crews, from_pause = crews.map(crew => paused(crew.section, crew.loudness))
  settle(two_sections(), [in_a], edit from_work)
  settle(two_sections(), [in_a], edit from_pause)
  expect from_pause == from_work
}
