// Sections 0 to 5 lie along a path, ten meters apart. A noise of less than 10 isn't heard.
fn path() -> Site {
  var table = ",s0,s1,s2,s3,s4,s5\n"
  for from in 0..6 {
    cells = List.filled_by(6, to => "{10 * (from - to).abs()}")
    table.add("s{from},{cells.join(",")}\n")
  }

  Site.read(table, 10) catch _ { panic("a bad table") }
}

fn paused(section: Section, loudness: Size) -> Source {
  Source { section, loudness, is_paused: true }
}

fn working(section: Section, loudness: Size) -> Source {
  Source { section, loudness, is_paused: false }
}

fn suggested(spots: [Spot], crews: [Source]) -> List<List<Section>> {
  offer(path(), spots, crews).map(each => each.sections)
}

const grave = Spot { section: 0, limit: 100 }

test "a paused crew is offered the three nearest sections that fit, and a working crew none" {
  // In sections 1 to 5, this would make 160, 40, 18, 10 and nothing.
  expect suggested([grave], [paused(0, 16_000), working(5, 100)]) == [[2, 3, 4], []]
}

test "two crews aren't both offered a section that has room for one" {
  // In sections 2 to 5, each would make 63, 28, 16 and 10.
  expect suggested([grave], [paused(1, 25_000), paused(1, 25_000)]) == [[2], [3]]
}

test "a crew isn't sent to where it would disturb another service" {
  expect suggested([grave, Spot { section: 3, limit: 100 }], [paused(1, 16_000)]) == [[5]]
  expect suggested([grave, Spot { section: 4, limit: 100 }], [paused(1, 50_000)]) == [[]]
}

test "a crew isn't sent in among mourners, however high their limit" {
  expect suggested([grave, Spot { section: 2, limit: 99_000 }], [paused(1, 16_000)]) == [[3, 4, 5]]
}

test "where a coming service is over its limit already, only a move that's unheard is offered" {
  expect suggested([grave], [paused(1, 16_000), working(1, 16_000)]) == [[5], []]
}
