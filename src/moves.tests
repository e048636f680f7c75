import ./quiet { paused, working }

// Sections 0 to 5 lie along a path, ten meters apart. A noise of less than 10 isn't heard.
fn path() -> Site {
  var table = ",s0,s1,s2,s3,s4,s5\n"
  for from in 0..6 {
    cells = List.filled_by(6, to => "{10 * (from - to).abs()}")
    table.add("s{from},{cells.join(",")}\n")
  }

  Site.read(table, 10) catch _ { panic("a bad table") }
}

fn suggested(spots: [Spot], crews: [Source]) -> List<List<Section>> {
  with_next_jobs(spots, crews, crews.map(_ => none))
}

fn with_next_jobs(spots: [Spot], crews: [Source], next_jobs: [Section?]) -> List<List<Section>> {
  offer(path(), spots, crews, next_jobs).map(each => each.sections)
}

const grave = Spot { section: 0, limit: 100 }

test "a paused crew is offered the three nearest sections that fit, and a working crew none" {
  // In sections 1 to 5, this would make 160, 40, 18, 10 and nothing.
  expect suggested([grave], [paused(0, 16_000), working(5, 100)]) == [[2, 3, 4], []]
}

test "two crews aren't both offered a section that has room for one" {
  // In sections 2 to 5, each would make 63, 28, 16 and 10.
  expect suggested([grave], [paused(1, 25_000), paused(1, 25_000)]) == [[2], [3]]
}

test "a crew isn't sent to where it would disturb another service" {
  expect suggested([grave, Spot { section: 3, limit: 100 }], [paused(1, 16_000)]) == [[5]]
  expect suggested([grave, Spot { section: 4, limit: 100 }], [paused(1, 50_000)]) == [[]]
}

test "a crew isn't sent in among mourners, however high their limit" {
  expect suggested([grave, Spot { section: 2, limit: 99_000 }], [paused(1, 16_000)]) == [[3, 4, 5]]
}

test "where a coming service is over its limit already, only a move that's unheard is offered" {
  expect suggested([grave], [paused(1, 16_000), working(1, 16_000)]) == [[5], []]
}

test "a next job comes first and only once, and the nearest of the others follow" {
  expect with_next_jobs([grave], [paused(0, 16_000)], [5]) == [[5, 2, 3]]
  expect with_next_jobs([grave], [paused(0, 16_000)], [3]) == [[3, 2, 4]]
}

test "a next job isn't offered if it's too near, among mourners or where the crew is" {
  expect with_next_jobs([grave], [paused(0, 16_000)], [1]) == [[2, 3, 4]]
  expect with_next_jobs([grave], [paused(2, 16_000)], [2]) == [[3, 4, 5]]
  lenient = Spot { section: 2, limit: 99_000 }
  expect with_next_jobs([grave, lenient], [paused(1, 16_000)], [2]) == [[3, 4, 5]]
}

test "a next job gets room before other suggestions do, but not on top of another next job" {
  // In sections 2 to 5, each would make 63, 28, 16 and 10.
  crews = [paused(1, 25_000), paused(1, 25_000)]
  expect with_next_jobs([grave], crews, [none, 2]) == [[3], [2]]
  expect with_next_jobs([grave], crews, [2, 2]) == [[2], [3]]
}

test "a next job is its crew's first turn" {
  expect with_next_jobs([grave], [paused(1, 25_000), paused(1, 25_000)], [5, none])
    == [[5, 4], [2, 5]]
}

test "a working crew's next job reserves nothing" {
  // From section 5 the first crew makes 10, and from section 2 it would make 63.
  expect with_next_jobs([grave], [working(5, 25_000), paused(1, 25_000)], [2, none])
    == [[], [2, 4, 5]]
}
