fn minute(count: Int) -> Moment { Moment.epoch() + 1m * count }

// A service of two days, with one stop.
fn service_with(from: Minute, to: Minute) -> Service {
  Service {
    plot: Plot { section: "rose", grave: "12" },
    route: [Waypoint { section: "gate", stop: Stop { from, to } }],
    start: minute(0),
    end: minute(2_880),
    limit: 50,
  }
}

fn five_minutes_late(from: Minute, to: Minute, now: Moment) -> (Int, Int)? {
  late = try service_with(from, to).delayed(5, now)
  stop = try late.route[0].stop
  (stop.from, stop.to)
}

test "a time that's exactly now isn't in the future" {
  expect five_minutes_late(10, 20, minute(10) - 1us) == (15, 25)
  expect five_minutes_late(10, 20, minute(10)) == (10, 25)
  expect five_minutes_late(10, 20, minute(25) - 1us) == (10, 25)
  expect five_minutes_late(10, 20, minute(25)) == (10, 20)
}

test "only a stop that moves can pass the end of the day" {
  expect five_minutes_late(0, 1_440, minute(1_444)) is none
  expect five_minutes_late(0, 1_440, minute(1_445)) == (0, 1_440)
}
