// When the timed stops of a route pause a crew, and when it is cleared.
import server/scenarios { move_clock, wait }
import ./fixtures { with_both_crews_working, with_small_cemetery }
import ./helpers {
  hours, lee, moment, pass_the_last_stop, publish, receive, send, set_clock, statuses, subscribe,
  timetable,
}

with scenarios

test "only a current stop pauses a crew, but one that's coming limits the suggestions" {
  with_both_crews_working("oak 88", () => {
    set_clock("10:10")

    // The mowers are too loud for oak already, and the diggers would be heard there from anywhere.
    announcement = publish(lee(timetable))
    expect receive("diggers") == "{announcement}PAUSE gate\n"
    expect receive("mowers") == announcement

    _ = publish(lee("gate chapel lily oak"))
    expect statuses() == ["asked", "asked"]
  })
}

test "a stop that's over pauses nobody, and its section can be suggested" {
  with_both_crews_working("oak 88", () => {
    set_clock("10:10")
    _ = publish(lee(timetable))
    for crew in ["diggers", "mowers"] { _ = receive(crew) }

    // The funeral is moved back, so that no time passes.
    earlier = publish("lee meadow/7 {hours("09:32", "10:32")} 50 {timetable}")
    expect receive("diggers") == "{earlier}WORK gate\n"
    expect receive("mowers") == "{earlier}PAUSE oak TRY lily rose elm\n"
  })
}

test "each stop counts by itself, beside a plain section or another stop in the same place" {
  with_both_crews_working("oak 88", () => {
    set_clock("10:10")
    _ = publish(lee("gate@0-5 oak gate@055-060"))
    expect statuses() == ["working", "asked"]
    set_clock("10:52")
    _ = publish(lee("gate@0-5 oak gate@055-060"))
    expect statuses() == ["asked", "asked"]
    _ = publish(lee("gate@50-55 gate@0-5 oak oak@0-5"))
    expect statuses() == ["asked", "asked"]
  })
}

test "the orders follow the procession, with no command sent" {
  with_both_crews_working("oak 88", () => {
    set_clock("09:00")
    _ = publish(lee(timetable))
    for (time_of_day, before, after) in [
      ("09:55", "working working", "asked working"),
      ("10:30", "asked working", "working working"),
      ("10:35", "working working", "working asked"),
      ("10:45", "working asked", "working working"),
    ] {
      move_clock(moment(time_of_day) - 3s - Clock.now())
      wait(2s)
      expect statuses().join(" ") == before
      wait(2s)
      expect statuses().join(" ") == after
    }
  })
}

test "a crew is cleared once the last stop where it would be heard is over" {
  with_both_crews_working("oak 88", () => {
    announcement = pass_the_last_stop()
    expect receive("mowers") == "CLEAR lee\nWORK oak\n"
    expect receive("diggers") == ""  // They can be heard at the grave.
    expect send("office", "SERVICES") == "OK 1\n{announcement}"
    expect send("radio", "CREW token-for-testing-mowers") == "OK\nWORK oak\n"
  })
}

test "a working crew is cleared too, and no stop's beginning or end repeats a service" {
  with_small_cemetery(() => {
    announcement = publish("lee rose/12 {hours("10:00", "11:00")} 50 gate@0-5 gate@20-25")
    expect subscribe("ann", "oak 85") == "{announcement}WORK oak\n"
    for time_of_day in ["09:55", "10:05", "10:15", "10:24"] {
      set_clock(time_of_day)
      expect receive("ann") == ""
    }

    set_clock("10:25")
    expect receive("ann") == "CLEAR lee\n"
  })
}
