// What PUBLISH accepts and refuses, and how SERVICES lists it.
import server/scenarios { stored_rows }
import ./fixtures { with_both_crews_working, with_small_cemetery }
import ./helpers { at, hours, lee, publish, receive, send, set_clock }

with scenarios

test "publishing a service again replaces it" {
  with_small_cemetery(() => {
    _ = publish("lee rose/12 {hours("10:00", "11:00")} 50 gate")
    _ = publish("lee rose/12 {hours("10:30", "11:30")} 50")
    expect stored_rows("bookings").size == 1
  })
}

test "a time with an offset is the same moment, and is sent back in UTC" {
  with_small_cemetery(() => {
    times = "2030-05-01T12:00:00+02:00 2030-05-01T05:30:00-05:30"
    _ = publish("lee rose/12 {times} 50")
    expect send("office", "SERVICES") == "OK 1\nSERVICE lee rose/12 {hours("10:00", "11:00")} 50\n"
  })
}

test "a route is listed in its order, with the stops that are over and without leading zeros" {
  with_both_crews_working("oak 88", () => {
    set_clock("10:10")
    _ = publish(lee("gate@0-5 oak gate@055-060"))
    expect send("office", "SERVICES") == "OK 1\nSERVICE {lee("gate@0-5 oak gate@55-60")}\n"

    _ = publish(lee("oak@9-{"0".repeat(40)}20 oak@0-10 oak@0-10"))
    expect send("office", "SERVICES") == "OK 1\nSERVICE {lee("oak@9-20 oak@0-10 oak@0-10")}\n"

    longest = publish(lee("elm@0-60{" elm@0-60".repeat(31)}"))
    expect send("office", "SERVICES") == "OK 1\n{longest}"
  })
}

test "a service that's rejected is told why, and isn't saved" {
  with_small_cemetery(() => {
    times = hours("10:00", "11:00")
    for (arguments, reason) in [
      ("lee rose/12 {times}", "syntax"),
      ("lee rose {times} 50", "syntax"),
      ("lee rose/ {times} 50", "syntax"),
      ("l.e rose/12 {times} 50", "syntax"),
      ("lee rose/12 {times} 141", "syntax"),
      ("lee rose/12 {times} -1", "syntax"),
      ("lee rose/12 {times} 50{" gate".repeat(33)}", "syntax"),
      ("lee rose/12 10:00 11:00 50", "syntax"),
      ("lee moon/12 {times} 50", "section"),
      ("lee rose/12 {times} 50 gate moon", "section"),
      ("lee rose/12 {hours("10:00", "10:00")} 50", "times"),
      ("lee rose/12 {hours("08:00", "09:00")} 50", "past"),
    ] {
      expect send("office", "PUBLISH {arguments}") == "ERR {reason}\n"
    }

    expect stored_rows("bookings").is_empty()
  })
}

test "a service with a bad stop is told why, and changes nothing" {
  with_both_crews_working("oak 88", () => {
    set_clock("10:10")
    announcement = publish(lee("gate@0-5 oak"))
    for crew in ["diggers", "mowers"] { _ = receive(crew) }
    for (reason, routes) in [
      ("syntax", "gate@5,gate@5-,gate@-1-5,gate@0-1441,gate@1441-5,gate@,@0-5,gate@-5,gate@+1-5"),
      ("syntax", "gate@0-5-9,gate@0-5@6-7,gate@0.5-5,gate@a-b,gate@0-99999999999999999999"),
      ("syntax", "nowhere@9-3 gate@5"),
      ("section", "nowhere@9-3,gate@9-3 nowhere,no-where@0-5"),
      ("times", "gate@5-5,gate@9-3,gate@0-61,gate@0-5 oak gate@60-1440"),
    ] {
      for route in routes.split(',') {
        expect send("office", "PUBLISH {lee(route)}") == "ERR {reason}\n"
      }
    }

    expect send("office", "PUBLISH {lee("elm@0-60 ".repeat(33))}") == "ERR syntax\n"
    expect send("office", "PUBLISH {lee("gate@0-6", until: "10:05")}") == "ERR times\n"
    expect send("office", "PUBLISH {lee("gate@0-5", until: "10:05")}") == "ERR past\n"
    expect send("office", "PUBLISH lee meadow/7 2030-05-01T10:00:01Z {at("11:00")} 50 gate@0-60")
      == "ERR times\n"

    expect send("office", "SERVICES") == "OK 1\n{announcement}"
    expect receive("diggers") == "" and receive("mowers") == ""
  })
}
