// LATE, and the times and orders that follow from it.
import tasks
import server/scenarios { kill, move_clock }
import ./fixtures { with_both_crews_working, with_example_cemetery, with_small_cemetery }
import ./helpers {
  at, crash, hours, lee, listed, moment, pass_the_last_stop, publish, receive, run_late, send,
  set_clock, sign_in, start_again, statuses, subscribe, timetable,
}

with scenarios

test "running late puts off a stop that's current but hasn't been reached, and releases its crew" {
  with_both_crews_working("oak 88", () => {
    set_clock("10:38")
    announcement = publish(lee(timetable))
    expect receive("diggers") == announcement
    expect receive("mowers") == "{announcement}PAUSE oak TRY lily rose elm\n"

    expect send("office", "LATE lee 4") == "OK\n"
    late = "SERVICE {lee("gate@0-5 chapel@5-30 lily@30-33 oak@44-49", until: "11:04")}\n"
    expect receive("diggers") == late
    expect receive("mowers") == "{late}WORK oak\n"
  })
}

test "a timed funeral that runs late pauses a crew twice, and then clears it" {
  with_both_crews_working("oak 88", () => {
    set_clock("09:00")
    announcement = publish(lee(timetable))
    set_clock("10:35")
    expect receive("mowers") == "{announcement}PAUSE oak TRY lily rose elm\n"
    set_clock("10:38")
    expect send("office", "LATE lee 4") == "OK\n"
    expect receive("mowers").ends_with("oak@44-49\nWORK oak\n")
    set_clock("10:39")
    expect receive("mowers") == "PAUSE oak TRY lily rose elm\n"
    set_clock("10:49")
    expect receive("mowers") == "CLEAR lee\nWORK oak\n"
  })
}

test "running late brings back a stop that's just over, and tells the crew that was cleared" {
  with_both_crews_working("oak 88", () => {
    _ = pass_the_last_stop()
    expect receive("mowers") == "CLEAR lee\nWORK oak\n"

    expect send("office", "LATE lee 5") == "OK\n"
    late = "SERVICE {lee("gate@0-5 chapel@5-30 lily@30-33 oak@40-50", until: "11:05")}\n"
    expect receive("mowers") == "{late}PAUSE oak TRY lily rose elm\n"
    expect receive("diggers") == late
  })
}

test "a service with no stops runs late too, and each delay adds to the last" {
  with_small_cemetery(() => {
    _ = publish("lee rose/12 {hours("09:00", "10:00")} 50 gate")
    _ = subscribe("ann", "oak 95")
    for (minutes, until) in [("120", "12:00"), ("01", "12:01")] {
      expect send("office", "LATE lee {minutes}") == "OK\n"
      expect receive("ann") == "SERVICE lee rose/12 {hours("09:00", until)} 50 gate\n"
    }

    set_clock("12:00")
    expect receive("ann") == ""
    set_clock("12:01")
    expect receive("ann") == "CLEAR lee\nWORK oak\n"
    expect send("office", "LATE lee 5") == "ERR missing\n"
  })
}

test "lateness and the pause that it makes outlast a restart" {
  with_both_crews_working("oak 88", () => {
    set_clock("10:32")
    announcement = publish(lee(timetable))
    expect receive("diggers") == announcement and receive("mowers") == announcement
    expect statuses() == ["working", "working"]

    expect send("office", "LATE lee 10") == "OK\n"
    late = "SERVICE {lee("gate@0-5 chapel@5-40 lily@30-43 oak@50-55", until: "11:10")}\n"
    expect receive("diggers") == "{late}PAUSE gate\n"

    crash()
    start_again()
    expect sign_in("diggers") == "OK\n{late}PAUSE gate\n"
    expect sign_in("mowers") == "OK\n{late}WORK oak\n"
    expect send("office", "SERVICES") == "OK 1\n{late}"
    expect send("office", "CREWS") == listed("asked gate 98", "working oak 88")
  })
}

// ## Refusals

test "a LATE that's malformed, is for no service or comes from a crew changes nothing" {
  with_both_crews_working("oak 88", () => {
    set_clock("10:10")
    announcement = publish(lee(timetable))
    for crew in ["diggers", "mowers"] { _ = receive(crew) }
    for arguments in [
      "", "lee", "lee 0", "kim 121", "lee -5", "lee +5", "lee 5m", "lee 5 5", "l.e 5",
    ] {
      expect send("office", "LATE {arguments}") == "ERR syntax\n"
    }

    expect send("office", "LATE kim 5") == "ERR missing\n"
    expect send("mowers", "LATE lee 5") == "ERR command\n"
    expect send("office", "SERVICES") == "OK 1\n{announcement}"
    expect receive("diggers") == ""
  })
}

test "before a service begins, its start stays, and no stop can be put off past a day" {
  with_both_crews_working("oak 88", () => {
    set_clock("09:00")
    kim = "kim rose/112 {at("11:00")} 2030-05-02T11"
    _ = publish("{kim}:00:00Z 50 gate@0-5 chapel gate@1400-1430")
    listing = "OK 1\nSERVICE {kim}:10:00Z 50 gate@10-15 chapel gate@1410-1440\n"
    for (minutes, reply) in [(10, "OK\n"), (1, "ERR times\n")] {
      expect send("office", "LATE kim {minutes}") == reply
      expect send("office", "SERVICES") == listing
    }
  })
}

test "a service can be made to end as late as one can be published, and no later" {
  with_small_cemetery(() => {
    details = "lee rose/12 {at("09:00")} 9999-12-31T23"
    expect send("office", "PUBLISH {details}:59:00-00:01 50") == "ERR syntax\n"
    _ = publish("{details}:59:00Z 50")
    expect send("office", "LATE lee 1") == "ERR times\n"

    _ = publish("{details}:58:59.999999Z 50")
    expect send("office", "LATE lee 1") == "OK\n"
    expect send("office", "SERVICES") == "OK 1\nSERVICE {details}:59:59.999999Z 50\n"
  })
}

// ## Several delays

test "delays that two desks send at once both count, while a crew moves" {
  with_both_crews_working("elm 88", () => {
    set_clock("10:32")
    _ = publish(lee(timetable))
    expect send("desk", "OFFICE token-for-testing-office") == "OK\n"
    lines = [("office", "LATE lee 4"), ("desk", "LATE lee 6"), ("mowers", "AT lily 88")]
    replies = simulate(only: [], () => tasks.map(lines, ((who, line)) => send(who, line)))
    expect replies[..2] == ["OK\n", "OK\n"]

    late = "SERVICE {lee("gate@0-5 chapel@5-40 lily@30-43 oak@50-55", until: "11:10")}\n"
    expect send("office", "SERVICES") == "OK 1\n{late}"
    expect (replies[2] + receive("mowers")).contains(late)
    expect send("office", "CREWS") == listed("asked gate 98", "asked lily 88")
  })
}

test "short delays add up to bring a stop back, until the service is published again" {
  with_example_cemetery(() => {
    route = "gate@0-5 elm@40-45"
    set_clock("10:10")
    _ = publish(lee(route))
    expect subscribe("mowers", "gate 88") == "WORK gate\n"
    expect run_late(4) == "SERVICE {lee("gate@0-5 elm@44-49", until: "11:04")}\n"
    expect receive("mowers") == ""

    late = "SERVICE {lee("gate@0-13 elm@48-53", until: "11:08")}\n"
    expect run_late(4) == late
    expect receive("mowers") == "{late}PAUSE gate TRY chapel rose lily\n"
    later = "SERVICE {lee("gate@0-14 elm@49-54", until: "11:09")}\n"
    expect run_late(1) == later
    expect receive("mowers") == later

    set_clock("10:10")
    _ = publish(lee(route))
    expect receive("mowers") == "CLEAR lee\nWORK gate\n"
    expect run_late(2) == "SERVICE {lee("gate@0-5 elm@42-47", until: "11:02")}\n"
    kill()
    start_again()
    expect run_late(3) == "SERVICE {lee("gate@0-5 elm@45-50", until: "11:05")}\n"
    expect run_late(1) == "SERVICE {lee("gate@0-11 elm@46-51", until: "11:06")}\n"
    expect send("office", "CREWS") == "OK 1\nCREW mowers unreachable gate 88\n"
  })
}

test "delays that add up to take a stop past a day are refused, and a refused one adds nothing" {
  with_example_cemetery(() => {
    move_clock(moment("10:05") + 30s - Clock.now())
    details = "lee meadow/7 2030-04-30T10:00:00Z"
    _ = publish("{details} {at("11:05")} 50 gate@1420-1430")
    for (minutes, reply) in [(10, "OK\n"), (10, "ERR times\n"), (5, "OK\n")] {
      expect send("office", "LATE lee {minutes}") == reply
    }

    expect send("office", "SERVICES") == "OK 1\nSERVICE {details} {at("11:20")} 50 gate@1420-1430\n"
  })
}
