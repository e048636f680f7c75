// Stopping the broker, what it decides when it starts again, and when it refuses to.
import server/scenarios { checkpoint, kill, move_clock, power_loss, send_sigterm, write_file }
import ./fixtures { with_both_crews_working, with_example_cemetery, with_small_cemetery }
import ./helpers {
  hours, lee, moment, publish, refuses_to_start, send, set_clock, sign_in, start_again, subscribe,
  timetable,
}

with scenarios

test "a shutdown doesn't wait for an idle client" {
  with_small_cemetery(() => {
    expect send("office", "PUBLISH") == "ERR syntax\n"
    since = checkpoint()
    send_sigterm()
    expect since.exit_codes() == [0]
    expect checkpoint().at - since.at < 1000
  })
}

test "a pause outlasts a power failure, and ends if its service ended in the meantime" {
  with_small_cemetery(() => {
    announcement = publish("lee rose/12 {hours("09:00", "10:00")} 50")
    _ = subscribe("bo", "lily 87")
    _ = subscribe("ann", "lily 88")

    power_loss()
    start_again()
    expect sign_in("ann") == "OK\n{announcement}PAUSE lily TRY oak gate elm\n"

    kill()
    set_clock("10:00")
    start_again()
    expect sign_in("ann") == "OK\nWORK lily\n"
  })
}

test "after a restart, the orders and announcements are right for the stops at that time" {
  with_both_crews_working("oak 88", () => {
    set_clock("10:10")
    announcement = publish(lee(timetable))
    for (time_of_day, told) in [
      ("10:38", "OK\n{announcement}PAUSE oak TRY lily rose elm\n"),
      ("10:45", "OK\nWORK oak\n"),
    ] {
      power_loss()
      set_clock(time_of_day)
      start_again()
      expect sign_in("mowers") == told
      expect sign_in("diggers") == "OK\n{announcement}WORK gate\n"
    }
  })
}

test "a restart with a longer lead, a keener ear or a new table decides the orders again" {
  with_small_cemetery(() => {
    // From 1000 m, ann makes 30 dB.
    announcement = publish("lee rose/12 {hours("09:30", "10:00")} 29")
    expect subscribe("ann", "gate 90") == "WORK gate\n"

    send_sigterm()
    start_again(["--audible", "30"])
    expect sign_in("ann") == "OK\n{announcement}WORK gate\n"

    send_sigterm()
    start_again(["--audible", "30", "--lead", "30m"])
    expect sign_in("ann") == "OK\n{announcement}PAUSE gate TRY elm\n"

    send_sigterm()
    write_file("site.csv", ",rose,gate\nrose,10,1000\ngate,2000,10\n")
    start_again(["--audible", "30", "--lead", "30m"])
    expect sign_in("ann") == "OK\nWORK gate\n"
  })
}

// ## Refusing to start

test "the server doesn't start with a shared token, or a crew's name that can't be sent" {
  with_small_cemetery(() => {
    send_sigterm()
    tokens = each("ann:token-for-testing-office", "a/b:token-for-testing-ab")
    expect refuses_to_start(["CREW_TOKENS={tokens}"])
  })
}

test "the server doesn't start with a table that lacks a section in use" {
  with_small_cemetery(() => {
    if each(true, false) {
      _ = subscribe("ann", "lily 90")
    } else {
      _ = publish("lee rose/12 {hours("10:00", "11:00")} 50 gate")
    }

    send_sigterm()
    write_file("site.csv", ",rose\nrose,10\n")
    expect refuses_to_start()
  })
}

test "the table needs the section of a stop that's over, until its service has ended" {
  with_example_cemetery(() => {
    set_clock("10:00")
    _ = publish(lee("oak@0-5"))
    kill()
    write_file("site.csv", ",meadow\nmeadow,20\n")
    move_clock(moment("11:00") - 3s - Clock.now())
    expect refuses_to_start()

    set_clock("11:00")
    start_again()
    expect send("office", "SERVICES") == "OK 0\n"
  })
}
