// What happens when the machine's clock is set.
import server/scenarios { move_clock, wait }
import ./fixtures { with_both_crews_working, with_example_cemetery, with_small_cemetery }
import ./helpers {
  at, hours, lee, moment, pass_the_last_stop, publish, receive, send, set_clock, sign_in, statuses,
  subscribe,
}

with scenarios

test "a service that the clock jumps over is cleared" {
  with_small_cemetery(() => {
    _ = publish("lee rose/12 {hours("10:00", "11:00")} 50")
    _ = subscribe("ann", "lily 95")
    set_clock("12:00")
    expect receive("ann") == "CLEAR lee\n"
  })
}

test "a service that has ended doesn't come back if the clock is set back" {
  with_small_cemetery(() => {
    _ = publish("lee rose/12 {hours("09:00", "10:00")} 50")
    _ = subscribe("ann", "lily 95")
    set_clock("10:00")
    set_clock("09:30")
    expect receive("ann") == "CLEAR lee\nWORK lily\n"
  })
}

test "a stop comes back if the clock is set back, and the crew is told what it's pausing for" {
  with_both_crews_working("oak 88", () => {
    announcement = pass_the_last_stop()
    expect receive("mowers") == "CLEAR lee\nWORK oak\n"
    set_clock("10:40")
    expect receive("mowers") == "{announcement}PAUSE oak TRY lily rose elm\n"
  })
}

test "a stop comes back if the clock is set back by less than a minute, and replies follow too" {
  with_example_cemetery(() => {
    expect sign_in("mowers") == "OK\nGONE\n"
    move_clock(moment("10:05") - 3s - Clock.now())
    announcement = publish(lee("gate@0-5"))
    pause = "PAUSE gate TRY chapel rose lily\n"
    expect send("mowers", "AT gate 88") == "OK\n{announcement}{pause}"
    wait(moment("10:05") + 2s - Clock.now())
    expect receive("mowers") == "CLEAR lee\nWORK gate\n"

    move_clock(each(-20s, -50s, -58s))
    expect receive("mowers") == "{announcement}{pause}"
    wait(4s)
    expect send("mowers", "AT gate 88") == "OK\n{pause}"
    _ = publish("kim elm/1 {at("10:00")} 2030-05-01T10:04:56Z 50")
  })
}

// A time from 10:04 to 10:07, in steps of four seconds.
type Tick = Int where 0 <= it < 45

test "however the clock is set, the orders and the replies follow it" (ticks: [Tick; 8]) {
  with_example_cemetery(() => {
    set_clock("10:04")

    // The gate needs quiet until 10:05, and again from 10:06.
    _ = publish(lee("gate@0-5 gate@11-12"))
    _ = subscribe("mowers", "gate 88")
    for tick in ticks {
      now = moment("10:04") + 4s * tick
      move_clock(now - Clock.now())
      wait(1_100ms)  // The server looks once a second, and then has to save.
      is_quiet = now < moment("10:05") or moment("10:06") <= now
      expect statuses() == [if is_quiet { "asked" } else { "working" }]

      for (end, reply) in [(now, "ERR past\n"), (now + 3s, "OK\n")] {
        expect send("office", "PUBLISH kim elm/1 {at("10:00")} {end} 50") == reply
      }
    }
  })
}
