// STOPPED, and what takes it back.
import server/scenarios { close, kill, wait }
import ./fixtures { with_paused_mowers, with_small_cemetery }
import ./helpers { hours, publish, receive, send, start_again, subscribe }

with scenarios

test "the office sees which crews have yet to confirm a pause" {
  with_small_cemetery(() => {
    expect send("office", "CREWS") == "OK 0\n"
    _ = subscribe("ann", "lily 95 80")
    _ = subscribe("bo", "elm 90")
    expect send("ann", "STOPPED") == "ERR working\n"

    announcement = publish("lee rose/12 {hours("09:00", "10:00")} 50")
    expect send("office", "SERVICES") == "OK 1\n{announcement}"
    expect send("office", "CREWS") == "OK 2\nCREW ann asked lily 95 80\nCREW bo working elm 90\n"

    _ = receive("ann")
    expect send("ann", "STOPPED") == "OK\n"
    _ = publish("kim gate/1 {hours("09:30", "10:00")} 50")
    expect send("office", "CREWS").contains("CREW ann stopped lily")

    // Each pause has to be confirmed afresh.
    expect send("office", "END lee") == "OK\n"
    _ = publish("lee rose/12 {hours("09:00", "10:00")} 50")
    expect send("office", "CREWS").contains("CREW ann asked lily")
  })
}

test "a crew that changes its section or its levels has to confirm its pause again" {
  with_paused_mowers(_ => {
    for (line, reply, shown) in [
      ("STOPPED", "OK\n", "stopped chapel 92"),
      ("AT chapel 92", "OK\nPAUSE chapel TRY rose lily oak\n", "stopped chapel 92"),
      ("AT gate", "ERR syntax\n", "stopped chapel 92"),
      ("NEXT oak", "OK\nPAUSE chapel TRY oak rose lily\n", "stopped chapel 92"),
      ("AT chapel 93", "OK\nPAUSE chapel TRY oak rose lily\n", "asked chapel 93"),
      ("STOPPED", "OK\n", "stopped chapel 93"),
      ("AT gate 93", "OK\nPAUSE gate TRY oak rose lily\n", "asked gate 93"),
      ("STOPPED", "OK\n", "stopped gate 93"),
      ("AT gate 110", "OK\nPAUSE gate\n", "asked gate 110"),
    ] {
      expect send("mowers", line) == reply
      expect send("office", "CREWS") == "OK 1\nCREW mowers {shown}\n"
    }

    close("mowers")
    wait(1s)
    expect send("office", "CREWS") == "OK 1\nCREW mowers unreachable gate 110\n"
    kill()
    start_again()
    expect send("office", "CREWS") == "OK 1\nCREW mowers unreachable gate 110\n"
  })
}

test "a crew may confirm its pause twice, and the same levels in another order take that back" {
  with_paused_mowers(_ => {
    expect send("mowers", "AT chapel 92 80").starts_with("OK\n")
    for _ in 0..2 { expect send("mowers", "STOPPED") == "OK\n" }
    expect send("office", "CREWS") == "OK 1\nCREW mowers stopped chapel 92 80\n"

    expect send("mowers", "AT chapel 80 92").starts_with("OK\n")
    expect send("office", "CREWS") == "OK 1\nCREW mowers asked chapel 80 92\n"
  })
}
