// Which crews are told of a service, and when they are cleared.
import server/scenarios
import ./fixtures { with_small_cemetery }
import ./helpers { hours, publish, receive, send, subscribe }

with scenarios

test "a service is announced only to crews that would be heard at the grave or on the route" {
  with_small_cemetery(() => {
    for (crew, place) in [("ann", "lily 90"), ("bo", "oak 90"), ("cy", "elm 90")] {
      _ = subscribe(crew, place)
    }

    announcement = publish("lee rose/12 {hours("10:00", "11:00")} 50 gate")
    expect receive("ann") == announcement
    expect receive("bo") == announcement
    expect receive("cy") == ""

    // From 2000 m, 100 dB isn't heard, but two such machines are.
    expect send("cy", "AT elm 100") == "OK\nWORK elm\n"
    expect send("cy", "AT elm 100 100") == "OK\n{announcement}WORK elm\n"
  })
}

test "a crew is told when a service changes, moves out of earshot or is called off" {
  with_small_cemetery(() => {
    first = publish("lee rose/12 {hours("10:00", "11:00")} 50")
    expect subscribe("ann", "lily 90") == "{first}WORK lily\n"

    later = publish("lee rose/12 {hours("10:30", "11:30")} 50")
    expect receive("ann") == later
    expect send("ann", "AT elm 90") == "OK\nCLEAR lee\nWORK elm\n"
    expect send("ann", "AT lily 90") == "OK\n{later}WORK lily\n"

    _ = publish("lee elm/3 {hours("10:30", "11:30")} 50")
    expect receive("ann") == "CLEAR lee\n"

    other = publish("kim lily/1 {hours("12:00", "13:00")} 50")
    expect receive("ann") == other
    expect send("office", "END kim") == "OK\n"
    expect receive("ann") == "CLEAR kim\n"
    expect send("office", "END kim") == "ERR missing\n"
  })
}
