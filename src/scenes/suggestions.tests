// Where a paused crew is told that it could work instead.
import tasks
import server/scenarios
import ./fixtures { with_small_cemetery }
import ./helpers { hours, publish, receive, send, subscribe }

with scenarios

test "a crew that takes a suggestion is released, and one that goes somewhere too near isn't" {
  with_small_cemetery(() => {
    announcement = publish("lee rose/12 {hours("09:00", "10:00")} 50")
    expect subscribe("ann", "rose 95") == "{announcement}PAUSE rose TRY gate oak elm\n"
    expect send("ann", "AT lily 95") == "OK\nPAUSE lily TRY oak gate elm\n"
    expect send("ann", "AT elm 95") == "OK\nCLEAR lee\nWORK elm\n"
  })
}

test "suggestions avoid a service that will begin during the pause, but not a later one" {
  with_small_cemetery(() => {
    _ = publish("lee rose/12 {hours("09:00", "10:00")} 50")
    _ = subscribe("ann", "lily 90 90")
    _ = publish("kim gate/1 {hours("10:04", "11:00")} 50")
    expect receive("ann") == "PAUSE lily TRY elm\n"
    _ = publish("kim gate/1 {hours("10:05", "11:00")} 50")
    expect receive("ann") == "PAUSE lily TRY oak gate elm\n"
  })
}

test "crews that all take a suggestion at once are all released" {
  with_small_cemetery(() => {
    // From gate or oak each would make 48 dB at the grave, so only one of them can go there.
    _ = publish("lee rose/12 {hours("09:00", "10:00")} 50")
    expect subscribe("ann", "rose 108").ends_with("PAUSE rose TRY gate elm\n")
    expect subscribe("bo", "rose 108").ends_with("PAUSE rose TRY elm\n")
    expect receive("ann") == ""

    trips = [("ann", "gate"), ("bo", "elm")]
    replies = simulate(only: [], () => tasks.map(trips, ((crew, to)) => send(crew, "AT {to} 108")))
    expect replies[0].ends_with("WORK gate\n") and replies[1].ends_with("WORK elm\n")
  })
}
