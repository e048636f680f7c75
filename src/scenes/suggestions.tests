// Where a paused crew is told that it could work instead.
import tasks
import server/scenarios { close, wait }
import ./fixtures { with_example_cemetery, with_small_cemetery }
import ./helpers { hours, listed, publish, receive, send, subscribe, under_way }

with scenarios

test "a crew that takes a suggestion is released, and one that goes somewhere too near isn't" {
  with_small_cemetery(() => {
    announcement = publish("lee rose/12 {hours("09:00", "10:00")} 50")
    expect subscribe("ann", "rose 95") == "{announcement}PAUSE rose TRY gate oak elm\n"
    expect send("ann", "AT lily 95") == "OK\nPAUSE lily TRY oak gate elm\n"
    expect send("ann", "AT elm 95") == "OK\nCLEAR lee\nWORK elm\n"
  })
}

test "suggestions avoid a service that will begin during the pause, but not a later one" {
  with_small_cemetery(() => {
    _ = publish("lee rose/12 {hours("09:00", "10:00")} 50")
    _ = subscribe("ann", "lily 90 90")
    _ = publish("kim gate/1 {hours("10:04", "11:00")} 50")
    expect receive("ann") == "PAUSE lily TRY elm\n"
    _ = publish("kim gate/1 {hours("10:05", "11:00")} 50")
    expect receive("ann") == "PAUSE lily TRY oak gate elm\n"
  })
}

test "crews that all take a suggestion at once are all released" {
  with_small_cemetery(() => {
    // From gate or oak each would make 48 dB at the grave, so only one of them can go there.
    _ = publish("lee rose/12 {hours("09:00", "10:00")} 50")
    expect subscribe("ann", "rose 108").ends_with("PAUSE rose TRY gate elm\n")
    expect subscribe("bo", "rose 108").ends_with("PAUSE rose TRY elm\n")
    expect receive("ann") == ""

    trips = [("ann", "gate"), ("bo", "elm")]
    replies = simulate(only: [], () => tasks.map(trips, ((crew, to)) => send(crew, "AT {to} 108")))
    expect replies[0].ends_with("WORK gate\n") and replies[1].ends_with("WORK elm\n")
  })
}

test "an unreachable crew's suggestions keep their room, until it's removed" {
  with_example_cemetery(() => {
    _ = publish("lee gate/1 {under_way} 50")
    _ = subscribe("diggers", "chapel 96")
    to_diggers = send("diggers", "NEXT rose")
    to_mowers = subscribe("mowers", "chapel 96") + send("mowers", "NEXT rose")
    expect latest_order(to_diggers + receive("diggers")) == "PAUSE chapel TRY rose meadow"
    expect latest_order(to_mowers) == "PAUSE chapel TRY lily"

    close("diggers")
    wait(1s)
    expect send("office", "CREWS") == listed("unreachable chapel 96", "asked chapel 96")
    expect receive("mowers") == ""

    expect send("office", "REMOVE diggers") == "OK\n"
    expect receive("mowers") == "PAUSE chapel TRY rose lily meadow\n"
  })
}

fn latest_order(told: Str) -> Text {
  told.lines().last_where(line => line.starts_with("PAUSE") or line.starts_with("WORK"))
    else panic("no order was sent")
}
