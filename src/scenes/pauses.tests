// Who is asked to pause and when, and the order in which crews are released.
import tasks
import server/scenarios { move_clock, stored_rows, write_bytes }
import ./fixtures {
  example_table, with_both_crews_paused, with_example_cemetery, with_new_machine,
  with_small_cemetery,
}
import ./helpers {
  hours, listed, moment, publish, receive, send, set_clock, sign_in, start_broker, statuses,
  subscribe, under_way,
}

with scenarios

test "the loudest crew pauses from five minutes before a service until it ends" {
  with_small_cemetery(() => {
    _ = publish("lee rose/12 {hours("10:00", "11:00")} 50")
    _ = subscribe("ann", "lily 88")
    _ = subscribe("bo", "lily 87")

    set_clock("09:54")
    expect receive("ann") == ""
    set_clock("09:55")
    expect receive("ann") == "PAUSE lily TRY oak gate elm\n"
    expect receive("bo") == ""

    set_clock("11:00")
    expect receive("ann") == "CLEAR lee\nWORK lily\n"
    expect receive("bo") == "CLEAR lee\n"
    expect stored_rows("bookings").is_empty()
  })
}

test "with no lead, a pause comes within about a second of the start, and not before" {
  with_new_machine(example_table, () => {
    start_broker(["--lead", "0s"])
    move_clock(moment("10:00") - 4s - Clock.now())
    announcement = publish("lee gate/1 {hours("10:00", "11:00")} 50")
    expect subscribe("mowers", "chapel 92") == "{announcement}WORK chapel\n"

    expect write_bytes("mowers", "", 10s).bytes() == "PAUSE chapel TRY rose lily oak\n"
    arrived = Clock.now() - 100ms  // `write_bytes` waits that long for more.
    expect moment("10:00") <= arrived <= moment("10:00") + 1_100ms
  })
}

test "a pause follows a service that's brought forward, runs late or is put off" {
  with_small_cemetery(() => {
    _ = publish("lee rose/12 {hours("10:00", "11:00")} 50 gate")
    _ = subscribe("ann", "oak 95")

    early = publish("lee rose/12 {hours("09:00", "09:30")} 50 gate")
    expect receive("ann") == "{early}PAUSE oak TRY elm\n"

    late = publish("lee rose/12 {hours("09:00", "09:45")} 50 gate")
    set_clock("09:40")
    expect receive("ann") == late

    put_off = publish("lee rose/12 {hours("14:00", "15:00")} 50 gate")
    expect receive("ann") == "{put_off}WORK oak\n"
  })
}

test "where two services meet, the lower limit holds" {
  with_small_cemetery(() => {
    _ = publish("lee rose/12 {hours("09:00", "10:00")} 50")
    expect subscribe("ann", "lily 90").ends_with("WORK lily\n")
    id = each("kim", "ong")
    _ = publish("{id} rose/1 {hours("09:00", "10:00")} 49")
    expect receive("ann").ends_with("PAUSE lily TRY oak gate elm\n")
  })
}

test "a newcomer that has to pause doesn't cost a working crew its place" {
  with_small_cemetery(() => {
    // At the gate, there's room for ann's 49 dB or for bo's 46 dB.
    _ = publish("lee rose/12 {hours("09:00", "10:00")} 50 gate")
    expect subscribe("ann", "oak 89").ends_with("WORK oak\n")
    _ = subscribe("bo", "rose 86")
    expect send("bo", "AT oak 86") == "OK\nPAUSE oak TRY lily elm\n"

    // cy would add 45 dB at the gate, but is far too loud for the grave, and never starts.
    expect subscribe("cy", "rose 105").ends_with("PAUSE rose TRY elm\n")
    expect receive("ann") == "" and receive("bo") == ""
  })
}

test "of crews that arrive at once where there's room for one, only one is left working" {
  with_small_cemetery(() => {
    _ = publish("lee rose/12 {hours("09:00", "10:00")} 50")
    crews = ["ann", "bo", "cy"]
    for crew in crews { expect sign_in(crew) == "OK\nGONE\n" }

    replies = simulate(only: [], () => tasks.map(crews, crew => send(crew, "AT lily 89")))
    told = List.filled_by(3, i => replies[i] + receive(crews[i]))
    expect told.count(lines => lines.ends_with("WORK lily\n")) == 1
    expect told.count(lines => lines.ends_with("PAUSE lily TRY oak gate elm\n")) == 2
  })
}

// ## Faint noises

// From the chapel, each of five crews at 76 dB makes 34 dB at the gate.
const faint_crews = ["a", "b", "c", "d", "e"]

test "noises that are too faint to be heard aren't added up, however many there are" {
  with_example_cemetery(() => {
    _ = publish("lee gate/1 {under_way} 40")
    for crew in faint_crews { expect subscribe(crew, "chapel 76") == "WORK chapel\n" }
    for crew in faint_crews { expect receive(crew) == "" }
  })
}

test "with a lower audible level the same noises count, and the first names are paused" {
  with_new_machine(example_table, () => {
    start_broker(["--audible", "30"])
    announcement = publish("lee gate/1 {under_way} 40")
    for crew in faint_crews {
      expect subscribe(crew, "chapel 76").starts_with(announcement)
    }

    expect statuses() == ["asked", "asked", "working", "working", "working"]
  })
}

// ## Releases

test "a crew stays paused until the last service that needs its silence has ended" {
  with_small_cemetery(() => {
    _ = publish("kim rose/1 {hours("09:00", "10:00")} 50")
    _ = publish("lee lily/2 {hours("10:05", "11:00")} 50")
    expect subscribe("ann", "lily 95").ends_with("PAUSE lily TRY oak gate elm\n")

    set_clock("10:00")
    expect receive("ann") == "CLEAR kim\n"
    expect send("office", "END lee") == "OK\n"
    expect receive("ann") == "CLEAR lee\nWORK lily\n"
  })
}

test "room for one crew goes to the one that would use the smaller part of a limit" {
  with_both_crews_paused(() => {
    // The diggers would use 93,344 of 100,000 at rose. The mowers would use 36,983 of that, and
    // 147,929 of 10,000,000 at meadow.
    _ = publish("lee rose/112 {under_way} 50")
    expect send("office", "CREWS") == listed("asked gate 98", "working elm 100")
    expect receive("mowers").ends_with("WORK elm\n")

    // Now the mowers would use 147,929 of 158,000 at meadow, which is a slightly larger part.
    _ = publish("lee rose/112 {under_way} 36")
    _ = publish("kim meadow/7 {under_way} 52")
    _ = publish("lee rose/112 {under_way} 50")
    expect send("office", "CREWS") == listed("working gate 98", "asked elm 100")
  })
}

test "of two equally loud crews, the same one waits whether they're being paused or released" {
  with_small_cemetery(() => {
    for crew in ["ann", "bo"] { _ = subscribe(crew, "lily 88") }
    _ = publish("lee rose/12 {hours("09:00", "10:00")} 50")
    orders = "OK 2\nCREW ann asked lily 88\nCREW bo working lily 88\n"
    expect send("office", "CREWS") == orders

    _ = publish("kim rose/1 {hours("09:00", "10:00")} 40")
    expect send("office", "END kim") == "OK\n"
    expect send("office", "CREWS") == orders
  })
}
