// Crews whose connections come and go, and when the office is shown `unreachable`.
import tasks
import server/scenarios { close, kill, set_disk_fault, wait, write_bytes }
import ./fixtures { with_both_crews_paused, with_small_cemetery }
import ./helpers {
  hours, listed, publish, receive, send, sign_in, start_again, statuses, subscribe, under_way,
}

with scenarios

test "a crew that loses its connection still counts, until it signs off" {
  with_small_cemetery(() => {
    announcement = publish("lee rose/12 {hours("09:00", "10:00")} 50")
    expect subscribe("bo", "lily 87") == "{announcement}WORK lily\n"
    close("bo")
    expect subscribe("ann", "lily 88") == "{announcement}PAUSE lily TRY oak gate elm\n"

    expect sign_in("bo") == "OK\n{announcement}WORK lily\n"
    expect send("bo", "LEAVE") == "OK\nCLEAR lee\nGONE\n"
    expect receive("ann") == "WORK lily\n"
  })
}

test "each of a crew's connections is sent the same news" {
  with_small_cemetery(() => {
    _ = subscribe("ann", "elm 95")
    expect send("radio", "CREW token-for-testing-ann") == "OK\nWORK elm\n"
    announcement = publish("lee rose/12 {hours("09:00", "10:00")} 50")
    expect send("radio", "AT lily 95") == "OK\n{announcement}PAUSE lily TRY oak gate elm\n"
    expect receive("ann") == "{announcement}PAUSE lily TRY oak gate elm\n"
  })
}

// ## Unreachable crews

test "the office is shown which pauses have reached nobody" {
  with_both_crews_paused(() => {
    expect send("mowers", "STOPPED").ends_with("\nOK\n")
    _ = publish("kim meadow/7 {under_way} 52")
    lee = publish("lee rose/112 {under_way} 50")
    expect receive("mowers").contains(lee)
    for line in ["AT oak", "AT nowhere"] { expect send("mowers", line) == "ERR syntax\n" }
    expect send("office", "CREWS") == listed("working gate 98", "stopped elm 100")
    expect send("mowers", "AT oak 0") == "OK\nCLEAR kim\nCLEAR lee\nWORK oak\n"

    close("diggers")
    wait(1s)
    expect send("office", "CREWS") == listed("working gate 98", "working oak 0")
    _ = publish("lee rose/112 {under_way} 45")
    expect send("office", "CREWS") == listed("unreachable gate 98", "working oak 0")

    for phone in ["diggers", "radio"] {
      expect send(phone, "CREW token-for-testing-diggers").ends_with("\nPAUSE gate TRY elm\n")
      expect send("office", "CREWS") == listed("asked gate 98", "working oak 0")
    }

    for (phone, status) in [("diggers", "asked"), ("radio", "unreachable")] {
      close(phone)
      wait(1s)
      expect send("office", "CREWS") == listed("{status} gate 98", "working oak 0")
    }

    _ = sign_in("diggers")
    kill()
    start_again()
    expect send("office", "CREWS") == listed("unreachable gate 98", "working oak 0")

    _ = sign_in("diggers")
    expect send("diggers", "STOPPED") == "OK\n"
    close("diggers")
    wait(1s)
    expect send("office", "CREWS") == listed("stopped gate 98", "working oak 0")
  })
}

test "crews that connect and disconnect at once are each shown as they end up" {
  with_small_cemetery(() => {
    _ = publish("lee rose/12 {hours("09:00", "10:00")} 50")
    crews = ["ann", "bo", "cy"]
    for crew in crews { _ = subscribe(crew, "lily 95") }

    // Each crew's phone closes as its radio signs in, but cy's radio has the wrong token.
    simulate(only: [], () => tasks.map_index(6, n => {
      crew = crews[n / 2]
      if n % 2 == 0 { return close(crew) }
      _ = send("{crew}-radio", "CREW token-for-testing-{if crew == "cy" { "si" } else { crew }}")
    }))

    wait(1s)
    expect statuses() == ["asked", "asked", "unreachable"]
  })
}

// Each of two crews has two phones.
table Phone | crew: Str {
  ann_phone | "ann"
  ann_radio | "ann"
  bo_phone  | "bo"
  bo_radio  | "bo"
}

// The ways that a connection can end.
type Ending = closes | closes_mid_line | closes_mid_save | bad_command | long_line | restart

// An AT has to give a new `level`, or there would be nothing to save.
fn end_connection(connection: Str, ending: Ending, level: Int) {
  match ending {
    :closes => close(connection)
    :closes_mid_line => {
      _ = write_bytes(connection, "AT li", 1s)
      close(connection)
    }
    :closes_mid_save => {
      set_disk_fault(:slow(5s))
      expect send(connection, "AT lily 95 {level}") == ""
      close(connection)
    }
    :bad_command => expect send(connection, "SING") == "ERR command\n"
    :long_line => expect send(connection, "x".repeat(3_000)) == "ERR long\n"
    :restart => {
      kill()
      start_again()
    }
  }
}

// At each step a phone signs in, or if it has done so, its connection ends.
test "however connections come and go, a paused crew is shown as asked just while it has one" (
  steps: [(Phone, Ending); 8],
) {
  with_small_cemetery(() => {
    announcement = publish("lee rose/12 {hours("09:00", "10:00")} 50")
    for crew in ["ann", "bo"] {
      _ = subscribe(crew, "lily 95")
      close(crew)
    }

    var connections = Map<Phone, Text>()
    for step, (phone, ending) in steps {
      if connections.swap_remove(phone) is some(connection) {
        end_connection(connection, ending, step)
        if ending is :restart { connections.clear() }
        wait(1s)
      } else {
        connections[phone] = "{phone.name}_{step}"
        expect send("{phone.name}_{step}", "CREW token-for-testing-{phone.crew}")
          == "OK\n{announcement}PAUSE lily TRY oak gate elm\n"
      }

      shown = statuses()
      for i, crew in ["ann", "bo"] {
        is_connected = connections.any((other, _) => other.crew == crew)
        expect shown[i] == if is_connected { "asked" } else { "unreachable" }
      }

      set_disk_fault(:ok)
      wait(15s)  // A slow save is over by then.
    }
  })
}

test "a crew is unreachable once it hangs up, though its command is still being saved" {
  with_small_cemetery(() => {
    _ = publish("lee rose/12 {hours("09:00", "10:00")} 50")
    _ = subscribe("ann", "lily 95")
    end_connection("ann", :closes_mid_save, 80)
    wait(1s)
    expect send("office", "CREWS") == "OK 1\nCREW ann unreachable lily 95\n"
    wait(15s)
    expect send("office", "CREWS") == "OK 1\nCREW ann unreachable lily 95 80\n"
  })
}
