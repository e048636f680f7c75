// How a crew comes to be counted, and stops being: AT, LEAVE and REMOVE.
import tasks
import server/scenarios { close, set_disk_fault, stored_rows }
import ./fixtures { with_small_cemetery }
import ./helpers { hours, publish, receive, send, sign_in, subscribe }

with scenarios

test "a crew subscribes, moves and signs off" {
  with_small_cemetery(() => {
    expect sign_in("ann") == "OK\nGONE\n"
    expect send("ann", "AT moon 90") == "ERR section\n"
    for line in [
      "AT",
      "AT rose",
      "AT rose loud",
      "AT rose 141",
      "AT rose{" 90".repeat(17)}",
      "LEAVE now",
    ] {
      expect send("ann", line) == "ERR syntax\n"
    }

    expect send("ann", "LEAVE") == "ERR missing\n"
    expect send("ann", "AT rose 90 85") == "OK\nWORK rose\n"
    expect send("ann", "AT oak 0") == "OK\nWORK oak\n"
    expect stored_rows("crews").size == 1
    expect send("ann", "LEAVE") == "OK\nGONE\n"
    expect stored_rows("crews").is_empty()
  })
}

test "a paused crew that forgets its levels is refused, and stays paused" {
  with_small_cemetery(() => {
    _ = publish("lee rose/12 {hours("09:00", "10:00")} 50")
    _ = subscribe("ann", "lily 95")
    expect send("ann", "STOPPED") == "OK\n"
    expect send("ann", "AT oak") == "ERR syntax\n"
    expect send("ann", "AT nowhere") == "ERR syntax\n"
    expect send("office", "CREWS") == "OK 1\nCREW ann stopped lily 95\n"

    expect send("ann", "AT oak 0") == "OK\nCLEAR lee\nWORK oak\n"
    expect send("office", "CREWS") == "OK 1\nCREW ann working oak 0\n"
  })
}

test "whatever an AT lacks or gets wrong, it's refused and nothing changes" {
  with_small_cemetery(() => {
    // Either of bo's levels would leave room for ann, if the other were lost.
    _ = publish("lee rose/12 {hours("09:00", "10:00")} 50")
    _ = subscribe("bo", "lily 84 84")
    _ = subscribe("ann", "lily 88")
    crew = each("ann", "bo")
    orders = "OK 2\nCREW ann asked lily 88\nCREW bo working lily 84 84\n"

    var mistakes: List<(Text, Text)> = [("moon 84", "section")]
    too_many = "0 ".repeat(17)
    for section in ["", "lily", "elm", "moon", "l.y"] {
      for levels in ["", "  ", "\t", "84 loud", "84 141", "-1", "84,84", too_many[..]] {
        // With no section, the first level is taken for one.
        reason = if section == "" and levels == too_many { "section" } else { "syntax" }
        mistakes.push(("{section} {levels}", reason))
      }
    }

    for (arguments, reason) in mistakes {
      expect send(crew, "AT {arguments}") == "ERR {reason}\n"
      expect send("office", "CREWS") == orders
    }

    expect receive("ann") == "" and receive("bo") == ""
  })
}

// ## Removing a crew

test "the office can remove a crew that went home without signing off" {
  with_small_cemetery(() => {
    _ = publish("lee rose/12 {hours("09:00", "10:00")} 50")
    _ = subscribe("bo", "lily 87")
    _ = subscribe("ann", "lily 88")
    expect send("office", "REMOVE bo") == "OK\n"
    expect receive("ann") == "WORK lily\n"
    expect receive("bo") == "CLEAR lee\nGONE\n"
    expect send("office", "REMOVE bo") == "ERR missing\n"
    expect send("bo", "STOPPED") == "ERR missing\n"
    expect send("bo", "REMOVE ann") == "ERR command\n"
  })
}

test "a crew that was removed while it had no connection is told so when it signs in" {
  with_small_cemetery(() => {
    expect subscribe("ann", "lily 95") == "WORK lily\n"
    close("ann")
    expect send("office", "REMOVE ann") == "OK\n"
    expect sign_in("ann") == "OK\nGONE\n"
  })
}

test "a crew that's removed just as it moves is told where it stands" {
  with_small_cemetery(() => {
    _ = subscribe("ann", "lily 90")
    set_disk_fault(:slow(100ms))  // so that both changes can be saved before ann is sent any news
    lines = [("ann", "AT oak 90"), ("office", "REMOVE ann")]
    replies = simulate(only: [], () => tasks.map(lines, ((who, line)) => send(who, line)))

    told = replies[0] + receive("ann")
    expect told.ends_with(if stored_rows("crews").is_empty() { "GONE\n" } else { "WORK oak\n" })
  })
}
