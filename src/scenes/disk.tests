// A disk that fails, is slow or hangs.
import tasks
import server/scenarios { checkpoint, close, set_disk_fault, wait, write_bytes }
import ./fixtures { with_pause_due_in, with_small_cemetery }
import ./helpers {
  hours, is_closed, moment, publish, receive, send, set_clock, sign_in, start_again, subscribe,
  wait_until,
}

with scenarios

const mowers_pause = "PAUSE chapel TRY rose lily oak\n"

// ## A disk that fails

test "whatever fails, a service and its pause are saved together, and a confirmed one is kept" {
  with_small_cemetery(() => {
    _ = subscribe("ann", "lily 95")
    close("ann")
    details = "lee rose/12 {hours("09:00", "18:00")} 50"
    reply = simulate(() => send("office", "PUBLISH {details}"))
    if reply != "OK\n" { wait(5s) }  // The save may still be under way.

    told = sign_in("ann")
    was_saved = told == "OK\nSERVICE {details}\nPAUSE lily TRY oak gate elm\n"
    expect was_saved or (told == "OK\nWORK lily\n" and reply != "OK\n")
  })
}

test "whatever fails, a next job that was confirmed is kept, and the pause stays as it was" {
  with_small_cemetery(() => {
    announcement = publish("lee rose/12 {hours("09:00", "18:00")} 50")
    _ = subscribe("ann", "lily 95")
    expect send("ann", "STOPPED") == "OK\n"
    reply = simulate(() => send("ann", "NEXT elm"))
    was_confirmed = reply.starts_with("OK\n")
    if not was_confirmed { wait(5s) }  // The save may still be under way.

    told = send("radio", "CREW token-for-testing-ann")
    expect told == "OK\n{announcement}PAUSE lily TRY elm oak gate\n"
      or (told == "OK\n{announcement}PAUSE lily TRY oak gate elm\n" and not was_confirmed)
    expect send("desk", "OFFICE token-for-testing-office\nCREWS")
      == "OK\nOK 1\nCREW ann stopped lily 95\n"
  })
}

test "a change that can't be saved is reported, and releases nobody" {
  with_small_cemetery(() => {
    _ = publish("lee rose/12 {hours("09:00", "10:00")} 50")
    _ = subscribe("ann", "lily 95")
    set_disk_fault(:full)
    expect send("office", "PUBLISH lee rose/12 {hours("14:00", "15:00")} 50") == "ERR down\n"
    expect receive("ann") == ""
  })
}

test "if a pause is due and can't be saved, the server stops, so the crews aren't misled" {
  with_small_cemetery(() => {
    _ = publish("lee rose/12 {hours("10:00", "11:00")} 50")
    _ = subscribe("ann", "lily 95")
    since = checkpoint()
    set_disk_fault(each(:error, :slow(10m)))
    set_clock("09:55")
    wait(15s)
    expect since.exit_codes() == [1]
    expect write_bytes("ann", "", 1s).is_closed()
  })
}

// ## A slow disk

test "a crew that signs in during a save is told its old order, and then the new one" {
  with_small_cemetery(() => {
    _ = subscribe("ann", "lily 95")
    close("ann")
    details = "lee rose/12 {hours("09:00", "18:00")} 50"
    set_disk_fault(:slow(2s))
    expect send("office", "PUBLISH {details}") == ""
    close("office")

    expect sign_in("ann") == "OK\nWORK lily\n"
    wait(5s)
    expect receive("ann") == "SERVICE {details}\nPAUSE lily TRY oak gate elm\n"
  })
}

test "a save that's held for five seconds closes no connection, and delays no later pause" {
  with_pause_due_in(each(90s, 55s, 20s), _ => {
    set_disk_fault(:slow(5s))
    expect send("diggers", "AT meadow 80") == ""
    set_disk_fault(:ok)
    wait(5s)
    expect receive("diggers") == "OK\nWORK meadow\n"

    wait_until(moment("09:55") + 100ms)
    expect receive("mowers") == mowers_pause
    wait(30s)
    expect not (is_closed("mowers") or is_closed("diggers") or is_closed("office"))
  })
}

test "commands that keep a slow disk busy don't stop the server, and a pause gets through" {
  with_pause_due_in(20s, _ => {
    expect send("desk", "OFFICE token-for-testing-office") == "OK\n"
    set_disk_fault(:slow(2s))
    tasks.map(["office", "desk"], desk => {
      for _ in 0..12 {
        reply = write_bytes(desk, "LATE lee 1\n", 5s)
        expect reply.bytes() == "OK\n"
      }
    })

    expect receive("mowers").contains(mowers_pause)
    expect send("office", "SERVICES") == "OK 1\nSERVICE lee gate/1 {hours("10:00", "11:24")} 50\n"
  })
}

// ## A hung disk

test "if the disk hangs, the connections close within about ten seconds of a pause being due" {
  with_pause_due_in(each(90s, 55s, 20s), announcement => {
    since = checkpoint()
    set_disk_fault(:slow(200s))
    if each(true, false) { expect send("diggers", "AT meadow 80") == "" }
    wait_until(moment("09:55") + 11_100ms)
    expect is_closed("mowers") and is_closed("diggers") and is_closed("office")
    expect since.exit_codes() == [1]

    set_disk_fault(:ok)
    start_again()
    expect sign_in("mowers") == "OK\n{announcement}{mowers_pause}"
  })
}

test "if a command's save hangs, the connections close ten seconds on, with no pause due" {
  with_pause_due_in(90s, _ => {
    (since, sent) = (checkpoint(), Clock.now())
    set_disk_fault(:slow(200s))
    expect send("office", "PUBLISH kim gate/2 {hours("09:00", "11:00")} 50") == ""
    wait_until(sent + 9_500ms)
    expect not is_closed("mowers")
    wait(1s)
    expect is_closed("mowers") and since.exit_codes() == [1]
    expect receive("office") == "ERR down\n"
  })
}

fn keep_sending(connection: Str, line: Str, until: Moment) {
  while Clock.now() < until {
    _ = send(connection, line)
    wait(500ms)
  }
}

type Seconds = Int where 1 <= it <= 30

// What's sent as the disk hangs.
type Bystander =
  | nothing
  | diggers_move
  | mowers_move
  | office_publishes
  | diggers_repeat
  | diggers_err

test "whenever the disk hangs, a crew has its pause or a closed connection ten seconds on" (
  due_in: Seconds,
  hangs_in: Seconds,
  bystander: Bystander,
) {
  with_pause_due_in(1s * (due_in + 1), _ => {
    since = checkpoint()
    expect send("diggers", "AT elm 0") == "OK\nWORK elm\n"
    var due = moment("09:55")
    wait(1s * min(hangs_in, due_in) - 1s)
    set_disk_fault(:slow(200s))
    match bystander {
      :nothing => {}
      :diggers_move => _ = send("diggers", "AT meadow 80")
      :mowers_move => _ = send("mowers", "AT chapel 93")
      :office_publishes => {
        due = min(due, Clock.now())
        _ = send("office", "PUBLISH kim gate/2 {hours("09:00", "11:00")} 50")
      }

      // Neither of these writes anything, so an answer to one isn't a sign that the disk is well.
      :diggers_repeat => keep_sending("diggers", "AT elm 0", due + 9s)
      :diggers_err => keep_sending("diggers", "STOPPED", due + 9s)
    }

    wait_until(due + 11_100ms)
    told = write_bytes("mowers", "", 100ms)
    expect told.is_closed() or told.bytes().ends_with(mowers_pause)
    expect since.exit_codes() == if told.is_closed() { [1] } else { [] }
    set_disk_fault(:ok)
  })
}
