// These tests run the real main on a simulated network, disk and clock.
import tasks
import server/rules
import server/scenarios {
  checkpoint, close, kill, move_clock, power_loss, send_sigterm, set_disk_fault, wait, write_bytes,
  write_file,
}
import server/store
import ./crews { Order }
import ./names { Name }
import ./services { Plot }
import ./scenes/fixtures {
  small_table, with_both_crews_working, with_example_cemetery, with_new_machine, with_pause_due_in,
  with_small_cemetery,
}
import ./scenes/helpers {
  at, hours, is_closed, lee, moment, pass_the_last_stop, publish, receive, refuses_to_start, send,
  set_clock, sign_in, start_again, start_broker, statuses, subscribe, timetable, wait_until,
}

with scenarios

test "the server doesn't start with a shared token, or a crew's name that can't be sent" {
  with_small_cemetery(() => {
    send_sigterm()
    tokens = each("ann:token-for-testing-office", "a/b:token-for-testing-ab")
    expect refuses_to_start(["CREW_TOKENS={tokens}"])
  })
}

test "a shutdown doesn't wait for an idle client" {
  with_small_cemetery(() => {
    expect send("office", "PUBLISH") == "ERR syntax\n"
    since = checkpoint()
    send_sigterm()
    expect since.exit_codes() == [0]
    expect checkpoint().at - since.at < 1000
  })
}

test "the server doesn't start with a table that lacks a section in use" {
  with_small_cemetery(() => {
    if each(true, false) {
      _ = subscribe("ann", "lily 90")
    } else {
      _ = publish("lee rose/12 {hours("10:00", "11:00")} 50 gate")
    }

    send_sigterm()
    write_file("site.csv", ",rose\nrose,10\n")
    expect refuses_to_start()
  })
}

test "a service that the clock jumps over is cleared" {
  with_small_cemetery(() => {
    _ = publish("lee rose/12 {hours("10:00", "11:00")} 50")
    _ = subscribe("ann", "lily 95")
    set_clock("12:00")
    expect receive("ann") == "CLEAR lee\n"
  })
}

test "a service that has ended doesn't come back if the clock is set back" {
  with_small_cemetery(() => {
    _ = publish("lee rose/12 {hours("09:00", "10:00")} 50")
    _ = subscribe("ann", "lily 95")
    set_clock("10:00")
    set_clock("09:30")
    expect receive("ann") == "CLEAR lee\nWORK lily\n"
  })
}

test "a stop comes back if the clock is set back, and the crew is told what it's pausing for" {
  with_both_crews_working("oak 88", () => {
    announcement = pass_the_last_stop()
    expect receive("mowers") == "CLEAR lee\nWORK oak\n"
    set_clock("10:40")
    expect receive("mowers") == "{announcement}PAUSE oak TRY lily rose elm\n"
  })
}

test "a stop comes back if the clock is set back by less than a minute, and replies follow too" {
  with_example_cemetery(() => {
    expect sign_in("mowers") == "OK\nGONE\n"
    move_clock(moment("10:05") - 3s - Clock.now())
    announcement = publish(lee("gate@0-5"))
    pause = "PAUSE gate TRY chapel rose lily\n"
    expect send("mowers", "AT gate 88") == "OK\n{announcement}{pause}"
    wait(moment("10:05") + 2s - Clock.now())
    expect receive("mowers") == "CLEAR lee\nWORK gate\n"

    move_clock(each(-20s, -50s, -58s))
    expect receive("mowers") == "{announcement}{pause}"
    wait(4s)
    expect send("mowers", "AT gate 88") == "OK\n{pause}"
    _ = publish("kim elm/1 {at("10:00")} 2030-05-01T10:04:56Z 50")
  })
}

// A time from 10:04 to 10:07, in steps of four seconds.
type Tick = Int where 0 <= it < 45

test "however the clock is set, the orders and the replies follow it" (ticks: [Tick; 8]) {
  with_example_cemetery(() => {
    set_clock("10:04")

    // The gate needs quiet until 10:05, and again from 10:06.
    _ = publish(lee("gate@0-5 gate@11-12"))
    _ = subscribe("mowers", "gate 88")
    for tick in ticks {
      now = moment("10:04") + 4s * tick
      move_clock(now - Clock.now())
      wait(1_100ms)  // The server looks once a second, and then has to save.
      is_quiet = now < moment("10:05") or moment("10:06") <= now
      expect statuses() == [if is_quiet { "asked" } else { "working" }]

      for (end, reply) in [(now, "ERR past\n"), (now + 3s, "OK\n")] {
        expect send("office", "PUBLISH kim elm/1 {at("10:00")} {end} 50") == reply
      }
    }
  })
}

test "after a restart, the orders and announcements are right for the stops at that time" {
  with_both_crews_working("oak 88", () => {
    set_clock("10:10")
    announcement = publish(lee(timetable))
    for (time_of_day, told) in [
      ("10:38", "OK\n{announcement}PAUSE oak TRY lily rose elm\n"),
      ("10:45", "OK\nWORK oak\n"),
    ] {
      power_loss()
      set_clock(time_of_day)
      start_again()
      expect sign_in("mowers") == told
      expect sign_in("diggers") == "OK\n{announcement}WORK gate\n"
    }
  })
}

test "whatever fails, a next job that was confirmed is kept, and the pause stays as it was" {
  with_small_cemetery(() => {
    announcement = publish("lee rose/12 {hours("09:00", "18:00")} 50")
    _ = subscribe("ann", "lily 95")
    expect send("ann", "STOPPED") == "OK\n"
    reply = simulate(() => send("ann", "NEXT elm"))
    was_confirmed = reply.starts_with("OK\n")
    if not was_confirmed { wait(5s) }  // The save may still be under way.

    told = send("radio", "CREW token-for-testing-ann")
    expect told == "OK\n{announcement}PAUSE lily TRY elm oak gate\n"
      or (told == "OK\n{announcement}PAUSE lily TRY oak gate elm\n" and not was_confirmed)
    expect send("desk", "OFFICE token-for-testing-office\nCREWS")
      == "OK\nOK 1\nCREW ann stopped lily 95\n"
  })
}

test "a pause outlasts a power failure, and ends if its service ended in the meantime" {
  with_small_cemetery(() => {
    announcement = publish("lee rose/12 {hours("09:00", "10:00")} 50")
    _ = subscribe("bo", "lily 87")
    _ = subscribe("ann", "lily 88")

    power_loss()
    start_again()
    expect sign_in("ann") == "OK\n{announcement}PAUSE lily TRY oak gate elm\n"

    kill()
    set_clock("10:00")
    start_again()
    expect sign_in("ann") == "OK\nWORK lily\n"
  })
}

test "a restart with a longer lead, a keener ear or a new table decides the orders again" {
  with_small_cemetery(() => {
    // From 1000 m, ann makes 30 dB.
    announcement = publish("lee rose/12 {hours("09:30", "10:00")} 29")
    expect subscribe("ann", "gate 90") == "WORK gate\n"

    send_sigterm()
    start_again(["--audible", "30"])
    expect sign_in("ann") == "OK\n{announcement}WORK gate\n"

    send_sigterm()
    start_again(["--audible", "30", "--lead", "30m"])
    expect sign_in("ann") == "OK\n{announcement}PAUSE gate TRY elm\n"

    send_sigterm()
    write_file("site.csv", ",rose,gate\nrose,10,1000\ngate,2000,10\n")
    start_again(["--audible", "30", "--lead", "30m"])
    expect sign_in("ann") == "OK\nWORK gate\n"
  })
}

data EarlierService { plot: Plot, route: List<Name>, start: Moment, end: Moment, limit: Int }

data EarlierBooking { service: EarlierService, revision: state.Revision, is_current: Bool = false }

data EarlierCrew { section: Name, machines: List<Int>, order: Order = :work }

// An earlier version of the broker. It had no stops or next jobs, and could save a crew with no
// levels.
data EarlierState {
  revision: state.Revision = 0,
  bookings: store.Table<Name, EarlierBooking> = store.Table(),
  crews: store.Table<Name, EarlierCrew> = store.Table(),
}

EarlierState is store.Tables

EarlierState is saved_state.Stored {
  fn rules(_before: EarlierState, _after: EarlierState, edit _tx: saved_state.Tx) {}
}

fn save_earlier(fill: pure fn(edit EarlierState) uses nothing) {
  earlier = saved_state.Database<EarlierState>.new()
  with saved_state.Store = earlier.open_in("data", saved_state.Options {}) {
    earlier.change(rules.no_caller(), (saved, _) => fill(edit saved))
  }
}

// Starts the broker on a folder that the earlier version wrote, and sets the clock to nine.
fn upgrade_from(fill: pure fn(edit EarlierState) uses nothing) {
  scenarios.main_host().run_function(() => save_earlier(fill) catch e { panic("{e}") })
  start_broker()
  set_clock("09:00")
}

test "a crew that was saved with no levels loads, and is silent until its next AT" {
  with_new_machine(small_table, () => {
    upgrade_from(saved => saved.crews.put("ann", EarlierCrew { section: "rose", machines: [] }))
    announcement = publish("lee rose/12 {hours("09:00", "10:00")} 50")
    expect send("office", "CREWS") == "OK 1\nCREW ann working rose\n"
    expect sign_in("ann") == "OK\nWORK rose\n"
    expect send("ann", "AT rose 95") == "OK\n{announcement}PAUSE rose TRY gate oak elm\n"
  })
}

fn book_before_stops(edit saved: EarlierState) {
  service = EarlierService {
    plot: Plot { section: "rose", grave: "12" },
    route: ["gate", "lily"],
    start: moment("09:00"),
    end: moment("10:00"),
    limit: 50,
  }

  saved.revision = 1
  saved.bookings.put("lee", EarlierBooking { service, revision: 1 })
}

test "a route that was saved before there were stops loads, and is kept quiet throughout" {
  with_new_machine(small_table, () => {
    upgrade_from(book_before_stops)
    announcement = "SERVICE lee rose/12 {hours("09:00", "10:00")} 50 gate lily\n"
    expect subscribe("ann", "oak 95") == "{announcement}PAUSE oak TRY elm\n"
    set_clock("09:59")
    expect receive("ann") == ""
  })
}

// The service is under way whenever the broker starts, so the pause is never lifted.
fn pause_before_next_jobs(edit saved: EarlierState) {
  plot = Plot { section: "rose", grave: "12" }
  service = EarlierService {
    plot,
    route: [],
    start: Moment.epoch(),
    end: moment("10:00"),
    limit: 50,
  }

  saved.revision = 1
  saved.bookings.put("lee", EarlierBooking { service, revision: 1, is_current: true })
  order: Order = :pause(["oak", "gate", "elm"], true)
  saved.crews.put("ann", EarlierCrew { section: "lily", machines: [95], order })
}

test "a paused crew that was saved before there were next jobs loads, and can name one" {
  with_new_machine(small_table, () => {
    upgrade_from(pause_before_next_jobs)
    expect sign_in("ann").ends_with("\nPAUSE lily TRY oak gate elm\n")
    expect send("ann", "NEXT elm") == "OK\nPAUSE lily TRY elm oak gate\n"
    expect send("office", "CREWS") == "OK 1\nCREW ann stopped lily 95\n"
  })
}

test "whatever fails, a service and its pause are saved together, and a confirmed one is kept" {
  with_small_cemetery(() => {
    _ = subscribe("ann", "lily 95")
    close("ann")
    details = "lee rose/12 {hours("09:00", "18:00")} 50"
    reply = simulate(() => send("office", "PUBLISH {details}"))
    if reply != "OK\n" { wait(5s) }  // The save may still be under way.

    told = sign_in("ann")
    was_saved = told == "OK\nSERVICE {details}\nPAUSE lily TRY oak gate elm\n"
    expect was_saved or (told == "OK\nWORK lily\n" and reply != "OK\n")
  })
}

test "a crew that signs in during a save is told its old order, and then the new one" {
  with_small_cemetery(() => {
    _ = subscribe("ann", "lily 95")
    close("ann")
    details = "lee rose/12 {hours("09:00", "18:00")} 50"
    set_disk_fault(:slow(2s))
    expect send("office", "PUBLISH {details}") == ""
    close("office")

    expect sign_in("ann") == "OK\nWORK lily\n"
    wait(5s)
    expect receive("ann") == "SERVICE {details}\nPAUSE lily TRY oak gate elm\n"
  })
}

test "a change that can't be saved is reported, and releases nobody" {
  with_small_cemetery(() => {
    _ = publish("lee rose/12 {hours("09:00", "10:00")} 50")
    _ = subscribe("ann", "lily 95")
    set_disk_fault(:full)
    expect send("office", "PUBLISH lee rose/12 {hours("14:00", "15:00")} 50") == "ERR down\n"
    expect receive("ann") == ""
  })
}

test "if a pause is due and can't be saved, the server stops, so the crews aren't misled" {
  with_small_cemetery(() => {
    _ = publish("lee rose/12 {hours("10:00", "11:00")} 50")
    _ = subscribe("ann", "lily 95")
    since = checkpoint()
    set_disk_fault(each(:error, :slow(10m)))
    set_clock("09:55")
    wait(15s)
    expect since.exit_codes() == [1]
    expect write_bytes("ann", "", 1s).is_closed()
  })
}

const mowers_pause = "PAUSE chapel TRY rose lily oak\n"

test "if the disk hangs, the connections close within about ten seconds of a pause being due" {
  with_pause_due_in(each(90s, 55s, 20s), announcement => {
    since = checkpoint()
    set_disk_fault(:slow(200s))
    if each(true, false) { expect send("diggers", "AT meadow 80") == "" }
    wait_until(moment("09:55") + 11_100ms)
    expect is_closed("mowers") and is_closed("diggers") and is_closed("office")
    expect since.exit_codes() == [1]

    set_disk_fault(:ok)
    start_again()
    expect sign_in("mowers") == "OK\n{announcement}{mowers_pause}"
  })
}

test "if a command's save hangs, the connections close ten seconds on, with no pause due" {
  with_pause_due_in(90s, _ => {
    (since, sent) = (checkpoint(), Clock.now())
    set_disk_fault(:slow(200s))
    expect send("office", "PUBLISH kim gate/2 {hours("09:00", "11:00")} 50") == ""
    wait_until(sent + 9_500ms)
    expect not is_closed("mowers")
    wait(1s)
    expect is_closed("mowers") and since.exit_codes() == [1]
    expect receive("office") == "ERR down\n"
  })
}

test "a save that's held for five seconds closes no connection, and delays no later pause" {
  with_pause_due_in(each(90s, 55s, 20s), _ => {
    set_disk_fault(:slow(5s))
    expect send("diggers", "AT meadow 80") == ""
    set_disk_fault(:ok)
    wait(5s)
    expect receive("diggers") == "OK\nWORK meadow\n"

    wait_until(moment("09:55") + 100ms)
    expect receive("mowers") == mowers_pause
    wait(30s)
    expect not (is_closed("mowers") or is_closed("diggers") or is_closed("office"))
  })
}

fn keep_sending(connection: Str, line: Str, until: Moment) {
  while Clock.now() < until {
    _ = send(connection, line)
    wait(500ms)
  }
}

type Seconds = Int where 1 <= it <= 30

// What's sent as the disk hangs.
type Bystander =
  | nothing
  | diggers_move
  | mowers_move
  | office_publishes
  | diggers_repeat
  | diggers_err

test "whenever the disk hangs, a crew has its pause or a closed connection ten seconds on" (
  due_in: Seconds,
  hangs_in: Seconds,
  bystander: Bystander,
) {
  with_pause_due_in(1s * (due_in + 1), _ => {
    since = checkpoint()
    expect send("diggers", "AT elm 0") == "OK\nWORK elm\n"
    var due = moment("09:55")
    wait(1s * min(hangs_in, due_in) - 1s)
    set_disk_fault(:slow(200s))
    match bystander {
      :nothing => {}
      :diggers_move => _ = send("diggers", "AT meadow 80")
      :mowers_move => _ = send("mowers", "AT chapel 93")
      :office_publishes => {
        due = min(due, Clock.now())
        _ = send("office", "PUBLISH kim gate/2 {hours("09:00", "11:00")} 50")
      }

      // Neither of these writes anything, so an answer to one isn't a sign that the disk is well.
      :diggers_repeat => keep_sending("diggers", "AT elm 0", due + 9s)
      :diggers_err => keep_sending("diggers", "STOPPED", due + 9s)
    }

    wait_until(due + 11_100ms)
    told = write_bytes("mowers", "", 100ms)
    expect told.is_closed() or told.bytes().ends_with(mowers_pause)
    expect since.exit_codes() == if told.is_closed() { [1] } else { [] }
    set_disk_fault(:ok)
  })
}

test "commands that keep a slow disk busy don't stop the server, and a pause gets through" {
  with_pause_due_in(20s, _ => {
    expect send("desk", "OFFICE token-for-testing-office") == "OK\n"
    set_disk_fault(:slow(2s))
    tasks.map(["office", "desk"], desk => {
      for _ in 0..12 {
        reply = write_bytes(desk, "LATE lee 1\n", 5s)
        expect reply.bytes() == "OK\n"
      }
    })

    expect receive("mowers").contains(mowers_pause)
    expect send("office", "SERVICES") == "OK 1\nSERVICE lee gate/1 {hours("10:00", "11:24")} 50\n"
  })
}
