// Folders that earlier builds saved.
import server/rules
import server/saved_state
import server/scenarios { move_clock }
import server/store
import ../crews { Crew, Order }
import ../names { Name }
import ../services { Plot }
import ../state { Revision }
import ./fixtures { example_table, small_table, with_new_machine }
import ./helpers {
  hours, lee, moment, publish, receive, run_late, send, set_clock, sign_in, start_broker, subscribe,
}

with scenarios

// Saves what `fill` writes in the broker's folder, as a build whose state is an `S` would.
fn save_as<S: saved_state.Stored>(fill: pure fn(edit S) uses nothing) {
  scenarios.main_host().run_function(() => save_here(fill) catch e { panic("{e}") })
}

fn save_here<S: saved_state.Stored>(fill: pure fn(edit S) uses nothing) {
  earlier = saved_state.Database<S>.new()
  with saved_state.Store = earlier.open_in("data", saved_state.Options {}) {
    earlier.change(rules.no_caller(), (saved, _) => fill(edit saved))
  }
}

// ## Before there were stops or next jobs

data EarlierService { plot: Plot, route: List<Name>, start: Moment, end: Moment, limit: Int }

data EarlierBooking { service: EarlierService, revision: Revision, is_current: Bool = false }

data EarlierCrew { section: Name, machines: List<Int>, order: Order = :work }

// An earlier version of the broker. It had no stops or next jobs, and could save a crew with no
// levels.
data EarlierState {
  revision: Revision = 0,
  bookings: store.Table<Name, EarlierBooking> = store.Table(),
  crews: store.Table<Name, EarlierCrew> = store.Table(),
}

EarlierState is store.Tables

EarlierState is saved_state.Stored {
  fn rules(_before: EarlierState, _after: EarlierState, edit _tx: saved_state.Tx) {}
}

// Starts the broker on a folder that the earlier version wrote, and sets the clock to nine.
fn upgrade_from(fill: pure fn(edit EarlierState) uses nothing) {
  save_as<EarlierState>(fill)
  start_broker()
  set_clock("09:00")
}

test "a crew that was saved with no levels loads, and is silent until its next AT" {
  with_new_machine(small_table, () => {
    upgrade_from(saved => saved.crews.put("ann", EarlierCrew { section: "rose", machines: [] }))
    announcement = publish("lee rose/12 {hours("09:00", "10:00")} 50")
    expect send("office", "CREWS") == "OK 1\nCREW ann working rose\n"
    expect sign_in("ann") == "OK\nWORK rose\n"
    expect send("ann", "AT rose 95") == "OK\n{announcement}PAUSE rose TRY gate oak elm\n"
  })
}

fn book_before_stops(edit saved: EarlierState) {
  service = EarlierService {
    plot: Plot { section: "rose", grave: "12" },
    route: ["gate", "lily"],
    start: moment("09:00"),
    end: moment("10:00"),
    limit: 50,
  }

  saved.revision = 1
  saved.bookings.put("lee", EarlierBooking { service, revision: 1 })
}

test "a route that was saved before there were stops loads, and is kept quiet throughout" {
  with_new_machine(small_table, () => {
    upgrade_from(book_before_stops)
    announcement = "SERVICE lee rose/12 {hours("09:00", "10:00")} 50 gate lily\n"
    expect subscribe("ann", "oak 95") == "{announcement}PAUSE oak TRY elm\n"
    set_clock("09:59")
    expect receive("ann") == ""
  })
}

// The service is under way whenever the broker starts, so the pause is never lifted.
fn pause_before_next_jobs(edit saved: EarlierState) {
  plot = Plot { section: "rose", grave: "12" }
  service = EarlierService {
    plot,
    route: [],
    start: Moment.epoch(),
    end: moment("10:00"),
    limit: 50,
  }

  saved.revision = 1
  saved.bookings.put("lee", EarlierBooking { service, revision: 1, is_current: true })
  order: Order = :pause(["oak", "gate", "elm"], true)
  saved.crews.put("ann", EarlierCrew { section: "lily", machines: [95], order })
}

test "a paused crew that was saved before there were next jobs loads, and can name one" {
  with_new_machine(small_table, () => {
    upgrade_from(pause_before_next_jobs)
    expect sign_in("ann").ends_with("\nPAUSE lily TRY oak gate elm\n")
    expect send("ann", "NEXT elm") == "OK\nPAUSE lily TRY elm oak gate\n"
    expect send("office", "CREWS") == "OK 1\nCREW ann stopped lily 95\n"
  })
}

// ## Before LATEs were totaled

data UntotaledStop { from: Int, to: Int }

data UntotaledWaypoint { section: Name, stop: UntotaledStop? = none }

UntotaledWaypoint is store.Row {
  version = 2

  fn upgrade(take section: Name) -> UntotaledWaypoint { UntotaledWaypoint { section } }
}

data UntotaledService {
  plot: Plot,
  route: List<UntotaledWaypoint>,
  start: Moment,
  end: Moment,
  limit: Int,
}

data UntotaledBooking {
  service: UntotaledService,
  revision: Revision,
  is_current: Bool = false,
  stops_as_of: Moment = Moment.epoch(),
}

// A version of the broker whose stops didn't keep the minutes of LATE that they had yet to take.
data UntotaledState {
  revision: Revision = 0,
  bookings: store.Table<Name, UntotaledBooking> = store.Table(),
  crews: store.Table<Name, Crew> = store.Table(),
}

UntotaledState is store.Tables

UntotaledState is saved_state.Stored {
  fn rules(_before: UntotaledState, _after: UntotaledState, edit _tx: saved_state.Tx) {}
}

// The service was published with `gate@0-5 elm@40-45`, and has run four minutes late since.
fn run_late_before_totals(edit saved: UntotaledState) {
  service = UntotaledService {
    plot: Plot { section: "meadow", grave: "7" },
    route: [
      UntotaledWaypoint { section: "gate", stop: UntotaledStop { from: 0, to: 5 } },
      UntotaledWaypoint { section: "elm", stop: UntotaledStop { from: 44, to: 49 } },
    ],
    start: moment("10:00"),
    end: moment("11:04"),
    limit: 50,
  }

  saved.revision = 2
  booking = UntotaledBooking {
    service,
    revision: 2,
    is_current: true,
    stops_as_of: moment("10:10"),
  }

  saved.bookings.put("lee", booking)
  saved.crews.put("mowers", Crew { section: "gate", machines: [88], next_job: "oak" })
}

test "a service that was saved before LATEs were totaled counts as published as it stands" {
  with_new_machine(example_table, () => {
    move_clock(moment("10:10") + 30s - Clock.now())
    save_as<UntotaledState>(run_late_before_totals)
    start_broker()
    expect run_late(4) == "SERVICE {lee("gate@0-5 elm@48-53", until: "11:08")}\n"

    late = "SERVICE {lee("gate@0-11 elm@50-55", until: "11:10")}\n"
    expect run_late(2) == late
    expect sign_in("mowers") == "OK\n{late}PAUSE gate TRY oak chapel rose\n"
  })
}
