// Folders that earlier builds saved.
import server/rules
import server/saved_state
import server/scenarios
import server/store
import ../crews { Order }
import ../names { Name }
import ../services { Plot }
import ../state { Revision }
import ./fixtures { small_table, with_new_machine }
import ./helpers {
  hours, moment, publish, receive, send, set_clock, sign_in, start_broker, subscribe,
}

with scenarios

data EarlierService { plot: Plot, route: List<Name>, start: Moment, end: Moment, limit: Int }

data EarlierBooking { service: EarlierService, revision: Revision, is_current: Bool = false }

data EarlierCrew { section: Name, machines: List<Int>, order: Order = :work }

// An earlier version of the broker. It had no stops or next jobs, and could save a crew with no
// levels.
data EarlierState {
  revision: Revision = 0,
  bookings: store.Table<Name, EarlierBooking> = store.Table(),
  crews: store.Table<Name, EarlierCrew> = store.Table(),
}

EarlierState is store.Tables

EarlierState is saved_state.Stored {
  fn rules(_before: EarlierState, _after: EarlierState, edit _tx: saved_state.Tx) {}
}

fn save_earlier(fill: pure fn(edit EarlierState) uses nothing) {
  earlier = saved_state.Database<EarlierState>.new()
  with saved_state.Store = earlier.open_in("data", saved_state.Options {}) {
    earlier.change(rules.no_caller(), (saved, _) => fill(edit saved))
  }
}

// Starts the broker on a folder that the earlier version wrote, and sets the clock to nine.
fn upgrade_from(fill: pure fn(edit EarlierState) uses nothing) {
  scenarios.main_host().run_function(() => save_earlier(fill) catch e { panic("{e}") })
  start_broker()
  set_clock("09:00")
}

test "a crew that was saved with no levels loads, and is silent until its next AT" {
  with_new_machine(small_table, () => {
    upgrade_from(saved => saved.crews.put("ann", EarlierCrew { section: "rose", machines: [] }))
    announcement = publish("lee rose/12 {hours("09:00", "10:00")} 50")
    expect send("office", "CREWS") == "OK 1\nCREW ann working rose\n"
    expect sign_in("ann") == "OK\nWORK rose\n"
    expect send("ann", "AT rose 95") == "OK\n{announcement}PAUSE rose TRY gate oak elm\n"
  })
}

fn book_before_stops(edit saved: EarlierState) {
  service = EarlierService {
    plot: Plot { section: "rose", grave: "12" },
    route: ["gate", "lily"],
    start: moment("09:00"),
    end: moment("10:00"),
    limit: 50,
  }

  saved.revision = 1
  saved.bookings.put("lee", EarlierBooking { service, revision: 1 })
}

test "a route that was saved before there were stops loads, and is kept quiet throughout" {
  with_new_machine(small_table, () => {
    upgrade_from(book_before_stops)
    announcement = "SERVICE lee rose/12 {hours("09:00", "10:00")} 50 gate lily\n"
    expect subscribe("ann", "oak 95") == "{announcement}PAUSE oak TRY elm\n"
    set_clock("09:59")
    expect receive("ann") == ""
  })
}

// The service is under way whenever the broker starts, so the pause is never lifted.
fn pause_before_next_jobs(edit saved: EarlierState) {
  plot = Plot { section: "rose", grave: "12" }
  service = EarlierService {
    plot,
    route: [],
    start: Moment.epoch(),
    end: moment("10:00"),
    limit: 50,
  }

  saved.revision = 1
  saved.bookings.put("lee", EarlierBooking { service, revision: 1, is_current: true })
  order: Order = :pause(["oak", "gate", "elm"], true)
  saved.crews.put("ann", EarlierCrew { section: "lily", machines: [95], order })
}

test "a paused crew that was saved before there were next jobs loads, and can name one" {
  with_new_machine(small_table, () => {
    upgrade_from(pause_before_next_jobs)
    expect sign_in("ann").ends_with("\nPAUSE lily TRY oak gate elm\n")
    expect send("ann", "NEXT elm") == "OK\nPAUSE lily TRY elm oak gate\n"
    expect send("office", "CREWS") == "OK 1\nCREW ann stopped lily 95\n"
  })
}
