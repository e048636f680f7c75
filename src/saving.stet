// Saves each change to the state, together with the orders that follow from it.
import server/rules
import server/saved_state
import ./site { Site }
import ./state { Command, State }

pub const database = saved_state.Database<State>.new()

// What a save returns. The orders that are now on disk were right at this time, which may be well
// before the disk took them.
pub data Receipt { orders_decided_at: MonotonicTime }

// Applies a command.
pub fn change(site: Site, command: Command) -> Receipt {
  save(site, (state, _, now) => {
    claim state.differs_only_by(old state, command)

    state.apply(site, command, now)
  })
}

// Decides the orders again, when only the time or the settings have changed.
pub fn new_orders(site: Site) -> Receipt {
  save(site, (state, tx, _) => {
    claim identical(state, old state)

    tx.allow_when_full()
  })
}

// Every change goes through here. A claim in main.stet rules out any other way to save.
fn save<E: Copy + Owned>(
  site: Site,
  apply: pure fn(edit State, edit saved_state.Tx, Moment) fails E uses nothing,
) -> Receipt {
  database.change(rules.no_caller(), (state, tx) => {
    claim if succeeds {
      last Clock.now returned time and state.is_settled(site, time)
    }

    now = Clock.now()  // `tx.now` stands still if the clock is set back by up to a minute.
    apply(edit state, edit tx, now)
    state.decide_orders(site, now)
    Receipt { orders_decided_at: Clock.monotonic() }
  })
}
