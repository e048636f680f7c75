// quiet --listen HOST:PORT --distances FILE [--audible DB] [--lead 5m] [--data DIR]
//
// A broker that keeps a cemetery's grounds crews quiet near burial services. README.md has the
// protocol. OFFICE_TOKENS and CREW_TOKENS each hold `name:token` pairs.

import cli
import cores
import io
import net
import system
import tasks
import server/config
import server/listener
import server/mailbox
import server/saved_state
import ./access { Access }
import ./keeper
import ./noise { Decibels }
import ./presence { Connections, Presence }
import ./requests { Requests }
import ./saving { database }
import ./site { Site }
import ./snapshot { LatestState, Snapshot }
import ./state
import ./talk
import ./timer
import ./watchdog { Progress, Watchdog, patience }

// Nothing is saved but by `saving.save`, which is proved to leave the orders within the rules.
claim never uses saved_state.Database.change except [saving.save]
claim never uses saved_state.Database.write

// A service or a crew is edited only by the command that its signed-in caller gave. On the way into
// the mailbox, that's because just two functions send, and each claims what it hands over.
claim never uses Requests except [requests.send, keeper.answer_requests, Requests.close]
claim never uses mailbox.call except [talk.handle_connection, requests.ask_for_new_orders]

// On the way out, a command is applied only inside the mailbox's one handler, which claims that
// it's the command that was delivered. saving.stet claims that nothing else is edited with it.
claim never uses mailbox.serve_each except [keeper.answer_requests]
claim never uses state.State.apply except [keeper.answer_requests]
claim before state.State.apply(_) inside mailbox.serve_each { true }
claim never uses saving.save except [saving.change, saving.new_orders]

data Options is cli.Cli {
  listen: net.Address,     // where the office and the crews connect
  distances: cli.File,     // a CSV table of the meters between sections
  audible: Decibels = 35,  // the faintest noise that is heard
  lead: Duration = 5m,     // how long before a service or a stop the crews are asked to pause
  data: cli.File?,         // the folder that holds the services and crews (data by default)
}

fn listen(address: net.Address, site: Site, access: Access) -> Bool {
  listener.serve(
    address.host,
    address.port,
    talk.options,
    port => Console.line("listening on {address.line_with_port(port)}"),
    connection => talk.handle_connection(edit connection, site, access),
    talk.send_goodbye,
    background: () => timer.run(site),
  )
}

fn serve(address: net.Address, site: Site, access: Access) {
  // Otherwise a hung disk could block the connections' core too.
  claim never uses saved_state.Store
  claim never uses files

  // A crew would take silence for permission to go on, but it can see a closed connection. So the
  // listener is canceled first. Quitting would close nothing while a thread is stuck on the disk.
  (has_listened, is_stuck) =
    tasks.race(() => listen(address, site, access), watchdog.wait_until_stuck)
  if is_stuck {
    Log.line("stopping, since a save has been stuck for {patience}")
  }

  if is_stuck or not has_listened { tasks.quit(1) }
  Requests.close()
}

fn main() {
  system.private_file_modes()  // so that this machine's other users can't read what it saves
  options = cli.read<Options>("quiet")
  access = Access.from_env()
  site = Site.read(io.read_text(options.distances.path()), options.audible, options.lead)
  data: Path = options.data?.path() else "data"
  with saved_state.Store = database.open_in(data, saved_state.Options {}) {
    if database.state().unknown_section(site, Clock.now()) is some(name) {
      fail config.exit_error(2, "the distance table lacks {name}, which a service or a crew uses")
    }

    // The table, the settings or the time may have changed since the last run.
    _ = saving.new_orders(site)
    with Requests = mailbox.new(),
        Snapshot = LatestState(database.state()),
        Watchdog = Progress(),
        Presence = Connections() {
      // The upkeep stays on core 0, with the rest of the store's work.
      database.upkeep().run(() => cores.each(2, core => {
        if core == 0 { keeper.run(site) } else { serve(options.listen, site, access) }
      }))
    }
  }
}
