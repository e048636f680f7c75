// Handles one connection. A change gets its reply only once it's on disk.
import error
import net
import server/listener
import ./access { Access }
import ./feed { Feed }
import ./names { Name }
import ./presence { Presence }
import ./protocol { CrewCommand, crew_line, service_line }
import ./rejection { Rejection }
import ./site { Site }
import ./state { change, database }

const max_line_size = 2_048

pub const options: listener.Options = listener.Options {
  request_read_timeout: 30s,
  shutdown_timeout: 4s,
  files_per_connection: 0,
  memory_per_connection: 256 << 10,  // A crew's feed may remember every service.
}

pub fn handle_connection(edit connection: listener.Connection, site: Site, access: Access) {
  // A command runs only as the caller who signed in on this connection.
  claim before run_office_command(_, _) { Access.sign_in returned :office }
  claim before run_crew_command(_, name, _) {
    last Access.sign_in returned :crew(caller) and caller == name
  }

  connection.mark_idle()  // A shutdown doesn't wait for a connection that is between requests.
  line = connection.read_line(max_line_size).utf8_lossy()
  caller = access.sign_in(connection.socket, line) catch reason {
    return connection.send("ERR {reason.name}\n")
  }

  connection.idle_timeout = forever  // A client may only listen. TCP keepalive drops a dead one.
  match caller {
    :office => serve_office(edit connection, site)
    :crew(name) =>
      presence.track(connection.socket, name, () => serve_crew(edit connection, site, name))
  }
}

fn serve_crew(edit connection: listener.Connection, site: Site, name: Name) {
  connection.send("OK\n")  // By now, the office can see that the crew is connected.
  var feed = Feed(name)
  loop {
    send_news(edit connection, site, edit feed)
    news = database.watch(state => feed.is_behind(state)) catch _ {
      fail listener.EndReason.aborted
    }

    connection.mark_idle()
    line = connection.read_line_or(max_line_size, news.key, () => news.is_due()) else continue
    stays_open = answer(edit connection, () => {
      command = protocol.parse_crew_command(line.utf8_lossy())
      reply = run_crew_command(site, name, command)
      if command is :at(_, _) { feed.repeat_order() }
      reply
    })

    if not stays_open { return }
  }
}

// The lines can take over a megabyte. This frees them before the connection waits for its client.
fn send_news(edit connection: listener.Connection, site: Site, edit feed: Feed) {
  lines = feed.update(site, database.state())
  connection.send(lines)
}

fn serve_office(edit connection: listener.Connection, site: Site) {
  connection.send("OK\n")
  loop {
    connection.mark_idle()
    line = connection.read_line(max_line_size).utf8_lossy()
    if not answer(edit connection, () => run_office_command(site, line)) { return }
  }
}

// Runs a command and sends its reply. Returns whether the connection should stay open.
fn answer(
  edit connection: listener.Connection,
  run: fn() -> Text fails Rejection | error.Error,
) -> Bool {
  reply = run() catch e {
    match e {
      // The client may be speaking another protocol, so its later lines mustn't run as commands.
      Rejection(:command) => {
        connection.send("ERR command\n")
        return false
      }
      Rejection(reason) => "ERR {reason.name}\n"
      error.Error(failure) => {
        Log.line("can't save a change: {failure}")
        "ERR down\n"
      }
    }
  }

  connection.send(reply)
  true
}

fn run_office_command(site: Site, line: Str) -> Text {
  match protocol.parse_office_command(line) {
    :publish(id, service) => change(site, (state, now) => state.publish(site, id, service, now))
    :late(id, minutes) => change(site, (state, now) => state.run_late(site, id, minutes, now))
    :end(id) => change(site, (state, _) => state.end_service(id))
    :remove(crew) => change(site, (state, _) => state.remove_crew(crew))
    :list_services => return listing(
      database.state().bookings.all().map(row => service_line(row.key(), row.value().service))
    )
    :list_crews => {
      connected = Presence.crews()
      rows = database.state().crews.all().to_list()
      return listing(rows.map(((name, crew)) => crew_line(name, crew, connected.has(name))))
    }
  }

  "OK\n"
}

fn listing(lines: [Text]) -> Text { "OK {lines.size}\n{lines.join("")}" }

fn run_crew_command(site: Site, name: Name, command: CrewCommand) -> Text {
  change(site, (state, _) => {
    // A crew speaks only for itself.
    claim identical(state.bookings, (old state).bookings)
    claim every other: Name {
      other == name or state.crews.row(other) == (old state).crews.row(other)
    }

    match command {
      :at(section, machines) => state.place_crew(site, name, section, machines)
      :next(section) => state.set_next_job(site, name, section)
      :stopped => state.confirm_pause(name)
      :leave => state.remove_crew(name)
    }
  })

  "OK\n"
}

pub fn send_goodbye(socket: net.Conn, reason: listener.EndReason) {
  match reason {
    :full => _ = Net.write(socket, "ERR busy\n")
    :too_long => _ = Net.write(socket, "ERR long\n")
    :draining | :idle | :stopped(_) | :closed | :aborted => {}
  }
}
