// Handles one connection. A change gets its reply only once it's on disk.
import net
import server/listener
import server/mailbox
import ./access { Access }
import ./feed { Feed }
import ./names { Name }
import ./presence { Presence }
import ./protocol { crew_line, service_line }
import ./rejection { Rejection }
import ./requests { Down, Envelope, Outcome }
import ./site { Site }
import ./snapshot { Snapshot }
import ./wakeups

const max_line_size = 2_048

pub const options: listener.Options = listener.Options {
  request_read_timeout: 30s,
  shutdown_timeout: 4s,
  files_per_connection: 0,
  memory_per_connection: 256 << 10,  // A crew's feed may remember every service.
}

pub fn handle_connection(edit connection: listener.Connection, site: Site, access: Access) {
  // The mailbox is handed only the command that was just read, as the caller who signed in here.
  claim before mailbox.call<Envelope, Outcome>(request: sent) {
    sent.request is :command(command) and last Access.sign_in returned caller and match command {
      :office(change) => caller is :office
        and last protocol.parse_office_command returned :change(given)
        and given == change
      :crew(name, asked) =>
        caller == :crew(name) and last protocol.parse_crew_command returned given and given == asked
    }
  }

  // Each of those is parsed from the line that this connection last sent.
  claim before protocol.parse_office_command(line) {
    last listener.Connection.read_line returned sent and line == sent.utf8_lossy()
  }

  claim before protocol.parse_crew_command(line) {
    last listener.Connection.read_line_or returned some(sent) and line == sent.utf8_lossy()
  }

  connection.mark_idle()  // A shutdown doesn't wait for a connection that is between requests.
  line = connection.read_line(max_line_size).utf8_lossy()
  caller = access.sign_in(connection.socket, line) catch reason {
    return connection.send("ERR {reason.name}\n")
  }

  connection.idle_timeout = forever  // A client may only listen. TCP keepalive drops a dead one.
  match caller {
    :office => serve_office(edit connection)
    :crew(name) =>
      presence.track(connection.socket, name, () => serve_crew(edit connection, site, name))
  }
}

fn serve_crew(edit connection: listener.Connection, site: Site, name: Name) {
  connection.send("OK\n")  // By now, the office can see that the crew is connected.
  var feed = Feed(name)
  news = wakeups.news_for(name)
  loop {
    send_news(edit connection, site, edit feed)
    connection.mark_idle()
    line = connection.read_line_or(max_line_size, news, () => feed.is_behind(Snapshot.state()))
      else continue
    stays_open = answer(edit connection, () => {
      command = protocol.parse_crew_command(line.utf8_lossy())
      requests.ask(:crew(name, command))
      if command is :at(_, _) { feed.repeat_order() }
      "OK\n"
    })

    if not stays_open { return }
  }
}

// The lines can take over a megabyte. This frees them before the connection waits for its client.
fn send_news(edit connection: listener.Connection, site: Site, edit feed: Feed) {
  lines = feed.update(site, Snapshot.state())
  connection.send(lines)
}

fn serve_office(edit connection: listener.Connection) {
  connection.send("OK\n")
  loop {
    connection.mark_idle()
    line = connection.read_line(max_line_size).utf8_lossy()
    if not answer(edit connection, () => run_office_command(line)) { return }
  }
}

// Runs a command and sends its reply. Returns whether the connection should stay open.
fn answer(edit connection: listener.Connection, run: fn() -> Text fails Rejection | Down) -> Bool {
  reply = run() catch e {
    match e {
      // The client may be speaking another protocol, so its later lines mustn't run as commands.
      Rejection(:command) => {
        connection.send("ERR command\n")
        return false
      }
      Rejection(reason) => "ERR {reason.name}\n"
      Down(_) => "ERR down\n"
    }
  }

  connection.send(reply)
  true
}

fn run_office_command(line: Str) -> Text {
  match protocol.parse_office_command(line) {
    :change(change) => {
      requests.ask(:office(change))
      "OK\n"
    }
    :list_services => listing(
      Snapshot.state().bookings.all().map(row => service_line(row.key(), row.value().service))
    )
    :list_crews => {
      connected = Presence.crews()
      rows = Snapshot.state().crews.all().to_list()
      listing(rows.map(((name, crew)) => crew_line(name, crew, connected.has(name))))
    }
  }
}

fn listing(lines: [Text]) -> Text { "OK {lines.size}\n{lines.join("")}" }

pub fn send_goodbye(socket: net.Conn, reason: listener.EndReason) {
  match reason {
    :full => _ = Net.write(socket, "ERR busy\n")
    :too_long => _ = Net.write(socket, "ERR long\n")
    :draining | :idle | :stopped(_) | :closed | :aborted => {}
  }
}
