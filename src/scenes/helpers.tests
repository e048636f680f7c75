// The steps that scenes share. Each connection has a name: "office", or by default its crew's.
import time
import server/scenarios {
  checkpoint, close, kill, move_clock, power_loss, start, wait, write_bytes,
}

// ## The clock

// A time on the day of the tests, such as at("10:30").
pub fn at(time_of_day: Str) -> Text { "2030-05-01T{time_of_day}:00Z" }

pub fn moment(time_of_day: Str) -> Moment { time.parse(at(time_of_day)) else panic("not a time") }

pub fn set_clock(time_of_day: Str) {
  move_clock(moment(time_of_day) - Clock.now())
  wait(1s)  // The server looks at the clock once a second.
}

pub fn wait_until(time: Moment) {
  if Clock.now() < time { wait(time - Clock.now()) }
}

// ## Connections

// Sends a line on the named connection, which stays open. Returns what arrives within a second.
pub fn send(connection: Str, line: Str) -> Text {
  write_bytes(connection, "{line}\n", 1s).bytes().utf8_lossy()
}

pub fn receive(connection: Str) -> Text { write_bytes(connection, "", 1s).bytes().utf8_lossy() }

pub fn is_closed(connection: Str) -> Bool { write_bytes(connection, "", 100ms).is_closed() }

// ## Crews

// The crews that have a token.
pub const crew_names = ["ann", "bo", "cy", "diggers", "mowers", "a", "b", "c", "d", "e"]

// Signs in on a connection that's named after the crew, and returns what it's sent.
pub fn sign_in(crew: Str) -> Text { send(crew, "CREW token-for-testing-{crew}") }

// Signs a crew in, and says where it is. Returns what follows the OK.
pub fn subscribe(crew: Str, place: Str) -> Text {
  expect sign_in(crew) == "OK\nGONE\n"
  send(crew, "AT {place}").strip_prefix("OK\n") else panic("the crew was rejected")
}

// ## The office

pub fn sign_in_office() {
  expect send("office", "OFFICE token-for-testing-office") == "OK\n"
}

// Publishes a service, and returns the line that announces it.
pub fn publish(details: Str) -> Text {
  expect send("office", "PUBLISH {details}") == "OK\n"
  "SERVICE {details}\n"
}

// A service's start and end, on the day of the tests.
pub fn hours(from: Str, until: Str) -> Text { "{at(from)} {at(until)}" }

// The start and end of a service that's under way, wherever a scene sets the clock.
pub const under_way = "2020-01-01T10:00:00Z 2099-01-01T11:00:00Z"

// The status that the office is shown for each crew.
pub fn statuses() -> List<Text> {
  send("office", "CREWS").lines()[1..].map(line => copy line.words().list()[2])
}

pub fn listed(diggers: Str, mowers: Str) -> Text {
  "OK 2\nCREW diggers {diggers}\nCREW mowers {mowers}\n"
}

// ## A timed funeral

pub const timetable = "gate@0-5 chapel@5-30 lily@30-33 oak@40-45"

// A funeral in the example cemetery that starts at ten.
pub fn lee(route: Str, until: Str = "11:00") -> Text {
  "lee meadow/7 {hours("10:00", until)} 50 {route}"
}

// Publishes the funeral three seconds before its last stop is over, and waits until it is. The
// mowers have to be at `oak 88`, and the diggers at the gate. Returns the line that announces it.
pub fn pass_the_last_stop() -> Text {
  move_clock(moment("10:45") - 3s - Clock.now())
  announcement = publish(lee(timetable))
  expect receive("mowers") == "{announcement}PAUSE oak TRY lily rose elm\n"
  expect receive("diggers") == announcement
  expect receive("mowers") == ""
  wait(moment("10:45") + 1s - Clock.now())
  announcement
}

// Sends a LATE at 10:10:30, and returns the service's line as it then stands.
pub fn run_late(minutes: Int) -> Text {
  move_clock(moment("10:10") + 30s - Clock.now())
  expect send("office", "LATE lee {minutes}") == "OK\n"
  send("office", "SERVICES").trim_prefix("OK 1\n")
}

// ## Starting and stopping

const required_flags: List<Text> = ["--listen", "127.0.0.1:8090", "--distances", "site.csv"]

// Starts the broker, with the default of any flag that isn't given, and signs the office in.
pub fn start_broker(flags: [Text] = []) {
  start(required_flags + copy flags)
  sign_in_office()
}

// Stops the broker without warning. The scene is run once for each way.
pub fn crash() {
  if each(true, false) { kill() } else { power_loss() }
}

// Starts a broker that has stopped, and frees each crew's connection to sign in again.
pub fn start_again(flags: [Text] = []) {
  hang_up("office")
  for crew in crew_names { hang_up(crew) }
  start_broker(flags)
}

// `close` fails on a connection that was never used, unless a write has just found it refused.
fn hang_up(connection: Str) {
  _ = receive(connection)
  close(connection)
}

// Starts a broker that has stopped, and returns whether it exited at once with 2.
pub fn refuses_to_start(variables: [Text] = []) -> Bool {
  since = checkpoint()
  start(variables)
  since.exit_codes() == [2]
}
