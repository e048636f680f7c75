// Parses the lines that clients send, and writes the ones that describe a service or a crew, or
// give a crew its news. README.md lists them.
import time
import ./crews { Crew }
import ./names { Name }
import ./news { News, Notice }
import ./noise { Decibels, Levels }
import ./rejection { Rejection }
import ./services { Delay, Minute, Plot, Route, Service, Stop, Waypoint }
import ./state { CrewCommand, OfficeChange }

// ## Reading

pub type OfficeCommand = change(OfficeChange) | list_services | list_crews

pub fn parse_office_command(line: Str) -> OfficeCommand {
  words = line.words().list()
  match words {
    ["SERVICES"] => :list_services
    ["CREWS"] => :list_crews
    ["SERVICES" | "CREWS", ..] => fail Rejection.syntax
    else => :change(parse_office_change(words))
  }
}

fn parse_office_change(words: [Str]) -> OfficeChange {
  match words {
    ["PUBLISH", id, plot, start, end, limit, ..] => :publish(parse_name(id), Service {
      plot: parse_plot(plot),
      route: Route.of(words[6..].map(word => parse_waypoint(word))) else fail Rejection.syntax,
      start: parse_time(start),
      end: parse_time(end),
      limit: parse_decibels(limit),
    })
    ["LATE", id, minutes] => :late(parse_name(id), parse_delay(minutes))
    ["END", id] => :end(parse_name(id))
    ["REMOVE", crew] => :remove(parse_name(crew))
    ["PUBLISH" | "LATE" | "END" | "REMOVE", ..] => fail Rejection.syntax
    else => fail Rejection.command
  }
}

pub fn parse_crew_command(line: Str) -> CrewCommand {
  words = line.words().list()
  match words {
    ["AT", section, ..] => :at(
      parse_name(section),
      Levels.of(words[2..].map(word => parse_decibels(word))) else fail Rejection.syntax,
    )
    ["NEXT"] => :next(none)
    ["NEXT", section] => :next(parse_name(section))
    ["STOPPED"] => :stopped
    ["LEAVE"] => :leave
    ["AT" | "NEXT" | "STOPPED" | "LEAVE", ..] => fail Rejection.syntax
    else => fail Rejection.command
  }
}

fn parse_name(word: Str) -> Name { Name.of(word) else fail Rejection.syntax }

fn parse_time(word: Str) -> Moment { time.parse(word) else fail Rejection.syntax }

fn parse_decibels(word: Str) -> Decibels {
  number = word.parse_digits(10) else fail Rejection.syntax
  Decibels.of(number) else fail Rejection.syntax
}

fn parse_plot(word: Str) -> Plot {
  (section, grave) = word.cut('/')
  Plot { section: parse_name(section), grave: parse_name(grave else fail Rejection.syntax) }
}

// Reads `section` or `section@from-to`.
fn parse_waypoint(word: Str) -> Waypoint {
  (name, times) = word.cut('@')
  section = parse_name(name)
  (from, to) = (times else return Waypoint { section }).cut('-')
  stop = Stop { from: parse_minute(from), to: parse_minute(to else fail Rejection.syntax) }
  Waypoint { section, stop }
}

fn parse_minute(word: Str) -> Minute {
  number = word.parse_digits(10) else fail Rejection.syntax
  Minute.of(number) else fail Rejection.syntax
}

fn parse_delay(word: Str) -> Delay { Delay.of(parse_minute(word)) else fail Rejection.syntax }

// ## Writing

pub fn service_line(id: Name, service: Service) -> Text {
  var line = "SERVICE {id} {service.plot.section}/{service.plot.grave}"
  line.add(" {time.Timestamp.of(service.start)} {time.Timestamp.of(service.end)} {service.limit}")
  for waypoint in service.route {
    line.add(" {waypoint.section}")
    if waypoint.stop is some(stop) { line.add("@{stop.from}-{stop.to}") }
  }

  line + "\n"
}

// The services come first, so that a crew knows what it's pausing for.
pub fn news_lines(news: News) -> Text {
  claim if news.notice is some(notice) { result.ends_with(notice_line(notice)) }

  var lines = ""
  for _, line in news.services { lines.add(line) }
  for id in news.cleared { lines.add("CLEAR {id}\n") }
  if news.notice is some(notice) { lines.add(notice_line(notice)) }
  lines
}

pub fn notice_line(notice: Notice) -> Text {
  claim result.starts_with("WORK") == (notice is :work(_))
  claim result.starts_with("PAUSE") == (notice is :pause(_, _))

  match notice {
    :work(section) => "WORK {section}\n"
    :pause(section, suggestions) if suggestions.is_empty() => "PAUSE {section}\n"
    :pause(section, suggestions) => "PAUSE {section} TRY {suggestions.join(" ")}\n"
    :gone => "GONE\n"
  }
}

// A crew as the office sees it.
pub fn crew_line(name: Name, crew: Crew, is_connected: Bool) -> Text {
  status = match crew.order {
    :work => "working"
    :pause(_, _) if crew.has_confirmed_pause() => "stopped"
    :pause(_, _) => if is_connected { "asked" } else { "unreachable" }
  }

  var line = "CREW {name} {status} {crew.section}"
  for level in crew.machines { line.add(" {level}") }
  line + "\n"
}
