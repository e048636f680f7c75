// Parses the lines that clients send. README.md lists the commands.
import time
import ./names { Name }
import ./noise { Decibels, Machines }
import ./rejection { Rejection }
import ./services { Plot, Route, Service }

pub type OfficeCommand = publish(id: Name, service: Service) | end(id: Name)

// A crew's commands name no crew. They're always about the one that signed in.
pub type CrewCommand = at(section: Name, machines: Machines) | leave

pub fn parse_office_command(line: Str) -> OfficeCommand {
  words = line.words().list()
  match words {
    ["PUBLISH", id, plot, start, end, limit, ..] => :publish(parse_name(id), Service {
      plot: parse_plot(plot),
      route: Route.of(words[6..].map(word => parse_name(word))) else fail Rejection.syntax,
      start: parse_time(start),
      end: parse_time(end),
      limit: parse_decibels(limit),
    })
    ["END", id] => :end(parse_name(id))
    ["PUBLISH" | "END", ..] => fail Rejection.syntax
    else => fail Rejection.command
  }
}

pub fn parse_crew_command(line: Str) -> CrewCommand {
  words = line.words().list()
  match words {
    ["AT", section, ..] => :at(
      parse_name(section),
      Machines.of(words[2..].map(word => parse_decibels(word))) else fail Rejection.syntax,
    )
    ["LEAVE"] => :leave
    ["AT" | "LEAVE", ..] => fail Rejection.syntax
    else => fail Rejection.command
  }
}

fn parse_name(word: Str) -> Name { Name.of(word) else fail Rejection.syntax }

fn parse_time(word: Str) -> Moment { time.parse(word) else fail Rejection.syntax }

fn parse_decibels(word: Str) -> Decibels {
  number = word.parse_digits(10) else fail Rejection.syntax
  Decibels.of(number) else fail Rejection.syntax
}

fn parse_plot(word: Str) -> Plot {
  (section, grave) = word.cut('/')
  Plot { section: parse_name(section), grave: parse_name(grave else fail Rejection.syntax) }
}
