// What a crew is told without asking. protocol.stet puts it into lines.
import ./crews { Crew }
import ./names { Name }

// A crew's order, as it's told it. A crew that isn't counted is `gone`.
pub type Notice = work(section: Name) | pause(section: Name, suggestions: List<Name>) | gone

pub data News {
  services: Map<Name, Text>,  // the line for each service that's new to the crew, or has changed
  cleared: List<Name>,        // the services that it can forget
  notice: Notice?,
}

// Whether a notice says what the crew's row does.
pub spec fn Notice.tells(self, row: Crew?) -> Bool {
  crew = row else return self is :gone
  match self {
    :work(section) => section == crew.section and not crew.is_paused()
    :pause(section, suggestions) =>
      section == crew.section and crew.is_paused() and suggestions == crew.suggestions()
    :gone => false
  }
}

pub fn notice_for(row: Crew?) -> Notice {
  claim result.tells(row)

  crew = row else return :gone
  match crew.order {
    :work => :work(crew.section)
    :pause(suggestions, _) => :pause(crew.section, suggestions)
  }
}
