// The cemetery's sections, how far apart they are, and its settings.
import csv
import ./names { Name }
import ./noise { Decibels, Energy, Meters }

const max_sections = 500

// A section's position in the distance table. Saved rows use its name, since the table may change
// between runs.
pub type Section = Size

pub type Site {
  pub readonly names: List<Name>,
  sections: Map<Name, Section>,
  distances: List<List<Meters>>,  // by where the noise is made, and then by where it's heard
  audible: Energy,
  pub readonly lead: Duration,  // how long before a service or a stop its quiet begins
}
  // Looking up a section's name gives that section.
  claim every section, name in @names { @sections.get(name) == section }

pub data BadTable { reason: Text }

BadTable is Shown {
  fn text(self) -> LogLine { "the distance table is wrong: {@reason}" }
}

// Reads a square table of meters. Its first row and its first column name the same sections, in the
// same order.
pub fn Site.read(table: Str, audible: Decibels, lead: Duration = 0s) -> Site {
  rows = csv.rows(table, ',') catch e { fail BadTable { reason: "{e}" } }
  header = rows.first() else fail BadTable { reason: "it's empty" }
  names = header[1..].map(cell => read_name(cell))
  if not (1 <= names.size <= max_sections) {
    fail BadTable { reason: "it has to have 1 to {max_sections} sections" }
  }

  var sections = Map<Name, Section>()
  for section, name in names {
    if sections.has(name) { fail BadTable { reason: "{name} is named twice" } }
    sections[name] = section
  }

  if rows.size != header.size { fail BadTable { reason: "it needs one row for each column" } }
  distances = List.filled_by(names.size, from => read_row(rows[from + 1], names[from], names.size))
  Site { names, sections, distances, audible: noise.energy_of(audible), lead }
}

fn read_name(cell: Str) -> Name {
  Name.of(cell.trim()) else fail BadTable { reason: "'{cell}' can't be the name of a section" }
}

fn read_row(cells: [Text], name: Name, section_count: Size) -> List<Meters> {
  if cells.size != section_count + 1 or cells[0].trim() != name {
    fail BadTable { reason: "expected the row of {name}, with {section_count} distances" }
  }

  cells[1..].map(cell => {
    parse_meters(cell) else fail BadTable { reason: "'{cell}' in row {name} isn't a distance" }
  })
}

fn parse_meters(cell: Str) -> Meters? { Meters.of(try cell.trim().parse_digits(10)) }

pub fn Site.find(self, name: Str) -> Section? { @sections.get(name) }

// For a name in a saved row. Those are checked as they're saved, and again at each start.
pub fn Site.section(self, name: Name) -> Section {
  @find(name) else panic("a saved section is in the distance table")
}

// A spec needs a value for every input. The code panics on a section that isn't in the table.
pub spec fn Site.meters(self, from: Section, to: Section) -> Int {
  if from < @distances.size and to < @distances[from].size { @distances[from][to] } else { 0 }
}

pub fn Site.distance(self, from: Section, to: Section) -> Meters {
  claim result == @meters(from, to)

  @distances[from][to]
}

pub spec fn Site.modeled_noise(self, loudness: Energy, from: Section, at: Section) -> Int {
  claim 0 <= result <= loudness

  // A spec needs a value for every input. The code panics on a section that isn't in the table.
  if from >= @distances.size or at >= @distances[from].size { return 0 }
  noise.modeled(loudness, @distances[from][at], @audible)
}

// How much of the noise that's made in one section is heard in another.
pub fn Site.noise(self, loudness: Energy, from: Section, at: Section) -> Energy {
  claim result == @modeled_noise(loudness, from, at)

  noise.heard(loudness, @distance(from, at), @audible)
}
