// Plays random days against the state and the feeds. The lines that the crews are sent are judged
// by a plain model, which shares no arithmetic with the broker.
import sim
import time
import ./feed { Feed }
import ./services { Plot }

// Six sections lie along a path, 100 m apart, and each is 10 m across.
const section_count = 6

fn meters(from: Int, to: Int) -> Int { max(100 * (from - to).abs(), 10) }

fn path() -> Site {
  var table = "{List.filled_by(section_count, to => ",{to}").join("")}\n"
  for from in 0..section_count {
    table.add("{from}{List.filled_by(section_count, to => ",{meters(from, to)}").join("")}\n")
  }

  Site.read(table, 30, 1m) catch _ { panic("a bad table") }
}

fn minute(count: Int) -> Moment { Moment.epoch() + 1m * count }

// ## The model

table Machine | level: Int | energy: Int {
  trimmer     | 80         | 100_000_000
  mower       | 87         | 501_000_000
  tractor     | 90         | 1_000_000_000
  digger      | 96         | 3_980_000_000
}

table Limit | level: Int | energy: Int {
  strict    | 40         | 10_000
  usual     | 50         | 100_000
}

data Funeral { sections: List<Int>, start: Int, end: Int, limit: Limit }

// Where a crew really is, and what it has been told.
data Team {
  section: Int? = none,
  machines: List<Machine> = [],
  announced: Map<Text, Text> = Map(),
  is_paused: Bool = false,
  suggestions: List<Int> = [],
}

data Model { now: Int = 0, funerals: Map<Text, Funeral> = Map(), teams: List<Team> }

fn Team.noise_at(self, at: Int) -> Int {
  from = @section else return 0
  arriving = @machines.sum(machine => machine.energy).ceil_div(meters(from, at).pow(2))
  if arriving >= 1_000 { arriving } else { 0 }
}

fn Team.hear(edit self, line: Str) {
  words = line.words().list()
  match words {
    ["SERVICE", id, _, _, end, ..] => @announced[id] = end
    ["CLEAR", id] => expect @announced.swap_remove(id) is not none
    ["WORK", _] | ["GONE"] => (@is_paused, @suggestions) = (false, [])
    ["PAUSE", ..] => {
      @is_paused = true
      @suggestions = words[2..].filter_map(word => word.to_int())
    }
    else => panic("an unknown line")
  }
}

fn Model.noise_at(self, at: Int) -> Int {
  @teams.sum(team => if team.is_paused { 0 } else { team.noise_at(at) })
}

fn Model.current(self) -> List<Funeral> { @funerals.values().filter(it => it.start - 1 <= @now) }

fn Model.is_quiet(self) -> Bool {
  @current().all(funeral => funeral.sections.all(at => @noise_at(at) <= funeral.limit.energy))
}

// The funerals that will need quiet before the current ones are over.
fn Model.coming(self) -> List<Funeral> {
  @funerals.values().filter(funeral => @current().any(other => funeral.start - 1 < other.end))
}

// Whether every coming funeral is within its limit, or at least no louder than it was before.
fn Model.is_no_worse_than(self, before: Model) -> Bool {
  @coming().all(funeral => {
    funeral.sections.all(at => @noise_at(at) <= max(funeral.limit.energy, before.noise_at(at)))
  })
}

fn Model.with_team_working(self, index: Int, section: Int?) -> Model {
  var changed = copy self
  changed.teams[index].section = section
  changed.teams[index].is_paused = false
  changed
}

fn Model.check(self) {
  expect @is_quiet()

  for index, team in @teams {
    in_earshot = @funerals.filter((_, funeral) => funeral.sections.any(at => team.noise_at(at) > 0))
    expect team.announced.size == in_earshot.size
    for id, funeral in in_earshot {
      expect time.parse(team.announced.get(id) else "") == minute(funeral.end)
    }

    if team.is_paused {
      expect not @with_team_working(index, team.section).is_quiet()
    }
  }

  for choice in 0..3 {
    expect @with_suggestions_taken(choice).is_no_worse_than(self)
  }

  @check_suggestions_are_not_withheld()
}

fn Model.with_suggestions_taken(self, choice: Int) -> Model {
  var moved = copy self
  for index, team in @teams {
    if team.suggestions.is_empty() { continue }
    moved = moved.with_team_working(index, team.suggestions[choice % team.suggestions.size])
  }

  moved
}

// The first paused crew has first pick, so it's offered the nearest section that would do.
fn Model.check_suggestions_are_not_withheld(self) {
  index = @teams.find_where(team => team.is_paused) else return
  from = @teams[index].section else panic("a paused crew is somewhere")
  possible = List.filled_by(section_count, to => to).filter(to => {
    not @coming().any(funeral => funeral.sections.has(to))
      and @with_team_working(index, to).is_no_worse_than(self)
  })

  expect @teams[index].suggestions.first() == possible.min_by(to => meters(from, to))
}

// ## Random days

fn any_of<T: Copy>(choices: [T]) -> T { choices[Sim.below(choices.size)] }

fn name_of(number: Int) -> Name { Name.of("{number}") else panic("digits are a name") }

fn publish_any(edit state: State, edit model: Model, site: Site) {
  id = name_of(Sim.below(3))
  sections = List.filled_by(1 + Sim.below(2), _ => Sim.below(section_count))
  start = model.now + Sim.below(5)
  funeral = Funeral { sections, start, end: start + 1 + Sim.below(6), limit: any_of(Limit.all) }
  service = Service {
    plot: Plot { section: name_of(sections[0]), grave: "1" },
    route: sections[1..].map(section => name_of(section)),
    start: minute(funeral.start),
    end: minute(funeral.end),
    limit: funeral.limit.level,
  }

  state.publish(site, id, service, minute(model.now))
  model.funerals[id] = funeral
}

fn move_any(edit state: State, edit model: Model, site: Site) {
  index = Sim.below(model.teams.size)
  section = Sim.below(section_count)
  machines = List.filled_by(Sim.below(3), _ => any_of(Machine.all))
  levels: Machines = machines.map(machine => noise.Decibels(machine.level))
  state.place_crew(site, name_of(index), name_of(section), levels)
  model.teams[index].section = section
  model.teams[index].machines = machines
}

fn take_any_step(edit state: State, edit model: Model, site: Site) {
  match Sim.below(10) {
    0..=1 => publish_any(edit state, edit model, site)
    2..=5 => move_any(edit state, edit model, site)
    6 => {
      id = name_of(Sim.below(3))
      if model.funerals.swap_remove(id) is not none { state.end_service(id) }
    }
    7 => {
      index = Sim.below(model.teams.size)
      if model.teams[index].section.take() is not none { state.remove_crew(name_of(index)) }
    }
    else => {
      model.now += 1
      now = model.now
      model.funerals.retain((_, funeral) => now < funeral.end)

      // As in the server, time alone changes nothing unless the state says that it should.
      if not state.is_out_of_date(site, minute(now)) { return }
    }
  }

  state.decide_orders(site, minute(model.now))
}

test "through a random day, what the crews are told keeps every rule" {
  site = path()
  simulate(() => {
    var state = State {}, model = Model { teams: List.filled(4, Team {}) }
    var feeds = List.filled_by(4, index => Feed(name_of(index)))
    for _ in 0..60 {
      take_any_step(edit state, edit model, site)
      for index, edit feed in feeds {
        if not feed.is_behind(state) { continue }
        lines = feed.update(site, state)
        for line in lines.lines() { model.teams[index].hear(line) }
      }

      model.check()
    }
  })
}

// ## Feeds

test "a crew that's removed before its order is repeated is told that it's gone" {
  site = path()
  var state = State {}, feed = Feed("ann")
  expect feed.update(site, state) == ""
  state.place_crew(site, "ann", "0", [90])
  expect feed.update(site, state) == "WORK 0\n"

  feed.repeat_order()
  state.remove_crew("ann")
  expect feed.update(site, state) == "GONE\n"
  expect feed.update(site, state) == ""
}

// ## Quotas

test "a full broker takes no new service or crew, but still takes changes to those that it has" {
  site = path()
  plot = Plot { section: "0", grave: "1" }
  service = Service { plot, route: [], start: minute(1), end: minute(2), limit: 50 }
  var state = State {}
  for id in 0..max_services { state.publish(site, name_of(id), service, minute(0)) }
  for id in 0..max_crews { state.place_crew(site, name_of(id), "1", [90]) }

  expect state.publish(site, "extra", service, minute(0)) fails :full
  expect state.place_crew(site, "extra", "1", [90]) fails :full
  state.publish(site, "0", service, minute(0))
  state.place_crew(site, "0", "2", [90])
}
