// Plays random days against the state and the feeds. The lines that the crews are sent are judged
// by a plain model, which shares no arithmetic with the broker.
import sim
import server/saved_state { fake_tx, run_rules }
import ./feed { Feed }
import ./services { Plot, Stop, Waypoint }

// Six sections lie along a path, 100 m apart, and each is 10 m across. Against the wind they count
// as twice as far, so a row that's mistaken for a column gives a wrong answer.
const section_count = 6

fn meters(from: Int, to: Int) -> Int { max(max(100 * (to - from), 200 * (from - to)), 10) }

fn path() -> Site {
  var table = "{List.filled_by(section_count, to => ",{to}").join("")}\n"
  for from in 0..section_count {
    table.add("{from}{List.filled_by(section_count, to => ",{meters(from, to)}").join("")}\n")
  }

  Site.read(table, 30, 1m) catch _ { panic("a bad table") }
}

fn minute(count: Int) -> Moment { Moment.epoch() + 1m * count }

// A service with no route, from the first minute to the second.
fn short_service() -> Service {
  plot = Plot { section: "0", grave: "1" }
  Service { plot, route: [], start: minute(1), end: minute(2), limit: 50 }
}

// ## The model

table Machine | level: Int | energy: Int {
  trimmer     | 80         | 100_000_000
  mower       | 87         | 501_000_000
  tractor     | 90         | 1_000_000_000
  digger      | 96         | 3_980_000_000
}

table Limit | level: Int | energy: Int {
  strict    | 40         | 10_000
  usual     | 50         | 100_000
}

// A stop's times are minutes of the day, like the funeral's own.
type Place = plain(section: Int) | timed(section: Int, from: Int, to: Int)

data Funeral {
  section: Int,
  grave: Int,
  route: List<Place>,
  start: Int,
  end: Int,
  limit: Limit,
  published: List<Place>,  // the route as it was last published
  minutes_late: Int = 0,   // since then
}

fn Funeral.line(self, id: Str) -> Text {
  words = @route.map(place => match place {
    :plain(section) => " {section}"
    :timed(section, from, to) => " {section}@{from - @start}-{to - @start}"
  })

  "SERVICE {id} {@section}/{@grave} {clock(@start)} {clock(@end)} {@limit.level}{words.join("")}"
}

// The grave, the plain sections, and the stops whose times pass a test.
fn Funeral.sections(self, counts: fn(Int, Int) -> Bool) -> List<Int> {
  var sections: List<Int> = [@section]
  for place in @route {
    match place {
      :plain(section) => sections.push(section)
      :timed(section, from, to) => if counts(from, to) { sections.push(section) }
    }
  }

  sections
}

fn Funeral.current_at(self, now: Int) -> List<Int> { @sections((from, to) => from - 1 <= now < to) }

fn Funeral.remaining_at(self, now: Int) -> List<Int> { @sections((_, to) => now < to) }

fn clock(minutes: Int) -> Text {
  "1970-01-01T{(minutes / 60).zero_pad(2)}:{(minutes % 60).zero_pad(2)}:00Z"
}

// One connection of a crew, and what it has been told.
type Phone {
  feed: Feed,
  announced: Map<Text, Text> = Map(),
  order: Text = "",
  service_lines: Int = 0,
}

fn Phone.new(index: Int) -> Phone { Phone { feed: Feed(name_of(index)) } }

// A crew learns its services afresh on a new connection, but follows its last order until it's
// given another.
fn Phone.reconnected(self, index: Int) -> Phone { Phone { ..Phone(index), order: @order } }

fn Phone.listen(edit self, site: Site, state: State) {
  lines = @feed.update(site, state)
  for line in lines.lines() {
    match line.words().list() {
      ["SERVICE", id, ..] => {
        @announced[id] = line
        @service_lines += 1
      }
      ["CLEAR", id] => expect @announced.swap_remove(id) is not none
      else => @order = line
    }
  }
}

// Where a crew really is, and the order that it follows.
data Team {
  section: Int? = none,
  machines: List<Machine> = [],
  is_paused: Bool = false,
  suggestions: List<Int> = [],
  next_job: Int? = none,
}

data Model { now: Int = 0, funerals: Map<Text, Funeral> = Map(), teams: List<Team> }

fn Team.noise_at(self, at: Int) -> Int {
  from = @section else return 0
  arriving = @machines.sum(machine => machine.energy).ceil_div(meters(from, at).pow(2))
  if arriving >= 1_000 { arriving } else { 0 }
}

fn Team.follow(edit self, order: Str) {
  words = order.words().list()
  (section, is_paused, suggestions): (Int?, Bool, List<Int>) = match words {
    ["GONE"] => (none, false, [])
    ["WORK", at] => (at.to_int(), false, [])
    ["PAUSE", at] => (at.to_int(), true, [])
    ["PAUSE", at, "TRY", _, ..] => (at.to_int(), true, words[3..].filter_map(word => word.to_int()))
    else => panic("an unknown line")
  }

  expect section == @section
  (@is_paused, @suggestions) = (is_paused, suggestions)
}

fn Model.noise_at(self, at: Int) -> Int {
  @teams.sum(team => if team.is_paused { 0 } else { team.noise_at(at) })
}

fn Model.current(self) -> List<Funeral> { @funerals.values().filter(it => it.start - 1 <= @now) }

fn Model.is_quiet(self) -> Bool {
  @current()
    .all(funeral => funeral.current_at(@now).all(at => @noise_at(at) <= funeral.limit.energy))
}

// The funerals that will need quiet before the current ones are over.
fn Model.coming(self) -> List<Funeral> {
  @funerals.values().filter(funeral => @current().any(other => funeral.start - 1 < other.end))
}

// Whether every coming funeral is within its limit, or at least no louder than it was before.
fn Model.is_no_worse_than(self, before: Model) -> Bool {
  @coming().all(funeral => {
    funeral.remaining_at(@now)
      .all(at => @noise_at(at) <= max(funeral.limit.energy, before.noise_at(at)))
  })
}

fn Model.with_team_working(self, index: Int, section: Int?) -> Model {
  var changed = copy self
  changed.teams[index].section = section
  changed.teams[index].is_paused = false
  changed
}

// The line for each funeral where a team would be heard.
fn Model.announcements_for(self, team: Team) -> Map<Text, Text> {
  in_earshot =
    @funerals.filter((_, funeral) => funeral.remaining_at(@now).any(at => team.noise_at(at) > 0))
  Map.of_pairs(in_earshot.map((id, funeral) => (copy id, funeral.line(id))))
}

// Whether a funeral would be too loud even if every team that's louder there than this one paused.
fn Model.has_to_reach(self, team: Team) -> Bool {
  @current().any(funeral => funeral.current_at(@now).any(at => {
    no_louder = @teams.filter(other => other.noise_at(at) <= team.noise_at(at))
    Model { ..self, teams: no_louder }.noise_at(at) > funeral.limit.energy
  }))
}

// The largest part of a limit that a team would use, in millionths. Each limit divides a million.
fn Model.part_of(self, team: Team) -> Int {
  parts = @current().flat_map(funeral => {
    funeral.current_at(@now).map(at => team.noise_at(at) * (1_000_000 / funeral.limit.energy))
  })

  parts.max() else 0
}

// The day as it would be if nobody had been released ahead of this team since `before`. A team that
// was working comes before all that were paused, and of those the one with the smaller part comes
// first. In a tie, the first name comes last.
fn Model.without_releases_ahead_of(self, index: Int, before: Model) -> Model {
  team = before.teams[index]
  var changed = copy self
  for i, other in before.teams {
    is_later = @part_of(other) > @part_of(team) or (@part_of(other) == @part_of(team) and i < index)
    if other.is_paused and (not team.is_paused or is_later) { changed.teams[i].is_paused = true }
  }

  changed
}

// `before` has the teams where they are now, under their earlier orders.
fn Model.check(self, before: Model) {
  expect @is_quiet()

  for index, team in @teams {
    if not team.is_paused { continue }
    expect not @with_team_working(index, team.section).is_quiet()
    expect before.teams[index].is_paused or before.has_to_reach(team)
    fairest = @without_releases_ahead_of(index, before)
    expect not fairest.with_team_working(index, team.section).is_quiet()
  }

  for choice in 0..3 {
    expect @with_suggestions_taken(choice).is_no_worse_than(self)
  }

  expect @teams.map(team => team.suggestions) == @expected_suggestions()
}

fn Model.with_suggestions_taken(self, choice: Int) -> Model {
  var moved = copy self
  for index, team in @teams {
    if team.suggestions.is_empty() { continue }
    moved = moved.with_team_working(index, team.suggestions[choice % team.suggestions.size])
  }

  moved
}

// Whether a team could start work in another section, away from all the mourners.
fn Model.would_do(self, team: Team, to: Int) -> Bool {
  team.section != to
    and not @coming().any(funeral => funeral.remaining_at(@now).has(to))
    and @with_another_team(team, to).is_no_worse_than(self)
}

// The paused teams pick their next jobs, if those would do. Then they take turns at picking the
// nearest section that would, until each has three. Each pick counts as one more team at work.
fn Model.expected_suggestions(self) -> List<List<Int>> {
  var picks = List.filled(@teams.size, List<Int>()), reserved = copy self
  for index, team in @teams {
    if team.is_paused and team.next_job is some(job) and reserved.would_do(team, job) {
      picks[index].push(job)
      reserved = reserved.with_another_team(team, job)
    }
  }

  for wanted in 1..=3 {
    for index, team in @teams {
      if not team.is_paused or picks[index].size == wanted { continue }
      from = team.section else panic("a paused crew is somewhere")
      possible = List
        .filled_by(section_count, to => to)
        .filter(to => not picks[index].has(to) and reserved.would_do(team, to))
      nearest = possible.min_by(to => meters(from, to)) else continue
      picks[index].push(nearest)
      reserved = reserved.with_another_team(team, nearest)
    }
  }

  picks
}

fn Model.with_another_team(self, like: Team, section: Int) -> Model {
  Model { ..self, teams: @teams + [Team { section, machines: like.machines }] }
}

// ## Random days

fn any_of<T: Copy>(choices: [T]) -> T { choices[Sim.below(choices.size)] }

fn name_of(number: Int) -> Name { Name.of("{number}") else panic("digits are a name") }

fn any_place(start: Int, end: Int) -> Place {
  section = Sim.below(section_count)
  if Sim.below(3) == 0 { return :plain(section) }
  from = start + Sim.below(end - start)
  :timed(section, from, from + 1 + Sim.below(end - from))
}

fn waypoint_of(place: Place, start: Int) -> Waypoint {
  match place {
    :plain(section) => Waypoint { section: name_of(section) }
    :timed(section, from, to) => Waypoint {
      section: name_of(section),
      stop: Stop { from: from - start, to: to - start },
    }
  }
}

fn publish_any(edit state: State, edit model: Model, site: Site) {
  id = name_of(Sim.below(3))
  start = max(model.now + Sim.below(8) - 3, 0)  // It may be under way already.
  end = max(start, model.now) + 1 + Sim.below(6)
  route = List.filled_by(Sim.below(4), _ => any_place(start, end))
  (section, grave) = (Sim.below(section_count), Sim.below(9))
  funeral = Funeral {
    section,
    grave,
    route,
    start,
    end,
    limit: any_of(Limit.all),
    published: route,
  }

  service = Service {
    plot: Plot { section: name_of(section), grave: name_of(grave) },
    route: route.map(place => waypoint_of(place, start)),
    start: minute(funeral.start),
    end: minute(funeral.end),
    limit: funeral.limit.level,
  }

  state.publish(site, id, service, minute(model.now))
  model.funerals[id] = funeral
}

fn delay_any(edit state: State, edit model: Model, site: Site) {
  (id, minutes, now) = (name_of(Sim.below(3)), Delay(1 + Sim.below(3)), model.now)
  edit funeral = model.funerals.get(id) else {
    expect state.run_late(site, id, minutes, minute(now)) fails :missing
    return
  }

  state.run_late(site, id, minutes, minute(now))
  funeral.end += minutes
  funeral.minutes_late += minutes
  for i, published in funeral.published {
    :timed(_, _, published_to) = published else continue
    late_to = published_to + funeral.minutes_late
    if edit funeral.route[i] is :timed(_, from, to) {
      if from > now { from += minutes }
      if late_to > now { to = late_to }
    }
  }
}

fn move_any(edit state: State, edit model: Model, site: Site) {
  index = Sim.below(model.teams.size)
  section = Sim.below(section_count)
  machines = List.filled_by(Sim.below(3), _ => any_of(Machine.all))
  if Levels.of(machines.map(machine => noise.Decibels(machine.level))) is some(levels) {
    state.place_crew(site, name_of(index), name_of(section), levels)
  } else {
    // An earlier version could save a crew with no levels.
    state.crews.put(name_of(index), Crew { section: name_of(section), machines: [] })
    model.teams[index].next_job = none
  }

  model.teams[index].section = section
  model.teams[index].machines = machines
  if model.teams[index].next_job == section { model.teams[index].next_job = none }
}

fn name_any_job(edit state: State, edit model: Model, site: Site) {
  index = Sim.below(model.teams.size)
  job: Int? = if Sim.below(6) == 0 { none } else { Sim.below(section_count) }
  section = job.map(number => name_of(number))
  edit team = model.teams[index]
  if team.section is none {
    expect state.set_next_job(site, name_of(index), section) fails :missing
    return
  }

  state.set_next_job(site, name_of(index), section)
  team.next_job = if job == team.section { none } else { job }
}

fn take_any_step(edit state: State, edit model: Model, site: Site) {
  match Sim.below(15) {
    0..=1 => publish_any(edit state, edit model, site)
    2..=5 => move_any(edit state, edit model, site)
    6 => {
      id = name_of(Sim.below(3))
      if model.funerals.swap_remove(id) is not none { state.end_service(id) }
    }
    7 => {
      index = Sim.below(model.teams.size)
      if model.teams[index].section.take() is not none { state.remove_crew(name_of(index)) }
      model.teams[index].next_job = none
    }
    8 => delay_any(edit state, edit model, site)
    9..=11 => name_any_job(edit state, edit model, site)
    else => {
      model.now += 1
      now = model.now
      model.funerals.retain((_, funeral) => now < funeral.end)

      // As in the server, time alone changes nothing unless the state says that it should.
      if not state.is_out_of_date(site, minute(now)) { return }
    }
  }

  state.decide_orders(site, minute(model.now))
}

test "through a random day, what the crews are told keeps every rule" {
  site = path()
  simulate(() => {
    var state = State {}, model = Model { teams: List.filled(4, Team {}) }
    var phones = List.filled_by(4, index => Phone(index)), slow_phone = Phone(0)
    for _ in 0..75 {
      began = model.now
      take_any_step(edit state, edit model, site)
      before = copy model
      for index, edit phone in phones {
        lines_before = phone.service_lines
        if phone.feed.is_behind(state) { phone.listen(site, state) }
        if model.now > began { expect phone.service_lines == lines_before }
        model.teams[index].follow(phone.order)
        expect phone.announced == model.announcements_for(model.teams[index])
      }

      model.check(before)

      // A second connection misses some changes, or reconnects, and still ends up the same.
      if Sim.below(20) == 0 { slow_phone = slow_phone.reconnected(0) }
      if Sim.below(20) == 0 { slow_phone.feed.repeat_order() }
      if Sim.below(4) == 0 {
        slow_phone.listen(site, state)
        expect slow_phone.announced == phones[0].announced and slow_phone.order == phones[0].order
      }
    }
  })
}

// ## Feeds

test "a crew that's removed before its order is repeated is told that it's gone" {
  site = path()
  var state = State {}, feed = Feed("ann")
  expect feed.update(site, state) == "GONE\n"
  state.place_crew(site, "ann", "0", [90])
  expect feed.update(site, state) == "WORK 0\n"

  feed.repeat_order()
  state.remove_crew("ann")
  expect feed.update(site, state) == "GONE\n"
  expect feed.update(site, state) == ""
}

test "a service can't be saved, changed or removed without a new revision" {
  service = short_service()
  var before = State {}
  before.publish(path(), "lee", service, minute(0))

  var after = copy before
  match each(0..5) {
    0 => after.bookings.put("kim", Booking { service, revision: 1 })
    1 => after.bookings.put("lee", Booking {
      service: Service { ..service, limit: 40 },
      revision: 1,
    })
    2 => after.bookings.remove("lee")
    3 => after.bookings.put("lee", Booking { service, revision: 1, stops_as_of: minute(1) })
    else => after.revision = 0
  }

  var tx = fake_tx("", minute(0))
  run_rules(before, after, edit tx)
  expect tx.broken_rule is not none
}

// ## Running late

test "a service can run late until the moment of its end, even if it hasn't been removed by then" {
  service = short_service()
  var state = State {}
  state.publish(path(), "lee", service, minute(0))
  expect state.run_late(path(), "lee", 5, minute(2)) fails :missing
  state.run_late(path(), "lee", 5, minute(2) - 1us)
  expect state.bookings.get("lee")?.service == Service { ..service, end: minute(7) }
}

// ## Next jobs

test "a crew has one next job, until it gets there, takes it back or is removed" {
  site = path()
  var state = State {}
  state.place_crew(site, "ann", "0", [90])
  state.set_next_job(site, "ann", "1")
  state.set_next_job(site, "ann", "2")
  state.place_crew(site, "ann", "1", [80])
  expect state.crews.get("ann") == Crew { section: "1", machines: [80], next_job: "2" }

  match each(0..4) {
    0 => state.place_crew(site, "ann", "2", [80])
    1 => state.set_next_job(site, "ann", none)
    2 => state.set_next_job(site, "ann", "1")
    else => state.remove_crew("ann")
  }

  state.place_crew(site, "ann", "0", [90])
  expect state.crews.get("ann") == Crew { section: "0", machines: [90] }
}

// ## Confirming a pause

test "a crew can't be saved as stopped unless it was paused there, with those levels" {
  paused = Crew { section: "0", machines: [90, 80], order: :pause([], each(true, false)) }
  var before = State {}
  before.crews.put(
    "ann",
    each(
      Crew { ..paused, section: "1" },
      Crew { ..paused, machines: [90] },
      Crew { ..paused, order: :work },
    ),
  )

  var after = copy before
  after.crews.put(each("ann", "bo"), Crew { ..paused, order: :pause([], true) })
  var tx = fake_tx("", minute(0))
  run_rules(before, after, edit tx)
  expect tx.broken_rule is not none
}

// ## Quotas

test "a full broker takes no new service or crew, but still takes changes to those that it has" {
  site = path()
  service = short_service()
  var state = State {}
  for id in 0..max_services { state.publish(site, name_of(id), service, minute(0)) }
  for id in 0..max_crews { state.place_crew(site, name_of(id), "1", [90]) }

  expect state.publish(site, "extra", service, minute(0)) fails :full
  expect state.place_crew(site, "extra", "1", [90]) fails :full
  state.publish(site, "0", service, minute(0))
  state.run_late(site, "0", 5, minute(0))
  state.place_crew(site, "0", "2", [90])
}
