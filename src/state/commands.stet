// What each command does to the state. It edits a draft, which is discarded if it's rejected.
part of state

pub type OfficeChange =
  | publish(id: Name, service: Service)
  | late(id: Name, minutes: Delay)
  | end(id: Name)
  | remove(crew: Name)

// A crew's commands name no crew. They're always about the one that signed in.
pub type CrewCommand = at(section: Name, machines: Levels) | next(section: Name?) | stopped | leave

pub type Command = office(OfficeChange) | crew(Name, CrewCommand)

// Other modules have no other way to edit a service or a crew, apart from `decide_orders`.
pub fn State.apply(edit self, site: Site, command: Command, now: Moment) {
  match command {
    :office(:publish(id, service)) => @publish(site, id, service, now)
    :office(:late(id, minutes)) => @run_late(site, id, minutes, now)
    :office(:end(id)) => @end_service(id)
    :office(:remove(crew)) => @remove_crew(crew)
    :crew(name, :at(section, machines)) => @place_crew(site, name, section, machines)
    :crew(name, :next(section)) => @set_next_job(site, name, section)
    :crew(name, :stopped) => @confirm_pause(name)
    :crew(name, :leave) => @remove_crew(name)
  }
}

// Whether this is `earlier`, apart from the one service or crew that the command is about. So a
// crew speaks only for itself.
pub spec fn State.differs_only_by(self, earlier: State, command: Command) -> Bool {
  match command {
    :office(:publish(id, _)) | :office(:late(id, _)) | :office(:end(id)) =>
      identical(@crews, earlier.crews) and @bookings.differs_only_at(earlier.bookings, id)
    :office(:remove(name)) | :crew(name, _) =>
      identical(@bookings, earlier.bookings) and @crews.differs_only_at(earlier.crews, name)
  }
}

// ## Services

// Adds a service, or replaces the one that has this id.
fn State.publish(edit self, site: Site, id: Name, service: Service, now: Moment) {
  claim if succeeds {
    @bookings.row(id)?.service == service and @bookings.differs_only_at(old @bookings, id)
  }

  // So no stop is cut short when its service ends.
  claim if succeeds { service.has_valid_times() }
  claim if fails { identical(self, old self) }

  if service.sections().any(name => site.find(name) is none) { fail Rejection.section }
  if not service.has_valid_times() { fail Rejection.times }

  // Otherwise a mistyped date would end a service that's under way.
  if service.end <= now { fail Rejection.past }
  if @bookings.size() >= max_services and not @bookings.has(id) { fail Rejection.full }
  @revision += 1
  @bookings.put(id, Booking { service, revision: @revision, stops_as_of: now })
}

fn State.run_late(edit self, site: Site, id: Name, minutes: Delay, now: Moment) {
  claim if fails { identical(self, old self) }
  claim if succeeds {
    @bookings.differs_only_at(old @bookings, id)
      and (old @bookings).row(id) is some(was)
      and @bookings.row(id) is some(late)
      and now < was.service.end
      and late.service.is_delayed(was.service, minutes, now)
  }

  // Running late never starts the mowers beside the mourners.
  claim if (old @bookings).row(id) is some(was) {
    @bookings.row(id) is some(late) and late.service.keeps_quiet_of(was.service, now)
  }

  service = @bookings.get(id)?.service else fail Rejection.missing
  if service.end <= now { fail Rejection.missing }  // The timer has yet to remove it.
  @publish(site, id, service.delayed(minutes, now) else fail Rejection.times, now)
}

fn State.end_service(edit self, id: Name) {
  claim if succeeds {
    @bookings.row(id) is none and @bookings.differs_only_at(old @bookings, id)
  }

  if not @bookings.has(id) { fail Rejection.missing }
  @remove_booking(id)
}

fn State.remove_booking(edit self, id: Name) {
  @revision += 1
  @bookings.remove(id)
}

// ## Crews

// Records where a crew is, and which machines it has. A pause goes with it, until it's released,
// and so does its next job, until it gets there. Its STOPPED doesn't.
fn State.place_crew(edit self, site: Site, name: Name, section: Name, machines: Levels) {
  claim if fails { identical(self, old self) }
  claim if succeeds {
    @crews.row(name) is some(crew)
      and crew.section == section
      and crew.machines == machines
      and crew.is_paused() == ((old @crews).row(name)?.is_paused() == true)
  }

  claim if succeeds {
    job = (old @crews).row(name)?.next_job
    @crews.row(name)?.next_job == if job == section { none } else { job }
  }

  claim if succeeds and (old @crews).row(name) is some(was) {
    is_repeat = was.section == section and was.machines == machines
    @crews.row(name)?.has_confirmed_pause() == (was.has_confirmed_pause() and is_repeat)
  }

  if site.find(section) is none { fail Rejection.section }
  if @crews.size() >= max_crews and not @crews.has(name) { fail Rejection.full }
  crew = @crews.get(name) else Crew { section, machines }
  next_job = if crew.next_job == section { none } else { crew.next_job }
  has_changed = crew.section != section or crew.machines != machines
  order = if has_changed { crew.order.unconfirmed() } else { crew.order }
  @crews.put(name, Crew { ..crew, section, machines, order, next_job })
}

fn State.set_next_job(edit self, site: Site, name: Name, section: Name?) {
  claim succeeds
    == ((old @crews).row(name) is not none
      and (section is not some(it) or site.find(it) is not none))
  claim if fails { identical(self, old self) }
  claim if succeeds {
    (old @crews).row(name) is some(was)
      and @crews.row(name) is some(crew)
      and crew == Crew { ..was, next_job: crew.next_job }
      and crew.next_job == if section == was.section { none } else { section }
  }

  // So by the claims of `decide_orders`, nobody is then paused or released.
  claim every now: Moment {
    if (old self).is_settled(site, now) { @has_right_pauses(site, now) }
  }

  if section is some(it) and site.find(it) is none { fail Rejection.section }
  crew = @crews.get(name) else fail Rejection.missing
  @crews.put(name, Crew { ..crew, next_job: if section == crew.section { none } else { section } })
}

fn State.confirm_pause(edit self, name: Name) {
  claim @crews.row(name)?.next_job == (old @crews).row(name)?.next_job

  crew = @crews.get(name) else fail Rejection.missing
  :pause(suggestions, _) = crew.order else fail Rejection.working
  @crews.put(name, Crew { ..crew, order: :pause(suggestions, has_stopped: true) })
}

fn State.remove_crew(edit self, name: Name) {
  if not @crews.has(name) { fail Rejection.missing }
  @crews.remove(name)
}
