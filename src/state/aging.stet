// Brings the bookings up to the clock, as services and their stops begin and end.
part of state

// Whether a service hasn't ended, and it and its stops stand as the booking says at this time.
spec fn Booking.is_as_of(self, site: Site, now: Moment) -> Bool {
  now < @service.end
    and @is_current == (@service.start - site.lead <= now)
    and @service.has_same_stops_at(site.lead, @stops_as_of, now)
}

pub spec fn State.is_as_of(self, site: Site, now: Moment) -> Bool {
  every id: Name {
    if @bookings.row(id) is some(booking) { booking.is_as_of(site, now) }
  }
}

// Whether each booking is one of the earlier ones, with at most its stops brought up to this time.
pub spec fn State.has_only_aged(self, earlier: State, now: Moment) -> Bool {
  every id: Name {
    if @bookings.row(id) is some(booking) {
      earlier.bookings.row(id) is some(was)
        and booking.service == was.service
        and booking.revision == was.revision
        and (booking.stops_as_of == was.stops_as_of or booking.stops_as_of == now)
    }
  }
}

// Whether a service or a stop has begun or ended since the orders were decided.
pub fn State.is_out_of_date(self, site: Site, now: Moment) -> Bool {
  claim result == not @is_as_of(site, now)

  @bookings.all().any(row => {
    booking = row.value()
    booking.service.end <= now
      or booking.is_current != booking.service.is_current(site.lead, now)
      or booking.service.has_moved_on(site.lead, booking.stops_as_of, now)
  })
}

// Removes the services that have ended, and notes how the others and their stops stand.
fn State.advance_services(edit self, site: Site, now: Moment) {
  claim identical(@crews, old @crews)
  claim @is_as_of(site, now) and @has_only_aged(old self, now)
  claim every id: Name {
    service = (old @bookings).row(id)?.service
    @bookings.row(id)?.service == if service is some(it) and now < it.end { service } else { none }
  }

  rows = @bookings.all().to_list()
  for done, (id, booking) in rows {
    // The rows that are done are as of now, and the rest haven't been touched.
    invariant every i in 0..rows.size {
      row = @bookings.row(rows[i].0)
      if i < done { row?.is_as_of(site, now) != false } else { row == rows[i].1 }
    }

    if booking.service.end <= now {
      @remove_booking(id)
      continue
    }

    is_current = booking.service.is_current(site.lead, now)
    if booking.service.has_moved_on(site.lead, booking.stops_as_of, now) {
      @revision += 1  // It may have gone out of a crew's earshot.
      @bookings.put(id, Booking { ..booking, is_current, stops_as_of: now })
    } else if is_current != booking.is_current {
      @bookings.put(id, Booking { ..booking, is_current })
    }
  }
}
