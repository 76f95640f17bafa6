// Finds rides for one car. They come from the line, which has the waiting and the overdue ones.
// Each of these does what the next does, and more:
// - `trim_and_refill` first drops proposals, so it's for a car whose riders or limits have changed.
// - `fill_car_and_vacancies` is for a car that's new or has lost a proposal.
// - `fill_car` fills that one car, and only notes the vacancies that this makes in others.
part of matching

fn trim_and_refill(edit state: State, edit tx: Tx, route_id: Str) {
  claim state.has_seats_of(old state)
  claim heeds_refusals(state, old state)
  claim gives_time(state, old state, tx.now)

  _ = trim_proposals(edit state, route_id, tx.now)
  fill_car_and_vacancies(edit state, edit tx, route_id)
}

// Keeps the oldest of a car's proposals that still fit, as many as it has free seats. Returns
// whether any had to move on.
fn trim_proposals(edit state: State, route_id: Str, now: Moment) -> Bool {
  claim state.has_seats_of(old state)
  claim heeds_refusals(state, old state)
  claim gives_time(state, old state, now)

  car = state.route(route_id).car
  proposed = state.proposals_to(route_id)
  var kept = 0
  for ride_id in proposed {
    Ride { journey, status, .. } = state.ride(ride_id)
    :proposed(proposal) = status else panic("it's one of the route's proposals")
    if kept < car.free_seats() and car.fit(journey, now) is some(fit) {
      kept += 1
      state.set_status(ride_id, :proposed(Proposal {
        ..proposal,
        lapses_after: fit.departure.latest,
      }))
    } else {
      state.set_status(ride_id, :searching(now))
    }
  }

  kept < proposed.size
}

pub fn fill_car_and_vacancies(edit state: State, edit tx: Tx, route_id: Str) {
  claim state.has_seats_of(old state)
  claim heeds_refusals(state, old state)
  claim gives_time(state, old state, tx.now)

  // If the background is already filling vacancies, they're left to it. So a change that fills
  // many cars doesn't take a turn for each.
  is_underway = state.vacancies.size() > 0
  fill_car(edit state, edit tx, route_id)
  if not is_underway { fill_vacancies(edit state, edit tx) }
}

// Proposes rides in line to a car, with the oldest request first. No other car can take them, so
// this one is their best.
fn fill_car(edit state: State, edit tx: Tx, route_id: Str) {
  claim state.has_seats_of(old state)
  claim heeds_refusals(state, old state)
  claim gives_time(state, old state, tx.now)
  claim if next_in_line(old state, route_id, tx.now) returns line {
    every id: Text {
      if any (next, _) in line { next == id } {
        is_proposed(state, route_id, id)
      } else {
        identical(state.rides.row(id), (old state).rides.row(id))
      }
    }
  }

  line = next_in_line(state, route_id, tx.now)
  for (ride_id, fit) in line {
    invariant state.has_seats_of(old state)

    note_vacancy(edit state, tx.now, ride_id)
    propose(edit state, edit tx, ride_id, route_id, fit)
  }
}

// The oldest of the rides in line that a car could take, as many as it has room for.
fn next_in_line(state: State, route_id: Str, now: Moment) -> List<(Text, Fit)> {
  claim result.size <= max(room_in(state, route_id), 0)
  claim every (id, _) in result { is_in_line_for_id(state, route_id, id, now) }
  claim every (_, fit) in result { now <= fit.departure.latest }

  // A ride is passed over only if older requests have taken all of the room. That the index gives
  // none of them twice is only tested.
  claim every id: Text {
    if is_in_line_for_id(state, route_id, id, now) and every (next, _) in result { next != id } {
      result.size >= room_in(state, route_id) and every (next, _) in result { next < id }
    }
  }

  route = state.route(route_id)
  open = open_seats(state, route_id, route.car)
  if open <= 0 { return [] }
  var line = in_line_for(state, route, now)
  line.truncate(open)
  line
}

// The rides in line that a car could take, with the oldest request first.
fn in_line_for(state: State, route: Route, now: Moment) -> List<(Text, Fit)> {
  claim every (id, _) in result { is_in_line_for(state, route, id, now) }
  claim every (_, fit) in result { now <= fit.departure.latest }
  claim every id: Text {
    if is_in_line_for(state, route, id, now) {
      any (found, _) in result { found == id }
    }
  }

  claim every j in 0..result.size {
    every i in 0..j { result[i].0 <= result[j].0 }
  }

  car = route.car
  (first, last) = line_range(car.departure.earliest, car.departure.latest, now)
  line = state.rides.all_by(it => it.in_line_until).from(first).through(last)

  // That part of the index has every ride that the car could take.
  prove every id: Text {
    if is_in_line_for(state, route, id, now) {
      state.rides.row(id) is some(ride)
        and ride.is_in_line()
        and first <= ride.journey.window.latest <= last
    }
  }

  prove every id: Text {
    if state.rides.row(id) is some(ride)
        and ride.is_in_line()
        and first <= ride.journey.window.latest <= last {
      line.rows_left().has(id)
    }
  }

  var fitting = List<(Text, Fit)>()
  for row in line {
    invariant every (_, fit) in fitting { now <= fit.departure.latest }
    invariant every (id, _) in fitting { is_in_line_for(state, route, id, now) }
    invariant every id: Text {
      if is_in_line_for(state, route, id, now) {
        _rest.rows_left().has(id) or any (found, _) in fitting { found == id }
      }
    }

    ride = row.value()
    fit = car.fit(ride.journey, now) else continue
    if ride.may_ask(route) { fitting.push((row.key(), fit)) }
  }

  fitting.sort_by(((id, _)) => id[..])  // Ids are made in order.
  fitting
}

// The first and last `in_line_until` of the rides that could still set off between these moments.
fn line_range(earliest: Moment, latest: Moment, now: Moment) -> (Moment, Moment) {
  (max(earliest, now), latest + longest_window)
}

// ## The terms of the claims

spec fn is_proposed(state: State, route_id: Str, ride_id: Str) -> Bool {
  state.rides.row(ride_id)?.status is some(:proposed(proposal)) and proposal.route == route_id
}

spec fn is_in_line_for(state: State, route: Route, ride_id: Str, now: Moment) -> Bool {
  state.rides.row(ride_id) is some(ride)
    and (ride.status is :waiting or (ride.status is :proposed(proposal) and proposal.is_overdue))
    and is_open_to(ride, route)
    and route.car.fit(ride.journey, now) is not none
}

spec fn is_in_line_for_id(state: State, route_id: Str, ride_id: Str, now: Moment) -> Bool {
  state.routes.row(route_id) is some(route) and is_in_line_for(state, route, ride_id, now)
}
