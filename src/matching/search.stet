// Finds a car for one ride.
part of matching

// Cars are compared by the meters that a ride adds, then by the end of their departure window, and
// then by their route's id, which is lower for an older one.
type Rank = (Int, Moment, Text)

// Proposes a ride to the car whose route it lengthens least, or else leaves it in line. That's
// never the rider's own car, since one member's trips don't overlap.
pub fn search(edit state: State, edit tx: Tx, ride_id: Str) {
  claim state.has_seats_of(old state)
  claim heeds_refusals(state, old state)
  claim gives_time(state, old state, tx.now)
  claim state.rides.differs_only_at(old state.rides, ride_id)
  claim if state.rides.row(ride_id)?.is_overdue() == true { identical(state, old state) }
  claim if state.rides.row(ride_id)?.status is some(:proposed(proposal)) {
    proposal.is_overdue or tx.now <= proposal.answer_by
  }

  claim (old state).rides.row(ride_id) is some(ride) and match state.rides.row(ride_id)?.status {
    some(:proposed(proposal)) if not proposal.is_overdue =>
      is_best(old state, proposal.route, ride, tx.now)
    some(status) => (if ride.is_overdue() {
      identical(status, ride.status)
    } else {
      status is :waiting
    }) and every id: Text { rank_of(old state, id, ride, tx.now) is none }
    none => false
  }

  ride = ride_needing_car(state, ride_id)
  match best_car(state, ride, tx.now) {
    some(((_, _, route_id), fit)) => propose(edit state, edit tx, ride_id, route_id, fit)
    none => if not ride.is_overdue() { state.set_status(ride_id, :waiting) }
  }
}

fn best_car(state: State, ride: Ride, now: Moment) -> (Rank, Fit)? {
  claim if result is some(((_, _, route_id), _)) { is_best(state, route_id, ride, now) }
  claim if result is some((_, fit)) { now <= fit.departure.latest }
  claim if result is none {
    every id: Text { rank_of(state, id, ride, now) is none }
  }

  window = ride.journey.window
  (first, last) = (max(window.earliest, now), window.latest + longest_window)
  cars = state.routes.all_by(it => it.departs).from(first).through(last)

  // That part of the index has every car that could take the ride.
  prove every id: Text {
    if rank_of(state, id, ride, now) is not none {
      state.routes.row(id) is some(Route { car, .. })
        and car.free_seats() > 0
        and first <= car.departure.latest <= last
    }
  }

  prove every id: Text {
    if state.routes.row(id) is some(Route { car, .. })
        and car.free_seats() > 0
        and first <= car.departure.latest <= last {
      cars.rows_left().has(id)
    }
  }

  var best: (Rank, Fit)? = none
  for row in cars {
    invariant if best is some((_, fit)) { now <= fit.departure.latest }
    invariant if best is some((rank, _)) {
      identical(rank_of(state, rank.2, ride, now), some(rank))
    }

    invariant every id: Text {
      if rank_of(state, id, ride, now) is some(other) and not _rest.rows_left().has(id) {
        best is some((rank, _)) and rank <= other
      }
    }

    route = row.value()
    car = route.car
    fit = car.fit(ride.journey, now) else continue
    rank = (fit.insertion.added, car.departure.latest, row.key())
    if best is some((least, _)) and least <= rank { continue }
    if ride.may_ask(route) and open_seats(state, row.key(), car) > 0 { best = (rank, fit) }
  }

  best
}

// Follows `seat_regulars`, for a ride that was searching.
pub fn search_if_unseated(edit state: State, edit tx: Tx, ride_id: Str) {
  claim state.has_seats_of(old state)
  claim heeds_refusals(state, old state)

  if state.ride(ride_id).status is :searching(_) { search(edit state, edit tx, ride_id) }
}

// Runs in the background when a ride has lost its car, or its driver hasn't answered in time. One
// change can put many rides out, and searching for them all there would hold up every other writer.
pub fn search_again(edit state: State, edit tx: Tx, ride_id: Str) {
  // It's left with a driver whose time is up only if no new driver could take it, and is then in
  // line.
  claim if state.rides.row(ride_id) is some(ride)
      and ride.status is :proposed(proposal)
      and proposal.answer_by < tx.now {
    proposal.is_overdue and every id: Text { rank_of(state, id, ride, tx.now) is none }
  }

  :proposed(proposal) = state.ride(ride_id).status else return search(edit state, edit tx, ride_id)
  if proposal.answer_by < tx.now {
    state.set_status(ride_id, overdue(proposal))
    search(edit state, edit tx, ride_id)
  }

  if state.ride(ride_id).is_proposed_to(proposal.route) {
    if tx.now <= proposal.last_moment() { return }

    // The car has left, so drivers who were silent may be asked again.
    state.set_status(ride_id, :searching(tx.now))
    search(edit state, edit tx, ride_id)
  }

  fill_car_and_vacancies(edit state, edit tx, proposal.route)
}

fn overdue(proposal: Proposal) -> Status { :proposed(Proposal { ..proposal, is_overdue: true }) }

// Whether the driver has lost the ride, though `search_again` hasn't yet run to move it.
fn is_about_to_move(state: State, ride: Ride, now: Moment) -> Bool {
  ride.status is :proposed(proposal)
    and proposal.answer_by < now
    and not proposal.is_overdue
    and best_car(state, Ride { ..ride, status: overdue(proposal) }, now) is not none
}

// ## The terms of the claims

// A car's rank for a ride, or none if the ride doesn't fit or the driver may not be asked.
spec fn rank_of(state: State, route_id: Text, ride: Ride, now: Moment) -> Rank? {
  route = try state.routes.row(route_id)
  if not is_open_to(ride, route) or room_in(state, route_id) <= 0 { return none }
  fit = try route.car.fit(ride.journey, now)
  (fit.insertion.added, route.car.departure.latest, route_id)
}

spec fn is_best(state: State, route_id: Text, ride: Ride, now: Moment) -> Bool {
  rank_of(state, route_id, ride, now) is some(chosen) and every id: Text {
    if rank_of(state, id, ride, now) is some(other) { chosen <= other }
  }
}
