// Accepting, refusing and canceling one ride.
part of matching

// Seats a ride that's proposed to this route.
pub fn accept(edit state: State, edit tx: Tx, route_id: Str, ride_id: Str) {
  claim if succeeds and (old state).seats_agree() { state.seats_agree() }

  ride = proposed_ride(state, route_id, ride_id)
  if is_about_to_move(state, ride, tx.now) { fail no_proposal() }

  // `trim_proposals` withdraws a proposal that stops fitting for any other reason.
  if not put_in_car(edit state, route_id, ride_id, tx.now) { fail window_passed() }
  notices.queue(state, edit tx, :confirmed(route_id, ride_id))
  trim_and_refill(edit state, edit tx, route_id)
}

// Puts a ride in a car, or returns false if it doesn't fit. The caller sees to the car's proposals.
fn put_in_car(edit state: State, route_id: Str, ride_id: Str, now: Moment) -> Bool {
  var route = state.route(route_id)
  rider = Rider { ride: ride_id, journey: state.ride(ride_id).journey }

  // allow(slow-guard): It looks through at most 20 riders.
  if not route.car.seat(rider, now) { return false }
  route.seat_changes += 1
  state.routes.put(route_id, route)
  state.set_status(ride_id, :seated(route_id))
  true
}

// Turns a proposal down, for either side, and finds the ride its next best car.
pub fn refuse(edit state: State, edit tx: Tx, route_id: Str, ride_id: Str) {
  claim state.has_seats_of(old state)
  claim if succeeds { is_rid_of(state, route_id, ride_id) }

  _ = proposed_ride(state, route_id, ride_id)
  note_refusal(edit state, ride_id, state.route(route_id).driver)
  state.set_status(ride_id, :searching(tx.now))
  search(edit state, edit tx, ride_id)
  fill_car_and_vacancies(edit state, edit tx, route_id)
}

// A rider's refusal, which also takes them out of a car that has accepted them.
pub fn refuse_as_rider(edit state: State, edit tx: Tx, route_id: Str, ride_id: Str) {
  claim state.keeps_rules(old state, tx.now)
  claim if succeeds { is_rid_of(state, route_id, ride_id) }

  if state.ride(ride_id).seat() != route_id {
    return refuse(edit state, edit tx, route_id, ride_id)
  }

  if state.route(route_id).car.departure.has_passed(tx.now) { fail window_passed() }
  give_up_seat(edit state, edit tx, route_id, ride_id)
  note_refusal(edit state, ride_id, state.route(route_id).driver)
  prove is_rid_of(state, route_id, ride_id)
  seat_regulars(edit state, edit tx, state.regular_rides(route_id) + [ride_id])
  prove is_rid_of(state, route_id, ride_id)
  search_if_unseated(edit state, edit tx, ride_id)
  prove is_rid_of(state, route_id, ride_id)
  trim_and_refill(edit state, edit tx, route_id)
}

// Takes a ride out of a car that hasn't set off, to look for another.
fn give_up_seat(edit state: State, edit tx: Tx, route_id: Str, ride_id: Str) {
  proved require state.is_seated(route_id, ride_id)
  proved require state.routes.row(route_id) is some(route) and tx.now <= route.car.departure.latest
  claim state.shrinks_from(old state, tx.now)

  unseat(edit state, edit tx, route_id, ride_id)
  state.lose_seat(ride_id, tx.now)
  proof leaving_keeps_rules(old state, state, route_id, ride_id, tx.now)
}

fn note_refusal(edit state: State, ride_id: Str, driver: Identity) {
  claim state.has_seats_of(old state)

  var ride = state.ride(ride_id)
  ride.refused.extend(driver.refusal_keys())
  state.rides.put(ride_id, ride)
}

// Removes a ride, and gives any room that it had to others.
pub fn cancel(edit state: State, edit tx: Tx, ride_id: Str) {
  claim state.shrinks_from(old state, tx.now)

  status = state.ride(ride_id).status
  state.rides.remove(ride_id)
  match status {
    :searching(_) | :waiting | :departed => {}
    :proposed(proposal) => fill_car_and_vacancies(edit state, edit tx, proposal.route)
    :seated(route_id) => {
      unseat(edit state, edit tx, route_id, ride_id)
      proof leaving_keeps_rules(old state, state, route_id, ride_id, tx.now)
      seat_regulars(edit state, edit tx, state.regular_rides(route_id))
      trim_and_refill(edit state, edit tx, route_id)
    }
  }
}

// Takes a rider out of a car, and tells its driver. The caller sees to the ride.
fn unseat(edit state: State, edit tx: Tx, route_id: Str, ride_id: Str) {
  claim identical(state.rides, (old state).rides)
    and identical(state.regulars, (old state).regulars)
  claim state.has_let_out(old state, route_id, ride_id, tx.now)

  var route = state.route(route_id)
  route.car.unseat(ride_id, tx.now)
  route.seat_changes += 1
  state.routes.put(route_id, route)
  notices.queue(state, edit tx, :left(route_id, ride_id))
}

fn proposed_ride(state: State, route_id: Str, ride_id: Str) -> Ride {
  if state.rides.get(ride_id) is some(ride) and ride.is_proposed_to(route_id) { return ride }
  fail no_proposal()
}

// ## The terms of the claims

// The ride needs a car or has another, and the route's driver has lost sight of it for good, even
// if they have another car that it would fit, or another account.
spec fn is_rid_of(state: State, route_id: Str, ride_id: Str) -> Bool {
  ride = state.rides.row(ride_id) else return false
  refused = state.routes.row(route_id) else return false
  ride.status is not :departed
    and ride.refused.has(refused.driver.id)
    and (if refused.driver.mailbox is some(mailbox) { ride.refused.has(mailbox) })
    and (if ride.car() is some(car_id) {
      state.routes.row(car_id) is some(route)
        and route.driver.id != refused.driver.id
        and (if refused.driver.mailbox is not none {
          route.driver.mailbox != refused.driver.mailbox
        })
    })
}
