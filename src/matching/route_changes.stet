// Changing a route, and withdrawing it.
part of matching

// Gives a route a new total of seats and a new detour limit. Its riders stay, and any room that it
// gains is used as if one had left.
pub fn change_route(
  edit state: State,
  edit tx: Tx,
  route_id: Str,
  seats: Seats,
  max_detour: DetourLimit,
) {
  claim state.keeps_rules(old state, tx.now)

  // Nobody loses a seat, in this car or any other.
  claim every id: Text {
    if (old state).rides.row(id)?.status is some(:seated(seat)) { state.is_seated(seat, id) }
  }

  // It's refused only if the car has set off or its riders use more, and then nothing changes.
  claim (old state).routes.row(route_id) is some(Route { car, .. })
    and fails
      == (car.departure.latest < tx.now or seats < car.riders.size or max_detour < car.detour)
  claim if fails { identical(state, old state) }

  // Those two terms of that one route are all that's offered differently.
  claim if succeeds {
    every id: Text {
      if (old state).routes.row(id)?.car.offer is some(was) {
        state.routes.row(id)?.car.offer is some(offer)
          and identical(
            offer,
            if id == route_id { Offer { ..was, seats, max_detour } } else { was },
          )
      }
    }
  }

  set_limits(edit state, route_id, seats, max_detour, tx.now)
  seat_regulars(edit state, edit tx, state.regular_rides(route_id))
  trim_and_refill(edit state, edit tx, route_id)
}

// The caller sees to the car's regulars and proposals.
fn set_limits(
  edit state: State,
  route_id: Str,
  seats: Seats,
  max_detour: DetourLimit,
  now: Moment,
) {
  claim state.shrinks_from(old state, now)

  var route = state.route(route_id)
  if route.car.departure.has_passed(now) { fail window_passed() }
  if seats != route.car.offer.seats { route.seat_changes += 1 }
  route.car.set_limits(seats, max_detour) catch in_use {
    fail match in_use {
      :seats => error.conflict("Your riders have more seats than that.", code: "too_few_seats")
      :detour =>
        error.conflict("Your riders need a longer detour than that.", code: "limit_too_low")
    }
  }

  state.routes.put(route_id, route)
}

// Removes a route. Those who were proposed to it look for another car. So do its riders, unless it
// has set off, since that would be their second car for the trip. They are told either way.
pub fn withdraw(edit state: State, edit tx: Tx, route_id: Str) {
  claim state.shrinks_from(old state, tx.now)

  riders = state.route(route_id).car.riders.map(rider => rider.ride)
  remove_route(edit state, edit tx, route_id)
  seat_regulars(edit state, edit tx, riders)
}

// The same, but the caller sees to the regulars who were in it.
pub fn remove_route(edit state: State, edit tx: Tx, route_id: Str) {
  claim every rider in (old state).route(route_id).car.riders {
    state.rides.row(rider.ride)?.status is not some(:seated(_))
  }

  claim state.shrinks_from(old state, tx.now)

  for ride_id in state.proposals_to(route_id) {
    invariant state.has_seats_of(old state)

    state.set_status(ride_id, :searching(tx.now))
  }

  car = state.route(route_id).car
  riders = car.riders
  for done, rider in riders {
    invariant identical(state.routes, (old state).routes)
    invariant state.has_rides_of(old state)
    invariant if (old state).seats_agree() { state.keeps_gone(old state, tx.now) }
    invariant every route: Text {
      every ride: Text {
        state.is_seated(route, ride)
          == ((old state).is_seated(route, ride) and every i in 0..done { riders[i].ride != ride })
      }
    }

    if car.departure.has_passed(tx.now) {
      state.set_status(rider.ride, :departed)
      notices.queue(
        state,
        edit tx,
        :withdrawn_after_setting_off(route_id, rider.ride, car.departure.latest),
      )
    } else {
      state.lose_seat(rider.ride, tx.now)
      notices.queue(state, edit tx, :withdrawn(route_id, rider.ride))
    }
  }

  state.routes.remove(route_id)
  state.vacancies.remove(route_id)
}
