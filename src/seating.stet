// Why nobody is in two cars. `State.rules` has every change prove that it keeps `seats_agree`,
// `journeys_agree` and `trips_are_apart` true, and the lemmas at the end say what follows.
part of state

pub spec fn State.carries(self, route_id: Str, ride_id: Str) -> Bool {
  @routes.row(route_id) is some(route) and any rider in route.car.riders { rider.ride == ride_id }
}

pub spec fn State.is_seated(self, route_id: Str, ride_id: Str) -> Bool {
  @rides.row(ride_id) is some(ride) and ride.status is :seated(id) and id == route_id
}

pub spec fn State.seats_agree(self) -> Bool {
  every route_id: Text {
    every ride_id: Text { @carries(route_id, ride_id) == @is_seated(route_id, ride_id) }
  }
}

// The cars and the trips are the same, and only rides that still need a car have a new status.
pub spec fn State.has_seats_of(self, before: State) -> Bool {
  identical(@routes, before.routes) and every id: Text {
    match (before.rides.row(id), @rides.row(id)) {
      (some(was), some(ride)) => was.rider == ride.rider
        and identical(was.journey, ride.journey)
        and (identical(was.status, ride.status) or (was.needs_car() and ride.needs_car()))
      (was, ride) => was is none and ride is none
    }
  }
}

// Each rider's stops and window are those that their ride asked for.
pub spec fn State.journeys_agree(self) -> Bool {
  every route_id: Text {
    if @routes.row(route_id) is some(route) {
      every rider in route.car.riders {
        if @rides.row(rider.ride) is some(ride) { identical(ride.journey, rider.journey) }
      }
    }
  }
}

// This doesn't call `overlaps`, or a slip there would change the rule along with the code.
spec fn are_apart(a: Window, b: Window) -> Bool { a.latest < b.earliest or b.latest < a.earliest }

// None of a member's trips shares a moment with this window.
pub spec fn State.is_free(self, member: Str, window: Window) -> Bool {
  every id: Text {
    (if @routes.row(id) is some(route) and route.driver == member {
      are_apart(route.car.offer.window, window)
    })
      and (if @rides.row(id) is some(ride) and ride.rider == member {
        are_apart(ride.journey.window, window)
      })
  }
}

// Nobody has two routes, two rides or one of each that share a moment.
pub spec fn State.trips_are_apart(self) -> Bool {
  every one: Text {
    every other: Text {
      (if one != other and @routes.row(one) is some(a) and @routes.row(other) is some(b) {
        a.driver != b.driver or are_apart(a.car.offer.window, b.car.offer.window)
      })
        and (if one != other and @rides.row(one) is some(a) and @rides.row(other) is some(b) {
          a.rider != b.rider or are_apart(a.journey.window, b.journey.window)
        })
        and (if @routes.row(one) is some(a) and @rides.row(other) is some(b) {
          a.driver != b.rider or are_apart(a.car.offer.window, b.journey.window)
        })
    }
  }
}

// No trip has been added, or has changed its owner or its terms, and no ride has gained a seat.
pub spec fn State.adds_nothing_to(self, before: State) -> Bool {
  every id: Text {
    (if @routes.row(id) is some(route) {
      before.routes.row(id) is some(was)
        and was.driver == route.driver
        and identical(was.car.offer, route.car.offer)
    })
      and (if @rides.row(id) is some(ride) {
        before.rides.row(id) is some(was)
          and was.rider == ride.rider
          and identical(was.journey, ride.journey)
          and (ride.status is not :seated(_) or identical(was.status, ride.status))
      })
  }
}

// Each ride whose car had set off is still in it, has departed or has been removed.
pub spec fn State.keeps_gone(self, before: State, now: Moment) -> Bool {
  every id: Text {
    if before.rides.row(id) is some(was) and @rides.row(id) is some(ride) {
      if before.has_set_off(was, now) {
        ride.status is :departed or (identical(ride.status, was.status) and @has_set_off(ride, now))
      }
    }
  }
}

pub proof fn all_holds_at_first() {
  claim State {}.seats_agree() and State {}.journeys_agree() and State {}.trips_are_apart()
}

// Whether a member drives this car, or rides in it.
spec fn State.is_in(self, member: Str, route: Route) -> Bool {
  route.driver == member
    or any rider in route.car.riders { @rides.row(rider.ride)?.rider == member }
}

// Nobody is in two cars that may set off at the same moment, whether they drive or ride.
pub proof fn nobody_is_in_two_cars(state: State, member: Text, one: Text, other: Text) {
  require state.seats_agree(), state.journeys_agree(), state.trips_are_apart(), one != other
  claim if state.routes.row(one) is some(a) and state.routes.row(other) is some(b) {
    if state.is_in(member, a) and state.is_in(member, b) {
      are_apart(a.car.departure, b.car.departure)
    }
  }
}

pub proof fn no_ride_is_in_two_cars(state: State, ride_id: Text, one: Text, other: Text) {
  require state.seats_agree(), state.carries(one, ride_id), state.carries(other, ride_id)
  claim one == other
}
