// Why nobody is in two cars. `State.rules` has every change prove that it keeps `seats_agree`,
// `journeys_agree` and `trips_are_apart` true, and the lemmas at the end say what follows.
part of state

pub spec fn State.carries(self, route_id: Str, ride_id: Str) -> Bool {
  @routes.row(route_id) is some(route) and any rider in route.car.riders { rider.ride == ride_id }
}

pub spec fn State.is_seated(self, route_id: Str, ride_id: Str) -> Bool {
  @rides.row(ride_id) is some(ride) and ride.status is :seated(id) and id == route_id
}

pub spec fn State.seats_agree(self) -> Bool {
  every route_id: Text {
    every ride_id: Text { @carries(route_id, ride_id) == @is_seated(route_id, ride_id) }
  }
}

// The cars, the trips and the regulars are the same, and only rides that still need a car have a
// new status.
pub spec fn State.has_seats_of(self, before: State) -> Bool {
  identical(@routes, before.routes) and identical(@regulars, before.regulars) and every id: Text {
    match (before.rides.row(id), @rides.row(id)) {
      (some(was), some(ride)) => was.rider == ride.rider
        and identical(was.journey, ride.journey)
        and identical(was.origin, ride.origin)
        and (identical(was.status, ride.status) or (was.needs_car() and ride.needs_car()))
      (was, ride) => was is none and ride is none
    }
  }
}

// Each rider's stops and window are those that their ride asked for.
pub spec fn State.journeys_agree(self) -> Bool {
  every route_id: Text {
    if @routes.row(route_id) is some(route) {
      every rider in route.car.riders {
        if @rides.row(rider.ride) is some(ride) { identical(ride.journey, rider.journey) }
      }
    }
  }
}

// This doesn't call `overlaps`, or a slip there would change the rule along with the code.
spec fn are_apart(a: Window, b: Window) -> Bool { a.latest < b.earliest or b.latest < a.earliest }

// None of a member's trips shares a moment with this window.
pub spec fn State.is_free(self, member: Str, window: Window) -> Bool {
  every id: Text {
    (if @routes.row(id) is some(route) and route.driver.id == member {
      are_apart(route.car.offer.window, window)
    })
      and (if @rides.row(id) is some(ride) and ride.rider == member {
        are_apart(ride.journey.window, window)
      })
  }
}

// Nobody has two routes, two rides or one of each that share a moment.
pub spec fn State.trips_are_apart(self) -> Bool {
  every one: Text {
    every other: Text {
      (if one != other and @routes.row(one) is some(a) and @routes.row(other) is some(b) {
        a.driver.id != b.driver.id or are_apart(a.car.offer.window, b.car.offer.window)
      })
        and (if one != other and @rides.row(one) is some(a) and @rides.row(other) is some(b) {
          a.rider != b.rider or are_apart(a.journey.window, b.journey.window)
        })
        and (if @routes.row(one) is some(a) and @rides.row(other) is some(b) {
          a.driver.id != b.rider or are_apart(a.car.offer.window, b.journey.window)
        })
    }
  }
}

// The rides are the same, whatever their status.
pub spec fn State.has_rides_of(self, before: State) -> Bool {
  every id: Text {
    match (before.rides.row(id), @rides.row(id)) {
      (some(was), some(ride)) => was.rider == ride.rider
        and identical(was.journey, ride.journey)
        and identical(was.origin, ride.origin)
      (was, ride) => was is none and ride is none
    }
  }
}

// The trips are the same, and so are the regulars. Rides that needed a car may now be seated.
pub spec fn State.has_trips_of(self, before: State) -> Bool {
  identical(@regulars, before.regulars) and every id: Text {
    same_route = match (before.routes.row(id), @routes.row(id)) {
      (some(was), some(route)) => was.driver.id == route.driver.id
        and identical(was.driver.mailbox, route.driver.mailbox)
        and identical(was.car.offer, route.car.offer)
      (was, route) => was is none and route is none
    }

    same_ride = match (before.rides.row(id), @rides.row(id)) {
      (some(was), some(ride)) => was.rider == ride.rider
        and identical(was.journey, ride.journey)
        and (identical(was.status, ride.status)
          or (was.needs_car() and ride.status is not :departed))
      (was, ride) => was is none and ride is none
    }

    same_route and same_ride
  }
}

// A rider's commute is a regular of a driver's. This doesn't call `is_regular`, or a slip there
// would change the rule along with the code.
spec fn State.are_paired(self, ride: Ride, route: Route) -> Bool {
  ride.origin is some(riding)
    and route.origin is some(driving)
    and @regulars.row(Pair { driving: driving.commute, riding: riding.commute }) is not none
}

// Each seat is one that its ride already had, or else a regular's.
spec fn State.seats_only_regulars(self, before: State) -> Bool {
  every id: Text {
    if @rides.row(id) is some(ride) and ride.status is :seated(route_id) {
      @routes.row(route_id) is some(route)
        and (@are_paired(ride, route)
          or (before.is_seated(route_id, id)
            and identical(before.rides.row(id)?.origin, ride.origin)
            and identical(before.routes.row(route_id)?.origin, route.origin)))
    }
  }
}

// Each ride whose car had set off is still in it, has departed or has been removed.
pub spec fn State.keeps_gone(self, before: State, now: Moment) -> Bool {
  every id: Text {
    if before.rides.row(id) is some(was) and @rides.row(id) is some(ride) {
      if before.has_set_off(was, now) {
        ride.status is :departed or (identical(ride.status, was.status) and @has_set_off(ride, now))
      }
    }
  }
}

// ## Changes of several steps

// All that `State.rules` has a change prove, for one in which no driver accepts a stranger.
pub spec fn State.keeps_rules(self, before: State, now: Moment) -> Bool {
  opaque
  (if before.trips_are_apart() { @trips_are_apart() })
    and (if before.seats_agree() {
      @seats_agree()
        and @keeps_gone(before, now)
        and @seats_only_regulars(before)
        and (if before.journeys_agree() { @journeys_agree() })
    })
}

// A proof can't tell that a new id isn't that of a ride which has just been removed. So steps that
// add rides are kept apart from those that remove them, and come first.
pub spec fn State.grows_from(self, before: State, now: Moment) -> Bool {
  @keeps_rules(before, now) and identical(@regulars, before.regulars) and every id: Text {
    if before.rides.row(id) is not none { @rides.row(id) is not none }
  }
}

pub spec fn State.shrinks_from(self, before: State, now: Moment) -> Bool {
  @keeps_rules(before, now) and identical(@regulars, before.regulars) and every id: Text {
    if @rides.row(id) is not none { before.rides.row(id) is not none }
  }
}

pub proof fn same_seats_keep_rules(before: State, after: State, now: Moment) {
  about after.keeps_rules(before, now)
  claim if after.has_seats_of(before) { after.keeps_rules(before, now) }
  claim if identical(after.routes, before.routes) and identical(after.rides, before.rides) {
    after.keeps_rules(before, now)
  }
}

pub proof fn steps_keep_rules(first: State, second: State, third: State, now: Moment) {
  about second.keeps_rules(first, now), third.keeps_rules(second, now)
  claim if (second.grows_from(first, now) and third.grows_from(second, now))
      or (second.keeps_rules(first, now) and third.shrinks_from(second, now)) {
    third.keeps_rules(first, now)
  }
}

pub proof fn proposing_keeps_rules(first: State, second: State, third: State, now: Moment) {
  about second.keeps_rules(first, now), third.has_seats_of(second)
  claim if second.keeps_rules(first, now) and third.has_seats_of(second) {
    third.keeps_rules(first, now)
  }
}

pub proof fn only_trips_matter(first: State, second: State, third: State, now: Moment) {
  about third.keeps_rules(second, now), third.keeps_rules(first, now)
  claim if identical(second.routes, first.routes)
      and identical(second.rides, first.rides)
      and third.keeps_rules(second, now) {
    third.keeps_rules(first, now)
  }
}

// The routes are the same, but for one that has lost a rider.
pub spec fn State.has_let_out(
  self,
  before: State,
  route_id: Str,
  ride_id: Str,
  now: Moment,
) -> Bool {
  was = before.routes.row(route_id) else return false
  route = @routes.row(route_id) else return false
  @routes.differs_only_at(before.routes, route_id)
    and route.driver.id == was.driver.id
    and identical(route.driver.mailbox, was.driver.mailbox)
    and identical(route.origin, was.origin)
    and identical(route.car.offer, was.car.offer)
    and identical(route.car.riders, was.car.riders.filter(rider => rider.ride != ride_id))
    and (if was.car.departure.latest < now { route.car.departure.latest < now })
}

// A seated ride has been removed, or has left a car that hadn't set off.
pub proof fn leaving_keeps_rules(
  before: State,
  after: State,
  route_id: Str,
  ride_id: Str,
  now: Moment,
) {
  require before.is_seated(route_id, ride_id), after.has_let_out(before, route_id, ride_id, now)
  require after.rides.differs_only_at(before.rides, ride_id)
  require if after.rides.row(ride_id) is some(ride) and before.rides.row(ride_id) is some(was) {
    ride.rider == was.rider
      and identical(ride.journey, was.journey)
      and ride.status is :searching(_)
      and not before.has_set_off(was, now)
  }

  claim after.keeps_rules(before, now)

  prove if before.seats_agree() { after.seats_agree() }
  prove if before.seats_agree() { after.seats_only_regulars(before) }
}

// ## What follows

pub proof fn all_holds_at_first() {
  claim State {}.seats_agree() and State {}.journeys_agree() and State {}.trips_are_apart()
}

// Whether a member drives this car, or rides in it.
spec fn State.is_in(self, member: Str, route: Route) -> Bool {
  route.driver.id == member
    or any rider in route.car.riders { @rides.row(rider.ride)?.rider == member }
}

// Nobody is in two cars that may set off at the same moment, whether they drive or ride.
pub proof fn nobody_is_in_two_cars(state: State, member: Text, one: Text, other: Text) {
  require state.seats_agree(), state.journeys_agree(), state.trips_are_apart(), one != other
  claim if state.routes.row(one) is some(a) and state.routes.row(other) is some(b) {
    if state.is_in(member, a) and state.is_in(member, b) {
      are_apart(a.car.departure, b.car.departure)
    }
  }
}

pub proof fn no_ride_is_in_two_cars(state: State, ride_id: Text, one: Text, other: Text) {
  require state.seats_agree(), state.carries(one, ride_id), state.carries(other, ride_id)
  claim one == other
}
