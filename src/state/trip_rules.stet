// The rules that every change to a route or a ride follows. A guard returns whether its rule holds
// if `State.rules` has that proved too.
part of state

fn guard_own_routes(before: State, after: State, edit tx: Tx) {
  only_own_routes = after.routes.all_changes(before.routes, (_, was, now) => match (was, now) {
    (some(earlier), some(later)) => earlier.driver.id == later.driver.id
      and earlier.driver.mailbox == later.driver.mailbox
      and (earlier.driver.address is none or earlier.driver.address == later.driver.address)
      and earlier.car.offer.waypoints == later.car.offer.waypoints
      and earlier.car.offer.window == later.car.offer.window
      and earlier.origin == later.origin
    (none, some(route)) => route.driver.id == tx.user_id or after.has_planned_route(route)
    (some(route), none) => route.driver.id == tx.user_id
      or route.car.offer.window.has_passed(tx.now)
      or (may_clean_up(tx) and before.is_route_while_away(route, tx.now))
    (none, none) => true
  })

  tx.guard_rule(
    "only its driver posts or withdraws a route, and its waypoints and window stay",
    only_own_routes,
  )
}

// Older builds left trips that are still to set off on a day away, and upgrade.stet removes those
// at startup, with no caller. A job has none either, but by then `guard_away` leaves it no such
// trip.
fn may_clean_up(tx: Tx) -> Bool { tx.user_id == "" }

// Whether a route is on the terms of a commute that its driver posted.
fn State.has_planned_route(self, route: Route) -> Bool {
  origin = route.origin else return false
  Commute { owner, plan, .. } = @commutes.get(origin.commute) else return false
  offer = route.car.offer
  owner.id == route.driver.id and plan is :driving(driving) and driving.offer(offer.window) == offer
}

fn guard_route_changes(before: State, after: State, edit tx: Tx) {
  changed_by_driver = after.routes.all_changes(before.routes, (_, was, now) => {
    (earlier, later) = (was else return true, now else return true)
    earlier.car.offer == later.car.offer
      or (earlier.driver.id == tx.user_id and tx.now <= earlier.car.departure.latest)
  })

  tx.guard_rule("only its driver changes a route, until it sets off", changed_by_driver)

  riders_stay = after.routes.all_changes(before.routes, (_, was, now) => {
    (earlier, later) = (was else return true, now else return true)
    earlier.car.offer == later.car.offer
      or earlier.car.riders.all(rider => later.car.carries(rider.ride))
  })

  tx.guard_rule("changing a route costs no rider their seat", riders_stay)
}

fn guard_own_rides(before: State, after: State, edit tx: Tx) {
  only_own_rides = after.rides.all_changes(before.rides, (_, was, now) => match (was, now) {
    (some(earlier), some(later)) => earlier.rider == later.rider
      and earlier.journey == later.journey
      and earlier.origin == later.origin
    (none, some(ride)) => ride.rider == tx.user_id or after.has_planned_ride(ride)
    (some(ride), none) => ride.rider == tx.user_id
      or ride.journey.window.has_passed(tx.now)
      or (may_clean_up(tx) and before.is_ride_while_away(ride, tx.now))
    (none, none) => true
  })

  tx.guard_rule("only its rider asks for or cancels a ride, and its journey stays", only_own_rides)
}

fn State.has_planned_ride(self, ride: Ride) -> Bool {
  origin = ride.origin else return false
  Commute { owner, plan, .. } = @commutes.get(origin.commute) else return false
  journey = ride.journey
  owner.id == ride.rider and plan is :riding(riding) and riding.journey(journey.window) == journey
}

fn guard_accepting(before: State, after: State, edit tx: Tx) -> Bool {
  is_accepted = after.rides.all_changes(before.rides, (_, was, now) => {
    route_id = now?.seat() else return true
    if was?.seat() == route_id { return true }
    (ride, route) = (now else return true, after.routes.get(route_id) else return false)
    after.is_regular(ride, route)
      or (was?.is_proposed_to(route_id) == true and route.driver.id == tx.user_id)
  })

  tx.guard_rule(
    "a ride is seated only by the driver that it was proposed to, or as a regular",
    is_accepted,
  )
  is_accepted
}

fn guard_refusals(before: State, after: State, edit tx: Tx) {
  refusals_last = after.rides.all_changes(before.rides, (_, was, now) => {
    ride = now else return true
    if was is some(earlier) and not earlier.refused.all(driver => ride.refused.has(driver)) {
      return false
    }

    // A driver's refusal of a whole commute leaves the seats that they have given.
    route_id = ride.car() else return true
    (was?.seat() == route_id and ride.seat() == route_id)
      or (after.routes.get(route_id) is some(route) and not ride.has_refused(route))
  })

  tx.guard_rule("a refusal keeps that driver from that ride for good", refusals_last)
}

fn guard_asked(before: State, after: State, edit tx: Tx) {
  asked_are_listed = after.rides.all_changes(before.rides, (_, was, now) => {
    ride = now else return true
    if was is some(earlier) and ride.asked.first_items(earlier.asked.size) != earlier.asked {
      return false
    }

    route_id = ride.car() else return true
    was?.car() == route_id or (after.routes.get(route_id) is some(route) and ride.has_asked(route))
  })

  tx.guard_rule(
    "a ride lists every driver that it has been proposed to or seated with",
    asked_are_listed,
  )
}

fn guard_setting_off(before: State, after: State, edit tx: Tx) -> Bool {
  stays_gone = after.rides.all_changes(before.rides, (_, was, now) => {
    (earlier, later) = (was else return true, now else return true)
    not before.has_set_off(earlier, tx.now)
      or later.status == earlier.status
      or later.status is :departed
  })

  tx.guard_rule("a ride whose car has set off never looks for another", stays_gone)
  stays_gone
}

fn guard_one_car(before: State, after: State, edit tx: Tx) {
  // A ride has one seat at most, so this keeps it out of a second car. Either table can break it.
  cars_agree = after.routes.all_changes(before.routes, (id, was, now) => {
    [was, now].all(row => {
      route = row else return true
      route.car.riders.all(rider => after.agrees_on(id, rider.ride))
    })
  })

  rides_agree = after.rides.all_changes(before.rides, (id, was, now) => {
    [was?.seat(), now?.seat()].all(seat => after.agrees_on(seat else return true, id))
  })

  tx.guard_rule("a car carries just the rides that are seated in it", cars_agree and rides_agree)
}

// Whether the car and the ride both say that it's seated there, or neither does.
fn State.agrees_on(self, route_id: Str, ride_id: Str) -> Bool {
  is_carried = @routes.get(route_id) is some(route) and route.car.carries(ride_id)
  is_carried == (@rides.get(ride_id)?.seat() == route_id)
}

fn guard_overlaps(before: State, after: State, edit tx: Tx) {
  // A trip's window never changes, so only a new one needs testing. It overlaps itself.
  routes_apart = after.routes.all_new_values(
    before.routes,
    route => (route.driver.id, route.car.offer.window),
    ((member, window)) => after.trips_during(member, window) == 1,
  )

  rides_apart = after.rides.all_new_values(
    before.rides,
    ride => (ride.rider, ride.journey.window),
    ((member, window)) => after.trips_during(member, window) == 1,
  )

  tx.guard_rule("nobody has two trips at the same time", routes_apart and rides_apart)
}

fn State.trips_during(self, member: Str, window: Window) -> Int {
  @windows_of(member).count(other => other.overlaps(window))
}
