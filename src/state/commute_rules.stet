// The rules that every change to a commute or a regular follows.
part of state

fn guard_commutes(before: State, after: State, edit tx: Tx) {
  only_own = after.commutes.all_changes(before.commutes, (_, was, now) => match (was, now) {
    (some(earlier), some(later)) =>
      earlier.owner == later.owner and earlier.plan == later.plan and earlier.weekly == later.weekly
    (none, some(commute)) | (some(commute), none) => commute.owner.id == tx.user_id
    (none, none) => true
  })

  tx.guard_rule("only its owner posts or deletes a commute, and its terms stay", only_own)

  days_stay_done = after.commutes.all_changes(before.commutes, (_, was, now) => {
    (earlier, later) = (was else return true, now else return true)
    earlier.next.date <= later.next.date
      and earlier.done_early.all(date => later.is_done_with(date))
  })

  made_once = after.routes.all_new_values(
    before.routes,
    it => it.origin,
    it => is_first_for(it, before, after),
  )
    and after.rides.all_new_values(
      before.rides,
      it => it.origin,
      it => is_first_for(it, before, after),
    )

  tx.guard_rule("a commute makes each day at most once", days_stay_done and made_once)

  refusals_spread = after.commutes.all_changes(before.commutes, (id, was, now) => {
    (earlier, later) = (was else return true, now else return true)
    earlier.refused == later.refused
      or (later.refused.first_items(earlier.refused.size) == earlier.refused
        and after.rides_from(id).all(ride_id => after.has_commutes_refusals(after.ride(ride_id))))
  })

  refusals_inherited = after.rides.all_changes(before.rides, (_, was, now) => {
    was is not none or after.has_commutes_refusals(now else return true)
  })

  tx.guard_rule(
    "a refusal for always covers all of that commute's rides",
    refusals_spread and refusals_inherited,
  )
}

// Whether a new trip is its day's only one, and its commute now counts that day as done.
fn is_first_for(origin: Origin?, before: State, after: State) -> Bool {
  day = origin else return true
  trips = after.routes_from(day.commute).count(id => after.route(id).origin == origin)
    + after.rides_from(day.commute).count(id => after.ride(id).origin == origin)
  trips == 1 and after.is_done_with(day) and not before.is_done_with(day)
}

fn State.is_done_with(self, day: Origin) -> Bool {
  @commutes.get(day.commute) is some(commute) and commute.is_done_with(day.date)
}

fn State.has_commutes_refusals(self, ride: Ride) -> Bool {
  origin = ride.origin else return true
  commute = @commutes.get(origin.commute) else return true
  commute.refused.all(name => ride.refused.has(name))
}

fn guard_away(before: State, after: State, edit tx: Tx) {
  set_by_owner = after.commutes.all_changes(before.commutes, (_, was, now) => {
    (earlier, later) = (was else return true, now else return true)
    earlier.away == later.away or later.owner.id == tx.user_id
  })

  tx.guard_rule("only its owner changes when a commute is away", set_by_owner)

  none_left = after.commutes.all_changes(before.commutes, (id, was, now) => {
    was?.away == now?.away or not after.has_trips_while_away(id, tx.now)
  })

  none_made = after.routes.all_new_values(
    before.routes,
    it => it.origin,
    it => not after.is_away(it),
  ) and after.rides.all_new_values(before.rides, it => it.origin, it => not after.is_away(it))

  tx.guard_rule("a commute has no trip still to set off while it's away", none_left and none_made)
}

fn guard_regulars(before: State, after: State, edit tx: Tx) {
  by_accepting = after.regulars.all_changes(before.regulars, (pair, was, now) => {
    if now is none { return true }
    was is none and after.rides_from(pair.riding).any(id => {
      route_id = after.ride(id).seat() else return false
      before.rides.get(id)?.is_proposed_to(route_id) == true
        and after.routes.get(route_id) is some(route)
        and route.driver.id == tx.user_id
        and route.origin?.commute == pair.driving
    })
  })

  tx.guard_rule("only a driver makes a regular, by accepting one of their rides", by_accepting)

  pairs_have_commutes = after.regulars.all_changes(before.regulars, (pair, _, now) => {
    now is none or (after.commutes.has(pair.driving) and after.commutes.has(pair.riding))
  })

  none_left_behind = after.commutes.all_changes(before.commutes, (id, _, now) => {
    now is not none or after.regulars_of(id).is_empty()
  })

  tx.guard_rule("a regular goes with either commute", pairs_have_commutes and none_left_behind)

  rides_served = after.rides.all_changes(before.rides, (_, _, now) => {
    not after.is_left_out_anywhere(now else return true, tx.now)
  })

  cars_offered = after.routes.all_changes(before.routes, (id, _, now) => {
    route = now else return true
    not after.regular_rides(id)
      .any(ride_id => after.is_left_out(after.ride(ride_id), route, tx.now))
  })

  pairs_served = after.regulars.all_changes(before.regulars, (pair, _, _) => {
    not after.rides_from(pair.riding).any(id => after.is_left_out_anywhere(after.ride(id), tx.now))
  })

  tx.guard_rule(
    "a regular never goes without a seat that their driver's car could give them",
    rides_served and cars_offered and pairs_served,
  )
}

// Whether a ride is without a seat that this route could give it as a regular.
fn State.is_left_out(self, ride: Ride, route: Route, now: Moment) -> Bool {
  ride.needs_car()
    and not ride.has_refused(route)
    and route.car.fit(ride.journey, now) is not none
    and @is_regular(ride, route)
}

fn State.is_left_out_anywhere(self, ride: Ride, now: Moment) -> Bool {
  origin = ride.origin else return false
  ride.needs_car() and @regulars_of(origin.commute).any(pair => {
    @routes_from(pair.driving).any(id => @is_left_out(ride, @route(id), now))
  })
}
