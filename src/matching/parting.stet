// Keeps a driver from all of a commute's rides, at either side's word.
part of matching

pub type Side = driver | rider

// A refusal, for the ride's whole commute.
pub fn refuse_always(edit state: State, edit tx: Tx, route_id: Str, ride_id: Str, side: Side) {
  claim state.keeps_rules(old state, tx.now)

  route = state.routes.get(route_id) else fail no_proposal()
  if side is :rider and state.ride(ride_id).seat() == route_id {
    if route.car.departure.has_passed(tx.now) { fail window_passed() }
  } else {
    _ = proposed_ride(state, route_id, ride_id)
  }

  riding = commute_of(state, state.ride(ride_id).origin)
  part_ways(edit state, edit tx, riding, route.driver, side)
}

// The owner of the commute `id` ends its regular with the commute `other`, whose owner is told.
pub fn end_regular(edit state: State, edit tx: Tx, id: Str, other: Str) {
  claim state.keeps_rules(old state, tx.now)

  pair = error.found(state.regulars_of(id).first_where(it => it.other_than(id) == other))
  notices.queue(state, edit tx, :parted(notices.Parting { by: tx.user_id, commute: other }))
  side: Side = if pair.driving == id { :driver } else { :rider }
  part_ways(edit state, edit tx, pair.riding, state.commute(pair.driving).owner, side)
}

fn part_ways(edit state: State, edit tx: Tx, riding: Str, driver: Identity, side: Side) {
  claim state.keeps_rules(old state, tx.now)

  (commute, keys) = (state.commute(riding), driver.refusal_keys())
  state.commutes.put(riding, Commute { ..commute, refused: commute.refused + keys })
  for pair in state.regulars_of(riding) {
    if state.commute(pair.driving).owner.is_refused_by(keys) { state.regulars.remove(pair) }
  }

  var ride_ids = List<Text>(), route_ids = List<Text>()
  for ride_id in state.rides_from(riding) {
    note_refusal(edit state, ride_id, driver)
    route_id = leave_driver(edit state, edit tx, ride_id, keys, side) else continue
    ride_ids.push(ride_id)
    route_ids.push_unique(route_id)
  }

  seat_regulars(edit state, edit tx, route_ids.flat_map(id => state.regular_rides(id)) + ride_ids)
  for ride_id in ride_ids {
    invariant state.keeps_rules(old state, tx.now)

    search_if_unseated(edit state, edit tx, ride_id)
  }

  for route_id in route_ids { trim_and_refill(edit state, edit tx, route_id) }
}

// Takes a ride from its car if these keys refuse its driver, and returns the route's id. Only a
// rider gives up a seat, and only until the car sets off.
fn leave_driver(edit state: State, edit tx: Tx, ride_id: Str, keys: [Text], side: Side) -> Text? {
  claim state.shrinks_from(old state, tx.now)

  ride = state.ride(ride_id)
  route_id = try ride.car()
  route = state.route(route_id)
  if not route.driver.is_refused_by(keys) { return none }
  if ride.status is :proposed(_) {
    state.set_status(ride_id, :searching(tx.now))
  } else {
    if side is :driver or route.car.departure.has_passed(tx.now) { return none }
    give_up_seat(edit state, edit tx, route_id, ride_id)
  }

  route_id
}
