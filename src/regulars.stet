// Regulars, who ride in the cars of a driver's commute without being proposed.
part of matching

// Accepts a ride, and makes its commute a regular of the route's.
pub fn accept_always(edit state: State, edit tx: Tx, route_id: Str, ride_id: Str) -> Pair {
  accept(edit state, edit tx, route_id, ride_id)
  pair = Pair {
    driving: commute_of(state, state.route(route_id).origin),
    riding: commute_of(state, state.ride(ride_id).origin),
  }

  if not state.regulars.has(pair) { state.regulars.insert(pair, Regular { order: tx.new_id() }) }
  pair
}

fn commute_of(state: State, origin: Origin?) -> Text {
  if origin is some(day) and state.commutes.has(day.commute) { return day.commute }
  fail error.conflict("Only a commute's trips can be answered for always.", code: "not_a_commute")
}
