// Regulars, who ride in the cars of a driver's commute without being proposed.
part of matching

// Accepts a ride, and makes its commute a regular of the route's.
pub fn accept_always(edit state: State, edit tx: Tx, route_id: Str, ride_id: Str) {
  claim if succeeds { state.keeps_rules(old state, tx.now) }

  pair = Pair {
    riding: commute_of(state, proposed_ride(state, route_id, ride_id).origin),
    driving: commute_of(state, state.route(route_id).origin),
  }

  if not state.regulars.has(pair) { state.regulars.insert(pair, Regular { order: tx.new_id() }) }
  spec paired = state
  accept(edit state, edit tx, route_id, ride_id)
  prove state.grows_from(paired, tx.now)
  schedule.serve_regular(edit state, edit tx, pair.riding)
  prove state.keeps_rules(paired, tx.now)
}

fn commute_of(state: State, origin: Origin?) -> Text {
  if origin is some(day) and state.commutes.has(day.commute) { return day.commute }
  fail error.conflict("Only a commute's trips can be answered for always.", code: "not_a_commute")
}

// Seats each of these rides that a regular driver's car can take. Call it in any change that could
// make that so, and before anyone is proposed: for a ride that's new or has lost its seat, and for
// the `regular_rides` of a car that's new or has lost a rider.
pub fn seat_regulars(edit state: State, edit tx: Tx, ride_ids: [Text]) {
  claim state.keeps_rules(old state, tx.now)
  claim state.has_trips_of(old state)
  claim heeds_refusals(state, old state)

  var joined = List<Text>(), with_room = List<Text>()
  var choices = ride_ids.filter_map(id => choose(state, id, regular_cars(state, id), tx.now))
  while next_choice(choices) is some(next) {
    invariant state.keeps_rules(old state, tx.now)
    invariant state.has_trips_of(old state)
    invariant heeds_refusals(state, old state)

    Choice { ride: ride_id, route: route_id, .. } = next
    if state.ride(ride_id).status is :proposed(proposal) { with_room.push_unique(proposal.route) }
    joined.push_unique(route_id)

    // allow(slow-guard): It's a few lookups.
    seat_regular(edit state, edit tx, route_id, ride_id)

    // A car that a ride didn't fit still doesn't, with one more rider.
    choices = choices.filter_map(choice => {
      if not choice.fitting.has(route_id) { return choice }
      choose(state, choice.ride, choice.fitting, tx.now)
    })
  }

  // This waits until now, since a regular who left a proposal may have made room for another.
  for route_id in joined {
    invariant state.keeps_rules(old state, tx.now)
    invariant state.has_trips_of(old state)

    if trim_proposals(edit state, route_id, tx.now) { with_room.push_unique(route_id) }
  }

  for route_id in with_room { fill_car_and_vacancies(edit state, edit tx, route_id) }
}

// A ride's best car among those of its regular drivers, and its place in that driver's order.
// `fitting` has the same two for each of their cars that it fits.
data Choice { ride: Text, route: Text, order: Text, fitting: Map<Text, Text> }

// Regulars go in the order accepted. But one is held back while an earlier regular of that car,
// who would rather have another, may yet need it.
fn next_choice(choices: [Choice]) -> Choice? {
  var earliest = Map<Text, Text>()
  for choice in choices {
    for route_id, order in choice.fitting {
      if order < earliest.get_or_insert(route_id, order) { earliest[route_id] = order }
    }
  }

  choices.min_by(choice => (earliest.get(choice.route) != choice.order, choice.order[..]))
}

// The routes of a ride's regular drivers, with its place in each one's order.
fn regular_cars(state: State, ride_id: Str) -> Map<Text, Text> {
  var cars = Map<Text, Text>()
  origin = state.ride(ride_id).origin else return cars
  for pair in state.regulars_of(origin.commute) {
    Regular { order } = state.regulars.get(pair) else panic("it has just been listed")
    for route_id in state.routes_from(pair.driving) { cars[route_id] = order }
  }

  cars
}

// Open proposals don't count against a car's room here, since regulars go ahead of them.
fn choose(state: State, ride_id: Str, cars: Map<Text, Text>, now: Moment) -> Choice? {
  ride = state.ride(ride_id)
  if not ride.needs_car() { return none }

  var ranks = List<(Rank, Text)>(), fitting = Map<Text, Text>()
  for route_id, order in cars {
    route = state.route(route_id)
    if ride.has_refused(route) { continue }
    fit = route.car.fit(ride.journey, now) else continue
    ranks.push(((fit.insertion.added, route.car.departure.latest, route_id), order))
    fitting[route_id] = order
  }

  ((_, _, best), order) = try ranks.min()
  Choice { ride: ride_id, route: best, order, fitting }
}

// From this long before a ride's window opens, its driver may not look at their route again.
const short_notice = 12h

fn seat_regular(edit state: State, edit tx: Tx, route_id: Str, ride_id: Str) {
  require state.rides.get(ride_id) is some(ride)
    and state.routes.get(route_id) is some(route)
    and ride.needs_car()
    and not ride.has_refused(route)
    and state.is_regular(ride, route)
  claim state.keeps_rules(old state, tx.now)
  claim state.has_trips_of(old state)
  claim heeds_refusals(state, old state)

  // A driver is never left unaware of a new rider in a car that may set off within 12 hours.
  claim if state.routes.row(route_id) is some(Route { car, .. })
      and car.departure.earliest - tx.now <= 12h {
    notices.queue(event: :joined_at_short_notice(route_id, ride_id)) called
  }

  if not put_in_car(edit state, route_id, ride_id, tx.now) {
    panic("it has just been found to fit")
  }

  var seated = state.ride(ride_id)
  seated.note_asked(state.route(route_id))
  if seated.journey.window.earliest - short_notice <= tx.now {
    notices.queue(state, edit tx, :joined_at_short_notice(route_id, ride_id))
    notices.queue(state, edit tx, :confirmed_at_short_notice(route_id, ride_id))
  } else if seated.awaits_mail {
    notices.queue(state, edit tx, :confirmed(route_id, ride_id))
  }

  state.rides.put(ride_id, seated)
}
