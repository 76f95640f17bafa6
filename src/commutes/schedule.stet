// Turns each day of a commute into an ordinary trip, when it falls due.
import server/saved_state { Tx }
import ../car { Car }
import ../matching
import ../state { Commute, Origin, Ride, Route, State }
import ../trips
import ./warnings
import ./weekly { Day, oldest_open_date }

// Makes all of a commute's days that are due.
pub fn catch_up(edit state: State, edit tx: Tx, id: Str) {
  claim state.grows_from(old state, tx.now)

  while state.commute(id).due_at() <= tx.now { make_next(edit state, edit tx, id) }
}

// Runs in the background. It moves on by just one date, even if the commute doesn't run then. So
// after downtime all commutes catch up in step, and each day's routes are made ahead of its rides.
pub fn make_next(edit state: State, edit tx: Tx, id: Str) {
  claim state.grows_from(old state, tx.now)

  if state.commute(id).plan is :driving(_) { return make_routes(edit state, edit tx, id) }
  ride_id = add_next_trip(edit state, edit tx, id) else return
  matching.seat_regulars(edit state, edit tx, [ride_id])
  matching.search_if_unseated(edit state, edit tx, ride_id)
}

// A new route seats its regulars before anyone is proposed to it.
fn make_routes(edit state: State, edit tx: Tx, id: Str) {
  claim state.grows_from(old state, tx.now)

  var route_ids = List<Text>()
  for driving in due_together(state, id) {
    invariant state.grows_from(old state, tx.now)

    route_id = add_next_trip(edit state, edit tx, driving) else continue
    for pair in state.regulars_of(driving) {
      add_early_rides(edit state, edit tx, pair.riding, route_id)
    }

    route_ids.push(route_id)
  }

  rides = Set.of(route_ids.flat_map(route_id => state.regular_rides(route_id))).keys()
  matching.seat_regulars(edit state, edit tx, rides)
  for route_id in route_ids {
    matching.fill_car_and_vacancies(edit state, edit tx, route_id)
  }
}

// Other writers wait for a change, so it takes on no more routes once it has this many of them, or
// of their regulars.
const routes_per_change = 20
const regulars_per_change = 400

// A driver's commute, and those that fall due at the same moment and are linked to it by regulars.
// If their routes were made one by one, a regular would take the first car and not the best.
fn due_together(state: State, id: Str) -> List<Text> {
  due_at = state.commute(id).due_at()
  var group: List<Text> = [id], done = 0, regulars = state.regulars_of(id).size
  while done < group.size {
    for pair in state.regulars_of(group[done]).flat_map(own => state.regulars_of(own.riding)) {
      if group.has(pair.driving) or state.commute(pair.driving).due_at() != due_at { continue }
      if group.size >= routes_per_change or regulars >= regulars_per_change {
        return group.sorted()
      }

      group.push(pair.driving)
      regulars += state.regulars_of(pair.driving).size
    }

    done += 1
  }

  group.sorted()
}

// Moves a commute on by one date, and returns the id of that day's trip if it makes one.
fn add_next_trip(edit state: State, edit tx: Tx, id: Str) -> Text? {
  claim state.grows_from(old state, tx.now)

  commute = state.commute(id)
  following = commute.next.date.plus_days(1) else panic("the year is before 10000")
  next = commute.weekly.day(max(following, oldest_open_date(tx.now)))
  done_early = commute.done_early.filter(date => next.date <= date)
  state.commutes.put(id, Commute { ..commute, next, done_early })
  if not commute.wants(commute.next.date) { return none }
  add_trip(edit state, edit tx, id, commute, commute.next)
}

// Makes a regular's rides that share a moment with their driver's route.
fn add_early_rides(edit state: State, edit tx: Tx, id: Str, route_id: Str) {
  claim state.grows_from(old state, tx.now)

  window = state.route(route_id).car.offer.window
  for day in state.commute(id).weekly.days_between(window.earliest, window.latest) {
    invariant state.grows_from(old state, tx.now)

    var commute = state.commute(id)
    if not commute.wants(day.date) { continue }
    commute.done_early.push(day.date)
    _ = add_trip(edit state, edit tx, id, commute, day)
    state.commutes.put(id, commute)
  }
}

// Gives a rider's commute the rides and the seats that its drivers' routes call for. The background
// searches for any new ride that gets no seat.
pub fn serve_regular(edit state: State, edit tx: Tx, id: Str) {
  claim state.grows_from(old state, tx.now)

  for pair in state.regulars_of(id) {
    invariant state.grows_from(old state, tx.now)

    for route_id in state.routes_from(pair.driving) {
      add_early_rides(edit state, edit tx, id, route_id)
    }
  }

  matching.seat_regulars(edit state, edit tx, state.rides_from(id))
}

// Returns the new trip's id, or none if the day is skipped. The caller sees to its matching.
fn add_trip(edit state: State, edit tx: Tx, id: Str, commute: Commute, day: Day) -> Text? {
  claim state.grows_from(old state, tx.now)

  trips.check_new(state, commute.owner.id, day.window, tx.now) catch _ { return none }
  (trip_id, origin) = (tx.new_id(), Origin { commute: id, date: day.date })
  match commute.plan {
    :driving(plan) => state.routes.insert(trip_id, Route {
      driver: commute.owner,
      car: Car(plan.offer(day.window)),
      origin,
    })
    :riding(plan) => state.rides.insert(trip_id, Ride {
      rider: commute.owner.id,
      journey: plan.journey(day.window),
      status: :searching(tx.now),
      refused: commute.refused,
      origin,
      warn_at: warnings.time_for(day.window, tx.now),
    })
  }

  trip_id
}
