// Pairs rides with cars. A ride is proposed to one driver at a time, and waits only while no car
// can take it.
import server/saved_state { Tx }
import ./car { Car, Fit }
import ./state { Proposal, State }
import ./window { longest_window }

// Proposes a ride to the car whose route it lengthens least, or else leaves it waiting. That's
// never the rider's own car, since one member's trips don't overlap.
pub fn search(edit state: State, edit tx: Tx, ride_id: Str) {
  var ride = state.ride(ride_id)
  window = ride.journey.window
  var best: (Text, Fit)? = none
  cars = state.routes.all_by(it => it.departs)
  for row in cars.from(max(window.earliest, tx.now)).through(window.latest + longest_window) {
    car = row.value().car
    fit = car.fit(ride.journey, tx.now) else continue
    if best is some((_, least)) and least.insertion.added <= fit.insertion.added { continue }
    if open_seats(state, row.key(), car) > 0 { best = (row.key(), fit) }
  }

  if best is some((route_id, fit)) { return propose(edit state, edit tx, ride_id, route_id, fit) }
  ride.status = :waiting
  state.rides.put(ride_id, ride)
}

// Proposes waiting rides to a car that may have gained room, with the oldest request first. No
// other car can take them, so this one is their best.
pub fn fill(edit state: State, edit tx: Tx, route_id: Str) {
  car = state.route(route_id).car
  open = open_seats(state, route_id, car)
  if open <= 0 { return }

  var fitting = List<(Text, Fit)>()
  waiting = state.rides.all_by(it => it.waits_until)
  window = car.departure
  for row in waiting.from(max(window.earliest, tx.now)).through(window.latest + longest_window) {
    if car.fit(row.value().journey, tx.now) is some(fit) { fitting.push((row.key(), fit)) }
  }

  fitting.sort_by(((id, _)) => id[..])  // Ids are made in order.
  for (ride_id, fit) in fitting.first_items(open) {
    propose(edit state, edit tx, ride_id, route_id, fit)
  }
}

// A driver is never asked about more riders than they have seats for. Otherwise the best car would
// get every request, while others stood empty.
fn open_seats(state: State, route_id: Str, car: Car) -> Int {
  car.free_seats() - state.rides.count_by(it => it.proposed_to, route_id)
}

fn propose(edit state: State, edit _tx: Tx, ride_id: Str, route_id: Str, fit: Fit) {
  var ride = state.ride(ride_id)
  ride.status = :proposed(Proposal { route: route_id, answer_by: fit.departure.latest })
  state.rides.put(ride_id, ride)
}
