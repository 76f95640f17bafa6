// Brings what an older build saved up to date, before any request is served.
import server/rules
import ./commutes/away
import ./state { database, State }

// Each has at most 20 rides, so this keeps one change to under 10,000 rows.
const routes_per_change = 400

pub fn run() {
  add_addresses()
  clean_up_days_away()
}

fn add_addresses() {
  saved = database.state()
  ids = saved.routes.all()
    .keys()
    .filter(id => lacks_address(saved, id) or is_missing_from_asked(saved, id))

  for some_ids in ids.chunks(routes_per_change) {
    database.change(rules.no_caller(), (state, tx) => {
      for id in some_ids {
        // A driver who has left can be shown nothing, and their route is about to be removed.
        driver = tx.members.get(state.route(id).driver.id) else continue
        add_address(edit state, id, driver.name)
      }
    })
  }
}

// The oldest builds kept no address on a route.
fn lacks_address(state: State, route_id: Str) -> Bool {
  state.route(route_id).driver.address is none
}

// Later ones left it out of a ride's `asked` if that had another much like it.
fn is_missing_from_asked(state: State, route_id: Str) -> Bool {
  route = state.route(route_id)
  shown_to(state, route_id).any(id => not state.ride(id).has_asked(route))
}

fn shown_to(state: State, route_id: Str) -> List<Text> {
  state.route(route_id).car.riders.map(rider => rider.ride) + state.proposals_to(route_id)
}

// Gives a route its driver's address, and lists that on the rides whose pickups they can see.
fn add_address(edit state: State, route_id: Str, address: Str) {
  var route = state.route(route_id)
  route.driver.address = address
  for ride_id in shown_to(state, route_id) {
    var ride = state.ride(ride_id)
    ride.note_asked(route)
    state.rides.put(ride_id, ride)
  }

  state.routes.put(route_id, route)
}

// Setting a day as away used to leave its trip, if the window had opened.
fn clean_up_days_away() {
  (saved, now) = (database.state(), Clock.now())
  for id in saved.commutes.all().keys().filter(id => saved.has_trips_while_away(id, now)) {
    database.change(rules.no_caller(), (state, tx) => {
      away.remove_trips(edit state, edit tx, id)
    })
  }
}
