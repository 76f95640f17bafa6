// These tests break each rule in `State.rules` on purpose. The routes never do, so nothing else
// would notice if a rule were weakened or removed.
import ./car { Offer }
import ./geo { Coordinates, Point }
import ./window { Window }

fn at(lon: F64) -> Point { Point(Coordinates { lat: 0.0, lon }) }

fn hour(number: Int) -> Window {
  Window { earliest: Moment.epoch() + 1h * number, latest: Moment.epoch() + 1h * number + 30m }
}

fn route_of(driver: Str, window: Window = hour(8), seats: Int = 2) -> Route {
  offer = Offer { waypoints: [at(0.0), at(0.2)], window, seats, max_detour: 1_000 }
  Route { driver, car: Car(offer) }
}

fn ride_of(rider: Str, window: Window = hour(8)) -> Ride {
  Ride { rider, journey: Journey { pickup: at(0.05), drop_off: at(0.2), window }, status: :waiting }
}

// Dan has a route, and Ann has asked for a ride.
fn example() -> State {
  var state = State {}
  state.routes.insert("dan's", route_of("dan"))
  state.rides.insert("ann's", ride_of("ann"))
  state
}

// Returns the name of the rule that stops `user_id` making this edit to the example, or else "".
fn broken_by(user_id: Str, make_edit: fn(edit State)) -> Text {
  before = example()
  var after = copy before, tx = saved_state.fake_tx(user_id, Moment.epoch())
  make_edit(edit after)
  saved_state.run_rules(before, after, edit tx)
  if tx.broken_rule is some(rule) { "{rule.text()}" } else { "" }
}

test "only its driver posts or withdraws a route, and its terms stay" {
  rule = "only its driver posts or withdraws a route, and its terms stay"
  expect broken_by("dan", state => state.routes.remove("dan's")) == ""
  expect broken_by("bo", state => state.routes.remove("dan's")) == rule
  expect broken_by("bo", state => state.routes.insert("new", route_of("dan", hour(17)))) == rule
  expect broken_by("bo", state => state.routes.put("dan's", route_of("bo"))) == rule
  expect broken_by("dan", state => state.routes.put("dan's", route_of("dan", seats: 3))) == rule
}

test "only its rider asks for or cancels a ride, and its journey stays" {
  rule = "only its rider asks for or cancels a ride, and its journey stays"
  expect broken_by("ann", state => state.rides.remove("ann's")) == ""
  expect broken_by("dan", state => state.rides.remove("ann's")) == rule
  expect broken_by("bo", state => state.rides.insert("new", ride_of("ann", hour(17)))) == rule
  expect broken_by("bo", state => state.rides.put("ann's", ride_of("bo"))) == rule
  expect broken_by("ann", state => state.rides.put("ann's", ride_of("ann", hour(9)))) == rule
}
