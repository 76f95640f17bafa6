// Posts random bursts of cars for a line of overdue rides, with no pause for the background. A
// slow, plain model then says who gets the room that's left behind, and the work has to be in
// proportion.
import random
import server/saved_state
import ./car { Car, Journey, Offer }
import ./geo { Coordinates, Point }
import ./identity { Identity }
import ./judge_helpers { any_spot, cost }
import ./matching
import ./state { Ride, Route, State }
import ./window { Window }

fn morning() -> Window {
  Window { earliest: Moment.epoch(), latest: Moment.epoch() + 10m }
}

// Every proposal that was made at the epoch is overdue by then.
fn later() -> Moment { Moment.epoch() + 6m }

fn post_cars(edit state: State, count: Int, now: Moment, edit rng: random.Rng) {
  var tx = saved_state.fake_tx("", now)
  for _ in 0..count {
    id = state.routes.size().zero_pad(4)
    waypoints: List<Point> = [any_spot(edit rng).point(), any_spot(edit rng).point()]
    offer = Offer { waypoints, window: morning(), seats: 1 + rng.below(3), max_detour: 5_000 }
    state.routes.insert(id, Route { driver: Identity { id, address: id }, car: Car(offer) })
    matching.fill_car_and_vacancies(edit state, edit tx, id)
  }
}

// Some tenths of them are too far away for any car, so the line has to be searched past them.
fn ask_for_rides(edit state: State, count: Int, tenths: Int, edit rng: random.Rng) {
  var tx = saved_state.fake_tx("", Moment.epoch())
  far_away = Point(Coordinates { lat: 0.0, lon: 0.0 })
  for i in 0..count {
    id = i.zero_pad(4)
    pickup = if rng.below(10) < tenths { far_away } else { any_spot(edit rng).point() }
    journey = Journey { pickup, drop_off: any_spot(edit rng).point(), window: morning() }
    state.rides.insert(id, Ride { rider: "rider {id}", journey, status: :waiting })
    matching.search(edit state, edit tx, id)
  }
}

// Each ride's car, once the oldest in line that can move has taken its best, again and again.
fn expected_cars(state: State) -> List<Text?> {
  (rides, routes) = (state.rides.all().values(), state.routes.all().to_list())
  var cars = rides.map(ride => ride.car())
  var room =
    Map.of(routes, ((id, route)) => (id, route.car.offer.seats - cars.count(it => it == id)))
  var wanted = rides.map(
    ride => routes
      .filter_map(((id, route)) => {
        if not ride.is_in_line() or ride.asked.has(route.driver.id) { return none }
        (try cost(state, route.car, ride.journey, later()), id)
      })
      .sorted()
  )

  while wanted.find_where(ranks => ranks.any(it => room.get(it.1) != 0)) is some(at) {
    (_, best) = wanted[at].first_where(it => room.get(it.1) != 0) else panic("it was just found")
    if cars[at] is some(left) { room.increment(left) }
    room.get_or_insert(best, 0) -= 1
    cars[at] = best
    wanted[at].clear()
  }

  cars
}

fn line_length(state: State) -> Int { state.rides.all().values().count(ride => ride.is_in_line()) }

test "after any burst of cars, the line moves in order, and many rides to a change" (seed: u32) {
  set_time_limit(5m)
  var state = State {}, rng = random.new(seed), tx = saved_state.fake_tx("", later())
  cars = 1 + rng.below(80)
  post_cars(edit state, cars, Moment.epoch(), edit rng)
  ask_for_rides(edit state, cars * (2 + rng.below(5)), rng.below(8), edit rng)
  for id in state.rides.all().keys() { matching.search_again(edit state, edit tx, id) }
  post_cars(edit state, 1 + rng.below(cars), later(), edit rng)

  expected = expected_cars(state)
  in_line = line_length(state)
  var changes = 0
  while state.vacancies.all().keys().first() is some(id) {
    before = line_length(state)
    matching.keep_filling_vacancies(edit state, edit tx, id)
    changes += 1

    // Other writers wait for each change.
    expect before - line_length(state) <= 20
  }

  expect state.rides.all().values().map(ride => ride.car()) == expected
  moved = in_line - line_length(state)
  expect changes <= 2 + moved / 5
}
