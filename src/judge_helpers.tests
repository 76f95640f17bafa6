// What the random_*.tests that call the matching code share: their places, and a slow, plain
// reading of the spec to judge by. Of the planner's code, it uses only `distance`.
import random
import ./car { Car, Journey, Offer }
import ./geo { Coordinates, distance, Point }
import ./state { Route, State }

// Everything comes from a few values, so that people compete for seats and costs tie.
pub type Few = Int where 0 <= it <= 3
pub data Spot { east: Few, north: Few }

pub fn Spot.point(self) -> Point {
  Point(Coordinates { lat: 51.0 + F64(@north) / 100.0, lon: F64(@east) / 100.0 })
}

pub fn any_spot(edit rng: random.Rng) -> Spot { Spot { east: rng.below(4), north: rng.below(4) } }

// Someone who leaves comes back as a new member, so person 3 is "3.0" and then "3.1".
pub fn person_of(member: Str) -> Str { member.cut('.').0 }

// The judge's own list of each ride's id, with a person who mustn't be asked about it again.
pub type Refusals = List<(Text, Text)>

pub fn is_refused(refusals: Refusals, ride_id: Str, route: Route) -> Bool {
  refusals.any(((id, person)) => id == ride_id and person == person_of(route.driver.id))
}

pub fn driven(points: [Point]) -> Int {
  var total = 0
  for i in 1..points.size { total += distance(points[i - 1], points[i]) }
  total
}

// The least that a journey adds to a car's drive, or none if the car can't take it.
pub fn cost(state: State, car: Car, journey: Journey, now: Moment) -> Int? {
  if car.riders.size >= car.offer.seats { return none }
  windows = car.riders.map(rider => state.ride(rider.ride).journey.window) + [car.offer.window]
  if car.departure.latest < now { return none }  // It has gone.
  all = windows + [journey.window]
  if all.any(a => a.latest < now or all.any(b => a.latest < b.earliest)) { return none }

  points = car.stops.map(stop => stop.at)
  var lengths = List<Int>()
  for i in 1..points.size {
    for j in i..points.size {
      var longer = copy points
      longer.insert(j, journey.drop_off)
      longer.insert(i, journey.pickup)
      lengths.push(driven(longer))
    }
  }

  shortest = try lengths.min()
  if shortest - driven(car.offer.waypoints) > car.offer.max_detour { return none }
  shortest - driven(points)
}

pub fn asked_about(state: State, route_id: Str) -> Int {
  state.rides.all().values().count(ride => ride.status is :proposed(p) and p.route == route_id)
}

// What a ride would add to each car that could still be asked about it, but for these people's.
pub fn choices(
  state: State,
  refusals: Refusals,
  ride_id: Str,
  now: Moment,
  but: [Text] = [],
) -> List<Int> {
  state.routes.all().to_list().filter_map(((id, route)) => {
    is_taken = route.car.riders.size + asked_about(state, id) >= route.car.offer.seats
    if is_taken or is_refused(refusals, ride_id, route) or but.has(person_of(route.driver.id)) {
      none
    } else {
      cost(state, route.car, state.ride(ride_id).journey, now)
    }
  })
}

// A driver has asked for these limits.
pub fn judge_limits(
  before: State,
  state: State,
  route_id: Str,
  seats: Int,
  limit: Int,
  now: Moment,
) {
  (was, car) = (before.route(route_id).car, state.route(route_id).car)
  detour = driven(was.stops.map(stop => stop.at)) - driven(was.offer.waypoints)
  if was.departure.latest < now or seats < was.riders.size or limit < detour {
    expect car == was
    return
  }

  expect car.offer == Offer { ..was.offer, seats, max_detour: limit }
  expect car.riders.first_items(was.riders.size) == was.riders

  // The oldest requests that fit stay, unless they are overdue and another car now has room.
  var free = seats - car.riders.size
  for (id, ride) in before.rides.all().to_list() {
    if not ride.is_proposed_to(route_id) { continue }
    stays = free > 0 and cost(state, car, ride.journey, now) is not none
    if stays { free -= 1 }
    expect state.ride(id).is_proposed_to(route_id) == stays or (stays and ride.is_overdue())
    expect state.ride(id).refused == ride.refused
  }
}

// Once the background has caught up, no ride is kept from a car that could take it.
pub fn judge_line(state: State, refusals: Refusals, now: Moment) {
  for (id, ride) in state.rides.all().to_list() {
    if ride.status is :waiting { expect choices(state, refusals, id, now).is_empty() }
    if ride.status is :proposed(proposal) and proposal.answer_by < now {
      expect choices(state, refusals, id, now, but: ride.asked).is_empty()
    }
  }
}
