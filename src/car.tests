import ./geo { Coordinates }

// Places and times come from a few values, so that they often coincide.
type Step = Int where -4 <= it <= 4
type Minute = Int where 0 <= it <= 60

fn at(east: Step, north: Step = 0) -> Point {
  Point(Coordinates { lat: F64(north) / 100.0, lon: F64(east) / 100.0 })
}

fn minute(number: Minute) -> Moment { Moment.epoch() + 1m * number }

fn between(a: Minute, b: Minute) -> Window {
  Window { earliest: minute(min(a, b)), latest: minute(max(a, b)) }
}

fn car_with(seats: Seats = 2, max_detour: DetourLimit = 5_000) -> Car {
  Car(Offer { waypoints: [at(-4), at(0), at(4)], window: between(10, 50), seats, max_detour })
}

fn rider(ride: Str, pickup: Point, drop_off: Point, window: Window = between(0, 60)) -> Rider {
  Rider { ride, journey: Journey { pickup, drop_off, window } }
}

test "a car takes riders until its seats are full" {
  var car = car_with(seats: 2)
  expect car.seat(rider("ann", at(-3), at(3)), minute(0))
  expect car.seat(rider("bo", at(-2), at(-1)), minute(0))
  expect not car.seat(rider("cy", at(-4), at(4)), minute(0))
  expect car.stops.map(stop => stop.purpose) == [
    :waypoint,
    :pickup("ann"),
    :pickup("bo"),
    :drop_off("bo"),
    :waypoint,
    :drop_off("ann"),
    :waypoint,
  ]
}

test "a detour may reach the limit, but not pass it by a meter" {
  ann = rider("ann", at(-2, 2), at(4))
  var car = car_with()
  expect car.seat(ann, minute(0)) and car.detour == 1_843
  expect car_with(max_detour: 1_843).fit(ann.journey, minute(0)) is not none
  expect car_with(max_detour: 1_842).fit(ann.journey, minute(0)) is none
}

test "the limit is for all of the riders together" {
  (ann, bo) = (rider("ann", at(-2, 2), at(4)), rider("bo", at(2, -2), at(4)))
  var car = car_with(max_detour: 3_000)
  expect car.fit(bo.journey, minute(0)) is not none
  expect car.seat(ann, minute(0)) and not car.seat(bo, minute(0))
}

test "a car sets off at a time that suits everyone, and hasn't passed" {
  var car = car_with()
  expect car.seat(rider("ann", at(-3), at(3), between(0, 20)), minute(0))
  expect car.departure == between(10, 20)
  expect not car.seat(rider("bo", at(-3), at(3), between(21, 60)), minute(0))
  expect not car.seat(rider("bo", at(-3), at(3), between(20, 60)), minute(21))
  expect car.seat(rider("bo", at(-3), at(3), between(20, 60)), minute(20))
  expect car.departure == between(20, 20)
}

test "when a rider leaves, the others' stops stay, and the car has its room back" {
  (ann, bo) =
    (rider("ann", at(-2, 2), at(4), between(0, 20)), rider("bo", at(-3), at(3), between(15, 60)))
  var car = car_with()
  expect car.seat(ann, minute(0)) and car.seat(bo, minute(0))
  car.unseat("ann", minute(0))
  expect car.stops.map(stop => stop.at) == [at(-4), at(-3), at(0), at(3), at(4)]
  expect (car.free_seats(), car.departure) == (1, between(15, 50))
  expect car.detour == 2  // Bo is on the road, but adds two legs, and each is rounded up.
  car.unseat("bo", minute(0))
  expect car == car_with()
}

test "a car that has set off takes nobody else, even if its rider cancels" {
  var car = car_with()
  expect car.seat(rider("ann", at(-3), at(3), between(0, 20)), minute(0))
  car.unseat("ann", minute(21))
  expect not car.seat(rider("bo", at(-3), at(3)), minute(21))
}

test "a car's limits can come down to what its riders use, and no further" {
  var car = car_with(seats: 3)
  expect car.seat(rider("ann", at(-2, 2), at(4), between(0, 20)), minute(0))
  expect car.seat(rider("bo", at(-4), at(4)), minute(0))
  before = copy car
  expect car.set_limits(1, 9_000) fails InUse.seats
  expect car.set_limits(4, 1_842) fails InUse.detour
  expect car == before

  car.set_limits(2, 1_843)
  expect (car.free_seats(), car.offer.max_detour) == (0, 1_843)
  car.set_limits(3, 5_000)
  expect car == before
}
