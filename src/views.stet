// What clients are sent. These have their own types, so that a field that's added to a stored row
// isn't shown by accident.
import json { Json }
import ./car { Car, Journey }
import ./geo { Coordinates }
import ./itinerary { Stop }
import ./state { Ride, Route, State }
import ./window { Window }

pub data SeatCount is Json { total: Int, taken: Int, free: Int }

pub fn seats(car: Car) -> SeatCount {
  SeatCount { total: car.offer.seats, taken: car.riders.size, free: car.free_seats() }
}

// ## For a route's driver

type StopKind = waypoint | pickup | drop_off
data StopView { kind: StopKind, at: Coordinates, ride: Text? }

pub type RouteView {
  id: Text,
  window: Window,
  departure: Window,
  seats: SeatCount,
  max_detour_m: Int,
  detour_m: Int,
  stops: List<StopView>,
}

pub RouteView is Json

pub fn route(id: Str, shown: Route) -> RouteView {
  car = shown.car
  RouteView {
    id,
    window: car.offer.window,
    departure: car.departure,
    seats: seats(car),
    max_detour_m: car.offer.max_detour,
    detour_m: car.detour,
    stops: car.stops.map(stop_view),
  }
}

fn stop_view(stop: Stop) -> StopView {
  at = stop.at.coordinates()
  match stop.purpose {
    :waypoint => StopView { kind: :waypoint, at, ride: none }
    :pickup(id) => StopView { kind: :pickup, at, ride: id }
    :drop_off(id) => StopView { kind: :drop_off, at, ride: id }
  }
}

// ## For a rider

type RideStatus = waiting | proposed

// A rider isn't shown the car's stops, which are where the driver and the other riders live.
data CarView { route: Text, departure: Window, seats: SeatCount }

pub type RideView {
  id: Text,
  pickup: Coordinates,
  drop_off: Coordinates,
  window: Window,
  status: RideStatus,
  car: CarView?,
}

pub RideView is Json

pub fn ride(state: State, id: Str, shown: Ride) -> RideView {
  (status, car): (RideStatus, CarView?) = match shown.status {
    :waiting => (:waiting, none)
    :proposed(proposal) => (:proposed, car_view(state, proposal.route))
  }

  Journey { pickup, drop_off, window } = shown.journey
  RideView {
    id,
    pickup: pickup.coordinates(),
    drop_off: drop_off.coordinates(),
    window,
    status,
    car,
  }
}

fn car_view(state: State, route_id: Str) -> CarView {
  car = state.route(route_id).car
  CarView { route: route_id, departure: car.departure, seats: seats(car) }
}
