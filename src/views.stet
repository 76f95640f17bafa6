// What clients are sent. These have their own types, so that a field that's added to a stored row
// isn't shown by accident.
import json { Json }
import server/members { Members }
import ./car { Car, Journey }
import ./commutes/weekly { Away, Weekly }
import ./geo { Coordinates }
import ./itinerary { Stop }
import ./state { Commute, Ride, Route, State }
import ./window { Window }

pub data SeatCount is Json { total: Int, taken: Int, free: Int }

pub fn seats(car: Car) -> SeatCount {
  SeatCount { total: car.offer.seats, taken: car.riders.size, free: car.free_seats() }
}

// It's none for the moment between a member's leaving and the removal of their rows.
fn email_of(members: Members, id: Str) -> Text? { members.get(id)?.name }

// ## For a route's driver

// All that a view of a route is made from. `riders` has each seated ride's id and its rider's.
pub data OwnRoute {
  id: Text,
  commute: Text?,
  car: Car,
  riders: List<(Text, Text)>,
  proposed: List<ProposedRide>,
}

// This leaves out which other drivers have been asked.
pub data ProposedRide { id: Text, rider: Text, journey: Journey, answer_by: Moment }

type StopKind = waypoint | pickup | drop_off
data StopView { kind: StopKind, at: Coordinates, ride: Text? }
data RiderView { ride: Text, email: Text? }

// `added_m` is what accepting it now would add to the route.
data ProposalView {
  ride: Text,
  email: Text?,
  pickup: Coordinates,
  drop_off: Coordinates,
  added_m: Int,
  departure: Window,
  answer_by: Moment,
}

pub type RouteView {
  id: Text,
  commute: Text?,
  window: Window,
  departure: Window,
  seats: SeatCount,
  max_detour_m: Int,
  detour_m: Int,
  stops: List<StopView>,
  riders: List<RiderView>,
  proposals: List<ProposalView>,
}

pub RouteView is Json

pub fn route(members: Members, now: Moment, shown: OwnRoute) -> RouteView {
  OwnRoute { id, commute, car, riders, proposed } = shown
  RouteView {
    id,
    commute,
    window: car.offer.window,
    departure: car.departure,
    seats: seats(car),
    max_detour_m: car.offer.max_detour,
    detour_m: car.detour,
    stops: car.stops.map(stop_view),
    riders: riders.map(((ride_id, rider)) => RiderView {
      ride: ride_id,
      email: email_of(members, rider),
    }),
    proposals: proposed.filter_map((ProposedRide { id: ride_id, rider, journey, answer_by }) => {
      fit = try car.fit(journey, now)  // Its time may have just run out.
      ProposalView {
        ride: ride_id,
        email: email_of(members, rider),
        pickup: journey.pickup.coordinates(),
        drop_off: journey.drop_off.coordinates(),
        added_m: fit.insertion.added,
        departure: fit.departure,
        answer_by,
      }
    }),
  }
}

fn stop_view(stop: Stop) -> StopView {
  at = stop.at.coordinates()
  match stop.purpose {
    :waypoint => StopView { kind: :waypoint, at, ride: none }
    :pickup(id) => StopView { kind: :pickup, at, ride: id }
    :drop_off(id) => StopView { kind: :drop_off, at, ride: id }
  }
}

// ## For a rider

type RideStatus = searching | waiting | proposed | confirmed | departed | expired

// A rider isn't shown the car's stops, which are where the driver and the other riders live.
data CarView { route: Text, driver: Text?, departure: Window, seats: SeatCount, answer_by: Moment? }

pub type RideView {
  id: Text,
  commute: Text?,
  pickup: Coordinates,
  drop_off: Coordinates,
  window: Window,
  status: RideStatus,
  car: CarView?,
  asked: List<Text>,
}

pub RideView is Json

pub fn ride(state: State, members: Members, now: Moment, id: Str, shown: Ride) -> RideView {
  (status, car): (RideStatus, CarView?) = match shown.status {
    :searching(_) => (:searching, none)
    :waiting => (if shown.journey.window.has_passed(now) { :expired } else { :waiting }, none)
    :departed => (:departed, none)
    :proposed(proposal) => (:proposed, car_view(state, members, proposal.route, proposal.answer_by))
    :seated(route_id) => (:confirmed, car_view(state, members, route_id, answer_by: none))
  }

  Journey { pickup, drop_off, window } = shown.journey
  RideView {
    id,
    commute: shown.origin?.commute,
    pickup: pickup.coordinates(),
    drop_off: drop_off.coordinates(),
    window,
    status,
    car,
    asked: shown.asked,
  }
}

fn car_view(state: State, members: Members, route_id: Str, answer_by: Moment?) -> CarView {
  Route { driver, car, .. } = state.route(route_id)
  CarView {
    route: route_id,
    driver: email_of(members, driver.id),
    departure: car.departure,
    seats: seats(car),
    answer_by,
  }
}

// ## For a commute's owner

// `regulars` has the id of each commute that's paired with this one, and its owner's.
pub data OwnCommute { id: Text, commute: Commute, regulars: List<(Text, Text)> }

data RegularView { commute: Text, email: Text? }

pub type CommuteView {
  id: Text,
  waypoints: List<Coordinates>? = none,
  seats: Int? = none,
  max_detour_m: Int? = none,
  pickup: Coordinates? = none,
  drop_off: Coordinates? = none,
  weekly: Weekly,
  away: List<Away>?,
  regulars: List<RegularView>,
}

pub CommuteView is Json

pub fn commute(members: Members, now: Moment, shown: OwnCommute) -> CommuteView {
  away = shown.commute.weekly.unfinished(shown.commute.away, now)
  common = CommuteView {
    id: shown.id,
    weekly: shown.commute.weekly,
    away: if away.is_empty() { none } else { away },
    regulars: shown.regulars.map(((id, owner)) => RegularView {
      commute: id,
      email: email_of(members, owner),
    }),
  }

  match shown.commute.plan {
    :driving(plan) => CommuteView {
      ..common,
      waypoints: plan.waypoints.map(at => at.coordinates()),
      seats: plan.seats,
      max_detour_m: plan.max_detour,
    }
    :riding(plan) => CommuteView {
      ..common,
      pickup: plan.pickup.coordinates(),
      drop_off: plan.drop_off.coordinates(),
    }
  }
}
