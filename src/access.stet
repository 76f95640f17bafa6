// Who may see what. Handlers find rows only through these functions. Someone else's row gets 404,
// as if it didn't exist.
import error
import ./state { Commute, Ride, Route, State }
import ./views { OwnCommute, OwnRoute, ProposedRide, SeatCount }

pub fn own_route(state: State, member: Str, id: Str) -> Route {
  claim if succeeds { result.driver.id == member }

  route = error.found(state.routes.get(id))
  if route.driver.id != member { fail error.not_found() }
  route
}

pub fn own_routes(state: State, member: Str) -> List<OwnRoute> {
  state.routes_of(member).map(id => with_rides(state, id, state.route(id)))
}

// A route's driver may see the rides that it carries, and those that are proposed to it.
pub fn with_rides(state: State, id: Str, route: Route) -> OwnRoute {
  OwnRoute {
    id,
    commute: route.origin?.commute,
    car: route.car,
    riders: route.car.riders.map(rider => (rider.ride, state.ride(rider.ride).rider)),
    proposed: state.proposals_to(id).map(ride_id => proposed_ride(state, ride_id)),
  }
}

fn proposed_ride(state: State, id: Str) -> ProposedRide {
  Ride { rider, journey, status, .. } = state.ride(id)
  :proposed(proposal) = status else panic("it's one of a route's proposals")
  ProposedRide { id, rider, journey, answer_by: proposal.answer_by }
}

pub fn own_ride(state: State, member: Str, id: Str) -> Ride {
  claim if succeeds { result.rider == member }

  ride = error.found(state.rides.get(id))
  if ride.rider != member { fail error.not_found() }
  ride
}

pub fn own_rides(state: State, member: Str) -> List<(Text, Ride)> {
  state.rides_of(member).map(id => (id, state.ride(id)))
}

pub fn own_commute(state: State, member: Str, id: Str) -> Commute {
  claim if succeeds { result.owner.id == member }

  commute = error.found(state.commutes.get(id))
  if commute.owner.id != member { fail error.not_found() }
  commute
}

pub fn own_commutes(state: State, member: Str) -> List<OwnCommute> {
  state.commutes_of(member).map(id => with_regulars(state, id, state.commute(id)))
}

// A commute's owner may see whose its regulars are, and nothing else of those commutes.
pub fn with_regulars(state: State, id: Str, commute: Commute) -> OwnCommute {
  others = state.regulars_of(id).map(pair => pair.other_than(id))
  OwnCommute { id, commute, regulars: others.map(other => (other, state.commute(other).owner.id)) }
}

pub data Seats { count: SeatCount, changes: Int }

// A car's seats are shown to its driver, its riders and those who are proposed to it.
pub fn seats(state: State, member: Str, route_id: Str) -> Seats? {
  route = try state.routes.get(route_id)
  rides = route.car.riders.map(rider => rider.ride) + state.proposals_to(route_id)
  if route.driver.id != member and not rides.any(id => state.ride(id).rider == member) {
    return none
  }

  Seats { count: views.seats(route.car), changes: route.seat_changes }
}
