// Proves that what a member is sent doesn't depend on any place that's hidden from them. Nothing
// calls this code. It trusts each handler to pass its real caller as the viewer, and says nothing
// of how a hidden stop sways which car a ride is proposed to.
import error
import server/members { Members }
import ./access
import ./notices { Notice }
import ./replies
import ./state { is_ascending, Ride, Route, State }

// A ride's places are for its rider, and the driver who has it or is being asked to take it. This
// doesn't call access.stet, or a slip there would change the rule along with the code.
spec fn may_see(state: State, viewer: Str, ride: Ride) -> Bool {
  ride.rider == viewer or match ride.status {
    :proposed(proposal) => state.routes.row(proposal.route)?.driver.id == viewer
    :seated(route_id) => state.routes.row(route_id)?.driver.id == viewer
    else => false
  }
}

spec fn rides_look_alike(a: Ride, b: Ride) -> Bool {
  a.rider == b.rider
    and identical(a.origin, b.origin)
    and identical(a.status, b.status)
    and a.journey.window == b.journey.window
}

spec fn routes_look_alike(a: Route, b: Route) -> Bool {
  a.driver.id == b.driver.id
    and identical(a.origin, b.origin)
    and a.seat_changes == b.seat_changes
    and a.car.offer.window == b.car.offer.window
    and a.car.offer.seats == b.car.offer.seats
    and a.car.departure == b.car.departure
    and a.car.riders.size == b.car.riders.size
    and every i in 0..a.car.riders.size { a.car.riders[i].ride == b.car.riders[i].ride }
}

// Both have the same people in the same cars. But the rides that the viewer may not see can begin
// and end anywhere, and other drivers' cars can have any waypoints, stops and detours. Any ride but
// the viewer's own can have asked and refused any drivers. Other people's commutes can differ in
// all but their owners and regulars.
spec fn are_alike_to(viewer: Str, a: State, b: State) -> Bool {
  rides_match = every id: Text {
    match (a.rides.row(id), b.rides.row(id)) {
      (some(x), some(y)) => rides_look_alike(x, y)
        and (identical(x.journey, y.journey) or not may_see(a, viewer, x))
        and (identical(x, y) or x.rider != viewer)
      (x, y) => x is none and y is none
    }
  }

  routes_match = every id: Text {
    match (a.routes.row(id), b.routes.row(id)) {
      (some(x), some(y)) => routes_look_alike(x, y) and (identical(x, y) or x.driver.id != viewer)
      (x, y) => x is none and y is none
    }
  }

  commutes_match = every id: Text {
    match (a.commutes.row(id), b.commutes.row(id)) {
      (some(x), some(y)) => x.owner.id == y.owner.id and (identical(x, y) or x.owner.id != viewer)
      (x, y) => x is none and y is none
    }
  }

  rides_match and routes_match and commutes_match and identical(a.regulars, b.regulars)
}

type Outcome<T> = replied(T) | refused(error.Error)

// A refusal can give a place away too, so it's compared as a reply is.
fn outcome<T>(reply: fn() -> T fails error.Error) -> Outcome<T> {
  :replied(reply() catch refusal { return :refused(refusal) })
}

// ## Each thing that's sent
// Add a function here for each new one in replies.stet.

// Who is asking, and what else a reply depends on.
pub data Asker { viewer: Text, members: Members, now: Moment }

pub fn same_ride(a: State, b: State, by: Asker, id: Str) -> ProofOnly<Bool> fails nothing {
  proved require are_alike_to(by.viewer, a, b)
  claim result

  one = outcome(() => replies.ride(a, by.members, by.now, by.viewer, id))
  other = outcome(() => replies.ride(b, by.members, by.now, by.viewer, id))
  proof_only(identical(one, other))
}

pub fn same_rides(a: State, b: State, by: Asker) -> ProofOnly<Bool> fails nothing {
  proved require are_alike_to(by.viewer, a, b)
  claim result

  (in_a, in_b) = (a.rides_of(by.viewer), b.rides_of(by.viewer))
  proof same_ids(in_a, in_b)
  (own_a, own_b) = (access.own_rides(a, by.viewer), access.own_rides(b, by.viewer))
  prove identical(own_a, own_b)

  one = replies.rides(a, by.members, by.now, by.viewer)
  other = replies.rides(b, by.members, by.now, by.viewer)
  proof_only(identical(one, other))
}

pub fn same_route(a: State, b: State, by: Asker, id: Str) -> ProofOnly<Bool> fails nothing {
  proved require are_alike_to(by.viewer, a, b)
  claim result

  proof same_own_route(a, b, by.viewer, id)
  one = outcome(() => replies.route(a, by.members, by.now, by.viewer, id))
  other = outcome(() => replies.route(b, by.members, by.now, by.viewer, id))
  proof_only(identical(one, other))
}

pub fn same_routes(a: State, b: State, by: Asker) -> ProofOnly<Bool> fails nothing {
  proved require are_alike_to(by.viewer, a, b)
  claim result

  (in_a, in_b) = (a.routes_of(by.viewer), b.routes_of(by.viewer))
  proof same_ids(in_a, in_b)
  (own_a, own_b) = (access.own_routes(a, by.viewer), access.own_routes(b, by.viewer))
  prove every i in 0..in_a.size { identical(own_a[i], own_b[i]) } by {
    same_own_route(a, b, by.viewer, in_a[i])
  }

  one = replies.routes(a, by.members, by.now, by.viewer)
  other = replies.routes(b, by.members, by.now, by.viewer)
  proof_only(identical(one, other))
}

pub fn same_commute(a: State, b: State, by: Asker, id: Str) -> ProofOnly<Bool> fails nothing {
  proved require are_alike_to(by.viewer, a, b)
  claim result

  proof same_own_commute(a, b, by.viewer, id)
  one = outcome(() => replies.commute(a, by.members, by.now, by.viewer, id))
  other = outcome(() => replies.commute(b, by.members, by.now, by.viewer, id))
  proof_only(identical(one, other))
}

pub fn same_commutes(a: State, b: State, by: Asker) -> ProofOnly<Bool> fails nothing {
  proved require are_alike_to(by.viewer, a, b)
  claim result

  (in_a, in_b) = (a.commutes_of(by.viewer), b.commutes_of(by.viewer))
  proof same_ids(in_a, in_b)
  (own_a, own_b) = (access.own_commutes(a, by.viewer), access.own_commutes(b, by.viewer))
  prove every i in 0..in_a.size { identical(own_a[i], own_b[i]) } by {
    same_own_commute(a, b, by.viewer, in_a[i])
  }

  one = replies.commutes(a, by.members, by.now, by.viewer)
  other = replies.commutes(b, by.members, by.now, by.viewer)
  proof_only(identical(one, other))
}

// This covers the live counts too, which are sent when its answer changes.
pub fn same_seats(a: State, b: State, viewer: Str, id: Str) -> ProofOnly<Bool> fails nothing {
  proved require are_alike_to(viewer, a, b)
  claim result

  (in_a, in_b) = (a.proposals_to(id), b.proposals_to(id))
  proof same_ids(in_a, in_b)
  (one, other) = (access.seats(a, viewer, id), access.seats(b, viewer, id))
  proof_only(identical(one, other))
}

pub fn same_mail(
  a: State,
  b: State,
  members: Members,
  now: Moment,
  notice: Notice,
) -> ProofOnly<Bool> fails nothing {
  proved require are_alike_to(notice.to, a, b)
  claim result

  (one, other) = (notices.write(a, members, now, notice), notices.write(b, members, now, notice))
  proof_only(identical(one, other))
}

// ## Lemmas

proof fn same_ids(a: [Text], b: [Text]) {
  require is_ascending(a), is_ascending(b), every id: Text { a.has(id) == b.has(id) }
  claim identical(a, b)

  same_members_sorted(a, b, (x, y) => x < y)
}

proof fn same_own_route(a: State, b: State, viewer: Str, id: Str) {
  require are_alike_to(viewer, a, b)
  claim if a.routes.row(id) is some(route) and route.driver.id == viewer {
    if access.with_rides(a, id, route) returns one
        and access.with_rides(b, id, route) returns other {
      identical(one, other)
    }
  }

  if a.proposals_to(id) returns in_a and b.proposals_to(id) returns in_b {
    same_ids(in_a, in_b)
    prove if a.routes.row(id)?.driver.id == viewer {
      every ride in in_a {
        identical(a.rides.row(ride)?.journey, b.rides.row(ride)?.journey)
      }
    }
  }
}

proof fn same_own_commute(a: State, b: State, viewer: Str, id: Str) {
  require are_alike_to(viewer, a, b)
  claim if a.commutes.row(id) is some(commute) {
    if access.with_regulars(a, id, commute) returns one
        and access.with_regulars(b, id, commute) returns other {
      identical(one, other)
    }
  }
}
