// What a member is told of routes, rides and commutes, as a function of the stored data. Every
// handler answers with one of these, or with `access.seats`, so put any new logic here.
import json { Json }
import server/members { Members }
import ./access
import ./state { State }
import ./views { CommuteView, RideView, RouteView }

pub fn route(state: State, members: Members, now: Moment, viewer: Str, id: Str) -> RouteView {
  views.route(members, now, access.with_rides(state, id, access.own_route(state, viewer, id)))
}

pub data Routes is Json { routes: List<RouteView> }

pub fn routes(state: State, members: Members, now: Moment, viewer: Str) -> Routes {
  own = access.own_routes(state, viewer).sorted_by(shown => shown.car.offer.window.earliest)
  Routes { routes: own.map(shown => views.route(members, now, shown)) }
}

pub fn ride(state: State, members: Members, now: Moment, viewer: Str, id: Str) -> RideView {
  views.ride(state, members, now, id, access.own_ride(state, viewer, id))
}

pub data Rides is Json { rides: List<RideView> }

pub fn rides(state: State, members: Members, now: Moment, viewer: Str) -> Rides {
  own = access.own_rides(state, viewer).sorted_by(((_, shown)) => shown.journey.window.earliest)
  Rides { rides: own.map(((id, shown)) => views.ride(state, members, now, id, shown)) }
}

pub fn commute(state: State, members: Members, now: Moment, viewer: Str, id: Str) -> CommuteView {
  views.commute(
    members,
    now,
    access.with_regulars(state, id, access.own_commute(state, viewer, id)),
  )
}

pub data Commutes is Json { commutes: List<CommuteView> }

pub fn commutes(state: State, members: Members, now: Moment, viewer: Str) -> Commutes {
  own = access.own_commutes(state, viewer)
  Commutes { commutes: own.map(shown => views.commute(members, now, shown)) }
}
