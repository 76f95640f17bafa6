// A member's trips, which are the routes that they drive and the rides that they ask for.
import error
import server/http
import server/jobs
import server/rate
import server/saved_state { Tx }
import ./identity
import ./matching
import ./state { database, State }
import ./window { Window }

const max_trips_per_member = 200

// Each trip may mail colleagues, so adding and removing one in a loop would fill their inboxes.
const adding = rate.Rate { name: "new trips", n: 300, per: 1h }

// Counts a try at adding or changing trips, and returns its refusal if it's over the limit. Fail
// with that inside the write, so that a repeat of an earlier try still gets its first reply.
pub fn count_try(member: Str, trips: Int = 1) -> error.Error? {
  key = identity.of(database.members(), member).mailbox else member
  if rate.spend(adding, key, trips) { none } else { rate.over_limit_error(adding, key, trips) }
}

pub fn check_new(state: State, member: Str, window: Window, now: Moment) {
  claim if succeeds { state.is_free(member, window) }

  if window.has_passed(now) {
    fail error.conflict("That window has passed.", code: "window_passed")
  }

  windows = state.windows_of(member)
  if windows.any(other => other.overlaps(window)) {
    fail error.conflict("You already have a trip at that time.", code: "same_trip")
  }

  if windows.size >= max_trips_per_member {
    fail error.conflict("You have too many trips.", code: "too_many_trips")
  }
}

// Ends the commutes and the trips of a member who has left. The library calls it as that member.
pub fn remove_all(edit state: State, edit tx: Tx, member: Str) {
  claim state.keeps_rules(old state, tx.now)

  // A new table won't compile until it's listed here.
  State { routes: _, rides: _, vacancies: _, commutes: _, regulars: _ } = state
  for id in state.commutes_of(member) { state.remove_commute(id) }
  remove_each(edit state, edit tx, state.rides_of(member), state.routes_of(member))
}

// Removes trips one at a time, as deleting each would.
pub fn remove_each(edit state: State, edit tx: Tx, ride_ids: [Text], route_ids: [Text]) {
  claim state.shrinks_from(old state, tx.now)

  for id in ride_ids { matching.cancel(edit state, edit tx, id) }
  for id in route_ids { matching.withdraw(edit state, edit tx, id) }
}

pub fn remove_when_old(edit router: http.Router<Text>) {
  router.background(() => {
    jobs.when_due(database, state => state.rides.times(it => it.expires), matching.cancel)
  })

  router.background(() => {
    jobs.when_due(database, state => state.routes.times(it => it.expires), remove_old_route)
  })
}

fn remove_old_route(edit state: State, edit tx: Tx, id: Str) {
  riders = state.route(id).car.riders
  matching.remove_route(edit state, edit tx, id)
  for rider in riders { state.rides.remove(rider.ride) }
}
