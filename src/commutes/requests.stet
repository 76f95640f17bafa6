// The requests about commutes, which are trips that repeat each week.
import error
import json { Json }
import server/http { Created, Reply, Request, Response, SignedIn }
import server/verbs { Verbs }
import ../access
import ../car { DetourLimit, Seats }
import ../drivers { Waypoints }
import ../geo { Coordinates, Point }
import ../identity
import ../matching
import ../replies { Commutes }
import ../riders
import ../state { Commute, database, Driving, Plan, State }
import ../trips
import ../views { CommuteView }
import ./away
import ./deletion
import ./schedule
import ./weekly { Away, oldest_open_date, Weekly }

const max_commutes_per_member = 10

// What posting one counts as, toward the hourly limit on new trips.
const trips_per_post = 10

pub fn add_routes(edit router: http.Router<Text>) {
  router.write("POST /commutes", post)
  router.read("GET /commutes", list)
  router.read("GET /commutes/:id", show)
  router.write("PUT /commutes/:id/away", add_away)
  router.write("DELETE /commutes/:id/away", clear_away)
  router.write("DELETE /commutes/:id", delete)
  router.write("DELETE /commutes/:id/regulars/:other", end_regular)
}

// It has a route's three fields or a ride's two, and none of the other's.
data NewCommute is Json {
  waypoints: Waypoints?,
  seats: Seats?,
  max_detour_m: DetourLimit?,
  pickup: Coordinates?,
  drop_off: Coordinates?,
  weekly: Weekly,
}

fn NewCommute.plan(self) -> Plan {
  match (@waypoints, @seats, @max_detour_m, @pickup, @drop_off) {
    (some(places), some(seats), some(max_detour), none, none) =>
      :driving(Driving { waypoints: places.map(place => Point(place)), seats, max_detour })
    (none, none, none, some(pickup), some(drop_off)) => :riding(riders.plan(pickup, drop_off))
    else => fail error.bad_request(
      "Send either waypoints, seats and max_detour_m, or pickup and drop_off."
    )
  }
}

fn post(caller: SignedIn<Text>, request: Request, new: NewCommute) -> Response {
  plan = new.plan()
  if not new.weekly.has_known_zone() {
    fail error.bad_request("weekly.zone must be a time zone such as Europe/London.")
  }

  over_limit = trips.count_try(caller.id, trips_per_post)
  database.write(request, caller, (state, tx) => {
    if over_limit is some(refusal) { fail refusal }
    check_new(state, tx.user_id, new.weekly, tx.now)
    id = tx.new_id()
    state.commutes.insert(id, Commute {
      owner: identity.of(tx.members, tx.user_id),
      plan,
      weekly: new.weekly,
      next: new.weekly.day(oldest_open_date(tx.now)),
    })

    schedule.catch_up(edit state, edit tx, id)
    Created(replies.commute(state, tx.members, tx.now, tx.user_id, id)).respond()
  })
}

fn check_new(state: State, member: Str, weekly: Weekly, now: Moment) {
  others = state.commutes_of(member)
  if others.any(id => state.commute(id).weekly.overlaps(weekly, now)) {
    fail error.conflict("You already have a commute at that time.", code: "same_trip")
  }

  if others.size >= max_commutes_per_member {
    fail error.conflict("You have too many commutes.", code: "too_many_commutes")
  }
}

fn list(caller: SignedIn<Text>, request: Request) -> Commutes {
  (members, now) = (database.members(), Clock.now())
  database.read(request, state => replies.commutes(state, members, now, caller.id))
}

fn show(caller: SignedIn<Text>, request: Request, id: Str) -> CommuteView {
  (members, now) = (database.members(), Clock.now())
  database.read(request, state => replies.commute(state, members, now, caller.id, id))
}

fn add_away(caller: SignedIn<Text>, request: Request, id: Str, span: Away) -> Response {
  database.write(request, caller, (state, tx) => {
    _ = access.own_commute(state, tx.user_id, id)
    away.add(edit state, edit tx, id, span)
    http.json_of(200, replies.commute(state, tx.members, tx.now, tx.user_id, id))
  })
}

fn clear_away(caller: SignedIn<Text>, request: Request, id: Str) -> Response {
  database.write(request, caller, (state, tx) => {
    _ = access.own_commute(state, tx.user_id, id)
    away.clear(edit state, edit tx, id)
    http.empty(204)
  })
}

fn delete(caller: SignedIn<Text>, request: Request, id: Str) -> Response {
  database.write(request, caller, (state, tx) => {
    _ = access.own_commute(state, tx.user_id, id)
    deletion.delete(edit state, edit tx, id)
    http.empty(204)
  })
}

fn end_regular(caller: SignedIn<Text>, request: Request, id: Str, other: Str) -> Response {
  database.write(request, caller, (state, tx) => {
    _ = access.own_commute(state, tx.user_id, id)
    matching.end_regular(edit state, edit tx, id, other)
    http.empty(204)
  })
}
