// The requests that riders make.
import error
import json { Json }
import server/http { Created, Reply, Request, Response, SignedIn }
import server/verbs { Verbs }
import ./access
import ./drivers { Scope }
import ./geo { Coordinates, Point }
import ./matching
import ./replies { Rides }
import ./state { database, Ride, Riding }
import ./trips
import ./views { RideView }
import ./window { Window }

pub fn add_routes(edit router: http.Router<Text>) {
  router.write("POST /rides", ask)
  router.read("GET /rides", list)
  router.read("GET /rides/:id", show)
  router.write("DELETE /rides/:id", cancel)
  router.write("POST /rides/:id/proposals/:route/refuse", refuse)
}

data NewRide is Json { pickup: Coordinates, drop_off: Coordinates, window: Window }

// Reads the places of a new ride or commute. Those that older builds stored may be the same.
pub fn plan(pickup: Coordinates, drop_off: Coordinates) -> Riding {
  error.check(drop_off.differs_from(pickup), "The drop_off must differ from the pickup.")
  Riding { pickup: Point(pickup), drop_off: Point(drop_off) }
}

fn ask(caller: SignedIn<Text>, request: Request, new: NewRide) -> Response {
  journey = plan(new.pickup, new.drop_off).journey(new.window)
  over_limit = trips.count_try(caller.id)
  database.write(request, caller, (state, tx) => {
    if over_limit is some(refusal) { fail refusal }
    trips.check_new(state, tx.user_id, journey.window, tx.now)
    id = tx.new_id()
    state.rides.insert(id, Ride { rider: tx.user_id, journey, status: :waiting })
    matching.search(edit state, edit tx, id)
    Created(replies.ride(state, tx.members, tx.now, tx.user_id, id)).respond()
  })
}

fn list(caller: SignedIn<Text>, request: Request) -> Rides {
  (members, now) = (database.members(), Clock.now())
  database.read(request, state => replies.rides(state, members, now, caller.id))
}

fn show(caller: SignedIn<Text>, request: Request, id: Str) -> RideView {
  (members, now) = (database.members(), Clock.now())
  database.read(request, state => replies.ride(state, members, now, caller.id, id))
}

fn cancel(caller: SignedIn<Text>, request: Request, id: Str) -> Response {
  database.write(request, caller, (state, tx) => {
    _ = access.own_ride(state, tx.user_id, id)
    matching.cancel(edit state, edit tx, id)
    http.empty(204)
  })
}

fn refuse(caller: SignedIn<Text>, request: Request, id: Str, route: Str, scope: Scope) -> Response {
  database.write(request, caller, (state, tx) => {
    _ = access.own_ride(state, tx.user_id, id)
    if scope.always {
      matching.refuse_always(edit state, edit tx, route, id, :rider)
    } else {
      matching.refuse_as_rider(edit state, edit tx, route, id)
    }

    http.json_of(200, replies.ride(state, tx.members, tx.now, tx.user_id, id))
  })
}
