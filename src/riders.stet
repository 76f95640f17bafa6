// The requests that riders make.
import json { Json }
import server/http { Created, Reply, Request, Response, SignedIn }
import server/verbs { Verbs }
import ./access
import ./car { Journey }
import ./geo { Coordinates, Point }
import ./matching
import ./state { database, Ride }
import ./trips
import ./views { RideView }
import ./window { Window }

pub fn add_routes(edit router: http.Router<Text>) {
  router.write("POST /rides", ask)
  router.read("GET /rides", list)
  router.read("GET /rides/:id", show)
}

data NewRide is Json { pickup: Coordinates, drop_off: Coordinates, window: Window }

fn ask(caller: SignedIn<Text>, request: Request, new: NewRide) -> Response {
  journey = Journey { pickup: Point(new.pickup), drop_off: Point(new.drop_off), window: new.window }
  database.write(request, caller, (state, tx) => {
    trips.check_new(state, tx.user_id, journey.window, tx.now)
    id = tx.new_id()
    state.rides.insert(id, Ride { rider: tx.user_id, journey, status: :waiting })
    matching.search(edit state, edit tx, id)
    Created(views.ride(state, id, state.ride(id))).respond()
  })
}

data Rides is Json { rides: List<RideView> }

fn list(caller: SignedIn<Text>, request: Request) -> Rides {
  database.read(request, state => Rides {
    rides: access.own_rides(state, caller.id).map(((id, ride)) => views.ride(state, id, ride)),
  })
}

fn show(caller: SignedIn<Text>, request: Request, id: Str) -> RideView {
  database.read(request, state => views.ride(state, id, access.own_ride(state, caller.id, id)))
}
