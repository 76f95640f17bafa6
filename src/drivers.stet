// The requests that drivers make.
import error
import json { Json }
import server/http { Created, Reply, Request, Response, SignedIn }
import server/verbs { Verbs }
import ./car { Car, DetourLimit, Offer, Seats }
import ./geo { Coordinates, Point }
import ./state { database, Route }
import ./window { Window }

pub fn add_routes(edit router: http.Router<Text>) { router.write("POST /routes", post) }

type Waypoints = List<Coordinates> where 2 <= it.size <= 100, "must have 2 to 100 places"

data NewRoute is Json {
  waypoints: Waypoints,
  window: Window,
  seats: Seats,
  max_detour_m: DetourLimit,
}

data Posted is Json { id: Text }

fn post(caller: SignedIn<Text>, request: Request, new: NewRoute) -> Response {
  offer = Offer {
    waypoints: new.waypoints.map(place => Point(place)),
    window: new.window,
    seats: new.seats,
    max_detour: new.max_detour_m,
  }

  database.write(request, caller, (state, tx) => {
    if offer.window.has_passed(tx.now) {
      fail error.conflict("That window has passed.", code: "window_passed")
    }

    id = tx.new_id()
    state.routes.insert(id, Route { driver: tx.user_id, car: Car(offer) })
    Created(Posted { id }).respond()
  })
}
