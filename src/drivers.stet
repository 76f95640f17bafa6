// The requests that drivers make.
import json { Json }
import server/http { Created, Reply, Request, Response, SignedIn }
import server/verbs { Verbs }
import ./access
import ./car { Car, DetourLimit, Offer, Seats }
import ./geo { Coordinates, Point }
import ./matching
import ./state { database, Route }
import ./trips
import ./views { RouteView }
import ./window { Window }

pub fn add_routes(edit router: http.Router<Text>) {
  router.write("POST /routes", post)
  router.read("GET /routes", list)
  router.read("GET /routes/:id", show)
}

type Waypoints = List<Coordinates> where 2 <= it.size <= 100, "must have 2 to 100 places"

data NewRoute is Json {
  waypoints: Waypoints,
  window: Window,
  seats: Seats,
  max_detour_m: DetourLimit,
}

fn post(caller: SignedIn<Text>, request: Request, new: NewRoute) -> Response {
  offer = Offer {
    waypoints: new.waypoints.map(place => Point(place)),
    window: new.window,
    seats: new.seats,
    max_detour: new.max_detour_m,
  }

  database.write(request, caller, (state, tx) => {
    trips.check_new(state, tx.user_id, offer.window, tx.now)
    id = tx.new_id()
    route = Route { driver: tx.user_id, car: Car(offer) }
    state.routes.insert(id, route)
    matching.fill(edit state, edit tx, id)
    Created(views.route(id, route)).respond()
  })
}

data Routes is Json { routes: List<RouteView> }

fn list(caller: SignedIn<Text>, request: Request) -> Routes {
  database.read(request, state => Routes {
    routes: access.own_routes(state, caller.id).map(((id, route)) => views.route(id, route)),
  })
}

fn show(caller: SignedIn<Text>, request: Request, id: Str) -> RouteView {
  database.read(request, state => views.route(id, access.own_route(state, caller.id, id)))
}
