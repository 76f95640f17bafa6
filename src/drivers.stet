// The requests that drivers make.
import json { Json }
import server/http { Created, Reply, Request, Response, SignedIn }
import server/verbs { Verbs }
import ./access
import ./car { Car, DetourLimit, Offer, Seats }
import ./geo { Coordinates, Point }
import ./identity
import ./matching
import ./replies { Routes }
import ./state { database, Route }
import ./trips
import ./views { RouteView }
import ./window { Window }

pub fn add_routes(edit router: http.Router<Text>) {
  router.write("POST /routes", post)
  router.read("GET /routes", list)
  router.read("GET /routes/:id", show)
  router.write("PATCH /routes/:id", change)
  router.write("DELETE /routes/:id", withdraw)
  router.write("POST /routes/:id/proposals/:ride/accept", accept)
  router.write("POST /routes/:id/proposals/:ride/refuse", refuse)
}

pub type Waypoints = List<Coordinates> where 2 <= it.size <= 100, "must have 2 to 100 places"

data NewRoute is Json {
  waypoints: Waypoints,
  window: Window,
  seats: Seats,
  max_detour_m: DetourLimit,
}

fn post(caller: SignedIn<Text>, request: Request, new: NewRoute) -> Response {
  over_limit = trips.count_try(caller.id)
  offer = Offer {
    waypoints: new.waypoints.map(place => Point(place)),
    window: new.window,
    seats: new.seats,
    max_detour: new.max_detour_m,
  }

  database.write(request, caller, (state, tx) => {
    if over_limit is some(refusal) { fail refusal }
    trips.check_new(state, tx.user_id, offer.window, tx.now)
    id = tx.new_id()
    state.routes.insert(id, Route { driver: identity.of(tx.members, tx.user_id), car: Car(offer) })

    matching.fill_car_and_vacancies(edit state, edit tx, id)
    Created(replies.route(state, tx.members, tx.now, tx.user_id, id)).respond()
  })
}

fn list(caller: SignedIn<Text>, request: Request) -> Routes {
  (members, now) = (database.members(), Clock.now())
  database.read(request, state => replies.routes(state, members, now, caller.id))
}

fn show(caller: SignedIn<Text>, request: Request, id: Str) -> RouteView {
  (members, now) = (database.members(), Clock.now())
  database.read(request, state => replies.route(state, members, now, caller.id, id))
}

data NewLimits { seats: Seats?, max_detour_m: DetourLimit? }
  where seats is not none or max_detour_m is not none, "must have seats, max_detour_m or both"

NewLimits is Json { null_is_none = false }

fn change(caller: SignedIn<Text>, request: Request, id: Str, new: NewLimits) -> Response {
  over_limit = trips.count_try(caller.id)
  database.write(request, caller, (state, tx) => {
    offer = access.own_route(state, tx.user_id, id).car.offer
    if over_limit is some(refusal) { fail refusal }
    (seats, max_detour) = (new.seats else offer.seats, new.max_detour_m else offer.max_detour)
    matching.change_route(edit state, edit tx, id, seats, max_detour)
    http.json_of(200, replies.route(state, tx.members, tx.now, tx.user_id, id))
  })
}

fn withdraw(caller: SignedIn<Text>, request: Request, id: Str) -> Response {
  database.write(request, caller, (state, tx) => {
    _ = access.own_route(state, tx.user_id, id)
    matching.withdraw(edit state, edit tx, id)
    http.empty(204)
  })
}

// Whether an answer is for all of a commute's rides.
pub data Scope is http.Query { always: Bool = false }

fn accept(caller: SignedIn<Text>, request: Request, id: Str, ride: Str, scope: Scope) -> Response {
  database.write(request, caller, (state, tx) => {
    _ = access.own_route(state, tx.user_id, id)
    if scope.always {
      matching.accept_always(edit state, edit tx, id, ride)
    } else {
      matching.accept(edit state, edit tx, id, ride)
    }

    http.json_of(200, replies.route(state, tx.members, tx.now, tx.user_id, id))
  })
}

fn refuse(caller: SignedIn<Text>, request: Request, id: Str, ride: Str, scope: Scope) -> Response {
  database.write(request, caller, (state, tx) => {
    _ = access.own_route(state, tx.user_id, id)
    if scope.always {
      matching.refuse_always(edit state, edit tx, id, ride, :driver)
    } else {
      matching.refuse(edit state, edit tx, id, ride)
    }

    http.json_of(200, replies.route(state, tx.members, tx.now, tx.user_id, id))
  })
}
