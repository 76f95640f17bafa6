// Who may see what. Handlers find rows only through these functions. Someone else's row gets 404,
// as if it didn't exist.
import error
import ./state { Route, State }

pub fn own_route(state: State, member: Str, id: Str) -> Route {
  claim if succeeds { result.driver == member }

  route = error.found(state.routes.get(id))
  if route.driver != member { fail error.not_found() }
  route
}

// In the order of their windows.
pub fn own_routes(state: State, member: Str) -> List<(Text, Route)> {
  state.routes
    .all_with_key(it => it.driver, member)
    .to_list()
    .sorted_by(((_, route)) => route.car.offer.window.earliest)
}
