// Deletes a commute, with its regulars and its trips whose windows haven't opened.
import server/saved_state { Tx }
import ../state { State }
import ../trips

pub fn delete(edit state: State, edit tx: Tx, id: Str) {
  claim state.keeps_rules(old state, tx.now)

  state.remove_commute(id)
  rides = state.rides_from(id).filter(it => tx.now < state.ride(it).journey.window.earliest)
  routes = state.routes_from(id).filter(it => tx.now < state.route(it).car.offer.window.earliest)
  trips.remove_each(edit state, edit tx, rides, routes)
}
