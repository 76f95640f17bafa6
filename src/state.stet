// The stored data, and the rules that every change to it follows.
import server/saved_state { Tx }
import server/store
import ./car { Car }
import ./window { Window }

pub data Route { driver: Text, car: Car }

pub data RouteIndexes { driver: store.Index<Text> }

pub RouteIndexes is store.Indexes<Text, Route> {
  fn add_keys(edit self, _id: Text, route: Route) { @driver.add(route.driver) }
}

pub type State {
  pub routes: store.Table<Text, Route, store.InMemory, RouteIndexes> = store.Table(),
}

pub State is store.Tables

pub const database = saved_state.Database<State>.new()

// The window of each of a member's trips.
pub fn State.windows_of(self, member: Str) -> List<Window> {
  @routes.all_with_key(it => it.driver, member).values().map(route => route.car.offer.window)
}

// Deletes a removed member's rows. The library calls it as that member.
pub fn State.remove_member(edit self, edit tx: Tx, _member_id: Str) {
  State { routes: _ } = self  // A new table won't compile until it's listed here.
  for id in @routes.all_with_key(it => it.driver, tx.user_id).keys() { @routes.remove(id) }
}

pub State is saved_state.Stored {
  keeps_members = true
  keeps_jobs = true

  // This runs after every change, whichever route or job made it. If a rule is broken, nothing is
  // saved.
  fn rules(before: State, after: State, edit tx: Tx) {
    State { routes } = after  // A new table won't compile until it's listed here.

    only_own_routes = routes.all_changes(before.routes, (_, was, now) => match (was, now) {
      (some(earlier), some(later)) =>
        earlier.driver == later.driver and earlier.car.offer == later.car.offer
      (some(route), none) | (none, some(route)) => route.driver == tx.user_id
      (none, none) => true
    })

    tx.guard_rule("only its driver posts or withdraws a route, and its terms stay", only_own_routes)
  }
}
