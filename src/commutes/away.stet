// Sets and clears the days on which a commute is away.
import error
import server/saved_state { Tx }
import ../state { Commute, State }
import ../trips
import ./schedule
import ./weekly { Away }

const max_spans = 20

pub fn add(edit state: State, edit tx: Tx, id: Str, span: Away) {
  claim state.keeps_rules(old state, tx.now)

  commute = state.commute(id)
  earlier = commute.weekly.unfinished(commute.away, tx.now)
  away = commute.weekly.unfinished(span.added_to(earlier), tx.now)
  if away.size > max_spans {
    fail error.conflict("That commute has too many spans of days away.", code: "too_many_aways")
  }

  state.commutes.put(id, Commute { ..commute, away })
  remove_trips(edit state, edit tx, id)
}

// Removes a commute's trips that are still to set off on its days away.
pub fn remove_trips(edit state: State, edit tx: Tx, id: Str) {
  claim state.shrinks_from(old state, tx.now)

  (rides, routes) = (state.rides_while_away(id, tx.now), state.routes_while_away(id, tx.now))
  trips.remove_each(edit state, edit tx, rides, routes)
}

pub fn clear(edit state: State, edit tx: Tx, id: Str) {
  claim state.keeps_rules(old state, tx.now)

  // The background may be behind, and days that are already due go by the old dates.
  schedule.catch_up(edit state, edit tx, id)
  state.commutes.put(id, Commute { ..state.commute(id), away: [] })
  if state.commute(id).plan is :riding(_) { schedule.serve_regular(edit state, edit tx, id) }
}
