// Warns a rider whose commute's ride has no seat as its window nears.
import server/saved_state { Tx }
import ../notices
import ../state { State }
import ../window { Window }

// A ride that's made later than this gets no warning.
pub fn time_for(window: Window, now: Moment) -> Moment? {
  at = window.earliest - 12h
  if now <= at { at } else { none }
}

// Runs in the background, once for each ride that has a `warn_at`.
pub fn warn(edit state: State, edit tx: Tx, ride_id: Str) {
  var ride = state.ride(ride_id)
  ride.warn_at = none
  if ride.needs_car() {
    ride.awaits_mail = true
    notices.queue(state, edit tx, :no_seat(ride_id))
  }

  state.rides.put(ride_id, ride)
}
