// Whether a member may add a trip, which is a route that they drive or a ride that they ask for.
import error
import ./state { State }
import ./window { Window }

const max_trips_per_member = 200

pub fn check_new(state: State, member: Str, window: Window, now: Moment) {
  if window.has_passed(now) {
    fail error.conflict("That window has passed.", code: "window_passed")
  }

  windows = state.windows_of(member)
  if windows.any(other => other.overlaps(window)) {
    fail error.conflict("You already have a trip at that time.", code: "same_trip")
  }

  if windows.size >= max_trips_per_member {
    fail error.conflict("You have too many trips.", code: "too_many_trips")
  }
}
