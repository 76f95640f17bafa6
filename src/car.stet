// One car's journey.
import server/store
import ./geo { Point }
import ./window { Window }

pub type Seats = Int where 1 <= it <= 20
pub type DetourLimit = Int where 0 <= it <= 1_000_000  // meters

// What a driver posts. The car starts at the first waypoint and ends at the last.
pub data Offer { waypoints: List<Point>, window: Window, seats: Seats, max_detour: DetourLimit }
  where 2 <= waypoints.size <= 100

pub type Car { pub readonly offer: Offer }
pub Car is store.Row
pub Car is Equal

pub fn Car.new(take offer: Offer) -> Car { Car { offer } }
