// Helpers for scenes of one commute from Oxford, between 07:30 and 08:00 on Tuesday 2035-03-06. Ann
// adds 817 m to Dan's route, and 1,907 m to Eve's.
import server/scenarios { Reply, TestClient, checkpoint, move_clock }

pub const dans_home = `{"lat":51.75,"lon":-1.26}`
pub const eves_home = `{"lat":51.75,"lon":-1.30}`
pub const anns_home = `{"lat":51.67,"lon":-1.24}`
pub const office = `{"lat":51.57,"lon":-1.31}`
const window = `{"earliest":"2035-03-06T07:30:00Z","latest":"2035-03-06T08:00:00Z"}`

// Returns the route's id.
pub fn drive(driver: TestClient, home: Str, max_detour: Int = 5_000) -> Text {
  offer = "\"waypoints\":[{home},{office}],\"seats\":3,\"max_detour_m\":{max_detour}"
  driver.post("/routes", "\{{offer},\"window\":{window}}").text_at("id")
}

// Asks for Ann's ride, and returns its id.
pub fn ask(rider: TestClient) -> Text {
  body = "\{\"pickup\":{anns_home},\"drop_off\":{office},\"window\":{window}}"
  rider.post("/rides", body).text_at("id")
}
