// Helpers for scenes of one commute from Oxford, between 07:30 and 08:00 on Tuesday 2027-03-09. Ann
// adds 817 m to Dan's route, and 1,907 m to Eve's.
import time
import server/scenarios { Reply, TestClient, checkpoint, move_clock }

pub const dans_home = `{"lat":51.75,"lon":-1.26}`
pub const eves_home = `{"lat":51.75,"lon":-1.30}`
pub const anns_home = `{"lat":51.67,"lon":-1.24}`
pub const office = `{"lat":51.57,"lon":-1.31}`
const window = `{"earliest":"2027-03-09T07:30:00Z","latest":"2027-03-09T08:00:00Z"}`

// Returns the route's id.
pub fn drive(driver: TestClient, home: Str, max_detour: Int = 5_000) -> Text {
  offer = "\"waypoints\":[{home},{office}],\"seats\":3,\"max_detour_m\":{max_detour}"
  driver.post("/routes", "\{{offer},\"window\":{window}}").text_at("id")
}

// Asks for Ann's ride, and returns its id.
pub fn ask(rider: TestClient) -> Text {
  body = "\{\"pickup\":{anns_home},\"drop_off\":{office},\"window\":{window}}"
  rider.post("/rides", body).text_at("id")
}

// A day of March 2027 and a time, such as "09T07:30".
fn moment(text: Str) -> Moment {
  time.parse("2027-03-{text}:00Z") else panic("that isn't a time")
}

pub fn set_clock(to: Str) { move_clock(moment(to) - Moment.from_ms(checkpoint().at)) }

// Whether a reply has this time, to within the few seconds that a scene's steps take.
pub fn is_about(reply: Reply, path: Str, expected: Str) -> Bool {
  time.parse(reply.text_at(path)) is some(shown) and 0s <= shown - moment(expected) < 10s
}
