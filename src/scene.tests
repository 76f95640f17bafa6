// Helpers for the tests that run the real server on a simulated network, disk and clock. A scene
// begins at 12:00 UTC on Sunday 4 March 2035, and a dated trip is on Tuesday the 6th by default.
import json
import time
import server/scenarios {
  Reply, TestClient, anonymous, as_user, becomes_true, checkpoint, last_as_reply,
  mail_relay_address, move_clock, wait,
}
import ./geo { Coordinates }
import ./main

pub fn with_server(scene: fn()) {
  with_unset_clock(() => {
    set_clock("04T12:00")
    scene()
  })
}

// Leaves the clock at the library's date. That's for main.tests, which says why.
pub fn with_unset_clock(scene: fn()) {
  scenarios.run(main.main, scene, settings: [
    "SMTP={mail_relay_address("smtp")}",
    "MAIL_FROM=carpool@example.com",
    "STAFF_DOMAINS=example.com,Example.org",
  ])
}

// A day of March 2035 and a time in UTC, such as "05T07:30".
pub fn moment(text: Str) -> Moment {
  time.parse("2035-03-{text}:00Z") else panic("that isn't a time")
}

// Moves to such a moment. The pause then lets the background catch up.
pub fn set_clock(to: Str, pause: Duration = 3s) {
  move_clock(moment(to) - Moment.from_ms(checkpoint().at))
  if pause > 0s { wait(pause) }
}

// Asks for a code, and reads it from the mail.
pub fn mailed_code(email: Str, path: Str = "/codes") -> Text {
  since = checkpoint()
  expect anonymous().post(path, json.object().put("email", email).finish()).status() == 202
  expect becomes_true(20s, () => not since.outgoing_calls("MAIL {email}").is_empty())
  (_, code) = last_as_reply(since.outgoing_calls("MAIL {email}")).body.cut_last(':')
  (code else "").trim()
}

pub fn join_with(name: Str, code: Str) -> Reply {
  anonymous().post("/join", credentials(name).put("code", code).finish())
}

pub fn sign_up(name: Str) -> TestClient {
  as_user(name).with_login(join_with(name, mailed_code("{name}@example.com")))
}

pub fn log_in(name: Str) -> TestClient {
  as_user(name).with_login(anonymous().post("/login", credentials(name).finish()))
}

pub fn reset_password(code: Str, password: Str) -> Reply {
  anonymous().post("/reset", json.object().put("code", code).put("password", password).finish())
}

fn credentials(name: Str) -> json.Writer {
  json.object().put("email", "{name}@example.com").put("password", "{name} password")
}

// A place that's so many hundredths of a degree, or about 1,112 m, from where the equator meets the
// prime meridian.
pub fn place(east: Int, north: Int = 0) -> Coordinates {
  Coordinates { lat: F64(north) / 100.0, lon: F64(east) / 100.0 }
}

fn between(date: Str, earliest: Str, latest: Str) -> json.RawJson {
  window =
    json.object().put("earliest", "{date}T{earliest}:00Z").put("latest", "{date}T{latest}:00Z")
  raw(window.finish())
}

fn raw(text: Str) -> json.RawJson {
  json.try_decode<json.RawJson>(text) else panic("it isn't JSON")
}

// By default the route runs due east, for 22 km.
pub fn post_route(
  driver: TestClient,
  north: Int = 0,
  seats: Int = 2,
  max_detour: Int = 5_000,
  earliest: Str = "07:30",
  latest: Str = "08:00",
  waypoints: Str? = none,
  date: Str = "2035-03-06",
) -> Reply {
  due_east: List<Coordinates> = [place(0, north), place(10, north), place(20, north)]
  body = json.object()
    .put("waypoints", raw(waypoints else json.encode(due_east)))
    .put("window", between(date, earliest, latest))
    .put("seats", seats)
    .put("max_detour_m", max_detour)
  driver.post("/routes", body.finish())
}

// By default the ride lies along the default route.
pub fn ask_for_ride(
  rider: TestClient,
  pickup: Coordinates = place(5),
  drop_off: Coordinates = place(20),
  earliest: Str = "07:00",
  latest: Str = "08:00",
  date: Str = "2035-03-06",
) -> Reply {
  body = json.object().put("pickup", pickup).put("drop_off", drop_off)
  rider.post("/rides", body.put("window", between(date, earliest, latest)).finish())
}

// The status of a rider's first ride, and its car's route if it has one.
pub fn standing(rider: TestClient) -> Text {
  rides = rider.get("/rides")
  status = rides.text_at("rides.0.status")
  if rides.contains(`"car"`) { "{status} {rides.text_at("rides.0.car.route")}" } else { status }
}

// The addresses of the drivers who have been asked about a rider's first ride.
pub fn asked(rider: TestClient) -> List<Text> {
  rides = rider.get("/rides")
  List.filled_by(rides.int_at("rides.0.asked.size"), i => rides.text_at("rides.0.asked.{i}"))
}

// The answer is "accept" or "refuse".
pub fn answer(driver: TestClient, route: Str, ride: Str, word: Str) -> Reply {
  driver.post("/routes/{route}/proposals/{ride}/{word}", "")
}

// Has a rider ask for the default ride and the driver accept it. Returns the ride's id.
pub fn seat(rider: TestClient, driver: TestClient, route: Str) -> Text {
  ride = ask_for_ride(rider).text_at("id")
  expect answer(driver, route, ride, "accept").status() == 200
  ride
}
