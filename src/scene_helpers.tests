// The helpers for every scene, which is a test that runs the real server on a simulated network,
// disk and clock. A scene begins at 12:00 UTC on Sunday 4 March 2035. A day such as "07" is in that
// month, and a dated trip is on Tuesday the 6th by default.
import json
import time
import server/scenarios {
  Checkpoint, Reply, TestClient, anonymous, as_user, becomes_true, checkpoint, kill, last_as_reply,
  mail_relay_address, move_clock, start, wait,
}
import ./geo { Coordinates }
import ./main

// ## The server and its clock

pub fn with_server(scene: fn()) {
  with_unset_clock(() => {
    set_clock("04T12:00")
    scene()
  })
}

// Leaves the clock at the library's date. That's for main.tests, which says why.
pub fn with_unset_clock(scene: fn()) {
  scenarios.run(main.main, scene, settings: [
    "SMTP={mail_relay_address("smtp")}",
    "MAIL_FROM=carpool@example.com",
    "STAFF_DOMAINS=example.com,Example.org",
  ])
}

// A day of March 2035 and a time in UTC, such as "05T07:30".
pub fn moment(text: Str) -> Moment {
  time.parse("2035-03-{text}:00Z") else panic("that isn't a time")
}

// Moves to such a moment. The pause then lets the background catch up.
pub fn set_clock(to: Str, pause: Duration = 3s) {
  move_clock(moment(to) - Moment.from_ms(checkpoint().at))
  if pause > 0s { wait(pause) }
}

pub fn restart() {
  kill()
  start([])
  wait(3s)
}

// ## Members

// Asks for a code, and reads it from the mail.
pub fn mailed_code(email: Str, path: Str = "/codes") -> Text {
  since = checkpoint()
  expect anonymous().post(path, json.object().put("email", email).finish()).status() == 202
  expect becomes_true(20s, () => not since.outgoing_calls("MAIL {email}").is_empty())
  (_, code) = last_as_reply(since.outgoing_calls("MAIL {email}")).body.cut_last(':')
  (code else "").trim()
}

pub fn join_with(name: Str, code: Str) -> Reply {
  anonymous().post("/join", credentials(name).put("code", code).finish())
}

pub fn sign_up(name: Str) -> TestClient {
  as_user(name).with_login(join_with(name, mailed_code("{name}@example.com")))
}

pub fn log_in(name: Str) -> TestClient {
  as_user(name).with_login(anonymous().post("/login", credentials(name).finish()))
}

pub fn reset_password(code: Str, password: Str) -> Reply {
  anonymous().post("/reset", json.object().put("code", code).put("password", password).finish())
}

pub fn delete_account(member: TestClient, name: Str) -> Reply {
  member.call("DELETE", "/me", json.object().put("password", "{name} password").finish())
}

fn credentials(name: Str) -> json.Writer {
  json.object().put("email", "{name}@example.com").put("password", "{name} password")
}

// ## Dated trips along the equator, where distances are easy to work out

// A place that's so many hundredths of a degree, or about 1,112 m, from where the equator meets the
// prime meridian.
pub fn place(east: Int, north: Int = 0) -> Coordinates {
  Coordinates { lat: F64(north) / 100.0, lon: F64(east) / 100.0 }
}

fn between(date: Str, earliest: Str, latest: Str) -> json.RawJson {
  window =
    json.object().put("earliest", "{date}T{earliest}:00Z").put("latest", "{date}T{latest}:00Z")
  raw(window.finish())
}

fn raw(text: Str) -> json.RawJson {
  json.try_decode<json.RawJson>(text) else panic("it isn't JSON")
}

// By default the route runs due east, for 22 km.
pub fn post_route(
  driver: TestClient,
  north: Int = 0,
  seats: Int = 2,
  max_detour: Int = 5_000,
  earliest: Str = "07:30",
  latest: Str = "08:00",
  waypoints: Str? = none,
  date: Str = "2035-03-06",
) -> Reply {
  due_east: List<Coordinates> = [place(0, north), place(10, north), place(20, north)]
  body = json.object()
    .put("waypoints", raw(waypoints else json.encode(due_east)))
    .put("window", between(date, earliest, latest))
    .put("seats", seats)
    .put("max_detour_m", max_detour)
  driver.post("/routes", body.finish())
}

// By default the ride lies along the default route.
pub fn ask_for_ride(
  rider: TestClient,
  pickup: Coordinates = place(5),
  drop_off: Coordinates = place(20),
  earliest: Str = "07:00",
  latest: Str = "08:00",
  date: Str = "2035-03-06",
) -> Reply {
  body = json.object().put("pickup", pickup).put("drop_off", drop_off)
  rider.post("/rides", body.put("window", between(date, earliest, latest)).finish())
}

// ## Trips from Oxford, where Ann adds 817 m to Dan's route and 1,907 m to Eve's

pub const dans_home = `{"lat":51.75,"lon":-1.26}`
pub const eves_home = `{"lat":51.75,"lon":-1.30}`
pub const anns_home = `{"lat":51.67,"lon":-1.24}`
const the_office = `{"lat":51.57,"lon":-1.31}`

// This and the next two are parts of a body.
pub fn car(
  home: Str = dans_home,
  seats: Int = 3,
  office: Str = the_office,
  max_detour: Int = 5_000,
) -> Text {
  "\"waypoints\":[{home},{office}],\"seats\":{seats},\"max_detour_m\":{max_detour}"
}

pub fn journey(home: Str = anns_home, office: Str = the_office) -> Text {
  "\"pickup\":{home},\"drop_off\":{office}"
}

pub fn weekly(
  days: Str = `"mon","tue","wed","thu","fri"`,
  earliest: Str = "07:30",
  latest: Str = "08:00",
  zone: Str = "Europe/London",
) -> Text {
  "\"weekly\":\{\"days\":[{days}],\"earliest\":\"{earliest}\",\"latest\":\"{latest}\",\"zone\":\"{zone}\"}"
}

// These post a dated trip, and return its id.
pub fn drive_once(
  driver: TestClient,
  day: Str = "06",
  earliest: Str = "07:30",
  latest: Str = "08:00",
  offer: Str = car(),
) -> Text {
  driver.post("/routes", dated(offer, day, earliest, latest)).text_at("id")
}

pub fn ride_once(
  rider: TestClient,
  day: Str = "06",
  earliest: Str = "07:30",
  latest: Str = "08:00",
) -> Text {
  rider.post("/rides", dated(journey(), day, earliest, latest)).text_at("id")
}

fn dated(plan: Str, day: Str, earliest: Str, latest: Str) -> Text {
  "\{{plan},\"window\":{json.encode(between("2035-03-{day}", earliest, latest))}}"
}

pub fn post_commute(owner: TestClient, plan: Str, schedule: Str = weekly()) -> Reply {
  owner.post("/commutes", "\{{plan},{schedule}}")
}

// These post a commute, and return its id.
pub fn drive_weekly(driver: TestClient, home: Str = dans_home, seats: Int = 3) -> Text {
  post_commute(driver, car(home, seats)).text_at("id")
}

pub fn ride_weekly(rider: TestClient) -> Text { post_commute(rider, journey()).text_at("id") }

pub fn set_away(owner: TestClient, commute: Str, first: Str, last: Str) -> Reply {
  dates = "\"first\":\"2035-03-{first}\",\"last\":\"2035-03-{last}\""
  owner.put("/commutes/{commute}/away", "\{{dates}}")
}

// ## Answers

// A driver's answer. `word` is "accept" or "refuse", with any query.
pub fn answer(driver: TestClient, route: Str, ride: Str, word: Str) -> Reply {
  driver.post("/routes/{route}/proposals/{ride}/{word}", "")
}

// The same, about a rider's ride that day.
pub fn answer_on(driver: TestClient, rider: TestClient, day: Str, word: Str) -> Reply {
  shown = trip(rider, "rides", day)
  answer(driver, shown.text_at("car.route"), shown.text_at("id"), word)
}

// A rider's refusal.
pub fn turn_down(rider: TestClient, route: Str, ride: Str, query: Str = "") -> Reply {
  rider.post("/rides/{ride}/proposals/{route}/refuse{query}", "")
}

// The same, of the car that they have that day.
pub fn turn_down_on(rider: TestClient, day: Str, query: Str = "") -> Reply {
  shown = trip(rider, "rides", day)
  turn_down(rider, shown.text_at("car.route"), shown.text_at("id"), query)
}

// Has a rider ask for a ride along the equator and the driver accept it. Returns the ride's id.
pub fn seat(rider: TestClient, driver: TestClient, route: Str) -> Text {
  ride = ask_for_ride(rider).text_at("id")
  expect answer(driver, route, ride, "accept").status() == 200
  ride
}

pub fn make_regular(driver: TestClient, rider: TestClient, day: Str = "05") {
  expect answer_on(driver, rider, day, "accept?always=true").status() == 200
}

// Ann is Dan's regular, and all mail about that has been sent.
pub data Regulars { dan: TestClient, ann: TestClient, dans: Text, anns: Text }

pub fn dan_and_ann() -> Regulars {
  (dan, ann) = (sign_up("dan"), sign_up("ann"))
  (dans, anns) = (drive_weekly(dan), ride_weekly(ann))
  make_regular(dan, ann)
  wait(5s)
  Regulars { dan, ann, dans, anns }
}

// ## What a member sees

// The status of a rider's first ride, and its car's route if it has one.
pub fn standing(rider: TestClient) -> Text {
  rides = rider.get("/rides")
  status = rides.text_at("rides.0.status")
  if rides.contains(`"car"`) { "{status} {rides.text_at("rides.0.car.route")}" } else { status }
}

// The addresses of the drivers who have been asked about a rider's first ride.
pub fn asked(rider: TestClient) -> List<Text> {
  rides = rider.get("/rides")
  List.filled_by(rides.int_at("rides.0.asked.size"), i => rides.text_at("rides.0.asked.{i}"))
}

// The day of the month of each of their "routes" or "rides", as in "05 06".
pub fn days(owner: TestClient, kind: Str) -> Text { days_in(owner.get("/{kind}"), kind).join(" ") }

fn days_in(listed: Reply, kind: Str) -> List<Text> {
  List.filled_by(listed.int_at("{kind}.size"), i => {
    copy listed.text_at("{kind}.{i}.window.earliest")[8..10]
  })
}

// Reads their first route or ride on that day.
pub fn trip(owner: TestClient, kind: Str, day: Str) -> Reply {
  listed = owner.get("/{kind}")
  i = days_in(listed, kind).find(day) else panic("there's no trip that day")
  owner.get("/{kind}/{listed.text_at("{kind}.{i}.id")}")
}

pub fn remove_trip(owner: TestClient, kind: Str, day: Str) {
  expect owner.delete("/{kind}/{trip(owner, kind, day).text_at("id")}").status() == 204
}

// How their rides stand once the background has caught up, with like ones together. An example is
// "05 06 confirmed dan, 07 waiting".
pub fn standings(rider: TestClient) -> Text {
  wait(3s)
  listed = rider.get("/rides")
  var rows = List<(Text, Text)>()
  for i, day in days_in(listed, "rides") {
    var standing = listed.text_at("rides.{i}.status")
    if standing == "proposed" or standing == "confirmed" {
      standing += " {listed.text_at("rides.{i}.car.driver").cut('@').0}"
    }

    rows.push((day, standing))
  }

  var groups = List<Text>()
  for group in rows.chunks_by(row => row.1[..]) {
    groups.push("{group.map(row => row.0).join(" ")} {group[0].1}")
  }

  groups.join(", ")
}

pub fn status_on(rider: TestClient, day: Str) -> Text {
  wait(3s)
  trip(rider, "rides", day).text_at("status")
}

// The `regulars` of their first commute, as JSON.
pub fn listed_regulars(owner: TestClient) -> Text {
  owner.get("/commutes").json_at("commutes.0.regulars")
}

// What that is if it has just this one.
pub fn only_regular(commute: Str, name: Str) -> Text {
  "[\{\"commute\":\"{commute}\",\"email\":\"{name}@example.com\"}]"
}

// ## Mail

// The subjects of the mail that someone has been sent since a checkpoint.
pub fn subjects(since: Checkpoint, name: Str) -> List<Text> {
  wait(5s)
  since.outgoing_calls("MAIL {name}@example.com")
    .map(call => last_as_reply([call]).header("subject"))
}

pub fn last_text(since: Checkpoint, name: Str) -> Text {
  last_as_reply(since.outgoing_calls("MAIL {name}@example.com")).body
}
