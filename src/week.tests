// Helpers for scenes of commutes from Oxford. Ann adds 817 m to Dan's route, and 1,907 m to Eve's.
import server/scenarios {
  Checkpoint, Reply, TestClient, checkpoint, last_as_reply, move_clock, wait,
}
import ./oxford
import ./scene

// ## The parts of a body

pub fn car(
  home: Str = oxford.dans_home,
  seats: Int = 3,
  office: Str = oxford.office,
  max_detour: Int = 5_000,
) -> Text {
  "\"waypoints\":[{home},{office}],\"seats\":{seats},\"max_detour_m\":{max_detour}"
}

pub fn rider(home: Str = oxford.anns_home, office: Str = oxford.office) -> Text {
  "\"pickup\":{home},\"drop_off\":{office}"
}

pub fn weekly(
  days: Str = `"mon","tue","wed","thu","fri"`,
  earliest: Str = "07:30",
  latest: Str = "08:00",
  zone: Str = "Europe/London",
) -> Text {
  "\"weekly\":\{\"days\":[{days}],\"earliest\":\"{earliest}\",\"latest\":\"{latest}\",\"zone\":\"{zone}\"}"
}

// ## Requests

pub fn post(owner: TestClient, plan: Str, schedule: Str = weekly()) -> Reply {
  owner.post("/commutes", "\{{plan},{schedule}}")
}

// These return the commute's id.
pub fn drive(driver: TestClient, home: Str = oxford.dans_home, seats: Int = 3) -> Text {
  post(driver, car(home, seats)).text_at("id")
}

pub fn ride(owner: TestClient) -> Text { post(owner, rider()).text_at("id") }

// A trip for one day of March, such as "07". `kind` is "routes" or "rides". Returns its id.
pub fn dated(
  owner: TestClient,
  kind: Str,
  day: Str,
  earliest: Str = "07:30",
  latest: Str = "08:00",
  offer: Str = car(),
) -> Text {
  plan: Text = if kind == "routes" { offer } else { rider() }
  ends = "\"earliest\":\"2035-03-{day}T{earliest}:00Z\",\"latest\":\"2035-03-{day}T{latest}:00Z\""
  owner.post("/{kind}", "\{{plan},\"window\":\{{ends}}}").text_at("id")
}

// A driver answers about a rider's ride that day. `word` is "accept" or "refuse", with any query.
pub fn answer(driver: TestClient, owner: TestClient, day: Str, word: Str) -> Reply {
  shown = trip(owner, "rides", day)
  scene.answer(driver, shown.text_at("car.route"), shown.text_at("id"), word)
}

// The days are in March.
pub fn away(owner: TestClient, commute: Str, first: Str, last: Str) -> Reply {
  dates = "\"first\":\"2035-03-{first}\",\"last\":\"2035-03-{last}\""
  owner.put("/commutes/{commute}/away", "\{{dates}}")
}

// ## What a member sees

// The day of the month of each of their "routes" or "rides", as in "05 06".
pub fn days(owner: TestClient, kind: Str) -> Text { days_in(owner.get("/{kind}"), kind).join(" ") }

fn days_in(listed: Reply, kind: Str) -> List<Text> {
  List.filled_by(listed.int_at("{kind}.size"), i => {
    copy listed.text_at("{kind}.{i}.window.earliest")[8..10]
  })
}

// Reads their first route or ride on that day.
pub fn trip(owner: TestClient, kind: Str, day: Str) -> Reply {
  listed = owner.get("/{kind}")
  i = days_in(listed, kind).find(day) else panic("there's no trip that day")
  owner.get("/{kind}/{listed.text_at("{kind}.{i}.id")}")
}

pub fn remove(owner: TestClient, kind: Str, day: Str) {
  expect owner.delete("/{kind}/{trip(owner, kind, day).text_at("id")}").status() == 204
}

// How their rides stand once the background has caught up, with like ones together. An example is
// "05 06 confirmed dan, 07 waiting".
pub fn standings(owner: TestClient) -> Text {
  wait(3s)
  listed = owner.get("/rides")
  var rows = List<(Text, Text)>()
  for i, day in days_in(listed, "rides") {
    var standing = listed.text_at("rides.{i}.status")
    if standing == "proposed" or standing == "confirmed" {
      standing += " {listed.text_at("rides.{i}.car.driver").cut('@').0}"
    }

    rows.push((day, standing))
  }

  var groups = List<Text>()
  for group in rows.chunks_by(row => row.1[..]) {
    groups.push("{group.map(row => row.0).join(" ")} {group[0].1}")
  }

  groups.join(", ")
}

// The subjects of the mail that someone has been sent since a checkpoint.
pub fn subjects(since: Checkpoint, name: Str) -> List<Text> {
  wait(5s)
  since.outgoing_calls("MAIL {name}@").map(call => last_as_reply([call]).header("subject"))
}
