// Helpers for scenes of commutes from Oxford, which begin at 12:00 UTC on Sunday 4 March 2035. Ann
// adds 817 m to Dan's route, and 1,907 m to Eve's.
import time
import server/scenarios { Reply, TestClient, checkpoint, move_clock, wait }
import ./oxford
import ./scene { with_server }

pub fn from_sunday(scene: fn()) {
  with_server(() => {
    set_clock("04T12:00")
    scene()
  })
}

// Moves to a day of March 2035 and a time, such as "05T07:30", and lets the background catch up.
pub fn set_clock(to: Str) {
  moment = time.parse("2035-03-{to}:00Z") else panic("that isn't a time")
  move_clock(moment - Moment.from_ms(checkpoint().at))
  wait(3s)
}

// ## The parts of a body

pub fn car(home: Str = oxford.dans_home, seats: Int = 3, office: Str = oxford.office) -> Text {
  "\"waypoints\":[{home},{office}],\"seats\":{seats},\"max_detour_m\":5000"
}

pub fn rider(home: Str = oxford.anns_home, office: Str = oxford.office) -> Text {
  "\"pickup\":{home},\"drop_off\":{office}"
}

pub fn weekly(
  days: Str = `"mon","tue","wed","thu","fri"`,
  earliest: Str = "07:30",
  latest: Str = "08:00",
  zone: Str = "Europe/London",
) -> Text {
  "\"weekly\":\{\"days\":[{days}],\"earliest\":\"{earliest}\",\"latest\":\"{latest}\",\"zone\":\"{zone}\"}"
}

// ## Requests

pub fn post(owner: TestClient, plan: Str, schedule: Str = weekly()) -> Reply {
  owner.post("/commutes", "\{{plan},{schedule}}")
}
