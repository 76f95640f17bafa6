import server/scenarios
import ../scene_helpers {
  car, days, drive_once, journey, post_commute, ride_once, set_clock, sign_up, with_server,
}

with scenarios

test "deleting a commute removes just its trips whose windows haven't opened" {
  (kind, plan) = each(("routes", car()), ("rides", journey()))
  with_server(() => {
    dan = sign_up("dan")
    id = post_commute(dan, plan).text_at("id")
    _ = if kind == "routes" { drive_once(dan, "10") } else { ride_once(dan, "10") }
    set_clock("05T07:30")
    expect dan.delete("/commutes/{id}").status() == 204
    set_clock("06T09:00")
    expect days(dan, kind) == "05 10"
  })
}
