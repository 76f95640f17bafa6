import tasks
import server/scenarios { anonymous, becomes_true }
import ./scene_helpers { answer, ask_for_ride, post_route, set_clock, sign_up, with_server }

with scenarios

test "only a member can post a route" {
  with_server(() => {
    expect post_route(anonymous()).status() == 401
    expect post_route(sign_up("dan")).status() == 201
  })
}

test "a route that makes no sense is refused" {
  with_server(() => {
    dan = sign_up("dan")
    expect post_route(dan, seats: 0).status() == 400
    expect post_route(dan, seats: 21).status() == 400
    expect post_route(dan, max_detour: -1).status() == 400
    expect post_route(dan, earliest: "08:01").status() == 400

    expect post_route(dan, waypoints: `[{"lat":0,"lon":0}]`).contains("must have 2 to 100 places")
    expect post_route(dan, waypoints: `[{"lat":0,"lon":0},{"lat":90.1,"lon":0}]`).status() == 400

    set_clock("06T09:00")
    expect post_route(dan).text_at("error") == "window_passed"
  })
}

test "a driver sees their own routes in order of time, and nobody else's" {
  with_server(() => {
    (dan, bo) = (sign_up("dan"), sign_up("bo"))
    evening = post_route(dan, earliest: "17:00", latest: "17:30").text_at("id")
    morning = post_route(dan, seats: 3).text_at("id")
    listed = dan.get("/routes")
    expect [listed.text_at("routes.0.id"), listed.text_at("routes.1.id")] == [morning, evening]

    shown = dan.get("/routes/{morning}")
    expect shown.json_at("seats") == `{"total":3,"taken":0,"free":3}`
    expect shown.json_at("stops.1") == `{"kind":"waypoint","at":{"lat":0,"lon":0.1}}`
    expect bo.get("/routes/{morning}").status() == 404
    expect bo.get("/routes").int_at("routes.size") == 0
  })
}

test "a driver can't offer the same seats twice" {
  with_server(() => {
    dan = sign_up("dan")
    statuses = simulate(only: [], () => tasks.map_index(2, _ => post_route(dan).status()))
    expect statuses.sorted() == [201, 409]
    expect post_route(dan, earliest: "08:00", latest: "09:00").text_at("error") == "same_trip"
    expect post_route(dan, earliest: "08:01", latest: "09:00").status() == 201
  })
}

test "a member has at most 200 trips" {
  with_server(() => {
    dan = sign_up("dan")
    for minute in 0..=200 {
      time = "{(minute / 60).zero_pad(2)}:{(minute % 60).zero_pad(2)}"
      reply = post_route(dan, earliest: time, latest: time)
      if minute < 200 {
        expect reply.status() == 201
      } else {
        expect reply.text_at("error") == "too_many_trips"
      }
    }
  })
}

// Each round would mail Ann a confirmation and a withdrawal.
test "a driver can post, accept and withdraw only 300 times in an hour" {
  with_server(() => {
    dan = sign_up("dan")
    ride = ask_for_ride(sign_up("ann")).text_at("id")
    for _ in 0..300 {
      route = post_route(dan).text_at("id")
      expect becomes_true(5s, () => answer(dan, route, ride, "accept").status() == 200)
      expect dan.delete("/routes/{route}").status() == 204
    }

    expect post_route(dan).status() == 429
    expect post_route(sign_up("eve")).status() == 201
  })
}
