import server/scenarios { anonymous, day, move_clock }
import ./scene { post_route, sign_up, with_server }

with scenarios

test "only a member can post a route" {
  with_server(() => {
    expect post_route(anonymous()).status() == 401
    expect post_route(sign_up("dan")).status() == 201
  })
}

test "a route that makes no sense is refused" {
  with_server(() => {
    dan = sign_up("dan")
    expect post_route(dan, seats: 0).status() == 400
    expect post_route(dan, seats: 21).status() == 400
    expect post_route(dan, max_detour: -1).status() == 400
    expect post_route(dan, earliest: "08:01").status() == 400

    expect post_route(dan, waypoints: `[{"lat":0,"lon":0}]`).contains("must have 2 to 100 places")
    expect post_route(dan, waypoints: `[{"lat":0,"lon":0},{"lat":90.1,"lon":0}]`).status() == 400

    move_clock(day)
    expect post_route(dan).text_at("error") == "window_passed"
  })
}
