import server/scenarios {
  becomes_true, consistently, day, kill, move_clock, start, stored_rows, wait,
}
import ./scene { ask_for_ride, place, post_route, seat, sign_up, standing, with_server }

with scenarios

test "trips are deleted two days after their windows end" {
  with_server(() => {
    (dan, ann, bo) = (sign_up("dan"), sign_up("ann"), sign_up("bo"))
    route = post_route(dan).text_at("id")
    _ = seat(ann, dan, route)
    _ = ask_for_ride(bo)

    move_clock(day * 2 + 22h + 58m)
    expect becomes_true(5s, () => standing(bo) == "expired")
    expect consistently(5s, () => standing(ann) == "confirmed {route}")
    move_clock(2m)
    expect becomes_true(
      5s,
      () => stored_rows("routes").is_empty() and stored_rows("rides").is_empty(),
    )
  })
}

test "so is a ride whose route was removed after it set off" {
  with_server(() => {
    (dan, ann) = (sign_up("dan"), sign_up("ann"))
    route = post_route(dan).text_at("id")
    _ = seat(ann, dan, route)
    move_clock(day * 2 + 22h + 58m)
    _ = dan.delete("/routes/{route}")
    expect consistently(5s, () => standing(ann) == "departed")
    move_clock(2m)
    expect becomes_true(5s, () => stored_rows("rides").is_empty())
  })
}

test "a server that was down for a week clears up what fell due" {
  with_server(() => {
    dan = sign_up("dan")
    _ = seat(sign_up("ann"), dan, post_route(dan).text_at("id"))
    _ = ask_for_ride(sign_up("bo"))
    kill()
    move_clock(day * 7)
    simulate(only: [], () => {
      start([])
      wait(5s)
    })

    expect stored_rows("routes").is_empty() and stored_rows("rides").is_empty()
  })
}
