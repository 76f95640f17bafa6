import tasks
import server/scenarios { as_user, becomes_true, checkpoint, consistently, move_clock }
import ./scene_helpers {
  answer, ask_for_ride, join_with, mailed_code, place, post_route, seat, set_clock, sign_up,
  standing, turn_down, with_server,
}

with scenarios

test "a driver accepts a proposal, and both sides see the seat taken" {
  with_server(() => {
    (dan, ann) = (sign_up("dan"), sign_up("ann"))
    route = post_route(dan).text_at("id")
    asked = ask_for_ride(ann, pickup: place(5, 3), latest: "07:45")
    expect asked.int_at("car.seats.free") == 2 and asked.text_at("car.driver") == "dan@example.com"
    proposal = dan.get("/routes/{route}")
    expect proposal.text_at("proposals.0.email") == "ann@example.com"

    accepted = answer(dan, route, asked.text_at("id"), "accept")
    expect accepted.int_at("detour_m") == proposal.int_at("proposals.0.added_m")
    expect 1_846 <= accepted.int_at("detour_m") <= 1_850  // 2 * hypot(5, 3) - 10, times 1,112 m
    expect List.filled_by(5, i => accepted.text_at("stops.{i}.kind"))
      == ["waypoint", "pickup", "waypoint", "drop_off", "waypoint"]
    expect accepted.text_at("departure.latest") == "2035-03-06T07:45:00.000Z"
    expect accepted.int_at("proposals.size") == 0 and accepted.int_at("seats.free") == 1

    expect standing(ann) == "confirmed {route}"
    expect ann.get("/rides").int_at("rides.0.car.seats.free") == 1
    expect ann.get("/rides").text_at("rides.0.car.driver") == "dan@example.com"
    expect answer(dan, route, asked.text_at("id"), each("accept", "refuse")).status() == 404
  })
}

test "only the driver who was asked can answer" {
  with_server(() => {
    (dan, eve, ann) = (sign_up("dan"), sign_up("eve"), sign_up("ann"))
    (dans, eves) = (post_route(dan).text_at("id"), post_route(eve, north: 1).text_at("id"))
    ride = ask_for_ride(ann).text_at("id")
    for word in ["accept", "refuse"] {
      expect answer(ann, dans, ride, word).status() == 404
      expect answer(eve, dans, ride, word).status() == 404
      expect answer(eve, eves, ride, word).status() == 404
    }

    expect turn_down(eve, dans, ride).status() == 404
    expect standing(ann) == "proposed {dans}"
  })
}

test "a refused ride goes to the next best car, and its place to a waiting ride" {
  with_server(() => {
    (dan, eve, ann, bo) = (sign_up("dan"), sign_up("eve"), sign_up("ann"), sign_up("bo"))
    dans = post_route(dan, seats: 1).text_at("id")
    eves = post_route(eve, north: 1, earliest: "07:00", latest: "07:10").text_at("id")
    ride = ask_for_ride(ann).text_at("id")
    expect ask_for_ride(bo, earliest: "07:30").text_at("status") == "waiting"

    expect answer(dan, dans, ride, "refuse").text_at("proposals.0.email") == "bo@example.com"
    expect standing(ann) == "proposed {eves}"
    expect turn_down(ann, eves, ride).text_at("status") == "waiting"

    // Posting the route again doesn't get round that.
    _ = eve.delete("/routes/{eves}")
    expect post_route(eve).int_at("proposals.size") == 0
  })
}

test "a refused driver can't get the ride back with a new account" {
  name = each("dan", "DAN", "dan+2")
  with_server(() => {
    (dan, ann) = (sign_up("dan"), sign_up("ann"))
    route = post_route(dan).text_at("id")
    ride = ask_for_ride(ann).text_at("id")
    expect turn_down(ann, route, ride).status() == 200
    expect dan.delete("/me").status() == 204

    joined = join_with(name, mailed_code("{name.lower_ascii()}@example.com"))
    again = as_user("dan again").with_login(joined)
    expect post_route(again).int_at("proposals.size") == 0

    // Nor does a search find him, though it finds a colleague with a longer name.
    dana = sign_up("dana")
    danas = post_route(dana, north: 1).text_at("id")
    expect standing(ann) == "proposed {danas}"
    expect answer(dana, danas, ride, "refuse").status() == 200
    expect standing(ann) == "waiting"
  })
}

test "when two proposals are accepted at once and only one fits, the other moves on" {
  with_server(() => {
    (dan, riders) = (sign_up("dan"), [sign_up("ann"), sign_up("bo")])
    dans = post_route(dan, max_detour: 3_000).text_at("id")
    rides = [
      ask_for_ride(riders[0], pickup: place(5, 3)).text_at("id"),
      ask_for_ride(riders[1], pickup: place(15, -3)).text_at("id"),
    ]

    eves = post_route(sign_up("eve")).text_at("id")
    statuses = simulate(
      only: [],
      () => tasks.map_index(2, i => answer(dan, dans, rides[i], "accept").status()),
    )
    expect statuses.sorted() == [200, 404]
    expect becomes_true(
      5s,
      () => riders.map(standing).sorted() == ["confirmed {dans}", "proposed {eves}"],
    )
  })
}

test "a proposal that isn't answered before the car leaves goes to a later car, and then expires" {
  with_server(() => {
    (dan, ann) = (sign_up("dan"), sign_up("ann"))
    early = post_route(dan).text_at("id")
    late = post_route(sign_up("eve"), north: 1, earliest: "08:30", latest: "09:00").text_at("id")
    set_clock("06T07:56")  // So Dan has until he leaves to answer.
    ride = ask_for_ride(ann, latest: "09:00").text_at("id")
    move_clock(2m)
    expect consistently(5s, () => standing(ann) == "proposed {early}")
    move_clock(2m)
    expect answer(dan, early, ride, "accept").status() is 404 | 409  // It may not have moved yet.
    expect becomes_true(5s, () => standing(ann) == "proposed {late}")
    move_clock(1h)
    expect becomes_true(5s, () => standing(ann) == "expired")
  })
}

test "when a rider leaves, their seat is offered to someone who's waiting" {
  with_server(() => {
    (dan, ann, bo, cy) = (sign_up("dan"), sign_up("ann"), sign_up("bo"), sign_up("cy"))
    route = post_route(dan, seats: 1).text_at("id")
    anns = seat(ann, dan, route)
    bos = ask_for_ride(bo).text_at("id")
    expect ask_for_ride(cy).text_at("status") == "waiting"

    expect dan.delete("/rides/{anns}").status() == 404
    expect ann.delete("/rides/{anns}").status() == 204
    shown = dan.get("/routes/{route}")
    expect shown.int_at("seats.free") == 1 and shown.int_at("stops.size") == 3
    expect [standing(bo), standing(cy)] == ["proposed {route}", "waiting"]

    expect bo.delete("/rides/{bos}").status() == 204
    expect standing(cy) == "proposed {route}"
  })
}

test "when a rider cancels as the driver accepts, the seat stays free" {
  with_server(() => {
    (dan, ann) = (sign_up("dan"), sign_up("ann"))
    route = post_route(dan).text_at("id")
    ride = ask_for_ride(ann).text_at("id")
    (_, canceled) = simulate(only: [], () => {
      tasks.all(() => answer(dan, route, ride, "accept"), () => ann.delete("/rides/{ride}"))
    })

    expect canceled.status() == 204 and dan.get("/routes/{route}").int_at("seats.taken") == 0
  })
}

test "when a driver withdraws or leaves, their riders look for another car" {
  with_server(() => {
    (dan, ann, bo) = (sign_up("dan"), sign_up("ann"), sign_up("bo"))
    dans = post_route(dan).text_at("id")
    _ = seat(ann, dan, dans)
    _ = ask_for_ride(bo)
    eves = post_route(sign_up("eve"), north: 1).text_at("id")

    expect ann.delete("/routes/{dans}").status() == 404
    expect dan.delete(each("/routes/{dans}", "/me")).status() == 204
    expect becomes_true(10s, () => [ann, bo].all(rider => standing(rider) == "proposed {eves}"))
  })
}

test "a rider whose car has set off isn't found another if its route is removed" {
  with_server(() => {
    (dan, eve, ann, bo) = (sign_up("dan"), sign_up("eve"), sign_up("ann"), sign_up("bo"))
    dans = post_route(dan, latest: "08:30").text_at("id")
    anns = ask_for_ride(ann, latest: "09:00").text_at("id")
    _ = answer(dan, dans, anns, "accept")
    _ = seat(bo, dan, dans)  // His window ends at 08:00, so the car has gone by then.
    _ = post_route(eve, earliest: "08:30", latest: "09:00")
    set_clock("06T08:01")

    // Ten minutes after logging in, leaving takes the password.
    since = checkpoint()
    removed = dan.call("DELETE", each("/routes/{dans}", "/me"), `{"password":"dan password"}`)
    expect removed.status() == 204
    expect becomes_true(10s, () => standing(ann) == "departed")
    expect consistently(10s, () => [ann, bo].all(rider => standing(rider) == "departed"))
    expect ["ann@", "bo@", ""].map(to => since.outgoing_calls("MAIL {to}").size) == [1, 1, 2]

    // If the car never came, she can cancel that trip and ask again.
    expect ask_for_ride(ann, latest: "09:00").text_at("error") == "same_trip"
    expect ann.delete("/rides/{anns}").status() == 204
    expect ask_for_ride(ann, latest: "09:00").text_at("status") == "proposed"
  })
}

test "until its last moment to set off, a withdrawn car's riders look for another" {
  with_server(() => {
    (dan, ann) = (sign_up("dan"), sign_up("ann"))
    dans = post_route(dan).text_at("id")
    _ = seat(ann, dan, dans)
    eves = post_route(sign_up("eve")).text_at("id")
    set_clock("06T07:58")
    expect dan.delete("/routes/{dans}").status() == 204
    expect becomes_true(10s, () => standing(ann) == "proposed {eves}")
  })
}

test "a proposal that runs out of time makes room for a waiting ride" {
  with_server(() => {
    (ann, bo) = (sign_up("ann"), sign_up("bo"))
    route = post_route(sign_up("dan"), seats: 1).text_at("id")
    _ = ask_for_ride(ann, latest: "07:40")
    expect ask_for_ride(bo).text_at("status") == "waiting"
    set_clock("06T07:45")
    expect becomes_true(5s, () => [standing(ann), standing(bo)] == ["expired", "proposed {route}"])
  })
}
