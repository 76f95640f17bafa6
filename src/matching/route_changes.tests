// Changing a route's seats or detour limit. Dated trips are on Tuesday 6 March.
import tasks
import server/scenarios {
  Reply, TestClient, becomes_true, checkpoint, kill, move_clock, start, wait,
}
import ../scene_helpers {
  answer, answer_on, asked, car, dans_home, drive_once, drive_weekly, eves_home, journey,
  post_commute, ride_once, ride_weekly, set_away, set_clock, sign_up, standings, subjects, trip,
  weekly, with_server,
}

with scenarios

fn change(driver: TestClient, route: Str, body: Str) -> Reply {
  driver.patch("/routes/{route}", body)
}

fn limits(route: Reply) -> (Int, Int) {
  (route.int_at("seats.total"), route.int_at("max_detour_m"))
}

test "a new seat is offered at once, and the route keeps its rider, who isn't mailed" {
  with_server(() => {
    (dan, ann, bob) = (sign_up("dan"), sign_up("ann"), sign_up("bob"))
    route = drive_once(dan, offer: car(seats: 1))
    before = answer(dan, route, ride_once(ann), "accept")
    bobs = ride_once(bob)
    expect standings(bob) == "06 waiting"
    live = ann.stream("/routes/{route}/seats/changes")
    expect live.read_for(5s).size == 1

    since = checkpoint()
    reply = change(dan, route, `{"seats":2}`)
    expect reply.status() == 200 and reply.json_at("seats") == `{"total":2,"taken":1,"free":1}`
    expect (reply.int_at("max_detour_m"), reply.int_at("detour_m")) == (5_000, 817)
    for field in ["id", "window", "departure", "stops", "riders"] {
      expect reply.json_at(field) == before.json_at(field)
    }

    expect reply.text_at("proposals.0.ride") == bobs and reply.int_at("proposals.0.added_m") == 0
    expect subjects(since, "dan") == ["A colleague would like a ride"]
    expect standings(ann) == "06 confirmed dan" and subjects(since, "ann") == []
    expect live.read_for(2s).size == 1

    kill()
    start([])
    expect dan.get("/routes/{route}").body == reply.body
  })
}

test "a higher limit takes a waiting ride once it's enough" {
  with_server(() => {
    (dan, ann) = (sign_up("dan"), sign_up("ann"))
    (route, ride) = (drive_once(dan, offer: car(max_detour: 500)), ride_once(ann))
    expect standings(ann) == "06 waiting"
    expect limits(change(dan, route, `{"max_detour_m":816}`)) == (3, 816)
    expect standings(ann) == "06 waiting"
    expect change(dan, route, `{"max_detour_m":817}`).text_at("proposals.0.ride") == ride
    expect answer(dan, route, ride, "accept").status() == 200
  })
}

test "with fewer seats the newest requests move on, and the oldest keeps its deadline" {
  with_server(() => {
    (dan, eve) = (sign_up("dan"), sign_up("eve"))
    (ann, bob, cy) = (sign_up("ann"), sign_up("bob"), sign_up("cy"))
    (route, _) = (drive_once(dan), drive_once(eve, offer: car(eves_home)))
    for rider in [ann, bob, cy] {
      expect rider.get("/rides/{ride_once(rider)}").text_at("car.route") == route
    }

    answer_by = trip(ann, "rides", "06").text_at("car.answer_by")
    move_clock(1h)
    for seats in [1, 3] {
      expect limits(change(dan, route, "\{\"seats\":{seats}}")) == (seats, 5_000)
      expect [ann, bob, cy].map(standings)
        == ["06 proposed dan", "06 proposed eve", "06 proposed eve"]
      expect trip(ann, "rides", "06").text_at("car.answer_by") == answer_by
      expect [bob, cy].all(rider => asked(rider) == ["dan@example.com", "eve@example.com"])
    }
  })
}

test "a proposal that stops fitting moves on, but hasn't been refused" {
  with_server(() => {
    (dan, ann) = (sign_up("dan"), sign_up("ann"))
    (route, ride) = (drive_once(dan), ride_once(ann))
    expect change(dan, route, `{"max_detour_m":800}`).int_at("proposals.size") == 0
    expect standings(ann) == "06 waiting"
    late = answer(dan, route, ride, "accept")
    expect late.status() == 404 and late.text_at("error") == "no_proposal"

    expect limits(change(dan, route, `{"seats":4,"max_detour_m":5000}`)) == (4, 5_000)
    expect standings(ann) == "06 proposed dan" and asked(ann) == ["dan@example.com"]
  })
}

test "on a commute's route it changes that day alone, and a regular gets the new seat" {
  with_server(() => {
    (dan, ann, bob, cy) = (sign_up("dan"), sign_up("ann"), sign_up("bob"), sign_up("cy"))
    commute = drive_weekly(dan, seats: 1)
    route = trip(dan, "routes", "06").text_at("id")
    _ = (answer(dan, route, ride_once(bob), "accept"), ride_once(cy), ride_weekly(ann))
    _ = answer_on(dan, ann, "05", "accept?always=true")
    expect standings(ann) == "05 confirmed dan, 06 waiting, 07 08 09 12 confirmed dan"

    reply = change(dan, route, `{"seats":2}`)
    expect reply.text_at("commute") == commute and reply.int_at("seats.taken") == 2
    expect standings(ann) == "05 06 07 08 09 12 confirmed dan"
    expect standings(bob) == "06 confirmed dan" and standings(cy) == "06 waiting"

    set_clock("05T07:30")
    expect dan.get("/commutes/{commute}").int_at("seats") == 1
    for day in ["05", "07", "08", "09", "12", "13"] {
      expect limits(trip(dan, "routes", day)) == (1, 5_000)
    }

    _ = set_away(dan, commute, "06", "06")
    expect dan.get("/routes/{route}").status() == 404
  })
}

test "an overdue ride moves to a car that gains room, and the line gets the room that it left" {
  with_server(() => {
    (dan, eve, ann, bob) = (sign_up("dan"), sign_up("eve"), sign_up("ann"), sign_up("bob"))
    _ = drive_once(dan, offer: car(seats: 1))
    eves = drive_once(eve, offer: car(eves_home, seats: 1, max_detour: 500))
    _ = (ride_once(ann), ride_once(bob))
    set_clock("05T00:01")
    expect [ann, bob].map(standings) == ["06 proposed dan", "06 waiting"]
    _ = change(eve, eves, `{"max_detour_m":1907}`)
    expect [ann, bob].map(standings) == ["06 proposed eve", "06 proposed dan"]
  })
}

test "a regular who fits under a higher limit goes ahead of a proposal" {
  with_server(() => {
    (dan, ann, bob) = (sign_up("dan"), sign_up("ann"), sign_up("bob"))
    _ = (drive_weekly(dan, seats: 1), ride_weekly(ann))
    route = trip(dan, "routes", "06").text_at("id")
    _ = change(dan, route, `{"max_detour_m":500}`)
    _ = answer_on(dan, ann, "05", "accept?always=true")
    _ = post_commute(bob, journey(dans_home), weekly(`"tue"`))
    expect standings(ann).starts_with("05 confirmed dan, 06 waiting")
    expect standings(bob) == "06 proposed dan"

    expect change(dan, route, `{"max_detour_m":817}`).int_at("seats.taken") == 1
    expect standings(ann) == "05 06 07 08 09 12 confirmed dan" and standings(bob) == "06 waiting"
  })
}

// ## Refusals

test "a bad body, someone else's change and a late one are refused, and change nothing" {
  with_server(() => {
    (dan, eve, ann) = (sign_up("dan"), sign_up("eve"), sign_up("ann"))
    route = drive_once(dan)
    before = answer(dan, route, ride_once(ann), "accept")
    for body in [
      `{}`,
      `{"seats":0}`,
      `{"seats":21}`,
      `{"seats":4,"max_detour_m":-1}`,
      `{"seats":4,"max_detour_m":1000001}`,
      `{"seats":4,"max_detour_m":null}`,
      `{"seats":4,"waypoints":[]}`,
    ] {
      expect change(dan, route, body).status() == 400
      expect dan.get("/routes/{route}").body == before.body
    }

    for other in [ann, eve] { expect change(other, route, `{"seats":4}`).status() == 404 }
    set_clock("06T08:01")
    late = change(dan, route, `{"seats":4}`)
    expect late.status() == 409 and late.text_at("error") == "window_passed"
    expect dan.get("/routes/{route}").body == before.body and limits(before) == (3, 5_000)
  })
}

test "a driver can come down to what their riders use, and no further" {
  with_server(() => {
    (dan, ann, bob, cy) = (sign_up("dan"), sign_up("ann"), sign_up("bob"), sign_up("cy"))
    route = drive_once(dan)
    for rider in [ann, bob] { _ = answer(dan, route, ride_once(rider), "accept") }
    _ = ride_once(cy)
    live = ann.stream("/routes/{route}/seats/changes")
    expect live.read_for(5s).size == 1
    (since, before) = (checkpoint(), dan.get("/routes/{route}"))
    for (body, code) in [
      (`{"seats":1}`, "too_few_seats"),
      (`{"seats":1,"max_detour_m":9000}`, "too_few_seats"),
      (`{"max_detour_m":816}`, "limit_too_low"),
      (`{"seats":2,"max_detour_m":816}`, "limit_too_low"),
    ] {
      reply = change(dan, route, body)
      expect reply.status() == 409 and reply.text_at("error") == code
      expect dan.get("/routes/{route}").body == before.body
    }

    expect live.read_for(2s).is_empty()
    expect limits(change(dan, route, `{"seats":2,"max_detour_m":817}`)) == (2, 817)
    expect [ann, bob, cy].map(standings) == ["06 confirmed dan", "06 confirmed dan", "06 waiting"]
    expect ["dan", "ann", "bob", "cy"].all(name => subjects(since, name) == [])
  })
}

test "a car has set off once its rider's window has passed, though its driver's hasn't" {
  with_server(() => {
    (dan, ann) = (sign_up("dan"), sign_up("ann"))
    route = drive_once(dan)
    _ = answer(dan, route, ride_once(ann, "06", latest: "07:40"), "accept")
    set_clock("06T07:39")
    expect change(dan, route, `{"seats":4}`).status() == 200
    set_clock("06T07:41")
    expect change(dan, route, `{"seats":5}`).text_at("error") == "window_passed"
  })
}

// ## Races and faults

test "when a driver gives a seat and takes it away at once, just one of those happens" {
  with_server(() => {
    (dan, ann, bob) = (sign_up("dan"), sign_up("ann"), sign_up("bob"))
    route = drive_once(dan, offer: car(seats: 2))
    _ = answer(dan, route, ride_once(ann), "accept")
    bobs = ride_once(bob)
    (accepted, changed) = simulate(
      only: [],
      () => tasks.all(
        () => answer(dan, route, bobs, "accept"),
        () => change(dan, route, `{"seats":1}`),
      ),
    )

    total = dan.get("/routes/{route}").int_at("seats.total")
    seen = (accepted.status(), changed.status(), total, standings(bob))
    expect seen == (200, 409, 2, "06 confirmed dan") or seen == (404, 200, 1, "06 waiting")
    expect standings(ann) == "06 confirmed dan"
  })
}

test "when the seats and the limit are changed at once, neither change is lost" {
  with_server(() => {
    dan = sign_up("dan")
    route = drive_once(dan)
    _ = simulate(
      only: [],
      () => tasks.all(
        () => change(dan, route, `{"seats":2}`),
        () => change(dan, route, `{"max_detour_m":900}`),
      ),
    )

    expect limits(dan.get("/routes/{route}")) == (2, 900)
  })
}

test "whatever fails, the rider keeps their seat, and a proposal moves on only if the change is saved" {
  set_time_limit(5m)
  with_server(() => {
    (dan, ann, bob) = (sign_up("dan"), sign_up("ann"), sign_up("bob"))
    route = drive_once(dan)
    _ = (answer(dan, route, ride_once(ann), "accept"), ride_once(bob))
    wait(5s)
    reply = simulate(() => {
      first = change(dan, route, `{"seats":1}`)
      wait(2s)
      first
    })

    is_saved = dan.get("/routes/{route}").int_at("seats.total") == 1
    if reply.end is :status(200) { expect is_saved }
    expected = if is_saved { "06 waiting" } else { "06 proposed dan" }
    expect becomes_true(5m, () => standings(bob) == expected)
    expect standings(ann) == "06 confirmed dan"
  })
}
