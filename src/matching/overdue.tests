// Drivers who don't answer. The trips are on Tuesday the 6th.
import tasks
import time
import server/scenarios { Checkpoint, TestClient, checkpoint, kill, move_clock, start, wait }
import ../scene_helpers {
  answer, ask_for_ride, asked, car, drive_once, eves_home, last_text, moment, place, post_route,
  ride_once, set_clock, sign_up, standing, standings, with_server,
}

with scenarios

// It may be later by the few seconds that a scene's steps take.
fn has_deadline(rider: TestClient, expected: Str) -> Bool {
  time.parse(rider.get("/rides").text_at("rides.0.car.answer_by")) is some(shown)
    and 0s <= shown - moment(expected) < 10s
}

fn mails_to(since: Checkpoint, name: Str) -> Int {
  wait(3s)
  since.outgoing_calls("MAIL {name}@example.com").size
}

test "a driver has half the time that's left, from 5 minutes to 12 hours, until the car leaves" {
  (asked_at, expected) = each(
    ("05T18:00", "06T01:00"),
    ("04T18:00", "05T06:00"),
    ("06T07:52", "06T07:57"),
    ("06T07:58", "06T08:00"),
  )

  with_server(() => {
    (dan, ann) = (sign_up("dan"), sign_up("ann"))
    (dans, _) = (drive_once(dan), drive_once(sign_up("eve"), offer: car(eves_home)))
    set_clock(asked_at)
    since = checkpoint()
    _ = ride_once(ann)
    expect standing(ann) == "proposed {dans}" and has_deadline(ann, expected)

    answer_by = ann.get("/rides").text_at("rides.0.car.answer_by")
    shown = dan.get("/routes/{dans}")
    expect shown.text_at("proposals.0.answer_by") == answer_by
    expect shown.int_at("proposals.0.added_m") == 817
    expect mails_to(since, "dan") == 1
    expect last_text(since, "dan").contains("answer by {answer_by}")
  })
}

// Ann asks on Monday at 18:00, and is proposed to Dan.
data Evening {
  ann: TestClient,
  dan: TestClient,
  eve: TestClient,
  ride: Text,
  dans: Text,
  eves: Text,
}

fn monday_evening() -> Evening {
  (ann, dan, eve) = (sign_up("ann"), sign_up("dan"), sign_up("eve"))
  (dans, eves) = (drive_once(dan), drive_once(eve, offer: car(eves_home)))
  set_clock("05T18:00", pause: 0s)
  ride = ride_once(ann)
  wait(3s)
  Evening { ann, dan, eve, ride, dans, eves }
}

test "a ride moves on from a silent driver, with or without a restart" {
  restarts = each(false, true)
  with_server(() => {
    Evening { ann, dan, eve, ride, dans, eves } = monday_evening()
    since = checkpoint()
    set_clock("06T00:00")
    if restarts {
      kill()
      start([])
    }

    set_clock("06T00:59", pause: 59s)
    expect standing(ann) == "proposed {dans}"

    wait(3s)
    expect standing(ann) == "proposed {eves}" and has_deadline(ann, "06T04:30")
    expect mails_to(since, "eve") == 1
    expect eve.get("/routes/{eves}").int_at("proposals.0.added_m") == 1_907
    expect dan.get("/routes/{dans}").int_at("proposals.size") == 0
    late = answer(dan, dans, ride, "accept")
    expect late.status() == 404 and late.text_at("error") == "no_proposal"
    expect asked(ann) == ["dan@example.com", "eve@example.com"]
  })
}

test "a late answer loses to another car, even before the ride has been moved" {
  with_server(() => {
    Evening { ann, dan, ride, dans, eves, .. } = monday_evening()
    set_clock("06T01:01", pause: 0s)
    expect answer(dan, dans, ride, "accept").text_at("error") == "no_proposal"
    wait(3s)
    expect standing(ann) == "proposed {eves}"
  })
}

test "once every driver has been asked, the last proposal stays open until something happens" {
  event = each("accept", "new car", "refuse", "withdraw")
  with_server(() => {
    fay = sign_up("fay")
    Evening { ann, eve, ride, dans, eves, .. } = monday_evening()
    since = checkpoint()
    for at in ["06T01:00", "06T05:00"] {
      set_clock(at)
      expect standing(ann) == "proposed {eves}" and has_deadline(ann, "06T04:30")
    }

    expect mails_to(since, "dan") == 0
    if event == "accept" {
      expect answer(eve, eves, ride, "accept").status() == 200
      expect standing(ann) == "confirmed {eves}" and not ann.get("/rides").contains("answer_by")
    } else if event == "new car" {
      fays = drive_once(fay, offer: car(eves_home))
      expect standing(ann) == "proposed {fays}"
    } else {
      _ = if event == "refuse" {
        answer(eve, eves, ride, event)
      } else {
        eve.delete("/routes/{eves}")
      }

      expect mails_to(since, "dan") == 1
      expect standing(ann) == "proposed {dans}" and has_deadline(ann, "06T06:30")
      expect asked(ann) == ["dan@example.com", "eve@example.com"]
    }
  })
}

test "two overdue rides swap cars only once one of those gains room" {
  with_server(() => {
    (dan, eve, ann, bob) = (sign_up("dan"), sign_up("eve"), sign_up("ann"), sign_up("bob"))
    _ = drive_once(dan, offer: car(seats: 1))
    eves = drive_once(eve, offer: car(eves_home, seats: 1))
    _ = (ride_once(ann), ride_once(bob))
    set_clock("05T00:05")
    expect [ann, bob].map(standings) == ["06 proposed dan", "06 proposed eve"]

    expect eve.patch("/routes/{eves}", `{"seats":2}`).status() == 200
    expect [ann, bob].map(standings) == ["06 proposed eve", "06 proposed dan"]
    expect asked(ann) == ["dan@example.com", "eve@example.com"]
    expect asked(bob) == ["eve@example.com", "dan@example.com"]
  })
}

// ## On the equator, where a proposal that's made at the start is overdue after 12 hours

fn pass_deadlines() {
  move_clock(12h)
  wait(3s)
}

test "a silent driver's other route doesn't count as another car" {
  with_server(() => {
    (dan, ann) = (sign_up("dan"), sign_up("ann"))
    first = post_route(dan).text_at("id")
    _ = ask_for_ride(ann, latest: "09:00")
    pass_deadlines()
    second = post_route(dan, earliest: "08:30", latest: "09:00").text_at("id")
    expect standing(ann) == "proposed {first}"

    // Once the first has left, she has lost her car.
    set_clock("06T08:01")
    expect standing(ann) == "proposed {second}" and asked(ann) == ["dan@example.com"]
  })
}

test "a deadline stays as others join and leave, but a proposal ends when its car leaves" {
  has_left = each(false, true)
  with_server(() => {
    (dan, ann, bo) = (sign_up("dan"), sign_up("ann"), sign_up("bo"))
    route = post_route(dan, latest: "09:00").text_at("id")
    bos = ask_for_ride(bo, latest: "07:40").text_at("id")
    set_clock("06T07:00")
    _ = ask_for_ride(ann, latest: "09:00")
    expect answer(dan, route, bos, "accept").status() == 200
    if has_left { _ = bo.delete("/rides/{bos}") }
    expect has_deadline(ann, "06T08:00")

    set_clock("06T07:41")
    expect standing(ann) == if has_left { "proposed {route}" } else { "waiting" }
  })
}

test "overdue and waiting rides queue together, and the oldest request goes first" {
  is_overdue_older = each(false, true)
  with_server(() => {
    (ann, bo) = (sign_up("ann"), sign_up("bo"))
    dans = post_route(sign_up("dan"), seats: 1, earliest: "07:00", latest: "07:10").text_at("id")
    if is_overdue_older { _ = ask_for_ride(ann) }
    _ = ask_for_ride(bo, earliest: "07:30")
    if not is_overdue_older { _ = ask_for_ride(ann) }
    pass_deadlines()

    eves = post_route(sign_up("eve"), seats: 1).text_at("id")
    expect [standing(ann), standing(bo)]
      == if is_overdue_older {
        ["proposed {eves}", "waiting"]
      } else {
        ["proposed {dans}", "proposed {eves}"]
      }
  })
}

test "the room that overdue rides leave goes to the oldest request, in its best car" {
  with_server(() => {
    far = post_route(sign_up("dan"), north: 1, seats: 1).text_at("id")
    near = post_route(sign_up("eve"), seats: 1).text_at("id")
    riders = ["ann", "bo", "cy", "di", "ed"].map(name => sign_up(name))
    for i, rider in riders {
      _ = ask_for_ride(rider, pickup: place(5, if i == 0 { 2 } else { 0 }))
    }

    pass_deadlines()

    fays = post_route(sign_up("fay")).text_at("id")
    expect riders.map(standing)
      == ["proposed {fays}", "proposed {fays}", "proposed {near}", "proposed {far}", "waiting"]
  })
}

// Each ride that moves makes room for the next, for longer than one change goes on.
test "one new seat moves a long line of overdue rides, even if the server is killed meanwhile" {
  set_time_limit(2m)
  is_killed = each(false, true)
  with_server(() => {
    var routes = List<Text>(), riders = List<TestClient>()
    for i in 0..16 {
      routes.push(post_route(sign_up("driver{i}"), seats: 1).text_at("id"))
      riders.push(sign_up("rider{i}"))
      _ = ask_for_ride(riders[i])
      wait(10m, jumps: 2)  // Sign-ups are limited.
    }

    pass_deadlines()
    routes.insert(0, post_route(sign_up("eve"), seats: 1).text_at("id"))
    if is_killed {
      kill()
      start([])
    }

    wait(5s)
    for i, rider in riders { expect standing(rider) == "proposed {routes[i]}" }
  })
}

test "when a late driver accepts as another car is posted, the ride ends up in just one" {
  with_server(() => {
    (dan, eve, ann) = (sign_up("dan"), sign_up("eve"), sign_up("ann"))
    dans = post_route(dan).text_at("id")
    ride = ask_for_ride(ann).text_at("id")
    pass_deadlines()
    (accepted, posted) = simulate(only: [], () => {
      tasks.all(() => answer(dan, dans, ride, "accept"), () => post_route(eve))
    })

    seen = (
      accepted.status(),
      dan.get("/routes/{dans}").int_at("seats.taken"),
      posted.int_at("proposals.size"),
    )
    if standing(ann) == "confirmed {dans}" {
      expect seen == (200, 1, 0)
    } else {
      expect seen == (404, 0, 1) and standing(ann) == "proposed {posted.text_at("id")}"
    }
  })
}
