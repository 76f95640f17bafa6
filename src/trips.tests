import server/scenarios {
  Reply, TestClient, becomes_true, checkpoint, consistently, day, kill, move_clock, start,
  stored_rows, wait,
}
import ./scene_helpers {
  answer, ask_for_ride, delete_account, post_route, seat, set_clock, sign_up, standing, turn_down,
  with_server,
}

with scenarios

test "trips are deleted two days after their windows end" {
  with_server(() => {
    (dan, ann, bo) = (sign_up("dan"), sign_up("ann"), sign_up("bo"))
    route = post_route(dan).text_at("id")
    _ = seat(ann, dan, route)
    _ = ask_for_ride(bo)

    set_clock("08T07:58")
    expect becomes_true(5s, () => standing(bo) == "expired")
    expect consistently(5s, () => standing(ann) == "confirmed {route}")
    move_clock(2m)
    expect becomes_true(
      5s,
      () => stored_rows("routes").is_empty() and stored_rows("rides").is_empty(),
    )
  })
}

test "so is a ride whose route was removed after it set off" {
  with_server(() => {
    (dan, ann) = (sign_up("dan"), sign_up("ann"))
    route = post_route(dan).text_at("id")
    _ = seat(ann, dan, route)
    set_clock("08T07:58")
    _ = dan.delete("/routes/{route}")
    expect consistently(5s, () => standing(ann) == "departed")
    move_clock(2m)
    expect becomes_true(5s, () => stored_rows("rides").is_empty())
  })
}

test "a server that was down for a week clears up what fell due" {
  with_server(() => {
    dan = sign_up("dan")
    _ = seat(sign_up("ann"), dan, post_route(dan).text_at("id"))
    _ = ask_for_ride(sign_up("bo"))
    kill()
    move_clock(day * 7)
    simulate(only: [], () => {
      start([])
      wait(5s)
    })

    expect stored_rows("routes").is_empty() and stored_rows("rides").is_empty()
  })
}

// Every mail to a colleague starts with a new trip. Dan drives Ann in the morning, asks her for a
// ride in the evening, or takes turns, and halfway through he may change accounts.
test "whichever trips someone adds and from whichever account, a colleague's mail is bounded" {
  set_time_limit(5m)
  (roles, next_name) = (each("d", "r", "dr"), each("", "dan", "dan+2"))
  with_server(() => {
    ann = sign_up("ann")
    anns = ask_for_ride(ann).text_at("id")
    _ = post_route(ann, earliest: "17:00", latest: "18:00")
    var dan = sign_up("dan"), added = 0
    since = checkpoint()
    for round in 0..305 {
      if round == 150 and next_name != "" {
        expect delete_account(dan, "dan").status() == 204
        dan = sign_up(next_name)
      }

      drives = roles[round % roles.size] == 'd'
      reply = if drives {
        post_route(dan)
      } else {
        ask_for_ride(dan, earliest: "17:00", latest: "18:00")
      }

      if reply.status() == 429 { continue }
      added += 1
      id = reply.text_at("id")
      if drives { expect answer(dan, id, anns, "accept").status() == 200 }
      wait(1s)
      expect dan.delete(if drives { "/routes/{id}" } else { "/rides/{id}" }).status() == 204
      wait(1s)
    }

    expect added == 300
    expect 300 <= since.outgoing_calls("MAIL ann@example.com").size <= 600
  })
}

test "changing a route counts as one trip" {
  with_server(() => {
    dan = sign_up("dan")
    path = "/routes/{post_route(dan).text_at("id")}"
    for _ in 0..299 { expect dan.patch(path, `{"seats":3}`).status() == 200 }
    expect dan.patch(path, `{"seats":4}`).status() == 429
    expect dan.get(path).int_at("seats.total") == 3
    expect post_route(dan, earliest: "17:00", latest: "18:00").status() == 429
    expect sign_up("eve").patch(path, `{"seats":4}`).status() == 404
  })
}

// Makes every kind of write about trips, each with a key of its own, and returns the replies.
fn write_everything(dan: TestClient, ann: TestClient) -> List<(Int, Text)> {
  var replies: List<Reply> = [post_route(keyed(dan, "post"))]
  route = replies[0].text_at("id")
  replies.push(keyed(dan, "change").patch("/routes/{route}", `{"seats":3}`))
  for word in ["accept", "refuse", "pass"] {
    asked = ask_for_ride(keyed(ann, "ask-{word}"))
    ride = asked.text_at("id")
    replies.push(asked)
    replies.push(
      if word == "pass" {
        turn_down(keyed(ann, word), route, ride)
      } else {
        answer(keyed(dan, word), route, ride, word)
      }
    )

    replies.push(keyed(ann, "cancel-{word}").delete("/rides/{ride}"))
  }

  replies.push(keyed(dan, "withdraw").delete("/routes/{route}"))
  replies.map(reply => (Int(reply.status()), reply.body))
}

fn keyed(client: TestClient, key: Str) -> TestClient { client.with_header("idempotency-key", key) }

test "every write about trips gives a repeat its first reply, whatever would refuse it now" {
  event = each("allowance spent", "window passed")
  with_server(() => {
    (dan, ann) = (sign_up("dan"), sign_up("ann"))
    set_clock("05T09:00")  // A first reply is kept for a day.
    first = write_everything(dan, ann)
    expect first.all(((status, _)) => status < 300)
    if event == "window passed" {
      set_clock("06T08:01")
    } else {
      for _ in 0..300 { _ = (post_route(dan), ask_for_ride(ann)) }
      expect post_route(dan).status() == 429 and ask_for_ride(ann).status() == 429
    }

    expect write_everything(dan, ann) == first
  })
}

// Dan's car would be the better for Bo, but Ann's older ride is in Eve's.
test "a member who leaves gives up their seats one at a time, oldest request first" {
  with_server(() => {
    (dan, eve, ann, bo) = (sign_up("dan"), sign_up("eve"), sign_up("ann"), sign_up("bo"))
    eves = post_route(eve, north: 1, seats: 1, latest: "07:40").text_at("id")
    dans = post_route(dan, seats: 1, earliest: "07:50").text_at("id")
    _ = answer(eve, eves, ask_for_ride(ann, latest: "07:40").text_at("id"), "accept")
    _ = answer(dan, dans, ask_for_ride(ann, earliest: "07:50").text_at("id"), "accept")
    expect ask_for_ride(bo).text_at("status") == "waiting"
    expect delete_account(ann, "ann").status() == 204
    expect becomes_true(5s, () => standing(bo) == "proposed {eves}")
  })
}
