import server/scenarios { becomes_true, stored_rows }
import ../scene_helpers {
  ask_for_ride, car, delete_account, journey, post_commute, sign_up, weekly, with_server,
}

with scenarios

fn is_conflict(reply: scenarios.Reply, code: Str) -> Bool {
  reply.status() == 409 and reply.text_at("error") == code
}

test "a commute is shown as it was posted, and only to its owner" {
  plan = each(car(), journey())
  with_server(() => {
    (dan, ann) = (sign_up("dan"), sign_up("ann"))
    posted = post_commute(dan, plan)
    id = posted.text_at("id")
    expect posted.status() == 201
    expect posted.body == "\{\"id\":\"{id}\",{plan},{weekly()},\"regulars\":[]}"
    expect dan.get("/commutes/{id}").body == posted.body
    expect dan.get("/commutes").body == "\{\"commutes\":[{posted.body}]}"

    expect ann.get("/commutes").int_at("commutes.size") == 0
    expect ann.get("/commutes/{id}").status() == 404
    expect ann.delete("/commutes/{id}").status() == 404
    expect dan.delete("/commutes/{id}").status() == 204
    expect dan.get("/commutes/{id}").status() == 404
  })
}

test "a bad schedule, or a body that's neither a route's nor a ride's, gets 400" {
  with_server(() => {
    dan = sign_up("dan")
    schedules = [
      weekly(days: ""),
      weekly(days: `"monday"`),
      weekly(earliest: "24:00"),
      weekly(latest: "8:00"),
      weekly(zone: "Europe/Oxford"),
      weekly(zone: ""),
    ]
    for schedule in schedules { expect post_commute(dan, car(), schedule).status() == 400 }

    plans = ["{car()},{journey()}", "{journey()},\"seats\":3", car(seats: 21), copy `"seats":3`]
    for plan in plans { expect post_commute(dan, plan).status() == 400 }

    expect dan.get("/commutes").int_at("commutes.size") == 0
  })
}

test "a member has at most ten commutes, and no two that overlap" {
  with_server(() => {
    dan = sign_up("dan")
    expect post_commute(dan, car()).status() == 201
    expect is_conflict(post_commute(dan, car()), "same_trip")
    expect is_conflict(post_commute(dan, journey(), weekly(`"sun"`, "23:00", "07:30")), "same_trip")
    for hour in 11..20 {
      expect post_commute(dan, journey(), weekly(`"sat"`, "{hour}:00", "{hour}:30")).status() == 201
    }

    expect is_conflict(post_commute(dan, car(), weekly(`"sun"`)), "too_many_commutes")
    expect post_commute(sign_up("eve"), car()).status() == 201
  })
}

test "posting a commute counts as ten trips toward the hourly limit" {
  with_server(() => {
    ann = sign_up("ann")
    for _ in 0..29 {
      expect post_commute(ann, car(), weekly(`"sat"`)).status() != 429
    }

    expect ask_for_ride(ann).status() == 201
    expect post_commute(ann, car(), weekly(`"sun"`)).status() == 429
    for _ in 0..9 { expect is_conflict(ask_for_ride(ann), "same_trip") }
    expect ask_for_ride(ann).status() == 429
  })
}

test "deleting an account removes its commutes" {
  with_server(() => {
    dan = sign_up("dan")
    _ = (post_commute(dan, car()), post_commute(dan, journey(), weekly(`"sat"`)))
    expect delete_account(dan, "dan").status() == 204
    expect becomes_true(5s, () => stored_rows("commutes").is_empty())
  })
}
