import tasks
import server/scenarios { kill, move_clock, start }
import ../scene_helpers {
  car, days, drive_weekly, eves_home, journey, post_commute, remove_trip, restart, ride_once,
  ride_weekly, set_clock, sign_up, standings, trip, weekly, with_server,
}

with scenarios

test "routes are made 192 hours ahead, and rides 168" {
  with_server(() => {
    (dan, ann) = (sign_up("dan"), sign_up("ann"))
    (dans, anns) = (drive_weekly(dan), ride_weekly(ann))
    expect days(dan, "routes") == "05 06 07 08 09 12"
    expect standings(ann) == "05 06 07 08 09 proposed dan"
    for day in ["05", "06", "07", "08", "09"] {
      (route, ride) = (trip(dan, "routes", day), trip(ann, "rides", day))
      expect ride.text_at("car.route") == route.text_at("id")
      expect route.text_at("commute") == dans and ride.text_at("commute") == anns
      expect not route.contains(anns) and not ride.contains(dans)
    }

    set_clock("05T07:29")
    expect days(dan, "routes") == "05 06 07 08 09 12" and days(ann, "rides") == "05 06 07 08 09"
    set_clock("05T07:30")
    expect days(dan, "routes") == "05 06 07 08 09 12 13"
    expect standings(ann) == "05 06 07 08 09 12 proposed dan"
  })
}

test "today's trip is made on posting unless its window has passed" {
  (now, first) = each(("05T07:59", "05"), ("05T08:00", "06"))
  with_server(() => {
    ann = sign_up("ann")
    set_clock(now)
    _ = ride_weekly(ann)
    expect days(ann, "rides").starts_with(first) and days(ann, "rides").ends_with("09 12")
  })
}

test "a day that clashes is skipped for good, as are days that pass while the server is down" {
  with_server(() => {
    ann = sign_up("ann")
    _ = ride_once(ann, "07", "07:00", "07:30")
    _ = ride_weekly(ann)
    remove_trip(ann, "rides", "07")
    expect standings(ann) == "05 06 08 09 waiting"

    kill()
    set_clock("13T09:00")
    start([])
    expect standings(ann) == "14 15 16 19 20 waiting"
  })
}

test "after downtime, each new ride has all of its day's cars to choose from" {
  back_at = each("09T09:00", "12T07:45", "13T07:50", "13T09:00")
  with_server(() => {
    (ann, eve, dan) = (sign_up("ann"), sign_up("eve"), sign_up("dan"))
    _ = post_commute(ann, journey(), weekly(`"fri"`, latest: "07:40"))
    _ = (drive_weekly(eve, eves_home), drive_weekly(dan))
    kill()
    set_clock(back_at)
    start([])
    expect standings(ann).ends_with("16 proposed dan")
    expect trip(ann, "rides", "16").json_at("asked") == `["dan@example.com"]`
  })
}

test "a trip that's removed stays away, even if the clock is set back" {
  (kind, plan) = each(("routes", car()), ("rides", journey()))
  with_server(() => {
    dan = sign_up("dan")
    _ = post_commute(dan, plan)
    remove_trip(dan, kind, "07")
    left = days(dan, kind)
    restart()
    expect days(dan, kind) == left
    move_clock(-120h)
    restart()
    set_clock("04T13:00")
    expect days(dan, kind) == left
  })
}

test "a day that would be a member's 201st trip is skipped for good" {
  with_server(() => {
    ann = sign_up("ann")
    for i in 0..198 {
      at = "{(i / 60).zero_pad(2)}:{(i % 60).zero_pad(2)}"
      _ = ride_once(ann, "30", at, at)
    }

    _ = ride_weekly(ann)
    remove_trip(ann, "rides", "30")
    set_clock("05T07:30")
    expect days(ann, "rides").starts_with("05 06 12 30")
  })
}

test "a commute's routes follow the clocks when they change" {
  with_server(() => {
    dan = sign_up("dan")
    _ = drive_weekly(dan)
    set_clock("20T12:00")
    expect trip(dan, "routes", "23").text_at("window.earliest") == "2035-03-23T07:30:00.000Z"
    expect trip(dan, "routes", "26").json_at("window")
      == `{"earliest":"2035-03-26T06:30:00.000Z","latest":"2035-03-26T07:00:00.000Z"}`
  })
}
