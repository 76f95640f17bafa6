import json
import tasks
import time
import server/scenarios { Reply, TestClient, checkpoint, kill, move_clock, set_peer, start, wait }
import ./scene_helpers {
  answer_on, car, days, drive_once, drive_weekly, eves_home, journey, last_text, post_commute,
  remove_trip, ride_once, ride_weekly, set_away, set_clock, sign_up, standings, subjects, trip,
  weekly, with_server,
}

with scenarios

fn restart() {
  kill()
  start([])
  wait(3s)
}

test "routes are made 192 hours ahead, and rides 168" {
  with_server(() => {
    (dan, ann) = (sign_up("dan"), sign_up("ann"))
    (dans, anns) = (drive_weekly(dan), ride_weekly(ann))
    expect days(dan, "routes") == "05 06 07 08 09 12"
    expect standings(ann) == "05 06 07 08 09 proposed dan"
    for day in ["05", "06", "07", "08", "09"] {
      (route, ride) = (trip(dan, "routes", day), trip(ann, "rides", day))
      expect ride.text_at("car.route") == route.text_at("id")
      expect route.text_at("commute") == dans and ride.text_at("commute") == anns
      expect not route.contains(anns) and not ride.contains(dans)
    }

    set_clock("05T07:29")
    expect days(dan, "routes") == "05 06 07 08 09 12" and days(ann, "rides") == "05 06 07 08 09"
    set_clock("05T07:30")
    expect days(dan, "routes") == "05 06 07 08 09 12 13"
    expect standings(ann) == "05 06 07 08 09 12 proposed dan"
  })
}

test "today's trip is made on posting unless its window has passed" {
  (now, first) = each(("05T07:59", "05"), ("05T08:00", "06"))
  with_server(() => {
    ann = sign_up("ann")
    set_clock(now)
    _ = ride_weekly(ann)
    expect days(ann, "rides").starts_with(first) and days(ann, "rides").ends_with("09 12")
  })
}

test "a day that clashes is skipped for good, as are days that pass while the server is down" {
  with_server(() => {
    ann = sign_up("ann")
    _ = ride_once(ann, "07", "07:00", "07:30")
    _ = ride_weekly(ann)
    remove_trip(ann, "rides", "07")
    expect standings(ann) == "05 06 08 09 waiting"

    kill()
    set_clock("13T09:00")
    start([])
    expect standings(ann) == "14 15 16 19 20 waiting"
  })
}

test "after downtime, each new ride has all of its day's cars to choose from" {
  back_at = each("09T09:00", "12T07:45", "13T07:50", "13T09:00")
  with_server(() => {
    (ann, eve, dan) = (sign_up("ann"), sign_up("eve"), sign_up("dan"))
    _ = post_commute(ann, journey(), weekly(`"fri"`, latest: "07:40"))
    _ = (drive_weekly(eve, eves_home), drive_weekly(dan))
    kill()
    set_clock(back_at)
    start([])
    expect standings(ann).ends_with("16 proposed dan")
    expect trip(ann, "rides", "16").json_at("asked") == `["dan@example.com"]`
  })
}

test "a trip that's removed stays away, even if the clock is set back" {
  (kind, plan) = each(("routes", car()), ("rides", journey()))
  with_server(() => {
    dan = sign_up("dan")
    _ = post_commute(dan, plan)
    remove_trip(dan, kind, "07")
    left = days(dan, kind)
    restart()
    expect days(dan, kind) == left
    move_clock(-120h)
    restart()
    set_clock("04T13:00")
    expect days(dan, kind) == left
  })
}

test "a day that would be a member's 201st trip is skipped for good" {
  with_server(() => {
    ann = sign_up("ann")
    for i in 0..198 {
      at = "{(i / 60).zero_pad(2)}:{(i % 60).zero_pad(2)}"
      _ = ride_once(ann, "30", at, at)
    }

    _ = ride_weekly(ann)
    remove_trip(ann, "rides", "30")
    set_clock("05T07:30")
    expect days(ann, "rides").starts_with("05 06 12 30")
  })
}

test "a commute's routes follow the clocks when they change" {
  with_server(() => {
    dan = sign_up("dan")
    _ = drive_weekly(dan)
    set_clock("20T12:00")
    expect trip(dan, "routes", "23").text_at("window.earliest") == "2035-03-23T07:30:00.000Z"
    expect trip(dan, "routes", "26").json_at("window")
      == `{"earliest":"2035-03-26T06:30:00.000Z","latest":"2035-03-26T07:00:00.000Z"}`
  })
}

test "deleting a commute removes just its trips whose windows haven't opened" {
  (kind, plan) = each(("routes", car()), ("rides", journey()))
  with_server(() => {
    dan = sign_up("dan")
    id = post_commute(dan, plan).text_at("id")
    _ = if kind == "routes" { drive_once(dan, "10") } else { ride_once(dan, "10") }
    set_clock("05T07:30")
    expect dan.delete("/commutes/{id}").status() == 204
    set_clock("06T09:00")
    expect days(dan, kind) == "05 10"
  })
}

test "being away skips those days, and removes their trips even if their windows have opened" {
  (kind, plan) = each(("routes", car()), ("rides", journey()))
  with_server(() => {
    dan = sign_up("dan")
    id = post_commute(dan, plan).text_at("id")
    set_clock("05T07:30")
    expect set_away(dan, id, "05", "06").status() == 200
    expect days(dan, kind).starts_with("07 08 09 12")

    reply = set_away(dan, id, "09", "14")
    expect reply.json_at("away")
      == `[{"first":"2035-03-05","last":"2035-03-06"},{"first":"2035-03-09","last":"2035-03-14"}]`
    expect dan.get("/commutes/{id}").body == reply.body
    set_clock("08T09:00")
    expect days(dan, kind).starts_with("07 08 15")
  })
}

test "clearing away frees just the days that aren't yet due" {
  with_server(() => {
    dan = sign_up("dan")
    id = drive_weekly(dan)
    _ = set_away(dan, id, "09", "14")
    set_clock("05T07:29")
    move_clock(1m)  // The 13th falls due, whether or not the background has seen that yet.
    _ = dan.delete("/commutes/{id}/away")
    _ = set_away(dan, id, "15", "15")
    set_clock("08T09:00")
    expect days(dan, "routes") == "07 08 14 16"
  })
}

test "a second away keeps the first, and each is listed until it has passed" {
  with_server(() => {
    (dan, ann) = (sign_up("dan"), sign_up("ann"))
    (id, _) = (drive_weekly(dan), ride_weekly(ann))
    _ = answer_on(dan, ann, "05", "accept?always=true")
    _ = (set_away(dan, id, "15", "16"), set_away(dan, id, "26", "30"))
    restart()
    set_clock("09T12:00")
    expect days(dan, "routes") == "08 09 12 13 14"
    expect standings(ann) == "08 09 12 13 14 confirmed dan, 15 16 waiting"
    expect dan.get("/commutes/{id}").json_at("away")
      == `[{"first":"2035-03-15","last":"2035-03-16"},{"first":"2035-03-26","last":"2035-03-30"}]`

    set_clock("23T12:00")
    expect days(dan, "routes") == "" and standings(ann) == "26 27 28 29 30 waiting"
    expect dan.get("/commutes").json_at("commutes.0.away")
      == `[{"first":"2035-03-26","last":"2035-03-30"}]`
  })
}

test "spans that adjoin are merged, and only their owner clears them" {
  with_server(() => {
    dan = sign_up("dan")
    id = drive_weekly(dan)
    _ = (set_away(dan, id, "12", "13"), set_away(dan, id, "15", "15"))
    merged = set_away(dan, id, "14", "14")
    expect merged.json_at("away") == `[{"first":"2035-03-12","last":"2035-03-15"}]`
    expect sign_up("ann").delete("/commutes/{id}/away").status() == 404
    expect dan.get("/commutes/{id}").body == merged.body

    for _ in 0..2 { expect dan.delete("/commutes/{id}/away").status() == 204 }
    expect not dan.get("/commutes/{id}").contains("away")
    set_clock("08T12:00")
    expect days(dan, "routes") == "07 08 09 13 14 15 16"
  })
}

// The 10th is a Saturday, and its window would end on the Sunday.
test "a span leaves once its last date's window has passed, and no later one merges with it" {
  with_server(() => {
    dan = sign_up("dan")
    id = post_commute(dan, car(), weekly(earliest: "23:45", latest: "00:15")).text_at("id")
    expect not set_away(dan, id, "01", "03").contains("away")
    _ = set_away(dan, id, "08", "10")
    set_clock("11T00:14")
    expect dan.get("/commutes/{id}").text_at("away.0.first") == "2035-03-08"
    set_clock("11T00:15")
    expect not dan.get("/commutes/{id}").contains("away")
    expect set_away(dan, id, "11", "12").text_at("away.0.first") == "2035-03-11"
  })
}

test "a request that would leave over 20 spans changes nothing" {
  with_server(() => {
    dan = sign_up("dan")
    id = drive_weekly(dan)
    _ = set_away(dan, id, "05", "05")
    set_clock("05T08:00")  // So that one no longer counts.
    may = time.Date.of(2035, 5, 1) else panic("that's a date")
    for i in 0..20 {
      date = may.plus_days(2 * i) else panic("so is that")
      expect away_on(dan, id, "{date}").int_at("away.size") == i + 1
    }

    before = (dan.get("/commutes").body, days(dan, "routes"))
    for date in ["2035-06-10", "2035-03-07"] {
      refused = away_on(dan, id, date)
      expect refused.status() == 409 and refused.text_at("error") == "too_many_aways"
    }

    expect (dan.get("/commutes").body, days(dan, "routes")) == before
    for date in ["2035-03-01", "2035-06-09"] {
      expect away_on(dan, id, date).int_at("away.size") == 20
    }

    expect away_on(dan, id, "2035-05-02").int_at("away.size") == 19
  })
}

fn away_on(owner: TestClient, commute: Str, date: Str) -> Reply {
  owner.put("/commutes/{commute}/away", json.object().put("first", date).put("last", date).finish())
}

test "two aways that are sent at once are both kept" {
  with_server(() => {
    dan = sign_up("dan")
    (id, dates) = (drive_weekly(dan), ["2035-03-06", "2035-03-08"])
    _ = simulate(only: [], () => tasks.map_index(2, i => away_on(dan, id, dates[i])))
    expect dan.get("/commutes/{id}").int_at("away.size") == 2
    expect days(dan, "routes") == "05 07 09 12"
  })
}

test "away may reach either end of the calendar" {
  zone = each("Europe/London", "Pacific/Kiritimati", "Etc/GMT+12")
  with_server(() => {
    dan = sign_up("dan")
    path = "/commutes/{post_commute(dan, car(), weekly(earliest: "23:45", zone: zone)).text_at("id")}/away"
    expect dan.put(path, `{"first":"0000-01-01","last":"0000-01-01"}`).status() == 200
    always = `{"first":"0000-01-01","last":"9999-12-31"}`
    for _ in 0..2 { expect dan.put(path, always).json_at("away") == "[{always}]" }
    expect days(dan, "routes") == ""
  })
}

test "away goes by local dates" {
  with_server(() => {
    dan = sign_up("dan")
    id = post_commute(dan, car(), weekly(`"tue","wed"`, zone: "Pacific/Auckland")).text_at("id")
    expect days(dan, "routes") == "05 06"
    _ = set_away(dan, id, "06", "06")
    expect days(dan, "routes") == "06"
  })
}

test "only its owner sets a commute's away, with real dates that are in order" {
  with_server(() => {
    dan = sign_up("dan")
    id = drive_weekly(dan)
    expect set_away(sign_up("ann"), id, "09", "14").status() == 404
    expect set_away(dan, id, "09", "08").status() == 400
    expect set_away(dan, id, "09", "32").status() == 400
    expect not dan.get("/commutes/{id}").contains("away")
  })
}

const no_seat = "You have no seat yet"

test "a rider is warned once if they have no seat 12 hours before their window opens" {
  standing = each("waiting", "proposed", "confirmed")
  with_server(() => {
    (dan, ann) = (sign_up("dan"), sign_up("ann"))
    if standing != "waiting" { _ = drive_weekly(dan) }
    _ = ride_weekly(ann)
    if standing == "confirmed" { _ = answer_on(dan, ann, "05", "accept") }
    wait(5s)
    since = checkpoint()
    set_clock("04T19:29")
    expect subjects(since, "ann") == []
    set_clock("04T19:30")
    expect subjects(since, "ann") == if standing == "confirmed" { [] } else { [no_seat] }

    restart()
    set_clock("05T07:00")
    expect subjects(since, "ann").size == if standing == "confirmed" { 0 } else { 1 }
    if standing != "confirmed" { expect last_text(since, "ann").contains("2035-03-05T07:30") }
  })
}

test "there's no warning for a dated ride, or for one that's made too late" {
  with_server(() => {
    (ann, bob) = (sign_up("ann"), sign_up("bob"))
    since = checkpoint()
    _ = ride_once(bob, "05")
    set_clock("04T19:30")
    _ = ride_weekly(ann)
    set_clock("05T07:00")
    expect subjects(since, "ann") == [] and subjects(since, "bob") == []
  })
}

test "a warning that's held up is dropped once the ride has a seat, or its window has passed" {
  (event, expected) = each(("nothing", no_seat), ("seat", "Your ride is confirmed"), ("passed", ""))
  with_server(() => {
    (dan, ann) = (sign_up("dan"), sign_up("ann"))
    _ = (drive_weekly(dan), ride_weekly(ann))
    wait(5s)
    set_peer("smtp", :down)
    set_clock("04T19:30")
    if event == "seat" { _ = answer_on(dan, ann, "05", "accept") }
    set_clock(if event == "passed" { "05T08:01" } else { "05T07:00" })
    since = checkpoint()
    set_peer("smtp", :ok)
    wait(20m)
    expect subjects(since, "ann").join(", ") == expected
  })
}
