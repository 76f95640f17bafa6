// A commute's days away.
import json
import tasks
import time
import server/scenarios { Reply, TestClient, checkpoint, move_clock, wait }
import ../scene_helpers {
  Regulars, answer_on, car, dan_and_ann, days, drive_once, drive_weekly, journey, listed_regulars,
  make_regular, only_regular, post_commute, remove_trip, restart, ride_once, ride_weekly, set_away,
  set_clock, sign_up, standings, status_on, subjects, trip, weekly, with_server,
}

with scenarios

test "being away skips those days, and removes their trips even if their windows have opened" {
  (kind, plan) = each(("routes", car()), ("rides", journey()))
  with_server(() => {
    dan = sign_up("dan")
    id = post_commute(dan, plan).text_at("id")
    set_clock("05T07:30")
    expect set_away(dan, id, "05", "06").status() == 200
    expect days(dan, kind).starts_with("07 08 09 12")

    reply = set_away(dan, id, "09", "14")
    expect reply.json_at("away")
      == `[{"first":"2035-03-05","last":"2035-03-06"},{"first":"2035-03-09","last":"2035-03-14"}]`
    expect dan.get("/commutes/{id}").body == reply.body
    set_clock("08T09:00")
    expect days(dan, kind).starts_with("07 08 15")
  })
}

test "clearing away frees just the days that aren't yet due" {
  with_server(() => {
    dan = sign_up("dan")
    id = drive_weekly(dan)
    _ = set_away(dan, id, "09", "14")
    set_clock("05T07:29")
    move_clock(1m)  // The 13th falls due, whether or not the background has seen that yet.
    _ = dan.delete("/commutes/{id}/away")
    _ = set_away(dan, id, "15", "15")
    set_clock("08T09:00")
    expect days(dan, "routes") == "07 08 14 16"
  })
}

test "a second away keeps the first, and each is listed until it has passed" {
  with_server(() => {
    (dan, ann) = (sign_up("dan"), sign_up("ann"))
    (id, _) = (drive_weekly(dan), ride_weekly(ann))
    _ = answer_on(dan, ann, "05", "accept?always=true")
    _ = (set_away(dan, id, "15", "16"), set_away(dan, id, "26", "30"))
    restart()
    set_clock("09T12:00")
    expect days(dan, "routes") == "08 09 12 13 14"
    expect standings(ann) == "08 09 12 13 14 confirmed dan, 15 16 waiting"
    expect dan.get("/commutes/{id}").json_at("away")
      == `[{"first":"2035-03-15","last":"2035-03-16"},{"first":"2035-03-26","last":"2035-03-30"}]`

    set_clock("23T12:00")
    expect days(dan, "routes") == "" and standings(ann) == "26 27 28 29 30 waiting"
    expect dan.get("/commutes").json_at("commutes.0.away")
      == `[{"first":"2035-03-26","last":"2035-03-30"}]`
  })
}

test "spans that adjoin are merged, and only their owner clears them" {
  with_server(() => {
    dan = sign_up("dan")
    id = drive_weekly(dan)
    _ = (set_away(dan, id, "12", "13"), set_away(dan, id, "15", "15"))
    merged = set_away(dan, id, "14", "14")
    expect merged.json_at("away") == `[{"first":"2035-03-12","last":"2035-03-15"}]`
    expect sign_up("ann").delete("/commutes/{id}/away").status() == 404
    expect dan.get("/commutes/{id}").body == merged.body

    for _ in 0..2 { expect dan.delete("/commutes/{id}/away").status() == 204 }
    expect not dan.get("/commutes/{id}").contains("away")
    set_clock("08T12:00")
    expect days(dan, "routes") == "07 08 09 13 14 15 16"
  })
}

// The 10th is a Saturday, and its window would end on the Sunday.
test "a span leaves once its last date's window has passed, and no later one merges with it" {
  with_server(() => {
    dan = sign_up("dan")
    id = post_commute(dan, car(), weekly(earliest: "23:45", latest: "00:15")).text_at("id")
    expect not set_away(dan, id, "01", "03").contains("away")
    _ = set_away(dan, id, "08", "10")
    set_clock("11T00:14")
    expect dan.get("/commutes/{id}").text_at("away.0.first") == "2035-03-08"
    set_clock("11T00:15")
    expect not dan.get("/commutes/{id}").contains("away")
    expect set_away(dan, id, "11", "12").text_at("away.0.first") == "2035-03-11"
  })
}

test "a request that would leave over 20 spans changes nothing" {
  with_server(() => {
    dan = sign_up("dan")
    id = drive_weekly(dan)
    _ = set_away(dan, id, "05", "05")
    set_clock("05T08:00")  // So that one no longer counts.
    may = time.Date.of(2035, 5, 1) else panic("that's a date")
    for i in 0..20 {
      date = may.plus_days(2 * i) else panic("so is that")
      expect away_on(dan, id, "{date}").int_at("away.size") == i + 1
    }

    before = (dan.get("/commutes").body, days(dan, "routes"))
    for date in ["2035-06-10", "2035-03-07"] {
      refused = away_on(dan, id, date)
      expect refused.status() == 409 and refused.text_at("error") == "too_many_aways"
    }

    expect (dan.get("/commutes").body, days(dan, "routes")) == before
    for date in ["2035-03-01", "2035-06-09"] {
      expect away_on(dan, id, date).int_at("away.size") == 20
    }

    expect away_on(dan, id, "2035-05-02").int_at("away.size") == 19
  })
}

fn away_on(owner: TestClient, commute: Str, date: Str) -> Reply {
  owner.put("/commutes/{commute}/away", json.object().put("first", date).put("last", date).finish())
}

test "two aways that are sent at once are both kept" {
  with_server(() => {
    dan = sign_up("dan")
    (id, dates) = (drive_weekly(dan), ["2035-03-06", "2035-03-08"])
    _ = simulate(only: [], () => tasks.map_index(2, i => away_on(dan, id, dates[i])))
    expect dan.get("/commutes/{id}").int_at("away.size") == 2
    expect days(dan, "routes") == "05 07 09 12"
  })
}

test "away may reach either end of the calendar" {
  zone = each("Europe/London", "Pacific/Kiritimati", "Etc/GMT+12")
  with_server(() => {
    dan = sign_up("dan")
    path = "/commutes/{post_commute(dan, car(), weekly(earliest: "23:45", zone: zone)).text_at("id")}/away"
    expect dan.put(path, `{"first":"0000-01-01","last":"0000-01-01"}`).status() == 200
    always = `{"first":"0000-01-01","last":"9999-12-31"}`
    for _ in 0..2 { expect dan.put(path, always).json_at("away") == "[{always}]" }
    expect days(dan, "routes") == ""
  })
}

test "away goes by local dates" {
  with_server(() => {
    dan = sign_up("dan")
    id = post_commute(dan, car(), weekly(`"tue","wed"`, zone: "Pacific/Auckland")).text_at("id")
    expect days(dan, "routes") == "05 06"
    _ = set_away(dan, id, "06", "06")
    expect days(dan, "routes") == "06"
  })
}

test "only its owner sets a commute's away, with real dates that are in order" {
  with_server(() => {
    dan = sign_up("dan")
    id = drive_weekly(dan)
    expect set_away(sign_up("ann"), id, "09", "14").status() == 404
    expect set_away(dan, id, "09", "08").status() == 400
    expect set_away(dan, id, "09", "32").status() == 400
    expect not dan.get("/commutes/{id}").contains("away")
  })
}

// ## With a regular

test "a regular waits while their driver is away, and has their seat again afterwards" {
  with_server(() => {
    Regulars { dan, ann, dans, .. } = dan_and_ann()
    _ = set_away(dan, dans, "09", "14")
    expect standings(ann) == "05 06 07 08 confirmed dan, 09 12 waiting"
    set_clock("07T07:29")
    expect days(dan, "routes") == "05 06 07 08"
    set_clock("07T07:30")
    expect standings(ann) == "05 06 07 08 confirmed dan, 09 12 13 14 waiting, 15 confirmed dan"
  })
}

test "a driver who's away can post a dated route, where their regular is only proposed" {
  with_server(() => {
    Regulars { dan, ann, dans, anns } = dan_and_ann()
    _ = set_away(dan, dans, "05", "16")
    expect standings(ann) == "05 06 07 08 09 12 waiting"
    again = post_commute(dan, car())
    expect again.status() == 409 and again.text_at("error") == "same_trip"

    route = drive_once(dan)
    expect standings(ann) == "05 waiting, 06 proposed dan, 07 08 09 12 waiting"
    expect trip(ann, "rides", "06").text_at("car.route") == route
    expect listed_regulars(dan) == only_regular(anns, "ann")
  })
}

test "away for today removes today's trip, until its car has set off" {
  with_server(() => {
    (dan, ann) = (sign_up("dan"), sign_up("ann"))
    dans = post_commute(dan, car(), weekly(earliest: "06:00", latest: "09:00")).text_at("id")
    anns = post_commute(ann, journey(), weekly(earliest: "08:30", latest: "09:00")).text_at("id")
    make_regular(dan, ann)
    wait(5s)
    since = checkpoint()
    set_clock("05T06:10")
    expect set_away(dan, dans, "05", "05").status() == 200
    expect status_on(ann, "05") == "waiting" and days(dan, "routes").starts_with("06")
    expect subjects(since, "ann") == ["Your driver has withdrawn"]

    set_clock("06T08:40")
    expect set_away(ann, anns, "06", "06").status() == 200
    expect days(ann, "rides").starts_with("05 07")
    expect subjects(since, "dan") == ["A rider has left your car"]

    set_clock("07T09:01")
    expect set_away(dan, dans, "07", "07").status() == 200
    expect status_on(ann, "07") == "confirmed"
      and trip(dan, "routes", "07").int_at("seats.taken") == 1
    expect subjects(since, "ann").size == 1 and subjects(since, "dan").size == 1
  })
}

test "away leaves a trip whose car has set off, though its own window is still open" {
  (is_driver, has_withdrawn) = each((true, false), (false, false), (false, true))
  with_server(() => {
    Regulars { dan, ann, dans, anns } = dan_and_ann()
    bob = sign_up("bob")
    _ = ride_once(bob, "05", latest: "07:40")
    _ = answer_on(dan, bob, "05", "accept")
    set_clock("05T07:41")
    if has_withdrawn { remove_trip(dan, "routes", "05") }
    (owner, id) = if is_driver { (dan, dans) } else { (ann, anns) }
    expect set_away(owner, id, "05", "05").status() == 200
    expect status_on(ann, "05") == if has_withdrawn { "departed" } else { "confirmed" }
  })
}

test "a regular who turns out not to be away gets their early ride at once" {
  with_server(() => {
    Regulars { ann, anns, .. } = dan_and_ann()
    _ = set_away(ann, anns, "13", "14")
    set_clock("05T07:30")
    expect days(ann, "rides").ends_with("09 12")
    _ = ann.delete("/commutes/{anns}/away")
    expect standings(ann).ends_with("09 12 13 confirmed dan")
  })
}
