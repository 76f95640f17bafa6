import tasks
import server/scenarios { anonymous, as_user, checkpoint, last_as_reply, wait }
import ./scene_helpers {
  anns_home, answer, ask_for_ride, asked, car, dans_home, drive_once, eves_home, join_with, journey,
  mailed_code, place, post_commute, post_route, ride_once, seat, set_clock, sign_up, standing,
  subjects, turn_down, with_server,
}

with scenarios

test "only someone who has joined can ask for a ride, and only they can see it" {
  with_server(() => {
    expect ask_for_ride(anonymous()).status() == 401
    (ann, bo) = (sign_up("ann"), sign_up("bo"))
    id = ask_for_ride(ann).text_at("id")
    expect ann.get("/rides/{id}").json_at("pickup") == `{"lat":0,"lon":0.05}`
    expect bo.get("/rides/{id}").status() == 404
    expect bo.get("/rides").int_at("rides.size") == 0
  })
}

test "a ride is proposed to the car whose route it lengthens least" {
  with_server(() => {
    _ = post_route(sign_up("far"), north: 2)
    near = post_route(sign_up("near"), north: 1).text_at("id")
    _ = post_route(sign_up("further"), north: -3)
    _ = post_route(sign_up("late"), earliest: "08:01", latest: "09:00")
    ann = sign_up("ann")
    expect ask_for_ride(ann).text_at("car.route") == near
  })
}

test "of cars that it lengthens equally, a ride goes to the first to leave, and then the oldest" {
  with_server(() => {
    late = post_route(sign_up("dan"), seats: 1, earliest: "07:00").text_at("id")
    older = post_route(sign_up("eve"), seats: 1, latest: "07:50").text_at("id")
    newer = post_route(sign_up("fay"), seats: 1, latest: "07:50").text_at("id")
    cars = ["ann", "bo", "cy"].map(name => ask_for_ride(sign_up(name)).text_at("car.route"))
    expect cars == [older, newer, late]
  })
}

test "rides wait for a car that can take them, and the oldest go first" {
  with_server(() => {
    (ann, bo, cy) = (sign_up("ann"), sign_up("bo"), sign_up("cy"))
    expect ask_for_ride(ann, pickup: place(5, 30)).text_at("status") == "waiting"
    expect ask_for_ride(bo, pickup: place(5, 1), latest: "09:00").text_at("status") == "waiting"
    expect ask_for_ride(cy).text_at("status") == "waiting"

    route = post_route(sign_up("dan"), seats: 1).text_at("id")
    expect [standing(ann), standing(bo), standing(cy)] == ["waiting", "proposed {route}", "waiting"]
  })
}

test "when two riders ask at once for the last seat, one gets the next best car" {
  with_server(() => {
    best = post_route(sign_up("dan"), seats: 1).text_at("id")
    next = post_route(sign_up("eve"), north: 1).text_at("id")
    riders = [sign_up("ann"), sign_up("bo")]
    cars = simulate(
      only: [],
      () => tasks.map_index(2, i => ask_for_ride(riders[i]).text_at("car.route")),
    )
    expect cars.sorted() == [best, next]
  })
}

test "nobody rides twice at the same time, or rides while they drive" {
  with_server(() => {
    (ann, dan) = (sign_up("ann"), sign_up("dan"))
    statuses = simulate(only: [], () => tasks.map_index(2, _ => ask_for_ride(ann).status()))
    expect statuses.sorted() == [201, 409]
    expect post_route(ann).text_at("error") == "same_trip"
    expect post_route(dan).status() == 201
    expect ask_for_ride(dan).text_at("error") == "same_trip"
    expect ask_for_ride(ann, earliest: "17:00", latest: "18:00").status() == 201
  })
}

test "a rider can ask 300 times in an hour" {
  with_server(() => {
    ann = sign_up("ann")
    for _ in 0..300 { _ = ann.delete("/rides/{ask_for_ride(ann).text_at("id")}") }
    refused = ask_for_ride(ann)
    expect refused.status() == 429 and refused.header("retry-after").to_int() is some(1..=3_700)
    expect ask_for_ride(sign_up("bo")).status() == 201
  })
}

test "a rider isn't shown where the driver or another rider lives" {
  with_server(() => {
    (dan, ann, bo) = (sign_up("dan"), sign_up("ann"), sign_up("bo"))
    waypoints = `[{"lat":0.001234,"lon":0},{"lat":0,"lon":0.2}]`
    route = post_route(dan, waypoints: waypoints).text_at("id")
    anns = ask_for_ride(ann, pickup: Coordinates { lat: 0.004321, lon: 0.05 }).text_at("id")
    _ = answer(dan, route, anns, "accept")
    bos = seat(bo, dan, route)

    secrets = ["0.001234", "0.004321", "ann@"]
    expect secrets.all(secret => dan.get("/routes/{route}").contains(secret))
    for path in ["/rides", "/rides/{bos}", "/rides/{anns}", "/routes", "/routes/{route}"] {
      expect not secrets.any(secret => bo.get(path).contains(secret))
    }
  })
}

test "a window may be 24 hours long and in any time zone, but no longer" {
  with_server(() => {
    ann = sign_up("ann")
    start = `{"pickup":{"lat":0,"lon":0},"drop_off":{"lat":0,"lon":1},"window":{`
      + `"earliest":"9999-12-30T07:00:00+01:00","latest":"9999-12-31T06:00:`
    expect ann.post("/rides", start + `01Z"}}`).contains("within 24 hours")
    expect ann.post("/rides", start + `00Z"}}`).text_at("status") == "waiting"
  })
}

test "a ride or a commute whose pickup is its drop-off gets 400, but a round trip is a route" {
  with_server(() => {
    (dan, ann) = (sign_up("dan"), sign_up("ann"))
    route = drive_once(dan, "06")
    since = checkpoint()
    nowhere = journey(office: anns_home)
    window = `"window":{"earliest":"2035-03-06T07:30:00Z","latest":"2035-03-06T08:00:00Z"}`
    expect ann.post("/rides", "\{{nowhere},{window}}").status() == 400
    expect post_commute(ann, nowhere).status() == 400
    expect ann.get("/rides").int_at("rides.size") == 0
    expect ann.get("/commutes").int_at("commutes.size") == 0
    expect dan.get("/routes/{route}").int_at("proposals.size") == 0
    expect subjects(since, "dan") == []

    round_trip = car(office: dans_home)
    expect ann.post("/routes", "\{{round_trip},{window}}").status() == 201
    expect post_commute(ann, round_trip).status() == 201
  })
}

type MicroLat = Int where -89_000_000 <= it <= 89_000_000
type MicroLon = Int where -179_000_000 <= it <= 179_000_000

// Places are kept and shown to a millionth of a degree.
test "wherever and however a ride is asked for, it's taken just if its ends are shown apart" (
  lat: MicroLat,
  lon: MicroLon,
) {
  with_server(() => {
    ann = sign_up("ann")
    pickup = Coordinates { lat: F64(lat) / 1e6, lon: F64(lon) / 1e6 }
    for (north, east, status) in [
      (0.0, 0.0, 400),
      (2e-7, -2e-7, 400),
      (1e-6, 0.0, 201),
      (0.0, -1e-6, 201),
    ] {
      drop_off = Coordinates { lat: pickup.lat + north, lon: pickup.lon + east }
      dated = ask_for_ride(ann, pickup, drop_off)
      commute = post_commute(ann, journey(json.encode(pickup), json.encode(drop_off)))
      for (kind, reply) in [("rides", dated), ("commutes", commute)] {
        expect reply.status() == status
        if status == 400 { continue }
        expect reply.json_at("pickup") != reply.json_at("drop_off")
        _ = ann.delete("/{kind}/{reply.text_at("id")}")
      }
    }
  })
}

test "a rider who is at the limit still gets the first reply to a repeat" {
  with_server(() => {
    ann = sign_up("ann")
    for _ in 0..299 { _ = ann.delete("/rides/{ask_for_ride(ann).text_at("id")}") }
    keyed = ann.with_header("idempotency-key", "k")
    first = ask_for_ride(keyed)
    again = ask_for_ride(keyed)
    expect again.status() == 201 and again.body == first.body
  })
}

test "a rider sees who has been shown their pickup, even if that driver refuses and leaves" {
  with_server(() => {
    (ann, mal, dan) = (sign_up("ann"), sign_up("mal"), sign_up("dan"))
    ride = ride_once(ann)
    expect standing(ann) == "waiting" and asked(ann) == []

    mals = drive_once(mal, offer: car(max_detour: 1_000_000))
    expect answer(mal, mals, ride, "refuse").status() == 200
    expect mal.delete("/me").status() == 204
    wait(5s)
    expect standing(ann) == "waiting" and asked(ann) == ["mal@example.com"]

    since = checkpoint()
    dans = drive_once(dan)
    expect ann.get("/rides/{ride}").text_at("car.driver") == "dan@example.com"
    expect asked(ann) == ["mal@example.com", "dan@example.com"]

    wait(5s)
    shown = [dan.get("/routes"), dan.get("/routes/{dans}"), answer(dan, dans, ride, "accept")]
    expect shown.all(reply => reply.contains("ann@") and not reply.contains("mal@"))
    expect since.outgoing_calls("MAIL dan@").map(mail => mail.contains("mal@")) == [false]
  })
}

test "a driver who is asked again from a new account is listed once for each address" {
  name = each("dan", "DAN", "dan+2")
  with_server(() => {
    (ann, dan) = (sign_up("ann"), sign_up("dan"))
    _ = (post_route(dan), ask_for_ride(ann))
    expect dan.delete("/me").status() == 204

    joined = join_with(name, mailed_code("{name.lower_ascii()}@example.com"))
    route = post_route(as_user("dan again").with_login(joined)).text_at("id")
    wait(5s)
    expect standing(ann) == "proposed {route}"
    expect asked(ann)
      == if name == "dan+2" {
        ["dan@example.com", "dan+2@example.com"]
      } else {
        ["dan@example.com"]
      }
  })
}

test "drivers whose addresses only look alike are each listed" {
  (name, other) = each(("sam", "\u{17f}am"), ("kay", "\u{212a}ay"))
  withdraws = each(true, false)
  with_server(() => {
    (ann, first, second) = (sign_up("ann"), sign_up(name), sign_up(other))
    (firsts, seconds) = (drive_once(first), drive_once(second, offer: car(eves_home)))
    ride = ride_once(ann)
    if withdraws { _ = first.delete("/routes/{firsts}") } else { set_clock("05T09:00") }
    wait(3s)
    expect standing(ann) == "proposed {seconds}"
    expect asked(ann) == ["{name}@example.com", "{other}@example.com"]

    // A refusal covers them both.
    expect turn_down(ann, seconds, ride).text_at("status") == "waiting"
  })
}

test "a rider can turn down a driver who has accepted them, for good" {
  with_server(() => {
    (ann, dan, eve) = (sign_up("ann"), sign_up("dan"), sign_up("eve"))
    (dans, eves) = (drive_once(dan), drive_once(eve, offer: car(eves_home)))
    ride = ride_once(ann)
    expect answer(dan, dans, ride, "accept").int_at("detour_m") == 817
    live = dan.stream("/routes/{dans}/seats/changes")
    expect live.read_for(2s).size == 1
    expect turn_down(ann, eves, ride).text_at("error") == "no_proposal"

    since = checkpoint()
    refused = turn_down(ann, dans, ride)
    expect refused.status() == 200 and refused.text_at("id") == ride
    expect refused.text_at("status") == "proposed" and refused.text_at("car.route") == eves
    expect live.read_for(5s).size == 1
    expect last_as_reply(since.outgoing_calls("MAIL dan@")).header("subject")
      == "A rider has left your car"
    shown = dan.get("/routes/{dans}")
    expect shown.int_at("detour_m") == 0 and shown.int_at("seats.free") == 3

    expect answer(eve, eves, ride, "refuse").status() == 200
    expect standing(ann) == "waiting"
  })
}

test "a rider can't turn down a car that has set off, and its driver can't put them out" {
  with_server(() => {
    (ann, dan) = (sign_up("ann"), sign_up("dan"))
    (dans, _) = (drive_once(dan), drive_once(sign_up("eve"), offer: car(eves_home)))
    ride = ride_once(ann)
    accepted = answer(dan, dans, ride, "accept")
    put_out = answer(dan, dans, ride, "refuse")
    expect put_out.status() == 404 and put_out.text_at("error") == "no_proposal"

    set_clock("06T08:01")
    refused = turn_down(ann, dans, ride)
    expect refused.status() == 409 and refused.text_at("error") == "window_passed"
    expect standing(ann) == "confirmed {dans}" and dan.get("/routes/{dans}").body == accepted.body
  })
}

test "when a rider refuses as the driver accepts, the seat goes to someone who's waiting" {
  with_server(() => {
    (dan, ann, bo) = (sign_up("dan"), sign_up("ann"), sign_up("bo"))
    route = post_route(dan, seats: 1).text_at("id")
    ride = ask_for_ride(ann).text_at("id")
    _ = ask_for_ride(bo)
    (_, refused) = simulate(only: [], () => {
      tasks.all(() => answer(dan, route, ride, "accept"), () => turn_down(ann, route, ride))
    })

    expect refused.status() == 200 and dan.get("/routes/{route}").int_at("seats.taken") == 0
    expect [standing(ann), standing(bo)] == ["waiting", "proposed {route}"]
  })
}
