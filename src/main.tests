// Tests of the whole server, which find each route by themselves.
import json
import server/access_test { Customer }
import server/request_search
import server/scenarios { TestClient, becomes_true, checkpoint, wait }
import ./scene_helpers {
  answer, ask_for_ride, car, journey, log_in, mailed_code, place, post_commute, post_route,
  reset_password, set_away, sign_up, standing, trip, turn_down, weekly, with_server,
  with_unset_clock,
}

with scenarios

// The request search finds nobody signed in if the clock has been set. So the customers begin at
// the library's own date, Monday 1 March 2027, and their dated trips are on the next day.
const tuesday = "2027-03-02"

// A customer is a driver and the riders in their car. Each drives far from the others, so that they
// are never matched with each other's riders.
fn set_up_customer(name: Str) -> Customer {
  north = 37 + 100 * (access_test.names.find(name) else panic("the test uses these names"))
  _ = sign_up(name)
  _ = reset_password(mailed_code("{name}@example.com", "/forgot"), "{name} password")
  (driver, spare) = (log_in(name), log_in(name))
  (seated, asking) = (sign_up("{name}1"), sign_up("{name}2"))
  set_up_commutes(driver, asking, north)
  withdrawn = post_route(driver, north, date: tuesday).text_at("id")
  _ = driver.delete("/routes/{withdrawn}")
  route = post_route(driver, north, seats: 3, date: tuesday).text_at("id")
  _ = answer(driver, route, ask_at(seated, north), "accept")
  expect driver.patch("/routes/{route}", `{"seats":3,"max_detour_m":4000}`).status() == 200

  // The request search repeats stretches of this. So each answer is to a ride that's then canceled,
  // and the rider's time and the car's last seat are left free for it to be asked for again.
  for word in ["accept", "refuse"] {
    ride = ask_at(asking, north, earliest: "07:45")
    _ = answer(driver, route, ride, word)
    _ = asking.delete("/rides/{ride}")
  }

  passed = ask_at(asking, north, earliest: "07:45")
  _ = turn_down(asking, route, passed)
  _ = asking.delete("/rides/{passed}")
  _ = ask_at(asking, north, latest: "07:40")
  _ = driver.get("/routes/{route}")

  // In the evening the driver is a rider.
  home = post_route(seated, north, earliest: "17:00", latest: "18:00", date: tuesday).text_at("id")
  evening = ask_at(driver, north, "17:00", "18:00")
  _ = answer(seated, home, evening, "accept")
  Customer {
    people: [driver, asking, seated],
    leavers: [(spare, spare.new_request("POST", "/logout", ""))],
  }
}

// The rider is the driver's regular on Thursdays. A parting is for good, so each kind has a commute
// of its own, which is then deleted. That leaves Wednesdays free for the request search to repeat.
fn set_up_commutes(driver: TestClient, rider: TestClient, north: Int) {
  (home, office) = (json.encode(place(0, north)), json.encode(place(20, north)))
  both_days = weekly(`"wed","thu"`, "12:00", "12:30")
  driving = post_commute(driver, car(home, office: office), both_days).text_at("id")
  for ending in ["none", "driver refuses", "rider refuses", "regular ends"] {
    (weekday, date) = if ending == "none" { (`"thu"`, "04") } else { (`"wed"`, "03") }
    noon = weekly(weekday, "12:00", "12:30")
    riding = post_commute(rider, journey(home, office), noon).text_at("id")
    shown = trip(rider, "rides", date)
    (ride, route) = (shown.text_at("id"), shown.text_at("car.route"))
    word = if ending == "driver refuses" { "refuse" } else { "accept" }
    expect answer(driver, route, ride, "{word}?always=true").status() == 200
    match ending {
      "none" => {
        _ = rider.delete("/commutes/{riding}/away")
        _ = set_away(rider, riding, "09", "14")
      }
      "rider refuses" => _ = turn_down(rider, route, ride, "?always=true")
      "regular ends" => _ = driver.delete("/commutes/{driving}/regulars/{riding}")
      else => {}
    }

    if ending != "none" { _ = rider.delete("/commutes/{riding}") }
  }
}

fn ask_at(rider: TestClient, north: Int, earliest: Str = "07:00", latest: Str = "08:00") -> Text {
  ask_for_ride(rider, place(5, north), place(20, north), earliest, latest, tuesday).text_at("id")
}

test "each route keeps strangers apart" {
  set_time_limit(5m)
  access_test.run(with_unset_clock, set_up_customer)
}

// This sends thousands of generated requests, and fails if one breaks a rule in state.stet, causes
// a panic or gets a 500. It can't read a mailed code, so accounts.tests tries those that need one.
test "no sequence of requests breaks a rule" (seed: request_search.Seed) {
  set_time_limit(5m)
  request_search.run(with_unset_clock, seed, set_up_customer, except: ["POST /join", "POST /reset"])
}

// This runs many times, each with a different fault: a crash, a power loss, a full disk, a failed
// sync or a lost call to the mail relay.
test "whatever fails, a retried acceptance takes one seat, and the rider is mailed" {
  set_time_limit(5m)
  with_server(() => {
    (dan, ann) = (sign_up("dan").with_header("idempotency-key", "k"), sign_up("ann"))
    route = post_route(dan.with_header("idempotency-key", "route")).text_at("id")
    ride = ask_for_ride(ann).text_at("id")
    wait(5s)
    since = checkpoint()
    reply = simulate(() => {
      first = answer(dan, route, ride, "accept")
      wait(2s)
      first
    })

    if reply.end is :status(200) { expect standing(ann) == "confirmed {route}" }
    expect answer(dan, route, ride, "accept").int_at("seats.taken") == 1
    expect standing(ann) == "confirmed {route}"
    expect becomes_true(20m, () => not since.outgoing_calls("MAIL ann@example.com").is_empty())
  })
}
