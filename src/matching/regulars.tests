// Regulars, who keep the same driver from day to day.
import tasks
import server/scenarios {
  TestClient, becomes_true, checkpoint, kill, last_as_reply, move_clock, power_loss, set_peer,
  start, wait,
}
import ../scene_helpers {
  Regulars, answer, answer_on, car, dan_and_ann, days, drive_once, drive_weekly, eves_home, journey,
  last_text, listed_regulars, make_regular, only_regular, post_commute, remove_trip, ride_once,
  ride_weekly, set_away, set_clock, sign_up, standings, status_on, subjects, trip, turn_down_on,
  weekly, with_server,
}

with scenarios

const confirmed = "Your ride is confirmed"

test "accepting for always makes a regular, as the rider's mail says" {
  is_for_always = each(false, true)
  with_server(() => {
    (dan, ann) = (sign_up("dan"), sign_up("ann"))
    (dans, anns) = (drive_weekly(dan), ride_weekly(ann))
    since = checkpoint()
    expect answer_on(dan, ann, "05", "accept?always={is_for_always}").int_at("seats.taken") == 1
    expect listed_regulars(dan) == if is_for_always { only_regular(anns, "ann") } else { "[]" }
    expect listed_regulars(ann) == if is_for_always { only_regular(dans, "dan") } else { "[]" }
    expect subjects(since, "ann") == [confirmed]
    expect last_text(since, "ann").contains("You are their regular") == is_for_always
    expect dan.get("/commutes/{anns}").status() == 404
  })
}

test "unless both trips come from commutes, accepting for always changes nothing" {
  odd_one = each("dated ride", "dated route", "deleted commute")
  with_server(() => {
    (dan, ann) = (sign_up("dan"), sign_up("ann"))
    dans = if odd_one == "dated route" { drive_once(dan, "05") } else { drive_weekly(dan) }
    _ = if odd_one == "dated ride" { ride_once(ann, "05") } else { ride_weekly(ann) }
    if odd_one == "deleted commute" {
      set_clock("05T07:31")
      _ = dan.delete("/commutes/{dans}")
    }

    wait(5s)
    since = checkpoint()
    reply = answer_on(dan, ann, "05", "accept?always=true")
    expect reply.status() == 409 and reply.text_at("error") == "not_a_commute"
    expect trip(ann, "rides", "05").text_at("status") == "proposed"
    expect subjects(since, "ann") == []
  })
}

test "a regular ends with either commute, or either account" {
  (is_driver, deletes_account) = (each(false, true), each(false, true))
  with_server(() => {
    (dan, ann) = (sign_up("dan"), sign_up("ann"))
    (dans, anns) = (drive_weekly(dan), ride_weekly(ann))
    _ = answer_on(dan, ann, "05", "accept?always=true")
    (leaver, name, own, other) = if is_driver {
      (dan, "dan", dans, ann)
    } else {
      (ann, "ann", anns, dan)
    }

    path = if deletes_account { "/me" } else { "/commutes/{own}" }
    expect leaver.call("DELETE", path, "\{\"password\":\"{name} password\"}").status() == 204
    wait(3s)
    expect listed_regulars(other) == "[]"
    if is_driver { expect standings(ann).ends_with("waiting") }
  })
}

// ## Seats

test "a regular goes ahead of a proposal, but never of a seated rider" {
  bob_is_seated = each(false, true)
  with_server(() => {
    (dan, ann, bob) = (sign_up("dan"), sign_up("ann"), sign_up("bob"))
    _ = drive_weekly(dan, seats: 1)
    _ = (ride_once(bob, "06"), ride_once(bob, "13"))
    expect standings(bob) == "06 proposed dan, 13 waiting"
    if bob_is_seated { _ = answer_on(dan, bob, "06", "accept") }
    _ = ride_weekly(ann)
    since = checkpoint()
    make_regular(dan, ann)
    if bob_is_seated {
      expect status_on(bob, "06") == "confirmed" and status_on(ann, "06") == "waiting"
      remove_trip(bob, "rides", "06")
    } else {
      expect standings(bob) == "06 13 waiting"
    }

    expect trip(ann, "rides", "06").text_at("status") == "confirmed"
    expect trip(ann, "rides", "06").json_at("asked") == `["dan@example.com"]`
    expect subjects(since, "ann") == [confirmed]

    set_clock("05T07:30")
    expect status_on(ann, "13") == "confirmed" and trip(bob, "rides", "13").json_at("asked") == "[]"
  })
}

test "the newest request is the one that moves on, and a regular's old proposal goes to the line" {
  with_server(() => {
    (dan, eve, ann) = (sign_up("dan"), sign_up("eve"), sign_up("ann"))
    (bob, cy, di) = (sign_up("bob"), sign_up("cy"), sign_up("di"))
    _ = (drive_weekly(dan, seats: 2), drive_weekly(eve, eves_home, seats: 1))
    _ = (ride_once(bob, "06"), ride_once(cy, "06"))
    _ = (ride_weekly(ann), ride_once(di, "06"))
    expect standings(ann) == "05 proposed dan, 06 proposed eve, 07 08 09 proposed dan"
    make_regular(dan, ann)
    expect standings(bob) == "06 proposed dan"
    expect standings(cy) == "06 waiting"
    expect standings(di) == "06 proposed eve"
  })
}

test "proposals that no longer fit beside a regular move on, and the line gets their room" {
  with_server(() => {
    (dan, ann) = (sign_up("dan"), sign_up("ann"))
    (bob, cy, di) = (sign_up("bob"), sign_up("cy"), sign_up("di"))
    _ = drive_weekly(dan, seats: 2)
    for early in [bob, cy] { _ = ride_once(early, "06", latest: "07:35") }
    _ = (ride_once(di, "06"), post_commute(ann, journey(), weekly(earliest: "07:45")))
    make_regular(dan, ann)
    expect [bob, cy, di].map(standings) == ["06 waiting", "06 waiting", "06 proposed dan"]
  })
}

test "a refusal of one ride keeps it from that car, and leaves the others as a regular's" {
  is_by_rider = each(false, true)
  with_server(() => {
    (dan, ann) = (sign_up("dan"), sign_up("ann"))
    _ = (drive_weekly(dan), ride_weekly(ann))
    if not is_by_rider { _ = answer_on(dan, ann, "06", "refuse") }
    make_regular(dan, ann)
    if is_by_rider { expect turn_down_on(ann, "06").status() == 200 }
    expect standings(ann).starts_with("05 confirmed dan, 06 waiting, 07 08 09")
    expect standings(ann).ends_with("confirmed dan")
  })
}

test "a regular who loses a seat is mailed as before, and warned if they have no other" {
  with_server(() => {
    (dan, eve, ann) = (sign_up("dan"), sign_up("eve"), sign_up("ann"))
    _ = (drive_weekly(dan), ride_weekly(ann))
    make_regular(dan, ann)
    _ = drive_weekly(eve, eves_home)
    wait(5s)
    since = checkpoint()
    remove_trip(dan, "routes", "07")
    expect subjects(since, "ann") == ["Your driver has withdrawn"]
    kill()
    start([])
    expect standings(ann).starts_with("05 06 confirmed dan, 07 proposed eve, 08")
    expect days(dan, "routes") == "05 06 08 09 12"

    set_clock("06T19:29")
    expect subjects(since, "ann").size == 1
    set_clock("06T19:30")
    expect subjects(since, "ann") == ["Your driver has withdrawn", "You have no seat yet"]
    expect last_text(since, "ann").contains("2035-03-07T07:30")
  })
}

test "a regular who loses a seat is confirmed at once with their other driver, and told" {
  is_by_rider = each(false, true)
  with_server(() => {
    (dan, eve, ann) = (sign_up("dan"), sign_up("eve"), sign_up("ann"))
    _ = (drive_weekly(dan), drive_weekly(eve, eves_home), ride_weekly(ann))
    _ = answer_on(dan, ann, "06", "refuse")
    make_regular(dan, ann)
    make_regular(eve, ann, "06")
    wait(5s)
    since = checkpoint()
    if is_by_rider { _ = turn_down_on(ann, "07") } else { remove_trip(dan, "routes", "07") }
    moved = trip(ann, "rides", "07")
    expect moved.text_at("status") == "confirmed"
    expect moved.json_at("asked") == `["dan@example.com","eve@example.com"]`
    expect subjects(since, "ann") == [confirmed] and subjects(since, "eve") == []
    expect last_text(since, "ann").contains("eve@example.com will take you")
  })
}

test "a seat that comes free goes to the regular who was accepted first, who is told if warned" {
  with_server(() => {
    (dan, ann, bob, cy) = (sign_up("dan"), sign_up("ann"), sign_up("bob"), sign_up("cy"))
    _ = (drive_weekly(dan, seats: 1), ride_once(cy, "05"))
    _ = answer_on(dan, cy, "05", "accept")

    // Ann's requests are the older, but Bob is accepted first.
    _ = (ride_weekly(ann), ride_weekly(bob))
    _ = answer_on(dan, ann, "06", "refuse")
    make_regular(dan, bob, "06")
    remove_trip(bob, "rides", "07")
    make_regular(dan, ann, "07")
    set_clock("04T20:00")
    since = checkpoint()
    remove_trip(cy, "rides", "05")
    expect status_on(bob, "05") == "confirmed" and status_on(ann, "05") == "waiting"
    expect subjects(since, "bob") == [confirmed] and subjects(since, "ann") == []
  })
}

// ## Seats at short notice

const left = "A rider has left your car"
const joined = "A regular has joined your car"
const may_have_left = "The car may already have left, so check with your driver."

// Returns Dan, Ann and Bob. Ann is Dan's regular, but Bob has his one seat on the 6th.
fn ann_behind_bob() -> (TestClient, TestClient, TestClient) {
  (dan, ann, bob) = (sign_up("dan"), sign_up("ann"), sign_up("bob"))
  _ = (drive_weekly(dan, seats: 1), ride_once(bob, "06"))
  _ = (answer_on(dan, bob, "06", "accept"), ride_weekly(ann))
  make_regular(dan, ann)
  expect standings(ann) == "05 confirmed dan, 06 waiting, 07 08 09 12 confirmed dan"
  (dan, ann, bob)
}

test "both sides are told when a regular is seated at short notice" {
  at = each("05T19:00", "05T19:29", "05T19:30", "05T20:00", "06T07:58")
  with_server(() => {
    (_, ann, bob) = ann_behind_bob()
    set_clock(at)
    wait(5s)
    since = checkpoint()
    remove_trip(bob, "rides", "06")
    expect status_on(ann, "06") == "confirmed"
    if at < "05T19:30" {
      expect subjects(since, "dan") == [left] and subjects(since, "ann") == []
      return
    }

    expect subjects(since, "dan").sorted() == [joined, left]
    expect since.outgoing_calls("MAIL dan@").any(mail => {
      [
        "ann@example.com",
        "from (51.670000, -1.240000) to (51.570000, -1.310000)",
        "between 2035-03-06T07:30:00.000Z and 2035-03-06T08:00:00.000Z",
      ].all(words => last_as_reply([mail]).body.contains(words))
    })

    expect subjects(since, "ann") == [confirmed]
    expect last_text(since, "ann").contains(may_have_left) == (at == "06T07:58")
  })
}

test "mail about such a seat that's held up says what's true when it's sent" {
  event = each("window opens", "car sets off", "rider cancels", "rider refuses")
  with_server(() => {
    (_, ann, bob) = ann_behind_bob()
    set_clock("05T20:00")
    wait(5s)
    set_peer("smtp", :down)
    remove_trip(bob, "rides", "06")
    if event == "rider cancels" { remove_trip(ann, "rides", "06") }
    if event == "rider refuses" { _ = turn_down_on(ann, "06") }
    power_loss()
    set_clock(if event == "car sets off" { "06T08:00" } else { "06T07:30" })
    set_peer("smtp", :ok)
    since = checkpoint()
    start([])
    wait(1m)
    is_sent = event == "window opens"
    expect subjects(since, "dan").has(joined) == is_sent
    expect subjects(since, "ann") == if is_sent { [confirmed] } else { [] }
    if is_sent { expect last_text(since, "ann").contains(may_have_left) }
  })
}

test "a ride that its driver accepts isn't at short notice, but the rider's others can be" {
  day = each("05", "06")
  with_server(() => {
    (dan, ann) = (sign_up("dan"), sign_up("ann"))
    set_clock("05T07:45")
    _ = (drive_weekly(dan), ride_weekly(ann))
    wait(5s)
    since = checkpoint()
    make_regular(dan, ann, day)
    expect subjects(since, "dan") == if day == "05" { [] } else { [joined] }
    cautions = since.outgoing_calls("MAIL ann@").map(mail => mail.contains(may_have_left))
    expect cautions.sorted() == if day == "05" { [false] } else { [false, true] }
  })
}

test "a regular whose driver is away at the last minute is seated with their other one" {
  with_server(() => {
    (dan, eve, ann) = (sign_up("dan"), sign_up("eve"), sign_up("ann"))
    (dans, _, _) = (drive_weekly(dan), drive_weekly(eve, eves_home), ride_weekly(ann))
    _ = answer_on(dan, ann, "06", "refuse")
    make_regular(dan, ann)
    make_regular(eve, ann, "06")
    set_clock("07T07:40")
    wait(5s)
    since = checkpoint()
    _ = set_away(dan, dans, "07", "07")
    moved = trip(ann, "rides", "07")
    expect moved.text_at("status") == "confirmed"
    expect moved.text_at("car.driver") == "eve@example.com"
    expect trip(eve, "routes", "07").int_at("detour_m") == 1_907
    expect subjects(since, "eve") == [joined] and subjects(since, "dan") == []
    expect subjects(since, "ann") == [confirmed] and last_text(since, "ann").contains(may_have_left)
  })
}

// ## Rides that are made early

test "a regular has a seat in each of their driver's routes, from the moment that it's made" {
  with_server(() => {
    Regulars { dan, ann, .. } = dan_and_ann()
    expect standings(ann) == "05 06 07 08 09 12 confirmed dan"
    since = checkpoint()
    set_clock("05T07:30")
    expect standings(ann) == "05 06 07 08 09 12 13 confirmed dan"
    expect subjects(since, "ann") == [] and subjects(since, "dan") == []
    for day in ["05", "06", "07", "08", "09", "12", "13"] {
      route = trip(dan, "routes", day)
      expect route.int_at("detour_m") == 817 and route.int_at("proposals.size") == 0
      expect trip(ann, "rides", day).json_at("asked") == `["dan@example.com"]`
    }
  })
}

test "a driver who deletes their commute still takes the regular whose window has opened" {
  with_server(() => {
    Regulars { dan, ann, dans, .. } = dan_and_ann()
    set_clock("05T07:45")
    expect dan.delete("/commutes/{dans}").status() == 204
    expect standings(ann) == "05 confirmed dan, 06 07 08 09 12 13 waiting"
    expect days(dan, "routes") == "05" and listed_regulars(ann) == "[]"
  })
}

test "a regular who deletes their commute keeps the seat whose window has opened" {
  with_server(() => {
    Regulars { dan, ann, anns, .. } = dan_and_ann()
    set_clock("05T07:45")
    since = checkpoint()
    expect ann.delete("/commutes/{anns}").status() == 204
    expect standings(ann) == "05 confirmed dan"
    expect trip(ann, "rides", "05").text_at("commute") == anns
    mail = subjects(since, "dan")
    expect mail.size == 6 and mail.all(subject => subject == "A rider has left your car")
    expect subjects(since, "ann") == [] and listed_regulars(dan) == "[]"
  })
}

test "an early ride that clashes with a dated one is skipped for good" {
  with_server(() => {
    Regulars { ann, .. } = dan_and_ann()
    _ = ride_once(ann, "13")
    set_clock("05T12:00")
    expect standings(ann) == "05 06 07 08 09 12 confirmed dan, 13 proposed dan"
    remove_trip(ann, "rides", "13")
    set_clock("06T12:00")
    expect standings(ann) == "05 06 07 08 09 12 14 confirmed dan"
  })
}

test "an early ride that's removed isn't made again when its day falls due" {
  is_by_away = each(false, true)
  with_server(() => {
    Regulars { ann, anns, .. } = dan_and_ann()
    if is_by_away { _ = set_away(ann, anns, "12", "12") } else { remove_trip(ann, "rides", "12") }
    _ = ann.delete("/commutes/{anns}/away")
    set_clock("05T07:30")
    expect standings(ann) == "05 06 07 08 09 13 confirmed dan"
  })
}

test "a ride is made early even if its driver's car is full, and then looks for another" {
  with_server(() => {
    (dan, eve, ann, bob) = (sign_up("dan"), sign_up("eve"), sign_up("ann"), sign_up("bob"))
    _ = (drive_weekly(dan, seats: 1), ride_weekly(ann), ride_weekly(bob))
    make_regular(dan, ann)
    remove_trip(ann, "rides", "05")
    make_regular(dan, bob)
    _ = drive_weekly(eve, eves_home)
    set_clock("05T07:30")
    expect standings(ann) == "06 07 08 09 12 13 confirmed dan"
    expect standings(bob) == "05 confirmed dan, 06 07 08 09 12 13 proposed eve"
  })
}

test "a ride is made early for a route that opens on the day before" {
  with_server(() => {
    (dan, ann) = (sign_up("dan"), sign_up("ann"))
    _ = post_commute(dan, car(), weekly(`"sun"`, "23:45", "00:15"))
    _ = post_commute(ann, journey(), weekly(`"mon"`, "00:15", "01:00"))
    make_regular(dan, ann)
    expect standings(ann) == "05 12 confirmed dan"
  })
}

// Eve's commute is the older, and she accepts Ann first. Dan's is the better for Ann.
test "a regular takes the best of the cars that are made at the same moment" {
  is_after_downtime = each(false, true)
  with_server(() => {
    (dan, eve, ann) = (sign_up("dan"), sign_up("eve"), sign_up("ann"))
    _ = (drive_weekly(eve, eves_home), ride_weekly(ann))
    make_regular(eve, ann)
    _ = drive_weekly(dan)
    remove_trip(eve, "routes", "06")
    wait(3s)
    make_regular(dan, ann, "06")
    if is_after_downtime { kill() }
    set_clock("06T07:30")
    if is_after_downtime { start([]) }
    expect standings(ann).ends_with("07 08 09 12 confirmed eve, 13 14 confirmed dan")
    expect trip(ann, "rides", "14").json_at("asked") == `["dan@example.com"]`
    expect days(dan, "routes").ends_with("12 13 14") and days(eve, "routes").ends_with("12 13 14")
  })
}

// Each car has one seat. Eve accepts Ann and then Bob, and Dan accepts Cy and then Ann.
test "a regular who misses their best car keeps their place in their other driver's order" {
  with_server(() => {
    (dan, eve) = (sign_up("dan"), sign_up("eve"))
    (ann, bob, cy) = (sign_up("ann"), sign_up("bob"), sign_up("cy"))
    _ = (drive_weekly(eve, eves_home, seats: 1), ride_weekly(ann))
    make_regular(eve, ann)
    remove_trip(ann, "rides", "05")
    _ = ride_weekly(bob)
    make_regular(eve, bob)
    for day in ["06", "07", "08", "09", "12"] { remove_trip(bob, "rides", day) }

    _ = (drive_weekly(dan, seats: 1), ride_weekly(cy))
    make_regular(dan, cy)
    remove_trip(cy, "rides", "06")
    remove_trip(eve, "routes", "06")
    wait(3s)
    make_regular(dan, ann, "06")

    set_clock("05T07:30")
    expect standings(cy).ends_with("13 confirmed dan")
      and standings(ann).ends_with("13 confirmed eve")
    expect status_on(bob, "13") == "waiting"
  })
}

// ## Races and faults

test "when a driver accepts a stranger and a regular at once, the seat goes to just one" {
  with_server(() => {
    (dan, ann, bob) = (sign_up("dan"), sign_up("ann"), sign_up("bob"))
    _ = drive_weekly(dan, seats: 1)
    (bobs, _) = (ride_once(bob, "06"), ride_weekly(ann))
    (monday, tuesday) = (trip(ann, "rides", "05"), trip(dan, "routes", "06").text_at("id"))
    (for_always, for_once) = simulate(
      only: [],
      () => tasks.all(
        () => answer(dan, monday.text_at("car.route"), monday.text_at("id"), "accept?always=true"),
        () => answer(dan, tuesday, bobs, "accept"),
      ),
    )

    expect for_always.status() == 200
    seen = (for_once.status(), status_on(bob, "06"), status_on(ann, "06"))
    expect seen == (200, "confirmed", "waiting") or seen == (404, "waiting", "confirmed")
  })
}

test "whatever fails as a day falls due, it's made once, with its regular seated" {
  set_time_limit(5m)
  with_server(() => {
    Regulars { dan, ann, .. } = dan_and_ann()
    remove_trip(dan, "routes", "12")
    set_clock("05T07:29")
    simulate(() => {
      move_clock(1m)
      wait(5s)
    })

    expected = "05 06 07 08 09 confirmed dan, 12 waiting, 13 confirmed dan"
    expect becomes_true(5m, () => standings(ann) == expected)
    expect days(dan, "routes") == "05 06 07 08 09 13"
  })
}
