import server/scenarios {
  checkpoint, listen_at, mail_relay_address, move_clock, power_loss, set_peer, start, wait,
}
import ./scene_helpers {
  answer, ask_for_ride, car, drive_once, eves_home, last_text, post_route, ride_once, seat,
  set_clock, sign_up, standing, subjects, turn_down, with_server,
}

with scenarios

test "the driver is mailed the proposal, and the rider the confirmation" {
  with_server(() => {
    (dan, ann) = (sign_up("dan"), sign_up("ann"))
    _ = post_route(sign_up("eve"), north: -1)
    route = post_route(dan).text_at("id")
    since = checkpoint()
    ride = ask_for_ride(ann, pickup: scene_helpers.place(5, 3), latest: "07:45").text_at("id")
    expect subjects(since, "dan") == ["A colleague would like a ride"]
    expect subjects(since, "ann") == []
    added = dan.get("/routes/{route}").int_at("proposals.0.added_m")
    proposal = last_text(since, "dan")
    expect proposal.contains("ann@example.com would like a ride from (0.030000, 0.050000)")
    expect proposal.contains("It would add {added} m")
    expect proposal.contains("POST /routes/{route}/proposals/{ride}/accept")

    _ = answer(dan, route, ride, "accept")
    expect subjects(since, "ann") == ["Your ride is confirmed"]
    expect last_text(since, "ann").contains("dan@example.com will take you")
    expect last_text(since, "ann").contains("2035-03-06T07:45:00")
    expect since.places_reached("0.030000") == [:mail("dan@example.com"), :mail("ann@example.com")]
  })
}

test "each side is told when the other pulls out" {
  with_server(() => {
    (dan, ann, bo) = (sign_up("dan"), sign_up("ann"), sign_up("bo"))
    route = post_route(dan).text_at("id")
    (anns, _) = (seat(ann, dan, route), seat(bo, dan, route))
    wait(5s)
    since = checkpoint()
    _ = ann.delete("/rides/{anns}")
    expect subjects(since, "dan") == ["A rider has left your car"]
    _ = dan.delete("/routes/{route}")
    expect subjects(since, "bo") == ["Your driver has withdrawn"]
    expect subjects(since, "ann") == []
  })
}

test "mail outlasts an outage and a power failure, but isn't sent once it's untrue" {
  with_server(() => {
    (dan, ann, bo) = (sign_up("dan"), sign_up("ann"), sign_up("bo"))
    route = post_route(dan).text_at("id")
    set_peer("smtp", :down)
    (anns, _) = (seat(ann, dan, route), seat(bo, dan, route))
    _ = ann.delete("/rides/{anns}")
    power_loss()
    set_peer("smtp", :ok)
    since = checkpoint()
    start([])
    wait(1m)
    expect subjects(since, "bo") == ["Your ride is confirmed"]
    expect subjects(since, "dan") == ["A rider has left your car"]
    expect subjects(since, "ann") == []
  })
}

// Ends an outage of the relay at this time, and gives the queued mail time to go.
fn end_outage_at(time: Str) -> scenarios.Checkpoint {
  wait(5s)
  set_clock(time, pause: 0s)
  since = checkpoint()
  set_peer("smtp", :ok)
  wait(20m)
  since
}

test "a proposal or a confirmation that's held up isn't sent once the car has set off" {
  with_server(() => {
    (dan, ann, bo) = (sign_up("dan"), sign_up("ann"), sign_up("bo"))
    route = post_route(dan).text_at("id")
    set_peer("smtp", :down)
    _ = answer(dan, route, ask_for_ride(ann, latest: "09:00").text_at("id"), "accept")
    _ = ask_for_ride(bo, latest: "09:00")

    has_set_off = each(false, true)
    since = end_outage_at(if has_set_off { "06T08:01" } else { "06T07:00" })
    expect subjects(since, "ann") == if has_set_off { [] } else { ["Your ride is confirmed"] }
    expect subjects(since, "dan")
      == if has_set_off { [] } else { ["A colleague would like a ride"] }
  })
}

test "a withdrawal that's held up is sent only while a new driver could still accept the rider" {
  with_server(() => {
    (dan, eve) = (sign_up("dan"), sign_up("eve"))
    (ann, bo, cy, di) = (sign_up("ann"), sign_up("bo"), sign_up("cy"), sign_up("di"))
    dans = post_route(dan, seats: 4).text_at("id")
    set_peer("smtp", :down)
    _ = seat(ann, dan, dans)
    rides = [bo, cy, di].map(rider => ask_for_ride(rider, latest: "09:00").text_at("id"))
    for ride in rides { _ = answer(dan, dans, ride, "accept") }
    _ = dan.delete("/routes/{dans}")

    // Ann's window ends. Bo leaves in Eve's car, Cy has a later car, and only Di is looking.
    eves = post_route(eve, seats: 1, earliest: "08:01", latest: "08:02").text_at("id")
    wait(5s)
    expect answer(eve, eves, rides[0], "accept").status() == 200
    later = post_route(dan, seats: 1, earliest: "08:50", latest: "09:00").text_at("id")
    expect answer(dan, later, rides[1], "accept").status() == 200
    set_clock("06T08:03")
    _ = eve.delete("/routes/{eves}")

    since = end_outage_at("06T08:04")
    expect subjects(since, "ann") == []
    expect subjects(since, "bo") == ["Your driver has withdrawn"]  // That's Eve, and not Dan.
    expect last_text(since, "bo").contains("If you weren't picked up")
    expect subjects(since, "cy") == ["Your ride is confirmed"]
    expect subjects(since, "di") == ["Your driver has withdrawn"]
  })
}

test "riders are told if a route is removed within two hours after its car's last moment" {
  (removed_at, is_told) = each(("06T08:05", true), ("06T09:59", true), ("06T10:01", false))
  with_server(() => {
    (dan, ann) = (sign_up("dan"), sign_up("ann"))
    (dans, _) = (drive_once(dan), drive_once(sign_up("eve"), offer: car(eves_home)))
    ride = ride_once(ann)
    _ = answer(dan, dans, ride, "accept")
    wait(5s)
    set_clock(removed_at)
    since = checkpoint()
    expect dan.delete("/routes/{dans}").status() == 204
    expect subjects(since, "ann") == if is_told { ["Your driver has withdrawn"] } else { [] }
    expect standing(ann) == "departed" and subjects(since, "eve") == []
    if is_told {
      expect last_text(since, "ann")
        .contains("If you weren't picked up, cancel this ride and ask again")
      expect last_text(since, "ann").contains("DELETE /rides/{ride}")
    }
  })
}

// The car's last moment to set off is 07:40, and the minutes fall on each side of every window's
// end.
test "whenever and however a route goes, each rider who may be waiting for it is told once" {
  (minutes, deletes_account) = (each(-60, -1, 0, 19, 20, 119, 120, 300), each(false, true))
  with_server(() => {
    (dan, names) = (sign_up("dan"), ["ann", "bo", "cy"])
    route = post_route(dan, seats: 3).text_at("id")
    for i, latest in ["07:40", "08:00", "12:00"] {
      _ = answer(
        dan,
        route,
        ask_for_ride(sign_up(names[i]), latest: latest).text_at("id"),
        "accept",
      )
    }

    wait(5s)
    set_clock("06T07:40")
    move_clock(1m * minutes + 30s)
    since = checkpoint()
    path = if deletes_account { "/me" } else { "/routes/{route}" }
    expect dan.call("DELETE", path, `{"password":"dan password"}`).status() == 204
    for name in names {
      expect subjects(since, name) == if minutes < 120 { ["Your driver has withdrawn"] } else { [] }
    }
  })
}

test "a withdrawal after setting off is dropped if the ride is canceled, or the two hours pass" {
  is_in_time = each(false, true)
  with_server(() => {
    (dan, ann, bo) = (sign_up("dan"), sign_up("ann"), sign_up("bo"))
    route = post_route(dan, latest: "09:00").text_at("id")
    _ = answer(dan, route, ask_for_ride(ann, latest: "09:00").text_at("id"), "accept")
    bos = seat(bo, dan, route)  // The two hours begin when his window ends, at 08:00.
    wait(5s)
    set_clock("06T09:00")
    set_peer("smtp", :down)
    _ = (dan.delete("/routes/{route}"), bo.delete("/rides/{bos}"))

    since = end_outage_at(if is_in_time { "06T09:58" } else { "06T10:01" })
    expect subjects(since, "ann") == if is_in_time { ["Your driver has withdrawn"] } else { [] }
    expect subjects(since, "bo") == []
  })
}

// Queues one mail, and has something happen while the relay is slow to greet the server. Returns
// whether that try then completed the mail.
fn is_sent_by_slow_relay(queue_mail: fn(), meanwhile: fn()) -> Bool {
  wait(5s)
  listen_at("relay", 465)
  start(["SMTP=127.0.0.1:465"])
  queue_mail()
  wait(3s)
  meanwhile()
  for line in ["220 hello", "250 hello", "250 sender", "250 recipient"] {
    expect not scenarios.write("relay", "{line}\r\n", 2s)[0].body.is_empty()
  }

  scenarios.write("relay", "354 go on\r\n", 2s).any(sent => sent.body.ends_with("\r\n.\r\n"))
}

test "a confirmation isn't sent if it stops being true while the relay is slow" {
  event = each("nothing", "withdrawal", "setting off")
  with_server(() => {
    dan = sign_up("dan")
    route = post_route(dan).text_at("id")
    ride = ask_for_ride(sign_up("ann")).text_at("id")
    is_sent = is_sent_by_slow_relay(
      () => { _ = answer(dan, route, ride, "accept") },
      () => {
        if event == "withdrawal" { _ = dan.delete("/routes/{route}") }
        if event == "setting off" { set_clock("06T08:01", pause: 0s) }
      },
    )

    expect is_sent == (event == "nothing")
  })
}

test "a pickup isn't mailed to a driver who is refused while the relay is slow" {
  is_refused = each(false, true)
  with_server(() => {
    ann = sign_up("ann")
    route = post_route(sign_up("dan")).text_at("id")
    is_sent = is_sent_by_slow_relay(
      () => { _ = ask_for_ride(ann) },
      () => {
        ride = ann.get("/rides").text_at("rides.0.id")
        if is_refused { _ = turn_down(ann, route, ride) }
      },
    )

    expect is_sent == not is_refused
  })
}

test "a mail that changes while the relay is slow is written again, and sent" {
  with_server(() => {
    (dan, ann, bo) = (sign_up("dan"), sign_up("ann"), sign_up("bo"))
    route = post_route(dan).text_at("id")
    anns = ask_for_ride(ann).text_at("id")
    bos = ask_for_ride(bo, latest: "07:40").text_at("id")
    expect not is_sent_by_slow_relay(
      () => { _ = answer(dan, route, anns, "accept") },
      () => { _ = answer(dan, route, bos, "accept") },
    )

    since = checkpoint()
    start(["SMTP={mail_relay_address("smtp")}"])
    wait(1m)
    expect subjects(since, "ann") == ["Your ride is confirmed"]
    expect last_text(since, "ann").contains("2035-03-06T07:40:00")
  })
}

test "each kind of mail that an older build queued is read as the same event" {
  events: List<(Text, Event)> = [
    (`"proposed"`, :proposed("car", "trip")),
    (`"left"`, :left("car", "trip")),
    (`"joined_late"`, :joined_at_short_notice("car", "trip")),
    (`"confirmed"`, :confirmed("car", "trip")),
    (`"confirmed_late"`, :confirmed_at_short_notice("car", "trip")),
    (`"withdrawn"`, :withdrawn("car", "trip")),
    (
      `{"withdrawn_late":"1970-01-01T00:00:00.000Z"}`,
      :withdrawn_after_setting_off("car", "trip", Moment.epoch()),
    ),
    (`"no_seat"`, :no_seat("trip")),
    (`{"parted":{"by":"ann","commute":"dan's"}}`, :parted(Parting { by: "ann", commute: "dan's" })),
  ]
  for (older, event) in events {
    saved = `{"to":"dan","event":` + older + `,"route":"car","ride":"trip"}`
    expect json.decode_saved<Notice>(saved) == Notice { to: "dan", event }
  }
}
