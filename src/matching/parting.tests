// Ending a regular, and refusing for always.
import tasks
import server/scenarios { checkpoint, last_as_reply, set_peer, wait }
import ../scene_helpers {
  Regulars, answer_on, dan_and_ann, delete_account, drive_once, drive_weekly, eves_home, last_text,
  listed_regulars, only_regular, remove_trip, restart, ride_once, ride_weekly, set_clock, sign_up,
  standings, status_on, subjects, trip, turn_down_on, with_server,
}

with scenarios

const ended = "A regular has ended"

test "a driver who ends a regular leaves their seats, and is never asked again" {
  with_server(() => {
    Regulars { dan, ann, dans, anns } = dan_and_ann()
    _ = drive_weekly(sign_up("eve"), eves_home)
    since = checkpoint()
    expect dan.delete("/commutes/{dans}/regulars/{anns}").status() == 204
    expect subjects(since, "ann") == [ended] and subjects(since, "dan") == []
    expect last_text(since, "ann").contains("dan@example.com no longer takes you")
    expect listed_regulars(dan) == "[]" and listed_regulars(ann) == "[]"
    expect dan.delete("/commutes/{dans}/regulars/{anns}").status() == 404

    set_clock("06T07:29")
    expect standings(ann) == "05 06 07 08 09 12 confirmed dan"
    set_clock("06T07:30")
    remove_trip(dan, "routes", "08")
    _ = drive_once(dan, "08")
    expect standings(ann)
      == "05 06 07 confirmed dan, 08 proposed eve, 09 12 confirmed dan, 13 proposed eve"
  })
}

test "a rider who parts from a driver leaves all of their cars at once" {
  is_by_refusal = each(false, true)
  with_server(() => {
    Regulars { dan, ann, dans, anns } = dan_and_ann()
    _ = drive_weekly(sign_up("eve"), eves_home)
    since = checkpoint()
    if is_by_refusal {
      expect turn_down_on(ann, "07", "?always=true").text_at("car.driver") == "eve@example.com"
    } else {
      expect ann.delete("/commutes/{anns}/regulars/{dans}").status() == 204
    }

    expect trip(ann, "rides", "12").text_at("status") == "proposed"
    expect standings(ann) == "05 06 07 08 09 12 proposed eve"
    expect listed_regulars(dan) == "[]" and listed_regulars(ann) == "[]"
    mail = subjects(since, "dan")
    expect mail.count(subject => subject == "A rider has left your car") == 6
    expect mail.has(ended) != is_by_refusal and subjects(since, "ann") == []
  })
}

test "a rider who parts stays in a car that has set off" {
  with_server(() => {
    Regulars { ann, dans, anns, .. } = dan_and_ann()
    set_clock("05T08:01")
    expect turn_down_on(ann, "05", "?always=true").text_at("error") == "window_passed"
    expect listed_regulars(ann) == only_regular(dans, "dan")
    _ = ann.delete("/commutes/{anns}/regulars/{dans}")
    expect standings(ann) == "05 confirmed dan, 06 07 08 09 12 13 waiting"
  })
}

test "a refusal for always moves every proposal on, and covers that driver's other accounts" {
  is_by_rider = each(false, true)
  with_server(() => {
    (dan, eve, ann) = (sign_up("dan"), sign_up("eve"), sign_up("ann"))
    _ = (drive_weekly(dan), drive_weekly(eve, eves_home), ride_weekly(ann))
    reply = if is_by_rider {
      turn_down_on(ann, "05", "?always=true")
    } else {
      answer_on(dan, ann, "05", "refuse?always=true")
    }

    expect reply.status() == 200 and standings(ann) == "05 06 07 08 09 proposed eve"
    _ = drive_weekly(sign_up("dan+2"))
    set_clock("05T07:30")
    expect standings(ann) == "05 06 07 08 09 12 proposed eve"
  })
}

test "a refusal for always needs a commute's ride, but any route will do" {
  is_by_rider = each(false, true)
  with_server(() => {
    (dan, ann) = (sign_up("dan"), sign_up("ann"))
    for day in ["05", "06", "10"] { _ = drive_once(dan, day) }
    _ = (ride_weekly(ann), ride_once(ann, "10"))
    replies = ["10", "05"].map(day => if is_by_rider {
      turn_down_on(ann, day, "?always=true")
    } else {
      answer_on(dan, ann, day, "refuse?always=true")
    })

    expect replies[0].status() == 409 and replies[0].text_at("error") == "not_a_commute"
    expect standings(ann) == "05 06 07 08 09 waiting, 10 proposed dan"
  })
}

test "only the owner of either commute can end a regular" {
  with_server(() => {
    Regulars { dan, ann, dans, anns } = dan_and_ann()
    eve = sign_up("eve")
    eves = drive_weekly(eve, eves_home)
    for (client, id, other) in [
      (eve, dans, anns),
      (eve, eves, anns),
      (dan, anns, dans),
      (dan, dans, dans),
    ] {
      expect client.delete("/commutes/{id}/regulars/{other}").status() == 404
    }

    expect listed_regulars(ann) == only_regular(dans, "dan")
  })
}

test "mail about a parting that's held up doesn't name a rider who has since left" {
  with_server(() => {
    Regulars { ann, dans, anns, .. } = dan_and_ann()
    set_peer("smtp", :down)
    expect ann.delete("/commutes/{anns}/regulars/{dans}").status() == 204
    expect delete_account(ann, "ann").status() == 204
    restart()
    since = checkpoint()
    set_peer("smtp", :ok)
    wait(20m)

    mail = since.outgoing_calls("MAIL dan@").map(call => last_as_reply([call]))
    partings = mail.filter(letter => letter.header("subject") == ended)
    expect partings.size == 1
    expect partings[0].body.starts_with("A colleague is no longer your regular")
    expect not mail.any(letter => letter.contains("ann@"))
  })
}

test "when both sides end a regular at once, one of them does and the other is mailed" {
  with_server(() => {
    Regulars { dan, ann, dans, anns } = dan_and_ann()
    since = checkpoint()
    (by_dan, by_ann) = simulate(
      only: [],
      () => tasks.all(
        () => dan.delete("/commutes/{dans}/regulars/{anns}"),
        () => ann.delete("/commutes/{anns}/regulars/{dans}"),
      ),
    )

    told = ["dan", "ann"].filter(name => subjects(since, name).has(ended)).join(" ")
    seen = (by_dan.status(), by_ann.status(), told, status_on(ann, "12"))
    expect seen == (204, 404, "ann", "confirmed") or seen == (404, 204, "dan", "waiting")
  })
}
