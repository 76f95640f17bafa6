import server/scenarios { checkpoint, last_as_reply, power_loss, set_peer, start, wait }
import ./scene { answer, ask_for_ride, post_route, seat, sign_up, with_server }

with scenarios

// The subjects of the mail that someone has been sent since a checkpoint.
fn subjects(since: scenarios.Checkpoint, name: Str) -> List<Text> {
  wait(5s)
  since.outgoing_calls("MAIL {name}@example.com")
    .map(call => last_as_reply([call]).header("subject"))
}

fn last_text(since: scenarios.Checkpoint, name: Str) -> Text {
  last_as_reply(since.outgoing_calls("MAIL {name}@example.com")).body
}

test "the driver is mailed the proposal, and the rider the confirmation" {
  with_server(() => {
    (dan, ann) = (sign_up("dan"), sign_up("ann"))
    _ = post_route(sign_up("eve"), north: -1)
    route = post_route(dan).text_at("id")
    since = checkpoint()
    ride = ask_for_ride(ann, pickup: scene.place(5, 3), latest: "07:45").text_at("id")
    expect subjects(since, "dan") == ["A colleague would like a ride"]
    expect subjects(since, "ann") == []
    added = dan.get("/routes/{route}").int_at("proposals.0.added_m")
    proposal = last_text(since, "dan")
    expect proposal.contains("ann@example.com would like a ride from (0.030000, 0.050000)")
    expect proposal.contains("It would add {added} m")
    expect proposal.contains("POST /routes/{route}/proposals/{ride}/accept")

    _ = answer(dan, route, ride, "accept")
    expect subjects(since, "ann") == ["Your ride is confirmed"]
    expect last_text(since, "ann").contains("dan@example.com will take you")
    expect last_text(since, "ann").contains("2027-03-02T07:45:00")
    expect since.places_reached("0.030000") == [:mail("dan@example.com"), :mail("ann@example.com")]
  })
}

test "each side is told when the other pulls out" {
  with_server(() => {
    (dan, ann, bo) = (sign_up("dan"), sign_up("ann"), sign_up("bo"))
    route = post_route(dan).text_at("id")
    (anns, _) = (seat(ann, dan, route), seat(bo, dan, route))
    wait(5s)
    since = checkpoint()
    _ = ann.delete("/rides/{anns}")
    expect subjects(since, "dan") == ["A rider has left your car"]
    _ = dan.delete("/routes/{route}")
    expect subjects(since, "bo") == ["Your driver has withdrawn"]
    expect subjects(since, "ann") == []
  })
}

test "mail outlasts an outage and a power failure, but isn't sent once it's untrue" {
  with_server(() => {
    (dan, ann, bo) = (sign_up("dan"), sign_up("ann"), sign_up("bo"))
    route = post_route(dan).text_at("id")
    set_peer("smtp", :down)
    (anns, _) = (seat(ann, dan, route), seat(bo, dan, route))
    _ = ann.delete("/rides/{anns}")
    power_loss()
    set_peer("smtp", :ok)
    since = checkpoint()
    start([])
    wait(1m)
    expect subjects(since, "bo") == ["Your ride is confirmed"]
    expect subjects(since, "dan") == ["A rider has left your car"]
    expect subjects(since, "ann") == []
  })
}
