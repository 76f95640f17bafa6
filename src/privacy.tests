// Each test plays a scene twice, with Ann's pickup in two places. The outsiders then try every
// route with every id, and have to be sent the same bytes in both.
import server/scenarios { TestClient, anonymous }
import server/two_worlds
import ./scene_helpers {
  answer, answer_on, ask_for_ride, car, journey, place, post_commute, post_route, seat, sign_up,
  standing, turn_down, weekly, with_server,
}

with scenarios

// These read no trips, and each write that's tried takes two more servers.
const about_accounts: List<Text> = [
  "POST /codes", "POST /join", "POST /login", "POST /logout", "POST /forgot", "POST /reset",
]

fn ask_secretly(edit worlds: two_worlds.Worlds, ann: TestClient, outsiders: [TestClient]) -> Text {
  asked = worlds.secretly_either(
    owner: ann,
    outsiders,
    () => ask_for_ride(ann, pickup: place(3, -1)),
    () => ask_for_ride(ann, pickup: place(12, -2)),
  )

  // These aren't at the secret ride's time. They show the test how a commute is posted.
  for outsider in outsiders { _ = post_commute(outsider, journey(), weekly(`"sat"`)) }
  asked.text_at("id")
}

test "a pickup is hidden from those who share its car, or are proposed to it" {
  set_time_limit(5m)
  two_worlds.run(with_server, worlds => {
    (dan, eve) = (sign_up("dan"), sign_up("eve"))
    (ann, bo, cy) = (sign_up("ann"), sign_up("bo"), sign_up("cy"))
    route = post_route(dan, seats: 3).text_at("id")
    _ = seat(bo, dan, route)
    anns = ask_secretly(edit worlds, ann, [bo, cy, eve, anonymous()])
    expect answer(dan, route, anns, "accept").status() == 200
    expect ask_for_ride(cy).text_at("car.route") == route
    _ = post_route(eve, north: 1)
  }, except: about_accounts)
}

// Dan was mailed the pickup when he was asked, but the server tells him no more of it.
test "a pickup is hidden from a driver once either side has refused, and from one who wasn't asked" {
  set_time_limit(5m)
  is_by_rider = each(false, true)
  two_worlds.run(with_server, worlds => {
    (dan, eve, fay, ann) = (sign_up("dan"), sign_up("eve"), sign_up("fay"), sign_up("ann"))
    dans = post_route(dan).text_at("id")
    eves = post_route(eve, north: 2, max_detour: 9_000).text_at("id")
    _ = post_route(fay, north: 3, max_detour: 20_000)
    anns = ask_secretly(edit worlds, ann, [dan, fay])
    refusal = if is_by_rider {
      turn_down(ann, dans, anns)
    } else {
      answer(dan, dans, anns, "refuse")
    }

    expect refusal.status() == 200 and standing(ann) == "proposed {eves}"
  }, except: about_accounts)
}

test "a regular's pickup is hidden from the driver's other regulars, and from other drivers" {
  set_time_limit(5m)
  two_worlds.run(with_server, worlds => {
    (dan, eve, ann, bo) = (sign_up("dan"), sign_up("eve"), sign_up("ann"), sign_up("bo"))
    tuesdays = weekly(`"tue"`)
    _ = (post_commute(dan, car(), tuesdays), post_commute(bo, journey(), tuesdays))
    expect answer_on(dan, bo, "06", "accept?always=true").status() == 200
    _ = worlds.secretly_either(
      owner: ann,
      outsiders: [bo, eve],
      () => post_commute(ann, journey(`{"lat":51.67,"lon":-1.25}`), tuesdays),
      () => post_commute(ann, journey(`{"lat":51.62,"lon":-1.28}`), tuesdays),
    )

    expect answer_on(dan, ann, "06", "accept?always=true").status() == 200
    _ = post_commute(eve, car(), tuesdays)
  }, except: about_accounts)
}
