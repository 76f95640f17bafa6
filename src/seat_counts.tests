import server/scenarios { OpenStream, TestClient }
import ./scene_helpers { answer, ask_for_ride, post_route, seat, sign_up, with_server }

with scenarios

// The free seats that a client sees, if it reads the count at each event.
fn counts(client: TestClient, route: Str, live: OpenStream) -> List<Int> {
  live.read_for(2s).map(_ => client.get("/routes/{route}/seats").int_at("free"))
}

test "the driver and the riders see the count change as others join and leave" {
  with_server(() => {
    (dan, ann, bo) = (sign_up("dan"), sign_up("ann"), sign_up("bo"))
    route = post_route(dan, seats: 3).text_at("id")
    anns = ask_for_ride(ann).text_at("id")
    expect ann.get("/routes/{route}/seats").body == `{"total":3,"taken":0,"free":3}`
    watchers = [dan, ann].map(client => (client, client.stream("/routes/{route}/seats/changes")))
    expect watchers.all(((client, live)) => counts(client, route, live) == [3])

    bos = seat(bo, dan, route)
    expect watchers.all(((client, live)) => counts(client, route, live) == [2])
    _ = answer(dan, route, anns, "accept")
    expect watchers.all(((client, live)) => counts(client, route, live) == [1])
    _ = bo.delete("/rides/{bos}")
    expect watchers.all(((client, live)) => counts(client, route, live) == [2])
  })
}

test "they are told when the total changes, and not when it stays" {
  with_server(() => {
    (dan, ann) = (sign_up("dan"), sign_up("ann"))
    route = post_route(dan, seats: 3).text_at("id")
    _ = seat(ann, dan, route)
    live = ann.stream("/routes/{route}/seats/changes")
    expect counts(ann, route, live) == [2]
    expect dan.patch("/routes/{route}", `{"seats":3,"max_detour_m":4000}`).status() == 200
    expect counts(ann, route, live) == []
    _ = dan.patch("/routes/{route}", `{"seats":1}`)
    expect counts(ann, route, live) == [0]
  })
}

test "a stranger can't watch a car, and nor can a rider who was refused" {
  with_server(() => {
    (dan, ann) = (sign_up("dan"), sign_up("ann"))
    route = post_route(dan).text_at("id")
    (count, changes) = ("/routes/{route}/seats", "/routes/{route}/seats/changes")
    expect ann.get(count).status() == 404 and ann.stream(changes).response.status() == 404

    ride = ask_for_ride(ann).text_at("id")
    live = ann.stream(changes)
    expect counts(ann, route, live) == [2]
    _ = answer(dan, route, ride, "refuse")
    expect live.wait_for_close(2s) is not none
    expect ann.get(count).status() == 404 and ann.stream(changes).response.status() == 404
  })
}
