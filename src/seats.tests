import server/scenarios { OpenStream }
import ./scene { answer, ask_for_ride, post_route, seat, sign_up, with_server }

with scenarios

fn counts(live: OpenStream) -> List<Int> { live.read_for(2s).map(event => event.int_at("free")) }

test "the driver and the riders see the count change as others join and leave" {
  with_server(() => {
    (dan, ann, bo) = (sign_up("dan"), sign_up("ann"), sign_up("bo"))
    route = post_route(dan, seats: 3).text_at("id")
    anns = ask_for_ride(ann).text_at("id")
    watchers = [dan.stream("/routes/{route}/seats"), ann.stream("/routes/{route}/seats")]
    expect watchers.all(live => live.next(2s).body == `{"total":3,"taken":0,"free":3}`)

    bos = seat(bo, dan, route)
    expect watchers.all(live => counts(live) == [2])
    _ = answer(dan, route, anns, "accept")
    expect watchers.all(live => counts(live) == [1])
    _ = bo.delete("/rides/{bos}")
    expect watchers.all(live => counts(live) == [2])
  })
}

test "a stranger can't watch a car, and nor can a rider who was refused" {
  with_server(() => {
    (dan, ann) = (sign_up("dan"), sign_up("ann"))
    route = post_route(dan).text_at("id")
    expect ann.stream("/routes/{route}/seats").response.status() == 404

    ride = ask_for_ride(ann).text_at("id")
    live = ann.stream("/routes/{route}/seats")
    expect counts(live) == [2]
    _ = answer(dan, route, ride, "refuse")
    expect live.next(2s).body == "\{}"
    _ = live.wait_for_close(2s)
    expect ann.stream("/routes/{route}/seats").response.status() == 404
  })
}
