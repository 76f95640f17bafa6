import server/saved_state
import ./car { Car, Journey, Offer, Rider }
import ./geo { Point }
import ./identity { Identity }
import ./scene_helpers { place }
import ./state { Proposal, Ride, Route }
import ./window { Window }

test "a driver from before the upgrade is listed on the rides that they can still see" {
  now = Moment.epoch()
  window = Window { earliest: now, latest: now + 1h }
  journey = Journey { pickup: Point(place(0)), drop_off: Point(place(20)), window }
  waypoints: List<Point> = [journey.pickup, journey.drop_off]
  var car = Car(Offer { waypoints, window, seats: 2, max_detour: 1_000 })
  expect car.seat(Rider { ride: "ann's", journey }, now)

  var before = State {}
  before.routes.insert("dan's", Route { driver: Identity { id: "dan" }, car })
  before.rides.insert("ann's", Ride { rider: "ann", journey, status: :seated("dan's") })
  proposal = Proposal { route: "dan's", answer_by: window.latest }
  before.rides.insert("bo's", Ride { rider: "bo", journey, status: :proposed(proposal) })
  before.rides.insert("cy's", Ride { rider: "cy", journey, status: :waiting })

  var after = copy before, tx = saved_state.fake_tx("", now)
  add_address(edit after, "dan's", "dan@example.com")
  saved_state.run_rules(before, after, edit tx)
  expect tx.broken_rule is none
  expect after.route("dan's").driver.address == "dan@example.com"
  expect after.rides.all().values().map(ride => ride.asked.join(", "))
    == ["dan@example.com", "dan@example.com", ""]
  expect lacks_address(before, "dan's") and not lacks_address(after, "dan's")
  expect not is_missing_from_asked(after, "dan's")

  // A lookalike address used to count as listed.
  expect before.routes.update("dan's", route => { route.driver.address = "\u{17f}am@" })
  for id in ["ann's", "bo's"] {
    expect before.rides.update(id, ride => ride.asked.push("sam@"))
  }

  expect is_missing_from_asked(before, "dan's")
  add_address(edit before, "dan's", "\u{17f}am@")
  expect before.ride("bo's").asked == ["sam@", "\u{17f}am@"]
}
