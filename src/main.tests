// Tests of the whole server, which find each route by themselves.
import server/access_test { Customer }
import server/request_search
import server/scenarios { TestClient }
import ./scene { answer, ask_for_ride, log_in, place, post_route, sign_up, with_server }

with scenarios

// A customer is a driver and the riders in their car. Each drives far from the others, so that they
// are never matched with each other's riders.
fn set_up_customer(name: Str) -> Customer {
  north = 100 * (access_test.names.find(name) else panic("the test uses these names"))
  (driver, spare) = (sign_up(name), log_in(name))
  (seated, asking) = (sign_up("{name}1"), sign_up("{name}2"))
  withdrawn = post_route(driver, north).text_at("id")
  _ = driver.delete("/routes/{withdrawn}")
  route = post_route(driver, north).text_at("id")

  _ = answer(driver, route, ask_at(seated, north), "accept")
  refused = ask_at(asking, north)
  _ = answer(driver, route, refused, "refuse")
  _ = asking.delete("/rides/{refused}")
  passed = ask_at(asking, north)
  _ = asking.post("/rides/{passed}/proposals/{route}/refuse", "")
  _ = asking.delete("/rides/{passed}")
  _ = ask_at(asking, north)
  Customer {
    people: [driver, asking, seated],
    leavers: [(spare, spare.new_request("POST", "/logout", ""))],
  }
}

fn ask_at(rider: TestClient, north: Int) -> Text {
  ask_for_ride(rider, pickup: place(5, north), drop_off: place(20, north)).text_at("id")
}

test "each route keeps strangers apart" {
  set_time_limit(5m)
  access_test.run(with_server, set_up_customer)
}

// This sends thousands of generated requests, and fails if one breaks a rule in state.stet, causes
// a panic or gets a 500.
test "no sequence of requests breaks a rule" (seed: request_search.Seed) {
  request_search.run(with_server, seed, set_up_customer)
}
