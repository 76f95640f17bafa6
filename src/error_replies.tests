import server/scenarios { Reply, anonymous, served_routes, set_disk_fault }
import ./scene_helpers { mailed_code, post_route, reset_password, sign_up, with_server }

with scenarios

test "a reset code that's wrong or used is refused in words" {
  with_server(() => {
    _ = sign_up("ann")
    used = mailed_code("ann@example.com", "/forgot")
    expect reset_password(used, "a new password").status() == 204
    for code in ["aaaa-bbbb-cccc", used] {
      reply = reset_password(code, "another long one")
      expect reply.status() == 403
      expect reply.body == `{"error":"bad_code","message":"That code is wrong, or has expired."}`
    }
  })
}

fn until_limited(send: fn() -> Reply) -> Reply {
  for _ in 0..700 {
    reply = send()
    if reply.status() == 429 { return reply }
  }

  panic("it has no limit")
}

test "someone who's over a limit is told to try again later" {
  path = each("/routes", "/forgot", "/codes")
  with_server(() => {
    dan = sign_up("dan")
    reply = until_limited(() => if path == "/routes" {
      post_route(dan)
    } else {
      anonymous().post(path, `{"email":"dan@example.com"}`)
    })

    expect reply.text_at("error") == "too_many"
    expect reply.text_at("message").contains("try again later")
    expect reply.header("retry-after").to_int() is some(1..=3_600)
  })
}

const bodies: List<Text> = [
  "",
  "\{}",
  `{"email":"dan@example.com"}`,
  `{"email":"not an address@example.com"}`,
  `{"email":"dan@example.com","password":"a wrong password"}`,
  `{"email":"dan@example.com","password":"a long password","code":"a guess"}`,
  `{"password":"a long password","code":"a guess"}`,
  `{"password":"a wrong password"}`,
  `{"first":"2035-03-05","last":"2035-03-05"}`,
  `{"seats":1}`,
]

test "whatever a route refuses, its message is in words" {
  set_time_limit(2m)
  trouble = each("none", "signed out", "used key", "full disk", "broken disk")
  with_server(() => {
    dan = sign_up("dan")
    keyed = dan.with_header("idempotency-key", "k")
    _ = post_route(keyed)
    scenarios.wait(11m)  // So that leaving takes his password.
    if trouble == "full disk" { set_disk_fault(:full) }
    if trouble == "broken disk" { set_disk_fault(:error) }
    caller = match trouble {
      "signed out" => anonymous()
      "used key" => keyed
      else => dan
    }

    for (method, path) in served_routes().sorted_by(route => route.1 == "/logout") {
      for body in bodies {
        reply = caller.call(method, path, body)
        if reply.status() >= 400 { expect reply.text_at("message").contains(" ") }
      }
    }
  })
}
