import server/scenarios { Reply, anonymous }
import ./scene { mailed_code, post_route, reset_password, sign_up, with_server }

with scenarios

test "a reset code that's wrong or used is refused in words" {
  with_server(() => {
    _ = sign_up("ann")
    used = mailed_code("ann@example.com", "/forgot")
    expect reset_password(used, "a new password").status() == 204
    for code in ["aaaa-bbbb-cccc", used] {
      reply = reset_password(code, "another long one")
      expect reply.status() == 403
      expect reply.body == `{"error":"bad_code","message":"That code is wrong, or has expired."}`
    }
  })
}

fn until_limited(send: fn() -> Reply) -> Reply {
  for _ in 0..700 {
    reply = send()
    if reply.status() == 429 { return reply }
  }

  panic("it has no limit")
}

test "someone who's over a limit is told to try again later" {
  path = each("/routes", "/forgot", "/codes")
  with_server(() => {
    dan = sign_up("dan")
    reply = until_limited(() => if path == "/routes" {
      post_route(dan)
    } else {
      anonymous().post(path, `{"email":"dan@example.com"}`)
    })

    expect reply.text_at("error") == "too_many"
    expect reply.text_at("message").contains("try again later")
    expect reply.header("retry-after").to_int() is some(1..=3_600)
  })
}
