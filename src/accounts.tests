import server/scenarios { becomes_true, day, stored_rows, wait }
import ./scene { post_route, sign_up, with_server }

with scenarios

test "an old session needs the password to delete the account, and its rows go with it" {
  with_server(() => {
    dan = sign_up("dan")
    expect post_route(dan).status() == 201
    wait(1h)
    expect dan.delete("/me").status() == 403
    expect dan.call("DELETE", "/me", `{"password":"dan password"}`).status() == 204
    expect becomes_true(10s, () => stored_rows("routes").is_empty())
  })
}
