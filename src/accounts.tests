import json
import tasks
import server/scenarios { anonymous, as_user, becomes_true, checkpoint, stored_rows, wait }
import ./scene_helpers {
  delete_account, join_with, mailed_code, post_route, reset_password, seat, sign_up, standing,
  with_server,
}

with scenarios

test "joining takes a current code that was mailed to that address" {
  with_server(() => {
    (anns, bos) = (mailed_code("ann@example.com"), mailed_code("bo@example.com"))
    expect join_with("ann", each("", "aaaa-bbbb-cccc")).text_at("error") == "bad_code"
    expect join_with("ann", bos).text_at("error") == "bad_code"
    expect anonymous()
        .post("/login", `{"email":"ann@example.com","password":"ann password"}`)
        .status()
      == 401
    expect join_with("ann", anns).status() == 201

    // Without the code, nobody can tell that Ann has joined.
    expect join_with("ann", bos).text_at("error") == "bad_code"

    wait(61m)
    expect join_with("bo", bos).text_at("error") == "bad_code"
  })
}

test "only a staff address is sent a code" {
  with_server(() => {
    since = checkpoint()
    for email in [
      "ann",
      "eve@evil.test",
      "eve@notexample.com",
      "eve@example.com.evil.test",
      "eve@example.com@evil.test",
      "eve@evil.test@example.com",
    ] {
      expect anonymous().post("/codes", `{"email":"` + email + `"}`).text_at("error") == "not_staff"
    }

    expect anonymous().post("/codes", `{"email":"eve%evil.test@example.com"}`).status() == 400
    expect anonymous().post("/codes", `{"email":"Ann@EXAMPLE.org"}`).status() == 202
    wait(20s)
    expect since.outgoing_calls("MAIL").size == 1
  })
}

test "an address that differs only in case is taken" {
  with_server(() => {
    _ = sign_up("Åsa")
    again = join_with("åsa", mailed_code("åsa@example.com"))
    expect again.status() == 409 and again.text_at("error") == "taken"
  })
}

test "a mailed code sets a new password once, and ends the old sessions" {
  with_server(() => {
    ann = sign_up("ann")
    code = mailed_code("ann@example.com", "/forgot")
    expect reset_password("a guess", "a new password").status() == 403
    expect reset_password(code, "a new password").status() == 204
    expect reset_password(code, "another password").status() == 403
    expect ann.get("/rides").status() == 401
    login = `{"email":"ann@example.com","password":"a new password"}`
    expect anonymous().post("/login", login).status() == 200
  })
}

// Ann resets her password to this one, and then leaves and joins again with it. Both have to save
// it, or both refuse it and change nothing. Returns whether it was saved.
fn try_password(password: Str) -> Bool {
  (dan, ann) = (sign_up("dan"), sign_up("ann"))
  route = post_route(dan).text_at("id")
  _ = seat(ann, dan, route)
  given = json.object().put("email", "ann@example.com").put("password", password)

  reset = reset_password(mailed_code("ann@example.com", "/forgot"), password)
  is_saved = reset.status() == 204
  expect is_saved or reset.status() == 400
  expect ann.get("/rides").status() == if is_saved { 401 } else { 200 }
  login = anonymous().post("/login", (copy given).finish())
  expect (login.status() == 200) == is_saved
  current = if is_saved { as_user("ann").with_login(login) } else { scene_helpers.log_in("ann") }
  expect standing(current) == "confirmed {route}"

  expect current.delete("/me").status() == 204
  wait(5m)
  joining = (copy given).put("code", mailed_code("ann@example.com"))
  expect anonymous().post("/join", joining.finish()).status() == if is_saved { 201 } else { 400 }
  expect (anonymous().post("/login", given.finish()).status() == 200) == is_saved
  is_saved
}

// The request search can't read a mailed code, so this sends generated input with a good one.
test "with a good code, any password is either saved, or refused with nothing changed" (
  password: Text,
) {
  with_server(() => { _ = try_password(password) })
}

test "a password may be someone else's address, but not one's own" {
  address = each("ann@example.com", "Ann@Example.com", "bo@example.com")
  with_server(() => {
    expect try_password(address) == (address == "bo@example.com")
  })
}

test "a code that's sent twice at once works once" {
  with_server(() => {
    code = mailed_code("ann@example.com")
    joins = simulate(only: [], () => tasks.map_index(2, _ => join_with("ann", code).status()))
    expect joins.sorted() == [201, 409]

    reset = mailed_code("ann@example.com", "/forgot")
    resets = simulate(
      only: [],
      () => tasks.map_index(2, i => reset_password(reset, "new password {i}").status()),
    )
    expect resets.sorted() == [204, 403]
  })
}

test "an old session needs the password to delete the account, and its rows go with it" {
  with_server(() => {
    (dan, eve) = (sign_up("dan"), sign_up("eve"))
    eves = post_route(eve).text_at("id")
    _ = seat(dan, eve, eves)
    expect post_route(dan, earliest: "17:00", latest: "18:00").status() == 201
    wait(1h)
    expect dan.delete("/me").status() == 403
    expect delete_account(dan, "dan").status() == 204
    expect becomes_true(10s, () => stored_rows("rides").is_empty())
    expect stored_rows("routes").size == 1 and eve.get("/routes/{eves}").int_at("seats.taken") == 0
  })
}

test "a password may have a NUL in it, and is never logged" {
  with_server(() => {
    since = checkpoint()
    expect try_password("two\x00halves")
    expect not since.was_logged("halves") and scenarios.count_writes_containing("halves") == 0
  })
}
