// Regulars, who keep the same driver from day to day.
import server/scenarios { Checkpoint, TestClient, checkpoint, last_as_reply, wait }
import ./scene { sign_up }
import ./week { from_sunday, standings, subjects }

with scenarios

const confirmed = "Your ride is confirmed"

fn regulars(owner: TestClient) -> Text { owner.get("/commutes").json_at("commutes.0.regulars") }

fn only(commute: Str, name: Str) -> Text {
  "[\{\"commute\":\"{commute}\",\"email\":\"{name}@example.com\"}]"
}

fn last_text(since: Checkpoint, name: Str) -> Text {
  last_as_reply(since.outgoing_calls("MAIL {name}@")).body
}

test "accepting for always makes a regular, as the rider's mail says" {
  is_for_always = each(false, true)
  from_sunday(() => {
    (dan, ann) = (sign_up("dan"), sign_up("ann"))
    (dans, anns) = (week.drive(dan), week.ride(ann))
    since = checkpoint()
    expect week.answer(dan, ann, "05", "accept?always={is_for_always}").int_at("seats.taken") == 1
    expect regulars(dan) == if is_for_always { only(anns, "ann") } else { "[]" }
    expect regulars(ann) == if is_for_always { only(dans, "dan") } else { "[]" }
    expect subjects(since, "ann") == [confirmed]
    expect last_text(since, "ann").contains("You are their regular") == is_for_always
    expect dan.get("/commutes/{anns}").status() == 404
  })
}

test "unless both trips come from commutes, accepting for always changes nothing" {
  odd_one = each("dated ride", "dated route", "deleted commute")
  from_sunday(() => {
    (dan, ann) = (sign_up("dan"), sign_up("ann"))
    dans = if odd_one == "dated route" { week.dated(dan, "routes", "05") } else { week.drive(dan) }
    _ = if odd_one == "dated ride" { week.dated(ann, "rides", "05") } else { week.ride(ann) }
    if odd_one == "deleted commute" {
      week.set_clock("05T07:31")
      _ = dan.delete("/commutes/{dans}")
    }

    wait(5s)
    since = checkpoint()
    reply = week.answer(dan, ann, "05", "accept?always=true")
    expect reply.status() == 409 and reply.text_at("error") == "not_a_commute"
    expect week.trip(ann, "rides", "05").text_at("status") == "proposed"
    expect subjects(since, "ann") == []
  })
}

test "a regular ends with either commute, or either account" {
  (is_driver, deletes_account) = (each(false, true), each(false, true))
  from_sunday(() => {
    (dan, ann) = (sign_up("dan"), sign_up("ann"))
    (dans, anns) = (week.drive(dan), week.ride(ann))
    _ = week.answer(dan, ann, "05", "accept?always=true")
    (leaver, name, own, other) = if is_driver {
      (dan, "dan", dans, ann)
    } else {
      (ann, "ann", anns, dan)
    }

    path = if deletes_account { "/me" } else { "/commutes/{own}" }
    expect leaver.call("DELETE", path, "\{\"password\":\"{name} password\"}").status() == 204
    wait(3s)
    expect regulars(other) == "[]"
    if is_driver { expect standings(ann).ends_with("waiting") }
  })
}
