// The warning to a rider who has no seat yet.
import server/scenarios { checkpoint, set_peer, wait }
import ../scene_helpers {
  answer_on, drive_weekly, last_text, restart, ride_once, ride_weekly, set_clock, sign_up, subjects,
  with_server,
}

with scenarios

const no_seat = "You have no seat yet"

test "a rider is warned once if they have no seat 12 hours before their window opens" {
  standing = each("waiting", "proposed", "confirmed")
  with_server(() => {
    (dan, ann) = (sign_up("dan"), sign_up("ann"))
    if standing != "waiting" { _ = drive_weekly(dan) }
    _ = ride_weekly(ann)
    if standing == "confirmed" { _ = answer_on(dan, ann, "05", "accept") }
    wait(5s)
    since = checkpoint()
    set_clock("04T19:29")
    expect subjects(since, "ann") == []
    set_clock("04T19:30")
    expect subjects(since, "ann") == if standing == "confirmed" { [] } else { [no_seat] }

    restart()
    set_clock("05T07:00")
    expect subjects(since, "ann").size == if standing == "confirmed" { 0 } else { 1 }
    if standing != "confirmed" { expect last_text(since, "ann").contains("2035-03-05T07:30") }
  })
}

test "there's no warning for a dated ride, or for one that's made too late" {
  with_server(() => {
    (ann, bob) = (sign_up("ann"), sign_up("bob"))
    since = checkpoint()
    _ = ride_once(bob, "05")
    set_clock("04T19:30")
    _ = ride_weekly(ann)
    set_clock("05T07:00")
    expect subjects(since, "ann") == [] and subjects(since, "bob") == []
  })
}

test "a warning that's held up is dropped once the ride has a seat, or its window has passed" {
  (event, expected) = each(("nothing", no_seat), ("seat", "Your ride is confirmed"), ("passed", ""))
  with_server(() => {
    (dan, ann) = (sign_up("dan"), sign_up("ann"))
    _ = (drive_weekly(dan), ride_weekly(ann))
    wait(5s)
    set_peer("smtp", :down)
    set_clock("04T19:30")
    if event == "seat" { _ = answer_on(dan, ann, "05", "accept") }
    set_clock(if event == "passed" { "05T08:01" } else { "05T07:00" })
    since = checkpoint()
    set_peer("smtp", :ok)
    wait(20m)
    expect subjects(since, "ann").join(", ") == expected
  })
}
