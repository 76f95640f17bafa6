// These tests break each rule in `State.rules` on purpose. The routes never do, so nothing else
// would notice if a rule were weakened or removed.
import random
import unicode
import server/members
import ./car { Rider }
import ./commutes/away
import ./geo { Coordinates, Point }
import ./window { Window }

fn at(lon: F64) -> Point { Point(Coordinates { lat: 0.0, lon }) }

fn hour(number: Int) -> Window {
  Window { earliest: Moment.epoch() + 1h * number, latest: Moment.epoch() + 1h * number + 30m }
}

fn member_called(name: Str) -> Identity { Identity { id: name, address: "{name}@" } }

fn route_of(driver: Str, window: Window = hour(8), seats: Int = 2) -> Route {
  offer = Offer { waypoints: [at(0.0), at(0.2)], window, seats, max_detour: 1_000 }
  Route { driver: member_called(driver), car: Car(offer) }
}

fn ride_of(rider: Str, window: Window = hour(8)) -> Ride {
  Ride { rider, journey: Journey { pickup: at(0.05), drop_off: at(0.2), window }, status: :waiting }
}

// Dan and Eve have routes. Ann's ride is proposed to Dan, Cy sits in Eve's car, and Di is waiting.
fn example() -> State {
  var state = State {}
  for driver in ["dan", "eve"] { state.routes.insert("{driver}'s", route_of(driver)) }
  for rider in ["ann", "cy", "di"] { state.rides.insert("{rider}'s", ride_of(rider)) }
  propose(edit state, "dan's", "ann's")
  put_in_car(edit state, "eve's", "cy's")
  state.set_status("cy's", :seated("eve's"))
  state
}

fn propose(edit state: State, route: Str, ride: Str) {
  propose_unlisted(edit state, route, ride)
  asked = state.route(route)
  expect state.rides.update(ride, row => row.note_asked(asked))
}

fn propose_unlisted(edit state: State, route: Str, ride: Str) {
  state.set_status(ride, :proposed(Proposal { route, answer_by: hour(8).latest }))
}

fn put_in_car(edit state: State, route_id: Str, ride: Str) {
  var route = state.route(route_id)
  expect route.car.seat(Rider { ride, journey: state.ride(ride).journey }, Moment.epoch())
  state.routes.put(route_id, route)
}

fn seat(edit state: State, route_id: Str, ride: Str) {
  put_in_car(edit state, route_id, ride)
  state.set_status(ride, :seated(route_id))
}

// Returns the name of the rule that stops `user_id` making this edit to the example, or else "".
fn broken_by(user_id: Str, make_edit: fn(edit State)) -> Text {
  broken_at(Moment.epoch(), example(), user_id, make_edit)
}

fn broken_at(now: Moment, before: State, user_id: Str, make_edit: fn(edit State)) -> Text {
  var after = copy before, tx = saved_state.fake_tx(user_id, now)
  make_edit(edit after)
  saved_state.run_rules(before, after, edit tx)
  if tx.broken_rule is some(rule) { "{rule.text()}" } else { "" }
}

test "only its driver posts or withdraws a route, and its waypoints and window stay" {
  rule = "only its driver posts or withdraws a route, and its waypoints and window stay"
  expect broken_by("dan", state => state.routes.remove("dan's")) == ""
  expect broken_by("bo", state => state.routes.remove("dan's")) == rule
  expect broken_by("bo", state => state.routes.insert("new", route_of("dan", hour(17)))) == rule
  expect broken_by("bo", state => state.routes.put("dan's", route_of("bo"))) == rule

  elsewhere = Offer { ..route_of("dan").car.offer, waypoints: [at(0.0), at(0.3)] }
  changed = each(
    route_of("dan", hour(9)),
    Route { ..route_of("dan"), car: Car(elsewhere) },
    Route { ..route_of("dan"), driver: Identity { ..member_called("dan"), mailbox: "another" } },
    Route { ..route_of("dan"), driver: Identity { id: "dan", address: "another" } },
  )
  expect broken_by("dan", state => state.routes.put("dan's", changed)) == rule
}

fn change_eves(edit state: State, seats: Seats, max_detour: DetourLimit) {
  var route = state.route("eve's")
  route.car.set_limits(seats, max_detour) catch _ { panic("Cy needs no more than that") }
  state.routes.put("eve's", route)
}

test "only its driver changes a route, until it sets off" {
  (rule, last) = ("only its driver changes a route, until it sets off", hour(8).latest)
  (seats, limit) = each((3, 1_000), (2, 999))
  expect broken_at(last, example(), "eve", state => change_eves(edit state, seats, limit)) == ""
  expect rule
    == broken_at(last + 1ms, example(), "eve", state => change_eves(edit state, seats, limit))
  expect broken_by(each("dan", "cy", ""), state => change_eves(edit state, seats, limit)) == rule
}

test "changing a route costs no rider their seat" {
  (seats, limit) = each((1, 1_000), (2, 0))
  expect "changing a route costs no rider their seat" == broken_by("eve", state => {
    expect state.routes.update("eve's", route => route.car.unseat("cy's", Moment.epoch()))
    state.lose_seat("cy's", Moment.epoch())
    change_eves(edit state, seats, limit)
  })
}

test "only its rider asks for or cancels a ride, and its journey stays" {
  rule = "only its rider asks for or cancels a ride, and its journey stays"
  expect broken_by("ann", state => state.rides.remove("ann's")) == ""
  expect broken_by("dan", state => state.rides.remove("ann's")) == rule
  expect broken_by("bo", state => state.rides.insert("new", ride_of("ann", hour(17)))) == rule
  expect broken_by("bo", state => state.rides.put("ann's", ride_of("bo"))) == rule
  expect broken_by("ann", state => state.rides.put("ann's", ride_of("ann", hour(9)))) == rule
}

test "a ride is seated only by the driver that it was proposed to" {
  rule = "a ride is seated only by the driver that it was proposed to, or as a regular"
  expect broken_by("dan", state => seat(edit state, "dan's", "ann's")) == ""
  expect broken_by("ann", state => seat(edit state, "dan's", "ann's")) == rule
  expect broken_by("eve", state => seat(edit state, "eve's", "ann's")) == rule
  expect broken_by("dan", state => seat(edit state, "dan's", "di's")) == rule
}

test "a refusal keeps that driver from that ride for good" {
  rule = "a refusal keeps that driver from that ride for good"
  var refused = example()
  refused.rides.put("di's", Ride { ..ride_of("di"), refused: ["dan"] })
  now = Moment.epoch()
  expect broken_at(now, refused, "", state => propose(edit state, "eve's", "di's")) == ""
  expect broken_at(now, refused, "", state => propose(edit state, "dan's", "di's")) == rule
  expect broken_at(now, refused, "di", state => state.rides.put("di's", ride_of("di"))) == rule

  // Eve's account turns out to be a second one of Dan's.
  expect refused.routes.update("eve's", route => { route.driver.mailbox = "dan's mailbox" })
  refused.rides.put("di's", Ride { ..ride_of("di"), refused: ["dan", "dan's mailbox"] })
  expect broken_at(now, refused, "", state => propose(edit state, "eve's", "di's")) == rule
}

fn list_on_anns(edit state: State, take asked: List<Text>) {
  state.rides.put("ann's", Ride { ..state.ride("ann's"), asked })
}

test "a ride lists every driver that it has been proposed to" {
  rule = "a ride lists every driver that it has been proposed to or seated with"
  expect broken_by("", state => propose(edit state, "eve's", "ann's")) == ""
  expect broken_by("", state => propose_unlisted(edit state, "eve's", "ann's")) == rule
  expect broken_by("", state => propose_unlisted(edit state, "dan's", "di's")) == rule
  expect broken_by("", state => list_on_anns(edit state, [])) == rule
  expect broken_by("", state => list_on_anns(edit state, ["eve@", "dan@"])) == rule
}

// The library decides who may join, so this asks it.
fn can_both_join(one: Str, other: Str) -> Bool {
  var tx = saved_state.fake_tx("", Moment.epoch())
  _ = members.add_account(edit tx, one, members.no_password(), database)
  _ = members.add_account(edit tx, other, members.no_password(), database) catch refusal {
    expect refusal.server_kind() is :name_taken
    return false
  }

  true
}

fn judge_listing(one: Str, other: Str) {
  var ride = ride_of("ann")
  for address in [one, other] {
    ride.note_asked(Route { ..route_of("dan"), driver: Identity { id: "dan", address } })
  }

  differs_in_case = unicode.equals_no_case(one, other) and not can_both_join(one, other)
  expect ride.asked.join(" ") == if differs_in_case { "{one}" } else { "{one} {other}" }
}

test "whichever letter two addresses differ in, both are listed if both can join" {
  for code in 0x41..0x20000 {
    letter = Char.of(u32(code)) else continue
    folded = unicode.fold_char(letter)
    if folded == letter { continue }
    judge_listing("{letter}@", "{folded}@")
    judge_listing("{letter}Å@", "{letter}å@")
  }
}

// Each has the cases of one character. The last few combine with a letter, or are another way to
// write an ASCII sign.
const spellings: List<Text> = [
  "aA",
  "iI",
  "sS\u{17f}",
  "kK\u{212a}",
  "åÅ\u{212b}",
  "ßẞ",
  "αΑ",
  "σΣς",
  "ιΙ\u{345}\u{1fbe}",
  "\u{301}",
  "\u{307}",
  "\u{30a}",
  "\u{37e}",
  "\u{1fef}",
]

test "the same goes for addresses that differ in several ways" (seed: u32) {
  var rng = random.new(seed)
  for _ in 0..100 {
    var names: List<Text> = ["x", "x"]
    for _ in 0..3 {
      cases = spellings[rng.below(spellings.size)].char_list()
      for edit name in names { name.push_char(cases[rng.below(cases.size)]) }
    }

    judge_listing("{names[0]}@", "{names[1]}@")
  }
}

fn withdraw_eves(edit state: State, cys: Status) {
  state.routes.remove("eve's")
  state.set_status("cy's", cys)
}

test "a ride whose car has set off never looks for another" {
  rule = "a ride whose car has set off never looks for another"
  (last, late) = (hour(8).latest, hour(8).latest + 1ms)
  looking = each(Status.waiting, Status.searching(last))
  expect broken_at(last, example(), "eve", state => withdraw_eves(edit state, looking)) == ""
  expect broken_at(late, example(), "eve", state => withdraw_eves(edit state, looking)) == rule
  expect broken_at(late, example(), "eve", state => withdraw_eves(edit state, :departed)) == ""

  // That stays so if the clock is set back.
  var gone = example()
  withdraw_eves(edit gone, :departed)
  expect broken_at(last, gone, "cy", state => state.set_status("cy's", looking)) == rule
}

test "a car carries just the rides that are seated in it" {
  rule = "a car carries just the rides that are seated in it"
  expect broken_by("dan", state => put_in_car(edit state, "dan's", "cy's")) == rule
  expect broken_by("dan", state => state.set_status("ann's", :seated("dan's"))) == rule
  expect broken_by("cy", state => state.set_status("cy's", :waiting)) == rule
  expect broken_by("cy", state => state.rides.remove("cy's")) == rule
  expect broken_by("eve", state => state.routes.remove("eve's")) == rule
  expect broken_by("eve", state => state.routes.put("eve's", route_of("eve"))) == rule
}

test "nobody has two trips at the same time" {
  rule = "nobody has two trips at the same time"
  member = each("dan", "ann")
  expect broken_by(member, state => state.rides.insert("new", ride_of(member))) == rule
  expect broken_by(member, state => state.routes.insert("new", route_of(member))) == rule
  expect broken_by(member, state => state.rides.insert("new", ride_of(member, hour(9)))) == ""
}

// ## Commutes

fn commute_of(owner: Str) -> Commute {
  Commute {
    owner: member_called(owner),
    plan: :riding(Riding { pickup: at(0.05), drop_off: at(0.2) }),
    weekly: Weekly { days: [:thu], earliest: "08:00", latest: "08:30", zone: "UTC" },
    next: Day { date: thursday(0), window: hour(8) },
  }
}

// The epoch is a Thursday.
fn thursday(week: Int) -> Date { time.date(Moment.epoch() + 168h * week) }

test "only its owner posts or deletes a commute, and its terms stay" {
  rule = "only its owner posts or deletes a commute, and its terms stay"
  expect broken_by("bo", state => state.commutes.insert("bo's", commute_of("bo"))) == ""
  expect broken_by("cy", state => state.commutes.insert("bo's", commute_of("bo"))) == rule

  (now, posted) = (Moment.epoch(), with_bos_commute())
  expect broken_at(now, posted, "bo", state => state.commutes.remove("bo's")) == ""
  expect broken_at(now, posted, "cy", state => state.commutes.remove("bo's")) == rule
  moved = Commute {
    ..commute_of("bo"),
    plan: :riding(Riding { pickup: at(0.0), drop_off: at(0.2) }),
  }

  changed = each(commute_of("cy"), moved)
  expect broken_at(now, posted, "bo", state => state.commutes.put("bo's", changed)) == rule
}

fn with_bos_commute() -> State {
  var state = example()
  state.commutes.insert("bo's", commute_of("bo"))
  state
}

fn set_next(edit state: State, week: Int) {
  expect state.commutes.update("bo's", commute => { commute.next.date = thursday(week) })
}

// Adds a ride for the first day of Bo's commute.
fn make_day(edit state: State, id: Str, ride: Ride = ride_of("bo")) {
  state.rides.insert(id, Ride { ..ride, origin: Origin { commute: "bo's", date: thursday(0) } })
  set_next(edit state, 1)
}

test "a commute makes trips only for its owner, and on its terms" {
  rule = "only its rider asks for or cancels a ride, and its journey stays"
  (now, before) = (Moment.epoch(), with_bos_commute())
  expect broken_at(now, before, "", state => make_day(edit state, "new")) == ""
  elsewhere = Journey { pickup: at(0.0), drop_off: at(0.2), window: hour(8) }
  wrong = each(ride_of("fay"), Ride { ..ride_of("bo"), journey: elsewhere })
  expect broken_at(now, before, "", state => make_day(edit state, "new", wrong)) == rule

  route = Route { ..route_of("bo"), origin: Origin { commute: "bo's", date: thursday(0) } }
  expect broken_at(now, before, "", state => state.routes.insert("new", route))
    == "only its driver posts or withdraws a route, and its waypoints and window stay"
}

test "a commute makes each day at most once" {
  rule = "a commute makes each day at most once"
  (now, before) = (Moment.epoch(), with_bos_commute())
  expect rule == broken_at(now, before, "", state => {
    make_day(edit state, "one")
    make_day(edit state, "two", ride_of("bo", hour(9)))
  })

  expect rule == broken_at(now, before, "", state => {
    make_day(edit state, "one")
    set_next(edit state, 0)
  })

  var removed = copy before
  set_next(edit removed, 1)
  expect broken_at(now, removed, "", state => make_day(edit state, "back")) == rule
  expect broken_at(now, removed, "", state => set_next(edit state, 0)) == rule

  // The same goes for a day that was made early.
  var early = copy before
  early.commutes.put("bo's", Commute { ..commute_of("bo"), done_early: [thursday(0)] })
  expect broken_at(now, early, "", state => make_day(edit state, "back")) == rule
  expect broken_at(now, early, "", state => state.commutes.put("bo's", commute_of("bo"))) == rule
}

fn set_away(edit state: State, commute: Str, week: Int) {
  span = Away { first: thursday(week), last: thursday(week) }
  expect state.commutes.update(commute, row => row.away.push(span))
}

test "only its owner changes when a commute is away" {
  (now, before) = (Moment.epoch(), with_bos_commute())
  expect broken_at(now, before, "bo", state => set_away(edit state, "bo's", 0)) == ""
  expect broken_at(now, before, each("cy", ""), state => set_away(edit state, "bo's", 0))
    == "only its owner changes when a commute is away"
}

test "a commute has no trip still to set off while it's away" {
  (rule, last) = ("a commute has no trip still to set off while it's away", hour(8).latest)
  (before, owner) = (two_commutes(), each("fay", "bo"))
  id = "{owner}'s"
  expect broken_at(last, before, owner, state => set_away(edit state, id, 0)) == rule
  expect broken_at(last, before, owner, state => set_away(edit state, id, 1)) == ""
  expect broken_at(last + 1ms, before, owner, state => set_away(edit state, id, 0)) == ""

  var away = with_bos_commute()
  set_away(edit away, "bo's", 0)
  expect broken_at(last, away, "", state => make_day(edit state, "new")) == rule
}

test "a trip that an older build left on a day away can be removed with no caller" {
  (now, id) = (hour(8).earliest, each("fay's", "bo's"))
  var before = two_commutes()
  accept_always(edit before)
  set_away(edit before, id, 0)

  var after = copy before, tx = saved_state.fake_tx("", now)
  away.remove_trips(edit after, edit tx, id)
  expect after.routes_from(id) + after.rides_from(id) == []
  expect broken_at(now, before, "", state => { state = copy after }) == ""
}

// Fay's route and Bo's ride are both on a day away.
fn both_away() -> State {
  var state = two_commutes()
  for id in ["fay's", "bo's"] { set_away(edit state, id, 0) }
  state
}

const own_route = "only its driver posts or withdraws a route, and its waypoints and window stay"
const own_ride = "only its rider asks for or cancels a ride, and its journey stays"

test "a stranger can't remove a trip on a day away, and the cleanup can't on any other day" {
  (before, caller) = each((both_away(), "cy"), (two_commutes(), ""))
  now = hour(8).earliest
  expect broken_at(now, before, caller, state => state.routes.remove("fay's")) == own_route
  expect broken_at(now, before, caller, state => state.rides.remove("bo's")) == own_ride
}

test "the cleanup can't remove a trip whose car has set off, though its own window is open" {
  var before = both_away()
  last = hour(8).earliest
  before.rides.insert("gus's", ride_of("gus", Window { earliest: last, latest: last }))
  for ride in ["bo's", "gus's"] { seat(edit before, "fay's", ride) }

  expect own_route == broken_at(last + 1ms, before, "", state => {
    state.routes.remove("fay's")
    for ride in ["bo's", "gus's"] { state.set_status(ride, :departed) }
  })

  expect own_ride == broken_at(last + 1ms, before, "", state => {
    state.rides.remove("bo's")
    expect state.routes.update("fay's", route => route.car.unseat("bo's", last + 1ms))
  })
}

// ## Regulars

const bo_with_fay = Pair { driving: "fay's", riding: "bo's" }

// Fay and Bo each have a commute and its first trip. Bo's is proposed to Fay.
fn two_commutes() -> State {
  var state = with_bos_commute()
  make_day(edit state, "bo's")
  plan = Driving { waypoints: [at(0.0), at(0.2)], seats: 2, max_detour: 1_000 }
  state.commutes.insert("fay's", Commute { ..commute_of("fay"), plan: :driving(plan) })
  origin = Origin { commute: "fay's", date: thursday(0) }
  state.routes.insert("fay's", Route { ..route_of("fay"), origin })
  propose(edit state, "fay's", "bo's")
  state
}

fn pair_up(edit state: State) { state.regulars.insert(bo_with_fay, Regular { order: "1" }) }

fn accept_always(edit state: State) {
  seat(edit state, "fay's", "bo's")
  pair_up(edit state)
}

test "only a driver makes a regular, by accepting one of their rides" {
  rule = "only a driver makes a regular, by accepting one of their rides"
  (now, before) = (Moment.epoch(), two_commutes())
  expect broken_at(now, before, "fay", accept_always) == ""
  expect broken_at(now, before, "bo", accept_always) != ""
  expect broken_at(now, before, each("fay", "bo", ""), pair_up) == rule
}

test "a regular goes with either commute" {
  var paired = two_commutes()
  accept_always(edit paired)
  (now, owner) = (Moment.epoch(), each("fay", "bo"))
  expect broken_at(now, paired, owner, state => state.remove_commute("{owner}'s")) == ""
  expect broken_at(now, paired, owner, state => state.commutes.remove("{owner}'s"))
    == "a regular goes with either commute"
}

// Bo is Fay's regular, but his ride has yet to be seated.
fn regular_waiting() -> State {
  var state = two_commutes()
  pair_up(edit state)
  state.set_status("bo's", :waiting)
  state
}

test "anyone's change may seat a regular, but only in that commute's car, listed and not refused" {
  (now, before) = (Moment.epoch(), regular_waiting())
  expect broken_at(now, before, "", state => seat(edit state, "fay's", "bo's")) == ""

  rule = "a ride is seated only by the driver that it was proposed to, or as a regular"
  expect broken_at(now, before, "", state => seat(edit state, "dan's", "bo's")) == rule
  expect broken_at(now, before, "", state => seat(edit state, "fay's", "di's")) == rule
  expect broken_at(now, two_commutes(), "", state => seat(edit state, "fay's", "bo's")) == rule

  var unlisted = copy before, refused = copy before
  expect unlisted.rides.update("bo's", ride => ride.asked.clear())
  expect refused.rides.update("bo's", ride => ride.refused.push("fay"))
  expect broken_at(now, unlisted, "", state => seat(edit state, "fay's", "bo's"))
    == "a ride lists every driver that it has been proposed to or seated with"
  expect broken_at(now, refused, "", state => seat(edit state, "fay's", "bo's"))
    == "a refusal keeps that driver from that ride for good"
}

test "a regular never goes without a seat that their driver's car could give them" {
  rule = "a regular never goes without a seat that their driver's car could give them"
  (now, before) = (Moment.epoch(), regular_waiting())
  expect broken_at(now, before, "", state => propose(edit state, "dan's", "bo's")) == rule
  expect broken_at(hour(9).latest, before, "", state => propose(edit state, "dan's", "bo's")) == ""

  // Fay's car has room for two.
  var full = copy before
  for ride in ["ann's", "di's"] { seat(edit full, "fay's", ride) }
  expect rule == broken_at(now, full, "di", state => {
    state.rides.remove("di's")
    expect state.routes.update("fay's", route => route.car.unseat("di's", now))
  })

  var next_week = two_commutes()
  next_week.routes.insert("fay's next", Route {
    ..before.route("fay's"),
    car: route_of("fay", hour(176)).car,
  })

  next_week.rides.insert("bo's next", Ride {
    ..before.ride("bo's"),
    journey: ride_of("bo", hour(176)).journey,
  })

  expect broken_at(now, next_week, "fay", accept_always) == rule
}

fn refuse_dan_always(edit state: State) {
  expect state.commutes.update("bo's", commute => commute.refused.push("dan"))
}

test "a refusal for always covers all of that commute's rides" {
  (rule, now) = ("a refusal for always covers all of that commute's rides", Moment.epoch())
  expect broken_at(now, two_commutes(), "bo", refuse_dan_always) == rule

  var refused = with_bos_commute()
  refuse_dan_always(edit refused)
  heeding = Ride { ..ride_of("bo"), refused: ["dan"] }
  expect broken_at(now, refused, "", state => make_day(edit state, "new", heeding)) == ""
  expect broken_at(now, refused, "", state => make_day(edit state, "new")) == rule
  expect broken_at(now, refused, "bo", state => state.commutes.put("bo's", commute_of("bo")))
    == rule
}

// ## Older rows

test "an older build's route and commute keep who their driver is" {
  (route, commute) = (route_of("dan"), commute_of("dan"))
  dan = Identity { id: "dan", mailbox: "hash", address: "dan@" }
  expect RouteV1 { driver: "dan", car: route.car }.upgraded().driver == Identity { id: "dan" }
  expect RouteV1 { driver: "dan", car: route.car, mailbox: "hash", address: "dan@" }.upgraded()
    == Route { ..route, driver: dan }

  Commute { plan, weekly, next, .. } = commute
  older = CommuteV2 { owner: "dan", mailbox: "hash", address: "dan@", plan, weekly, next }
  expect older.upgraded() == Commute { ..commute, owner: dan }
}
