// Pairs rides with cars. A ride is proposed to one driver at a time. It waits, or stays with a
// driver who is overdue, only while no other car can take it.
part parting, regulars

import error
import server/saved_state { Tx }
import ./car { Car, DetourLimit, Fit, Offer, Rider, Seats }
import ./mailbox { is_same_address }
import ./notices
import ./schedule
import ./state {
  leaving_keeps_rules, Commute, Origin, Pair, Proposal, Regular, Ride, Route, State, Status,
  Vacancy,
}
import ./window { longest_window }

// Cars are compared by the meters that a ride adds, then by the end of their departure window, and
// then by their route's id, which is lower for an older one.
type Rank = (Int, Moment, Text)

// Proposes a ride to the car whose route it lengthens least, or else leaves it in line. That's
// never the rider's own car, since one member's trips don't overlap.
pub fn search(edit state: State, edit tx: Tx, ride_id: Str) {
  require state.rides.get(ride_id)?.needs_car() != false
  claim state.has_seats_of(old state)
  claim heeds_refusals(state, old state)
  claim gives_time(state, old state, tx.now)
  claim state.rides.differs_only_at(old state.rides, ride_id)
  claim if state.rides.row(ride_id)?.is_overdue() == true { identical(state, old state) }
  claim if state.rides.row(ride_id)?.status is some(:proposed(proposal)) {
    proposal.is_overdue or tx.now <= proposal.answer_by
  }

  claim (old state).rides.row(ride_id) is some(ride) and match state.rides.row(ride_id)?.status {
    some(:proposed(proposal)) if not proposal.is_overdue =>
      is_best(old state, proposal.route, ride, tx.now)
    some(status) => (if ride.is_overdue() {
      identical(status, ride.status)
    } else {
      status is :waiting
    }) and every id: Text { rank_of(old state, id, ride, tx.now) is none }
    none => false
  }

  ride = state.ride(ride_id)
  match best_car(state, ride, tx.now) {
    // allow(slow-guard): It's one lookup.
    some(((_, _, route_id), fit)) => propose(edit state, edit tx, ride_id, route_id, fit)
    none => if not ride.is_overdue() { state.set_status(ride_id, :waiting) }
  }
}

fn best_car(state: State, ride: Ride, now: Moment) -> (Rank, Fit)? {
  claim if result is some(((_, _, route_id), _)) { is_best(state, route_id, ride, now) }
  claim if result is some((_, fit)) { now <= fit.departure.latest }
  claim if result is none {
    every id: Text { rank_of(state, id, ride, now) is none }
  }

  window = ride.journey.window
  (first, last) = (max(window.earliest, now), window.latest + longest_window)
  cars = state.routes.all_by(it => it.departs).from(first).through(last)

  // That part of the index has every car that could take the ride.
  prove every id: Text {
    if rank_of(state, id, ride, now) is not none {
      state.routes.row(id) is some(Route { car, .. })
        and car.free_seats() > 0
        and first <= car.departure.latest <= last
    }
  }

  prove every id: Text {
    if state.routes.row(id) is some(Route { car, .. })
        and car.free_seats() > 0
        and first <= car.departure.latest <= last {
      cars.rows_left().has(id)
    }
  }

  var best: (Rank, Fit)? = none
  for row in cars {
    invariant if best is some((_, fit)) { now <= fit.departure.latest }
    invariant if best is some((rank, _)) {
      identical(rank_of(state, rank.2, ride, now), some(rank))
    }

    invariant every id: Text {
      if rank_of(state, id, ride, now) is some(other) and not _rest.rows_left().has(id) {
        best is some((rank, _)) and rank <= other
      }
    }

    route = row.value()
    car = route.car
    fit = car.fit(ride.journey, now) else continue
    rank = (fit.insertion.added, car.departure.latest, row.key())
    if best is some((least, _)) and least <= rank { continue }
    if ride.may_ask(route) and open_seats(state, row.key(), car) > 0 { best = (rank, fit) }
  }

  best
}

// Runs in the background when a ride has lost its car, or its driver hasn't answered in time. One
// change can put many rides out, and searching for them all there would hold up every other writer.
pub fn search_again(edit state: State, edit tx: Tx, ride_id: Str) {
  // It's left with a driver whose time is up only if no new driver could take it, and is then in
  // line.
  claim if state.rides.row(ride_id) is some(ride)
      and ride.status is :proposed(proposal)
      and proposal.answer_by < tx.now {
    proposal.is_overdue and every id: Text { rank_of(state, id, ride, tx.now) is none }
  }

  :proposed(proposal) = state.ride(ride_id).status else return search(edit state, edit tx, ride_id)
  if proposal.answer_by < tx.now {
    state.set_status(ride_id, overdue(proposal))
    search(edit state, edit tx, ride_id)
  }

  if state.ride(ride_id).is_proposed_to(proposal.route) {
    if tx.now <= proposal.last_moment() { return }

    // The car has left, so drivers who were silent may be asked again.
    state.set_status(ride_id, :searching(tx.now))
    search(edit state, edit tx, ride_id)
  }

  fill(edit state, edit tx, proposal.route)
}

fn overdue(proposal: Proposal) -> Status { :proposed(Proposal { ..proposal, is_overdue: true }) }

// Whether the driver has lost the ride, though `search_again` hasn't yet run to move it.
fn is_about_to_move(state: State, ride: Ride, now: Moment) -> Bool {
  ride.status is :proposed(proposal)
    and proposal.answer_by < now
    and not proposal.is_overdue
    and best_car(state, Ride { ..ride, status: overdue(proposal) }, now) is not none
}

// Seats a ride that's proposed to this route.
pub fn accept(edit state: State, edit tx: Tx, route_id: Str, ride_id: Str) {
  claim if succeeds and (old state).seats_agree() { state.seats_agree() }

  ride = proposed_ride(state, route_id, ride_id)
  if is_about_to_move(state, ride, tx.now) { fail no_proposal() }

  // `trim_proposals` withdraws a proposal that stops fitting for any other reason.
  if not put_in_car(edit state, route_id, ride_id, tx.now) { fail window_passed() }
  notices.queue(state, edit tx, :confirmed, route_id, ride_id)
  review(edit state, edit tx, route_id)
}

// Puts a ride in a car, or returns false if it doesn't fit. The caller sees to the car's proposals.
fn put_in_car(edit state: State, route_id: Str, ride_id: Str, now: Moment) -> Bool {
  var route = state.route(route_id)
  rider = Rider { ride: ride_id, journey: state.ride(ride_id).journey }

  // allow(slow-guard): It looks through at most 20 riders.
  if not route.car.seat(rider, now) { return false }
  route.seat_changes += 1
  state.routes.put(route_id, route)
  state.set_status(ride_id, :seated(route_id))
  true
}

// Turns a proposal down, for either side, and finds the ride its next best car.
pub fn refuse(edit state: State, edit tx: Tx, route_id: Str, ride_id: Str) {
  claim state.has_seats_of(old state)
  claim if succeeds { is_rid_of(state, route_id, ride_id) }

  _ = proposed_ride(state, route_id, ride_id)
  note_refusal(edit state, ride_id, state.route(route_id).driver_names())
  state.set_status(ride_id, :searching(tx.now))
  search(edit state, edit tx, ride_id)
  fill(edit state, edit tx, route_id)
}

// A rider's refusal, which also takes them out of a car that has accepted them.
pub fn refuse_as_rider(edit state: State, edit tx: Tx, route_id: Str, ride_id: Str) {
  claim state.keeps_rules(old state, tx.now)
  claim if succeeds { is_rid_of(state, route_id, ride_id) }

  if state.ride(ride_id).seat() != route_id {
    return refuse(edit state, edit tx, route_id, ride_id)
  }

  if state.route(route_id).car.departure.has_passed(tx.now) { fail window_passed() }
  give_up_seat(edit state, edit tx, route_id, ride_id)
  note_refusal(edit state, ride_id, state.route(route_id).driver_names())
  prove is_rid_of(state, route_id, ride_id)
  seat_regulars(edit state, edit tx, state.regular_rides(route_id) + [ride_id])
  prove is_rid_of(state, route_id, ride_id)
  search_if_unseated(edit state, edit tx, ride_id)
  prove is_rid_of(state, route_id, ride_id)
  review(edit state, edit tx, route_id)
}

// Takes a ride out of a car that hasn't set off, to look for another.
fn give_up_seat(edit state: State, edit tx: Tx, route_id: Str, ride_id: Str) {
  proved require state.is_seated(route_id, ride_id)
  proved require state.routes.row(route_id) is some(route) and tx.now <= route.car.departure.latest
  claim state.shrinks_from(old state, tx.now)

  unseat(edit state, edit tx, route_id, ride_id)
  state.lose_seat(ride_id, tx.now)
  proof leaving_keeps_rules(old state, state, route_id, ride_id, tx.now)
}

fn note_refusal(edit state: State, ride_id: Str, driver: [Text]) {
  claim state.has_seats_of(old state)

  var ride = state.ride(ride_id)
  ride.refused.extend(driver)
  state.rides.put(ride_id, ride)
}

// Follows `seat_regulars`, for a ride that was searching.
pub fn search_if_unseated(edit state: State, edit tx: Tx, ride_id: Str) {
  claim state.has_seats_of(old state)
  claim heeds_refusals(state, old state)

  // allow(slow-guard): It's one lookup.
  if state.ride(ride_id).status is :searching(_) { search(edit state, edit tx, ride_id) }
}

// Removes a ride, and offers any room that it had to others.
pub fn cancel(edit state: State, edit tx: Tx, ride_id: Str) {
  claim state.shrinks_from(old state, tx.now)

  status = state.ride(ride_id).status
  state.rides.remove(ride_id)
  match status {
    :searching(_) | :waiting | :departed => {}
    :proposed(proposal) => fill(edit state, edit tx, proposal.route)
    :seated(route_id) => {
      unseat(edit state, edit tx, route_id, ride_id)
      proof leaving_keeps_rules(old state, state, route_id, ride_id, tx.now)
      seat_regulars(edit state, edit tx, state.regular_rides(route_id))
      review(edit state, edit tx, route_id)
    }
  }
}

// Takes a rider out of a car, and tells its driver. The caller sees to the ride.
fn unseat(edit state: State, edit tx: Tx, route_id: Str, ride_id: Str) {
  claim identical(state.rides, (old state).rides)
    and identical(state.regulars, (old state).regulars)
  claim state.has_let_out(old state, route_id, ride_id, tx.now)

  var route = state.route(route_id)
  route.car.unseat(ride_id, tx.now)
  route.seat_changes += 1
  state.routes.put(route_id, route)
  notices.queue(state, edit tx, :left, route_id, ride_id)
}

// Gives a route a new total of seats and a new detour limit. Its riders stay, and any room that it
// gains is used as if one had left.
pub fn change_route(
  edit state: State,
  edit tx: Tx,
  route_id: Str,
  seats: Seats,
  max_detour: DetourLimit,
) {
  claim state.keeps_rules(old state, tx.now)

  // Nobody loses a seat, in this car or any other.
  claim every id: Text {
    if (old state).rides.row(id)?.status is some(:seated(seat)) { state.is_seated(seat, id) }
  }

  // It's refused only if the car has set off or its riders use more, and then nothing changes.
  claim (old state).routes.row(route_id) is some(Route { car, .. })
    and fails
      == (car.departure.latest < tx.now or seats < car.riders.size or max_detour < car.detour)
  claim if fails { identical(state, old state) }

  // Those two terms of that one route are all that's offered differently.
  claim if succeeds {
    every id: Text {
      if (old state).routes.row(id)?.car.offer is some(was) {
        state.routes.row(id)?.car.offer is some(offer)
          and identical(
            offer,
            if id == route_id { Offer { ..was, seats, max_detour } } else { was },
          )
      }
    }
  }

  set_limits(edit state, route_id, seats, max_detour, tx.now)
  seat_regulars(edit state, edit tx, state.regular_rides(route_id))
  review(edit state, edit tx, route_id)
}

// The caller sees to the car's regulars and proposals.
fn set_limits(
  edit state: State,
  route_id: Str,
  seats: Seats,
  max_detour: DetourLimit,
  now: Moment,
) {
  claim state.shrinks_from(old state, now)

  var route = state.route(route_id)
  if route.car.departure.has_passed(now) { fail window_passed() }
  if seats != route.car.offer.seats { route.seat_changes += 1 }
  route.car.set_limits(seats, max_detour) catch in_use {
    fail match in_use {
      :seats => error.conflict("Your riders have more seats than that.", code: "too_few_seats")
      :detour =>
        error.conflict("Your riders need a longer detour than that.", code: "limit_too_low")
    }
  }

  state.routes.put(route_id, route)
}

// Removes a route. Those who were proposed to it look for another car. So do its riders, unless it
// has set off, since that would be their second car for the trip. They are told either way.
pub fn withdraw(edit state: State, edit tx: Tx, route_id: Str) {
  claim state.shrinks_from(old state, tx.now)

  riders = state.route(route_id).car.riders.map(rider => rider.ride)
  remove_route(edit state, edit tx, route_id)
  seat_regulars(edit state, edit tx, riders)
}

// The same, but the caller sees to the regulars who were in it.
pub fn remove_route(edit state: State, edit tx: Tx, route_id: Str) {
  claim every rider in (old state).route(route_id).car.riders {
    state.rides.row(rider.ride)?.status is not some(:seated(_))
  }

  claim state.shrinks_from(old state, tx.now)

  for ride_id in state.proposals_to(route_id) {
    invariant state.has_seats_of(old state)

    state.set_status(ride_id, :searching(tx.now))
  }

  car = state.route(route_id).car
  riders = car.riders
  for done, rider in riders {
    invariant identical(state.routes, (old state).routes)
    invariant state.has_rides_of(old state)
    invariant if (old state).seats_agree() { state.keeps_gone(old state, tx.now) }
    invariant every route: Text {
      every ride: Text {
        state.is_seated(route, ride)
          == ((old state).is_seated(route, ride) and every i in 0..done { riders[i].ride != ride })
      }
    }

    if car.departure.has_passed(tx.now) {
      state.set_status(rider.ride, :departed)
      notices.queue(state, edit tx, :withdrawn_late(car.departure.latest), route_id, rider.ride)
    } else {
      state.lose_seat(rider.ride, tx.now)
      notices.queue(state, edit tx, :withdrawn, route_id, rider.ride)
    }
  }

  state.routes.remove(route_id)
  state.vacancies.remove(route_id)
}

fn proposed_ride(state: State, route_id: Str, ride_id: Str) -> Ride {
  if state.rides.get(ride_id) is some(ride) and ride.is_proposed_to(route_id) { return ride }
  fail no_proposal()
}

fn no_proposal() -> error.Error {
  error.new(404, "There's no such proposal, or it's no longer open.", code: "no_proposal")
}

fn window_passed() -> error.Error {
  error.conflict("The time to set off has passed.", code: "window_passed")
}

// Brings a car's proposals up to date, after its riders or its limits have changed.
fn review(edit state: State, edit tx: Tx, route_id: Str) {
  claim state.has_seats_of(old state)
  claim heeds_refusals(state, old state)
  claim gives_time(state, old state, tx.now)

  _ = trim_proposals(edit state, route_id, tx.now)
  fill(edit state, edit tx, route_id)
}

// Keeps the oldest of a car's proposals that still fit, as many as it has free seats. Returns
// whether any had to move on.
fn trim_proposals(edit state: State, route_id: Str, now: Moment) -> Bool {
  claim state.has_seats_of(old state)
  claim heeds_refusals(state, old state)
  claim gives_time(state, old state, now)

  car = state.route(route_id).car
  proposed = state.proposals_to(route_id)
  var kept = 0
  for ride_id in proposed {
    Ride { journey, status, .. } = state.ride(ride_id)
    :proposed(proposal) = status else panic("it's one of the route's proposals")
    if kept < car.free_seats() and car.fit(journey, now) is some(fit) {
      kept += 1
      state.set_status(ride_id, :proposed(Proposal {
        ..proposal,
        lapses_after: fit.departure.latest,
      }))
    } else {
      state.set_status(ride_id, :searching(now))
    }
  }

  kept < proposed.size
}

// Offers the line a car that may have gained room, and then the room that overdue rides leave for
// it.
pub fn fill(edit state: State, edit tx: Tx, route_id: Str) {
  claim state.has_seats_of(old state)
  claim heeds_refusals(state, old state)
  claim gives_time(state, old state, tx.now)

  // If the background is already passing room on, it's left to that. So a change that fills many
  // cars doesn't take a turn for each.
  is_underway = state.vacancies.size() > 0
  offer(edit state, edit tx, route_id)
  if not is_underway { pass_on(edit state, edit tx) }
}

// Proposes rides in line to a car, with the oldest request first. No other car can take them, so
// this one is their best.
fn offer(edit state: State, edit tx: Tx, route_id: Str) {
  claim state.has_seats_of(old state)
  claim heeds_refusals(state, old state)
  claim gives_time(state, old state, tx.now)
  claim if next_in_line(old state, route_id, tx.now) returns line {
    every id: Text {
      if any (next, _) in line { next == id } {
        is_proposed(state, route_id, id)
      } else {
        identical(state.rides.row(id), (old state).rides.row(id))
      }
    }
  }

  line = next_in_line(state, route_id, tx.now)
  for (ride_id, fit) in line {
    invariant state.has_seats_of(old state)

    note_vacancy(edit state, tx.now, ride_id)

    // allow(slow-guard): It's one lookup.
    propose(edit state, edit tx, ride_id, route_id, fit)
  }
}

// Call this before a ride in line is given a car, since an overdue one leaves another.
fn note_vacancy(edit state: State, now: Moment, ride_id: Str) {
  if state.ride(ride_id).status is :proposed(proposal) {
    state.vacancies.put(proposal.route, Vacancy { offer_at: now + 1ms })
  }
}

// Each overdue ride that moves can make room for another, so one new seat may move them all. Other
// writers would wait for that, so a change walks the line this many times and leaves the rest. A
// walk stops once it has tried this many pairs of a ride and a car.
const walks_per_change = 12
const tries_per_walk = 2_000

// Finds the oldest ride in line that a vacancy could take, moves it to its best car, and so on.
fn pass_on(edit state: State, edit tx: Tx) {
  claim state.has_seats_of(old state)
  claim heeds_refusals(state, old state)
  claim gives_time(state, old state, tx.now)

  for _ in 0..walks_per_change {
    if state.vacancies.size() == 0 { return }
    ride_id = walk_line(edit state, tx.now) else continue
    note_vacancy(edit state, tx.now, ride_id)
    search(edit state, edit tx, ride_id)
  }
}

// A vacancy, with its route and that route's id.
data Opening { id: Text, route: Route, vacancy: Vacancy }

// Returns the oldest ride in line that any vacancy could take, if it gets that far. All vacancies
// share the walk, and each remembers how far it got, so that none tries a ride twice in vain.
fn walk_line(edit state: State, now: Moment) -> Text? {
  claim identical(state, State { ..old state, vacancies: state.vacancies })

  openings = open_vacancies(edit state)
  var tries = 0, tried = 0
  for ride_id in line_for(state, openings, now) {
    reached = openings.partition_point(it => it.vacancy.first <= ride_id)
    if reached == 0 { continue }
    ride = state.ride(ride_id)
    if tries >= tries_per_walk or openings[..reached].any(it => fits(ride, it.route, now)) {
      for Opening { id, vacancy, .. } in openings[..tried] {
        state.vacancies.put(id, Vacancy { ..vacancy, first: ride_id })
      }

      return if tries < tries_per_walk { ride_id } else { none }
    }

    // A car at another time costs next to nothing to try.
    tries += openings[..reached].count(it => it.route.car.departure.overlaps(ride.journey.window))
    tried = reached
  }

  for opening in openings { state.vacancies.remove(opening.id) }
  none
}

fn fits(ride: Ride, route: Route, now: Moment) -> Bool {
  route.car.fit(ride.journey, now) is not none and ride.may_ask(route)
}

// Removes the vacancies whose room has been taken, and returns the rest, furthest behind first.
fn open_vacancies(edit state: State) -> List<Opening> {
  var openings = List<Opening>()
  for (id, vacancy) in state.vacancies.all().to_list() {
    route = state.route(id)
    if open_seats(state, id, route.car) > 0 {
      openings.push(Opening { id, route, vacancy })
    } else {
      state.vacancies.remove(id)
    }
  }

  openings.sort_by(it => it.vacancy.first[..])
  openings
}

// The ids of the rides in line at about these cars' times, with the oldest request first.
fn line_for(state: State, openings: [Opening], now: Moment) -> List<Text> {
  earliest = openings.map(it => it.route.car.departure.earliest).min() else return []
  latest = openings.map(it => it.route.car.departure.latest).max() else return []
  (first, last) = (max(earliest, now), latest + longest_window)
  var ids = state.rides.all_by(it => it.waits_until).from(first).through(last).keys()
  ids.sort()
  ids
}

// Runs in the background for as long as there's a vacancy.
pub fn pass_on_more(edit state: State, edit tx: Tx, route_id: Str) {
  _ = state.vacancies.update(route_id, vacancy => { vacancy.offer_at = tx.now + 1ms })
  pass_on(edit state, edit tx)
}

// The oldest of the rides in line that a car could take, as many as it has room for.
fn next_in_line(state: State, route_id: Str, now: Moment) -> List<(Text, Fit)> {
  claim result.size <= max(room_in(state, route_id), 0)
  claim every (id, _) in result { is_waiting_for(state, route_id, id, now) }
  claim every (_, fit) in result { now <= fit.departure.latest }

  // A ride is passed over only if older requests have taken all of the room. That the index gives
  // none of them twice is only tested.
  claim every id: Text {
    if is_waiting_for(state, route_id, id, now) and every (next, _) in result { next != id } {
      result.size >= room_in(state, route_id) and every (next, _) in result { next < id }
    }
  }

  route = state.route(route_id)
  open = open_seats(state, route_id, route.car)
  if open <= 0 { return [] }
  var line = waiting_for(state, route, now)
  line.truncate(open)
  line
}

// The rides in line that a car could take, with the oldest request first.
fn waiting_for(state: State, route: Route, now: Moment) -> List<(Text, Fit)> {
  claim every (id, _) in result { waits_for(state, route, id, now) }
  claim every (_, fit) in result { now <= fit.departure.latest }
  claim every id: Text {
    if waits_for(state, route, id, now) {
      any (found, _) in result { found == id }
    }
  }

  claim every j in 0..result.size {
    every i in 0..j { result[i].0 <= result[j].0 }
  }

  car = route.car
  (first, last) = (max(car.departure.earliest, now), car.departure.latest + longest_window)
  waiting = state.rides.all_by(it => it.waits_until).from(first).through(last)

  // That part of the index has every ride that the car could take.
  prove every id: Text {
    if waits_for(state, route, id, now) {
      state.rides.row(id) is some(ride)
        and ride.is_in_line()
        and first <= ride.journey.window.latest <= last
    }
  }

  prove every id: Text {
    if state.rides.row(id) is some(ride)
        and ride.is_in_line()
        and first <= ride.journey.window.latest <= last {
      waiting.rows_left().has(id)
    }
  }

  var fitting = List<(Text, Fit)>()
  for row in waiting {
    invariant every (_, fit) in fitting { now <= fit.departure.latest }
    invariant every (id, _) in fitting { waits_for(state, route, id, now) }
    invariant every id: Text {
      if waits_for(state, route, id, now) {
        _rest.rows_left().has(id) or any (found, _) in fitting { found == id }
      }
    }

    ride = row.value()
    fit = car.fit(ride.journey, now) else continue
    if ride.may_ask(route) { fitting.push((row.key(), fit)) }
  }

  fitting.sort_by(((id, _)) => id[..])  // Ids are made in order.
  fitting
}

// A driver is never asked about more riders than they have seats for. Otherwise the best car would
// get every request, while others stood empty.
fn open_seats(state: State, route_id: Str, car: Car) -> Int {
  car.free_seats() - state.rides.count_by(it => it.proposed_to, route_id)
}

fn propose(edit state: State, edit tx: Tx, ride_id: Str, route_id: Str, fit: Fit) {
  require state.rides.get(ride_id)?.needs_car() != false

  var ride = state.ride(ride_id)
  last = fit.departure.latest
  ride.status =
    :proposed(Proposal { route: route_id, answer_by: deadline(tx.now, last), lapses_after: last })
  ride.note_asked(state.route(route_id))
  state.rides.put(ride_id, ride)
  notices.queue(state, edit tx, :proposed, route_id, ride_id)
}

// When a driver who is asked now has to answer, given the last moment to set off. It's in whole
// milliseconds, as it's shown.
fn deadline(now: Moment, last: Moment) -> Moment {
  claim result <= last and result <= now + 12h
  claim if last - now <= 5m { result == last } else { result >= now + 5m }
  claim if 5m <= last - now <= 10m { result == now + 5m }
  claim if 10m <= last - now <= 24h { 0s <= (last - now) - (result - now) * 2 < 2ms }
  claim if last - now >= 24h { result == now + 12h }

  half = ((last - now) / 2).round_down(1ms)
  min(now + half.clamp(5m, 12h), last)
}

// ## The terms of the claims

spec fn open_proposals(state: State, route_id: Str) -> Int {
  state.rides.rows_with(it => it.proposed_to, route_id).size()
}

// This doesn't call `may_ask`, or a slip there would change the rule along with the code.
spec fn is_open_to(ride: Ride, route: Route) -> Bool {
  address = route.address else return false
  not ride.has_refused(route)
    and (if ride.status is :proposed(proposal) and proposal.is_overdue {
      every other in ride.asked { other != address and not is_same_address(other, address) }
    })
}

// A car's rank for a ride, or none if the ride doesn't fit or the driver may not be asked.
spec fn rank_of(state: State, route_id: Text, ride: Ride, now: Moment) -> Rank? {
  route = try state.routes.row(route_id)
  if not is_open_to(ride, route) or room_in(state, route_id) <= 0 { return none }
  fit = try route.car.fit(ride.journey, now)
  (fit.insertion.added, route.car.departure.latest, route_id)
}

spec fn is_best(state: State, route_id: Text, ride: Ride, now: Moment) -> Bool {
  rank_of(state, route_id, ride, now) is some(chosen) and every id: Text {
    if rank_of(state, id, ride, now) is some(other) { chosen <= other }
  }
}

// The seats that are neither taken nor proposed to anyone.
spec fn room_in(state: State, route_id: Str) -> Int {
  Route { car, .. } = state.routes.row(route_id) else return 0
  car.offer.seats - car.riders.size - open_proposals(state, route_id)
}

spec fn is_proposed(state: State, route_id: Str, ride_id: Str) -> Bool {
  state.rides.row(ride_id)?.status is some(:proposed(proposal)) and proposal.route == route_id
}

// The ride needs a car or has another, and the route's driver has lost sight of it for good, even
// if they have another car that it would fit, or another account.
spec fn is_rid_of(state: State, route_id: Str, ride_id: Str) -> Bool {
  ride = state.rides.row(ride_id) else return false
  refused = state.routes.row(route_id) else return false
  ride.status is not :departed
    and ride.refused.has(refused.driver)
    and (if refused.mailbox is some(mailbox) { ride.refused.has(mailbox) })
    and (if ride.car() is some(car_id) {
      state.routes.row(car_id) is some(route)
        and route.driver != refused.driver
        and (if refused.mailbox is not none { route.mailbox != refused.mailbox })
    })
}

// No refusal has changed, and no ride has been proposed or seated in spite of one.
spec fn heeds_refusals(state: State, before: State) -> Bool {
  every id: Text {
    if before.rides.row(id) is some(was) and state.rides.row(id) is some(ride) {
      identical(ride.refused, was.refused)
        and (if ride.car() is some(route_id) {
          was.car() == route_id
            or (before.routes.row(route_id) is some(route) and not was.has_refused(route))
        })
    }
  }
}

// No proposal is made with a deadline that has already passed.
spec fn gives_time(state: State, before: State, now: Moment) -> Bool {
  every id: Text {
    if state.rides.row(id)?.status is some(:proposed(proposal)) and proposal.answer_by < now {
      before.rides.row(id)?.status is some(:proposed(earlier))
        and earlier.route == proposal.route
        and earlier.answer_by == proposal.answer_by
    }
  }
}

spec fn waits_for(state: State, route: Route, ride_id: Str, now: Moment) -> Bool {
  state.rides.row(ride_id) is some(ride)
    and (ride.status is :waiting or (ride.status is :proposed(proposal) and proposal.is_overdue))
    and is_open_to(ride, route)
    and route.car.fit(ride.journey, now) is not none
}

spec fn is_waiting_for(state: State, route_id: Str, ride_id: Str, now: Moment) -> Bool {
  state.routes.row(route_id) is some(route) and waits_for(state, route, ride_id, now)
}
