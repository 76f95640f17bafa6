// Pairs rides with cars. A ride is proposed to one driver at a time. It waits, or stays with a
// driver who is overdue, only while no other car can take it.
//
// This file makes a proposal, and its parts in matching/ decide when:
// - search.stet finds a car for a ride, and line.stet finds rides for a car.
// - vacancies.stet fills the room that an overdue ride leaves when it moves.
// - answers.stet accepts, refuses and cancels rides.
// - route_changes.stet changes and withdraws routes.
// - regulars.stet seats regulars, and parting.stet keeps a driver from a whole commute.
part matching/search, matching/line, matching/vacancies
part matching/answers, matching/route_changes, matching/regulars, matching/parting

import error
import server/saved_state { Tx }
import ./car { Car, DetourLimit, Fit, Offer, Rider, Seats }
import ./commutes/schedule
import ./identity { Identity, is_same_address }
import ./notices
import ./state {
  leaving_keeps_rules, Commute, Origin, Pair, Proposal, Regular, Ride, Route, State, Status,
  Vacancy,
}
import ./window { longest_window }

// A driver is never asked about more riders than they have seats for. Otherwise the best car would
// get every request, while others stood empty.
fn open_seats(state: State, route_id: Str, car: Car) -> Int {
  car.free_seats() - state.rides.count_by(it => it.proposed_to, route_id)
}

fn propose(edit state: State, edit tx: Tx, ride_id: Str, route_id: Str, fit: Fit) {
  var ride = ride_needing_car(state, ride_id)
  last = fit.departure.latest
  ride.status =
    :proposed(Proposal { route: route_id, answer_by: deadline(tx.now, last), lapses_after: last })
  ride.note_asked(state.route(route_id))
  state.rides.put(ride_id, ride)
  notices.queue(state, edit tx, :proposed(route_id, ride_id))
}

// Giving a car to any other ride could put it in two. As a `require`, this would cost a lookup.
fn ride_needing_car(state: State, ride_id: Str) -> Ride {
  ride = state.ride(ride_id)
  if not ride.needs_car() { panic("a ride that's being found a car still needs one") }
  ride
}

// When a driver who is asked now has to answer, given the last moment to set off. It's in whole
// milliseconds, as it's shown.
fn deadline(now: Moment, last: Moment) -> Moment {
  claim result <= last and result <= now + 12h
  claim if last - now <= 5m { result == last } else { result >= now + 5m }
  claim if 5m <= last - now <= 10m { result == now + 5m }
  claim if 10m <= last - now <= 24h { 0s <= (last - now) - (result - now) * 2 < 2ms }
  claim if last - now >= 24h { result == now + 12h }

  half = ((last - now) / 2).round_down(1ms)
  min(now + half.clamp(5m, 12h), last)
}

fn no_proposal() -> error.Error {
  error.new(404, "There's no such proposal, or it's no longer open.", code: "no_proposal")
}

fn window_passed() -> error.Error {
  error.conflict("The time to set off has passed.", code: "window_passed")
}

// ## The terms of the claims

spec fn open_proposals(state: State, route_id: Str) -> Int {
  state.rides.rows_with(it => it.proposed_to, route_id).size()
}

// This doesn't call `may_ask`, or a slip there would change the rule along with the code.
spec fn is_open_to(ride: Ride, route: Route) -> Bool {
  address = route.driver.address else return false
  not ride.has_refused(route)
    and (if ride.status is :proposed(proposal) and proposal.is_overdue {
      every other in ride.asked { other != address and not is_same_address(other, address) }
    })
}

// The seats that are neither taken nor proposed to anyone.
spec fn room_in(state: State, route_id: Str) -> Int {
  Route { car, .. } = state.routes.row(route_id) else return 0
  car.offer.seats - car.riders.size - open_proposals(state, route_id)
}

// No refusal has changed, and no ride has been proposed or seated in spite of one.
spec fn heeds_refusals(state: State, before: State) -> Bool {
  every id: Text {
    if before.rides.row(id) is some(was) and state.rides.row(id) is some(ride) {
      identical(ride.refused, was.refused)
        and (if ride.car() is some(route_id) {
          was.car() == route_id
            or (before.routes.row(route_id) is some(route) and not was.has_refused(route))
        })
    }
  }
}

// No proposal is made with a deadline that has already passed.
spec fn gives_time(state: State, before: State, now: Moment) -> Bool {
  every id: Text {
    if state.rides.row(id)?.status is some(:proposed(proposal)) and proposal.answer_by < now {
      before.rides.row(id)?.status is some(:proposed(earlier))
        and earlier.route == proposal.route
        and earlier.answer_by == proposal.answer_by
    }
  }
}
