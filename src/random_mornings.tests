// Plays random mornings against the matching code, and judges each step by a slow, plain reading of
// the spec. Of the planner's code, the judge uses only `distance`.
import error
import random
import server/saved_state { Tx }
import ./car { Car, Journey, Offer }
import ./identity { Identity }
import ./judge_helpers {
  Few, Refusals, Spot, any_spot, asked_about, choices, cost, driven, is_refused, judge_limits,
  judge_line, person_of,
}
import ./matching
import ./state { Ride, Route, State }
import ./trips
import ./window { Window }

type Person = Int where 0 <= it <= 7
data Slot { start: Few, length: Few }

type Step =
  | post(Person, Spot, Spot, Spot, Slot, Few, Few)
  | ask(Person, Spot, Spot, Slot)
  | accept(Person)
  | refuse(Person)
  | turn_down(Person)
  | cancel(Person)
  | change_route(Person, Few, Few)
  | withdraw(Person)
  | leave(Person)
  | leave_and_repost(Person)
  | pass_time

fn Slot.window(self) -> Window {
  earliest = Moment.epoch() + 10m * @start
  Window { earliest, latest: earliest + 20m * @length }
}

// ## The judge

// The drivers whom a change takes an overdue ride from. Rides that moved first couldn't have its
// room.
fn left_by_overdue(before: State, state: State) -> List<Text> {
  before.rides.all().to_list().filter_map(((id, was)) => {
    :proposed(proposal) = was.status else return none
    if not proposal.is_overdue or state.rides.get(id)?.is_proposed_to(proposal.route) == true {
      return none
    }

    person_of(before.route(proposal.route).driver.id)
  })
}

fn judge(before: State, state: State, refusals: Refusals, now: Moment) {
  for (id, route) in state.routes.all().to_list() {
    car = route.car
    expect car.riders.size + asked_about(state, id) <= car.offer.seats
    expect driven(car.stops.map(stop => stop.at)) - driven(car.offer.waypoints) == car.detour
    expect car.riders.all(rider => state.ride(rider.ride).journey == rider.journey)
  }

  for (id, ride) in state.rides.all().to_list() {
    match ride.status {
      :waiting => expect choices(state, refusals, id, now).is_empty() or state.vacancies.size() > 0
      :proposed(proposal) => {
        if proposal.last_moment() < now { continue }  // Its search is due.
        route = state.route(proposal.route)
        expect route.driver.id != ride.rider and not is_refused(refusals, id, route)
        added = cost(state, route.car, ride.journey, now) else panic("the proposal doesn't fit")
        expect ride.asked.has(person_of(route.driver.id))
        was = before.rides.get(id)
        if was?.status is some(:proposed(earlier)) and earlier.route == proposal.route {
          expect proposal.answer_by == earlier.answer_by
          continue
        }

        is_late = was?.status is some(:proposed(earlier)) and earlier.answer_by < now
        silent = if is_late and was is some(earlier) { earlier.asked } else { [] }
        but = silent + left_by_overdue(before, state)
        expect choices(state, refusals, id, now, but).all(other => added <= other)
      }
      :searching(_) | :seated(_) | :departed => {}
    }
  }
}

// ## The game

type World {
  state: State = State {},
  now: Moment = Moment.epoch(),
  next_id: Int = 0,
  times_left: [Int; 8] = [0; 8],
  refusals: Refusals = [],
}

fn World.member(self, person: Person) -> Text { "{person}.{@times_left[person]}" }

// Makes one change as the store would, and judges it. A refusal changes nothing.
fn World.change(edit self, member: Str, make: fn(edit State, edit Tx) fails error.Error) {
  var after = copy @state, tx = saved_state.fake_tx(member, @now)
  make(edit after, edit tx) catch e {
    expect e.status == 409
    return
  }

  saved_state.run_rules(@state, after, edit tx)
  expect tx.broken_rule is none
  judge(@state, after, @refusals, @now)
  @state = after
}

fn pick<T: Copy>(rows: [T], number: Person) -> T? {
  if rows.is_empty() { none } else { rows[number % rows.size] }
}

fn World.post(edit self, person: Person, id: Str, offer: Offer) {
  @change(@member(person), (state, tx) => {
    trips.check_new(state, tx.user_id, offer.window, tx.now)
    driver = Identity { id: tx.user_id, mailbox: "{person}", address: "{person}" }
    state.routes.insert(id, Route { driver, car: Car(offer) })
    matching.fill_car_and_vacancies(edit state, edit tx, id)
  })
}

// Leaving comes to the same as removing each trip in turn, so each of those is judged.
fn World.leave(edit self, person: Person) {
  member = @member(person)
  var left = copy @state, leaving = saved_state.fake_tx(member, @now)
  trips.remove_all(edit left, edit leaving, member)
  saved_state.run_rules(@state, left, edit leaving)
  expect leaving.broken_rule is none

  for id in @state.rides_of(member) {
    @change(member, (state, tx) => matching.cancel(edit state, edit tx, id))
  }

  for id in @state.routes_of(member) {
    @change(member, (state, tx) => matching.withdraw(edit state, edit tx, id))
  }

  expect left.rides.all().to_list() == @state.rides.all().to_list()
  expect left.routes.all().to_list() == @state.routes.all().to_list()
  expect left.vacancies.all().to_list() == @state.vacancies.all().to_list()
  @times_left[person] += 1
}

fn World.play(edit self, step: Step) {
  @next_id += 1
  id = @next_id.zero_pad(6)
  proposals = @state.rides.all().to_list().filter_map(((ride_id, ride)) => {
    if ride.status is :proposed(proposal) { (proposal.route, ride_id) } else { none }
  })

  match step {
    :post(person, a, b, c, slot, seats, detour) => @post(person, id, Offer {
      waypoints: [a, b, c].map(spot => spot.point()),
      window: slot.window(),
      seats: seats + 1,
      max_detour: detour * 2_500,
    })
    :ask(person, from, to, slot) => @change(@member(person), (state, tx) => {
      journey = Journey { pickup: from.point(), drop_off: to.point(), window: slot.window() }
      trips.check_new(state, tx.user_id, journey.window, tx.now)
      state.rides.insert(id, Ride { rider: tx.user_id, journey, status: :waiting })
      matching.search(edit state, edit tx, id)
    })
    :accept(number) => {
      (route, ride) = pick(proposals, number) else return
      @change(
        @state.route(route).driver.id,
        (state, tx) => matching.accept(edit state, edit tx, route, ride),
      )
      expect @state.ride(ride).seat() == route
    }
    :refuse(number) => {
      (route, ride) = pick(proposals, number) else return
      driver = copy @state.route(route).driver.id
      @refusals.push((ride, person_of(driver)))
      @change(driver, (state, tx) => matching.refuse(edit state, edit tx, route, ride))
    }
    :turn_down(number) => {
      seated = @state.rides.all().to_list().filter(((_, ride)) => ride.seat() is not none)
      (ride_id, ride) = pick(seated, number) else return
      route_id = ride.seat() else panic("it's seated")
      route = @state.route(route_id)
      has_gone = route.car.departure.latest < @now
      if not has_gone { @refusals.push((ride_id, person_of(route.driver.id))) }
      @change(
        ride.rider,
        (state, tx) => matching.refuse_as_rider(edit state, edit tx, route_id, ride_id),
      )
      expect @state.route(route_id).car.carries(ride_id) == has_gone
    }
    :cancel(number) => {
      (ride_id, ride) = pick(@state.rides.all().to_list(), number) else return
      @change(ride.rider, (state, tx) => matching.cancel(edit state, edit tx, ride_id))
    }
    :change_route(number, seats, detour) => {
      (route_id, route) = pick(@state.routes.all().to_list(), number) else return
      (before, limit) = (copy @state, detour * 2_500)
      @change(route.driver.id, (state, tx) => {
        matching.change_route(edit state, edit tx, route_id, seats + 1, limit)
      })

      judge_limits(before, @state, route_id, seats + 1, limit, @now)
    }
    :withdraw(number) => {
      (route_id, route) = pick(@state.routes.all().to_list(), number) else return
      @change(route.driver.id, (state, tx) => matching.withdraw(edit state, edit tx, route_id))
    }
    :leave(person) => @leave(person)
    :leave_and_repost(number) => {
      route = pick(@state.routes.all().values(), number) else return
      person = Person(person_of(route.driver.id).to_int() else panic("a person is a number"))
      @leave(person)
      @post(person, id, route.car.offer)
    }
    :pass_time => @now += 10m
  }

  // The background searches.
  while @state.rides.all_by(it => it.search_at.index).through(@now).keys().first() is some(ride) {
    @change("", (state, tx) => matching.search_again(edit state, edit tx, ride))
  }

  while @state.vacancies.all().keys().first() is some(route) {
    @change("", (state, tx) => matching.keep_filling_vacancies(edit state, edit tx, route))
  }

  judge_line(@state, @refusals, @now)
}

test "each proposal is the best one open, and nobody waits whom a car could take" (
  steps: List<Step>,
) {
  var world = World {}
  for step in steps { world.play(step) }
}

// Generated lists are short, so this one plays long, crowded mornings.
test "the same holds through a busy morning" (seed: u32) {
  var world = World {}, rng = random.new(seed)
  for _ in 0..95 {
    (a, b, c) = (any_spot(edit rng), any_spot(edit rng), any_spot(edit rng))
    slot = Slot { start: rng.below(4), length: rng.below(4) }
    person = rng.below(8)
    world.play(match rng.below(40) {
      0..=3 => :post(person, a, b, c, slot, rng.below(4), rng.below(4))
      4..=14 => :ask(person, a, b, slot)
      15..=21 => :accept(person)
      22..=23 => :refuse(person)
      24..=26 => :cancel(person)
      27 => :withdraw(person)
      28 => :leave(person)
      29..=30 => :leave_and_repost(person)
      31..=32 => :turn_down(person)
      33..=38 => :change_route(person, rng.below(4), rng.below(4))
      else => :pass_time
    })
  }
}
