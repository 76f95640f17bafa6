// Plays random weeks of commutes against the code, and judges each change by a slow, plain reading
// of their rules. The judge keeps its own record of days, regulars and refusals.
import error
import random
import time { Date }
import server/jobs { Queue }
import server/saved_state { Tx }
import ./car { Car, Journey }
import ./commutes/away
import ./commutes/deletion
import ./commutes/schedule
import ./commutes/weekly { Away, oldest_open_date, Weekday, Weekly }
import ./identity { Identity }
import ./judge_helpers {
  any_spot, asked_about, cost, is_refused, judge_limits, judge_line, Refusals,
}
import ./matching { Side }
import ./notices { Notice, Notices }
import ./state { Commute, Driving, Pair, Plan, Ride, Riding, Route, State }
import ./trips
import ./window { Window }

// ## The judge

// Days are counted from the epoch, which is a Thursday, and minutes from midnight in UTC.
data Posted {
  id: Text,
  owner: Text,
  drives: Bool,
  days: List<Weekday>,
  opens: Int,
  length: Int,
  away: List<(Int, Int)> = [],
}

fn Posted.window(self, day: Int) -> Window {
  earliest = Moment.epoch() + 24h * day + 1m * @opens
  Window { earliest, latest: earliest + 1m * @length }
}

fn Posted.runs(self, day: Int) -> Bool { @days.has(Weekday.all[(day + 3) % 7]) }
fn Posted.is_away(self, day: Int) -> Bool { @away.any(((first, last)) => first <= day <= last) }

// `regulars` is in the order accepted. `over` has each commute's days that have had their turn, and
// `parted` each commute's refused drivers.
type World {
  state: State = State {},
  now: Moment = Moment.epoch() + 48h,
  next_id: Int = 0,
  commutes: List<Posted> = [],
  regulars: List<Pair> = [],
  over: Set<(Text, Int)> = Set(),
  parted: List<(Text, Text)> = [],
  refused: Refusals = [],
}

fn World.refusals(self) -> Refusals {
  @refused + @state.rides.all().to_list().flat_map(((id, ride)) => {
    @parted.filter(((commute, _)) => ride.origin?.commute == commute).map(it => (id, it.1))
  })
}

// A ride's place in the order of a route's regulars, if it may be seated there as one.
fn World.place(self, ride_id: Str, route: Route) -> Int? {
  (driving, riding) = ((try route.origin).commute, (try @state.ride(ride_id).origin).commute)
  at = try @regulars.find(Pair { driving, riding })
  if is_refused(@refusals(), ride_id, route) { none } else { at }
}

fn World.cost(self, car: Car, ride: Ride) -> Int? { cost(@state, car, ride.journey, @now) }

// Each trip's owner and window, and its commute and day if it has them.
fn trips_in(state: State) -> List<(Text, Window, (Text, Int)?)> {
  state.routes.all().values().map(it => (it.driver.id, it.car.offer.window, day_of(it.origin)))
    + state.rides.all().values().map(it => (it.rider, it.journey.window, day_of(it.origin)))
}

fn day_of(origin: state.Origin?) -> (Text, Int)? {
  origin.map(it => (it.commute, it.date.day_number()))
}

fn World.is_due(self, commute: Posted, day: Int) -> Bool {
  commute.window(day).earliest - (if commute.drives { 192h } else { 168h }) <= @now
}

fn World.is_due_early(self, commute: Posted, day: Int) -> Bool {
  @state.routes.all().values().any(route => {
    driving = route.origin?.commute else return false
    @regulars.has(Pair { driving, riding: commute.id })
      and route.car.offer.window.overlaps(commute.window(day))
  })
}

fn World.judge_new_trips(edit self, before: State) {
  earlier = trips_in(before)
  for trip in trips_in(@state) {
    if earlier.has(trip) { continue }
    (id, day) = trip.2 else continue
    commute = @commutes.first_where(it => it.id == id) else panic("a deleted commute made a trip")
    expect trip.0 == commute.owner and trip.1 == commute.window(day) and @now <= trip.1.latest
    expect commute.runs(day) and not commute.is_away(day) and not @over.has((id, day))
    expect @is_due(commute, day) or @is_due_early(commute, day)
    @over.add((id, day))
  }
}

// Once the background has caught up, each day that's due has been made or had a reason not to be.
fn World.judge_days(edit self) {
  (today, all) = (time.date(@now).day_number(), trips_in(@state))
  for commute in copy @commutes {
    for day in today - 1..today + 11 {
      if not commute.runs(day) or @over.has((commute.id, day)) { continue }
      if not (@is_due(commute, day) or (@is_due_early(commute, day) and not commute.is_away(day))) {
        continue
      }

      window = commute.window(day)
      clashes = all.any(trip => trip.0 == commute.owner and trip.1.overlaps(window))
      expect commute.is_away(day) or window.latest < @now or clashes
      @over.add((commute.id, day))
    }
  }
}

// `accepted` is the ride that the change accepts, if there is one.
fn World.judge_seats(self, before: State, accepted: Str) {
  routes = @state.routes.all().to_list()
  unseated = @state.rides.all().to_list().filter(((_, ride)) => ride.needs_car())
  for (route_id, route) in routes {
    expect route.car.riders.size + asked_about(@state, route_id) <= route.car.offer.seats
    newcomers = route.car.riders
      .map(rider => rider.ride)
      .filter(id => id != accepted and before.rides.get(id)?.seat() != route_id)
    for id in newcomers {
      expect @place(id, route) is not none and @state.ride(id).asked.has(route.driver.id)
    }

    // A regular has no seat only if riders from before, and earlier regulars, leave no room.
    for (id, ride) in unseated {
      if ride.is_proposed_to(route_id) { expect not is_refused(@refusals(), id, route) }
      place = @place(id, route) else continue
      var car = copy route.car
      for other in newcomers {
        if @place(other, route) is some(later) and later > place { car.unseat(other, @now) }
      }

      expect @cost(car, ride) is none
    }

    if newcomers is [id] { @judge_best(before, id, route) }
  }
}

// No regular driver's car that nobody has just joined would have been better.
fn World.judge_best(self, before: State, ride_id: Str, chosen: Route) {
  ride = @state.ride(ride_id)
  var car = copy chosen.car
  car.unseat(ride_id, @now)
  for (id, other) in @state.routes.all().to_list() {
    if other.car.riders.any(rider => before.rides.get(rider.ride)?.seat() != id) { continue }
    if @place(ride_id, other) is not none and @cost(other.car, ride) is some(added) {
      expect chosen.car.detour - car.detour <= added
    }
  }
}

// Whatever the change was, both sides hear of a seat that's given unasked within 12 hours of its
// ride's window. Before that the driver doesn't.
fn World.judge_mail(self, before: State, accepted: Str, mail: [Notice]) {
  for (id, ride) in @state.rides.all().to_list() {
    route_id = ride.seat() else continue
    if id == accepted or before.rides.get(id)?.seat() == route_id { continue }
    told = mail.filter(it => is_about_seat(it.event, route_id, id)).map(it => it.to)
    if ride.journey.window.earliest - @now <= 12h {
      expect told.sorted() == [ride.rider, @state.route(route_id).driver.id].sorted()
    } else {
      expect told == if ride.awaits_mail { [ride.rider] } else { [] }
    }
  }
}

fn is_about_seat(event: notices.Event, route_id: Str, ride_id: Str) -> Bool {
  match event {
    :proposed(_, _) | :no_seat(_) | :parted(_) => false
    :left(route, ride)
      | :joined_at_short_notice(route, ride)
      | :confirmed(route, ride)
      | :confirmed_at_short_notice(route, ride)
      | :withdrawn(route, ride)
      | :withdrawn_after_setting_off(route, ride, _) => route == route_id and ride == ride_id
  }
}

fn take_mail(edit tx: Tx) -> List<Notice> {
  var mail = List<Notice>()
  for person in 0..people {
    while Notices {}.first_for(tx, "{person}") is some(job) {
      mail.push(job.value)
      Notices {}.cancel(edit tx, job)
    }
  }

  mail
}

// ## The game

const people = 9

// Makes one change as the store would, and judges it. `may_unseat` says whether it's a removal or a
// rider's refusal.
fn World.change(
  edit self,
  member: Str,
  make: fn(edit State, edit Tx) fails error.Error,
  may_unseat: Bool = false,
  accepted: Str = "",
) {
  @now += 1ms  // A fake Tx makes its ids from the time.
  var after = copy @state, tx = saved_state.fake_tx(member, @now)
  make(edit after, edit tx) catch e {
    expect e.status == 409 and accepted == ""
    return
  }

  saved_state.run_rules(@state, after, edit tx)
  expect tx.broken_rule is none
  before = replace(edit @state, after)
  for (id, ride) in before.rides.all().to_list() {
    if ride.seat() is not none and not may_unseat { expect @state.ride(id).seat() == ride.seat() }
  }

  expect @state.regulars.all().keys() == @regulars.sorted()
  @judge_new_trips(before)
  @judge_seats(before, accepted)
  @judge_mail(before, accepted, take_mail(edit tx))
}

fn World.new_id(edit self) -> Text {
  @next_id += 1
  @next_id.zero_pad(6)
}

fn clock(minutes: Int) -> Text {
  "{(minutes / 60 % 24).zero_pad(2)}:{(minutes % 60).zero_pad(2)}"
}

// Windows lie around midnight, so a ride may share a moment with a route of the day before.
fn any_commute(id: Str, owner: Str, drives: Bool, edit rng: random.Rng) -> Posted {
  days: List<Weekday> = [Weekday.all[rng.below(2)], Weekday.all[1 + rng.below(2)]]
  opens = [1_410, 1_420, 1_430, 0][rng.below(4)]
  Posted { id, owner, drives, days, opens, length: 20 * (1 + rng.below(3)) }
}

fn World.post(edit self, owner: Str, drives: Bool, edit rng: random.Rng) {
  posted = any_commute(@new_id(), owner, drives, edit rng)
  (from, to) = (any_spot(edit rng).point(), any_spot(edit rng).point())
  plan: Plan = if drives {
    :driving(Driving { waypoints: [from, to], seats: 1 + rng.below(2), max_detour: 7_000 })
  } else {
    :riding(Riding { pickup: from, drop_off: to })
  }

  (earliest, latest) = (clock(posted.opens), clock(posted.opens + posted.length))
  weekly = Weekly { days: posted.days, earliest, latest, zone: "UTC" }
  next = weekly.day(oldest_open_date(@now))
  @commutes.push(posted)
  @change(owner, (state, tx) => {
    state.commutes.insert(posted.id, Commute {
      owner: Identity { id: owner, address: owner },
      plan,
      weekly,
      next,
    })

    schedule.catch_up(edit state, edit tx, posted.id)
  })
}

fn World.ask(edit self, rider: Str, window: Window, edit rng: random.Rng) {
  (pickup, drop_off, id) = (any_spot(edit rng).point(), any_spot(edit rng).point(), @new_id())
  @change(rider, (state, tx) => {
    trips.check_new(state, rider, window, tx.now)
    journey = Journey { pickup, drop_off, window }
    state.rides.insert(id, Ride { rider, journey, status: :waiting })
    matching.search(edit state, edit tx, id)
  })
}

fn World.live_commute(self, origin: state.Origin?) -> Text? {
  (try @commutes.first_where(it => it.id == origin?.commute)).id
}

fn World.accept(edit self, ride_id: Str, route_id: Str, is_for_always: Bool) {
  route = @state.route(route_id)
  (driving, riding) = (@live_commute(route.origin), @live_commute(@state.ride(ride_id).origin))
  if is_for_always and driving is some(d) and riding is some(r) {
    @regulars.push(Pair { driving: d, riding: r })
    return @change(route.driver.id, accepted: ride_id, make: (state, tx) => {
      matching.accept_always(edit state, edit tx, route_id, ride_id)
    })
  }

  @change(route.driver.id, accepted: ride_id, make: (state, tx) => {
    matching.accept(edit state, edit tx, route_id, ride_id)
  })
}

fn World.note_parting(edit self, riding: Str, driver: Str) {
  @parted.push((riding, driver))
  own = @commutes.filter(it => it.owner == driver).map(it => it.id)
  @regulars.retain(pair => pair.riding != riding or not own.has(pair.driving))
}

// The rider refuses a seat, and either side a proposal.
fn World.refuse(edit self, ride_id: Str, route_id: Str, edit rng: random.Rng) {
  (ride, route) = (@state.ride(ride_id), @state.route(route_id))
  if route.car.departure.latest < @now { return }
  side: Side = if ride.seat() is not none or rng.below(2) == 0 { :rider } else { :driver }
  member = if side is :rider { ride.rider } else { route.driver.id }
  if rng.below(3) == 0 and @live_commute(ride.origin) is some(riding) {
    @note_parting(riding, route.driver.id)
    @change(member, may_unseat: side is :rider, make: (state, tx) => {
      matching.refuse_always(edit state, edit tx, route_id, ride_id, side)
    })
  } else {
    @refused.push((ride_id, route.driver.id))
    @change(member, may_unseat: side is :rider, make: (state, tx) => {
      matching.refuse_as_rider(edit state, edit tx, route_id, ride_id)
    })
  }

  expect @state.ride(ride_id).car() != route_id
}

fn World.end_regular(edit self, pair: Pair, is_by_rider: Bool) {
  (own, other) = if is_by_rider { (pair.riding, pair.driving) } else { (pair.driving, pair.riding) }
  driver = copy @state.commute(pair.driving).owner.id
  @note_parting(pair.riding, driver)
  @change(@state.commute(own).owner.id, may_unseat: is_by_rider, make: (state, tx) => {
    matching.end_regular(edit state, edit tx, own, other)
  })

  for ride in @state.rides.all().values() {
    route = @state.route(ride.seat() else continue)
    if is_by_rider and ride.origin?.commute == own and route.driver.id == driver {
      expect route.car.departure.latest < @now
    }
  }
}

// It changes that route alone.
fn World.change_route(edit self, id: Str, seats: Int, limit: Int) {
  before = copy @state
  @change(before.route(id).driver.id, (state, tx) => {
    matching.change_route(edit state, edit tx, id, seats, limit)
  })

  judge_limits(before, @state, id, seats, limit, @now)
  expect @state.commutes.all().to_list() == before.commutes.all().to_list()
  for (other, route) in before.routes.all().to_list() {
    expect other == id or @state.route(other).car == route.car
  }
}

fn World.delete(edit self, at: Int) {
  Posted { id, owner, .. } = @commutes.remove(at)
  expected = trips_in(@state).filter(((_, window, day)) => day?.0 != id or window.earliest <= @now)
  @regulars.retain(pair => pair.driving != id and pair.riding != id)
  @change(owner, (state, tx) => deletion.delete(edit state, edit tx, id), true)
  expect trips_in(@state) == expected
}

// Whether a commute's trip for that day drove or rode in a car that has left.
fn World.has_left(self, day: (Text, Int)) -> Bool {
  @state.routes.all().values().any(route => {
    origins = route.car.riders.map(rider => @state.ride(rider.ride).origin) + [route.origin]
    route.car.departure.latest < @now and origins.any(origin => day_of(origin) == day)
  })
}

fn World.add_away(edit self, at: Int, first: Int, last: Int) {
  Posted { id, owner, .. } = copy @commutes[at]
  expected = trips_in(@state).filter(((_, window, origin)) => {
    day = origin else return true
    day.0 != id or not (first <= day.1 <= last) or window.latest < @now or @has_left(day)
  })

  @commutes[at].away.push((first, last))
  span = Away { first: Date.from_day_number(first), last: Date.from_day_number(last) }
  @change(owner, (state, tx) => away.add(edit state, edit tx, id, span), true)
  expect trips_in(@state) == expected
}

// Sets a commute's next day as away, this long after its window opens.
fn World.fall_ill(edit self, at: Int, delay: Duration) {
  coming = trips_in(@state).filter(it => it.2?.0 == @commutes[at].id and @now < it.1.earliest)
  some((_, window, some((_, day)))) = coming.first() else return
  @wait_until(window.earliest + delay)
  @add_away(at, day, day)
}

fn World.wait_until(edit self, moment: Moment) {
  @now = max(@now, moment)
  @run_background()
  @judge_days()
}

fn World.clear_away(edit self, at: Int) {
  Posted { id, owner, .. } = copy @commutes[at]
  @commutes[at].away.clear()
  @change(owner, (state, tx) => away.clear(edit state, edit tx, id))
}

fn World.play(edit self, edit rng: random.Rng) {
  (person, today) = ("{rng.below(people)}", time.date(@now).day_number())
  (rides, routes) = (@state.rides.all().to_list(), @state.routes.all().to_list())
  with_cars = rides.filter_map(((id, ride)) => (id, try ride.car(), ride.needs_car()))
  match rng.below(51) {
    0..=6 => if @commutes.size < 9 {
      @post(person, drives: @commutes.count(it => it.drives) < 3, rng: edit rng)
    }
    7..=8 => if rng.choice(routes) is some((_, route)) {
      @ask(person, route.car.offer.window, edit rng)
    }
    9..=19 => if rng.choice(with_cars.filter(it => it.2)) is some((ride_id, route_id, _)) {
      @accept(ride_id, route_id, is_for_always: rng.below(4) > 0)
    }
    20..=22 => if rng.choice(with_cars) is some((ride_id, route_id, _)) {
      @refuse(ride_id, route_id, edit rng)
    }
    23..=26 => if rng.choice(rides) is some((id, ride)) {
      @change(ride.rider, (state, tx) => matching.cancel(edit state, edit tx, id), true)
    }
    27..=29 => if rng.choice(routes) is some((id, route)) {
      @change(route.driver.id, (state, tx) => matching.withdraw(edit state, edit tx, id), true)
    }
    30 => if rng.choice(copy @regulars) is some(pair) { @end_regular(pair, rng.below(2) == 0) }
    31 => if @commutes.size > 0 { @delete(rng.below(@commutes.size)) }
    32 => if @commutes.size > 0 { @fall_ill(rng.below(@commutes.size), 10m * rng.below(6)) }
    33..=36 => if @commutes.size > 0 {
      first = today + rng.below(14)
      @add_away(rng.below(@commutes.size), first, first + rng.below(3))
    }
    37..=42 => {
      wanted = routes.filter(((id, _)) => not @state.regular_rides(id).is_empty())
      if rng.choice(if wanted.is_empty() { routes } else { wanted }) is some((id, route)) {
        if not wanted.is_empty() and rng.below(2) == 0 {
          @wait_until(route.car.offer.window.earliest - [730m, 12h, 700m, 0m][rng.below(4)])
        }

        @change_route(id, seats: 1 + rng.below(3), limit: [0, 2_000, 14_000][rng.below(3)])
      }
    }
    43..=44 => if @commutes.find_where(it => not it.away.is_empty()) is some(at) { @clear_away(at) }
    else => @now += [10m, 715m, 24h, 72h][rng.below(4)]
  }

  @run_background()
  @judge_days()
  judge_line(@state, @refusals(), @now)
}

fn World.run_background(edit self) {
  while @state.commutes.all_by(it => it.due_at.index).through(@now).keys().first() is some(id) {
    @change("", (state, tx) => schedule.make_next(edit state, edit tx, id))
  }

  while @state.rides.all_by(it => it.search_at.index).through(@now).keys().first() is some(id) {
    @change("", (state, tx) => matching.search_again(edit state, edit tx, id))
  }

  while @state.vacancies.all().keys().first() is some(id) {
    @change("", (state, tx) => matching.keep_filling_vacancies(edit state, edit tx, id))
  }
}

test "each day is made once, and regulars get the seats that they should and no others" (
  seed: u32,
) {
  set_time_limit(5m)
  var world = World {}, rng = random.new(seed)
  for _ in 0..105 { world.play(edit rng) }
}
