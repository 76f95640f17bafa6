// Plays random days against the real server, beside a slow, plain model of SPEC.md and NOTES.md.
// The model says exactly which car each ride has, who is mailed, and who may see each pickup. Of
// the server's code, it uses only `distance`.
import json { Json }
import random
import time
import server/scenarios {
  Reply, TestClient, checkpoint, kill, last_as_reply, move_clock, start, wait,
}
import ./geo { Coordinates, distance, Point }
import ./scene_helpers {
  answer, ask_for_ride, moment, post_route, set_clock, sign_up, turn_down, with_server,
}

with scenarios

// ## The model

// Windows begin and end on the hour, and the clock stands at half past.
data Hours { first: Int, last: Int }

fn clock(hour: Int) -> Text { "{hour.zero_pad(2)}:00" }

fn on_the_hour(hour: Int) -> Moment { moment("06T{clock(hour)}") }

data Stop is Json { kind: Text, at: Coordinates, ride: Text? }

data Car {
  id: Text,
  driver: Int,
  waypoints: List<Coordinates>,
  window: Hours,
  seats: Int,
  max_detour: Int,
  stops: List<Stop>,
  departure: Hours,
}

type Standing = searching | waiting | proposed(Text) | confirmed(Text) | departed

data Ride {
  id: Text,
  rider: Int,
  pickup: Coordinates,
  drop_off: Coordinates,
  window: Hours,
  standing: Standing = :searching,
  refused: List<Int> = [],
  asked: List<Int> = [],
  answer_by: Moment = Moment.epoch(),
  is_overdue: Bool = false,
}

fn Ride.stand(edit self, take standing: Standing) {
  @standing = standing
  @is_overdue = false
}

fn Ride.is_in_line(self) -> Bool { @standing is :waiting or @is_overdue }

// The cars and the rides are oldest first, and `hour` is the first that hasn't passed.
type Model {
  cars: List<Car> = [],
  rides: List<Ride> = [],
  hour: Int = 0,
  now: Moment = Moment.epoch(),
  mail: List<(Int, Text)> = [],
}

fn driven(places: [Coordinates]) -> Int {
  var total = 0
  for i in 1..places.size { total += distance(Point(places[i - 1]), Point(places[i])) }
  total
}

fn length(stops: [Stop]) -> Int { driven(stops.map(stop => stop.at)) }

// Every way to add a ride's stops to a car's.
fn insertions(car: Car, ride: Ride) -> List<List<Stop>> {
  var ways = List<List<Stop>>()
  for i in 1..car.stops.size {
    for j in i..car.stops.size {
      var stops = copy car.stops
      stops.insert(j, Stop { kind: "drop_off", at: ride.drop_off, ride: ride.id })
      stops.insert(i, Stop { kind: "pickup", at: ride.pickup, ride: ride.id })
      ways.push(stops)
    }
  }

  ways
}

fn shared_hours(windows: [Hours]) -> Hours {
  Hours {
    first: windows.map(window => window.first).max() else panic("there's a window"),
    last: windows.map(window => window.last).min() else panic("there's a window"),
  }
}

fn overlap(a: Hours, b: Hours) -> Bool { a.first <= b.last and b.first <= a.last }

fn Model.car_at(self, id: Str) -> Int { @cars.find_where(car => car.id == id) else panic("no car") }
fn Model.count(self, standing: Standing) -> Int { @rides.count(ride => ride.standing == standing) }

// The least that a ride adds to a car's drive, or none if it doesn't fit.
fn Model.cost(self, car: Car, ride: Ride) -> Int? {
  hours = shared_hours([car.departure, ride.window])
  if hours.last < max(hours.first, @hour) or @count(:confirmed(car.id)) == car.seats { return none }
  shortest = try insertions(car, ride).map(length).min()
  if shortest - driven(car.waypoints) > car.max_detour { return none }
  shortest - length(car.stops)
}

// The last hour at which a car could set off with a ride.
fn last_hour(car: Car, ride: Ride) -> Int { min(car.departure.last, ride.window.last) }

// `held` has a route for each seat that mustn't be offered yet.
fn Model.best_car(self, ride: Ride, held: [Text] = []) -> Car? {
  choices = @cars.filter_map(car => {
    if ride.refused.has(car.driver) or (ride.is_overdue and ride.asked.has(car.driver)) {
      return none
    }

    taken = @count(:confirmed(car.id)) + @count(:proposed(car.id)) + held.count(id => id == car.id)
    if taken >= car.seats { return none }
    (try @cost(car, ride), car.departure.last, @car_at(car.id))
  })

  @cars[(try choices.sorted().first()).2]
}

// With hours like these, a driver never has as little as 5 minutes or as much as 12 hours.
fn Model.propose(edit self, at: Int, car: Car) {
  edit ride = @rides[at]
  ride.stand(:proposed(car.id))
  ride.answer_by = @now + (on_the_hour(last_hour(car, ride)) - @now) / 2
  ride.asked.push_unique(car.driver)
  @mail.push((car.driver, "A colleague would like a ride"))
}

fn Model.propose_or_wait(edit self, at: Int) {
  @rides[at].stand(:waiting)
  if @best_car(@rides[at]) is some(car) { @propose(at, car) }
}

// Gives out the room that there is, and then any that overdue rides leave behind them.
fn Model.serve_line(edit self) {
  var held = List<Text>()
  for at in 0..@rides.size {
    ride = @rides[at]
    if ride.is_in_line() and @best_car(ride, held) is some(car) {
      if ride.car() is some(route) { held.push(route) }
      @propose(at, car)
    }
  }

  while @rides.find_where(ride => ride.is_in_line() and @best_car(ride) is not none) is some(at) {
    @propose(at, @best_car(@rides[at]) else panic("it has just been found"))
  }
}

// When a ride next needs looking at, and whether it will then have lost its car.
fn Model.next_look(self, ride: Ride) -> (Moment, Bool)? {
  :proposed(route) = ride.standing
    else return if ride.standing is :searching { (@now, true) } else { none }
  last = on_the_hour(last_hour(@cars[@car_at(route)], ride))
  (if ride.is_overdue { last } else { min(last, ride.answer_by) }, last < @now)
}

// Deals with all that's due, in order of time and then of age.
fn Model.settle(edit self) {
  loop {
    @serve_line()
    looks = @rides.filter_map(ride => (try @next_look(ride), try @rides.find(ride)))
    ((time, has_lost_car), at) = looks.sorted().first() else return
    if time > @now { return }
    if @rides[at].standing is :proposed(_) and @rides[at].answer_by < @now {
      @rides[at].is_overdue = true
      if @best_car(@rides[at]) is some(car) {
        @propose(at, car)
        continue
      }
    }

    if has_lost_car { @propose_or_wait(at) }
  }
}

// Why a new trip is refused, if it is.
fn Model.refusal(self, person: Int, window: Hours) -> Text? {
  if window.last < @hour { return "window_passed" }
  is_busy = @cars.any(car => car.driver == person and overlap(car.window, window))
    or @rides.any(ride => ride.rider == person and overlap(ride.window, window))
  if is_busy { "same_trip" } else { none }
}

fn Model.set_departure(edit self, at: Int) {
  car = @cars[at]
  if car.departure.last < @hour { return }
  riders = @rides.filter(ride => ride.standing == :confirmed(car.id))
  @cars[at].departure = shared_hours(riders.map(ride => ride.window) + [car.window])
}

fn Model.leave_car(edit self, route: Str, ride_id: Str) {
  at = @car_at(route)
  @cars[at].stops.retain(stop => stop.ride != ride_id)
  @set_departure(at)
  @mail.push((@cars[at].driver, "A rider has left your car"))
}

fn Ride.car(self) -> Text? {
  if @standing is :proposed(id) | :confirmed(id) { id } else { none }
}

fn Model.may_see(self, person: Int, ride: Ride) -> Bool {
  ride.rider == person or (ride.car() is some(id) and @cars[@car_at(id)].driver == person)
}

// ## The game

const names: List<Text> = ["ann", "bo", "cy", "dan", "eve", "fay", "gus", "hal", "ida", "jo"]

fn address(person: Int) -> Text { "{names[person]}@example.com" }

// `pickups` has every one so far, including those of canceled rides.
type Game { people: List<TestClient>, model: Model = Model {}, pickups: List<Coordinates> = [] }

fn at(east: Int, north: Int, millionths: Int = 0) -> Coordinates {
  Coordinates { lat: F64(51_000_000 + north * 10_000 + millionths) / 1e6, lon: F64(east) / 100.0 }
}

// There are only two roads, so that costs tie.
fn Game.post(edit self, driver: Int, window: Hours, edit rng: random.Rng) {
  (north, seats, max_detour) = (rng.below(2), 1 + rng.below(3), 2_000 * (1 + rng.below(3)))
  waypoints: List<Coordinates> = [at(0, north), at(6, north)]
  (earliest, latest) = (clock(window.first), clock(window.last))
  reply =
    post_route(@people[driver], 0, seats, max_detour, earliest, latest, json.encode(waypoints))
  if @model.refusal(driver, window) is some(code) { return expect_refusal(reply, code) }

  stops = waypoints.map(place => Stop { kind: "waypoint", at: place, ride: none })
  id = reply.text_at("id")
  @model.cars.push(Car {
    id,
    driver,
    waypoints,
    window,
    seats,
    max_detour,
    stops,
    departure: window,
  })
}

fn expect_refusal(reply: Reply, code: Str) { expect reply.text_at("error") == code }

// Each pickup has a latitude of its own, by which a leak is recognized.
fn Game.ask(edit self, rider: Int, window: Hours, edit rng: random.Rng) {
  pickup = at(rng.below(4), rng.below(4) - 1, 10 * @pickups.size + 7)
  drop_off = at(3 + rng.below(4), rng.below(2))
  reply = ask_for_ride(@people[rider], pickup, drop_off, clock(window.first), clock(window.last))
  if @model.refusal(rider, window) is some(code) { return expect_refusal(reply, code) }

  @pickups.push(pickup)
  @model.rides.push(Ride { id: reply.text_at("id"), rider, pickup, drop_off, window })
}

// Several insertions may be the shortest, so the model takes the server's if it's one of them.
fn Game.accept(edit self, at: Int, route: Str) {
  (ride, car_at) = (@model.rides[at], @model.car_at(route))
  car = @model.cars[car_at]
  reply = answer(@people[car.driver], route, ride.id, "accept")
  stops = json.try_decode<List<Stop>>(reply.json_at("stops")) else panic("those aren't stops")
  expect insertions(car, ride).has(stops)
  expect length(stops) - length(car.stops) == @model.cost(car, ride)

  @model.mail.push((ride.rider, "Your ride is confirmed"))
  @model.rides[at].stand(:confirmed(route))
  @model.cars[car_at].stops = stops
  @model.set_departure(car_at)
  for other in 0..@model.rides.size {
    fits = @model.cost(@model.cars[car_at], @model.rides[other]) is not none
    if @model.rides[other].standing == :proposed(route) and not fits {
      @model.rides[other].stand(:searching)
    }
  }
}

fn Game.refuse(edit self, at: Int, route: Str, is_by_rider: Bool) {
  (ride, driver) = (@model.rides[at], @model.cars[@model.car_at(route)].driver)
  if is_by_rider {
    expect turn_down(@people[ride.rider], route, ride.id).status() == 200
  } else {
    reply = answer(@people[driver], route, ride.id, "refuse")
    expect reply.status() == 200 and not reply.contains("{ride.pickup.lat}")
  }

  @model.rides[at].refused.push(driver)
  @model.propose_or_wait(at)
}

fn Game.cancel(edit self, at: Int) {
  ride = @model.rides.remove(at)
  expect @people[ride.rider].delete("/rides/{ride.id}").status() == 204
  if ride.standing is :confirmed(route) { @model.leave_car(route, ride.id) }
}

// A rider refuses any car, whether or not it's theirs and however far their ride has got.
fn Game.turn_down(edit self, at: Int, car: Car) {
  ride = @model.rides[at]
  if ride.standing == :proposed(car.id) { return @refuse(at, car.id, is_by_rider: true) }
  reply = turn_down(@people[ride.rider], car.id, ride.id)
  if ride.standing != :confirmed(car.id) { return expect_refusal(reply, "no_proposal") }
  if car.departure.last < @model.hour { return expect_refusal(reply, "window_passed") }

  expect reply.status() == 200
  @model.rides[at].refused.push(car.driver)
  @model.propose_or_wait(at)
  @model.leave_car(car.id, ride.id)
}

fn Game.withdraw(edit self, at: Int) {
  car = @model.cars.remove(at)
  expect @people[car.driver].delete("/routes/{car.id}").status() == 204
  for edit ride in @model.rides {
    if ride.car() != car.id { continue }
    is_rider = ride.standing is :confirmed(_)
    if is_rider and @model.now <= on_the_hour(car.departure.last) + 2h {
      @model.mail.push((ride.rider, "Your driver has withdrawn"))
    }

    ride.stand(if is_rider and car.departure.last < @model.hour { :departed } else { :searching })
  }
}

fn Game.play(edit self, edit rng: random.Rng) {
  @model.now = Moment.from_ms(checkpoint().at)
  person = rng.below(names.size)
  first = max(@model.hour - 1 + rng.below(3), 0)
  window = Hours { first: min(first, 23), last: min(first + rng.below(4), 23) }
  proposals = @model.rides.filter_map(ride => {
    :proposed(route) = ride.standing else return none
    (try @model.rides.find(ride), route)
  })

  match rng.below(54) {
    0..=8 => @post(person, window, edit rng)
    9..=25 => @ask(person, window, edit rng)
    26..=34 => if rng.choice(proposals) is some((at, route)) { @accept(at, route) }
    35..=37 => if rng.choice(proposals) is some((at, route)) {
      @refuse(at, route, is_by_rider: rng.below(2) == 0)
    }
    38..=43 => if @model.rides.size > 0 { @cancel(rng.below(@model.rides.size)) }
    44..=45 => if @model.cars.size > 0 { @withdraw(rng.below(@model.cars.size)) }
    46..=48 => {
      move_clock(1h)
      @model.hour += 1
      @model.now += 1h
    }
    49..=52 => if @model.rides.size > 0 and rng.choice(@model.cars) is some(any_car) {
      at = rng.below(@model.rides.size)
      own = @model.cars.first_where(car => car.id == @model.rides[at].car())
      @turn_down(at, if rng.below(4) == 0 { any_car } else { own else any_car })
    }
    else => {
      kill()
      start([])
    }
  }

  @model.settle()
}

// ## Comparing the two

fn shown(hours: Hours) -> Text {
  json.object()
    .put("earliest", "2035-03-06T{clock(hours.first)}:00.000Z")
    .put("latest", "2035-03-06T{clock(hours.last)}:00.000Z")
    .finish()
}

fn Model.check_rides(edit self, person: Int, listed: Reply) {
  rides = @rides.filter(ride => ride.rider == person).sorted_by(ride => ride.window.first)
  expect listed.int_at("rides.size") == rides.size
  for i, ride in rides {
    expect listed.text_at("rides.{i}.id") == ride.id
    expect listed.text_at("rides.{i}.status") == match ride.standing {
      :searching => panic("the model has settled")
      :waiting => if ride.window.last < @hour { "expired" } else { "waiting" }
      :proposed(_) => "proposed"
      :confirmed(_) => "confirmed"
      :departed => "departed"
    }

    expect listed.json_at("rides.{i}.asked") == json.encode(ride.asked.map(address))
    if ride.car() is some(route) {
      expect listed.text_at("rides.{i}.car.route") == route
      expect listed.text_at("rides.{i}.car.driver") == address(@cars[@car_at(route)].driver)
      expect listed.int_at("rides.{i}.car.seats.taken") == @count(:confirmed(route))
    }

    // A proposal is made a moment after the step begins. The model takes the server's deadline if
    // it's that close, since its milliseconds decide which ride moves first.
    if ride.standing is :proposed(_) {
      answer_by =
        time.parse(listed.text_at("rides.{i}.car.answer_by")) else panic("that isn't a time")
      expect -1ms <= answer_by - ride.answer_by <= 2s
      @rides[@rides.find(ride) else panic("it's one of them")].answer_by = answer_by
    }
  }
}

fn Model.check_routes(self, person: Int, listed: Reply) {
  cars = @cars.filter(car => car.driver == person).sorted_by(car => car.window.first)
  expect listed.int_at("routes.size") == cars.size
  for i, car in cars {
    expect json.try_decode<List<Stop>>(listed.json_at("routes.{i}.stops")) == car.stops
    expect listed.int_at("routes.{i}.detour_m") == length(car.stops) - driven(car.waypoints)
    expect listed.json_at("routes.{i}.departure") == shown(car.departure)
    expect listed.int_at("routes.{i}.seats.free") == car.seats - @count(:confirmed(car.id))

    proposed = @rides.filter(ride => ride.standing == :proposed(car.id))
    expect listed.int_at("routes.{i}.proposals.size") == proposed.size
    for j, ride in proposed {
      expect listed.text_at("routes.{i}.proposals.{j}.ride") == ride.id
      expect listed.int_at("routes.{i}.proposals.{j}.added_m") == @cost(car, ride)
    }
  }
}

fn Game.check(edit self, since: scenarios.Checkpoint) {
  for person, client in @people {
    (rides, routes) = (client.get("/rides"), client.get("/routes"))
    @model.check_rides(person, rides)
    @model.check_routes(person, routes)

    mail = since.outgoing_calls("MAIL {address(person)}").map(call => last_as_reply([call]))
    owed = @model.mail.filter(((to, _)) => to == person).map(((_, subject)) => subject)
    expect mail.map(letter => letter.header("subject")).sorted() == owed.sorted()

    sent = rides.body + routes.body + mail.map(letter => letter.body).join("")
    for pickup in @pickups {
      may_see = @model.rides.any(ride => ride.pickup == pickup and @model.may_see(person, ride))
      expect sent.contains("{pickup.lat}") == may_see
    }

    // However they came to be sent a pickup, its rider is told.
    for ride in @model.rides {
      if ride.rider == person or not sent.contains("{ride.pickup.lat}") { continue }
      expect @people[ride.rider].get("/rides/{ride.id}").json_at("asked").contains(address(person))
    }
  }
}

type Day = Int where 0 <= it < 100

test "the server matches, mails and shows pickups just as the model does" (day: Day) {
  set_time_limit(5m)
  with_server(() => {
    var game = Game { people: names.map(name => sign_up(name)) }, rng = random.new(day)
    set_clock("05T23:30")
    for _ in 0..90 {
      since = checkpoint()
      game.model.mail.clear()
      game.play(edit rng)
      wait(4s)
      game.check(since)
    }
  })
}
