// The stored data, and the rules that every change to it follows. This file has the routes and the
// rides. Its parts in state/ have the commutes, the guard for each rule, the proof that nobody is
// in two cars, and the rows as older builds saved them.
part state/commute_rows, state/commute_rules, state/one_car_proof, state/trip_rules
part state/older_rows

import time { Date }
import server/saved_state { Tx }
import server/store
import ./car { Car, DetourLimit, Journey, Offer, Seats }
import ./commutes/weekly { Away, Day, Weekly }
import ./geo { Point }
import ./identity { Identity }
import ./window { Window }

// A trip says where someone lives, so it's deleted this long after its window ends.
const kept_for = 48h

pub data Expiry {}
pub data Warning {}

// `seat_changes` goes up whenever a rider joins or leaves or the total changes, so that a watcher
// misses none of those.
pub data Route { driver: Identity, car: Car, seat_changes: Int = 0, origin: Origin? = none }

pub Route is store.Row {
  version = 2
  fn upgrade(take old: RouteV1) -> Route { old.upgraded() }
}

// `departs` has the last moment at which a car that has a free seat may set off.
pub data RouteIndexes {
  driver: store.Index<Text>,
  commute: store.Index<Text>,
  departs: store.Index<Moment>,
  expires: store.Due<Expiry>,
}

pub RouteIndexes is store.Indexes<Text, Route> {
  fn add_keys(edit self, _id: Text, route: Route) {
    @driver.add(route.driver.id)
    if route.origin is some(origin) { @commute.add(origin.commute) }
    @expires.add(route.car.offer.window.latest + kept_for)
    if route.car.free_seats() > 0 { @departs.add(route.car.departure.latest) }
  }
}

// `answer_by` never changes, and the search that follows it sets `is_overdue`. `lapses_after` is
// the car's last moment to set off with this rider, which moves as others join and leave.
pub data Proposal {
  route: Text,
  answer_by: Moment,
  lapses_after: Moment? = none,
  is_overdue: Bool = false,
}

// An older build gave the driver until then to answer, and saved only that.
pub fn Proposal.last_moment(self) -> Moment { @lapses_after else @answer_by }

// A ride is searching from when it loses its car until the search for another has run, and it waits
// if no car can take it. A seated ride has its route's id. It has departed if that route was
// removed after the car set off.
pub type Status = searching(Moment) | waiting | proposed(Proposal) | seated(Text) | departed

// `refused` has the `refusal_keys` of each driver that it won't be proposed to again.
// `asked` has the address of each driver that it has had, proposed or not, in the order first
// asked. `warn_at` is when to warn the rider if it has no seat, until that time has come.
// `awaits_mail` says that it has lost a seat or been warned, so even a regular is told when it gets
// one.
pub data Ride {
  rider: Text,
  journey: Journey,
  status: Status,
  refused: List<Text> = [],
  asked: List<Text> = [],
  origin: Origin? = none,
  warn_at: Moment? = none,
  awaits_mail: Bool = false,
}

pub fn Ride.has_refused(self, route: Route) -> Bool { route.driver.is_refused_by(@refused) }
pub fn Ride.has_asked(self, route: Route) -> Bool { route.driver.is_listed_in(@asked) }

pub fn Ride.note_asked(edit self, route: Route) {
  if not @has_asked(route) {
    @asked.push(route.driver.address else panic("the driver has an address"))
  }
}

// Whether it may be proposed to this route's driver. One with no address couldn't be listed, and an
// overdue ride moves only to a driver who is new to it.
pub fn Ride.may_ask(self, route: Route) -> Bool {
  route.driver.address is not none
    and not @has_refused(route)
    and not (@is_overdue() and @has_asked(route))
}

pub fn Ride.is_overdue(self) -> Bool { @status is :proposed(proposal) and proposal.is_overdue }

// Whether it's tried in each car that gains room.
pub fn Ride.is_in_line(self) -> Bool { @status is :waiting or @is_overdue() }

// The route that it's seated in.
pub fn Ride.seat(self) -> Text? {
  if @status is :seated(route_id) { route_id } else { none }
}

// The route that it's seated in or proposed to.
pub fn Ride.car(self) -> Text? {
  if @status is :proposed(proposal) { proposal.route } else { @seat() }
}

// Whether it has had no car yet, or has lost one that hadn't set off.
pub fn Ride.needs_car(self) -> Bool { @status is :searching(_) | :waiting | :proposed(_) }

pub fn Ride.is_proposed_to(self, route_id: Str) -> Bool {
  @status is :proposed(proposal) and proposal.route == route_id
}

// `in_line_until` has the end of the window of each ride that's in line.
pub data RideIndexes {
  rider: store.Index<Text>,
  commute: store.Index<Text>,
  proposed_to: store.Index<Text>,
  in_line_until: store.Index<Moment>,
  search_at: store.Due,
  warn_at: store.Due<Warning>,
  expires: store.Due<Expiry>,
}

pub RideIndexes is store.Indexes<Text, Ride> {
  fn add_keys(edit self, _id: Text, ride: Ride) {
    @rider.add(ride.rider)
    @warn_at.add(ride.warn_at)
    if ride.origin is some(origin) { @commute.add(origin.commute) }

    // A seated ride goes with its route.
    if ride.status is not :seated(_) { @expires.add(ride.journey.window.latest + kept_for) }
    if ride.is_in_line() { @in_line_until.add(ride.journey.window.latest) }
    match ride.status {
      :searching(since) => @search_at.add(since)
      :proposed(proposal) => {
        @proposed_to.add(proposal.route)
        last = proposal.last_moment()
        @search_at.add(1ms + if proposal.is_overdue { last } else { min(proposal.answer_by, last) })
      }
      :waiting | :seated(_) | :departed => {}
    }
  }
}

// Room that an overdue ride has left in a car, and that has yet to be filled from the line. It's
// kept under the route's id. The car can take no ride in line whose id is lower than `first`.
pub data Vacancy { fill_at: Moment, first: Text = "" }
pub Vacancy is store.Row { fill_at as "offer_at" }

pub data VacancyIndexes { fill_at: store.Due }

pub VacancyIndexes is store.Indexes<Text, Vacancy> {
  fn add_keys(edit self, _id: Text, vacancy: Vacancy) { @fill_at.add(vacancy.fill_at) }
}

pub type State {
  pub routes: store.Table<Text, Route, store.InMemory, RouteIndexes> = store.Table(),
  pub rides: store.Table<Text, Ride, store.InMemory, RideIndexes> = store.Table(),
  pub vacancies: store.Table<Text, Vacancy, store.InMemory, VacancyIndexes> = store.Table(),
  pub commutes: store.Table<Text, Commute, store.InMemory, CommuteIndexes> = store.Table(),
  pub regulars: store.Table<Pair, Regular, store.InMemory, RegularIndexes> = store.Table(),
}

pub State is store.Tables

pub const database = saved_state.Database<State>.new()

// The window of each of a member's trips.
pub fn State.windows_of(self, member: Str) -> List<Window> {
  @routes.all_with_key(it => it.driver, member).values().map(route => route.car.offer.window)
    + @rides.all_with_key(it => it.rider, member).values().map(ride => ride.journey.window)
}

// Returns the route whose id came from another row or an index.
pub fn State.route(self, id: Str) -> Route { @routes.get(id) else panic("a stored id has a route") }

pub fn State.ride(self, id: Str) -> Ride { @rides.get(id) else panic("a stored id has a ride") }

pub fn State.set_status(edit self, ride_id: Str, take status: Status) {
  var ride = @ride(ride_id)
  ride.status = status
  @rides.put(ride_id, ride)
}

// The caller takes it out of the car.
pub fn State.lose_seat(edit self, ride_id: Str, now: Moment) {
  @rides.put(ride_id, Ride { ..@ride(ride_id), status: :searching(now), awaits_mail: true })
}

fn State.has_set_off(self, ride: Ride, now: Moment) -> Bool {
  route_id = ride.seat() else return ride.status is :departed
  @routes.get(route_id) is some(route) and route.car.departure.latest < now
}

// The ids of the rides that a route's driver has yet to answer, oldest first.
pub fn State.proposals_to(self, route_id: Str) -> List<Text> {
  claim every id: Text {
    result.has(id) == (@rides.row(id) is some(ride) and ride.is_proposed_to(route_id))
  }

  claim is_ascending(result)

  @rides.all_with_key(it => it.proposed_to, route_id).keys()
}

pub fn State.routes_of(self, member: Str) -> List<Text> {
  claim every id: Text { result.has(id) == (@routes.row(id)?.driver.id == member) }
  claim is_ascending(result)

  @routes.all_with_key(it => it.driver, member).keys()
}

pub fn State.rides_of(self, member: Str) -> List<Text> {
  claim every id: Text { result.has(id) == (@rides.row(id)?.rider == member) }
  claim is_ascending(result)

  @rides.all_with_key(it => it.rider, member).keys()
}

pub spec fn is_ascending(ids: [Text]) -> Bool {
  every j in 0..ids.size {
    every i in 0..j { ids[i] < ids[j] }
  }
}

pub State is saved_state.Stored {
  keeps_members = true
  keeps_jobs = true

  // This runs after every change, whichever route or job made it. If a rule is broken, nothing is
  // saved.
  fn rules(before: State, after: State, edit tx: Tx) {
    // A new table won't compile until it's listed here.
    State { routes: _, rides: _, vacancies: _, commutes: _, regulars: _ } = after

    guard_own_routes(before, after, edit tx)
    guard_route_changes(before, after, edit tx)
    guard_own_rides(before, after, edit tx)
    is_accepted = guard_accepting(before, after, edit tx)
    guard_refusals(before, after, edit tx)
    guard_asked(before, after, edit tx)
    stays_gone = guard_setting_off(before, after, edit tx)
    guard_one_car(before, after, edit tx)
    guard_overlaps(before, after, edit tx)
    guard_commutes(before, after, edit tx)
    guard_away(before, after, edit tx)
    guard_regulars(before, after, edit tx)

    // These are proved too, for every route and job.
    if not tx.skips_proof {
      proved require if before.seats_agree() { after.seats_agree() }
      proved require if before.seats_agree() { is_accepted }
      proved require if before.seats_agree() { stays_gone }
      proved require if before.trips_are_apart() { after.trips_are_apart() }
      proved require if before.seats_agree() and before.journeys_agree() { after.journeys_agree() }
    }
  }
}
