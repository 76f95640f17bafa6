// The stored commutes and regulars, and the ways to look them up.
part of state

pub data Driving { waypoints: List<Point>, seats: Seats, max_detour: DetourLimit }
  where 2 <= waypoints.size <= 100

pub fn Driving.offer(self, window: Window) -> Offer {
  Offer { waypoints: @waypoints, window, seats: @seats, max_detour: @max_detour }
}

pub data Riding { pickup: Point, drop_off: Point }

pub fn Riding.journey(self, window: Window) -> Journey {
  Journey { pickup: @pickup, drop_off: @drop_off, window }
}

// A route or a ride, without its window.
pub type Plan = driving(Driving) | riding(Riding)

// Each day before `next` has been made or skipped for good, and so has each in `done_early`, which
// only a regular has. Each new ride starts with `refused`. `away` is in date order, and keeps spans
// that have passed until it next changes.
pub data Commute {
  owner: Identity,
  plan: Plan,
  weekly: Weekly,
  next: Day,
  done_early: List<Date> = [],
  away: List<Away> = [],
  refused: List<Text> = [],
}

pub Commute is store.Row {
  version = 3
  fn upgrade(take old: CommuteV2) -> Commute { old.upgraded() }
}

// Whether it has yet to make a trip for that day.
pub fn Commute.wants(self, date: Date) -> Bool {
  @weekly.runs_on(date) and not @is_done_with(date) and not @is_away(date)
}

fn Commute.is_away(self, date: Date) -> Bool { @away.any(span => span.covers(date)) }

// When the next day is to be made. Routes have a day's start, so that rides find them there.
pub fn Commute.due_at(self) -> Moment {
  @next.window.earliest - match @plan {
    :driving(_) => 192h
    :riding(_) => 168h
  }
}

fn Commute.is_done_with(self, date: Date) -> Bool { date < @next.date or @done_early.has(date) }

// The commute that made a trip, and for which day. A trip can outlast its commute.
pub data Origin { commute: Text, date: Date }

pub data CommuteIndexes { owner: store.Index<Text>, due_at: store.Due }

pub CommuteIndexes is store.Indexes<Text, Commute> {
  fn add_keys(edit self, _id: Text, commute: Commute) {
    @owner.add(commute.owner.id)
    @due_at.add(commute.due_at())
  }
}

// The ids of a driver's commute and a rider's.
pub data Pair { driving: Text, riding: Text }
pub Pair is Ordered

pub fn Pair.other_than(self, commute_id: Str) -> Text {
  if @driving == commute_id { @riding } else { @driving }
}

// It's kept under its Pair. `order` is an id, so it's lower for one that was accepted earlier.
pub data Regular { order: Text }

pub data RegularIndexes { commute: store.Index<Text> }

pub RegularIndexes is store.Indexes<Pair, Regular> {
  fn add_keys(edit self, pair: Pair, _regular: Regular) {
    @commute.add(pair.driving)
    @commute.add(pair.riding)
  }
}

// The regulars that a commute is on either side of, in the order accepted.
pub fn State.regulars_of(self, commute_id: Str) -> List<Pair> {
  rows = @regulars.all_with_key(it => it.commute, commute_id).to_list()
  rows.sorted_by(((_, regular)) => regular.order[..]).map(((pair, _)) => pair)
}

pub fn State.is_regular(self, ride: Ride, route: Route) -> Bool {
  (driving, riding) = (route.origin else return false, ride.origin else return false)
  @regulars.has(Pair { driving: driving.commute, riding: riding.commute })
}

// The ids of the rides of a route's regulars that need a car at a time when it could go.
pub fn State.regular_rides(self, route_id: Str) -> List<Text> {
  Route { origin, car, .. } = @route(route_id)
  day = origin else return []
  @regulars_of(day.commute).flat_map(pair => @rides_from(pair.riding)).filter(id => {
    ride = @ride(id)
    ride.needs_car() and ride.journey.window.overlaps(car.offer.window)
  })
}

// Its trips stay.
pub fn State.remove_commute(edit self, id: Str) {
  for pair in @regulars_of(id) { @regulars.remove(pair) }
  @commutes.remove(id)
}

pub fn State.commute(self, id: Str) -> Commute {
  @commutes.get(id) else panic("a stored id has a commute")
}

// Oldest first.
pub fn State.commutes_of(self, member: Str) -> List<Text> {
  claim every id: Text { result.has(id) == (@commutes.row(id)?.owner.id == member) }
  claim is_ascending(result)

  @commutes.all_with_key(it => it.owner, member).keys()
}

// The ids of the routes that a commute has made, oldest first.
pub fn State.routes_from(self, commute_id: Str) -> List<Text> {
  @routes.all_with_key(it => it.commute, commute_id).keys()
}

pub fn State.rides_from(self, commute_id: Str) -> List<Text> {
  @rides.all_with_key(it => it.commute, commute_id).keys()
}

// Whether a trip is still to set off, on a date when its commute is away.
fn State.is_route_while_away(self, route: Route, now: Moment) -> Bool {
  @is_away(route.origin) and not route.car.departure.has_passed(now)
}

fn State.is_ride_while_away(self, ride: Ride, now: Moment) -> Bool {
  @is_away(ride.origin) and not ride.journey.window.has_passed(now) and not @has_set_off(ride, now)
}

// The ids of a commute's trips of that kind.
pub fn State.routes_while_away(self, commute_id: Str, now: Moment) -> List<Text> {
  @routes_from(commute_id).filter(id => @is_route_while_away(@route(id), now))
}

pub fn State.rides_while_away(self, commute_id: Str, now: Moment) -> List<Text> {
  @rides_from(commute_id).filter(id => @is_ride_while_away(@ride(id), now))
}

pub fn State.has_trips_while_away(self, commute_id: Str, now: Moment) -> Bool {
  not (@routes_while_away(commute_id, now) + @rides_while_away(commute_id, now)).is_empty()
}

fn State.is_away(self, origin: Origin?) -> Bool {
  day = origin else return false
  @commutes.get(day.commute) is some(commute) and commute.is_away(day.date)
}
