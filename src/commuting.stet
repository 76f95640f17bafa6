// The stored commutes and regulars, and the rules that every change to them follows.
part of state

pub data Driving { waypoints: List<Point>, seats: Seats, max_detour: DetourLimit }
  where 2 <= waypoints.size <= 100

pub fn Driving.offer(self, window: Window) -> Offer {
  Offer { waypoints: @waypoints, window, seats: @seats, max_detour: @max_detour }
}

pub data Riding { pickup: Point, drop_off: Point }

pub fn Riding.journey(self, window: Window) -> Journey {
  Journey { pickup: @pickup, drop_off: @drop_off, window }
}

// A route or a ride, without its window.
pub type Plan = driving(Driving) | riding(Riding)

// `mailbox` and `address` are the owner's, as on a route. Each day before `next` has been made or
// skipped for good, and so has each in `done_early`, which only a regular has. Each new ride starts
// with `refused`. `away` is in date order, and keeps spans that have passed until it next changes.
pub data Commute {
  owner: Text,
  mailbox: Text?,
  address: Text,
  plan: Plan,
  weekly: Weekly,
  next: Day,
  done_early: List<Date> = [],
  away: List<Away> = [],
  refused: List<Text> = [],
}

pub Commute is store.Row {
  version = 2
  fn upgrade(take old: CommuteV1) -> Commute {
    Commute {
      owner: old.owner,
      mailbox: old.mailbox,
      address: old.address,
      plan: old.plan,
      weekly: old.weekly,
      next: old.next,
      done_early: old.done_early,
      away: if old.away is some(span) { [span] } else { [] },
      refused: old.refused,
    }
  }
}

// Older builds saved at most one span of `away`.
data CommuteV1 {
  owner: Text,
  mailbox: Text?,
  address: Text,
  plan: Plan,
  weekly: Weekly,
  next: Day,
  done_early: List<Date> = [],
  away: Away? = none,
  refused: List<Text> = [],
}

pub CommuteV1 is store.Row

// The same as the `driver_names` of its routes.
pub fn Commute.owner_names(self) -> List<Text> {
  if @mailbox is some(mailbox) { [@owner, mailbox] } else { [@owner] }
}

// Whether it has yet to make a trip for that day.
pub fn Commute.wants(self, date: Date) -> Bool {
  @weekly.runs_on(date) and not @is_done_with(date) and not @is_away(date)
}

fn Commute.is_away(self, date: Date) -> Bool { @away.any(span => span.covers(date)) }

// When the next day is to be made. Routes have a day's start, so that rides find them there.
pub fn Commute.due_at(self) -> Moment {
  @next.window.earliest - match @plan {
    :driving(_) => 192h
    :riding(_) => 168h
  }
}

fn Commute.is_done_with(self, date: Date) -> Bool { date < @next.date or @done_early.has(date) }

// The commute that made a trip, and for which day. A trip can outlast its commute.
pub data Origin { commute: Text, date: Date }

pub data CommuteIndexes { owner: store.Index<Text>, due_at: store.Due }

pub CommuteIndexes is store.Indexes<Text, Commute> {
  fn add_keys(edit self, _id: Text, commute: Commute) {
    @owner.add(commute.owner)
    @due_at.add(commute.due_at())
  }
}

// The ids of a driver's commute and a rider's.
pub data Pair { driving: Text, riding: Text }
pub Pair is Ordered

pub fn Pair.other_than(self, commute_id: Str) -> Text {
  if @driving == commute_id { @riding } else { @driving }
}

// It's kept under its Pair. `order` is an id, so it's lower for one that was accepted earlier.
pub data Regular { order: Text }

pub data RegularIndexes { commute: store.Index<Text> }

pub RegularIndexes is store.Indexes<Pair, Regular> {
  fn add_keys(edit self, pair: Pair, _regular: Regular) {
    @commute.add(pair.driving)
    @commute.add(pair.riding)
  }
}

// The regulars that a commute is on either side of, in the order accepted.
pub fn State.regulars_of(self, commute_id: Str) -> List<Pair> {
  rows = @regulars.all_with_key(it => it.commute, commute_id).to_list()
  rows.sorted_by(((_, regular)) => regular.order[..]).map(((pair, _)) => pair)
}

pub fn State.is_regular(self, ride: Ride, route: Route) -> Bool {
  (driving, riding) = (route.origin else return false, ride.origin else return false)
  @regulars.has(Pair { driving: driving.commute, riding: riding.commute })
}

// The ids of the rides of a route's regulars that need a car at a time when it could go.
pub fn State.regular_rides(self, route_id: Str) -> List<Text> {
  Route { origin, car, .. } = @route(route_id)
  day = origin else return []
  @regulars_of(day.commute).flat_map(pair => @rides_from(pair.riding)).filter(id => {
    ride = @ride(id)
    ride.needs_car() and ride.journey.window.overlaps(car.offer.window)
  })
}

// Whether a ride is without a seat that this route could give it as a regular.
fn State.is_left_out(self, ride: Ride, route: Route, now: Moment) -> Bool {
  ride.needs_car()
    and not ride.has_refused(route)
    and route.car.fit(ride.journey, now) is not none
    and @is_regular(ride, route)
}

fn State.is_left_out_anywhere(self, ride: Ride, now: Moment) -> Bool {
  origin = ride.origin else return false
  ride.needs_car() and @regulars_of(origin.commute).any(pair => {
    @routes_from(pair.driving).any(id => @is_left_out(ride, @route(id), now))
  })
}

// Its trips stay.
pub fn State.remove_commute(edit self, id: Str) {
  for pair in @regulars_of(id) { @regulars.remove(pair) }
  @commutes.remove(id)
}

pub fn State.commute(self, id: Str) -> Commute {
  @commutes.get(id) else panic("a stored id has a commute")
}

// Oldest first.
pub fn State.commutes_of(self, member: Str) -> List<Text> {
  claim every id: Text { result.has(id) == (@commutes.row(id)?.owner == member) }
  claim is_ascending(result)

  @commutes.all_with_key(it => it.owner, member).keys()
}

// The ids of the routes that a commute has made, oldest first.
pub fn State.routes_from(self, commute_id: Str) -> List<Text> {
  @routes.all_with_key(it => it.commute, commute_id).keys()
}

pub fn State.rides_from(self, commute_id: Str) -> List<Text> {
  @rides.all_with_key(it => it.commute, commute_id).keys()
}

// The ids of a commute's routes that are still to set off on dates when it's away.
pub fn State.routes_while_away(self, commute_id: Str, now: Moment) -> List<Text> {
  @routes_from(commute_id).filter(id => {
    route = @route(id)
    @is_away(route.origin) and not route.car.departure.has_passed(now)
  })
}

pub fn State.rides_while_away(self, commute_id: Str, now: Moment) -> List<Text> {
  @rides_from(commute_id).filter(id => {
    ride = @ride(id)
    @is_away(ride.origin)
      and not ride.journey.window.has_passed(now)
      and not @has_set_off(ride, now)
  })
}

pub fn State.has_trips_while_away(self, commute_id: Str, now: Moment) -> Bool {
  not (@routes_while_away(commute_id, now) + @rides_while_away(commute_id, now)).is_empty()
}

fn State.is_away(self, origin: Origin?) -> Bool {
  day = origin else return false
  @commutes.get(day.commute) is some(commute) and commute.is_away(day.date)
}

// Whether a route is on the terms of a commute that its driver posted.
fn State.has_planned_route(self, route: Route) -> Bool {
  origin = route.origin else return false
  Commute { owner, plan, .. } = @commutes.get(origin.commute) else return false
  offer = route.car.offer
  owner == route.driver and plan is :driving(driving) and driving.offer(offer.window) == offer
}

fn State.has_planned_ride(self, ride: Ride) -> Bool {
  origin = ride.origin else return false
  Commute { owner, plan, .. } = @commutes.get(origin.commute) else return false
  journey = ride.journey
  owner == ride.rider and plan is :riding(riding) and riding.journey(journey.window) == journey
}

fn State.has_commutes_refusals(self, ride: Ride) -> Bool {
  origin = ride.origin else return true
  commute = @commutes.get(origin.commute) else return true
  commute.refused.all(name => ride.refused.has(name))
}

fn State.is_done_with(self, day: Origin) -> Bool {
  @commutes.get(day.commute) is some(commute) and commute.is_done_with(day.date)
}

// Whether a new trip is its day's only one, and its commute now counts that day as done.
fn is_first_for(origin: Origin?, before: State, after: State) -> Bool {
  day = origin else return true
  trips = after.routes_from(day.commute).count(id => after.route(id).origin == origin)
    + after.rides_from(day.commute).count(id => after.ride(id).origin == origin)
  trips == 1 and after.is_done_with(day) and not before.is_done_with(day)
}

fn guard_commutes(before: State, after: State, edit tx: Tx) {
  only_own = after.commutes.all_changes(before.commutes, (_, was, now) => match (was, now) {
    (some(earlier), some(later)) => earlier.owner == later.owner
      and earlier.mailbox == later.mailbox
      and earlier.address == later.address
      and earlier.plan == later.plan
      and earlier.weekly == later.weekly
    (none, some(commute)) | (some(commute), none) => commute.owner == tx.user_id
    (none, none) => true
  })

  tx.guard_rule("only its owner posts or deletes a commute, and its terms stay", only_own)

  days_stay_done = after.commutes.all_changes(before.commutes, (_, was, now) => {
    (earlier, later) = (was else return true, now else return true)
    earlier.next.date <= later.next.date
      and earlier.done_early.all(date => later.is_done_with(date))
  })

  made_once = after.routes.all_new_values(
    before.routes,
    it => it.origin,
    it => is_first_for(it, before, after),
  )
    and after.rides.all_new_values(
      before.rides,
      it => it.origin,
      it => is_first_for(it, before, after),
    )

  tx.guard_rule("a commute makes each day at most once", days_stay_done and made_once)

  refusals_spread = after.commutes.all_changes(before.commutes, (id, was, now) => {
    (earlier, later) = (was else return true, now else return true)
    earlier.refused == later.refused
      or (later.refused.first_items(earlier.refused.size) == earlier.refused
        and after.rides_from(id).all(ride_id => after.has_commutes_refusals(after.ride(ride_id))))
  })

  refusals_inherited = after.rides.all_changes(before.rides, (_, was, now) => {
    was is not none or after.has_commutes_refusals(now else return true)
  })

  tx.guard_rule(
    "a refusal for always covers all of that commute's rides",
    refusals_spread and refusals_inherited,
  )
}

fn guard_away(before: State, after: State, edit tx: Tx) {
  set_by_owner = after.commutes.all_changes(before.commutes, (_, was, now) => {
    (earlier, later) = (was else return true, now else return true)
    earlier.away == later.away or later.owner == tx.user_id
  })

  tx.guard_rule("only its owner changes when a commute is away", set_by_owner)

  none_left = after.commutes.all_changes(before.commutes, (id, was, now) => {
    was?.away == now?.away or not after.has_trips_while_away(id, tx.now)
  })

  none_made = after.routes.all_new_values(
    before.routes,
    it => it.origin,
    it => not after.is_away(it),
  ) and after.rides.all_new_values(before.rides, it => it.origin, it => not after.is_away(it))

  tx.guard_rule("a commute has no trip still to set off while it's away", none_left and none_made)
}

fn guard_regulars(before: State, after: State, edit tx: Tx) {
  by_accepting = after.regulars.all_changes(before.regulars, (pair, was, now) => {
    if now is none { return true }
    was is none and after.rides_from(pair.riding).any(id => {
      route_id = after.ride(id).seat() else return false
      before.rides.get(id)?.is_proposed_to(route_id) == true
        and after.routes.get(route_id) is some(route)
        and route.driver == tx.user_id
        and route.origin?.commute == pair.driving
    })
  })

  tx.guard_rule("only a driver makes a regular, by accepting one of their rides", by_accepting)

  pairs_have_commutes = after.regulars.all_changes(before.regulars, (pair, _, now) => {
    now is none or (after.commutes.has(pair.driving) and after.commutes.has(pair.riding))
  })

  none_left_behind = after.commutes.all_changes(before.commutes, (id, _, now) => {
    now is not none or after.regulars_of(id).is_empty()
  })

  tx.guard_rule("a regular goes with either commute", pairs_have_commutes and none_left_behind)

  rides_served = after.rides.all_changes(before.rides, (_, _, now) => {
    not after.is_left_out_anywhere(now else return true, tx.now)
  })

  cars_offered = after.routes.all_changes(before.routes, (id, _, now) => {
    route = now else return true
    not after.regular_rides(id)
      .any(ride_id => after.is_left_out(after.ride(ride_id), route, tx.now))
  })

  pairs_served = after.regulars.all_changes(before.regulars, (pair, _, _) => {
    not after.rides_from(pair.riding).any(id => after.is_left_out_anywhere(after.ride(id), tx.now))
  })

  tx.guard_rule(
    "a regular never goes without a seat that their driver's car could give them",
    rides_served and cars_offered and pairs_served,
  )
}
