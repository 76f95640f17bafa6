// Rows as older builds saved them. The store converts each as it's read.
part of state

// This and CommuteV2 had the parts of an Identity as fields of their own.
data RouteV1 {
  driver: Text,
  car: Car,
  seat_changes: Int = 0,
  mailbox: Text? = none,
  address: Text? = none,
  origin: Origin? = none,
}

pub RouteV1 is store.Row

fn RouteV1.upgraded(take self) -> Route {
  RouteV1 { driver, car, seat_changes, mailbox, address, origin } = take self
  Route { driver: Identity { id: driver, mailbox, address }, car, seat_changes, origin }
}

data CommuteV2 {
  owner: Text,
  mailbox: Text?,
  address: Text,
  plan: Plan,
  weekly: Weekly,
  next: Day,
  done_early: List<Date> = [],
  away: List<Away> = [],
  refused: List<Text> = [],
}

fn CommuteV2.upgraded(take self) -> Commute {
  CommuteV2 { owner: id, mailbox, address, plan, weekly, next, done_early, away, refused } =
    take self
  owner = Identity { id, mailbox, address }
  Commute { owner, plan, weekly, next, done_early, away, refused }
}

pub CommuteV2 is store.Row {
  version = 2
  fn upgrade(take old: CommuteV1) -> CommuteV2 {
    CommuteV2 {
      owner: old.owner,
      mailbox: old.mailbox,
      address: old.address,
      plan: old.plan,
      weekly: old.weekly,
      next: old.next,
      done_early: old.done_early,
      away: if old.away is some(span) { [span] } else { [] },
      refused: old.refused,
    }
  }
}

// This had at most one span of `away`.
data CommuteV1 {
  owner: Text,
  mailbox: Text?,
  address: Text,
  plan: Plan,
  weekly: Weekly,
  next: Day,
  done_early: List<Date> = [],
  away: Away? = none,
  refused: List<Text> = [],
}

pub CommuteV1 is store.Row
