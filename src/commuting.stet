// The stored commutes, and the rules that every change to them follows.
part of state

pub data Driving { waypoints: List<Point>, seats: Seats, max_detour: DetourLimit }
  where 2 <= waypoints.size <= 100

pub data Riding { pickup: Point, drop_off: Point }

// A route or a ride, without its window.
pub type Plan = driving(Driving) | riding(Riding)

// `mailbox` and `address` are the owner's, as on a route.
pub data Commute { owner: Text, mailbox: Text?, address: Text?, plan: Plan, weekly: Weekly }

pub data CommuteIndexes { owner: store.Index<Text> }

pub CommuteIndexes is store.Indexes<Text, Commute> {
  fn add_keys(edit self, _id: Text, commute: Commute) { @owner.add(commute.owner) }
}

pub fn State.commute(self, id: Str) -> Commute {
  @commutes.get(id) else panic("a stored id has a commute")
}

// Oldest first.
pub fn State.commutes_of(self, member: Str) -> List<Text> {
  claim every id: Text { result.has(id) == (@commutes.row(id)?.owner == member) }
  claim is_ascending(result)

  @commutes.all_with_key(it => it.owner, member).keys()
}

fn guard_commutes(before: State, after: State, edit tx: Tx) {
  only_own = after.commutes.all_changes(before.commutes, (_, was, now) => match (was, now) {
    (some(earlier), some(later)) => earlier.owner == later.owner
      and earlier.mailbox == later.mailbox
      and earlier.address == later.address
      and earlier.plan == later.plan
      and earlier.weekly == later.weekly
    (none, some(commute)) | (some(commute), none) => commute.owner == tx.user_id
    (none, none) => true
  })

  tx.guard_rule("only its owner posts or deletes a commute, and its terms stay", only_own)
}
