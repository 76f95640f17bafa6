// The stops that a car makes, in order, and where a new rider's stops fit among them.
import ./geo { distance, Point }

// A pickup or a drop-off has the id of its ride.
pub type Purpose = waypoint | pickup(Text) | drop_off(Text)

pub data Stop { at: Point, purpose: Purpose }

pub fn Stop.is_for(self, ride: Str) -> Bool {
  match @purpose {
    :waypoint => false
    :pickup(id) | :drop_off(id) => id == ride
  }
}

// The distance that a car drives, from the first stop to the last.
pub spec fn length(stops: [Stop]) -> Int {
  if stops.size < 2 { return 0 }
  last = stops.size - 1
  length(stops[..last]) + distance(stops[last - 1].at, stops[last].at)
}

pub fn measure(stops: [Stop]) -> i128 {
  claim result == length(stops)

  var total: i128 = 0
  for i, stop in stops {
    if i > 0 { total += distance(stops[i - 1].at, stop.at) }
  }

  total
}

// A ride's stops go before those that are now at these positions, and add this many meters.
pub data Insertion { pickup_before: Int, drop_off_before: Int, added: Int }

// Finds where a ride adds the least distance. The first and last stops stay so, and the others keep
// their order. A search calls this for every car, so it makes just one pass.
pub fn cheapest_insertion(stops: [Stop], pickup: Point, drop_off: Point) -> Insertion {
  require 2 <= stops.size
  claim 1 <= result.pickup_before <= result.drop_off_before < stops.size
  claim result.added == cost(stops, result.pickup_before, pickup, result.drop_off_before, drop_off)
  claim every i in 1..stops.size {
    every j in i..stops.size { result.added <= cost(stops, i, pickup, j, drop_off) }
  }

  var best = Insertion {
    pickup_before: 1,
    drop_off_before: 1,
    added: by_both(stops, 1, pickup, drop_off),
  }

  // The best place for the pickup alone, among the legs so far.
  var early = 1, early_added = by_one(stops, 1, pickup)
  for leg in 2..stops.size {
    invariant 1 <= early < leg and early_added == by_one(stops, early, pickup)
    invariant every i in 1..leg { early_added <= by_one(stops, i, pickup) }

    // `best` is what its pair of legs really adds.
    invariant best.added == cost(stops, best.pickup_before, pickup, best.drop_off_before, drop_off)

    // This is why one pass is enough: `best` beats every pair of the legs so far.
    invariant every i in 1..leg {
      every j in i..leg { best.added <= cost(stops, i, pickup, j, drop_off) }
    }

    apart = early_added + by_one(stops, leg, drop_off)
    if apart < best.added {
      best = Insertion { pickup_before: early, drop_off_before: leg, added: apart }
    }

    together = by_both(stops, leg, pickup, drop_off)
    if together < best.added {
      best = Insertion { pickup_before: leg, drop_off_before: leg, added: together }
    }

    alone = by_one(stops, leg, pickup)
    if alone < early_added {
      early = leg
      early_added = alone
    }
  }

  best
}

// What it adds to the leg that ends at `stops[leg]` to go by way of one place.
fn by_one(stops: [Stop], leg: Int, via: Point) -> Int {
  require 1 <= leg < stops.size

  (start, end) = (stops[leg - 1].at, stops[leg].at)
  distance(start, via) + distance(via, end) - distance(start, end)
}

// The same for two places, one after the other.
fn by_both(stops: [Stop], leg: Int, first: Point, second: Point) -> Int {
  require 1 <= leg < stops.size

  (start, end) = (stops[leg - 1].at, stops[leg].at)
  distance(start, first) + distance(first, second) + distance(second, end) - distance(start, end)
}

// ## Why that's the cheapest

// The stops with two more, which go before those that are now at `i` and `j`.
pub spec fn inserted(stops: [Stop], i: Int, pickup: Stop, j: Int, drop_off: Stop) -> [Stop] {
  if not (0 <= i <= j <= stops.size) { return stops }
  stops[..i] + [pickup] + stops[i..j] + [drop_off] + stops[j..]
}

// What such an insertion adds, from just the legs that it changes.
pub spec fn cost(stops: [Stop], i: Int, pickup: Point, j: Int, drop_off: Point) -> Int {
  if not (1 <= i <= j < stops.size) { return 0 }
  (a, b, c, d) = (stops[i - 1].at, stops[i].at, stops[j - 1].at, stops[j].at)
  if i == j {
    return distance(a, pickup) + distance(pickup, drop_off) + distance(drop_off, b) - distance(a, b)
  }

  distance(a, pickup)
    + distance(pickup, b)
    - distance(a, b)
    + distance(c, drop_off)
    + distance(drop_off, d)
    - distance(c, d)
}

pub proof fn cost_is_added_length(stops: [Stop], i: Int, pickup: Stop, j: Int, drop_off: Stop) {
  require 1 <= i <= j < stops.size
  claim length(inserted(stops, i, pickup, j, drop_off))
    == length(stops) + cost(stops, i, pickup.at, j, drop_off.at)
  claim cost(stops, i, pickup.at, j, drop_off.at) >= 0

  spec half = stops[..j] + [drop_off] + stops[j..]
  one_more_stop(stops, j, drop_off)
  one_more_stop(half, i, pickup)
}

proof fn one_more_stop(stops: [Stop], i: Int, stop: Stop) {
  require 1 <= i < stops.size
  claim length(stops[..i] + [stop] + stops[i..]) >= length(stops)
  claim length(stops[..i] + [stop] + stops[i..])
    == length(stops)
      + distance(stops[i - 1].at, stop.at)
      + distance(stop.at, stops[i].at)
      - distance(stops[i - 1].at, stops[i].at)

  geo.triangle_inequality(stops[i - 1].at, stop.at, stops[i].at)
  spec last = stops.size - 1
  if i < last { one_more_stop(stops[..last], i, stop) }
}

// ## What an insertion leaves alone

pub proof fn filter_inserted(
  stops: [Stop],
  i: Int,
  pickup: Stop,
  j: Int,
  drop_off: Stop,
  keep: fn(Stop) -> Bool,
) {
  require 0 <= i <= j <= stops.size
  claim if not keep(pickup) and not keep(drop_off) {
    inserted(stops, i, pickup, j, drop_off).filter(keep) == stops.filter(keep)
  }

  claim if keep(pickup) and keep(drop_off) and (every stop in stops { not keep(stop) }) {
    inserted(stops, i, pickup, j, drop_off).filter(keep) == [pickup, drop_off]
  }

  prove identical(stops, stops[..i] + stops[i..j] + stops[j..])

  filter_join(stops[..i], stops[i..j], keep)
  filter_join(stops[..i] + stops[i..j], stops[j..], keep)
}

// ## Taking stops out

pub proof fn fewer_stops_are_no_longer(stops: [Stop], keep: fn(Stop) -> Bool) {
  claim length(stops.filter(keep)) <= length(stops)

  if stops.size > 0 {
    spec last = stops.size - 1
    no_longer_to(stops[..last], keep, stops[last])
  }
}

// The same for the way to one more stop, which is what the induction needs.
proof fn no_longer_to(stops: [Stop], keep: fn(Stop) -> Bool, end: Stop) {
  claim length(stops.filter(keep) + [end]) <= length(stops + [end])

  if stops.size > 0 {
    spec last = stops.size - 1
    spec kept = stops[..last].filter(keep)
    no_longer_to(stops[..last], keep, stops[last])
    if kept.size > 0 {
      geo.triangle_inequality(kept[kept.size - 1].at, stops[last].at, end.at)
    }
  }
}

pub proof fn filter_twice(stops: [Stop], wide: fn(Stop) -> Bool, narrow: fn(Stop) -> Bool) {
  require every stop in stops { wide(stop) or not narrow(stop) }
  claim stops.filter(wide).filter(narrow) == stops.filter(narrow)
}
