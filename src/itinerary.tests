import ./geo { Coordinates }

// A place on a small grid, where ties and repeated places are common.
type Step = Int where -4 <= it <= 4
data Spot { east: Step, north: Step }

fn Spot.point(self) -> Point {
  Point(Coordinates { lat: F64(@north) / 100.0, lon: F64(@east) / 100.0 })
}

fn on_road(east: Step) -> Point { Spot { east, north: 0 }.point() }
fn stops_at(points: [Point]) -> List<Stop> { points.map(at => Stop { at, purpose: :waypoint }) }

fn driven(points: [Point]) -> Int {
  var total = 0
  for i in 1..points.size { total += distance(points[i - 1], points[i]) }
  total
}

test "no way to insert a ride is shorter than the one that's found" (
  start: Spot,
  others: List<Spot>,
  end: Spot,
  from: Spot,
  to: Spot,
) {
  route = [start.point()] + others.first_items(8).map(spot => spot.point()) + [end.point()]
  found = cheapest_insertion(stops_at(route), from.point(), to.point())
  for i in 1..route.size {
    for j in i..route.size {
      var longer = copy route
      longer.insert(j, to.point())
      longer.insert(i, from.point())
      added = driven(longer) - driven(route)
      expect found.added <= added
      if (i, j) == (found.pickup_before, found.drop_off_before) { expect found.added == added }
    }
  }
}

test "a ride against the car's direction makes it double back" {
  road = stops_at([on_road(-4), on_road(0), on_road(4)])
  along = cheapest_insertion(road, on_road(-2), on_road(2))
  expect along == Insertion { pickup_before: 1, drop_off_before: 2, added: 0 }
  expect cheapest_insertion(road, on_road(2), on_road(-2)).added == 8 * 1_112
}
