test "a place reads back to a millionth of a degree" {
  point = Point(Coordinates { lat: 51.50072919, lon: -0.1246254 })
  expect point.coordinates() == Coordinates { lat: 51.500729, lon: -0.124625 }
}

fn at(lat: F64, lon: F64) -> Point { Point(Coordinates { lat, lon }) }

// The haversine formula, for the way over the surface.
fn over_the_surface(a: Coordinates, b: Coordinates) -> F64 {
  north = ((b.lat - a.lat) / 2.0).to_radians().sin()
  east = ((b.lon - a.lon) / 2.0).to_radians().sin()
  h = north * north + a.lat.to_radians().cos() * b.lat.to_radians().cos() * east * east
  2.0 * 6_371_000.0 * h.sqrt().asin()
}

test "over a commute, a distance is within 4 m of the way over the surface" (
  from: Coordinates,
  north: i8,
  east: i8,
) {
  to = Coordinates {
    lat: Latitude.of(from.lat + F64(north) / 200.0) else return,
    lon: Longitude.of(from.lon + F64(east) / 200.0) else return,
  }

  expect (F64(distance(Point(from), Point(to))) - over_the_surface(from, to)).abs() <= 4.0
}

expect distance(at(0.0, 0.0), at(0.0, 0.01)) == 1_112
expect distance(at(0.0, 179.995), at(0.0, -179.995)) == 1_112
expect distance(at(90.0, 10.0), at(90.0, -170.0)) == 0
expect distance(at(90.0, 0.0), at(-90.0, 0.0)) == 12_742_000
