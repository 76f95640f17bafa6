// Places on the Earth, and the distances between them.
import json { Json }
import server/store

pub type Latitude = F64 where -90.0 <= it <= 90.0
pub type Longitude = F64 where -180.0 <= it <= 180.0

// A place as clients write it, in degrees.
pub data Coordinates is Json { lat: Latitude, lon: Longitude }

// Whether the two would be stored and shown differently.
pub fn Coordinates.differs_from(self, other: Coordinates) -> Bool {
  millionths(@lat) != millionths(other.lat) or millionths(@lon) != millionths(other.lon)
}

const earth_radius = 6_371_000

// Meters from the Earth's center, along one axis.
type Axis = Int where -earth_radius <= it <= earth_radius

pub type Distance = Int where 0 <= it <= 4 * earth_radius

// A place as it's stored. Its degrees are kept to show back, and distances use x, y and z, so they
// are exact sums of integers, with no special case at a pole or the date line.
pub type Point { micro_lat: Int, micro_lon: Int, x: Axis, y: Axis, z: Axis }
pub Point is store.Row
pub Point is Equal

pub fn Point.new(place: Coordinates) -> Point {
  (lat, lon) = (place.lat.to_radians(), place.lon.to_radians())
  Point {
    micro_lat: millionths(place.lat),
    micro_lon: millionths(place.lon),
    x: on_axis(lat.cos() * lon.cos()),
    y: on_axis(lat.cos() * lon.sin()),
    z: on_axis(lat.sin()),
  }
}

pub fn Point.coordinates(self) -> Coordinates {
  Coordinates { lat: F64(@micro_lat) / 1e6, lon: F64(@micro_lon) / 1e6 }
}

fn millionths(degrees: F64) -> Int {
  (degrees * 1e6).round().to_int() else panic("coordinates are in range")
}

fn on_axis(radii: F64) -> Axis {
  (radii * F64(earth_radius)).round().to_int(-earth_radius, earth_radius)
    else panic("a sine or a cosine is at most 1")
}

// The straight line between two places, in meters. Over 100 km it's 1 m less than the way over the
// surface. It's rounded up: with any other rounding, leaving out a stop could lengthen a route.
pub fn distance(a: Point, b: Point) -> Distance {
  claim squared_distance(a, b) <= result * result
  claim result == 0 or (result - 1) * (result - 1) < squared_distance(a, b)

  (x, y, z) = (a.x - b.x, a.y - b.y, a.z - b.z)
  squared = x * x + y * y + z * z
  root = squared.isqrt()
  if root * root == squared { root } else { root + 1 }
}

spec fn squared_distance(a: Point, b: Point) -> Int { norm(a.x - b.x, a.y - b.y, a.z - b.z) }
spec fn norm(x: Int, y: Int, z: Int) -> Int { x * x + y * y + z * z }

// Going by way of another place is never shorter.
pub proof fn triangle_inequality(p: Point, via: Point, q: Point) {
  claim distance(p, q) <= distance(p, via) + distance(via, q)

  spec m = distance(p, via)
  spec n = distance(via, q)
  norm_of_sum(p.x - via.x, p.y - via.y, p.z - via.z, m, via.x - q.x, via.y - q.y, via.z - q.z, n)
}

// If (a, b, c) is no longer than m, and (x, y, z) than n, their sum is no longer than m + n.
proof fn norm_of_sum(a: Int, b: Int, c: Int, m: Int, x: Int, y: Int, z: Int, n: Int) {
  require 0 <= m, 0 <= n, norm(a, b, c) <= m * m, norm(x, y, z) <= n * n
  claim norm(a + x, b + y, c + z) <= (m + n) * (m + n)

  // Lagrange's identity gives the Cauchy-Schwarz inequality.
  spec dot = a * x + b * y + c * z
  prove norm(a, b, c) * norm(x, y, z)
    == dot * dot + norm(a * y - b * x, a * z - c * x, b * z - c * y)
  mul_monotonic(norm(a, b, c), m * m, norm(x, y, z))
  mul_monotonic(norm(x, y, z), n * n, m * m)
  roots_keep_order(dot, m * n)
}

proof fn roots_keep_order(small: Int, large: Int) {
  require 0 <= large, small * small <= large * large
  claim small <= large
}
