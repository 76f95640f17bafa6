// Places on the Earth.
import json { Json }
import server/store

pub type Latitude = F64 where -90.0 <= it <= 90.0
pub type Longitude = F64 where -180.0 <= it <= 180.0

// A place as clients write it, in degrees.
pub data Coordinates is Json { lat: Latitude, lon: Longitude }

// A place as it's stored, to a millionth of a degree.
pub type Point { micro_lat: Int, micro_lon: Int }
pub Point is store.Row
pub Point is Equal

pub fn Point.new(place: Coordinates) -> Point {
  Point { micro_lat: nearest(place.lat * 1e6), micro_lon: nearest(place.lon * 1e6) }
}

pub fn Point.coordinates(self) -> Coordinates {
  Coordinates { lat: F64(@micro_lat) / 1e6, lon: F64(@micro_lon) / 1e6 }
}

fn nearest(number: F64) -> Int {
  number.round().to_int() else panic("coordinates are in range")
}
