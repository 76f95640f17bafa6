test "a place reads back to a millionth of a degree" {
  point = Point(Coordinates { lat: 51.50072919, lon: -0.1246254 })
  expect point.coordinates() == Coordinates { lat: 51.500729, lon: -0.124625 }
}
