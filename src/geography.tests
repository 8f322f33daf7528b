fn at(latitude: Latitude, longitude: Longitude) -> Place { Place { latitude, longitude } }

test "known distances" {
  expect km_between(at(51.5074, -0.1278), at(48.8566, 2.3522)) == 344       // London to Paris
  expect km_between(at(40.7128, -74.006), at(34.0522, -118.2437)) == 3_936  // New York to L.A.
  expect km_between(at(0.0, 179.5), at(0.0, -179.5)) == 112                 // across the date line
  expect km_between(at(90.0, 0.0), at(-90.0, 0.0)) == 20_016
}

test "a distance is the same both ways, and nothing is further than the opposite place" (
  a: Place,
  b: Place,
) {
  expect km_between(a, a) == 0 and km_between(a, b) == km_between(b, a)
  opposite =
    at(-a.latitude, if a.longitude > 0.0 { a.longitude - 180.0 } else { a.longitude + 180.0 })
  expect km_between(a, opposite) >= 20_015
}
