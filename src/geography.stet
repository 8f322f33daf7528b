// Places on the Earth.
import json { Json }

pub type Latitude = F64 where -90.0 <= it <= 90.0
pub type Longitude = F64 where -180.0 <= it <= 180.0

// In degrees north and east.
pub data Place is Json { latitude: Latitude, longitude: Longitude }

const earth_radius_km = 6_371.0

// Half of the way around the Earth.
pub type Km = Int where 0 <= it <= 20_016

// The shortest way over the Earth's surface, rounded up.
pub fn km_between(a: Place, b: Place) -> Km {
  haversine_km(a, b) else panic("no two places are further apart")
}

// This is never none, but that's only tested. The claims on a stored plan call it, since they
// mustn't panic.
pub fn haversine_km(a: Place, b: Place) -> Km? {
  north = ((b.latitude - a.latitude).to_radians() / 2.0).sin()
  east = ((b.longitude - a.longitude).to_radians() / 2.0).sin()
  narrowing = a.latitude.to_radians().cos() * b.latitude.to_radians().cos()

  // Between opposite places, rounding can take this just past 1, where there's no arcsine.
  haversine = (north * north + narrowing * east * east).clamp(0.0, 1.0)
  km = 2.0 * earth_radius_km * haversine.sqrt().asin()
  km.ceil().to_int(0, 20_016)
}
