// Lays places out on a round drawing whose centre is at (0, 0), with north at the top.
import ./rules/compass { Bearing, Place }

// The outermost ring's radius, and half of the whole drawing's width.
pub const radius = 160.0
pub const half_width = 200.0

pub data Point { x: F64, y: F64 }

pub data Scale { km_per_ring: Int, rings: Int }

// Up to five rings, a whole number of kilometres apart, with every place inside the last.
pub fn Scale.fitting(places: [Place], least_km: Int = 2) -> Scale {
  km = max(least_km, (places.map(place => place.metres).max() else 0).ceil_div(1000))
  km_per_ring = km.ceil_div(5)
  Scale { km_per_ring, rings: km.ceil_div(km_per_ring) }
}

fn Scale.metres_per_unit(self) -> F64 { F64(@km_per_ring * @rings * 1000) / radius }

pub fn Scale.point(self, place: Place) -> Point {
  toward(place.bearing, F64(place.metres) / @metres_per_unit())
}

// The place under a point, to the nearest 10 metres.
pub fn Scale.place(self, point: Point) -> Place {
  exact = Place.at(point.x * @metres_per_unit(), -point.y * @metres_per_unit())
  Place { ..exact, metres: (exact.metres + 5) / 10 * 10 }
}

pub fn toward(bearing: Bearing, length: F64) -> Point {
  angle = F64(bearing).to_radians()
  Point { x: (length * angle.sin()).round_to(1), y: (-length * angle.cos()).round_to(1) }
}
