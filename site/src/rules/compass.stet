// Bearings and distances. A mine and its neighbours cover so little ground that it counts as flat.

const points: [Str; 16] = [
  "N", "NNE", "NE", "ENE", "E", "ESE", "SE", "SSE", "S", "SSW", "SW", "WSW", "W", "WNW", "NW",
  "NNW",
]

const directions: [Str; 8] = [
  "north", "north-east", "east", "south-east", "south", "south-west", "west", "north-west",
]

// Nowhere on Earth is further away than this.
const furthest = 20_000_000

// Degrees clockwise from north.
pub type Bearing = Int where 0 <= it < 360
pub type Metres = Int where 0 <= it <= furthest

// Where something lies from a viewpoint. For a saved place, that's the centre of the site.
pub data Place { bearing: Bearing, metres: Metres }

pub fn Place.at(east: F64, north: F64) -> Place {
  Place {
    bearing: east.atan2(north).to_degrees().round().to_int_clamped(-180, 180).floor_mod(360),
    metres: east.hypot(north).round().to_int_clamped(0, furthest),
  }
}

pub fn Place.east(self) -> F64 { F64(@metres) * F64(@bearing).to_radians().sin() }

pub fn Place.north(self) -> F64 { F64(@metres) * F64(@bearing).to_radians().cos() }

pub fn Place.seen_from(self, viewpoint: Place) -> Place {
  Place.at(@east() - viewpoint.east(), @north() - viewpoint.north())
}

// The smaller of the two angles between a pair of bearings.
pub fn angle_between(a: Bearing, b: Bearing) -> Int {
  claim 0 <= result <= 180
  claim (a + result) % 360 == b or (b + result) % 360 == a

  turn = (a - b).abs()
  min(turn, 360 - turn)
}

// The nearest of the sixteen points, such as "NNE".
pub fn point_name(bearing: Bearing) -> Text { points[(bearing * 16 + 180) / 360 % 16] }

// The nearest of eight directions, such as "north-east".
pub fn in_words(bearing: Bearing) -> Text { directions[(bearing * 8 + 180) / 360 % 8] }

// Reads degrees or a point of the compass. Weather stations write north as 360.
pub fn read_bearing(text: Str) -> Bearing? {
  if points.find_where(point => point.equals_no_case_ascii(text)) is some(index) {
    return (index * 45 + 1) / 2
  }

  (try (try text.to_float()).round().to_int(0, 360)) % 360
}

pub fn km_text(metres: Metres) -> Text {
  tenths = (metres + 50) / 100
  "{tenths / 10}.{tenths % 10} km"
}

// As in "2.4 km NNE".
pub fn Place.summary(self) -> Text { "{km_text(@metres)} {point_name(@bearing)}" }
