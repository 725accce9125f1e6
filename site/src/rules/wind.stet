// What the wind does to a sound on its way from the site to a home. All that comes out of this file
// is a limited number of points to take off a candidate's score.
import ./clock { Minute, Span }
import ./compass { Bearing }

pub const most_penalty = 15

// A reading says nothing about a time that's more minutes away from it than this.
pub const longest_gap = 90

const calm_below = 4

// No wind on record has reached this limit.
pub type Speed = Int where 0 <= it <= 500

pub fn read_speed(text: Str) -> Speed? { Speed.of(try (try text.to_float()).round().to_int()) }

// `from` is where the wind blows from, as a weather station gives it, and `speed` is in km/h.
pub data Wind { from: Bearing, speed: Speed }
pub data Reading { at: Minute, wind: Wind }

// Which way the wind blows the sound, from the home's point of view.
pub type Effect = calm | towards | across | away

pub fn Wind.is_calm(self) -> Bool { @speed < calm_below }

// `source` is the bearing of the source from the home.
pub fn Wind.effect(self, source: Bearing) -> Effect {
  if @is_calm() { return :calm }

  match compass.angle_between(@from, source) {
    0..=60 => :towards
    61..=119 => :across
    else => :away
  }
}

pub fn Wind.penalty(self, source: Bearing) -> Int {
  spec angle = compass.angle_between(@from, source)
  spec in_full = min(@speed, 15)
  claim result
    == if @speed < 4 or angle <= 60 { 0 } else if angle < 120 { in_full / 3 } else { in_full }

  match @effect(source) {
    :calm | :towards => 0
    :across => min(@speed, most_penalty) / 3
    :away => min(@speed, most_penalty)
  }
}

// As in "12 km/h from the NW".
pub fn Wind.summary(self) -> Text {
  if @is_calm() { "calm" } else { "{@speed} km/h from the {compass.point_name(@from)}" }
}

// The reading to judge a source by. The wind may turn during a long window, and the resident could
// have heard the sound at any point in it, so this takes the one that's kindest to the report. If
// none was taken during the span, the nearest will do.
pub fn reading_for(readings: [Reading], span: Span, source: Bearing) -> Reading? {
  claim (result is none) == every it in readings { it.at < span.from - 90 or it.at > span.to + 90 }
  claim if result is some(chosen) { readings.has(chosen) }

  // No other reading is nearer, and none that's as near is kinder to the report.
  claim if result is some(chosen) {
    every other in readings {
      (gap, other_gap) = (span.gap_to(chosen.at), span.gap_to(other.at))
      gap < other_gap
        or (gap == other_gap and chosen.wind.penalty(source) <= other.wind.penalty(source))
    }
  }

  nearby = readings.filter(reading => span.gap_to(reading.at) <= longest_gap)
  nearby.min_by(reading => (span.gap_to(reading.at), reading.wind.penalty(source), reading.at))
}
