// Ranks the possible sources of a report. The time alone decides which runs are candidates. The
// sound, the distance and the wind only put them in order.
import ./book { Book }
import ./clock { Span }
import ./compass { Metres, Place }
import ./records { Activity, Reach, Report, Run, RunId }
import ./sounds { Likeness }
import ./wind { Reading }

pub const most_for_time = 30
pub const most_for_sound = 40
pub const most_for_distance = 30

const least_for_time = 15
const least_for_distance = 5

pub data Points { time: Int, sound: Int, distance: Int, lost_to_wind: Int }
  where least_for_time <= time <= most_for_time
    and 0 <= sound <= most_for_sound
    and least_for_distance <= distance <= most_for_distance
    and 0 <= lost_to_wind <= wind.most_penalty

pub fn Points.score(self) -> Int {
  // The wind can lower a score, but it can't raise one or wipe one out.
  claim 0 < result <= @time + @sound + @distance <= 100

  @time + @sound + @distance - @lost_to_wind
}

// A run that was going on during a report's window, and all that its rank rests on.
pub data Candidate {
  key id: RunId,
  run: Run,
  activity: Activity,
  from_home: Place,
  likeness: Likeness,
  reading: Reading?,
  points: Points,
}

// A blast either is in the window or isn't. Longer work earns more the more of the window it fills.
fn time_points(run: Span, window: Span) -> Int {
  require run.overlaps(window)
  claim (result == 30) == (run.from == run.to or (run.from <= window.from and window.to <= run.to))

  if run.minutes() == 0 or window.minutes() == 0 { return most_for_time }
  shared = run.shared_with(window).minutes()
  least_for_time + (most_for_time - least_for_time) * shared / window.minutes()
}

table sound_points(likeness: Likeness) -> Int {
  :same                => most_for_sound
  :similar or :unknown => most_for_sound / 2
  :different           => 0
}

// Sound sometimes carries much further than usual, so a source beyond its reach still earns a few.
fn distance_points(metres: Metres, reach: Reach) -> Int {
  claim (result == 5) == (metres >= reach)
  claim if metres == 0 { result == 30 }

  most_for_distance - (most_for_distance - least_for_distance) * min(metres, reach) / reach
}

pub proof fn further_off_never_earns_more(near: Metres, far: Metres, reach: Reach) {
  require near <= far
  claim distance_points(far, reach) <= distance_points(near, reach)
}

spec fn is_described_truly(book: Book, report: Report, candidate: Candidate) -> Bool {
  book.activities.get(candidate.run.activity) == candidate.activity
    and candidate.likeness == sounds.likeness(report.sound, candidate.activity.sounds)
}

fn weigh(book: Book, report: Report, id: RunId, run: Run) -> Candidate {
  require run.span.overlaps(report.window)
  claim result.id == id and result.run == run
  claim is_described_truly(book, report, result)

  // A run is judged by the wind while it was in the window, and loses nothing if that isn't known.
  spec bearing = result.from_home.bearing
  claim result.reading
    == wind.reading_for(book.readings, run.span.shared_with(report.window), bearing)
  claim result.points.lost_to_wind
    == if result.reading is some(it) { it.wind.penalty(bearing) } else { 0 }

  activity = book.activity(run.activity)
  from_home = activity.place.seen_from(book.home(report.home).place)
  likeness = sounds.likeness(report.sound, activity.sounds)
  reading = wind.reading_for(book.readings, run.span.shared_with(report.window), from_home.bearing)
  points = Points {
    time: time_points(run.span, report.window),
    sound: sound_points(likeness),
    distance: distance_points(from_home.metres, activity.reach),
    lost_to_wind: reading?.wind.penalty(from_home.bearing) else 0,
  }

  Candidate { id, run, activity, from_home, likeness, reading, points }
}

// The two books may have any wind readings at all.
pub proof fn wind_changes_no_other_points(
  book: Book,
  windy: Book,
  report: Report,
  id: RunId,
  run: Run,
) {
  require identical(windy.homes, book.homes) and identical(windy.activities, book.activities)
  require book.homes.has(report.home) and book.activities.has(run.activity)
  require run.span.overlaps(report.window)

  spec before = weigh(book, report, id, run).points
  spec after = weigh(windy, report, id, run).points
  claim (after.time, after.sound, after.distance) == (before.time, before.sound, before.distance)
}

// Anything that could have made the sound goes before everything that sounds different.
fn Candidate.order(self) -> (Bool, Int) { (@likeness == :different, -@points.score()) }

pub fn candidates(book: Book, report: Report) -> List<Candidate> {
  // An activity outside the report's window is never proposed.
  claim every candidate in result {
    book.runs.get(candidate.id) == candidate.run
      and candidate.run.span.to >= report.window.from
      and candidate.run.span.from <= report.window.to
  }

  // Everything inside the window is listed, whatever the wind was doing.
  claim every id, run in book.runs {
    if run.span.overlaps(report.window) { result.any(candidate => candidate.id == id) }
  }

  claim result.size == book.runs.count((_, run) => run.span.overlaps(report.window))
  claim every candidate in result { is_described_truly(book, report, candidate) }
  claim every it in result { it == weigh(book, report, it.id, it.run) }
  claim every i in 1..result.size { result[i - 1].order() <= result[i].order() }

  // Work that sounds different comes last, and otherwise a higher score comes first.
  claim every i in 1..result.size {
    (above, below) = (result[i - 1], result[i])
    if (above.likeness == :different) == (below.likeness == :different) {
      above.points.score() >= below.points.score()
    } else {
      below.likeness == :different
    }
  }

  var found = List<Candidate>()
  for id, run in book.runs {
    if run.span.overlaps(report.window) { found.push(weigh(book, report, id, run)) }
  }

  found.sort_by(candidate => candidate.order())
  found
}
