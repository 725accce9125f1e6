// Turns what a resident says about the time into the window that the log is searched in.
import time
import ./clock { Span, day, hour }

// The hours count from the day's midnight, so a night runs on into the next day.
pub table PartOfDay | label: Str    | from_hour: Int | to_hour: Int {
  small_hours       | "Before dawn" | 0              | 6
  morning           | "Morning"     | 6              | 12
  afternoon         | "Afternoon"   | 12             | 18
  evening           | "Evening"     | 18             | 22
  night             | "That night"  | 22             | 30
}

pub table Margin | label: Str     | minutes: Int {
  sure           | "5 minutes"    | 5
  close          | "15 minutes"   | 15
  rough          | "Half an hour" | 30
  vague          | "An hour"      | 60
  guess          | "Two hours"    | 120
}

pub type RoughTime =
  | around(at: time.TimeOfDay, margin: Margin)
  | during(PartOfDay)
  | between(start: time.TimeOfDay, end: time.TimeOfDay)

// What README.md says that each choice means. These go by the words that the liaison picks, and
// never read the tables' numbers, so that a slip in a table can't change both.
spec fn hours_meant(label: Str) -> (Int, Int)? {
  match label {
    "Before dawn" => (0, 6)
    "Morning" => (6, 12)
    "Afternoon" => (12, 18)
    "Evening" => (18, 22)
    "That night" => (22, 24 + 6)
    else => none
  }
}

spec fn minutes_meant(label: Str) -> Int? {
  match label {
    "5 minutes" => 5
    "15 minutes" => 15
    "Half an hour" => 30
    "An hour" => 60
    "Two hours" => 2 * 60
    else => none
  }
}

// The first and the last minute that the resident meant, counted from the day's midnight.
spec fn ends_meant(rough: RoughTime) -> (Int, Int)? {
  match rough {
    :around(at, margin) => {
      (middle, either_side) = (at.hour * 60 + at.minute, try minutes_meant(margin.label))
      (middle - either_side, middle + either_side)
    }
    :during(part) => {
      (first, last) = try hours_meant(part.label)
      (first * 60, last * 60)
    }
    :between(start, end) => {
      (first, last) = (start.hour * 60 + start.minute, end.hour * 60 + end.minute)
      (first, if last < first { last + 24 * 60 } else { last })
    }
  }
}

// This is none only if the window would run off the end of the calendar.
pub fn RoughTime.window(self, date: time.Date) -> Span? {
  spec midnight = date.day_number() * 24 * 60
  claim if result is some(found) {
    ends_meant(self) == (found.from - midnight, found.to - midnight)
  }

  claim if 0 < date.year < 9999 { result is not none }

  // The window is never so wide that it takes in the same time on another day.
  claim if result is some(found) { found.to - found.from < 24 * 60 }

  match self {
    :around(at, margin) => {
      middle = clock.minute_at(date, at)
      Span.between(middle - margin.minutes, middle + margin.minutes)
    }
    :during(part) => {
      start = clock.midnight(date)
      Span.between(start + part.from_hour * hour, start + part.to_hour * hour)
    }
    :between(start, end) => Span.on(date, start, end)
  }
}

// The plainest way to say a window, for a form that edits one.
pub fn describing(window: Span) -> (time.Date, RoughTime) {
  // Opening a report and saving it again doesn't move its window.
  claim if window.minutes() < day { result.1.window(result.0) == window }

  date = clock.date_of(window.from)
  for part in PartOfDay.all {
    if RoughTime.during(part).window(date) == window { return (date, :during(part)) }
  }

  for margin in Margin.all {
    if window.minutes() == 2 * margin.minutes {
      middle = window.from + margin.minutes
      return (clock.date_of(middle), :around(clock.time_of(middle), margin))
    }
  }

  (date, :between(clock.time_of(window.from), clock.time_of(window.to)))
}
