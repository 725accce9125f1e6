// Turns what a resident says about the time into the window that the log is searched in.
import time
import ./clock { Span, hour }

// The hours count from the day's midnight, so a night runs on into the next day.
pub table PartOfDay | label: Str    | from_hour: Int | to_hour: Int {
  small_hours       | "Before dawn" | 0              | 6
  morning           | "Morning"     | 6              | 12
  afternoon         | "Afternoon"   | 12             | 18
  evening           | "Evening"     | 18             | 22
  night             | "That night"  | 22             | 30
}

pub table Margin | label: Str     | minutes: Int {
  sure           | "5 minutes"    | 5
  close          | "15 minutes"   | 15
  rough          | "Half an hour" | 30
  vague          | "An hour"      | 60
  guess          | "Two hours"    | 120
}

pub type RoughTime =
  | around(at: time.TimeOfDay, margin: Margin)
  | during(PartOfDay)
  | between(start: time.TimeOfDay, end: time.TimeOfDay)

// This is none only if the window would run off the end of the calendar.
pub fn RoughTime.window(self, date: time.Date) -> Span? {
  match self {
    :around(at, margin) => {
      middle = clock.minute_at(date, at)
      Span.between(middle - margin.minutes, middle + margin.minutes)
    }
    :during(part) => {
      start = clock.midnight(date)
      Span.between(start + part.from_hour * hour, start + part.to_hour * hour)
    }
    :between(start, end) => Span.on(date, start, end)
  }
}

// The plainest way to say a window, for a form that corrects one.
pub fn describing(window: Span) -> (time.Date, RoughTime) {
  date = clock.date_of(window.from)
  for part in PartOfDay.all {
    if RoughTime.during(part).window(date) == window { return (date, :during(part)) }
  }

  for margin in Margin.all {
    if window.minutes() == 2 * margin.minutes {
      middle = window.from + margin.minutes
      return (clock.date_of(middle), :around(clock.time_of(middle), margin))
    }
  }

  (date, :between(clock.time_of(window.from), clock.time_of(window.to)))
}
