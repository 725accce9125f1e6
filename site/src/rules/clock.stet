// Times as the site's wall clock shows them. The log and the residents share that clock, so no time
// zone comes into it, and the page reads the same wherever it's opened.
import time

pub const hour = 60
pub const day = 24 * hour

const weekdays: [Str; 7] = ["Mon", "Tue", "Wed", "Thu", "Fri", "Sat", "Sun"]

// Minutes since 1970 began. The range is that of `time.Date`.
pub type Minute = Int where -719_528 * day <= it < 2_932_897 * day

// Both ends belong to a span, so a blast is one that ends in the minute when it starts.
pub data Span { from: Minute, to: Minute } where from <= to

pub fn Span.between(from: Int, to: Int) -> Span? {
  if from > to { return none }
  Span { from: try Minute.of(from), to: try Minute.of(to) }
}

// An end that's earlier on the clock than the start falls on the next day, as a night shift's does.
pub fn Span.on(date: time.Date, start: time.TimeOfDay, end: time.TimeOfDay) -> Span? {
  (from, to) = (minute_at(date, start), minute_at(date, end))
  Span.between(from, if to < from { to + day } else { to })
}

pub fn Span.minutes(self) -> Int { @to - @from }

pub fn Span.has(self, minute: Int) -> Bool { @from <= minute <= @to }

pub fn Span.overlaps(self, other: Span) -> Bool {
  // Two spans overlap exactly when some minute is in both.
  claim if result {
    @has(max(@from, other.from)) and other.has(max(@from, other.from))
  }

  claim every minute: Minute {
    if @has(minute) and other.has(minute) { result }
  }

  @from <= other.to and other.from <= @to
}

pub fn Span.shared_with(self, other: Span) -> Span {
  require @overlaps(other)
  claim every minute: Minute { result.has(minute) == (@has(minute) and other.has(minute)) }

  Span { from: max(@from, other.from), to: min(@to, other.to) }
}

// How many minutes lie between the span and a minute, which is 0 for one inside it.
pub fn Span.gap_to(self, minute: Minute) -> Int {
  claim result
    == if minute < @from { @from - minute } else if minute > @to { minute - @to } else { 0 }

  max(0, max(@from - minute, minute - @to))
}

pub fn midnight(date: time.Date) -> Minute { date.day_number() * day }

pub fn minute_at(date: time.Date, of_day: time.TimeOfDay) -> Minute {
  midnight(date) + of_day.hour * hour + of_day.minute
}

pub fn date_of(minute: Minute) -> time.Date { time.Date.from_day_number(minute.floor_div(day)) }

pub fn time_of(minute: Int) -> time.TimeOfDay {
  time.TimeOfDay.from_ms_since_midnight(minute.floor_mod(day) * 60_000)
}

// As in "9:05 pm", or "9 pm" on the hour.
pub fn time_text(minute: Int) -> Text {
  of_day = time_of(minute)
  hours = (of_day.hour + 11) % 12 + 1
  half = if of_day.hour < 12 { "am" } else { "pm" }
  if of_day.minute == 0 { "{hours} {half}" } else { "{hours}:{of_day.minute.zero_pad(2)} {half}" }
}

// As in "Tue 1 Dec".
pub fn day_text(minute: Minute) -> Text {
  date = date_of(minute)
  "{weekdays[date.weekday() - 1]} {date.day} {time.month_names[date.month - 1].first_bytes(3)}"
}

// As in "Tue 1 Dec 2026".
pub fn date_text(minute: Minute) -> Text { "{day_text(minute)} {date_of(minute).year}" }

// A day that's written beside another's date needs its year only if that differs.
pub fn day_beside(minute: Minute, other: Minute) -> Text {
  if date_of(minute).year == date_of(other).year { day_text(minute) } else { date_text(minute) }
}

// As in "2026-12-01 22:00:00", which sorts as the times do.
pub fn sortable_text(minute: Minute) -> Text { "{date_of(minute)} {time_of(minute)}" }

// As in "10 pm to 6 am".
pub fn Span.times_text(self) -> Text {
  if @from == @to { return time_text(@from) }
  if @minutes() >= day { return @full_text() }
  "{time_text(@from)} to {time_text(@to)}"
}

// As in "Tue 1 Dec 2026, 10 pm to Wed 2 Dec, 6 am".
pub fn Span.full_text(self) -> Text {
  start = "{date_text(@from)}, {time_text(@from)}"
  if @from == @to { return start }
  if date_of(@from) == date_of(@to) { return "{start} to {time_text(@to)}" }
  "{start} to {day_beside(@to, @from)}, {time_text(@to)}"
}

// As in "2 h 5 min".
pub fn length_text(minutes: Int) -> Text {
  if minutes < hour { return "{minutes} min" }
  if minutes % hour == 0 { "{minutes / hour} h" } else { "{minutes / hour} h {minutes % hour} min" }
}
