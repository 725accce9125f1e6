import time
import ./clock { Minute, Span }
import ./period { Period }

pub fn december(day: Int) -> time.Date { time.Date.of(2026, 12, day) else panic("no such day") }

pub fn clock_time(text: Str) -> time.TimeOfDay {
  time.TimeOfDay.parse(text) else panic("no such time")
}

// A time on a day of December 2026, whose first is a Tuesday.
pub fn at(day: Int, text: Str) -> Minute { clock.minute_at(december(day), clock_time(text)) }

pub fn span(day: Int, start: Str, end: Str) -> Span {
  Span.on(december(day), clock_time(start), clock_time(end)) else panic("no such span")
}

pub fn date(text: Str) -> time.Date { time.Date.parse(text) else panic("no such date") }

pub fn days(first: Str, last: Str) -> Period {
  Period.between(date(first), date(last)) else panic("no such period")
}
