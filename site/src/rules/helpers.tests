import time
import ./clock { Minute, Span }

pub fn december(day: Int) -> time.Date { time.Date.of(2026, 12, day) else panic("no such day") }

pub fn clock_time(text: Str) -> time.TimeOfDay {
  time.TimeOfDay.parse(text) else panic("no such time")
}

// A time on a day of December 2026, whose first is a Tuesday.
pub fn at(day: Int, text: Str) -> Minute { clock.minute_at(december(day), clock_time(text)) }

pub fn span(day: Int, start: Str, end: Str) -> Span {
  Span.on(december(day), clock_time(start), clock_time(end)) else panic("no such span")
}
