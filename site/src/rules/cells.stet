// Reads dates and times as an Australian spreadsheet writes them.
import time

// Takes 2026-12-01, 1/12/2026 or 1/12/26. The day always comes before the month.
pub fn date(text: Str) -> time.Date? {
  [day, month, year] = text.split('/').list() else return time.Date.parse(text)
  if year.size != 2 and year.size != 4 { return none }
  century = if year.size == 2 { 2000 } else { 0 }
  time.Date.of(century + (try digits(year)), try digits(month), try digits(day))
}

// Takes 21:05, 21:05:30, 9:05 pm or 9pm. Any seconds are dropped.
pub fn time_of_day(text: Str) -> time.TimeOfDay? {
  lower = text.lower_ascii()
  twelve_hour = lower.strip_suffix("am") else lower.strip_suffix("pm")
  parts = (twelve_hour else lower).trim().split(':').list()
  if parts.size > 3 or (parts.size == 1 and twelve_hour is none) { return none }
  if parts[1..].any(part => part.size != 2 or digits(part) is none) { return none }

  hour = try digits(parts[0])
  minute = try digits(parts.get(1) else "0")
  if twelve_hour is none { return time.TimeOfDay.of(hour, minute, 0) }
  if hour < 1 or hour > 12 { return none }
  time.TimeOfDay.of(hour % 12 + (if lower.ends_with("pm") { 12 } else { 0 }), minute, 0)
}

fn digits(text: Str) -> Int? { text.parse_digits(10) }
