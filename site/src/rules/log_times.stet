// The times of a run, as a form or a line of a spreadsheet gives them.
import time
import ./clock { Span }

pub table Muddle | message: Str {
  no_end_time    | "There's an end date but no end time."
  same_times     | "It ends as it starts. Leave the end blank for a blast, or give an end date."
  backwards      | "The run ends before it starts."
}

// A run with no end is a single moment. With no end date, a run lasts less than a day, and so equal
// times are refused: they could mean a blast or a whole day, and a wrong guess would hide a source.
pub fn span(
  date: time.Date,
  start: time.TimeOfDay,
  end: time.TimeOfDay?,
  end_date: time.Date?,
) -> Span {
  spec finishes_at = end else start
  spec first = date.day_number() * 24 * 60 + start.hour * 60 + start.minute
  spec last =
    (end_date else date).day_number() * 24 * 60 + finishes_at.hour * 60 + finishes_at.minute
  spec is_overnight = end_date is none and last < first
  claim if succeeds {
    result.from == first and result.to == if is_overnight { last + 24 * 60 } else { last }
  }

  spec is_unclear = if end is none { last != first } else { end == start and end_date is none }
  spec is_backwards = end_date is not none and last < first
  claim if date.year < 9999 { fails == (is_unclear or is_backwards) }

  if end is none and (end_date else date) != date { fail Muddle.no_end_time }
  if end == start and end_date is none { fail Muddle.same_times }

  finish = end else start
  found = if end_date is some(last_day) {
    Span.between(clock.minute_at(date, start), clock.minute_at(last_day, finish))
  } else {
    Span.on(date, start, finish)
  }

  found else fail Muddle.backwards
}
