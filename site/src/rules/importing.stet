// Brings the rows of a sheet into the book, and says what became of each.
import ./book { Book, has_had }
import ./cells
import ./clock { Minute }
import ./compass
import ./log_times
import ./records { ActivityId, Run, Timing }
import ./sheets { Join, Problem, Row, Sheet }
import ./wind { Reading, Wind }

// Every line is taken, was in the book already, has a problem, or is joined to another.
pub data Outcome {
  taken: Int = 0,
  known: Int = 0,
  // The known lines that match no run as it is now, but only one as it was.
  known_by_earlier_times: List<Int> = [],
  problems: List<Text> = [],
  joins: List<Join> = [],
  unread_columns: List<Text> = [],
}

// What became of a row that has no problem.
type Fate = taken | known | known_by_earlier_times

spec fn only_adds_runs(before: Book, after: Book) -> Bool {
  has_same_work(before, after)
    and after.readings == before.readings
    and identical(after.earlier_timings, before.earlier_timings)
    and every id, run in before.runs { after.runs.get(id) == run }
}

spec fn adds_no_run_again(before: Book, after: Book) -> Bool {
  every id, run in after.runs {
    before.runs.has(id)
      or every other, _ in before.runs { not has_had(before, other, run.timing()) }
  }
}

spec fn has_same_work(before: Book, after: Book) -> Bool {
  after.cases == before.cases
    and identical(after.homes, before.homes)
    and identical(after.activities, before.activities)
    and after.site == before.site
    and after.liaison == before.liaison
}

pub fn bring_in(
  edit book: Book,
  sheet: Sheet,
  text: Str,
  joins_are_meant: Bool = false,
) -> Outcome {
  claim if not result.joins.is_empty() and not joins_are_meant { identical(book, old book) }

  // Whatever is in the sheet, it undoes none of the liaison's work, and touches only its own log.
  claim if sheet == :runs { only_adds_runs(old book, book) }

  // Nor does it double a run, however that has been corrected or edited.
  claim adds_no_run_again(old book, book)
  claim if sheet == :wind {
    has_same_work(old book, book)
      and identical(book.runs, old book.runs)
      and book.earlier_timings == old book.earlier_timings
  }

  contents = sheets.contents(sheet, text) catch unreadable {
    return Outcome { problems: [unreadable.message], joins: unreadable.joins }
  }

  joins = contents.joins
  if not joins.is_empty() and not joins_are_meant { return Outcome { joins } }
  outcome = match sheet {
    :runs => add_runs(edit book, contents.rows)
    :wind => add_readings(edit book, contents.rows)
  }

  Outcome { ..outcome, joins, unread_columns: contents.unread_columns }
}

fn add_runs(edit book: Book, rows: [Row]) -> Outcome {
  claim only_adds_runs(old book, book)
  claim adds_no_run_again(old book, book)

  var outcome = Outcome {}
  var logged = Set.of(book.runs.map((_, run) => run.timing()))
  logged_earlier = Set.of(book.earlier_timings.map(earlier => earlier.1))
  for row in rows {
    invariant only_adds_runs(old book, book) and adds_no_run_again(old book, book)
    invariant every _, run in old book.runs { logged.has(run.timing()) }

    outcome.record(row, () => {
      run = run_in(row, book)
      if logged.has(run.timing()) { return :known }
      if logged_earlier.has(run.timing()) { return :known_by_earlier_times }

      _ = book.save_run(none, run) catch refusal { fail Problem { message: refusal.message } }
      logged.add(run.timing())
      :taken
    })
  }

  outcome
}

fn add_readings(edit book: Book, rows: [Row]) -> Outcome {
  var outcome = Outcome {}
  var by_minute = Map.of(book.readings, reading => (reading.at, reading))
  var given = Set<Minute>()
  for row in rows {
    outcome.record(row, () => {
      reading = reading_in(row)
      is_new = by_minute.get(reading.at) != reading
      if is_new and given.has(reading.at) {
        fail Problem { message: "An earlier line has another wind for that minute." }
      }

      given.add(reading.at)
      by_minute[reading.at] = reading
      if is_new { :taken } else { :known }
    })
  }

  book.add_readings(by_minute.values())
  outcome
}

fn Outcome.record(edit self, row: Row, add: fn() -> Fate fails Problem) {
  if row.has_extra_cells {
    return @problems.push(
      "Line {row.line}: It has too many cells. Put quotes round any that has a comma."
    )
  }

  fate = add() catch problem { return @problems.push("Line {row.line}: {problem.message}") }
  if fate == :taken { @taken += 1 } else { @known += 1 }
  if fate == :known_by_earlier_times { @known_by_earlier_times.push(row.line) }
}

fn run_in(row: Row, book: Book) -> Run {
  activity = row.needed("activity", "on the map", name => book.activity_named(name))
  date = row.needed("date", "a date", cells.date)
  start = row.needed("start", "a time", cells.time_of_day)
  end = row.optional("end", "a time", cells.time_of_day)
  end_date = row.optional("end date", "a date", cells.date)
  span = log_times.span(date, start, end, end_date) catch muddle {
    fail Problem { message: muddle.message }
  }

  Run { activity, span, note: row.values.get("note") else "" }
}

fn reading_in(row: Row) -> Reading {
  date = row.needed("date", "a date", cells.date)
  at = clock.minute_at(date, row.needed("time", "a time", cells.time_of_day))
  speed = row.needed("speed", "a speed", wind.read_speed)

  // Still air has no direction, and a station writes "CALM" or nothing there.
  from = if speed == 0 { 0 } else { row.needed("from", "a direction", compass.read_bearing) }
  Reading { at, wind: Wind { from, speed } }
}
