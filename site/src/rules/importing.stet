// Brings the site's logs into the book, from a CSV file or from cells that were pasted.
import csv
import unicode
import ./book { Book, has_had }
import ./cells
import ./clock { Minute }
import ./compass
import ./log_times
import ./records { ActivityId, Run, Timing }
import ./wind { Reading, Wind }

pub table Sheet | label: Str             | needed_columns: Str          | optional_columns: List<Text> {
  runs          | "Machinery and blasts" | "activity, date, start, end" | ["end date", "note"]
  wind          | "Wind"                 | "date, time, from, speed"    | []
}

// Lines that quote marks make into one. A sheet can't show whether those are ditto marks or hold a
// note of several lines, so the liaison has to say.
pub data Join { first: Int, last: Int }

// Every line is taken, was in the book already, has a problem, or is joined to another. An unread
// column has something in it that's being left out, which matters if it's the end date under
// another name.
pub data Outcome {
  taken: Int = 0,
  known: Int = 0,
  // The known lines that match no run as it is now, but only one as it was.
  known_by_earlier_times: List<Int> = [],
  problems: List<Text> = [],
  joins: List<Join> = [],
  unread_columns: List<Text> = [],
}

data Problem { message: Text }

// One line's cells, by their column's name in lower case.
data Row { line: Int, values: Map<Text, Text>, has_extra_cells: Bool }

data Contents { rows: List<Row> = [], unread_columns: List<Text> = [] }

spec fn only_adds_runs(before: Book, after: Book) -> Bool {
  has_same_work(before, after)
    and after.readings == before.readings
    and identical(after.earlier_timings, before.earlier_timings)
    and every id, run in before.runs { after.runs.get(id) == run }
}

spec fn adds_no_run_again(before: Book, after: Book) -> Bool {
  every id, run in after.runs {
    before.runs.has(id)
      or every other, _ in before.runs { not has_had(before, other, run.timing()) }
  }
}

spec fn has_same_work(before: Book, after: Book) -> Bool {
  after.cases == before.cases
    and identical(after.homes, before.homes)
    and identical(after.activities, before.activities)
    and after.site == before.site
    and after.liaison == before.liaison
}

pub fn bring_in(
  edit book: Book,
  sheet: Sheet,
  text: Str,
  joins_are_meant: Bool = false,
) -> Outcome {
  claim if not result.joins.is_empty() and not joins_are_meant { identical(book, old book) }

  // Whatever is in the sheet, it undoes none of the liaison's work, and touches only its own log.
  claim if sheet == :runs { only_adds_runs(old book, book) }

  // Nor does it double a run, however that has been corrected or edited.
  claim adds_no_run_again(old book, book)
  claim if sheet == :wind {
    has_same_work(old book, book)
      and identical(book.runs, old book.runs)
      and book.earlier_timings == old book.earlier_timings
  }

  var joins = List<Join>()
  contents = read_sheet(split_lines(text, edit joins), sheet) catch problem {
    return Outcome { problems: [problem.message], joins }
  }

  if not joins.is_empty() and not joins_are_meant { return Outcome { joins } }
  outcome = match sheet {
    :runs => add_runs(edit book, contents.rows)
    :wind => add_readings(edit book, contents.rows)
  }

  Outcome { ..outcome, joins, unread_columns: contents.unread_columns }
}

fn add_runs(edit book: Book, rows: [Row]) -> Outcome {
  claim only_adds_runs(old book, book)
  claim adds_no_run_again(old book, book)

  var outcome = Outcome {}, known_by_earlier_times = List<Int>()
  var logged = Set.of(book.runs.map((_, run) => run.timing()))
  logged_earlier = Set.of(book.earlier_timings.map(earlier => earlier.1))
  for row in rows {
    invariant only_adds_runs(old book, book) and adds_no_run_again(old book, book)
    invariant every _, run in old book.runs { logged.has(run.timing()) }

    outcome.record(row, () => {
      run = row.run(book)
      if logged.has(run.timing()) { return false }
      if logged_earlier.has(run.timing()) {
        known_by_earlier_times.push(row.line)
        return false
      }

      _ = book.save_run(none, run) catch refusal { fail Problem { message: refusal.message } }
      logged.add(run.timing())
      true
    })
  }

  Outcome { ..outcome, known_by_earlier_times }
}

fn add_readings(edit book: Book, rows: [Row]) -> Outcome {
  var outcome = Outcome {}
  var by_minute = Map.of(book.readings, reading => (reading.at, reading))
  var given = Set<Minute>()
  for row in rows {
    outcome.record(row, () => {
      reading = row.reading()
      is_new = by_minute.get(reading.at) != reading
      if is_new and given.has(reading.at) {
        fail Problem { message: "An earlier line has another wind for that minute." }
      }

      given.add(reading.at)
      by_minute[reading.at] = reading
      is_new
    })
  }

  book.add_readings(by_minute.values())
  outcome
}

// `add` returns false if the book had the row already.
fn Outcome.record(edit self, row: Row, add: fn() -> Bool fails Problem) {
  if row.has_extra_cells {
    return @problems.push(
      "Line {row.line}: It has too many cells. Put quotes round any that has a comma."
    )
  }

  is_new = add() catch problem { return @problems.push("Line {row.line}: {problem.message}") }
  if is_new { @taken += 1 } else { @known += 1 }
}

fn read_sheet(lines: [(Int, List<Text>)], sheet: Sheet) -> Contents {
  headings = (lines.first() else return Contents {}).1.map(heading => unicode.trim(heading))
  names = headings.map(heading => heading.lower_ascii().replace("_", " "))
  needed = sheet.needed_columns.split_text(", ").list()
  if not needed.all(name => names.count(it => it == name) == 1) {
    fail Problem { message: "The first line has to name these columns: {sheet.needed_columns}." }
  }

  var unread_columns = List<Text>()
  for index, name in names {
    is_read = (needed.has(name) or sheet.optional_columns.has(name)) and names.find(name) == index
    if not is_read and lines[1..].any(line => line.1.get(index)?.is_blank() == false) {
      unread_columns.push(if name.is_empty() { "column {index + 1}" } else { headings[index] })
    }
  }

  Contents { rows: lines[1..].map(((line, texts)) => Row.of(line, names, texts)), unread_columns }
}

// Every sheet has a column of dates, so its first line shows what parts the cells. A guess from
// the other lines can be misled by commas in their notes.
fn separator_of(text: Str) -> csv.Separator {
  first_line = text.trim().cut('\n').0.lower_ascii()
  others: List<csv.Separator> = ['\t', ';']
  others.first_where(it => first_line.split(it).any(heading => heading.trim() == "date"))
    else csv.guess_separator(text)
}

// Of two columns that have one name, the first is read.
fn Row.of(line: Int, names: [Text], texts: [Text]) -> Row {
  var values = Map<Text, Text>()
  for index, name in reverse names { values[name] = texts.get(index)?.trim() else "" }
  Row {
    line,
    values,
    has_extra_cells: texts[min(names.size, texts.size)..].any(it => not it.is_blank()),
  }
}

// The number and the cells of each line that isn't blank. `joins` gets those that were found even
// if this fails, since ditto marks are often why it does.
fn split_lines(written: Str, edit joins: List<Join>) -> List<(Int, List<Text>)> {
  text = written.replace("\r\r\n", "\n").replace("\r\n", "\n").replace("\r", "\n")
  separator = separator_of(text)
  repaired = csv.repair(text, separator, leniency: csv.Leniency { quotes: :allow_bare })
  var reader = csv.reader(repaired, separator), lines = List<(Int, List<Text>)>()
  loop {
    has_row = reader.next() catch error {
      last = if error.kind == :unclosed_quote { text.trim_end().lines().size } else { error.line }
      if last > reader.line { joins.push(Join { first: reader.line, last }) }
      fail Problem { message: "That isn't valid CSV: {error}" }
    }

    if not has_row { return lines }
    breaks = reader.row.sum(cell => cell.bytes.count(byte => byte == '\n'))
    if breaks > 0 {
      joins.push(Join { first: reader.line, last: reader.line + breaks })
    }

    texts = reader.row.map(cell => "{cell}")
    if texts.any(cell => not cell.is_blank()) { lines.push((reader.line, texts)) }
  }
}

fn Row.run(self, book: Book) -> Run {
  activity = @needed("activity", "on the map", name => book.activity_named(name))
  date = @needed("date", "a date", cells.date)
  start = @needed("start", "a time", cells.time_of_day)
  end = @optional("end", "a time", cells.time_of_day)
  end_date = @optional("end date", "a date", cells.date)
  span = log_times.span(date, start, end, end_date) catch muddle {
    fail Problem { message: muddle.message }
  }

  Run { activity, span, note: @values.get("note") else "" }
}

fn Row.reading(self) -> Reading {
  date = @needed("date", "a date", cells.date)
  at = clock.minute_at(date, @needed("time", "a time", cells.time_of_day))
  speed = @needed("speed", "a speed", wind.read_speed)

  // Still air has no direction, and a station writes "CALM" or nothing there.
  from = if speed == 0 { 0 } else { @needed("from", "a direction", compass.read_bearing) }
  Reading { at, wind: Wind { from, speed } }
}

fn Row.optional<T: Owned>(self, column: Str, kind: Str, parse: fn(Str) -> T?) -> T? {
  text = @values.get(column) else return none
  if text.is_empty() { return none }
  parse(text) else fail Problem { message: "“{text}” isn't {kind}." }
}

fn Row.needed<T: Owned>(self, column: Str, kind: Str, parse: fn(Str) -> T?) -> T {
  @optional(column, kind, parse) else fail Problem { message: "Its “{column}” is blank." }
}
