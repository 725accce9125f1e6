import json
import ./backups
import ./book { Refusal }
import ./correction { Correction, Stretch, Way }
import ./helpers { at, december, span }
import ./period { Dates }
import ./quarry { blasting, dozer }
import ./records { RunId }

const shifts = """
  Date,Activity,Start,End,Note
  5/12/2026, dozer ,9:00 PM,03:30,"Tipping, top lift"
  ,,,,
  2026-12-06,Blast,13:05
  """

test "runs are read by their columns' names, and bringing them in twice adds nothing" {
  var book = quarry.new_book()
  expect bring_in(edit book, :runs, shifts) == Outcome { taken: 2 }
  expect bring_in(edit book, :runs, shifts) == Outcome { known: 2 }
  expect book.runs.values()[4..] == [
    Run { activity: dozer, span: span(5, "21:00", "03:30"), note: "Tipping, top lift" },
    Run { activity: blasting, span: span(6, "13:05", "13:05") },
  ]
}

test "a run of several days keeps its end date" {
  var book = quarry.new_book()
  text = "activity,date,start,end,{each("End date", "end_date")}\nDozer,7/12/26,6am,7am,9/12/26"
  expect bring_in(edit book, :runs, text) == Outcome { taken: 1 }
  expect book.runs.values()[4].span == clock.Span { from: at(7, "06:00"), to: at(9, "07:00") }
}

test "a blast that a sheet has twice is logged once" {
  var book = quarry.new_book()
  text = "activity,date,start,end\nBlast,7/12/26,1pm\nBlast,2026-12-07,13:00"
  expect bring_in(edit book, :runs, text) == Outcome { taken: 1, known: 1 }
}

test "a sheet that names a needed column twice is refused" {
  var book = quarry.new_book()
  text = "activity,date,start,end,date\nDozer,7/12/26,6am,7am,9/12/26"
  expect bring_in(edit book, :runs, text).problems.size == 1
  expect book == quarry.new_book()
}

test "each line that can't be taken says why" {
  var book = quarry.new_book()
  text = """
    activity,date,start,end
    Crusher,5/12/2026,09:00,10:00
    Dozer,5/13/2026,09:00,10:00
    Dozer,5/12/2026,,10:00
    Dozer,5/12/2026,09:00,late
    Dozer,1/12/2026,23:00,23:30
    Dozer,5/12/2026,09:00,10:00,7/12/2026
    """
  expect bring_in(edit book, :runs, text).problems == [
    "Line 2: “Crusher” isn't on the map.",
    "Line 3: “5/13/2026” isn't a date.",
    "Line 4: Its “start” is blank.",
    "Line 5: “late” isn't a time.",
    "Line 6: The log already has this activity running at that time.",
    "Line 7: It has too many cells. Put quotes round any that has a comma.",
  ]
  expect book == quarry.new_book()
}

test "wind is read from pasted cells" {
  var book = Book()
  text = "Date\tTime\tFrom\tSpeed\r\n1/12/26\t9:00\tNW\t12.6\r\n1/12/26\t10:00\tCALM\t0\r\n"
  expect bring_in(edit book, :wind, text) == Outcome { taken: 2 }
  expect bring_in(edit book, :wind, text) == Outcome { known: 2 }
  expect book.readings[0] == Reading { at: at(1, "09:00"), wind: Wind { from: 315, speed: 13 } }
}

test "a changed reading counts as new, and replaces the old one" {
  var book = Book()
  _ = bring_in(edit book, :wind, "date,time,from,speed\n1/12/26,9:00,N,12")
  expect bring_in(edit book, :wind, "date,time,from,speed\n1/12/26,9:00,S,12")
    == Outcome { taken: 1 }
  expect book.readings == [Reading { at: at(1, "09:00"), wind: Wind { from: 180, speed: 12 } }]
}

test "the wrong sheet is refused by its first line" {
  var book = Book()
  expect bring_in(edit book, :wind, shifts).problems
    == ["The first line has to name these columns: date, time, from, speed."]
}

test "a damaged sheet never loses a logged run" (cut: u8, junk: Text) {
  var book = quarry.new_book()
  place = Int(cut) % shifts.size
  outcome = bring_in(edit book, :runs, "{shifts[..place]}{junk}{shifts[place..]}")
  expect book.runs.size == 4 + outcome.taken
}

test "lines that ditto marks join are given, even in a sheet that can't be read" {
  var book = quarry.new_book()
  text = """
    activity\tdate\tstart\tend\tnote
    Dozer\t7/12/26\t6am\t7am\tTop lift
    Dozer\t8/12/26\t6am\t7am\t"
    Blast\t8/12/26\t1pm\t\t"
    """
  joins: List<Join> = [Join { first: 3, last: 4 }]
  expect bring_in(edit book, :runs, text) == Outcome { joins }
  expect bring_in(edit book, :runs, text.replace("\n", "\r\r\n")) == Outcome { joins }
  expect bring_in(edit book, :wind, text).joins == joins
  expect bring_in(edit book, :wind, "date;time;from;speed;note\r\r;1pm;E;9;\"\r;1pm;E;9;\"")
    == Outcome { joins }

  with_third = text + "\nBlast\t9/12/26\t1pm\t\t\"\n"
  expect bring_in(edit book, :runs, with_third)
    == Outcome { problems: ["That isn't valid CSV: a quote isn't closed, on line 5"], joins }
  further = each("Blast\t10/12/26\t1pm\n", "\"Blast\"\t10/12/26\t1pm\nBlast\t11/12/26\t1pm")
  expect bring_in(edit book, :runs, with_third + further).joins
    == joins + [Join { first: 5, last: 6 }]
  expect book == quarry.new_book()
}

const remarks: List<Text> = [
  "",
  "Wet, slow",
  `"`,
  `6" holes`,
  "Top lift,\nthen the ramp",
  "8/12/26",
]

type Remark = Size where it < 6

// A spreadsheet puts quotes round a cell when it writes a file, and someone who types one doesn't.
fn as_cell(remark: Str, is_quoted: Bool) -> Text {
  if is_quoted { `"` + remark.replace(`"`, `""`) + `"` } else { remark }
}

test "each line of a sheet arrives as it's written, or else the preview holds it up" (
  lines: [(Remark, Remark)],
  is_quoted: Bool,
  is_pasted: Bool,
) {
  gap = if is_pasted { "\t" } else { "," }
  var text = ["activity", "crew", "date", "start", "end", "note"].join(gap), meant = List<Run>()
  for index, (crew, note) in lines {
    from = at(7, "06:00") + index * clock.day
    (activity, name) = if index % 2 == 0 { (dozer, "Dozer") } else { (blasting, "Blast") }
    meant.push(Run { activity, span: clock.Span { from, to: from + 60 }, note: remarks[note] })
    text += "\n{name}{gap}{as_cell(remarks[crew], is_quoted)}{gap}{clock.date_of(from)}{gap}"
    text += "6am{gap}7am{gap}{as_cell(remarks[note], is_quoted)}"
  }

  var book = quarry.new_book()
  outcome = bring_in(edit book, :runs, text, joins_are_meant: is_quoted)
  arrived = book.runs.values()[4..]
  if is_quoted { expect outcome.problems.is_empty() }
  is_held_up = not outcome.problems.is_empty() or (not is_quoted and not outcome.joins.is_empty())
  if not is_held_up { expect arrived == meant }
  expect arrived.all(run => meant.any(it => it.activity == run.activity and it.span == run.span))
}

const headings: List<Text> = [
  "End date",
  "end_date",
  "End date\u{a0}",
  "EndDate",
  "Note",
  "note",
  "Crew",
  "",
]

type Heading = Size where it < 8

test "whatever a sheet has in a further column is read, or else she's told" (
  further: [Heading; 3],
) {
  filled = each(0..3)
  names = further.map(it => headings[it]).join(",")
  values = [0, 1, 2].map(it => if it == filled { "9/12/26" } else { "" }).join(",")
  var book = quarry.new_book()
  outcome =
    bring_in(edit book, :runs, "activity,date,start,end,{names}\nDozer,7/12/26,6am,7am,{values}")
  is_read =
    book.runs.values()[4..].any(run => run.span.to == at(9, "07:00") or run.note == "9/12/26")
  is_refused = outcome.taken == 0 and not outcome.problems.is_empty()
  expect is_refused or is_read == outcome.unread_columns.is_empty()
}

test "the hour that repeats when daylight saving ends doesn't lose a reading unseen" {
  var book = Book()
  text = "date,time,from,speed\n4/4/27,2:00,N,12\n4/4/27,2:00,S,20"
  expect bring_in(edit book, :wind, text)
    == Outcome { taken: 1, problems: ["Line 3: An earlier line has another wind for that minute."] }
}

type Few = u8 where it < 4

test "the wind in the log is the sheet's, less its problems, and what was there before" (
  earlier: [(Few, Few)],
  lines: [(Few, Few)],
) {
  var book = Book(), text = "date,time,from,speed"
  book.add_readings(earlier.map(((hour, strength)) => reading_at(hour, strength)))
  before = copy book.readings
  for (hour, strength) in lines { text += "\n1/12/26,{hour}:00,E,{strength + 1}" }

  outcome = bring_in(edit book, :wind, text)
  expect outcome.taken == book.readings.count(it => not before.has(it))
  expect outcome.taken + outcome.known + outcome.problems.size == lines.size
  for index, (hour, strength) in lines {
    is_problem = outcome.problems.any(it => it.starts_with("Line {index + 2}:"))
    expect book.readings.has(reading_at(hour, strength)) == not is_problem
  }

  for reading in before {
    is_replaced = lines.any(((hour, _)) => reading_at(hour, 0).at == reading.at)
    expect is_replaced or book.readings.has(reading)
  }

  expect bring_in(edit book, :wind, text).taken == 0
}

fn reading_at(hour: Few, strength: Few) -> Reading {
  Reading { at: at(1, "00:00") + Int(hour) * 60, wind: Wind { from: 90, speed: strength + 1 } }
}

test "commas in the remarks don't hide that tabs or semicolons part the cells" {
  var book = quarry.new_book()
  text = """
    activity\tcrew\tdate\tstart\tend\tnote
    Dozer\t"Top lift,\nthen the ramp"\t7/12/26\t6am\t7am\t"Wet, slow"
    Blast\t"Top lift,\nthen the ramp"\t8/12/26\t6am\t7am\t"Wet, slow"
    """
  expect bring_in(edit book, :runs, text.replace("\t", each("\t", ";")), joins_are_meant: true)
    == Outcome {
      taken: 2,
      joins: [Join { first: 2, last: 3 }, Join { first: 4, last: 5 }],
      unread_columns: ["crew"],
    }
}

// Few enough lines that runs often have, or once had, each other's times.
data Entry { is_blast: Bool, hour: Few, is_long: Bool }

type Deed =
  | import_sheet(List<Entry>)
  | edit_run(Few, Entry)
  | correct_clock(is_blast: Bool, way: Way)
  | remove_run(Few)
  | restore_backup

fn Entry.run(self) -> Run {
  from = at(9, "06:00") + Int(@hour) * 60
  span = clock.Span { from, to: from + if @is_long { 30 } else { 0 } }
  Run { activity: if @is_blast { blasting } else { dozer }, span }
}

fn Entry.line(self) -> Text {
  (name, hour) = (if @is_blast { "Blast" } else { "Dozer" }, @hour + 6)
  "\n{name},9/12/26,{hour}:00," + if @is_long { "{hour}:30" } else { "" }
}

fn sheet_of(entries: [Entry]) -> Text {
  "activity,date,start,end" + entries.map(entry => entry.line()).join("")
}

fn carry_out(edit book: Book, deed: Deed) {
  logged = book.runs.keys().filter(id => Int(id) > Int(quarry.second_blast))
  match deed {
    :import_sheet(entries) => _ = bring_in(edit book, :runs, sheet_of(entries))
    :edit_run(index, entry) => _ = book.save_run(logged.get(index) else return, entry.run())
    :correct_clock(is_blast, way) => {
      dates = Dates { first: december(9), last: december(9) }
      stretch = Stretch { activity: if is_blast { blasting } else { dozer }, dates }
      book.correct_clock(Correction { stretch, minutes: 60, way })
    }
    :remove_run(index) => book.remove_run(logged.get(index) else return)
    :restore_backup => book = backups.restore(json.encode(book))
  }
}

test "a line is already logged exactly if a run in the book has ever read that way" (
  first_sheet: List<Entry>,
  deeds: List<Deed>,
) {
  var book = quarry.new_book(), seen = Set<(RunId, Run)>()
  for deed in [Deed.import_sheet(first_sheet)] + deeds {
    carry_out(edit book, deed) catch Refusal(_) { continue }
    for id, run in book.runs { seen.add((id, run)) }
  }

  entry = Entry { is_blast: each(true, false), hour: each(0, 1, 2, 3), is_long: each(true, false) }
  is_logged = book.runs.any((id, _) => seen.has((id, entry.run())))
  before = copy book
  outcome = bring_in(edit book, :runs, sheet_of([entry]))
  expect outcome.known == Int(is_logged)
  if is_logged { expect book == before }

  is_as_it_reads_now = before.runs.any((_, run) => run == entry.run())
  expect outcome.known_by_earlier_times
    == if is_logged and not is_as_it_reads_now { [2] } else { [] }
}

table Ending | text: Str {
  lf         | "\n"
  cr_lf      | "\r\n"
  cr         | "\r"
}

table Gap   | text: Str {
  tab       | "\t"
  comma     | ","
  semicolon | ";"
}

// What someone might type in a cell. The last two can be the ends of a note of several lines.
table Jotting | text: Str {
  nothing     | ""
  ditto       | `"`
  words       | "Top lift"
  quoted      | `"Wet, slow"`
  inches      | `6" holes`
  opening     | `"Misfire`
  closing     | `on 8/12/26"`
}

type TypedLine = logged(has_date: Bool, note: Jotting) | jotted(Jotting)

fn cells_of(line: TypedLine, sheet: Sheet, index: Int) -> List<Text> {
  match line {
    :jotted(note) => [note.text]
    :logged(has_date, note) => {
      date = if has_date { "{clock.date_of(at(7, "00:00") + index * clock.day)}" } else { "" }
      if sheet == :runs {
        ["Blast", date, "1pm", "", note.text]
      } else {
        [date, "1pm", "E", "9", note.text]
      }
    }
  }
}

test "no line of a sheet is left out without the preview saying so" (
  lines: List<TypedLine>,
  sheet: Sheet,
  gap: Gap,
  ending: Ending,
  last_ending: Ending,
) {
  heading = (sheet.needed_columns + ["note"]).join(gap.text)
  texts = List.filled_by(lines.size, i => cells_of(lines[i], sheet, i).join(gap.text))
  var book = quarry.new_book()
  text = ([heading] + texts).join(ending.text) + last_ending.text
  outcome = bring_in(edit book, sheet, text, joins_are_meant: true)
  expect book.runs.size - 4 + book.readings.size == outcome.taken

  if outcome.problems.any(it => not it.starts_with("Line ")) {
    expect outcome.taken == 0
    return
  }

  // Each line that's shown by no join is counted, and so is each join that has something in it.
  expect outcome.joins == joins_in(lines)
  alone = List.filled_by(texts.size, i => i).count(i => {
    texts[i] != "" and not outcome.joins.any(it => it.first <= i + 2 <= it.last)
  })

  filled = outcome.joins.count(
    it => texts[it.first - 2..it.last - 1].any(line => line != "" and line != `"`)
  )
  expect outcome.taken + outcome.known + outcome.problems.size == alone + filled
}

// In a sheet that can be read, a cell that's left open goes on to the next line that has a mark.
fn joins_in(lines: [TypedLine]) -> List<Join> {
  var joins = List<Join>(), opened: Int? = none
  for index, line in lines {
    note = match line {
      :logged(_, it) | :jotted(it) => it
    }

    if opened is some(first) {
      if note.text.has('"') {
        joins.push(Join { first, last: index + 2 })
        opened = none
      }
    } else if note is :ditto | :opening {
      opened = index + 2
    }
  }

  joins
}
