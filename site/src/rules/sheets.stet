// Splits a CSV file, or cells that were pasted, into rows. It knows nothing of the book.
import csv
import unicode

pub table Sheet | label: Str             | needed_columns: List<Text>           | optional_columns: List<Text> {
  runs          | "Machinery and blasts" | ["activity", "date", "start", "end"] | ["end date", "note"]
  wind          | "Wind"                 | ["date", "time", "from", "speed"]    | []
}

// Lines that quote marks make into one. A sheet can't show whether those are ditto marks or hold a
// note of several lines, so the liaison has to say.
pub data Join { first: Int, last: Int }

// One line's cells, by their column's name in lower case.
pub data Row { line: Int, values: Map<Text, Text>, has_extra_cells: Bool }

// An unread column has something in it that's being left out, which matters if it's the end date
// under another name.
pub data Contents { rows: List<Row> = [], joins: List<Join>, unread_columns: List<Text> = [] }

// Why none of a sheet can be used. It has the joins that were found by then, since ditto marks are
// often the cause.
pub data Unreadable { message: Text, joins: List<Join> }

// Why one row can't be used.
pub data Problem { message: Text }

// The number and the cells of each line that isn't blank.
data Split { lines: List<(Int, List<Text>)> = [], joins: List<Join> = [] }

pub fn contents(sheet: Sheet, text: Str) -> Contents fails Unreadable {
  Split { lines, joins } = split_lines(with_plain_line_ends(text))
  headings = (lines.first() else return Contents { joins }).1.map(heading => unicode.trim(heading))
  names = headings.map(heading => heading.lower_ascii().replace("_", " "))
  needed = sheet.needed_columns
  if not needed.all(name => names.count(it => it == name) == 1) {
    message = "The first line has to name these columns: {needed.join(", ")}."
    fail Unreadable { message, joins }
  }

  var unread_columns = List<Text>()
  for index, name in names {
    is_read = (needed.has(name) or sheet.optional_columns.has(name)) and names.find(name) == index
    if not is_read and lines[1..].any(line => line.1.get(index)?.is_blank() == false) {
      unread_columns.push(if name.is_empty() { "column {index + 1}" } else { headings[index] })
    }
  }

  rows = lines[1..].map(((line, texts)) => Row.of(line, names, texts))
  Contents { rows, joins, unread_columns }
}

// Lines are numbered, and joins are found, by counting LFs. CR CR LF is what a program on Windows
// writes if it adds a CR to a CR LF. That's one line end, and as two it would double the numbers.
fn with_plain_line_ends(text: Str) -> Text {
  text.replace("\r\r\n", "\n").replace("\r\n", "\n").replace("\r", "\n")
}

fn split_lines(text: Str) -> Split {
  separator = separator_of(text)
  repaired = csv.repair(text, separator, leniency: csv.Leniency { quotes: :allow_bare })
  var reader = csv.reader(repaired, separator), split = Split {}
  loop {
    has_row = reader.next() catch error {
      last = if error.kind == :unclosed_quote { text.trim_end().lines().size } else { error.line }
      if last > reader.line { split.joins.push(Join { first: reader.line, last }) }
      fail Unreadable { message: "That isn't valid CSV: {error}", joins: split.joins }
    }

    if not has_row { return split }
    breaks = reader.row.sum(cell => cell.bytes.count(byte => byte == '\n'))
    if breaks > 0 {
      split.joins.push(Join { first: reader.line, last: reader.line + breaks })
    }

    texts = reader.row.map(cell => "{cell}")
    if texts.any(cell => not cell.is_blank()) { split.lines.push((reader.line, texts)) }
  }
}

// Every sheet has a column of dates, so its first line shows what parts the cells. A guess from
// the other lines can be misled by commas in their notes.
fn separator_of(text: Str) -> csv.Separator {
  first_line = text.trim().cut('\n').0.lower_ascii()
  others: List<csv.Separator> = ['\t', ';']
  others.first_where(it => first_line.split(it).any(heading => heading.trim() == "date"))
    else csv.guess_separator(text)
}

// Of two columns that have one name, the first is read.
fn Row.of(line: Int, names: [Text], texts: [Text]) -> Row {
  var values = Map<Text, Text>()
  for index, name in reverse names { values[name] = texts.get(index)?.trim() else "" }
  Row {
    line,
    values,
    has_extra_cells: texts[min(names.size, texts.size)..].any(it => not it.is_blank()),
  }
}

pub fn Row.optional<T: Owned>(self, column: Str, kind: Str, parse: fn(Str) -> T?) -> T? {
  text = @values.get(column) else return none
  if text.is_empty() { return none }
  parse(text) else fail Problem { message: "“{text}” isn't {kind}." }
}

pub fn Row.needed<T: Owned>(self, column: Str, kind: Str, parse: fn(Str) -> T?) -> T {
  @optional(column, kind, parse) else fail Problem { message: "Its “{column}” is blank." }
}
