// The complaints register, which is published. The file is written from `RegisterLine`s alone, and
// the only typed text that a line can hold is its source's name.
import csv
import ./book { Book }
import ./clock { Minute, Span }
import ./events { Mystery }
import ./period { Period }
import ./records { Case }
import ./replies { Progress }
import ./sounds { Sound }
import ./standing

pub table Finding | label: Str {
  paired          | "Paired"
  to_review       | "To review"
  unexplained     | "Unexplained"
  log_stops_short | "Unexplained (log stops short)"
}

// Reports are numbered from 1, and an event goes by the lowest number in it.
pub data RegisterLine {
  number: Int,
  window: Span,
  sound: Sound,
  finding: Finding,
  source: Text?,
  event: Int?,
  reply: Progress,
}

fn finding_of(book: Book, case: Case) -> Finding {
  match standing.of(book, case) {
    :paired => :paired
    :to_review => :to_review
    :unexplained => if standing.is_waiting_for_log(book, case) {
      :log_stops_short
    } else {
      :unexplained
    }
  }
}

// The position of the first report in this one's event. One that's to review has no event yet.
fn first_in_event(book: Book, mysteries: [Mystery], position: Size) -> Size? {
  if book.cases[position].confirmed is some(run) {
    return book.cases.find_where(case => case.confirmed == run)
  }

  (try mysteries.first_where(it => it.cases.has(position))).cases.min()
}

fn line_for(book: Book, mysteries: [Mystery], position: Size) -> RegisterLine {
  claim result.number == position + 1 and is_true_to(book, book.cases[position], result)

  case = book.cases[position]
  RegisterLine {
    number: position + 1,
    window: case.report.window,
    sound: case.report.sound,
    finding: finding_of(book, case),
    source: book.source_of(case).map(run => book.activity(run.activity).name),
    event: first_in_event(book, mysteries, position).map(first => first + 1),
    reply: replies.progress(book, case),
  }
}

// A line has its own report's facts, and names a source only if she has confirmed that one.
spec fn is_true_to(book: Book, case: Case, line: RegisterLine) -> Bool {
  is_reached = any _, run in book.runs { run.span.to >= case.report.window.to }
  finding: Finding = match standing.of(book, case) {
    :paired => :paired
    :to_review => :to_review
    :unexplained => if is_reached { :unexplained } else { :log_stops_short }
  }

  has_its_source = if case.confirmed is some(id) {
    book.runs.get(id) is some(run) and line.source == book.activities.get(run.activity)?.name
  } else {
    line.source is none
  }

  line.window == case.report.window
    and line.sound == case.report.sound
    and line.finding == finding
    and has_its_source
    and line.reply == replies.progress(book, case)
}

// The mysteries are the whole book's.
pub fn lines(book: Book, mysteries: [Mystery], period: Period) -> List<RegisterLine> {
  // Each of the period's reports has one line, and there are no others.
  claim every position, case in book.cases {
    result.count(line => line.number == position + 1) == Int(period.has(case.report.window.from))
  }

  claim every line in result {
    book.cases.get(line.number - 1) is some(case) and is_true_to(book, case, line)
  }

  claim every i in 1..result.size {
    (result[i - 1].window.from, result[i - 1].number) <= (result[i].window.from, result[i].number)
  }

  // The public is never shown a name that's only a suspicion, or text from anywhere else in the
  // book.
  claim every line in result {
    if line.source is some(text) {
      line.finding == :paired and any _, activity in book.activities { activity.name == text }
    }
  }

  var found = List<RegisterLine>()
  for position, case in book.cases {
    invariant every line in found { line.number <= position }
    invariant every earlier in 0..position {
      found.count(line => line.number == earlier + 1)
        == Int(period.has(book.cases[earlier].report.window.from))
    }

    if period.has(case.report.window.from) { found.push(line_for(book, mysteries, position)) }
  }

  found.sort_by(line => (line.window.from, line.number))
  found
}

table reply_text(reply: Progress) -> Str {
  :unanswered => "Not replied"
  :answered   => "Replied"
  :outdated   => "Follow-up due"
}

// As in "2026-12-01 04:00".
fn minute_text(minute: Minute) -> Text {
  of_day = clock.time_of(minute)
  "{clock.date_of(minute)} {of_day.hour.zero_pad(2)}:{of_day.minute.zero_pad(2)}"
}

pub fn csv_text(listed: [RegisterLine]) -> Text {
  var out = csv.Writer.for_people(',')
  out.write_row(["Report", "From", "To", "Sound", "Finding", "Source", "Event", "Reply"])
  for line in listed {
    out.write_row([
      "{line.number}",
      minute_text(line.window.from),
      minute_text(line.window.to),
      line.sound.label,
      line.finding.label,
      line.source else "",
      line.event.map(number => "{number}") else "",
      reply_text(line.reply),
    ])
  }

  out.take_text()
}
