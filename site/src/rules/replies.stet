// Drafts the reply to a resident. A draft names a source only once the liaison has confirmed it,
// and never names another resident.
import ./book { Book }
import ./clock { Span }
import ./compass
import ./records { Case, Letter, Run }
import ./standing

const holding_reply =
  "I'm checking your report against our site log, and will write again when I know more."

const nothing_found =
  "I've checked our site log for that time, and haven't found anything that explains it. "
    + "That doesn't mean that it wasn't us. Your report stays open on our records as unexplained."

pub fn draft(book: Book, case: Case) -> Letter {
  report = case.report
  facts = "Dear {book.home(report.home).resident},\n\n"
    + "Thank you for telling us that you heard {report.sound.in_a_sentence} {when(report.window)}. "
    + "I'm sorry that you were disturbed.\n\n{finding(book, case)}"
  closing = "If you hear it again, please let me know. Even a rough time helps."
  signature = "{book.liaison}\n{book.site}"
  Letter { text: "{facts}\n\n{closing}\n\nKind regards,\n{signature.trim()}", facts }
}

// A reply is outdated if the facts have changed since it was sent, or since she last said that it
// needed no follow-up.
pub type Progress = unanswered | answered | outdated

pub fn progress(book: Book, case: Case) -> Progress {
  last = case.sent.last() else return :unanswered
  if (case.waived_facts else last.facts) == draft(book, case).facts { :answered } else { :outdated }
}

// The wind is never offered to a resident as an excuse.
pub proof fn wind_never_changes_a_draft(book: Book, windy: Book, case: Case) {
  require identical(windy.runs, book.runs) and identical(windy.activities, book.activities)
  require identical(windy.homes, book.homes)
    and windy.site == book.site
    and windy.liaison == book.liaison
  require book.homes.has(case.report.home)
  claim draft(windy, case) == draft(book, case)
}

// Until she confirms a source, a draft shows nothing of the log but the report's standing and, if
// that's unexplained, whether the log reaches it. It shows nothing of any other resident or report.
// The two books may differ in all else.
pub proof fn an_unpaired_draft_gives_nothing_away(book: Book, other: Book, case: Case) {
  require case.confirmed is none and standing.of(other, case) == standing.of(book, case)
  require standing.of(book, case) == :to_review or is_reached(other, case) == is_reached(book, case)
  require are_addressed_alike(book, other, case)
  require draft(book, case) returns _ and draft(other, case) returns _
  claim draft(other, case) == draft(book, case)
}

// After that, it shows just the confirmed run and its activity.
pub proof fn a_paired_draft_shows_only_its_source(book: Book, other: Book, case: Case, run: Run) {
  require book.source_of(case) == run and other.source_of(case) == run
  require other.activities.get(run.activity) == book.activities.get(run.activity)
  require are_addressed_alike(book, other, case)
  require draft(book, case) returns _ and draft(other, case) returns _
  claim draft(other, case) == draft(book, case)
}

spec fn are_addressed_alike(book: Book, other: Book, case: Case) -> Bool {
  book.homes.get(case.report.home) is some(home)
    and other.homes.get(case.report.home) == home
    and other.site == book.site
    and other.liaison == book.liaison
}

// Some run, of any activity, ends at or after the window's last minute.
spec fn is_reached(book: Book, case: Case) -> Bool {
  any _, run in book.runs { run.span.to >= case.report.window.to }
}

fn finding(book: Book, case: Case) -> Text {
  // A resident is never told that the log explains nothing for a time that it doesn't reach.
  claim if case.confirmed is none and not is_reached(book, case) { result == holding_reply }

  // Otherwise a resident is only kept waiting while there's a lead to review.
  claim if case.confirmed is none and is_reached(book, case) {
    result == if standing.of(book, case) == :to_review { holding_reply } else { nothing_found }
  }

  if book.source_of(case) is some(run) { return explanation(book, case, run) }
  if standing.of(book, case) == :to_review or standing.is_waiting_for_log(book, case) {
    return holding_reply
  }

  nothing_found
}

fn explanation(book: Book, case: Case, run: Run) -> Text {
  activity = book.activity(run.activity)
  lies = activity.place.seen_from(book.home(case.report.home).place)
  "I've checked our site log, and believe that the noise came from our operations. "
    + "The log shows “{activity.name}” {when(run.span)}, "
    + "about {compass.km_text(lies.metres)} {compass.in_words(lies.bearing)} of your home. "
    + "I've recorded your report against that activity."
}

fn when(span: Span) -> Text {
  (start, end) = (clock.time_text(span.from), clock.time_text(span.to))
  date = clock.date_text(span.to)
  if span.from == span.to { return "at {start} on {date}" }
  if clock.date_of(span.from) == clock.date_of(span.to) {
    return "between {start} and {end} on {date}"
  }

  "between {start} on {clock.day_beside(span.from, span.to)} and {end} on {date}"
}
