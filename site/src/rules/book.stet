// Everything that the page keeps. The only ways to change it are `set_names` and the methods in the
// parts below. Each claims all that it does, and so that it leaves the rest of the book alone.
import json { Json }
import unicode
import ./clock { Minute, Span }
import ./correction { Correction }
import ./records {
  Activity, ActivityId, Case, Decision, Home, HomeId, Letter, Report, Run, RunId, Timing,
}
import ./wind { Reading }

part book/map, book/log, book/reports, book/replies

pub table Refusal | message: Str {
  gone            | "That's no longer in the book. It may have been undone, or changed in another tab."
  outside_window  | "That run is outside the report's time window."
  clash           | "The log already has this activity running at that time."
  minute_taken    | "The log already has a reading for that minute."
  name_taken      | "Another activity has that name."
  home_in_use     | "This home has made reports, and those always stay in the book."
  activity_in_use | "This activity has runs in the log. Remove those first."
  has_draft       | "Your follow-up would be lost. To let it go, choose “Use a fresh draft” first."
  nothing_to_move | "No run of that activity begins on those dates."
  moved_onto_run  | "A moved run would overlap one of the same activity that isn't moving."
  off_calendar    | "That would move a run off the end of the calendar."
}

// A case is known by its position, since none is ever removed.
pub type Book {
  pub readonly site: Text = "",
  pub readonly liaison: Text = "",
  pub readonly homes: Map<HomeId, Home> = Map(),
  pub readonly activities: Map<ActivityId, Activity> = Map(),
  pub readonly runs: Map<RunId, Run> = Map(),
  // What runs had before each correction or edit, which is how their crews' sheets still read.
  pub readonly earlier_timings: Set<(RunId, Timing)> = Set(),
  pub readonly readings: List<Reading> = [],
  pub readonly cases: List<Case> = [],
  // This has no default, so that some other program's JSON doesn't read as an empty book.
  next_id: Int,
}
  // A confirmed pairing is always with a logged run inside the report's window, whichever of the
  // two is edited later.
  claim every case in @cases { is_pairing_in_window(case, @runs) }
  claim every case in @cases { @homes.has(case.report.home) }
  claim every _, run in @runs { @activities.has(run.activity) }
  claim every earlier in @earlier_timings { @runs.has(earlier.0) }
  // A new record never takes the place of an old one.
  claim every id, _ in @homes { Int(id) < @next_id }
  claim every id, _ in @activities { Int(id) < @next_id }
  claim every id, _ in @runs { Int(id) < @next_id }

pub Book is Json

fn is_pairing_in_window(case: Case, runs: Map<RunId, Run>) -> Bool {
  id = case.confirmed else return true
  run = runs.get(id) else return false
  run.span.from <= case.report.window.to and case.report.window.from <= run.span.to
}

pub fn Book.new() -> Book { Book { next_id: 1 } }

pub fn Book.home(self, id: HomeId) -> read Home {
  @homes.get(id) else panic("a report's home is always in the book")
}

pub fn Book.activity(self, id: ActivityId) -> read Activity {
  @activities.get(id) else panic("a run's activity is always in the book")
}

pub fn Book.run(self, id: RunId) -> read Run {
  @runs.get(id) else panic("a confirmed run is always in the log")
}

pub fn Book.source_of(self, case: Case) -> Run? { @runs.get(try case.confirmed) }

// The parts' claims share these.

// `record` is now under `saved`, which is the id that was asked for, or else one that wasn't in
// use.
spec fn only_saves<Id: Key, Record: Equal>(
  before: Map<Id, Record>,
  after: Map<Id, Record>,
  asked: Id?,
  saved: Id,
  record: Record,
) -> Bool {
  (if asked is some(id) { saved == id } else { not before.has(saved) })
    and after.get(saved) == record
    and every other: Id { other == saved or after.get(other) == before.get(other) }
}

spec fn only_removes<Id: Key, Record: Equal>(
  before: Map<Id, Record>,
  after: Map<Id, Record>,
  id: Id,
) -> Bool {
  not after.has(id) and every other: Id { other == id or after.get(other) == before.get(other) }
}

// The case at `position` has become `changed`, and all else in the book is as it was.
spec fn only_changes(before: Book, after: Book, position: Size, changed: Case) -> Bool {
  identical(after, Book { ..before, cases: after.cases })
    and after.cases.size == before.cases.size
    and every i, case in before.cases {
      after.cases[i] == if i == position { changed } else { case }
    }
}

pub fn Book.set_names(edit self, site: Str, liaison: Str) {
  claim identical(self, Book { ..old self, site, liaison })

  @site = site
  @liaison = liaison
}
