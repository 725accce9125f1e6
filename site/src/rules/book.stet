// Everything that the page keeps, and the only ways to change it.
import json { Json }
import unicode
import ./clock { Minute, Span }
import ./correction { Correction }
import ./records {
  Activity, ActivityId, Case, Decision, Home, HomeId, Letter, Report, Run, RunId, Timing,
}
import ./wind { Reading }

pub table Refusal | message: Str {
  gone            | "That's no longer in the book. It may have been undone, or changed in another tab."
  outside_window  | "That run is outside the report's time window."
  clash           | "The log already has this activity running at that time."
  minute_taken    | "The log already has a reading for that minute."
  name_taken      | "Another activity has that name."
  home_in_use     | "This home has made reports, and those always stay in the book."
  activity_in_use | "This activity has runs in the log. Remove those first."
  has_draft       | "Your follow-up would be lost. To let it go, choose “Use a fresh draft” first."
  nothing_to_move | "No run of that activity begins on those dates."
  moved_onto_run  | "A moved run would overlap one of the same activity that isn't moving."
  off_calendar    | "That would move a run off the end of the calendar."
}

// A case is known by its position, since none is ever removed.
pub type Book {
  pub readonly site: Text = "",
  pub readonly liaison: Text = "",
  pub readonly homes: Map<HomeId, Home> = Map(),
  pub readonly activities: Map<ActivityId, Activity> = Map(),
  pub readonly runs: Map<RunId, Run> = Map(),
  // What runs had before each correction or edit, which is how their crews' sheets still read.
  pub readonly earlier_timings: Set<(RunId, Timing)> = Set(),
  pub readonly readings: List<Reading> = [],
  pub readonly cases: List<Case> = [],
  // This has no default, so that some other program's JSON doesn't read as an empty book.
  next_id: Int,
}
  // A confirmed pairing is always with a logged run inside the report's window, whichever of the
  // two is corrected later.
  claim every case in @cases { is_pairing_in_window(case, @runs) }
  claim every case in @cases { @homes.has(case.report.home) }
  claim every _, run in @runs { @activities.has(run.activity) }
  claim every earlier in @earlier_timings { @runs.has(earlier.0) }
  // A new record never takes the place of an old one.
  claim every id, _ in @homes { Int(id) < @next_id }
  claim every id, _ in @activities { Int(id) < @next_id }
  claim every id, _ in @runs { Int(id) < @next_id }

pub Book is Json

fn is_pairing_in_window(case: Case, runs: Map<RunId, Run>) -> Bool {
  id = case.confirmed else return true
  run = runs.get(id) else return false
  run.span.from <= case.report.window.to and case.report.window.from <= run.span.to
}

pub fn Book.new() -> Book { Book { next_id: 1 } }

pub fn Book.home(self, id: HomeId) -> read Home {
  @homes.get(id) else panic("a report's home is always in the book")
}

pub fn Book.activity(self, id: ActivityId) -> read Activity {
  @activities.get(id) else panic("a run's activity is always in the book")
}

pub fn Book.run(self, id: RunId) -> read Run {
  @runs.get(id) else panic("a confirmed run is always in the log")
}

pub fn Book.source_of(self, case: Case) -> Run? { @runs.get(try case.confirmed) }

// The run is in the book, and has this activity and these times, or once had them.
pub spec fn has_had(book: Book, id: RunId, timing: Timing) -> Bool {
  book.runs.get(id) is some(run)
    and (run.activity == timing.activity and run.span == timing.span
      or book.earlier_timings.has((id, timing)))
}

// Each run that's still in the book is known by all that it was known by, and by what it has now,
// and by nothing else.
spec fn remembers_timings(before: Book, after: Book) -> Bool {
  every id, run in after.runs {
    every timing: Timing {
      has_had(after, id, timing) == (has_had(before, id, timing) or timing == run.timing())
    }
  }
}

// Each change below claims all that it does, and so that it leaves the rest of the book alone.

// `record` is now under `saved`, which is the id that was asked for, or else one that wasn't in
// use.
spec fn only_saves<Id: Key, Record: Equal>(
  before: Map<Id, Record>,
  after: Map<Id, Record>,
  asked: Id?,
  saved: Id,
  record: Record,
) -> Bool {
  (if asked is some(id) { saved == id } else { not before.has(saved) })
    and after.get(saved) == record
    and every other: Id { other == saved or after.get(other) == before.get(other) }
}

spec fn only_removes<Id: Key, Record: Equal>(
  before: Map<Id, Record>,
  after: Map<Id, Record>,
  id: Id,
) -> Bool {
  not after.has(id) and every other: Id { other == id or after.get(other) == before.get(other) }
}

pub fn Book.set_names(edit self, site: Str, liaison: Str) {
  claim identical(self, Book { ..old self, site, liaison })

  @site = site
  @liaison = liaison
}

// Each `save_` method corrects the record that has this id, or adds one if there's no id.
pub fn Book.save_home(edit self, id: HomeId?, home: Home) -> ignorable HomeId {
  claim fails == (id is some(asked) and not (old @homes).has(asked))
  claim if fails { identical(self, old self) }
  claim identical(self, Book { ..old self, homes: @homes, next_id: @next_id })
  claim if succeeds { only_saves(old @homes, @homes, id, result, home) }

  if id is some(known) and not @homes.has(known) { fail Refusal.gone }
  saved = id else HomeId(@next_id)
  if id is none { @next_id += 1 }
  @homes[saved] = home
  saved
}

pub fn Book.remove_home(edit self, id: HomeId) {
  claim fails == any case in @cases { case.report.home == id }
  claim if fails { identical(self, old self) } else { only_removes(old @homes, @homes, id) }
  claim identical(self, Book { ..old self, homes: @homes })

  if @cases.any(case => case.report.home == id) { fail Refusal.home_in_use }
  @homes.retain((other, _) => other != id)
}

pub fn Book.activity_named(self, name: Str) -> ActivityId? {
  wanted = unicode.name_key(name)
  for id, activity in @activities {
    if unicode.name_key(activity.name) == wanted { return id }
  }

  none
}

pub fn Book.save_activity(edit self, id: ActivityId?, activity: Activity) -> ignorable ActivityId {
  claim if fails { identical(self, old self) }
  claim identical(self, Book { ..old self, activities: @activities, next_id: @next_id })
  claim if succeeds {
    only_saves(old @activities, @activities, id, result, activity)
  }

  // An activity is refused for no other reason than a missing record, or a name that's in use.
  spec is_gone = id is some(asked) and not (old @activities).has(asked)
  spec is_taken = any other, named in old @activities {
    id != other and unicode.name_key(named.name) == unicode.name_key(activity.name)
  }

  claim if fails { is_gone or is_taken }

  if id is some(known) and not @activities.has(known) { fail Refusal.gone }
  saved = id else ActivityId(@next_id)
  if @activity_named(activity.name) is some(named) and named != saved { fail Refusal.name_taken }
  if id is none { @next_id += 1 }
  @activities[saved] = activity
  saved
}

pub fn Book.remove_activity(edit self, id: ActivityId) {
  claim fails == any _, run in @runs { run.activity == id }
  claim if fails { identical(self, old self) }
  claim identical(self, Book { ..old self, activities: @activities })
  claim if succeeds { only_removes(old @activities, @activities, id) }

  if @runs.any((_, run) => run.activity == id) { fail Refusal.activity_in_use }
  @activities.retain((other, _) => other != id)
}

// An event that was logged twice could be counted twice. One shift may begin as the last one ends.
pub fn are_clashing(a: Run, b: Run) -> Bool {
  a.activity == b.activity
    and (a.span.from == b.span.from or (a.span.from < b.span.to and b.span.from < a.span.to))
}

// The same work begins in the same minute, or one run begins while the other is under way.
pub spec fn is_same_event(a: Run, b: Run) -> Bool {
  (first, second) = if a.span.from <= b.span.from { (a.span, b.span) } else { (b.span, a.span) }
  a.activity == b.activity and (second.from == first.from or second.from < first.to)
}

spec fn have_same_reports(a: [Case], b: [Case]) -> Bool {
  a.size == b.size and every i in 0..a.size { a[i].report == b[i].report }
}

// The reports that were paired with this run lose that pairing, unless it still has a `span` that
// shares a minute with their window. Nothing else about any case changes.
spec fn only_unpairs(before: [Case], after: [Case], id: RunId, span: Span?) -> Bool {
  after.size == before.size and every i, case in before {
    is_in_window = span is some(ran) and ran.overlaps(case.report.window)
    is_parted = case.confirmed == id and not is_in_window
    after[i] == if is_parted { Case { ..case, confirmed: none } } else { case }
  }
}

// Every confirmation and rejection of this run is taken back, and nothing else about any case.
spec fn only_reopens(before: [Case], after: [Case], id: RunId) -> Bool {
  after.size == before.size and every i, case in before {
    confirmed = if case.confirmed == id { none } else { case.confirmed }
    after[i] == Case { ..case, confirmed, rejected: case.rejected.filter(other => other != id) }
  }
}

// A correction that moves a run out of a report's window takes back their pairing. One that gives
// it another activity takes back every decision on it, since those were about the old activity.
pub fn Book.save_run(edit self, id: RunId?, run: Run) -> ignorable RunId {
  claim have_same_reports(@cases, old @cases)
  claim if fails { identical(self, old self) }
  claim identical(self, Book {
    ..old self,
    runs: @runs,
    earlier_timings: @earlier_timings,
    cases: @cases,
    next_id: @next_id,
  })

  claim remembers_timings(old self, self)
  claim if succeeds { only_saves(old @runs, @runs, id, result, run) }
  claim if succeeds {
    if (old @runs).get(result) is some(was) and was.activity != run.activity {
      only_reopens(old @cases, @cases, result)
    } else {
      only_unpairs(old @cases, @cases, result, run.span)
    }
  }

  // An event can't be logged twice, and a run is refused for no other reason than that or a missing
  // record.
  spec is_logged = any other, logged in old @runs { id != other and is_same_event(logged, run) }
  spec is_gone = id is some(asked) and not (old @runs).has(asked)
  claim fails == (is_logged or is_gone or not @activities.has(run.activity))

  // No report ends up blamed on, or cleared of, an activity that she made no decision about.
  claim every i, case in @cases {
    every other, logged in old @runs {
      earlier = (old @cases)[i]
      is_same_work = @runs.get(other)?.activity == logged.activity
      (case.confirmed != other or (earlier.confirmed == other and is_same_work))
        and (not case.rejected.has(other) or (earlier.rejected.has(other) and is_same_work))
    }
  }

  // Logging today's blast undoes none of the liaison's work.
  claim if id is none {
    @cases == old @cases and identical(@earlier_timings, old @earlier_timings)
  }

  if id is some(known) and not @runs.has(known) { fail Refusal.gone }
  if not @activities.has(run.activity) { fail Refusal.gone }
  saved = id else RunId(@next_id)
  if @runs.any((other, logged) => other != saved and are_clashing(logged, run)) {
    fail Refusal.clash
  }

  is_other_work = @runs.get(saved) is some(previous) and previous.activity != run.activity
  if @runs.get(saved)?.timing() is some(earlier) and earlier != run.timing() {
    @earlier_timings.add((saved, earlier))
  }

  if id is none { @next_id += 1 }
  @runs[saved] = run
  for done, edit case in @cases {
    invariant if is_other_work { only_reopens((old @cases)[..done], @cases[..done], saved) }
    invariant if not is_other_work {
      only_unpairs((old @cases)[..done], @cases[..done], saved, run.span)
    }

    if is_other_work {
      case.take_back(saved)
    } else if case.confirmed == saved and not run.span.overlaps(case.report.window) {
      case.confirmed = none
    }
  }

  saved
}

pub fn Book.remove_run(edit self, id: RunId) {
  claim have_same_reports(@cases, old @cases)
  claim identical(self, Book {
    ..old self,
    runs: @runs,
    earlier_timings: @earlier_timings,
    cases: @cases,
  })

  claim remembers_timings(old self, self)
  claim only_removes(old @runs, @runs, id)
  claim only_unpairs(old @cases, @cases, id, none)

  @runs.retain((other, _) => other != id)
  @earlier_timings.retain(earlier => earlier.0 != id)
  prove every earlier: (RunId, Timing) {
    @earlier_timings.has(earlier) == ((old @earlier_timings).has(earlier) and earlier.0 != id)
  }

  for edit case in @cases {
    if case.confirmed == id { case.confirmed = none }
  }
}

// This run isn't moving, and one that is would become the same event.
spec fn is_in_the_way(runs: Map<RunId, Run>, correction: Correction, run: Run) -> Bool {
  not correction.stretch.has(run) and any _, other in runs {
    correction.stretch.has(other) and correction.moved(other) is some(it) and is_same_event(run, it)
  }
}

// A run that isn't moving, and that a moved one would clash with. The moved runs can't get in each
// other's way, since they all move together.
pub fn Book.run_in_the_way(self, correction: Correction) -> Run? {
  claim (result is none) == every _, run in @runs { not is_in_the_way(@runs, correction, run) }
  claim if result is some(found) { is_in_the_way(@runs, correction, found) }

  stretch = correction.stretch
  moved = @runs.filter_map((_, run) => if stretch.has(run) { correction.moved(run) } else { none })
  for _, run in @runs {
    is_staying = run.activity == stretch.activity and not stretch.has(run)
    if is_staying and moved.any(it => are_clashing(run, it)) { return run }
  }

  none
}

// Moves all of the chosen runs or none. As with an edit, a run that leaves a report's window loses
// that pairing.
pub fn Book.correct_clock(edit self, correction: Correction) {
  claim if fails { identical(self, old self) }
  claim identical(self, Book {
    ..old self,
    runs: @runs,
    earlier_timings: @earlier_timings,
    cases: @cases,
  })

  claim remembers_timings(old self, self)
  claim every id: RunId { @runs.has(id) == (old @runs).has(id) }
  claim if succeeds {
    every id, run in old @runs {
      @runs.get(id) == if correction.stretch.has(run) { correction.moved(run) } else { some(run) }
    }
  }

  // A case loses its pairing just if the run has left its window, and nothing else about it
  // changes.
  claim @cases.size == old @cases.size
  claim every i, case in old @cases {
    is_parted = @source_of(case) is some(run) and not run.span.overlaps(case.report.window)
    @cases[i] == if is_parted { Case { ..case, confirmed: none } } else { case }
  }

  // It's refused for these three reasons and no other.
  spec has_nothing = every _, run in old @runs { not correction.stretch.has(run) }
  spec is_blocked = any _, run in old @runs { is_in_the_way(old @runs, correction, run) }
  spec leaves_calendar = any _, run in old @runs {
    correction.stretch.has(run) and correction.moved(run) is none
  }

  claim fails == (has_nothing or is_blocked or leaves_calendar)

  // No work is made longer or shorter, and no two runs become one event that's logged twice.
  claim every id, run in old @runs {
    @runs.get(id) is some(now) and now.span.minutes() == run.span.minutes()
  }

  claim every a, first in @runs {
    every b, second in @runs {
      if is_same_event(first, second) { is_same_event((old @runs)[a], (old @runs)[b]) }
    }
  }

  if not @runs.any((_, run) => correction.stretch.has(run)) { fail Refusal.nothing_to_move }
  if @run_in_the_way(correction) is not none { fail Refusal.moved_onto_run }

  var corrected = copy @runs
  for id, run in @runs {
    invariant every other: RunId { corrected.has(other) == @runs.has(other) }
    invariant every other, was in @runs {
      has_moved = not _rest.has(other) and correction.stretch.has(was)
      corrected.get(other) == if has_moved { correction.moved(was) } else { some(was) }
    }

    if correction.stretch.has(run) {
      corrected[id] = correction.moved(run) else fail Refusal.off_calendar
    }
  }

  for id, run in @runs {
    invariant every earlier: (RunId, Timing) {
      has_moved = not _rest.has(earlier.0)
        and @runs.get(earlier.0) is some(was)
        and correction.stretch.has(was)
        and was.timing() == earlier.1
      @earlier_timings.has(earlier) == ((old @earlier_timings).has(earlier) or has_moved)
    }

    if correction.stretch.has(run) { @earlier_timings.add((id, run.timing())) }
  }

  @runs = corrected
  for edit case in @cases {
    if not is_pairing_in_window(case, @runs) { case.confirmed = none }
  }
}

// A reading replaces any earlier one for the same minute.
pub fn Book.add_readings(edit self, readings: [Reading]) {
  claim identical(self, Book { ..old self, readings: @readings })
  claim every added in readings { @readings.any(it => it.at == added.at and readings.has(it)) }

  // No minute loses its reading, and none is made up.
  claim every earlier in old @readings { @readings.any(it => it.at == earlier.at) }
  claim every kept in @readings { readings.has(kept) or (old @readings).has(kept) }

  // No minute is left with two, so the one that was replaced can't go on being used.
  claim every j in 0..@readings.size {
    every i in 0..j { @readings[i].at != @readings[j].at }
  }

  var by_minute = Map.of(@readings, reading => (reading.at, reading))
  for reading in readings {
    invariant every minute, it in by_minute { it.at == minute }

    by_minute[reading.at] = reading
  }

  @readings = by_minute.values()
}

// Corrects the reading that was taken at this minute, or adds one if there's no minute.
pub fn Book.save_reading(edit self, at: Minute?, reading: Reading) {
  claim identical(self, Book { ..old self, readings: @readings })
  claim fails == any other in old @readings { other.at == reading.at and other.at != at }
  claim @readings
    == if fails { old @readings } else { (old @readings).filter(it => it.at != at) + [reading] }

  // No other reading is lost.
  claim every other in old @readings { other.at == at or @readings.has(other) }

  if reading.at != at and @readings.any(it => it.at == reading.at) { fail Refusal.minute_taken }
  @readings.retain(it => it.at != at)
  @readings.push(reading)
}

pub fn Book.remove_reading(edit self, at: Minute) {
  claim identical(self, Book { ..old self, readings: @readings })
  claim @readings == (old @readings).filter(reading => reading.at != at)

  @readings.retain(reading => reading.at != at)
}

// Returns the new case's position.
pub fn Book.add_report(edit self, report: Report) -> ignorable Size {
  claim succeeds == (old @homes).has(report.home)
  claim if succeeds {
    @cases == old @cases + [Case { report }] and result == old @cases.size
  }

  claim if fails { identical(self, old self) }
  claim identical(self, Book { ..old self, cases: @cases })

  if not @homes.has(report.home) { fail Refusal.gone }
  @cases.push(Case { report })
  @cases.size - 1
}

// The case at `position` has become `changed`, and all else in the book is as it was.
spec fn only_changes(before: Book, after: Book, position: Size, changed: Case) -> Bool {
  identical(after, Book { ..before, cases: after.cases })
    and after.cases.size == before.cases.size
    and every i, case in before.cases {
      after.cases[i] == if i == position { changed } else { case }
    }
}

// The case at `position` now has this decision on the run. It keeps its report, its replies and its
// other rejections, and keeps any other source unless this run is confirmed in its place.
spec fn only_decides(
  before: Book,
  after: Book,
  position: Size,
  id: RunId,
  decision: Decision,
) -> Bool {
  (was, now) = (before.cases[position], after.cases[position])
  other_source = if was.confirmed == id { none } else { was.confirmed }
  confirmed = if decision == :confirmed { some(id) } else { other_source }
  only_changes(before, after, position, Case { ..was, confirmed, rejected: now.rejected })
    and now.rejected.has(id) == (decision == :rejected)
    and every other: RunId {
      other == id or now.rejected.has(other) == was.rejected.has(other)
    }
}

// A correction that moves the window off the confirmed run takes back their pairing.
pub fn Book.correct_report(edit self, position: Size, report: Report) {
  claim @cases.size == old @cases.size
  claim every i, case in old @cases { i == position or @cases[i] == case }
  claim succeeds == (position < old @cases.size and (old @homes).has(report.home))
  claim if fails { identical(self, old self) }
  claim if succeeds {
    was = old @cases[position]
    is_in_window = @source_of(was) is some(run) and run.span.overlaps(report.window)
    confirmed = if is_in_window { was.confirmed } else { none }
    only_changes(old self, self, position, Case { ..was, report, confirmed })
  }

  if position >= @cases.size or not @homes.has(report.home) { fail Refusal.gone }
  @cases[position].report = report
  if not is_pairing_in_window(@cases[position], @runs) { @cases[position].confirmed = none }
}

// A report has one source, so this replaces any that was confirmed before.
pub fn Book.confirm(edit self, position: Size, id: RunId) {
  // Only the time can stand in the liaison's way. The wind, the sound and the distance can't.
  claim succeeds
    == (position < old @cases.size
      and (old @runs).get(id) is some(logged)
      and logged.span.overlaps(old @cases[position].report.window))
  claim if succeeds { @cases[position].confirmed == id }
  claim have_same_reports(@cases, old @cases)
  claim if fails { identical(self, old self) }
  claim if succeeds { only_decides(old self, self, position, id, :confirmed) }

  run = @runs.get(id) else fail Refusal.gone
  if position >= @cases.size { fail Refusal.gone }
  if not run.span.overlaps(@cases[position].report.window) { fail Refusal.outside_window }
  @cases[position].confirmed = id
  @cases[position].rejected.retain(other => other != id)
}

pub fn Book.reject(edit self, position: Size, id: RunId) {
  claim have_same_reports(@cases, old @cases)
  claim succeeds == (position < old @cases.size)
  claim if fails { identical(self, old self) }
  claim if succeeds { only_decides(old self, self, position, id, :rejected) }

  if position >= @cases.size { fail Refusal.gone }
  edit case = @cases[position]
  if case.confirmed == id { case.confirmed = none }
  if not case.rejected.has(id) { case.rejected.push(id) }
}

// Takes back a confirmation or a rejection.
pub fn Book.reconsider(edit self, position: Size, id: RunId) {
  claim have_same_reports(@cases, old @cases)
  claim succeeds == (position < old @cases.size)
  claim if fails { identical(self, old self) }
  claim if succeeds { only_decides(old self, self, position, id, :undecided) }

  if position >= @cases.size { fail Refusal.gone }
  @cases[position].take_back(id)
}

// With no letter, the reply goes back to being the page's own draft.
pub fn Book.edit_reply(edit self, position: Size, letter: Letter?) {
  claim have_same_reports(@cases, old @cases)
  claim succeeds == (position < old @cases.size)
  claim if fails { identical(self, old self) }
  claim if succeeds {
    only_changes(old self, self, position, Case { ..old @cases[position], edited: letter })
  }

  if position >= @cases.size { fail Refusal.gone }
  @cases[position].edited = letter
}

pub fn Book.mark_sent(edit self, position: Size, letter: Letter) {
  claim have_same_reports(@cases, old @cases)
  claim succeeds == (position < old @cases.size)
  claim if fails { identical(self, old self) }
  claim if succeeds {
    (was, sent) = (old @cases[position], @cases[position].sent)
    answered = Case { ..was, edited: none, sent, waived_facts: none }
    sent == was.sent + [letter] and only_changes(old self, self, position, answered)
  }

  @edit_reply(position, none)
  @cases[position].sent.push(letter)
  @cases[position].waived_facts = none
}

// Says that the latest reply needs no follow-up, for as long as these are the facts.
pub fn Book.waive_follow_up(edit self, position: Size, facts: Text) {
  claim succeeds == ((old @cases).get(position) is some(it) and it.sent.size > 0)
  claim if fails { identical(self, old self) }
  claim if succeeds {
    only_changes(old self, self, position, Case { ..old @cases[position], waived_facts: facts })
  }

  if position >= @cases.size or @cases[position].sent.is_empty() { fail Refusal.gone }
  @cases[position].waived_facts = facts
}

spec fn has_letter(case: Case, letter: Letter) -> Bool {
  case.edited == letter or case.sent.has(letter)
}

// Reopens the last reply for editing.
pub fn Book.mark_unsent(edit self, position: Size) {
  claim have_same_reports(@cases, old @cases)
  claim succeeds
    == ((old @cases).get(position) is some(it) and it.sent.size > 0 and it.edited is none)
  claim if fails { identical(self, old self) }
  claim if succeeds {
    (was, sent) = (old @cases[position], @cases[position].sent)
    reopened = Case { ..was, edited: was.sent.last(), sent, waived_facts: none }
    sent == was.sent[..was.sent.size - 1] and only_changes(old self, self, position, reopened)
  }

  // Whatever she has written, sent or not, is still in the book.
  claim every i, case in old @cases {
    every letter: Letter {
      if has_letter(case, letter) { has_letter(@cases[i], letter) }
    }
  }

  if position >= @cases.size { fail Refusal.gone }
  if @cases[position].edited is not none { fail Refusal.has_draft }
  letter = @cases[position].sent.pop() else fail Refusal.gone
  @cases[position].edited = letter
  @cases[position].waived_facts = none
}
