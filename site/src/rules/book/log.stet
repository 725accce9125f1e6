// Changes to the site's log: its runs, corrections to a crew's clock, and wind readings.
part of book

// The run is in the book, and has this activity and these times, or once had them.
pub spec fn has_had(book: Book, id: RunId, timing: Timing) -> Bool {
  book.runs.get(id) is some(run)
    and (run.activity == timing.activity and run.span == timing.span
      or book.earlier_timings.has((id, timing)))
}

// Each run that's still in the book is known by all that it was known by, and by what it has now,
// and by nothing else.
spec fn remembers_timings(before: Book, after: Book) -> Bool {
  every id, run in after.runs {
    every timing: Timing {
      has_had(after, id, timing) == (has_had(before, id, timing) or timing == run.timing())
    }
  }
}

// An event that was logged twice could be counted twice. One shift may begin as the last one ends.
pub fn are_clashing(a: Run, b: Run) -> Bool {
  a.activity == b.activity
    and (a.span.from == b.span.from or (a.span.from < b.span.to and b.span.from < a.span.to))
}

// The same work begins in the same minute, or one run begins while the other is under way.
pub spec fn is_same_event(a: Run, b: Run) -> Bool {
  (first, second) = if a.span.from <= b.span.from { (a.span, b.span) } else { (b.span, a.span) }
  a.activity == b.activity and (second.from == first.from or second.from < first.to)
}

// Every report stays in the totals, whatever becomes of the run that it's paired with.
spec fn have_same_reports(a: [Case], b: [Case]) -> Bool {
  a.size == b.size and every i in 0..a.size { a[i].report == b[i].report }
}

// The reports that were paired with this run lose that pairing, unless it still has a `span` that
// shares a minute with their window. Nothing else about any case changes.
spec fn only_unpairs(before: [Case], after: [Case], id: RunId, span: Span?) -> Bool {
  after.size == before.size and every i, case in before {
    is_in_window = span is some(ran) and ran.overlaps(case.report.window)
    is_parted = case.confirmed == id and not is_in_window
    after[i] == if is_parted { Case { ..case, confirmed: none } } else { case }
  }
}

// Every confirmation and rejection of this run is taken back, and nothing else about any case.
spec fn only_reopens(before: [Case], after: [Case], id: RunId) -> Bool {
  after.size == before.size and every i, case in before {
    confirmed = if case.confirmed == id { none } else { case.confirmed }
    after[i] == Case { ..case, confirmed, rejected: case.rejected.filter(other => other != id) }
  }
}

// An edit that moves a run out of a report's window takes back their pairing. One that gives
// it another activity takes back every decision on it, since those were about the old activity.
pub fn Book.save_run(edit self, id: RunId?, run: Run) -> ignorable RunId {
  claim have_same_reports(@cases, old @cases)
  claim if fails { identical(self, old self) }
  claim identical(self, Book {
    ..old self,
    runs: @runs,
    earlier_timings: @earlier_timings,
    cases: @cases,
    next_id: @next_id,
  })

  claim remembers_timings(old self, self)
  claim if succeeds { only_saves(old @runs, @runs, id, result, run) }
  claim if succeeds {
    if (old @runs).get(result) is some(was) and was.activity != run.activity {
      only_reopens(old @cases, @cases, result)
    } else {
      only_unpairs(old @cases, @cases, result, run.span)
    }
  }

  // An event can't be logged twice, and a run is refused for no other reason than that or a missing
  // record.
  spec is_logged = any other, logged in old @runs { id != other and is_same_event(logged, run) }
  spec is_gone = id is some(asked) and not (old @runs).has(asked)
  claim fails == (is_logged or is_gone or not @activities.has(run.activity))

  // No report ends up blamed on, or cleared of, an activity that she made no decision about.
  claim every i, case in @cases {
    every other, logged in old @runs {
      earlier = (old @cases)[i]
      is_same_work = @runs.get(other)?.activity == logged.activity
      (case.confirmed != other or (earlier.confirmed == other and is_same_work))
        and (not case.rejected.has(other) or (earlier.rejected.has(other) and is_same_work))
    }
  }

  // Logging today's blast undoes none of the liaison's work.
  claim if id is none {
    @cases == old @cases and identical(@earlier_timings, old @earlier_timings)
  }

  if id is some(known) and not @runs.has(known) { fail Refusal.gone }
  if not @activities.has(run.activity) { fail Refusal.gone }
  saved = id else RunId(@next_id)
  if @runs.any((other, logged) => other != saved and are_clashing(logged, run)) {
    fail Refusal.clash
  }

  is_other_work = @runs.get(saved) is some(previous) and previous.activity != run.activity
  if @runs.get(saved)?.timing() is some(earlier) and earlier != run.timing() {
    @earlier_timings.add((saved, earlier))
  }

  if id is none { @next_id += 1 }
  @runs[saved] = run
  for done, edit case in @cases {
    invariant if is_other_work { only_reopens((old @cases)[..done], @cases[..done], saved) }
    invariant if not is_other_work {
      only_unpairs((old @cases)[..done], @cases[..done], saved, run.span)
    }

    if is_other_work {
      case.take_back(saved)
    } else if case.confirmed == saved and not run.span.overlaps(case.report.window) {
      case.confirmed = none
    }
  }

  saved
}

pub fn Book.remove_run(edit self, id: RunId) {
  claim have_same_reports(@cases, old @cases)
  claim identical(self, Book {
    ..old self,
    runs: @runs,
    earlier_timings: @earlier_timings,
    cases: @cases,
  })

  claim remembers_timings(old self, self)
  claim only_removes(old @runs, @runs, id)
  claim only_unpairs(old @cases, @cases, id, none)

  @runs.retain((other, _) => other != id)
  @earlier_timings.retain(earlier => earlier.0 != id)
  prove every earlier: (RunId, Timing) {
    @earlier_timings.has(earlier) == ((old @earlier_timings).has(earlier) and earlier.0 != id)
  }

  for edit case in @cases {
    if case.confirmed == id { case.confirmed = none }
  }
}

// This run isn't moving, and one that is would become the same event.
spec fn is_in_the_way(runs: Map<RunId, Run>, correction: Correction, run: Run) -> Bool {
  not correction.stretch.has(run) and any _, other in runs {
    correction.stretch.has(other) and correction.moved(other) is some(it) and is_same_event(run, it)
  }
}

// A run that isn't moving, and that a moved one would clash with. The moved runs can't get in each
// other's way, since they all move together.
pub fn Book.run_in_the_way(self, correction: Correction) -> Run? {
  claim (result is none) == every _, run in @runs { not is_in_the_way(@runs, correction, run) }
  claim if result is some(found) { is_in_the_way(@runs, correction, found) }

  stretch = correction.stretch
  moved = @runs.filter_map((_, run) => if stretch.has(run) { correction.moved(run) } else { none })
  for _, run in @runs {
    is_staying = run.activity == stretch.activity and not stretch.has(run)
    if is_staying and moved.any(it => are_clashing(run, it)) { return run }
  }

  none
}

// Moves all of the chosen runs or none. As with an edit, a run that leaves a report's window loses
// that pairing.
pub fn Book.correct_clock(edit self, correction: Correction) {
  claim if fails { identical(self, old self) }
  claim identical(self, Book {
    ..old self,
    runs: @runs,
    earlier_timings: @earlier_timings,
    cases: @cases,
  })

  claim remembers_timings(old self, self)
  claim every id: RunId { @runs.has(id) == (old @runs).has(id) }
  claim if succeeds {
    every id, run in old @runs {
      @runs.get(id) == if correction.stretch.has(run) { correction.moved(run) } else { some(run) }
    }
  }

  // A case loses its pairing just if the run has left its window, and nothing else about it
  // changes.
  claim @cases.size == old @cases.size
  claim every i, case in old @cases {
    is_parted = @source_of(case) is some(run) and not run.span.overlaps(case.report.window)
    @cases[i] == if is_parted { Case { ..case, confirmed: none } } else { case }
  }

  // It's refused for these three reasons and no other.
  spec has_nothing = every _, run in old @runs { not correction.stretch.has(run) }
  spec is_blocked = any _, run in old @runs { is_in_the_way(old @runs, correction, run) }
  spec leaves_calendar = any _, run in old @runs {
    correction.stretch.has(run) and correction.moved(run) is none
  }

  claim fails == (has_nothing or is_blocked or leaves_calendar)

  // No work is made longer or shorter, and no two runs become one event that's logged twice.
  claim every id, run in old @runs {
    @runs.get(id) is some(now) and now.span.minutes() == run.span.minutes()
  }

  claim every a, first in @runs {
    every b, second in @runs {
      if is_same_event(first, second) { is_same_event((old @runs)[a], (old @runs)[b]) }
    }
  }

  if not @runs.any((_, run) => correction.stretch.has(run)) { fail Refusal.nothing_to_move }
  if @run_in_the_way(correction) is not none { fail Refusal.moved_onto_run }

  var corrected = copy @runs
  for id, run in @runs {
    invariant every other: RunId { corrected.has(other) == @runs.has(other) }
    invariant every other, was in @runs {
      has_moved = not _rest.has(other) and correction.stretch.has(was)
      corrected.get(other) == if has_moved { correction.moved(was) } else { some(was) }
    }

    if correction.stretch.has(run) {
      corrected[id] = correction.moved(run) else fail Refusal.off_calendar
    }
  }

  for id, run in @runs {
    invariant every earlier: (RunId, Timing) {
      has_moved = not _rest.has(earlier.0)
        and @runs.get(earlier.0) is some(was)
        and correction.stretch.has(was)
        and was.timing() == earlier.1
      @earlier_timings.has(earlier) == ((old @earlier_timings).has(earlier) or has_moved)
    }

    if correction.stretch.has(run) { @earlier_timings.add((id, run.timing())) }
  }

  @runs = corrected
  for edit case in @cases {
    if not is_pairing_in_window(case, @runs) { case.confirmed = none }
  }
}

// A reading replaces any earlier one for the same minute.
pub fn Book.add_readings(edit self, readings: [Reading]) {
  claim identical(self, Book { ..old self, readings: @readings })
  claim every added in readings { @readings.any(it => it.at == added.at and readings.has(it)) }

  // No minute loses its reading, and none is made up.
  claim every earlier in old @readings { @readings.any(it => it.at == earlier.at) }
  claim every kept in @readings { readings.has(kept) or (old @readings).has(kept) }

  // No minute is left with two, so the one that was replaced can't go on being used.
  claim every j in 0..@readings.size {
    every i in 0..j { @readings[i].at != @readings[j].at }
  }

  var by_minute = Map.of(@readings, reading => (reading.at, reading))
  for reading in readings {
    invariant every minute, it in by_minute { it.at == minute }

    by_minute[reading.at] = reading
  }

  @readings = by_minute.values()
}

// Edits the reading that was taken at this minute, or adds one if there's no minute.
pub fn Book.save_reading(edit self, at: Minute?, reading: Reading) {
  claim identical(self, Book { ..old self, readings: @readings })
  claim fails == any other in old @readings { other.at == reading.at and other.at != at }
  claim @readings
    == if fails { old @readings } else { (old @readings).filter(it => it.at != at) + [reading] }

  if reading.at != at and @readings.any(it => it.at == reading.at) { fail Refusal.minute_taken }
  @readings.retain(it => it.at != at)
  @readings.push(reading)
}

pub fn Book.remove_reading(edit self, at: Minute) {
  claim identical(self, Book { ..old self, readings: @readings })
  claim @readings == (old @readings).filter(reading => reading.at != at)

  @readings.retain(reading => reading.at != at)
}
