// Gathers reports into events, so that one blast that three homes felt is counted once.
import ./book { Book }
import ./clock { Span }
import ./records { Case, RunId }
import ./sounds { Sound }

// A logged run that drew complaints. `cases` has the positions of the reports about it.
pub data Traced { key run: RunId, cases: List<Size> }

pub fn traced(cases: [Case]) -> List<Traced> {
  // No run is two events, and every event has a report.
  claim every j in 0..result.size {
    every i in 0..j { result[i].run != result[j].run }
  }

  claim every event in result { cases.any(case => case.confirmed == event.run) }

  // Every paired report is in the event for its run.
  claim every position, case in cases {
    if case.confirmed is some(run) {
      result.any(event => event.run == run and event.cases.has(position))
    }
  }

  claim result.sum(event => event.cases.size) == cases.count(case => case.confirmed is not none)

  var by_run = Map<RunId, List<Size>>()
  for position, case in cases {
    if case.confirmed is some(run) { by_run.get_or_insert(run, []).push(position) }
  }

  by_run.map((run, positions) => Traced { run, cases: positions })
}

// Unexplained reports that seem to be about one thing. `when` is the time that they all share.
pub data Mystery { sound: Sound, when: Span, cases: List<Size> }

// A window's last minute doesn't count, unless it's the window's only minute.
spec fn counts(window: Span, minute: Int) -> Bool {
  window.from <= minute < window.to or window.from == minute == window.to
}

// Every report has the mystery's sound, and `when` is all of the time that their windows share.
// Its first minute counts in each of them.
spec fn fits_its_reports(book: Book, mystery: Mystery) -> Bool {
  (cases, when) = (book.cases, mystery.when)
  all_fit = every position in mystery.cases {
    cases.get(position)?.report is some(report)
      and report.sound == mystery.sound
      and report.window.from <= when.from
      and when.to <= report.window.to
      and counts(report.window, when.from)
  }

  one_starts_it = any it in mystery.cases { cases.get(it)?.report.window.from == when.from }
  one_ends_it = any it in mystery.cases { cases.get(it)?.report.window.to == when.to }
  all_fit and one_starts_it and one_ends_it
}

spec fn are_all_apart(found: [Mystery]) -> Bool {
  every j in 0..found.size {
    every i in 0..j {
      (a, b) = (found[i], found[j])
      a.sound != b.sound
        or every minute: Int { not (counts(a.when, minute) and counts(b.when, minute)) }
    }
  }
}

// Each part of the day ends in the minute when the next begins, which mustn't make them one event.
fn without_last_minute(window: Span) -> Span {
  Span { from: window.from, to: max(window.from, window.to - 1) }
}

// There's no run to tie unexplained reports together, so they count as one event if they name the
// same sound and could all have been heard in the same minute. Taking the windows in the order that
// they end stops one vague report from chaining two separate events into one.
pub fn mysteries(book: Book, unexplained: [Size]) -> List<Mystery> {
  // Gathering them loses no report, and counts none twice.
  claim result.sum(mystery => mystery.cases.size) == unexplained.size
  claim every position in unexplained { result.any(mystery => mystery.cases.has(position)) }

  // Reports are only joined if they name one sound and share a minute that counts, and no two
  // events could be joined in turn.
  claim every mystery in result { fits_its_reports(book, mystery) }
  claim are_all_apart(result)

  // A stretch of time that's over when another report's begins is never the same event.
  claim every mystery in result {
    every first in mystery.cases {
      every second in mystery.cases {
        (a, b) = (book.cases[first].report.window, book.cases[second].report.window)
        a.from == a.to or b.from < a.to
      }
    }
  }

  var found = List<Mystery>()
  by_end = unexplained.sorted_by(it => without_last_minute(book.cases[it].report.window).to)
  for done, position in by_end {
    invariant every earlier in by_end[..done] { found.any(it => it.cases.has(earlier)) }

    (sound, window) = (book.cases[position].report.sound, book.cases[position].report.window)
    counted = without_last_minute(window)
    fitting =
      found.find_where(it => it.sound == sound and without_last_minute(it.when).overlaps(counted))
    if fitting is some(index) {
      found[index].when = found[index].when.shared_with(window)
      found[index].cases.push(position)
    } else {
      found.push(Mystery { sound, when: window, cases: [position] })
    }
  }

  found
}
