// Where each report stands. There's no standing for a dismissed report, so none can be dismissed.
import ./book { Book }
import ./ranking
import ./records { Case, Run, RunId }
import ./sounds

// In the order that the page lists them, so that what's unexplained is seen first.
pub table Standing | label: Str {
  unexplained      | "Unexplained"
  to_review        | "To review"
  paired           | "Paired"
}

// A lead is a run that could have made the sound, and that the liaison hasn't rejected.
fn is_lead(book: Book, case: Case, id: RunId, run: Run) -> Bool {
  run.span.overlaps(case.report.window)
    and not case.rejected.has(id)
    and sounds.likeness(case.report.sound, book.activity(run.activity).sounds) != :different
}

pub fn of(book: Book, case: Case) -> Standing {
  // Only the liaison can explain a report.
  claim (result == :paired) == (case.confirmed is not none)

  // An unpaired report is unexplained if she has rejected all that was running, or nothing was.
  spec has_nothing_left = every id, run in book.runs {
    case.rejected.has(id) or not run.span.overlaps(case.report.window)
  }

  claim if case.confirmed is none and has_nothing_left { result == :unexplained }

  // A resident is never told that nothing explains a noise while the log has work that's known for
  // it in any minute of the window, the first and the last included, unless she has rejected that.
  claim every id, run in book.runs {
    is_in_window = run.span.from <= case.report.window.to and case.report.window.from <= run.span.to
    is_known_for_it =
      book.activities.get(run.activity) is some(work) and work.sounds.has(case.report.sound)
    if is_in_window and is_known_for_it and not case.rejected.has(id) { result != :unexplained }
  }

  if case.confirmed is not none { return :paired }
  if book.runs.any((id, run) => is_lead(book, case, id, run)) { :to_review } else { :unexplained }
}

// An unexplained report may yet be explained, until some run ends at or after its window's last
// minute. That shows how far the log has been brought, whichever activity the run is of.
pub fn is_waiting_for_log(book: Book, case: Case) -> Bool {
  book.runs.all((_, run) => run.span.to < case.report.window.to) and of(book, case) == :unexplained
}

// A report's standing agrees with the list that's shown for it. Until it's paired, it's to review
// exactly if some candidate hasn't been rejected and isn't set apart as sounding different.
pub proof fn a_standing_agrees_with_the_candidates(book: Book, case: Case) {
  require book.cases.has(case)
  require ranking.candidates(book, case.report) returns _ and of(book, case) returns _

  spec listed = ranking.candidates(book, case.report)
  spec has_lead = any it in listed { it.likeness != :different and not case.rejected.has(it.id) }
  claim if case.confirmed is none {
    of(book, case) == if has_lead { :to_review } else { :unexplained }
  }

  claim if case.confirmed is some(source) {
    any it in listed { it.id == source }
  }

  prove every it in listed {
    book.runs.get(it.id) == it.run
      and is_lead(book, case, it.id, it.run)
        == (it.likeness != :different and not case.rejected.has(it.id))
  }

  prove every id, run in book.runs {
    if is_lead(book, case, id, run) {
      any it in listed { it.id == id and it.run == run }
    }
  }
}

// The two books may have any wind readings at all.
pub proof fn wind_never_changes_a_standing(book: Book, windy: Book, case: Case) {
  require identical(windy.runs, book.runs) and identical(windy.activities, book.activities)
  claim of(windy, case) == of(book, case)
}

// The positions of the book's cases, sorted into a pile for each standing.
pub data Piles { unexplained: List<Size> = [], to_review: List<Size> = [], paired: List<Size> = [] }

pub fn Piles.of(self, standing: Standing) -> [Size] {
  match standing {
    :unexplained => @unexplained
    :to_review => @to_review
    :paired => @paired
  }
}

// Each pile has just the reports that have its standing, once each.
pub spec fn are_piles_of(book: Book, piles: Piles) -> Bool {
  every standing: Standing {
    piles.of(standing)
      == range_list(0, book.cases.size).filter(it => of(book, book.cases[it]) == standing)
  }
}

pub fn sort_into_piles(book: Book) -> Piles {
  claim are_piles_of(book, result)

  // Every report stays in the totals.
  claim result.unexplained.size + result.to_review.size + result.paired.size == book.cases.size

  var piles = Piles {}
  for position, case in book.cases {
    invariant every standing: Standing {
      piles.of(standing)
        == range_list(0, position).filter(it => of(book, book.cases[it]) == standing)
    }

    match of(book, case) {
      :unexplained => piles.unexplained.push(position)
      :to_review => piles.to_review.push(position)
      :paired => piles.paired.push(position)
    }
  }

  piles
}
