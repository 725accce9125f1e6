// The books that Undo and Redo move between, and the reports that such a step would remove.
import ./book { Book }
import ./records { Case, Report }

// `opening` changes when one book takes another's place, and stays the same as a book is edited.
pub data Version { book: Book, opening: Int }

pub fn reports_lost(now: Version, next: Version) -> List<Report> {
  spec cases = now.book.cases
  spec kept = next.book.cases

  // No step leaves fewer reports without listing some, and all that it lists are in the book now.
  claim result.size >= cases.size - kept.size
  claim every report in result { cases.any(case => case.report == report) }

  // Within one book a report keeps its position, so taking back an edit loses none.
  claim if next.opening == now.opening {
    result.size == max(0, cases.size - kept.size)
      and every i, report in result { report == cases[kept.size + i].report }
  }

  // Another book has only the reports that read the same in it, however many others it has.
  claim if next.opening != now.opening {
    every report: Report {
      result.count(it => it == report) == max(0, times_in(cases, report) - times_in(kept, report))
    }
  }

  if next.opening == now.opening {
    staying = min(next.book.cases.size, now.book.cases.size)
    return now.book.cases[staying..].map(case => case.report)
  }

  var lost = List<Report>(), unmatched = next.book.cases.map(case => case.report)
  for done, case in now.book.cases {
    invariant lost.size - unmatched.size == done - kept.size
    invariant every report: Report {
      surplus = times_in(cases[..done], report) - times_in(kept, report)
      lost.count(it => it == report) == max(0, surplus)
        and unmatched.count(it => it == report) == max(0, -surplus)
    }

    if unmatched.find(case.report) is some(index) {
      _ = unmatched.remove(index)
    } else {
      lost.push(case.report)
    }
  }

  lost
}

spec fn times_in(cases: [Case], report: Report) -> Int {
  cases.count(case => case.report == report)
}
