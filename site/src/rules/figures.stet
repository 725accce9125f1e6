// A period's totals. Standings and events are worked out over the whole book, and only then shared
// out, so that where the calendar is cut can't change them.
import time
import ./book { Book }
import ./clock
import ./events { Mystery, Traced }
import ./period { Period }
import ./standing { Piles }

// `traced` and `mysteries` are counts of events.
pub data Figures { reports: Size, piles: Piles, traced: Size, mysteries: Size }

pub fn Figures.events(self) -> Int { @traced + @mysteries }

pub fn has_report(period: Period, book: Book, position: Size) -> Bool {
  period.has(book.cases[position].report.window.from)
}

pub fn has_traced(period: Period, book: Book, event: Traced) -> Bool {
  period.has(book.run(event.run).span.from)
}

pub fn has_mystery(period: Period, mystery: Mystery) -> Bool { period.has(mystery.when.from) }

// The piles and the events are the whole book's.
pub fn of(
  book: Book,
  piles: Piles,
  traced: [Traced],
  mysteries: [Mystery],
  period: Period,
) -> Figures {
  Figures {
    reports: book.cases.count(case => period.has(case.report.window.from)),
    piles: Piles {
      unexplained: piles.unexplained.filter(it => has_report(period, book, it)),
      to_review: piles.to_review.filter(it => has_report(period, book, it)),
      paired: piles.paired.filter(it => has_report(period, book, it)),
    },
    traced: traced.count(it => has_traced(period, book, it)),
    mysteries: mysteries.count(it => has_mystery(period, it)),
  }
}

// Each month in which a report's window or a run begins, newest first.
pub fn months(book: Book) -> List<time.YearMonth> {
  var found = Set<time.YearMonth>()
  for case in book.cases {
    found.add(clock.date_of(case.report.window.from).year_month())
  }

  for _, run in book.runs { found.add(clock.date_of(run.span.from).year_month()) }
  found.keys().sorted().reversed()
}
