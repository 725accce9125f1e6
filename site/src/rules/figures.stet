// A period's totals. Standings and events are worked out over the whole book, and only then shared
// out, so that where the calendar is cut can't change them.
import time
import ./book { Book }
import ./clock { Minute }
import ./events { Mystery, Traced }
import ./period { Period }
import ./standing { Piles, Standing }

// `traced` and `mysteries` are counts of events.
pub data Figures { reports: Size, piles: Piles, traced: Size, mysteries: Size }

pub fn Figures.events(self) -> Int { @traced + @mysteries }

pub fn has_report(period: Period, book: Book, position: Size) -> Bool {
  period.has(book.cases[position].report.window.from)
}

pub fn has_traced(period: Period, book: Book, event: Traced) -> Bool {
  period.has(book.run(event.run).span.from)
}

pub fn has_mystery(period: Period, mystery: Mystery) -> Bool { period.has(mystery.when.from) }

// The piles and the events are the whole book's.
pub fn of(
  book: Book,
  piles: Piles,
  traced: [Traced],
  mysteries: [Mystery],
  period: Period,
) -> Figures {
  claim result.reports == book.cases.count(case => period.has(case.report.window.from))
  claim result.mysteries == mysteries.count(it => period.has(it.when.from))
  claim result.traced
    == traced.count(it => book.runs.get(it.run) is some(run) and period.has(run.span.from))

  // A period changes no report's standing, and none of its reports is left without one.
  claim if standing.are_piles_of(book, piles) {
    every stands: Standing {
      result.piles.of(stands).size == book.cases.count(
        case => period.has(case.report.window.from) and standing.of(book, case) == stands
      )
    }
  }

  prove every stands: Standing {
    if standing.are_piles_of(book, piles) {
      piles.of(stands).count(it => has_report(period, book, it))
        == range_list(0, book.cases.size).count(
          it => period.has(book.cases[it].report.window.from)
            and standing.of(book, book.cases[it]) == stands
        )
    }
  }

  Figures {
    reports: book.cases.count(case => period.has(case.report.window.from)),
    piles: Piles {
      unexplained: piles.unexplained.filter(it => has_report(period, book, it)),
      to_review: piles.to_review.filter(it => has_report(period, book, it)),
      paired: piles.paired.filter(it => has_report(period, book, it)),
    },
    traced: traced.count(it => has_traced(period, book, it)),
    mysteries: mysteries.count(it => has_mystery(period, it)),
  }
}

fn month_of(minute: Minute) -> time.YearMonth { clock.date_of(minute).year_month() }

// Each month in which a report's window or a run begins, newest first.
pub fn months(book: Book) -> List<time.YearMonth> {
  claim every month: time.YearMonth {
    is_reported = any case in book.cases { month_of(case.report.window.from) == month }
    has_run = any _, run in book.runs { month_of(run.span.from) == month }
    result.has(month) == (is_reported or has_run)
  }

  claim every i in 1..result.size { result[i] < result[i - 1] }

  begun = book.cases.map(case => month_of(case.report.window.from))
    + book.runs.values().map(run => month_of(run.span.from))
  prove every i, case in book.cases { begun[i] == month_of(case.report.window.from) }
  found = Set.of(begun).keys().sorted().reversed()
  prove every month in begun { found.has(month) }
  found
}
