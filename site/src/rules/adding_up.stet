// Proves that however the calendar is cut into periods, their figures add up to the whole book's.
import time
import ./book { Book }
import ./clock { Minute, Span }
import ./events { Mystery, Traced }
import ./figures
import ./period { Dates, Period }
import ./records { ActivityId }
import ./standing { Piles, Standing }
import ./tally

// Every minute is in just one of the periods, which may come in any order.
spec fn cuts_the_calendar(periods: [Period]) -> Bool {
  every minute: Minute { periods.count(it => it.has(minute)) == 1 }
}

// That asks no more than a real cut gives, where one period begins on the day after another ends.
pub proof fn a_cut_at_midnight_will_do(before: Dates, after: Dates) {
  require before.first == time.Date { year: 0, month: 1, day: 1 }
  require after.last == time.Date { year: 9999, month: 12, day: 31 }
  require after.first.day_number() == before.last.day_number() + 1
  claim cuts_the_calendar([:dates(before), :dates(after)])
}

// Anything that's counted where it begins is counted once.
proof fn counts_add_up<T: Exact>(
  periods: [Period],
  items: [T],
  begins: fn(T) -> Minute,
  is_counted: fn(T) -> Bool,
  figure: fn(Period) -> Int,
) {
  require cuts_the_calendar(periods)
  require every period in periods {
    figure(period) == items.count(it => is_counted(it) and period.has(begins(it)))
  }

  claim periods.sum(figure) == items.count(is_counted)

  prove every it in items {
    periods.sum(period => Int(is_counted(it) and period.has(begins(it)))) == Int(is_counted(it))
  } by {
    minute = begins(it)
    prove periods.count(period => period.has(minute)) == 1
  }

  sum_by_rows_or_columns(
    periods,
    items,
    (period, it) => Int(is_counted(it) and period.has(begins(it))),
    figure,
    it => Int(is_counted(it)),
  )
}

proof fn a_length_adds_up(periods: [Period], span: Span) {
  require cuts_the_calendar(periods)
  claim periods.sum(it => it.minutes_of(span)) == span.minutes()

  counts_add_up(
    periods,
    range_list(span.from, span.to),
    it => Minute.of(it) else 0,
    _ => true,
    it => it.minutes_of(span),
  )
}

pub proof fn totals_add_up(
  book: Book,
  piles: Piles,
  traced: [Traced],
  mysteries: [Mystery],
  periods: [Period],
  stands: Standing,
) {
  require cuts_the_calendar(periods)
  require standing.are_piles_of(book, piles)
  require every it in traced { book.runs.has(it.run) }
  require every it in periods { figures.of(book, piles, traced, mysteries, it) returns _ }

  claim periods.sum(it => figures.of(book, piles, traced, mysteries, it).reports) == book.cases.size
  claim periods.sum(it => figures.of(book, piles, traced, mysteries, it).piles.of(stands).size)
    == book.cases.count(case => standing.of(book, case) == stands)
  claim periods.sum(it => figures.of(book, piles, traced, mysteries, it).traced) == traced.size
  claim periods.sum(it => figures.of(book, piles, traced, mysteries, it).mysteries)
    == mysteries.size

  counts_add_up(
    periods,
    book.cases,
    it => it.report.window.from,
    _ => true,
    it => figures.of(book, piles, traced, mysteries, it).reports,
  )
  counts_add_up(
    periods,
    book.cases,
    it => it.report.window.from,
    it => standing.of(book, it) == stands,
    it => figures.of(book, piles, traced, mysteries, it).piles.of(stands).size,
  )
  counts_add_up(
    periods,
    traced,
    it => book.runs.get(it.run)?.span.from else 0,
    _ => true,
    it => figures.of(book, piles, traced, mysteries, it).traced,
  )
  counts_add_up(
    periods,
    mysteries,
    it => it.when.from,
    _ => true,
    it => figures.of(book, piles, traced, mysteries, it).mysteries,
  )
}

pub proof fn tallies_add_up(book: Book, activity: ActivityId, periods: [Period]) {
  require cuts_the_calendar(periods)
  require tally.of(book, activity, :whole_book) returns _
  require every it in periods { tally.of(book, activity, it) returns _ }

  spec whole = tally.of(book, activity, :whole_book)
  claim periods.sum(it => tally.of(book, activity, it).runs) == whole.runs
  claim periods.sum(it => tally.of(book, activity, it).events) == whole.events
  claim periods.sum(it => tally.of(book, activity, it).reports) == whole.reports
  claim periods.sum(it => tally.of(book, activity, it).minutes) == whole.minutes

  logged = book.runs.entry_list()
  counts_add_up(
    periods,
    logged,
    it => it.value.span.from,
    it => it.value.activity == activity,
    it => tally.of(book, activity, it).runs,
  )
  counts_add_up(
    periods,
    logged,
    it => it.value.span.from,
    it => it.value.activity == activity and book.cases.any(case => case.confirmed == it.key),
    it => tally.of(book, activity, it).events,
  )
  counts_add_up(
    periods,
    book.cases,
    it => it.report.window.from,
    it => book.source_of(it)?.activity == activity,
    it => tally.of(book, activity, it).reports,
  )
  prove every run in book.runs.values() {
    periods.sum(it => it.minutes_of(run.span)) == run.span.minutes()
  } by {
    a_length_adds_up(periods, run.span)
  }

  sum_by_rows_or_columns(
    periods,
    book.runs.values(),
    (period, run) => if run.activity == activity { period.minutes_of(run.span) } else { 0 },
    period => tally.of(book, activity, period).minutes,
    run => if run.activity == activity { run.span.minutes() } else { 0 },
  )
}
