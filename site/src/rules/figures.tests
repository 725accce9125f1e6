import ./book { are_clashing }
import ./clock { Span, day, hour }
import ./helpers { at, date, days, span }
import ./quarry { ann, bo, dozer, dozer_night, heard }
import ./records { Run }
import ./sounds { Sound }
import ./tally

// Reports, then those that are unexplained, to review and paired, then the two kinds of event.
fn counts(book: Book, period: Period) -> List<Int> {
  piles = standing.sort_into_piles(book)
  mysteries = events.mysteries(book, piles.unexplained)
  found = of(book, piles, events.traced(book.cases), mysteries, period)
  (unexplained, to_review, paired) =
    (found.piles.unexplained.size, found.piles.to_review.size, found.piles.paired.size)
  [found.reports, unexplained, to_review, paired, found.traced, found.mysteries]
}

test "a traced event goes with its run, and a report stays where its window begins" {
  var book = quarry.new_book()
  book.confirm(book.add_report(heard(ann, :beeps, span(2, "01:00", "02:00"))), dozer_night)
  book.add_report(heard(bo, :beeps, span(2, "02:00", "03:00")))
  expect counts(book, days("2026-12-01", "2026-12-01")) == [0, 0, 0, 0, 1, 0]
  expect counts(book, days("2026-12-02", "2026-12-02")) == [2, 0, 1, 1, 0, 0]
}

test "an unexplained event goes where its shared time begins" {
  var book = quarry.new_book()
  book.add_report(heard(ann, :hum, span(31, "22:00", "06:00")))
  book.add_report(heard(bo, :hum, Span { from: at(31, "01:00") + day, to: at(31, "02:00") + day }))
  expect counts(book, days("2026-12-01", "2026-12-31")) == [1, 1, 0, 0, 0, 0]
  expect counts(book, days("2027-01-01", "2027-01-31")) == [1, 1, 0, 0, 0, 1]
}

test "the months are those in which something begins, newest first" {
  var book = quarry.new_book()
  start = clock.midnight(date("2025-02-28"))
  book.save_run(none, Run { activity: dozer, span: Span { from: start, to: start + 40 * day } })
  book.add_report(heard(ann, :hum, span(31, "22:00", "06:00")))
  book.add_report(heard(ann, :hum, Span { from: start + 800 * day, to: start + 800 * day }))
  expect months(book).map(it => "{it}") == ["2027-05", "2026-12", "2025-02"]
  expect months(Book()).is_empty()
}

// The test quarry, with more runs and reports on the hour in the days around the end of November.
// Each is given by its start and its length, and a report by its sound and whether it's confirmed.
pub fn drawn_book(runs: [(u8, u8)], reports: [(u8, u8, Sound, Bool)]) -> Book {
  var book = quarry.new_book()
  first_hour = clock.midnight(date("2026-11-27"))
  for (start, length) in runs {
    from = first_hour + Int(start) * hour
    run = Run { activity: dozer, span: Span { from, to: from + Int(length % 60) * hour } }
    if not book.runs.any((_, logged) => are_clashing(logged, run)) { book.save_run(none, run) }
  }

  for (start, length, sound, is_confirmed) in reports {
    from = first_hour + Int(start) * hour
    window = Span { from, to: from + Int(length % 24) * hour }
    position = book.add_report(heard(if start % 2 == 0 { ann } else { bo }, sound, window))
    source = book.runs.keys().first_where(id => book.run(id).span.overlaps(window))
    if is_confirmed and source is some(id) { book.confirm(position, id) }
  }

  book
}

fn all_counts(book: Book, period: Period) -> List<Int> {
  counts(book, period) + book.activities.keys().flat_map(id => {
    found = tally.of(book, id, period)
    [found.runs, found.minutes, found.events, found.reports]
  })
}

test "periods add up to the whole book wherever they're cut, and so do the months" (
  runs: List<(u8, u8)>,
  reports: List<(u8, u8, Sound, Bool)>,
  cuts: List<u8>,
) {
  book = drawn_book(runs, reports)
  last_days = Set.of(cuts.map(it => date("2026-11-26").day_number() + it % 15)).keys().sorted()
  var periods = List<Period>(), first = date("0000-01-01")
  for number in last_days {
    periods.push(Period.between(first, time.Date.from_day_number(number)) else panic("in order"))
    first = time.Date.from_day_number(number + 1)
  }

  periods.push(days("{first}", "9999-12-31"))
  parts = periods.map(it => all_counts(book, it))
  for column, whole in all_counts(book, :whole_book) { expect parts.sum(it => it[column]) == whole }

  rows = months(book).map(it => counts(book, Period.of_month(it)))
  for column, whole in counts(book, :whole_book) { expect rows.sum(it => it[column]) == whole }
}
