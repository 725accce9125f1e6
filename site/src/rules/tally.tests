import ./helpers { days, span }
import ./quarry { ann, blasting, bo, dozer, dozer_night, first_blast, heard, second_blast }

test "two reports about one of two blasts make a half, and a rejected one adds nothing" {
  var book = quarry.new_book()
  book.confirm(book.add_report(heard(ann, :thump, span(2, "11:30", "12:30"))), first_blast)
  book.confirm(book.add_report(heard(bo, :thump, span(2, "12:00", "18:00"))), first_blast)
  book.reject(book.add_report(heard(bo, :thump, span(3, "12:00", "18:00"))), second_blast)
  expect of(book, blasting, :whole_book) == Tally { runs: 2, minutes: 0, events: 1, reports: 2 }
  expect of(book, blasting, :whole_book).share_text(:whole_book) == "50%"
  expect of(book, dozer, :whole_book) == Tally { runs: 1, minutes: 360, events: 0, reports: 0 }
}

test "a night shift is counted on the day that it begins, and a report about it on its own day" {
  var book = quarry.new_book()
  book.confirm(book.add_report(heard(ann, :beeps, span(2, "01:00", "02:00"))), dozer_night)
  (first, second) = (days("2026-12-01", "2026-12-01"), days("2026-12-02", "2026-12-02"))
  expect of(book, dozer, first) == Tally { runs: 1, minutes: 120, events: 1, reports: 0 }
  expect of(book, dozer, second) == Tally { runs: 0, minutes: 240, events: 0, reports: 1 }
  expect of(book, dozer, first).share_text(first) == "100%"
  expect of(book, dozer, second).share_text(second) == "None began"
}

expect Tally {}.share_text(:whole_book) == "Never ran"
  and Tally { runs: 4 }.share_text(:whole_book) == "0%"

expect Tally { runs: 3, events: 2 }.share_text(:whole_book) == "67%"
expect Tally { runs: 400, events: 1 }.share_text(:whole_book) == "<1%"
expect Tally { runs: 400, events: 399 }.share_text(:whole_book) == ">99%"
