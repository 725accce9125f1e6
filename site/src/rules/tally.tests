import ./helpers { span }
import ./quarry { ann, blasting, bo, dozer, first_blast, heard, second_blast }

test "two reports about one of two blasts make a half, and a rejected one adds nothing" {
  var book = quarry.new_book()
  book.confirm(book.add_report(heard(ann, :thump, span(2, "11:30", "12:30"))), first_blast)
  book.confirm(book.add_report(heard(bo, :thump, span(2, "12:00", "18:00"))), first_blast)
  book.reject(book.add_report(heard(bo, :thump, span(3, "12:00", "18:00"))), second_blast)
  expect of(book, blasting) == Tally { runs: 2, minutes: 0, events: 1, reports: 2 }
  expect of(book, blasting).share_text() == "50%"
  expect of(book, dozer) == Tally { runs: 1, minutes: 360, events: 0, reports: 0 }
}

expect Tally {}.share_text() == "Never ran" and Tally { runs: 4 }.share_text() == "0%"
expect Tally { runs: 3, events: 2 }.share_text() == "67%"
expect Tally { runs: 400, events: 1 }.share_text() == "<1%"
expect Tally { runs: 400, events: 399 }.share_text() == ">99%"
