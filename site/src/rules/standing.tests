import ./helpers { at, span }
import ./quarry { ann, bo, dozer_night, first_blast, heard, trucks_evening }
import ./wind { Reading, Wind }

test "a report is unexplained once its last lead is rejected" {
  var book = quarry.new_book()
  book.add_report(heard(ann, :beeps, span(1, "22:00", "23:00")))
  book.reject(0, dozer_night)
  expect of(book, book.cases[0]) == :to_review
  book.reject(0, trucks_evening)
  expect of(book, book.cases[0]) == :unexplained
}

test "a blast in the first or the last minute of a window is a lead, and not one a minute beyond" {
  var book = quarry.new_book()
  book.add_report(heard(ann, :thump, span(2, "11:00", "12:00")))
  book.add_report(heard(ann, :thump, span(2, "12:00", "13:00")))
  book.add_report(heard(ann, :thump, span(2, "11:00", "11:59")))
  book.add_report(heard(ann, :thump, span(2, "12:01", "13:00")))
  expect sort_into_piles(book) == Piles { to_review: [0, 1], unexplained: [2, 3] }
}

test "work that sounds different explains nothing, unless the liaison says that it does" {
  var book = quarry.new_book()
  book.add_report(heard(ann, :hum, span(2, "01:00", "02:00")))
  expect of(book, book.cases[0]) == :unexplained
  book.confirm(0, dozer_night)
  expect of(book, book.cases[0]) == :paired
}

test "a gale that blows away from the home leaves its report open" {
  var book = quarry.new_book()
  book.add_readings([Reading { at: at(2, "12:00"), wind: Wind { from: 180, speed: 120 } }])
  book.add_report(heard(ann, :thump, span(2, "11:30", "12:30")))
  book.add_report(heard(bo, :thump, span(2, "11:30", "12:30")))
  book.add_report(heard(bo, :thump, span(9, "11:30", "12:30")))
  book.confirm(1, first_blast)
  expect sort_into_piles(book) == Piles { unexplained: [2], to_review: [0], paired: [1] }
}
