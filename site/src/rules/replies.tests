import ./helpers { december, span }
import ./quarry { bo, dozer_night, first_blast, heard, trucks_evening }

fn with_beeps() -> Book {
  var book = quarry.new_book()
  book.add_report(heard(bo, :beeps, span(1, "22:00", "23:00")))
  book
}

test "a paired report's draft says what was working, when and where" {
  var book = with_beeps()
  book.confirm(0, dozer_night)
  expect draft(book, book.cases[0]).text == """
    Dear Bo,

    Thank you for telling us that you heard beeping between 10 pm and 11 pm on Tue 1 Dec 2026. I'm sorry that you were disturbed.

    I've checked our site log, and believe that the noise came from our operations. The log shows “Dozer” between 10 pm on Tue 1 Dec and 4 am on Wed 2 Dec 2026, about 4.0 km west of your home. I've recorded your report against that activity.

    If you hear it again, please let me know. Even a rough time helps.

    Kind regards,
    Kim
    Test Quarry
    """
}

test "a draft gives a blast's own minute" {
  var book = quarry.new_book()
  book.confirm(book.add_report(heard(bo, :thump, span(2, "11:30", "12:30"))), first_blast)
  expect draft(book, book.cases[0]).text
    .contains("“Blast” at 12 pm on Wed 2 Dec 2026, about 4.1 km west of")
}

test "a draft names no source that hasn't been confirmed" {
  var book = with_beeps()
  holding = draft(book, book.cases[0]).text
  book.reject(0, dozer_night)
  book.reject(0, trucks_evening)
  unexplained = draft(book, book.cases[0]).text
  expect holding.contains("will write again") and unexplained.contains("stays open")
  for text in [holding, unexplained] {
    expect not text.contains("Dozer") and not text.contains("Trucks")
  }
}

test "a span gives the year of each of its ends, on the page and in a reply" (
  start: u16,
  days: u16,
) {
  from = clock.midnight(december(1)) + Int(start) * clock.day
  ran = Span { from, to: from + Int(days) * clock.day + 60 }
  for text in [ran.full_text(), when(ran)] {
    expect text.contains(" {clock.date_of(ran.from).year}")
      and text.contains(" {clock.date_of(ran.to).year}")
  }
}

test "a waiver ends when a follow-up is sent, or when its reply is reopened" {
  var book = with_beeps()
  for _ in 0..2 { book.mark_sent(0, draft(book, book.cases[0])) }
  book.confirm(0, dozer_night)
  book.waive_follow_up(0, draft(book, book.cases[0]).facts)
  expect progress(book, book.cases[0]) == :answered
  if each(true, false) {
    book.confirm(0, trucks_evening)
    book.mark_sent(0, draft(book, book.cases[0]))
    expect progress(book, book.cases[0]) == :answered
    book.confirm(0, dozer_night)
  } else {
    book.mark_unsent(0)
  }

  expect progress(book, book.cases[0]) == :outdated
}
