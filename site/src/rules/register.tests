import ./figures { drawn_book }
import ./helpers { days, span }
import ./quarry { ann, blasting, bo, first_blast, heard }
import ./records { Activity, Home, Letter, Report, Run }

fn lines_of(book: Book, period: Period) -> List<RegisterLine> {
  lines(book, events.mysteries(book, standing.sort_into_piles(book).unexplained), period)
}

fn rows_of(book: Book) -> List<Text> {
  csv_text(lines_of(book, :whole_book)).lines()[1..].map(it => it)
}

test "lines go by the start of the window and then by number, and an event by its lowest number" {
  var book = quarry.new_book()
  book.add_report(heard(ann, :hum, span(3, "06:00", "12:00")))
  book.add_report(heard(bo, :hum, span(3, "06:00", "07:05")))
  book.confirm(book.add_report(heard(ann, :thump, span(2, "11:30", "12:30"))), first_blast)
  book.confirm(book.add_report(heard(bo, :other, span(2, "06:00", "12:00"))), first_blast)
  book.add_report(heard(bo, :beeps, span(1, "22:00", "06:00")))
  book.add_report(heard(bo, :clatter, span(3, "11:00", "12:01")))
  book.reject(5, quarry.second_blast)
  expect rows_of(book) == [
    "5,2026-12-01 22:00,2026-12-02 06:00,Beeps,To review,,,Not replied",
    "4,2026-12-02 06:00,2026-12-02 12:00,Other noise,Paired,Blast,3,Not replied",
    "3,2026-12-02 11:30,2026-12-02 12:30,Thump,Paired,Blast,3,Not replied",
    "1,2026-12-03 06:00,2026-12-03 12:00,Hum,Unexplained,,1,Not replied",
    "2,2026-12-03 06:00,2026-12-03 07:05,Hum,Unexplained,,1,Not replied",
    "6,2026-12-03 11:00,2026-12-03 12:01,Clatter,Unexplained (log stops short),,6,Not replied",
  ]
}

test "an activity's name can't break a line, or run as a formula" {
  var book = quarry.new_book()
  book.confirm(book.add_report(heard(ann, :thump, span(2, "11:30", "12:30"))), first_blast)
  (name, cell) = each((`Blast "A", east`, `"Blast ""A"", east"`), ("=1+1", "'=1+1"))
  book.save_activity(blasting, Activity { ..book.activity(blasting), name })
  expect rows_of(book) is [row] and row.contains(cell)
}

test "a period's register is its part of the whole book's, which has each report once" (
  runs: List<(u8, u8)>,
  reports: List<(u8, u8, Sound, Bool)>,
) {
  book = drawn_book(runs, reports)
  whole = lines_of(book, :whole_book)
  expect whole.map(it => it.number).sorted() == List.filled_by(reports.size, it => it + 1)
  expect whole
    == lines_of(book, days("2026-11-01", "2026-11-30"))
      + lines_of(book, days("2026-12-01", "2026-12-31"))

  piles = standing.sort_into_piles(book)
  gathered = events.traced(book.cases).map(it => it.cases)
    + events.mysteries(book, piles.unexplained).map(it => it.cases)
  for line in whole {
    event = gathered.first_where(it => it.has(Size(line.number - 1)))
    expect line.event == event.map(it => it.sorted()[0] + 1)
    expect (line.event is none) == (line.finding == :to_review)
  }
}

test "nothing that's typed goes out, but for the name of a confirmed source" (
  runs: List<(u8, u8)>,
  reports: List<(u8, u8, Sound, Bool)>,
) {
  secret = "PRIVATE"
  letter = Letter { text: secret, facts: secret }
  var book = drawn_book(runs, reports)
  book.set_names(secret, secret)
  for id, home in copy book.homes {
    book.save_home(id, Home { ..home, resident: secret, address: secret })
  }

  for id, run in copy book.runs { book.save_run(id, Run { ..run, note: secret }) }
  for position, case in copy book.cases {
    book.edit_report(position, Report { ..case.report, words: secret })
    book.mark_sent(position, letter)
    book.waive_follow_up(position, secret)
    book.edit_reply(position, letter)
  }

  for line in lines_of(book, :whole_book) {
    text = csv_text([line])
    source = book.source_of(book.cases[line.number - 1])
    expect not text.contains(secret)
    for id, activity in book.activities {
      expect text.contains(activity.name) == (source?.activity == id)
    }
  }
}
