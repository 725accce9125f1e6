import ./book { Book, Refusal }
import ./helpers { at, date, december, span }
import ./quarry { ann, blasting, bo, dozer, dozer_night, first_blast, heard, second_blast, trucks }
import ./records { Case, Letter, RunId }

// The dates are days of December 2026.
fn moving(activity: ActivityId, first: Int, last: Int, minutes: Minutes, way: Way) -> Correction {
  dates = Dates { first: december(first), last: december(last) }
  Correction { stretch: Stretch { activity, dates }, minutes, way }
}

fn log(edit book: Book, activity: ActivityId, spans: [Span]) -> List<RunId> {
  spans.map(it => book.save_run(none, Run { activity, span: it }))
}

test "a run moves if it begins on the dates, from their first minute to their last" {
  var book = quarry.new_book()
  ids = log(edit book, trucks, [
    span(9, "12:00", "12:00"),
    span(9, "23:59", "23:59"),
    span(10, "00:00", "01:00"),
    span(11, "23:59", "02:00"),
    span(12, "12:00", "13:00"),
  ])

  other_work = log(edit book, dozer, [span(10, "09:00", "10:00")])[0]
  book.correct_clock(moving(trucks, 10, 11, 60, :later))
  expect ids.map(id => copy book.run(id).span) == [
    span(9, "12:00", "12:00"),
    span(9, "23:59", "23:59"),
    span(10, "01:00", "02:00"),
    span(12, "00:59", "03:00"),
    span(12, "12:00", "13:00"),
  ]

  expect book.run(other_work).span == span(10, "09:00", "10:00")
}

test "a night shift that only ends on the dates isn't chosen" {
  var book = quarry.new_book()
  expect book.correct_clock(moving(dozer, 2, 3, 5, :later)) fails Refusal.nothing_to_move
}

test "shifts that follow each other move together, into the time that the next one leaves" {
  var book = quarry.new_book()
  ids = log(edit book, trucks, [span(10, "06:00", "12:00"), span(10, "12:00", "18:00")])
  (way, expected) = each(
    (Way.later, [span(10, "07:00", "13:00"), span(10, "13:00", "19:00")]),
    (Way.earlier, [span(10, "05:00", "11:00"), span(10, "11:00", "17:00")]),
  )

  book.correct_clock(moving(trucks, 10, 10, 60, way))
  expect ids.map(id => copy book.run(id).span) == expected
}

test "nothing moves if one run would overlap another that stays, but they may touch" {
  var book = quarry.new_book()
  ids = log(edit book, trucks, [
    span(10, "06:00", "12:00"),
    span(10, "18:00", "05:00"),
    span(11, "06:00", "12:00"),
  ])

  before = copy book
  too_far = moving(trucks, 10, 10, 61, :later)
  expect book.run_in_the_way(too_far) == book.run(ids[2])
  expect book.correct_clock(too_far) fails Refusal.moved_onto_run
  expect book == before
  book.correct_clock(moving(trucks, 10, 10, 60, :later))
  expect book.run(ids[1]).span == span(10, "19:00", "06:00")
}

test "a blast can pass another, but can't land in its minute" {
  var book = quarry.new_book()
  late = log(edit book, blasting, [span(2, "00:01", "00:01"), span(1, "23:59", "23:59")])[1]
  expect book.correct_clock(moving(blasting, 1, 1, 2, :later)) fails Refusal.moved_onto_run
  book.correct_clock(moving(blasting, 1, 1, 3, :later))
  expect book.run(late).span == span(2, "00:02", "00:02")
}

test "nothing moves if one run would leave the calendar" {
  (edge, way) = each((date("0000-01-01"), Way.earlier), (date("9999-12-31"), Way.later))
  var book = quarry.new_book()
  morning = clock.midnight(edge) + 600
  _ = log(edit book, blasting, [Span { from: morning, to: morning + 200 }])
  before = copy book
  dates = Dates { first: date("0000-01-01"), last: date("9999-12-31") }
  correction = Correction { stretch: Stretch { activity: blasting, dates }, minutes: 720, way }
  expect book.correct_clock(correction) fails Refusal.off_calendar
  expect book == before
}

test "a moved run loses just the pairings whose windows it leaves" {
  var book = quarry.new_book()
  (sent, edited) = (Letter { text: "Sorry", facts: "" }, Letter { text: "Also", facts: "" })
  book.confirm(book.add_report(heard(ann, :thump, span(2, "11:00", "12:29"))), first_blast)
  book.confirm(book.add_report(heard(bo, :thump, span(2, "11:00", "12:30"))), first_blast)
  book.confirm(book.add_report(heard(bo, :beeps, span(1, "22:00", "22:00"))), dozer_night)
  book.reject(0, second_blast)
  book.mark_sent(0, sent)
  book.edit_reply(0, edited)
  before = copy book.cases
  book.correct_clock(moving(blasting, 2, 3, 30, :later))
  expect book.cases == [Case { ..before[0], confirmed: none }, before[1], before[2]]
}

type Hour = Int where 0 <= it < 72
type Hours = Int where 0 <= it <= 12
type DayOfMonth = Int where 10 <= it <= 12
data Shift { is_dozer: Bool, start: Hour, length: Hours }

// By hand, she would begin with the run that leads the way, so that each leaves room for the next.
test "a correction does what editing each run by hand would" (
  shifts: List<Shift>,
  a: DayOfMonth,
  b: DayOfMonth,
  hours: Hours,
  way: Way,
) {
  var book = quarry.new_book()
  for shift in shifts {
    from = at(10, "00:00") + shift.start * 60
    activity = if shift.is_dozer { dozer } else { trucks }
    run = Run { activity, span: Span { from, to: from + shift.length * 60 } }
    _ = book.save_run(none, run) catch _ { continue }
  }

  minutes = max(1, hours * 60)
  (first, last) = (min(a, b), max(a, b))
  chosen = book.runs.filter((_, run) => {
    run.activity == trucks and at(first, "00:00") <= run.span.from <= at(last, "23:59")
  })

  var by_hand = copy book, is_refused = chosen.is_empty()
  distance = if way == :later { minutes } else { -minutes }
  for id in chosen.keys().sorted_by(id => -distance * book.run(id).span.from) {
    run = book.run(id)
    moved = Run { ..run, span: Span { from: run.span.from + distance, to: run.span.to + distance } }
    _ = by_hand.save_run(id, moved) catch _ { is_refused = true }
  }

  before = copy book
  if is_refused {
    expect book.correct_clock(moving(trucks, first, last, minutes, way)) fails _
    expect book == before
  } else {
    book.correct_clock(moving(trucks, first, last, minutes, way))
    expect book == by_hand
  }
}
