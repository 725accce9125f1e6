import ./helpers { at, span }
import ./quarry { ann, bo, first_blast, heard, second_blast }

test "reports that are paired with one blast are one event" {
  var book = quarry.new_book()
  book.confirm(book.add_report(heard(ann, :thump, span(2, "11:30", "12:30"))), first_blast)
  book.confirm(book.add_report(heard(ann, :thump, span(3, "11:30", "12:30"))), second_blast)
  book.confirm(book.add_report(heard(bo, :rumble, span(2, "12:00", "18:00"))), first_blast)
  book.add_report(heard(bo, :thump, span(3, "11:30", "12:30")))
  expect traced(book.cases)
    == [Traced { run: first_blast, cases: [0, 2] }, Traced { run: second_blast, cases: [1] }]
}

test "a vague report doesn't join two mysteries, and nor does a different sound" {
  var book = quarry.new_book()
  book.add_report(heard(ann, :thump, span(9, "00:00", "06:00")))
  book.add_report(heard(bo, :thump, span(9, "04:00", "04:30")))
  book.add_report(heard(bo, :thump, span(9, "01:00", "01:30")))
  book.add_report(heard(ann, :hum, span(9, "01:00", "01:45")))
  expect mysteries(book, [0, 1, 2, 3]) == [
    Mystery { sound: :thump, when: span(9, "01:00", "01:30"), cases: [2, 0] },
    Mystery { sound: :hum, when: span(9, "01:00", "01:45"), cases: [3] },
    Mystery { sound: :thump, when: span(9, "04:00", "04:30"), cases: [1] },
  ]
}

// Every minute of a window but its last, or else its only one.
fn minutes_that_count(window: Span) -> List<Int> {
  List.filled_by(max(window.minutes(), 1), offset => window.from + offset)
}

test "each report is in one mystery, and no two mysteries could be one" (
  given: List<(u8, u8, Bool)>,
) {
  var book = quarry.new_book(), positions = List<Size>()
  for (start, length, is_hum) in given {
    from = at(9, "00:00") + start
    window = Span { from, to: from + length }
    positions.push(book.add_report(heard(ann, if is_hum { :hum } else { :thump }, window)))
  }

  found = mysteries(book, positions)
  expect found.flat_map(it => it.cases).sorted() == positions
  for index, mystery in found {
    for position in mystery.cases {
      report = book.cases[position].report
      expect report.sound == mystery.sound
      expect minutes_that_count(report.window).has(mystery.when.from)
    }

    minutes = minutes_that_count(mystery.when)
    expect not found[..index].any(
      it => it.sound == mystery.sound and minutes_that_count(it.when).any(own => minutes.has(own))
    )
  }
}

test "any two windows are one event exactly if some minute counts in both" {
  start = at(9, "12:00")
  a = Span { from: start, to: start + each(0..4) }
  from = start + each(-3..5)
  b = Span { from, to: from + each(0..4) }
  var book = quarry.new_book()
  positions = [book.add_report(heard(ann, :hum, a)), book.add_report(heard(bo, :hum, b))]
  is_shared = minutes_that_count(a).any(minute => minutes_that_count(b).has(minute))
  expect mysteries(book, positions).size == if is_shared { 1 } else { 2 }
}
