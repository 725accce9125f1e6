import ./helpers { at, span }
import ./quarry { ann, blasting, bo, dozer, dozer_night, first_blast, heard, trucks_evening }
import ./wind { Wind }

fn with_a_pairing() -> Book {
  var book = quarry.new_book()
  book.add_report(heard(ann, :beeps, span(1, "22:00", "23:00")))
  book.confirm(0, dozer_night)
  book
}

test "a run outside the window can't be confirmed" {
  var book = with_a_pairing()
  expect book.confirm(0, first_blast) fails Refusal.outside_window
  expect book.cases[0].confirmed == dozer_night
}

test "the latest decision about a run is the one that stands" {
  var book = with_a_pairing()
  book.reject(0, trucks_evening)
  expect book.cases[0].confirmed == dozer_night
  book.confirm(0, trucks_evening)
  expect book.cases[0].confirmed == trucks_evening and book.cases[0].rejected.is_empty()
  book.reject(0, trucks_evening)
  expect book.cases[0].confirmed is none and book.cases[0].rejected == [trucks_evening]
  book.reconsider(0, trucks_evening)
  expect book.cases[0].rejected.is_empty()
}

test "taking back one rejection leaves the others" {
  var book = with_a_pairing()
  book.reject(0, dozer_night)
  book.reject(0, trucks_evening)
  book.reconsider(0, dozer_night)
  expect book.cases[0].rejected == [trucks_evening]
}

test "editing a report keeps its replies and its rejections" {
  var book = with_a_pairing()
  (sent, edited) = (Letter { text: "Sorry", facts: "" }, Letter { text: "Also", facts: "" })
  book.reject(0, trucks_evening)
  book.mark_sent(0, sent)
  book.edit_reply(0, edited)
  report = heard(bo, :hum, span(9, "01:00", "02:00"))
  book.edit_report(0, report)
  expect book.cases == [Case { report, rejected: [trucks_evening], edited, sent: [sent] }]
}

test "a pairing outlasts an edit only while the times still overlap" {
  var book = with_a_pairing()
  book.edit_report(0, heard(ann, :beeps, span(1, "21:00", "22:00")))
  book.save_run(dozer_night, Run { activity: dozer, span: span(1, "21:30", "04:00") })
  expect book.cases[0].confirmed == dozer_night
  book.edit_report(0, heard(ann, :beeps, span(1, "21:00", "21:29")))
  expect book.cases[0].confirmed is none

  book = with_a_pairing()
  book.save_run(dozer_night, Run { activity: dozer, span: span(1, "23:01", "04:00") })
  expect book.cases[0].confirmed is none
}

test "rejecting a run doesn't rule out the activity that it's later changed to" {
  var book = with_a_pairing()
  book.reject(0, dozer_night)
  book.reject(0, trucks_evening)
  book.save_run(dozer_night, Run { activity: blasting, span: span(1, "22:00", "04:00") })
  expect book.cases[0].rejected == [trucks_evening]
}

test "removing a run keeps the reports that were paired with it" {
  var book = with_a_pairing()
  book.remove_run(dozer_night)
  expect book.cases.size == 1 and book.cases[0].confirmed is none
}

test "logging, moving or removing one run leaves another's pairing and the wind alone" {
  var book = with_a_pairing()
  book.add_readings([Reading { at: at(1, "22:00"), wind: Wind { from: 90, speed: 8 } }])
  before = copy book
  today = book.save_run(none, Run { activity: blasting, span: span(8, "12:00", "12:00") })
  book.save_run(today, Run { activity: blasting, span: span(8, "13:00", "13:00") })
  book.remove_run(today)
  expect book.cases == before.cases and book.readings == before.readings
  expect book.runs == before.runs
}

test "a home or an activity can only be removed while nothing names it" {
  var book = with_a_pairing()
  expect book.remove_home(ann) fails Refusal.home_in_use
  expect book.remove_activity(dozer) fails Refusal.activity_in_use
  book.remove_home(bo)
  expect book.homes.keys() == [ann]
}

test "one event can't be logged twice, but shifts can follow each other" {
  var book = quarry.new_book()
  expect book.save_run(none, Run {
    activity: blasting,
    span: span(2, "12:00", "12:00"),
  }) fails Refusal.clash

  expect book.save_run(none, Run {
    activity: dozer,
    span: span(2, "03:59", "06:00"),
  }) fails Refusal.clash

  book.save_run(none, Run { activity: dozer, span: span(2, "04:00", "06:00") })
  expect book.runs.size == 5
}

test "a reading replaces the one for the same minute" {
  var book = Book()
  newer = Reading { at: at(1, "10:00"), wind: Wind { from: 90, speed: 8 } }
  book.add_readings([Reading { ..newer, wind: Wind { from: 0, speed: 5 } }])
  book.add_readings([newer])
  expect book.readings == [newer]
}

test "a saved book reads back, unless it pairs a report with a run outside its window" {
  saved = json.encode(with_a_pairing())
  expect json.try_decode<Book>(saved) == with_a_pairing()
  expect json.try_decode<Book>(saved.replace(`"confirmed":6`, `"confirmed":8`)) is none
}

test "a saved book is refused if a report's home or a run's activity is missing" {
  saved = json.encode(with_a_pairing())
  expect json.try_decode<Book>(saved.replace(`"home":1`, `"home":3`)) is none
  expect json.try_decode<Book>(saved.replace(`"activity":4`, `"activity":1`)) is none
}
