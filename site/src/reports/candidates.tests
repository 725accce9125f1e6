import test_tabs { css }
import ../browsing { busy_book, open_book, totals }
import ../rules/compass { Place }
import ../rules/helpers { at, span }
import ../rules/quarry { ann, heard }
import ../rules/records { Activity, Run }
import ../rules/wind { Reading, Wind }

with test_tabs

test "each candidate shows the working behind its score" {
  tab = open_book(busy_book(), address: "/?report=1")
  expect tab.texts(css(".case h2")) == ["Ann heard beeping"]
  expect tab.has_text(css(".case > header"), "Report 1")
  expect tab.texts(css(".facts span")) == ["Tue 1 Dec 2026, 10 pm to 11 pm", "1 South Rd"]
  expect tab.texts(css(".candidate h4")) == ["Dozer", "Trucks"]
  expect tab.texts(css(".candidate h4 + small"))[1] == "Tue 1 Dec 2026, 6 pm to 10:20 pm"
  expect tab.texts(css(".score b")) == ["73", "68"]
  expect tab.texts(css(".points")).join(" ") == "+30 +40 +15 −12 +20 +40 +20 −12"
  expect tab.texts(css(".reason"))[4..] == [
    "Running for 20 min of the 1 h window",
    "Known for beeping",
    "2.0 km N, within its usual 5.0 km",
    "12 km/h from the S at 10 pm, away from the home",
  ]
  expect tab.count(css(".divider")) == 0
}

test "work that sounds different is set apart" {
  var book = busy_book()
  book.add_report(heard(ann, :hum, span(1, "22:00", "23:00")))
  tab = open_book(book, address: "/?report=6")
  expect tab.texts(css(".candidates h4"))
    == ["Trucks", "Running too, but doesn't sound like it", "Dozer"]
}

test "the weakest of candidates are all shown in a gale, and the last can be confirmed" {
  var book = busy_book()
  far_north = Place { bearing: 0, metres: 9000 }
  pump = book.save_activity(none, Activity {
    name: "Pump",
    place: far_north,
    sounds: [:hum],
    reach: 500,
  })

  book.save_run(none, Run { activity: pump, span: span(1, "21:00", "22:00") })
  book.save_run(none, Run { activity: pump, span: span(1, "23:00", "23:30") })
  book.add_readings([Reading { at: at(1, "22:00"), wind: Wind { from: 180, speed: 120 } }])
  tab = open_book(book, address: "/?report=1")
  expect tab.texts(css(".score b")) == ["70", "65", "5", "5"]
  tab.click("Confirm 4, Pump")
  expect tab.is_visible("Paired with Pump.") and totals(tab) == "5 2 2 1"
}

test "the list opens a report, and one with an empty window proposes nothing" {
  tab = open_book(busy_book())
  expect tab.texts(css(".case h2")) == ["Bo heard a rumble"]
  tab.click(css(`a[href$="report=4"]`))
  expect tab.texts(css(".case h2")) == ["Ann heard a hum"]
  expect tab.count(css(".candidate")) == 0
  expect tab.is_visible("The log has nothing running in this window.")
}

test "an address that names no report says so" {
  tab = open_book(busy_book(), address: "/?report={each(0, 6, -3)}")
  expect tab.is_visible("See all reports")
}

test "rejecting every candidate leaves the report in the totals, as unexplained" {
  tab = open_book(busy_book(), address: "/?report=1")
  tab.click("Reject 1, Dozer")
  expect totals(tab) == "5 2 3 0"
  tab.click("Reject 2, Trucks")
  expect totals(tab) == "5 3 2 0" and tab.texts(css(".standing")) == ["Unexplained"]
  tab.click("Take back 1, Dozer")
  expect totals(tab) == "5 2 3 0"
}

test "confirming a second source replaces the first" {
  tab = open_book(busy_book(), address: "/?report=1")
  tab.click("Confirm 1, Dozer")
  tab.click("Confirm 2, Trucks")
  expect tab.texts(css(".mark-confirmed h4")) == ["Trucks"] and totals(tab) == "5 2 2 1"
}

test "a report stays open once it's paired, and others about the same run say so" {
  tab = open_book(busy_book())
  tab.click("Confirm 1, Blast")
  expect tab.texts(css(".case h2")) == ["Bo heard a rumble"] and tab.count(css(".shared")) == 0
  tab.visit("/?report=2")
  expect tab.texts(css(".shared")) == ["Paired with 1 other report. This run counts as one event."]
}
