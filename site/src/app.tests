import test_tabs { css, open_tab, role }
import ./browsing { busy_book, crowded_book, open_book, rows, totals }
import ./rules/quarry

with test_tabs

test "a first visit shows the sample" { expect totals(open_tab("/")) == "14 3 3 8" }

test "README.md's example runs as it's shown, from the call to the reply and the table" {
  set_time_limit(120s)
  tab = open_tab("/")
  tab.click("New report")
  tab.type("Who reported it?", "Alan Petrie, 51 Ridge Road")
  tab.type("In their words", "Reversing beeps again")
  expect tab.is_checked("Beeps") and tab.is_checked("Around a time")
  tab.type("Date", "2026-12-02")
  tab.type(role(:field, "Time"), "23:00")
  tab.type("Give or take", "Half an hour")
  tab.click("Save")
  expect totals(tab) == "15 3 4 8"
  expect tab.texts(css(".candidate h4"))
    == ["Dozer, north dump", "Excavator, west pit", "Haul trucks, south ramp", "Coal wash plant"]
  expect tab.texts(css(".score b")) == ["73", "64", "61", "26"]

  tab.click("Confirm 1, Dozer, north dump")
  tab.click("Reply")
  expect tab.value("Reply draft").contains(
    "“Dozer, north dump” between 9 pm on Wed 2 Dec and 4 am on Thu 3 Dec 2026, "
      + "about 2.7 km south-east of your home"
  )
  tab.click("Copy reply")
  tab.click("Mark as sent")
  tab.click("Patterns")
  expect rows(tab, 6, within: ".rates")[0] == "Dozer, north dump | 43% | 3 | 7 | 49 h | 3"
}

test "every report is listed, with the unexplained ones first and the newest at the top" {
  var book = busy_book()
  book.confirm(1, quarry.first_blast)
  tab = open_book(book)
  expect totals(tab) == "5 2 2 1"
  expect tab.texts(css(".entry strong")) == ["Bo", "Ann", "Bo", "Ann", "Ann"]
  expect tab.texts(css(".entry small")) == [
    "Hum · Sat 5 Dec, 1:30 am to 3 am",
    "Hum · Sat 5 Dec, 1 am to 2 am",
    "Rumble · Wed 2 Dec, 12 pm to 6 pm",
    "Beeps · Tue 1 Dec, 10 pm to 11 pm",
    "Thump · Wed 2 Dec, 11:30 am to 12:30 pm",
  ]
}

test "a long list leaves out no report" {
  tab = open_book(crowded_book())
  expect tab.texts(css(".inbox h2 span")) == ["4", "1", "7"]
  expect tab.count(css(".is-unexplained .entry")) == 4
  expect tab.count(css(".is-paired .entry")) == 7 and tab.count(css(".entry")) == 12
}

test "every screen fits a phone" {
  set_time_limit(120s)
  tab = open_tab("/")
  tab.resize(360, 740)
  for query in [
    "screen=reports", "report=13", "report=7", "screen=patterns", "screen=log", "screen=map",
    "screen=patterns&first=2026-12-02&last=2027-03-31",
  ] {
    tab.visit("/?{query}")
    expect not tab.overflows_horizontally(css("html"))
  }
}

test "clicking about at random breaks nothing" {
  set_time_limit(120s)
  open_book(busy_book(), address: "/?screen={each("reports", "patterns", "log", "map")}")
    .run_random_steps(60)
}
