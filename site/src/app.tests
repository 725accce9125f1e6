import test_tabs { css, open_tab }
import ./browsing { busy_book, crowded_book, open_book, totals }
import ./rules/quarry

with test_tabs

test "a first visit shows the sample" { expect totals(open_tab("/")) == "14 3 3 8" }

test "every report is listed, with the unexplained ones first and the newest at the top" {
  var book = busy_book()
  book.confirm(1, quarry.first_blast)
  tab = open_book(book)
  expect totals(tab) == "5 2 2 1"
  expect tab.texts(css(".entry strong")) == ["Bo", "Ann", "Bo", "Ann", "Ann"]
  expect tab.texts(css(".entry small")) == [
    "Hum · Sat 5 Dec, 1:30 am to 3 am",
    "Hum · Sat 5 Dec, 1 am to 2 am",
    "Rumble · Wed 2 Dec, 12 pm to 6 pm",
    "Beeps · Tue 1 Dec, 10 pm to 11 pm",
    "Thump · Wed 2 Dec, 11:30 am to 12:30 pm",
  ]
}

test "a long list leaves out no report" {
  tab = open_book(crowded_book())
  expect tab.texts(css(".inbox h2 span")) == ["4", "1", "7"]
  expect tab.count(css(".is-unexplained .entry")) == 4
  expect tab.count(css(".is-paired .entry")) == 7 and tab.count(css(".entry")) == 12
}

test "every screen fits a phone" {
  set_time_limit(120s)
  tab = open_tab("/")
  tab.resize(360, 740)
  for query in [
    "screen=reports", "report=13", "report=7", "screen=patterns", "screen=log", "screen=map",
    "screen=patterns&first=2026-12-02&last=2027-03-31",
  ] {
    tab.visit("/?{query}")
    expect not tab.overflows_horizontally(css("html"))
  }
}

test "clicking about at random breaks nothing" {
  set_time_limit(120s)
  open_book(busy_book(), address: "/?screen={each("reports", "patterns", "log", "map")}")
    .run_random_steps(60)
}
