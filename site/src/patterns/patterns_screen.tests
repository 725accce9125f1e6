import test_tabs { BrowserTab, css }
import ../browsing { busy_book, crowded_book, open_book, rows, totals }
import ../rules/book { Book }
import ../rules/quarry { first_blast }

with test_tabs

fn after_one_blast() -> BrowserTab {
  var paired = busy_book()
  paired.confirm(1, first_blast)
  paired.confirm(2, first_blast)
  tab = open_book(paired)
  tab.click("Patterns")
  tab
}

test "two reports about one blast are one event, and the other reports are still accounted for" {
  tab = after_one_blast()
  expect totals(tab) == "5 2 1 2"
  expect rows(tab, 6) == [
    "Blast | 50% | 1 | 2 | – | 2",
    "Dozer | 0% | 0 | 1 | 6 h | 0",
    "Trucks | 0% | 0 | 1 | 4 h 20 min | 0",
  ]
  expect tab.count(css(`.track span[style*="50%"]`)) == 1
  expect tab.has_text(
    css(".account"),
    "has 2 of 5 reports. That leaves 2 unexplained and 1 to review.",
  )
  expect tab.texts(css(".halves h2"))
    == ["Unexplained: 1 event from 2 reports", "Traced to the site: 1 event from 2 reports"]
  expect tab.texts(css(".halves small"))
    == ["Sat 5 Dec 2026, 1:30 am to 2 am", "Wed 2 Dec 2026, 12 pm"]
  tab.click(css(".is-unexplained a", text: "Bo"))
  expect tab.texts(css(".case h2")) == ["Bo heard a hum"]
}

test "the download accounts for every report" {
  tab = after_one_blast()
  tab.click("Download CSV")
  expect tab.downloads()[0].text().lines()[1..] == [
    "Blast,2,0.0,1,50%,2",
    "Dozer,1,6.0,0,0%,0",
    "Trucks,1,4.3,0,0%,0",
    "Unexplained,,,1,,2",
    "Still to review,,,,,1",
    "Total,,,2,,5",
  ]
}

test "no figure on the screen or in the download is mistaken for another" {
  tab = open_book(crowded_book(), address: "/?screen=patterns")
  expect totals(tab) == "12 4 1 7"
  expect rows(tab, 6)[..2] == ["Dozer | 100% | 1 | 1 | 6 h | 1", "Blast | 50% | 1 | 2 | – | 6"]
  expect tab.has_text(
    css(".account"),
    "has 7 of 12 reports. That leaves 4 unexplained and 1 to review.",
  )
  expect tab.texts(css(".halves h2"))
    == ["Unexplained: 3 events from 4 reports", "Traced to the site: 2 events from 7 reports"]
  expect tab.texts(css(".halves strong")) == ["Clatter", "Thump", "Hum", "Blast", "Dozer"]
  expect tab.count(css(".reporters a")) == 11
  tab.click("Download CSV")
  expect tab.downloads()[0].text().lines()[1..] == [
    "Dozer,1,6.0,1,100%,1",
    "Blast,2,0.0,1,50%,6",
    "Trucks,1,4.3,0,0%,0",
    "Unexplained,,,3,,4",
    "Still to review,,,,,1",
    "Total,,,5,,12",
  ]
}

test "an empty book has no patterns" {
  tab = open_book(Book(), address: "/?screen=patterns")
  expect totals(tab) == "0 0 0 0" and tab.is_visible("There are no activities yet.")
}
