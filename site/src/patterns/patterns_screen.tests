import test_tabs { BrowserTab, css, open_tab }
import ../browsing { busy_book, crowded_book, download, open_book, rows, totals }
import ../rules/book { Book }
import ../rules/clock { Span }
import ../rules/helpers { span }
import ../rules/quarry { ann, first_blast, heard }
import ../rules/records { Activity, Run }
import ../rules/sounds { Sound }
import ../sample

with test_tabs

fn after_one_blast() -> BrowserTab {
  var paired = busy_book()
  paired.confirm(1, first_blast)
  paired.confirm(2, first_blast)
  tab = open_book(paired)
  tab.click("Patterns")
  tab
}

test "two reports about one blast are one event, and the other reports are still accounted for" {
  tab = after_one_blast()
  expect totals(tab) == "5 2 1 2"
  expect rows(tab, 6, within: ".rates") == [
    "Blast | 50% | 1 | 2 | – | 2",
    "Dozer | 0% | 0 | 1 | 6 h | 0",
    "Trucks | 0% | 0 | 1 | 4 h 20 min | 0",
  ]
  expect tab.count(css(`.track span[style*="50%"]`)) == 1
  expect tab.has_text(
    css(".account"),
    "has 2 of 5 reports. That leaves 2 unexplained and 1 to review.",
  )
  expect tab.texts(css(".halves h2"))
    == ["Unexplained: 1 event from 2 reports", "Traced to the site: 1 event from 2 reports"]
  expect tab.texts(css(".halves small"))
    == ["Sat 5 Dec 2026, 1:30 am to 2 am", "Wed 2 Dec 2026, 12 pm"]
  tab.click(css(".is-unexplained a", text: "Bo"))
  expect tab.texts(css(".case h2")) == ["Bo heard a hum"]
}

test "the download accounts for every report" {
  tab = after_one_blast()
  expect download(tab, "Download CSV")[2..] == [
    "Blast,2,0.0,1,50%,2",
    "Dozer,1,6.0,0,0%,0",
    "Trucks,1,4.3,0,0%,0",
    "Unexplained,,,1,,2",
    "Still to review,,,,,1",
    "Total,,,2,,5",
  ]
}

test "no figure on the screen or in the download is mistaken for another" {
  tab = open_book(crowded_book(), address: "/?screen=patterns")
  expect totals(tab) == "12 4 1 7"
  expect rows(tab, 6, within: ".rates")[..2]
    == ["Dozer | 100% | 1 | 1 | 6 h | 1", "Blast | 50% | 1 | 2 | – | 6"]
  expect tab.has_text(
    css(".account"),
    "has 7 of 12 reports. That leaves 4 unexplained and 1 to review.",
  )
  expect tab.texts(css(".halves h2"))
    == ["Unexplained: 3 events from 4 reports", "Traced to the site: 2 events from 7 reports"]
  expect tab.texts(css(".halves strong")) == ["Clatter", "Thump", "Hum", "Blast", "Dozer"]
  expect tab.count(css(".reporters a")) == 11
  expect download(tab, "Download CSV")[2..] == [
    "Dozer,1,6.0,1,100%,1",
    "Blast,2,0.0,1,50%,6",
    "Trucks,1,4.3,0,0%,0",
    "Unexplained,,,3,,4",
    "Still to review,,,,,1",
    "Total,,,5,,12",
  ]
}

test "each download begins with a byte-order mark, and then its heading" {
  set_time_limit(120s)
  (button, heading) = each(
    ("Download register", "Report,From,To,Sound,Finding,Source,Event,Reply\r\n"),
    ("Download CSV", "Activity,Runs,Hours running,Events,Share of runs,Reports\r\n"),
  )

  tab = open_tab("/?screen=patterns")
  tab.click(button)
  bytes = tab.downloads()[0].body
  expect bytes[..3] == [0xef, 0xbb, 0xbf] and bytes[3..].starts_with(heading)
}

test "an empty book has no patterns" {
  tab = open_book(Book(), address: "/?screen=patterns")
  expect totals(tab) == "0 0 0 0" and tab.is_visible("There are no activities yet.")
}

const morning = span(9, "06:00", "12:00")
const afternoon = span(9, "12:00", "18:00")

// Nothing is logged for the day of these reports.
fn unlogged(sound: Sound, windows: [Span]) -> Book {
  var book = quarry.new_book()
  for window in windows { book.add_report(heard(ann, sound, window)) }
  book
}

test "a morning thump and an afternoon thump are two events, even with a third around noon" {
  set_time_limit(120s)
  windows = [morning, afternoon, span(9, "11:55", "12:05")]
  reports = each(2, 3)
  tab = open_book(unlogged(:thump, windows[..reports]), address: "/?screen=patterns")
  expect tab.texts(css(".is-unexplained h2")) == ["Unexplained: 2 events from {reports} reports"]
  expect download(tab, "Download CSV").has("Unexplained,,,2,,{reports}")
}

test "windows that share one minute that counts are one event, shown with all that they share" {
  set_time_limit(120s)
  (book, shown) = each(
    (unlogged(:hum, [span(9, "13:00", "14:01"), span(9, "14:00", "15:00")]), "2 pm to 2:01 pm"),
    (unlogged(:thump, [span(9, "16:00", "16:00"), span(9, "16:00", "16:00")]), "4 pm"),
  )

  tab = open_book(book, address: "/?screen=patterns")
  expect tab.texts(css(".is-unexplained h2")) == ["Unexplained: 1 event from 2 reports"]
  expect tab.texts(css(".halves small")) == ["Wed 9 Dec 2026, {shown}"]
}

test "a blast at noon is proposed for both the morning and the afternoon" {
  var book = unlogged(:thump, [morning, afternoon])
  book.save_run(none, Run { activity: quarry.blasting, span: span(9, "12:00", "12:00") })
  tab = open_book(book, address: "/?report={each(1, 2)}")
  expect tab.texts(css(".candidate h4")) == ["Blast"] and totals(tab) == "2 0 2 0"
}

// A long name with no spaces, years of running, and in December a share of "None began".
fn wide_book() -> Book {
  var book = busy_book()
  name = "Secondary_crusher_and_overland_conveyor_to_the_rail_loop_stockpile"
  activity = book.save_activity(none, Activity { ..book.activity(quarry.dozer), name })
  to = span(1, "00:00", "00:59").to
  book.save_run(none, Run { activity, span: Span { from: to - 20_000 * 60 - 59, to } })
  book
}

test "every column of the activity table shows in a narrow window" {
  set_time_limit(120s)
  (book, dates) = each(
    (sample.new_book(), ""),
    (wide_book(), ""),
    (wide_book(), "&first=2026-12-01&last=2026-12-31"),
  )

  tab = open_book(book, address: "/?screen=patterns{dates}")
  scroller = css(".rates :has(> table)")
  for width in [800, 900, 1024, 1100, 1160, 1201] {
    tab.resize(width, 800)
    expect tab.count(css(".rates th")) == 6
    expect not tab.overflows_horizontally(scroller)
    expect not tab.overflows_horizontally(css("html"))
    for column in 1..=6 {
      heading = css(".rates th:nth-child({column}) button")
      (box, frame) = (tab.bounding_box(heading), tab.bounding_box(scroller))
      expect frame.x <= box.x and box.x + box.width <= frame.x + frame.width
      expect not tab.overflows_horizontally(heading)
      for row in 1..=book.activities.size {
        cell = css(".rates tbody tr:nth-child({row} of :has(.share)) td:nth-child({column})")
        expect not tab.overflows_horizontally(cell)
      }
    }
  }
}
