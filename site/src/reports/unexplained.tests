import test_tabs { BrowserTab, css, open_tab }
import ../browsing { busy_book, open_book, totals }
import ../rules/book { Book }
import ../rules/clock { Span }
import ../rules/helpers { at, span }
import ../rules/quarry { ann, heard }
import ../rules/records { Run }

with test_tabs

test "an unexplained report names the others like it, and says if the log is behind" {
  tab = open_book(busy_book(), address: "/?report=4")
  expect tab.texts(css(".also-heard a")) == ["Bo"] and tab.is_visible("Bring it up to date")
}

test "a lone report in a gap in the log says neither" {
  var book = busy_book()
  book.add_report(heard(ann, :hum, span(2, "20:00", "21:00")))
  tab = open_book(book, address: "/?report=6")
  expect tab.count(css(".nothing-logged")) == 1
  expect tab.count(css(".also-heard")) == 0 and not tab.is_visible("Bring it up to date")
}

const holding = "I'm checking your report against our site log"
const checked = "I've checked our site log for that time"

fn says_log_stops_short(tab: BrowserTab) -> Bool { tab.has_text(css(".case"), "log stops short") }

test "the sample's Sunday hum gets the holding reply, since the log ends on Saturday" {
  tab = open_tab("/?report=14")
  tab.click("Reply")
  draft = tab.value("Reply draft")
  expect draft.contains(holding) and not draft.contains("I've checked")
  expect says_log_stops_short(tab) and totals(tab) == "14 3 3 8"
  tab.visit("/?report=8")
  tab.click("Reply")
  expect tab.value("Reply draft").contains(checked) and not says_log_stops_short(tab)
}

test "a holding reply asks for a follow-up once a later run is logged, and not for later wind" {
  set_time_limit(120s)
  progress = css(`a[href$="report=14"] .progress`)
  tab = open_tab("/?report=14")
  tab.click("Reply")
  tab.click("Mark as sent")
  tab.click("Site log")
  tab.click("Wind")
  tab.click("Add a reading")
  tab.type("Date", "2026-12-07")
  tab.type("Time", "09:00")
  tab.type("Blowing from", "NW")
  tab.type("Speed in km/h", "10")
  tab.click("Save")
  expect not tab.is_visible("Save")
  tab.click("Reports")
  expect tab.texts(progress) == ["Replied"]

  tab.click("Site log")
  tab.click("Log a run")
  tab.type("What ran?", "Drill rig, east pit")
  tab.type("Date", "2026-12-07")
  tab.type("Start", "07:00")
  tab.type("End", "12:00")
  tab.click("Save")
  tab.visit("/?report=14")
  tab.click("Reply")
  expect tab.texts(css(".standing")) == ["Unexplained"] and tab.texts(progress) == ["Follow up"]
  expect tab.value("Reply draft").contains(checked)
}

// The quarry with no log, and a hum that was heard from 10 pm on 1 Dec to 6 am.
fn unlogged_night() -> Book {
  var book = quarry.with_no_log()
  book.add_report(heard(ann, :hum, span(1, "22:00", "06:00")))
  book
}

fn expect_both_tabs(book: Book, is_log_short: Bool) {
  tab = open_book(book, address: "/?report=1")
  expect totals(tab) == "1 1 0 0" and says_log_stops_short(tab) == is_log_short
  tab.click("Reply")
  expect says_log_stops_short(tab) == is_log_short
  expect tab.value("Reply draft").contains(holding) == is_log_short
  expect tab.value("Reply draft").contains("I've checked") == not is_log_short
}

test "an empty log stops short of any report" { expect_both_tabs(unlogged_night(), true) }

test "the log stops short until a run ends in the window's last minute or later" {
  set_time_limit(120s)
  (end, is_log_short) = each(
    (at(1, "21:59"), true),
    (at(1, "23:15"), true),
    (at(2, "05:59"), true),
    (at(2, "06:00"), false),
    (at(2, "06:01"), false),
  )

  // The run is a shift that sounds different, or a rejected lead that lasts just a minute.
  var book = unlogged_night()
  if each(true, false) {
    book.save_run(none, Run {
      activity: quarry.dozer,
      span: Span { from: at(1, "14:00"), to: end },
    })
  } else {
    lead = book.save_run(none, Run { activity: quarry.trucks, span: Span { from: end, to: end } })
    book.reject(0, lead)
  }

  expect_both_tabs(book, is_log_short)
}

test "a report that's to review or paired doesn't wait for the log" {
  var book = unlogged_night()
  lead = book.save_run(none, Run { activity: quarry.trucks, span: span(1, "22:00", "23:00") })
  if each(true, false) { book.confirm(0, lead) }
  tab = open_book(book, address: "/?report=1")
  expect tab.count(css(".candidate")) == 1 and not says_log_stops_short(tab)
}
