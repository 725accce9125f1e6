// Helpers for the page tests.
import json
import test_tabs { BrowserTab, css, open_tab }
import ./rules/book { Book }
import ./rules/correction { Way }
import ./rules/helpers { at, span }
import ./rules/quarry { ann, bo, dozer_night, first_blast, heard }
import ./rules/wind { Reading, Wind }

// The test quarry with five reports. The first has two candidates, the next two are about the first
// blast, and nothing was running for the last two. A southerly blows during the first.
pub fn busy_book() -> Book {
  var book = quarry.new_book()
  book.add_readings([Reading { at: at(1, "22:00"), wind: Wind { from: 180, speed: 12 } }])
  book.add_report(heard(ann, :beeps, span(1, "22:00", "23:00")))
  book.add_report(heard(ann, :thump, span(2, "11:30", "12:30")))
  book.add_report(heard(bo, :rumble, span(2, "12:00", "18:00")))
  book.add_report(heard(ann, :hum, span(5, "01:00", "02:00")))
  book.add_report(heard(bo, :hum, span(5, "01:30", "03:00")))
  book
}

// The same with twelve reports, chosen so that no two totals are alike. Four unexplained reports
// make three events, one is to review, and seven paired ones make two events.
pub fn crowded_book() -> Book {
  var book = busy_book()
  book.confirm(0, dozer_night)
  book.confirm(1, first_blast)
  for _ in 0..5 {
    book.confirm(book.add_report(heard(bo, :thump, span(2, "11:00", "12:00"))), first_blast)
  }

  book.add_report(heard(ann, :thump, span(6, "01:00", "02:00")))
  book.add_report(heard(bo, :clatter, span(7, "01:00", "02:00")))
  book
}

pub fn open_book(book: Book, address: Str = "/") -> BrowserTab {
  tab = open_tab("/")
  save_elsewhere(tab, book)
  tab.visit(address)
  tab.reload()
  tab
}

// Saves a book as another tab would. A tab that the browser has frozen doesn't hear of that.
pub fn save_elsewhere(tab: BrowserTab, book: Book, is_heard: Bool = true) {
  tab.store(:unsent, "book", json.encode(book), is_heard: is_heard)
}

// The book as the browser has saved it.
pub fn saved_book(tab: BrowserTab) -> Book? {
  json.try_decode<Book>(try tab.stored(:unsent, "book"))
}

// All the reports, and then those that are unexplained, to review and paired.
pub fn totals(tab: BrowserTab) -> Text { tab.texts(css(".totals dd")).join(" ") }

// The rows of a table that has this many columns. If the screen has two, `within` says which.
pub fn rows(tab: BrowserTab, columns: Size, within: Str = "main") -> List<Text> {
  tab.texts(css("{within} tbody td:not([colspan])"))
    .chunks(columns)
    .map(cells => cells.filter(it => not it.is_empty()).join(" | "))
}

// The name of the file that a button downloads, and then its lines.
pub fn download(tab: BrowserTab, button: Str) -> List<Text> {
  tab.click(button)
  file = tab.downloads().last() else panic("nothing was downloaded")
  lines: List<Text> = file.text().lines().map(it => it.strip_prefix("\u{feff}") else it)
  [file.name] + lines
}

pub fn fill_in_correction(tab: BrowserTab, activity: Str, first: Str, last: Str, minutes: Str) {
  tab.type(css("dialog select"), activity)
  tab.type("First date", first)
  tab.type("Last date", last)
  tab.type("Minutes", minutes)
}

// Opens Correct a clock and fills it in, but doesn't save it.
pub fn prepare_correction(
  tab: BrowserTab,
  activity: Str,
  first: Str,
  last: Str,
  minutes: Str,
  way: Way,
) {
  tab.click("Correct a clock")
  fill_in_correction(tab, activity, first, last, minutes)
  tab.click(way.label)
}

// Takes down a thump on the evening of 7 Dec 2026, and adds the resident if the book doesn't have
// them. The words name the resident, so they tell one caller's report from another's.
pub fn take_down(tab: BrowserTab, resident: Str) {
  tab.click("New report")
  if tab.texts(css("dialog option")).first_where(it => it.cut(',').0 == resident) is some(listed) {
    tab.type("Who reported it?", listed)
  } else {
    tab.click("Someone new")
    tab.type("Resident", resident)
    tab.type("Bearing from the site", "N")
    tab.type("Distance in km", "2")
    tab.click(css(`dialog[aria-label="New home"] .primary`))
  }

  tab.type("In their words", "A thump, says {resident}")
  tab.click("Part of the day")
  tab.type("Date", "2026-12-07")
  tab.type("Which part", "Evening")
  tab.click("Save")
}

pub fn replace_with(tab: BrowserTab, menu_item: Str) {
  tab.click("Book")
  tab.click(menu_item)
  tab.click("Replace")
  if tab.is_visible("Your name") { tab.click("Cancel") }
}
