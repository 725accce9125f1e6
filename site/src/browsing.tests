// Helpers for the page tests.
import json
import test_tabs { BrowserTab, css, open_tab }
import ./rules/book { Book }
import ./rules/helpers { at, span }
import ./rules/quarry { ann, bo, heard }
import ./rules/wind { Reading, Wind }

// The test quarry with five reports. The first has two candidates, the next two are about the first
// blast, and nothing was running for the last two. A southerly blows during the first.
pub fn busy_book() -> Book {
  var book = quarry.new_book()
  book.add_readings([Reading { at: at(1, "22:00"), wind: Wind { from: 180, speed: 12 } }])
  book.add_report(heard(ann, :beeps, span(1, "22:00", "23:00")))
  book.add_report(heard(ann, :thump, span(2, "11:30", "12:30")))
  book.add_report(heard(bo, :rumble, span(2, "12:00", "18:00")))
  book.add_report(heard(ann, :hum, span(5, "01:00", "02:00")))
  book.add_report(heard(bo, :hum, span(5, "01:30", "03:00")))
  book
}

pub fn open_book(book: Book, address: Str = "/") -> BrowserTab {
  tab = open_tab("/")
  tab.store(:unsent, "book", json.encode(book))
  tab.visit(address)
  tab.reload()
  tab
}

// The book as the browser has saved it.
pub fn saved_book(tab: BrowserTab) -> Book? {
  json.try_decode<Book>(try tab.stored(:unsent, "book"))
}

// All the reports, and then those that are unexplained, to review and paired.
pub fn totals(tab: BrowserTab) -> Text { tab.texts(css(".totals dd")).join(" ") }

// The rows of the screen's table, which has this many columns.
pub fn rows(tab: BrowserTab, columns: Size) -> List<Text> {
  tab.texts(css("tbody td:not([colspan])"))
    .chunks(columns)
    .map(cells => cells.filter(it => not it.is_empty()).join(" | "))
}
