import test_tabs { BrowserTab, css, open_tab }
import ../browsing { crowded_book, open_book, rows, totals }
import ../rules/book { Book }
import ../rules/clock { Span }
import ../rules/helpers { date }
import ../rules/quarry { ann, heard }
import ./period_panel { new_year_book, period_shown }

with test_tabs

fn month_rows(tab: BrowserTab) -> List<Text> { rows(tab, 6, within: ".months") }

fn shows_november(tab: BrowserTab) -> Bool {
  totals(tab) == "8 2 0 6"
    and period_shown(tab)
      == "November 2026: 6 reports are outside the period, 1 of them unexplained."
    and tab.texts(css(".months [aria-current]")) == ["November 2026"]
}

test "pressing a month chooses it, which outlasts a reload and Back and changes nothing else" {
  set_time_limit(120s)
  months: List<Text> = [
    "December 2026 | 6 | 1 | 3 | 2 | 3",
    "November 2026 | 8 | 2 | 0 | 6 | 5",
    "Total | 14 | 3 | 3 | 8 | 8",
  ]

  tab = open_tab("/?screen=patterns")
  expect month_rows(tab) == months
  tab.click("November 2026")
  expect shows_november(tab) and month_rows(tab) == months
  expect tab.value("First date") == "2026-11-01" and tab.value("Last date") == "2026-11-30"
  expect tab.is_disabled("Undo") and tab.stored(:unsent, "book") is none
  tab.reload()
  expect shows_november(tab)
  tab.click("Jess Kovac")
  expect tab.texts(css(".case h2")) == ["Jess Kovac heard clattering"]
  tab.back()
  expect shows_november(tab) and tab.is_disabled("Undo")
  tab.click(css("nav a", text: "Reports"))
  expect tab.count(css(".entry")) == 14 and totals(tab) == "14 3 3 8"
  tab.back()
  tab.click("Total")
  expect totals(tab) == "14 3 3 8"
}

test "the months have each figure in its own column, and an empty book has just a total" {
  set_time_limit(120s)
  (book, expected): (Book, List<Text>) = each(
    (crowded_book(), ["December 2026 | 12 | 4 | 1 | 7 | 5", "Total | 12 | 4 | 1 | 7 | 5"]),
    (
      new_year_book(),
      [
        "January 2027 | 1 | 1 | 0 | 0 | 1",
        "December 2026 | 1 | 1 | 0 | 0 | 0",
        "Total | 2 | 2 | 0 | 0 | 1",
      ],
    ),
    (quarry.new_book(), ["December 2026 | 0 | 0 | 0 | 0 | 0", "Total | 0 | 0 | 0 | 0 | 0"]),
    (Book(), ["Total | 0 | 0 | 0 | 0 | 0"]),
  )

  expect month_rows(open_book(book, address: "/?screen=patterns")) == expected
}

test "three years of months fit a phone, and the oldest can be pressed" {
  set_time_limit(120s)
  var book = quarry.new_book()
  for month in 0..36 {
    start = clock.midnight(date("2024-01-15").plus_months(month) else panic("that's a date"))
    book.add_report(heard(ann, :hum, Span { from: start, to: start }))
  }

  tab = open_book(book, address: "/?screen=patterns")
  tab.resize(360, 740)
  expect month_rows(tab).size == 37
  tab.click("January 2024")
  expect period_shown(tab)
    == "January 2024: 35 reports are outside the period, 35 of them unexplained."
  expect not tab.overflows_horizontally(css("html"))
  expect not tab.overflows_horizontally(css(".figures"))
}
