import test_tabs
import ../browsing { busy_book, open_book, rows, saved_book, totals }
import ../rules/clock { Span }
import ../rules/helpers { at }
import ../rules/quarry
import ../rules/records { Run }

with test_tabs

test "the log lists its runs from the newest, with their paired reports" {
  var book = busy_book()
  book.confirm(1, quarry.first_blast)
  book.confirm(2, quarry.first_blast)
  expect rows(open_book(book, address: "/?screen=log"), 6) == [
    "Blast | Thu 3 Dec 2026, 12 pm | – | 0",
    "Blast | Wed 2 Dec 2026, 12 pm | – | 2",
    "Dozer | Tue 1 Dec 2026, 10 pm to Wed 2 Dec, 4 am | 6 h | 0",
    "Trucks | Tue 1 Dec 2026, 6 pm to 10:20 pm | 4 h 20 min | 0",
  ]
}

test "a run that's logged late gives unexplained reports something to review" {
  tab = open_book(busy_book(), address: "/?screen=log")
  tab.click("Log a run")
  tab.type("What ran?", "Trucks")
  tab.click("Save")
  expect tab.is_visible("Give a date and a start time.")
  tab.type("Date", "2026-12-04")
  tab.type("Start", "22:00")
  tab.type("End", "01:15")
  tab.click("Save")
  tab.click("Reports")
  expect totals(tab) == "5 1 4 0"
}

test "a run keeps its times when it's given a note, and its report when it's removed" {
  var book = busy_book()
  book.confirm(0, quarry.dozer_night)
  tab = open_book(book, address: "/?screen=log")
  edit_dozer = "Edit Dozer, Tue 1 Dec 2026, 10 pm to Wed 2 Dec, 4 am"
  tab.click(edit_dozer)
  tab.type("Note, if any", "Old alarm")
  tab.click("Save")
  expect rows(tab, 6)[2].ends_with("6 h | 1 | Old alarm")
  tab.click(edit_dozer)
  tab.click("Remove")
  expect tab.is_visible("1 report is no longer paired.")
  tab.click("Reports")
  expect totals(tab) == "5 2 3 0"
}

test "saving a run of several days doesn't shorten it" {
  var book = quarry.new_book()
  book.save_run(none, Run {
    activity: quarry.trucks,
    span: Span { from: at(7, "06:00"), to: at(9, "07:00") },
  })

  tab = open_book(book, address: "/?screen=log")
  tab.click("Edit Trucks, Mon 7 Dec 2026, 6 am to Wed 9 Dec, 7 am")
  tab.type("Note, if any", "Nonstop")
  tab.click("Save")
  expect rows(tab, 6)[0].ends_with("49 h | 0 | Nonstop")
}

test "opening a run and saving it changes nothing, however long it lasts" {
  from = at(1, "23:00")
  span = Span { from, to: from + each(0, 1, 24 * 60 - 1, 24 * 60) }
  var book = busy_book()
  book.confirm(0, book.save_run(none, Run { activity: quarry.trucks, span, note: "Late" }))
  tab = open_book(book, address: "/?screen=log")
  tab.click("Edit Trucks, {span.full_text()}")
  tab.click("Save")
  expect not tab.is_visible("Save") and saved_book(tab) == book
}

test "a run that's changed to another activity goes back to be reviewed" {
  var book = busy_book()
  book.confirm(0, quarry.dozer_night)
  tab = open_book(book, address: "/?screen=log")
  tab.click("Edit Dozer, Tue 1 Dec 2026, 10 pm to Wed 2 Dec, 4 am")
  tab.type("What ran?", "Blast")
  tab.click("Save")
  expect tab.is_visible("1 report is no longer paired.")
  tab.visit("/?report=1")
  tab.click("Reply")
  expect totals(tab) == "5 2 3 0" and not tab.value("Reply draft").contains("Blast")
}
