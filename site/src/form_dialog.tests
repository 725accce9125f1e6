import test_tabs { css, open_tab }
import ./browsing { busy_book, open_book, saved_book }

with test_tabs

test "a form that was left open doesn't wipe out what she has since saved in another tab" {
  first = open_book(busy_book(), address: "/?report=1")
  second = open_tab("/?report=1")
  first.click("Edit report")
  second.click("Edit report")
  second.type("In their words", "It woke the baby")
  second.click("Save")
  first.press_in("Date", "enter")
  expect saved_book(first)?.cases[0].report.words == "It woke the baby"
  expect first.has_text(css("dialog .alert"), "changed in another tab")
}
