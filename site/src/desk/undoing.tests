import random
import test_tabs { BrowserTab, css, open_tab }
import ../browsing {
  busy_book, crowded_book, open_book, replace_with, save_elsewhere, saved_book, take_down, totals,
}
import ../rules/quarry

with test_tabs

test "a decision can be undone and redone, and outlasts a reload" {
  tab = open_book(busy_book(), address: "/?report=1")
  expect tab.is_disabled("Undo")
  tab.click("Confirm 1, Dozer")
  tab.click("Map")
  tab.back()
  tab.click("Undo")
  expect totals(tab) == "5 2 3 0"
  tab.click("Redo")
  tab.reload()
  expect totals(tab) == "5 2 2 1"
}

test "the keys undo and redo, but not behind a form" {
  tab = open_book(busy_book(), address: "/?report=1")
  tab.click("Confirm 1, Dozer")
  tab.press("ctrl+z")
  expect totals(tab) == "5 2 3 0"
  tab.press("ctrl+shift+z")
  tab.click("New report")
  tab.press_in("Cancel", "ctrl+z")
  expect totals(tab) == "5 2 2 1"
}

test "Undo asks before it removes a report, by button or by keyboard" {
  tab = open_tab("/")
  take_down(tab, "Tom Nguyen")
  tab.click("Undo")
  expect tab.texts(css("dialog h2")) == ["Undo, and remove Tom Nguyen's report?"]
  tab.click("Cancel")
  expect totals(tab) == "15 4 3 8" and tab.is_disabled("Redo")
  tab.press("ctrl+z")
  expect tab.has_text(css("dialog"), "Tom Nguyen") and totals(tab) == "15 4 3 8"
  tab.click("Remove")
  expect totals(tab) == "14 3 3 8"
  tab.click("Redo")
  expect totals(tab) == "15 4 3 8" and tab.count(css("dialog")) == 0

  tab.click(css(`a[href$="report=13"]`))
  tab.click(css(`button[aria-label^="Confirm 1,"]`))
  expect totals(tab) == "15 4 2 9"
  tab.click("Undo")
  expect totals(tab) == "15 4 3 8" and tab.count(css("dialog")) == 0
}

// Takes a step, and expects a question exactly if it takes a report out of the book.
fn expect_a_fair_step(tab: BrowserTab, button: Str, keys: Str, is_by_keys: Bool) {
  if tab.is_disabled(button) { return }
  before = saved_book(tab) else panic("the book is saved")
  if is_by_keys { tab.press(keys) } else { tab.click(button) }
  question = tab.texts(css("dialog h2"))
  if not question.is_empty() {
    expect saved_book(tab) == before
    tab.click("Cancel")
    expect saved_book(tab) == before
    tab.click(button)
    tab.click("Remove")
  }

  after = saved_book(tab) else panic("the book is saved")
  gone = before.cases.filter(was => after.cases.all(it => it.report.words != was.report.words))
  expect after != before
  expect question == match gone {
    [] => []
    [one] => ["{button}, and remove {before.home(one.report.home).resident}'s report?"]
    else => ["{button}, and remove {gone.size} reports?"]
  }
}

test "no Undo or Redo takes a report away without asking, and no other step asks" {
  set_time_limit(120s)
  var chance = random.new(each(1, 2, 3, 4))
  tab = open_book(quarry.new_book())
  for step in 0..30 {
    is_by_keys = chance.below(2) == 0
    match chance.below(8) {
      0 => {
        take_down(tab, "Caller {step}")
        tab.click("Edit report")
        tab.type("Which part", "Morning")
        tab.click("Save")
      }
      1 => replace_with(tab, if is_by_keys { "Start an empty book" } else { "Load the sample" })
      2..=5 => expect_a_fair_step(tab, "Undo", "ctrl+z", is_by_keys)
      else => expect_a_fair_step(tab, "Redo", "ctrl+shift+z", is_by_keys)
    }
  }
}

test "a step between two books asks about the reports that go, even if more come in their place" {
  tab = open_book(quarry.new_book())
  take_down(tab, "Cy")
  replace_with(tab, each("Start an empty book", "Load the sample"))
  expect_a_fair_step(tab, "Undo", "ctrl+z", false)
  expect_a_fair_step(tab, "Redo", "ctrl+shift+z", true)
}

test "a yes doesn't undo what another tab saved while she was being asked" {
  tab = open_book(busy_book())
  take_down(tab, "Cy")
  tab.click("Undo")
  save_elsewhere(tab, crowded_book(), is_heard: each(true, false))
  tab.click("Remove")
  expect saved_book(tab) == crowded_book() and tab.is_disabled("Undo")
}

test "a replacement that changes nothing is no step, and typing and a fresh draft are one each" {
  set_time_limit(120s)
  tab = open_tab("/")
  replace_with(tab, "Load the sample")
  expect tab.is_disabled("Undo")

  tab.click(css(`a[href$="report=13"]`))
  tab.click("Reply")
  own_draft = tab.value("Reply draft")
  tab.type("Reply draft", " ")
  expect tab.is_disabled("Mark as sent")
  tab.click("Use a fresh draft")
  expect tab.is_enabled("Mark as sent")
  tab.click("Undo")
  expect tab.value("Reply draft") == " "
  tab.click("Undo")
  expect tab.value("Reply draft") == own_draft and tab.is_disabled("Undo")
}
