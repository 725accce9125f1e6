import json
import random
import test_tabs { css, open_tab, wait }
import ./browsing { busy_book, crowded_book, open_book, saved_book, totals }

with test_tabs

test "a decision can be undone and redone, and outlasts a reload" {
  tab = open_book(busy_book(), address: "/?report=1")
  expect tab.is_disabled("Undo")
  tab.click("Confirm 1, Dozer")
  tab.click("Map")
  tab.back()
  tab.click("Undo")
  expect totals(tab) == "5 2 3 0"
  tab.click("Redo")
  tab.reload()
  expect totals(tab) == "5 2 2 1"
}

test "two tabs keep each other's decisions, and neither can undo the other's" {
  first = open_book(busy_book(), address: "/?report=1")
  second = open_tab("/?report=2")
  first.click("Confirm 1, Dozer")
  second.click("Confirm 1, Blast")
  expect totals(first) == "5 2 1 2" and totals(second) == "5 2 1 2"
  expect first.is_disabled("Undo")
  second.click("Undo")
  expect totals(first) == "5 2 2 1"
}

test "the keys undo and redo, but not behind a form" {
  tab = open_book(busy_book(), address: "/?report=1")
  tab.click("Confirm 1, Dozer")
  tab.press("ctrl+z")
  expect totals(tab) == "5 2 3 0"
  tab.press("ctrl+shift+z")
  tab.click("New report")
  tab.press_in("Cancel", "ctrl+z")
  expect totals(tab) == "5 2 2 1"
}

test "a tab that slept through another's reports can't undo them" {
  tab = open_book(busy_book(), address: "/?report=1")
  tab.click("Reject 2, Trucks")
  tab.hide()
  tab.store(:unsent, "book", json.encode(crowded_book()), is_heard: false)
  tab.show()
  expect totals(tab) == "12 4 1 7"
  tab.press("ctrl+z")
  expect saved_book(tab) == crowded_book()
}

test "coming back to a tab keeps its undo, and any work that the browser wouldn't save" {
  tab = open_book(busy_book(), address: "/?report=1")
  tab.set_storage_full(each(true, false))
  tab.click("Confirm 1, Dozer")
  tab.hide()
  tab.show()
  expect totals(tab) == "5 2 2 1"
  tab.click("Undo")
  expect totals(tab) == "5 2 3 0"
}

type Act = decide | type_reply | pause | undo | redo | heard_report | missed_report

test "whatever she does in one tab, it keeps every report that another has taken down" {
  set_time_limit(120s)
  var chance = random.new(each(1, 2, 3, 4))
  tab = open_book(busy_book(), address: "/?report=1")
  var reports = busy_book().cases.size
  for step in 0..80 {
    act = Act.all[chance.below(Act.all.size)]
    match act {
      :decide => {
        tab.click("Sources")
        tab.click(css(".candidate:last-child button:last-child"))
      }
      :type_reply => {
        tab.click("Reply")
        tab.type("Reply draft", "{step}")
      }
      :pause => wait(1s)
      :undo => tab.press_in("Sources", "ctrl+z")
      :redo => tab.press_in("Sources", "ctrl+shift+z")
      :heard_report | :missed_report => {
        var latest = saved_book(tab) else panic("the book is saved")
        latest.add_report(latest.cases[0].report)
        tab.store(:unsent, "book", json.encode(latest), is_heard: act == :heard_report)
        reports += 1
      }
    }

    expect saved_book(tab)?.cases.size == reports
  }
}

test "Undo asks before it removes a report, by button or by keyboard" {
  tab = open_tab("/")
  tab.click("New report")
  tab.type("Who reported it?", "Tom Nguyen, 220 Quarry Lane")
  tab.type("In their words", "A thump")
  tab.click("Part of the day")
  tab.click("Save")
  tab.click("Undo")
  expect tab.texts(css("dialog h2")) == ["Undo, and remove Tom Nguyen's report?"]
  tab.click("Cancel")
  expect totals(tab) == "15 4 3 8" and tab.is_disabled("Redo")
  tab.press("ctrl+z")
  expect tab.has_text(css("dialog"), "Tom Nguyen") and totals(tab) == "15 4 3 8"
  tab.click("Remove")
  expect totals(tab) == "14 3 3 8"
  tab.click("Redo")
  expect totals(tab) == "15 4 3 8" and tab.count(css("dialog")) == 0

  tab.click(css(`a[href$="report=13"]`))
  tab.click(css(`button[aria-label^="Confirm 1,"]`))
  expect totals(tab) == "15 4 2 9"
  tab.click("Undo")
  expect totals(tab) == "15 4 3 8" and tab.count(css("dialog")) == 0
}
