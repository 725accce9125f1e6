import json
import random
import test_tabs { BrowserTab, css, open_tab, wait }
import ../browsing {
  busy_book, crowded_book, open_book, replace_with, save_elsewhere, saved_book, take_down, totals,
}
import ../rules/clock
import ../rules/helpers { at }

with test_tabs

test "two tabs keep each other's decisions, and neither can undo the other's" {
  first = open_book(busy_book(), address: "/?report=1")
  second = open_tab("/?report=2")
  first.click("Confirm 1, Dozer")
  second.click("Confirm 1, Blast")
  expect totals(first) == "5 2 1 2" and totals(second) == "5 2 1 2"
  expect first.is_disabled("Undo")
  second.click("Undo")
  expect totals(first) == "5 2 2 1"
}

test "a tab that slept through another's reports can't undo them" {
  tab = open_book(busy_book(), address: "/?report=1")
  tab.click("Reject 2, Trucks")
  tab.hide()
  save_elsewhere(tab, crowded_book(), is_heard: false)
  tab.show()
  expect totals(tab) == "12 4 1 7"
  tab.press("ctrl+z")
  expect saved_book(tab) == crowded_book()
}

test "coming back to a tab keeps its undo, and any work that the browser wouldn't save" {
  tab = open_book(busy_book(), address: "/?report=1")
  tab.set_storage_full(each(true, false))
  tab.click("Confirm 1, Dozer")
  tab.hide()
  tab.show()
  expect totals(tab) == "5 2 2 1"
  tab.click("Undo")
  expect totals(tab) == "5 2 3 0"
}

type Act = decide | type_reply | pause | undo | redo | heard_report | missed_report

test "whatever she does in one tab, it keeps every report that another has taken down" {
  set_time_limit(120s)
  var chance = random.new(each(1, 2, 3, 4))
  tab = open_book(busy_book(), address: "/?report=1")
  var reports = busy_book().cases.size
  for step in 0..80 {
    act = Act.all[chance.below(Act.all.size)]
    match act {
      :decide => {
        tab.click("Sources")
        tab.click(css(".candidate:last-child button:last-child"))
      }
      :type_reply => {
        tab.click("Reply")
        tab.type("Reply draft", "{step}")
      }
      :pause => wait(1s)
      :undo => tab.press_in("Sources", "ctrl+z")
      :redo => tab.press_in("Sources", "ctrl+shift+z")
      :heard_report | :missed_report => {
        var latest = saved_book(tab) else panic("the book is saved")
        latest.add_report(latest.cases[0].report)
        save_elsewhere(tab, latest, is_heard: act == :heard_report)
        reports += 1
      }
    }

    expect saved_book(tab)?.cases.size == reports
  }
}

// Four months of readings a minute apart, which is more than a browser will keep.
fn import_too_much_wind(tab: BrowserTab) {
  var text = "date,time,from,speed"
  for day in 0..122 {
    date = "{clock.date_of(at(8, "00:00") + day * clock.day)}"
    for minute in 0..clock.day {
      text += "\n{date},{minute / 60}:{(minute % 60).zero_pad(2)},N,9"
    }
  }

  tab.add_file("wind.csv", "text/csv", text.bytes)
  tab.click("Site log")
  tab.click("Wind")
  tab.click("Import")
  tab.type(css("input[type=file]"), "wind.csv")
  tab.click("Save")
}

test "after a failed save, Undo stops at another tab's report, and so does the next change" {
  set_time_limit(300s)
  (first, second) = (open_tab("/"), open_tab("/"))
  import_too_much_wind(first)
  expect first.has_text(css(".unsaved"), "won't save")
  take_down(second, "Tom Nguyen")
  expect first.is_disabled("Undo")
  first.press("ctrl+z")
  expect totals(second) == "15 4 3 8"
  first.click("Reports")
  first.click(css(`a[href$="report=13"]`))
  first.click("Confirm 1, Dozer, north dump")
  expect totals(second) == "15 4 3 8" and totals(open_tab("/")) == "15 4 3 8"
}

test "a report that couldn't be saved outlasts another tab's, and a reload asks first" {
  (first, second) = (open_tab("/"), open_tab("/"))
  first.set_storage_full(true)
  take_down(first, "Col Hartley")
  first.set_storage_full(false)
  take_down(second, "Tom Nguyen")
  first.hide()
  first.show()
  first.click("Map")
  first.click("Reports")
  expect first.texts(css(".entry strong"))[0] == "Col Hartley" and totals(first) == "15 4 3 8"
  expect first.has_text(css(".unsaved"), "won't save")
  first.click("Book")
  first.click("Download a backup")
  backup = json.decode<Book>(first.downloads()[0].text())
  expect backup.home(backup.cases[14].report.home).resident == "Col Hartley"
  expect open_tab("/").texts(css(".entry strong"))[0] == "Tom Nguyen"

  expect first.browser_messages().is_empty()
  first.reload()
  expect first.browser_messages() == ["Leave site?"]
  expect first.texts(css(".entry strong"))[0] == "Tom Nguyen" and first.count(css(".unsaved")) == 0
}

type Move = report | decide | undo | redo | replace | reload

// Returns whether she was asked something, to which she always says yes.
fn make(tab: BrowserTab, move: Move, caller: Str) -> Bool {
  match move {
    :report => take_down(tab, caller)
    :decide => {
      button = css(".candidate:last-child button:last-child")
      if tab.is_visible(button) { tab.click(button) }
    }
    :undo | :redo => {
      tab.press(if move == :undo { "ctrl+z" } else { "ctrl+shift+z" })
      if not tab.is_visible("Remove") { return false }
      tab.click("Remove")
      return true
    }
    :replace => {
      replace_with(tab, "Start an empty book")
      return true
    }
    :reload => {
      asked = tab.browser_messages().size
      tab.reload()
      return tab.browser_messages().size > asked
    }
  }

  false
}

// Whose reports each tab lists, and last whose the browser has saved.
fn reports_kept(tabs: [BrowserTab]) -> List<Set<Text>> {
  kept = saved_book(tabs[0]) else panic("the book is saved")
  tabs.map(tab => Set.of(tab.texts(css(".entry strong"))))
    + [Set.of(kept.cases.map(case => kept.home(case.report.home).resident))]
}

test "whatever two tabs do, and whichever saves fail, a report goes only if she has let it go" {
  set_time_limit(120s)
  var chance = random.new(each(0..8))
  tabs = [open_book(busy_book(), address: "/?report=1"), open_tab("/?report=1")]
  moves: List<Move> = [:report, :report, :report, :decide, :undo, :undo, :redo, :replace, :reload]
  var before = reports_kept(tabs), let_go = Set<Text>()
  for step in 0..24 {
    acting = chance.below(2)
    tabs[acting].set_storage_full(chance.below(3) == 0)
    was_asked = make(tabs[acting], moves[chance.below(moves.size)], "Caller {step}")
    tabs[acting].set_storage_full(false)
    after = reports_kept(tabs)
    if was_asked { let_go.add_all(before[acting].difference(after[acting])) }
    for place, had in before {
      expect had.difference(after[place]).difference(let_go).keys() == []
    }

    before = after
  }
}

test "after a failed save, another tab's change ends both Undo and Redo, heard or not" {
  tab = open_book(busy_book(), address: "/?report=1")
  tab.click("Reject 2, Trucks")
  tab.set_storage_full(true)
  tab.click("Confirm 1, Dozer")
  tab.click("Take back 2, Trucks")
  tab.click("Undo")
  tab.set_storage_full(false)
  save_elsewhere(tab, crowded_book(), is_heard: each(true, false))
  tab.press(each("ctrl+z", "ctrl+shift+z"))
  expect saved_book(tab) == crowded_book()
  expect tab.is_disabled("Undo") and tab.is_disabled("Redo")
  expect totals(tab) == "5 2 2 1" and tab.is_visible("Take back 2, Trucks")
  expect tab.has_text(css(".unsaved"), "another tab has changed the book")

  // What she does next can be undone, but only in this tab.
  tab.click("Take back 2, Trucks")
  tab.click("Undo")
  expect tab.is_visible("Take back 2, Trucks") and saved_book(tab) == crowded_book()

  // With all of its own changes taken back, it has nothing to lose by taking the other's book.
  tab.click("Take back 1, Dozer")
  expect totals(tab) == "12 4 1 7" and tab.count(css(".unsaved")) == 0
  expect saved_book(tab) == crowded_book() and tab.is_disabled("Undo")
}

test "once there's room, Undo or the next change is saved, and a reload asks nothing" {
  tab = open_book(busy_book(), address: "/?report=1")
  tab.set_storage_full(true)
  tab.click("Confirm 1, Dozer")
  tab.set_storage_full(false)
  (button, totals_after) = each(("Undo", "5 2 3 0"), ("Reject 2, Trucks", "5 2 2 1"))
  tab.click(button)
  expect tab.count(css(".unsaved")) == 0
  tab.reload()
  expect totals(tab) == totals_after and tab.browser_messages().is_empty()
}
