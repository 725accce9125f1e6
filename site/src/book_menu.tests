import json
import test_tabs { BrowserTab, css, open_tab, role }
import ./browsing {
  busy_book, crowded_book, open_book, replace_with, save_elsewhere, saved_book, take_down, totals,
}
import ./rules/helpers { at }
import ./rules/quarry

with test_tabs

test "she starts her own book from the sample, and is told where to begin" {
  tab = open_tab("/?report=3")
  tab.click("Start your own book")
  tab.click("Cancel")
  expect totals(tab) == "14 3 3 8"
  tab.click("Start your own book")
  tab.click("Replace")
  tab.type("Your name", "Kim")
  tab.click("Save")
  expect totals(tab) == "0 0 0 0" and tab.is_visible("No reports yet")
  expect not tab.is_visible("Start your own book")
}

test "the names sign the replies" {
  tab = open_book(busy_book())
  tab.click("Book")
  tab.click("Site and signature")
  tab.type("Your name", " Lee ")
  tab.click("Save")
  tab.click("Reply")
  expect tab.value("Reply draft").ends_with("Kind regards,\nLee\nTest Quarry")
}

test "a backup carries the book to another browser, and a damaged one changes nothing" {
  set_time_limit(120s)
  tab = open_book(busy_book(), address: "/?report=1")
  tab.click("Confirm 1, Dozer")
  tab.click("Book")
  tab.click("Download a backup")
  backup = tab.downloads()[0].body

  other = open_tab("/", browser: "laptop")
  other.add_file("cut.json", "application/json", backup[..backup.size - 9])
  other.add_file("unrelated.json", "application/json", `{"name": "recipes"}`.bytes)
  other.add_file("whole.json", "application/json", backup)
  other.click("Book")
  other.click("Restore a backup")
  other.drop_files(css(".drop-zone"), [each("cut.json", "unrelated.json")])
  expect other.is_visible("That file isn't an Earshot backup, or it's damaged.")
  other.drop_files(css(".drop-zone"), ["whole.json"])
  other.click("Replace")
  expect totals(other) == "5 2 2 1"
}

test "a backup that was edited to have one blast twice is refused" {
  set_time_limit(120s)
  twice = json.encode(busy_book()).replace("{at(3, "12:00")}", "{at(2, "12:00")}")
  tab = open_tab("/")
  tab.add_file("twice.json", "application/json", twice.bytes)
  tab.click("Book")
  tab.click("Restore a backup")
  tab.drop_files(css(".drop-zone"), ["twice.json"])
  expect not tab.is_visible("Replace")
  expect tab.is_visible("That backup logs Blast twice at Wed 2 Dec 2026, 12 pm.")
}

test "a saved book that can't be read isn't passed over in silence" {
  tab = open_tab("/")
  tab.store(:unsent, "book", "[oops")
  tab.reload()
  expect tab.has_text(css(".alert"), "can't be read")
}

test "the backup of a book that can't be read is that book, and not the sample" {
  tab = open_tab("/")
  tab.store(:unsent, "book", "[oops")
  tab.reload()
  tab.click("Book")
  tab.click("Download a backup")
  expect tab.downloads()[0].text() == "[oops"
  expect not tab.is_visible("Start your own book") and totals(tab) == ""
}

test "a book that can't be read is kept until she replaces it, whichever screen she's on" {
  tab = open_tab("/?screen={each("reports", "patterns", "log", "map")}")
  tab.store(:unsent, "book", "[oops")
  tab.press("ctrl+z")
  expect tab.count(css("main :is(a, button, input, select, textarea)")) == 0
  tab.click("Book")
  expect tab.texts(role(:menuitem))
    == ["Download a backup", "Restore a backup", "Start an empty book", "Load the sample"]
  (choice, totals_after) = each(("Start an empty book", "0 0 0 0"), ("Load the sample", "14 3 3 8"))
  tab.click(choice)
  expect tab.has_text(css("dialog"), "Undo won't bring it back")
  expect tab.stored(:unsent, "book") == "[oops"
  tab.click("Replace")
  expect tab.is_disabled("Undo")
  tab.reload()
  expect totals(tab) == totals_after and tab.count(css(".alert")) == 0
}

test "a book that can't be read can be replaced, even if it fills the browser's storage" {
  set_time_limit(120s)
  tab = open_tab("/")
  tab.store(:unsent, "book", "[oops".repeat(700_000))
  tab.add_file("whole.json", "application/json", json.encode(busy_book()).bytes)
  tab.click("Book")
  tab.click("Restore a backup")
  tab.drop_files(css(".drop-zone"), ["whole.json"])
  tab.click("Replace")
  expect saved_book(tab) == busy_book() and totals(tab) == "5 2 3 0"
}

test "when the browser won't save, she's told, and a backup still has her work" {
  tab = open_book(busy_book(), address: "/?report=1")
  tab.set_storage_full(true)
  tab.click("Confirm 1, Dozer")
  tab.click("Reject 2, Trucks")
  expect tab.has_text(css("main .alert"), "won't save")
  tab.click("Book")
  tab.click("Download a backup")
  expect tab.downloads()[0].text().contains(`"confirmed":6,"rejected":[7]`)
}

test "she sees that a save has failed, however far down the page she is" {
  set_time_limit(120s)
  tab = open_tab("/?report=13")
  (width, height) = each((1280, 800), (360, 740))
  tab.resize(width, height)
  tab.set_storage_full(true)
  tab.click("Reject 4, Coal wash plant")
  notice = tab.bounding_box(css("main .alert"))
  expect notice.y >= 0.0 and notice.y + notice.height <= F64(height)
  expect not notice.overlaps(tab.bounding_box(css(".shell > header")))

  // Nor does it keep her from the last control on the page.
  tab.scroll_by(css(".candidate:last-child"), 0.0, 5000.0)
  expect not notice.overlaps(tab.bounding_box("Take back 4, Coal wash plant"))
}

test "a backup can be downloaded from each question, and she can still say no in any way" {
  set_time_limit(120s)
  tab = open_book(busy_book(), address: "/?screen=map")
  tab.click("Reports")
  tab.click("Book")
  tab.click(each("Start an empty book", "Load the sample"))
  expect tab.is_focused("Cancel")
  tab.click(css("dialog button", text: "Download a backup"))
  expect tab.downloads()[0].text() == json.encode(busy_book()) and tab.is_visible("Replace")
  match each(0..3) {
    0 => tab.click("Cancel")
    1 => tab.press("escape")
    else => tab.back()
  }

  expect tab.count(css("dialog")) == 0 and saved_book(tab) == busy_book()
}

test "a tab that another has left behind doesn't promise that Undo brings its book back" {
  tab = open_book(busy_book(), address: "/?report=1")
  tab.set_storage_full(true)
  tab.click("Confirm 1, Dozer")
  save_elsewhere(tab, crowded_book())
  tab.set_storage_full(false)
  tab.click("Book")
  tab.click("Load the sample")
  expect tab.has_text(css("dialog"), "Undo may not bring this one back")
  tab.click("Replace")
  expect saved_book(tab) == crowded_book() and tab.has_text(css(".unsaved"), "won't save")
}

test "a yes to Replace doesn't cover what another tab saved after she was asked" {
  tab = open_book(busy_book())
  if each(true, false) { tab.store(:unsent, "book", "[oops") }
  tab.click("Book")
  tab.click("Start an empty book")
  tab.click(css("dialog button", text: "Download a backup"))
  save_elsewhere(tab, crowded_book(), is_heard: each(false, true))
  if tab.is_enabled("Replace") { tab.click("Replace") }
  expect saved_book(tab) == crowded_book()
  expect tab.has_text(css("dialog .alert"), "changed in another tab")

  tab.click("Cancel")
  tab.click("Book")
  tab.click("Start an empty book")
  expect tab.has_text(css("dialog"), "This book has 12 reports")
  tab.click("Replace")
  expect totals(tab) == "0 0 0 0"
}

test "the question before a replacement gives Undo's limits and offers a backup, and Redo's too" {
  limits: List<Text> = ["50 steps", "another tab", "close or reload"]
  tab = open_tab("/")
  take_down(tab, "Tom Nguyen")
  tab.click("Book")
  tab.click("Load the sample")
  expect limits.filter(limit => not tab.has_text(css("dialog"), limit)) == []
  tab.click(css("dialog button", text: "Download a backup"))
  expect json.decode<Book>(tab.downloads()[0].text()).cases.size == 15
  expect saved_book(tab)?.cases.size == 15

  tab.click("Replace")
  expect totals(tab) == "14 3 3 8"
  tab.click("Undo")
  expect totals(tab) == "15 4 3 8"
  tab.click("Redo")
  expect limits.filter(limit => not tab.has_text(css("dialog"), limit)) == []
}

table Loss  | way_back: Str {
  replacing | "Undo"
  undoing   | "Redo"
  redoing   | "Undo"
}

// What may happen after she has said yes, and the words that would have warned her of it.
table Sequel         | warnings: List<Text> {
  nothing            | []
  one_change         | ["next change"]
  forty_nine_changes | ["next change"]
  fifty_changes      | ["next change", "50 steps"]
  other_tabs_change  | ["another tab"]
  reload             | ["reload"]
  failed_save        | ["next change"]
}

fn change_the_names(tab: BrowserTab, times: Int) {
  for turn in 0..times {
    tab.click("Book")
    tab.click("Site and signature")
    tab.type("Your name", "{turn}")
    tab.click("Save")
  }
}

test "a report that she lets go can be brought back, unless the question said what would stop that" {
  set_time_limit(120s)
  (loss, sequel) = (each(Loss.all), each(Sequel.all))
  tab = open_book(quarry.new_book())
  take_down(tab, "Cy")
  if loss == :redoing {
    replace_with(tab, "Start an empty book")
    tab.click("Undo")
  }

  match loss {
    :replacing => {
      tab.click("Book")
      tab.click("Start an empty book")
    }
    :undoing => tab.click("Undo")
    :redoing => tab.click("Redo")
  }

  question = tab.texts(css("dialog")).join(" ")
  tab.click(css("dialog .danger"))
  if tab.is_visible("Your name") { tab.click("Cancel") }
  expect totals(tab) == "0 0 0 0" and question.contains(loss.way_back)

  tab.set_storage_full(sequel == :failed_save)
  match sequel {
    :nothing => {}
    :one_change | :failed_save => change_the_names(tab, 1)
    :forty_nine_changes => change_the_names(tab, 49)
    :fifty_changes => change_the_names(tab, 50)
    :other_tabs_change => change_the_names(open_tab("/"), 1)
    :reload => tab.reload()
  }

  while totals(tab) == "0 0 0 0" and tab.is_enabled(loss.way_back) { tab.click(loss.way_back) }
  is_back = tab.texts(css(".entry strong")) == ["Cy"]
  expect is_back or sequel.warnings.any(words => question.contains(words))
}
