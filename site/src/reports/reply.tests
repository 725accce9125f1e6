import test_tabs { BrowserTab, css, open_tab, wait }
import ../browsing { busy_book, open_book, saved_book, totals }
import ../rules/book { Book }
import ../rules/helpers { span }
import ../rules/quarry { ann, dozer, dozer_night }
import ../rules/records { Activity, Home, Report, Run }
import ../rules/replies

with test_tabs

const stale = "The facts have changed since you edited this. Check it before you send it."

fn open_reply() -> BrowserTab {
  tab = open_book(busy_book(), address: "/?report=1")
  tab.click("Reply")
  tab
}

fn confirm_dozer(tab: BrowserTab) {
  tab.click("Sources")
  tab.click("Confirm 1, Dozer")
  tab.click("Reply")
}

test "the draft follows the decision, and is copied as it's shown" {
  tab = open_reply()
  expect not tab.value("Reply draft").contains("Dozer")
  confirm_dozer(tab)
  expect tab.value("Reply draft").contains("“Dozer”")
  tab.type("Reply draft", "Hi Ann")
  tab.click("Copy reply")
  expect tab.copied() == "Hi Ann"
}

test "her own wording is kept, with a warning once the facts change" {
  tab = open_reply()
  tab.type("Reply draft", "Hi Ann")
  expect not tab.is_visible(stale)
  tab.reload()
  confirm_dozer(tab)
  expect tab.value("Reply draft") == "Hi Ann" and tab.is_visible(stale)
  tab.click("I've checked it")
  expect tab.value("Reply draft") == "Hi Ann" and not tab.is_visible(stale)
  tab.click("Use a fresh draft")
  expect tab.value("Reply draft").contains("“Dozer”")
}

test "a stretch of typing is one step to undo" {
  tab = open_reply()
  tab.type("Reply draft", "Hi")
  wait(2s)
  tab.type("Reply draft", "Hi Ann")
  tab.click("Undo")
  expect tab.value("Reply draft").starts_with("Dear Ann,") and tab.is_disabled("Undo")
}

test "a reply that was sent asks for a follow-up when the finding changes" {
  tab = open_reply()
  tab.type("Reply draft", "Looking into it")
  tab.click("Mark as sent")
  expect tab.texts(css(".progress")) == ["Replied"]
  confirm_dozer(tab)
  expect tab.texts(css(".progress")) == ["Follow up"]
  tab.type("Reply draft", "It was us")
  tab.click("Mark as sent")
  expect tab.texts(css(".sent p")) == ["It was us", "Looking into it"]
  expect tab.texts(css(".progress")) == ["Replied"]
  tab.click("Mark as not sent")
  expect tab.value("Reply draft") == "It was us"
}

test "words typed just before she moves to another report stay with their own" {
  tab = open_reply()
  tab.type("Reply draft", "Hi Ann")
  tab.click(css(`a[href$="report=3"]`))
  tab.click("Reply")
  expect tab.value("Reply draft").starts_with("Dear Bo,")
  tab.type("Reply draft", "Hi Bo")
  tab.back()
  tab.click("Reply")
  expect tab.value("Reply draft") == "Hi Ann"
}

test "taking back a sent reply doesn't wipe out the follow-up that she's typing" {
  tab = open_reply()
  tab.click("Mark as sent")
  confirm_dozer(tab)
  tab.type("Reply draft", "It was us")
  tab.click("Mark as not sent")
  expect tab.value("Reply draft") == "It was us" and tab.count(css(".sent")) == 1
}

test "marking an outdated reply as sent doesn't mark its follow-up too" {
  tab = open_reply()
  tab.type("Reply draft", "Looking into it")
  confirm_dozer(tab)
  tab.press_in("Mark as sent", "enter")
  tab.press("enter")
  expect tab.texts(css(".sent p")) == ["Looking into it"]
  expect tab.texts(css(".progress")) == ["Follow up"]
}

fn progress_of(tab: BrowserTab, number: Int) -> List<Text> {
  tab.texts(css(`a[href$="report=` + "{number}" + `"] .progress`))
}

test "a follow-up for a mended name can be cleared without recording a letter" {
  set_time_limit(120s)
  tab = open_tab("/?screen=map")
  tab.click("Edit Margaret Doyle")
  tab.type("Resident", "Margaret Doyal")
  tab.click("Save")
  tab.visit("/?report=1")
  tab.click("Reply")
  tab.click("No follow-up needed")
  tab.reload()
  tab.click("Reply")
  expect progress_of(tab, 1) == ["Replied"] and progress_of(tab, 7) == ["Follow up"]
  expect tab.texts(css(".sent p")) is [letter] and letter.starts_with("Dear Margaret Doyle,")
  expect not tab.is_visible("No follow-up needed")
  tab.click("Sources")
  tab.click("Take back 1, Blasting, east pit")
  expect progress_of(tab, 1) == ["Follow up"]
}

type Mending = resident | activity | report | run | pairing

// Ann's first two reports have been answered, and then a fact in the first reply was changed.
fn mended_book(mending: Mending) -> Book {
  var book = busy_book()
  book.confirm(0, dozer_night)
  for position in 0..2 {
    book.mark_sent(position, replies.draft(book, book.cases[position]))
  }

  match mending {
    :resident => _ = book.save_home(ann, Home { ..book.home(ann), resident: "Anne" })
    :activity => _ = book.save_activity(dozer, Activity { ..book.activity(dozer), name: "D11" })
    :report => book.edit_report(0, Report { ..book.cases[0].report, sound: :clatter })
    :run => _ = book.save_run(dozer_night, Run { activity: dozer, span: span(1, "21:00", "04:00") })
    :pairing => book.reconsider(0, dozer_night)
  }

  book
}

test "any follow-up can be cleared, with every letter and all that she has typed kept" {
  set_time_limit(120s)
  book = mended_book(each(Mending.all))
  typed: Text? = each(none, some("Half a thought"))
  tab = open_book(book, address: "/?report=1")
  tab.click("Reply")
  (totals_before, other_before) = (totals(tab), progress_of(tab, 2))
  if typed is some(words) { tab.type("Reply draft", words) }
  tab.click("No follow-up needed")
  expect progress_of(tab, 1) == ["Replied"] and progress_of(tab, 2) == other_before
  expect totals(tab) == totals_before
  saved = saved_book(tab) else panic("the book is saved")
  expect saved.cases[0].sent == book.cases[0].sent and saved.cases[1..] == book.cases[1..]
  expect saved.cases[0].edited?.text == typed
  if typed is some(words) { expect tab.value("Reply draft") == words }

  tab.click("Undo")
  expect progress_of(tab, 1) == ["Follow up"] and saved_book(tab)?.cases[0].edited?.text == typed
  tab.click("Redo")
  tab.click("Sources")

  // For a pairing that was taken back, this brings back the very facts that she sent.
  is_paired = book.cases[0].confirmed is not none
  tab.click(
    css(`button[aria-label^="` + (if is_paired { "Take back 1," } else { "Confirm 1," }) + `"]`)
  )
  expect progress_of(tab, 1) == ["Follow up"]
}

test "a reply that's reopened is still known to be out of date, though it needed no follow-up" {
  tab = open_book(mended_book(:resident), address: "/?report=1")
  tab.click("Reply")
  tab.click("No follow-up needed")
  tab.click("Mark as not sent")
  expect tab.value("Reply draft").starts_with("Dear Ann,") and tab.is_visible(stale)
  expect not tab.is_visible("No follow-up needed")
}
