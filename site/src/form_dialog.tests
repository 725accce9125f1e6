import test_tabs { BrowserTab, css, open_tab }
import ./browsing { busy_book, open_book, save_elsewhere, saved_book }
import ./rules/book { Book }
import ./rules/compass { Place }
import ./rules/helpers { at, span }
import ./rules/quarry { ann, bo, dozer, dozer_night, heard }
import ./rules/records { Activity, Home, Run }
import ./rules/wind { Reading, Wind }

with test_tabs

test "a form that was left open doesn't wipe out what she has since saved in another tab" {
  first = open_book(busy_book(), address: "/?report=1")
  second = open_tab("/?report=1")
  first.click("Edit report")
  second.click("Edit report")
  second.type("In their words", "It woke the baby")
  second.click("Save")
  first.press_in("Date", "enter")
  expect saved_book(first)?.cases[0].report.words == "It woke the baby"
  expect first.has_text(css("dialog .alert"), "changed in another tab")
}

table Subject | address: Str   | field: Str       | button: Str {
  report      | "/?report=1"   | "In their words" | "Edit report"
  run         | "/?screen=log" | "Note, if any"   | "Edit Dozer, Tue 1 Dec 2026, 10 pm to Wed 2 Dec, 4 am"
  reading     | "/?screen=log" | "Speed in km/h"  | "Edit Tue 1 Dec 2026, 10 pm"
  home        | "/?screen=map" | "Address"        | "Edit Ann"
  activity    | "/?screen=map" | "Name"           | "Edit Dozer"
  names       | "/"            | "Your name"      | "Site and signature"
}

fn open_form(subject: Subject) -> BrowserTab {
  tab = open_book(busy_book(), address: subject.address)
  if subject == :reading { tab.click("Wind") }
  if subject == :names { tab.click("Book") }
  tab.click(subject.button)
  tab
}

fn with_a_change_to(subject: Subject) -> Book {
  var book = busy_book()
  place = Place { bearing: 45, metres: 2500 }
  match subject {
    :report => book.edit_report(0, heard(bo, :hum, span(9, "01:00", "02:00")))
    :run => _ = book.save_run(dozer_night, Run { activity: dozer, span: span(1, "21:00", "04:00") })
    :reading =>
      book.add_readings([Reading { at: at(1, "22:00"), wind: Wind { from: 0, speed: 5 } }])
    :home => _ = book.save_home(ann, Home { ..book.home(ann), place })
    :activity => _ = book.save_activity(dozer, Activity { ..book.activity(dozer), place })
    :names => book.set_names("Test Quarry", "Lee")
  }

  book
}

test "no form undoes another tab's change, and only a change to its own record holds it up" {
  (opened, changed) = (each(Subject.all), each(Subject.all))
  tab = open_form(opened)
  save_elsewhere(tab, with_a_change_to(changed))
  if tab.is_enabled("Save") { tab.click("Save") }
  expect saved_book(tab) == with_a_change_to(changed)
  expect tab.is_visible("Save") == (opened == changed)
  expect not tab.is_visible("Remove")
}

test "a slip of the Escape key doesn't lose a report that's half taken down" {
  tab = open_book(busy_book())
  tab.click("New report")
  tab.type("In their words", "Three thuds, and the dog went off")
  tab.press("escape")
  tab.click("Keep editing")
  expect tab.value("In their words") == "Three thuds, and the dog went off"
}

test "every form asks before it drops what she typed, and only then" {
  subject = each(Subject.all)
  untouched = open_form(subject)
  untouched.press("escape")
  expect not untouched.is_visible("Save") and not untouched.is_visible("Discard")

  tab = open_form(subject)
  tab.type(subject.field, "7")
  tab.press("escape")
  tab.click("Keep editing")
  expect tab.value(subject.field) == "7"
  if each(true, false) {
    tab.press("escape")
    tab.click("Discard")
    expect not tab.is_visible("Save") and saved_book(tab) == busy_book()
    tab.reload()
    expect tab.browser_messages().is_empty()
  } else {
    tab.reload()
    expect tab.browser_messages() == ["Leave site?"]
  }
}

test "Back asks before it drops a form, and saving one doesn't" {
  tab = open_book(busy_book(), address: "/?screen=map")
  tab.click("Reports")
  tab.click("New report")
  tab.type("Who reported it?", "Bo, 2 East Rd")
  tab.back()
  tab.click("Part of the day")
  tab.click("Save")
  expect tab.address() == "/?report=6"
  expect tab.browser_messages() == ["Discard what you've typed?"]
}
