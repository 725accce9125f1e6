import test_tabs { BrowserTab, css, open_blank_tab, role }
import time
import ../browsing { busy_book, open_book, saved_book, totals }
import ../rules/helpers { span }
import ../rules/quarry

with test_tabs

fn start_report() -> BrowserTab {
  tab = open_book(busy_book())
  tab.click("New report")
  tab
}

test "a report with a rough time is taken down, and opens with its candidates" {
  tab = start_report()
  tab.type("Who reported it?", "Bo, 2 East Rd")
  tab.type("In their words", "Reversing all night")
  expect tab.is_checked("Beeps")
  tab.type("Date", "2026-12-02")
  tab.type(role(:field, "Time"), "00:15")
  tab.type("Give or take", "Two hours")
  expect tab.has_text(css(".preview"), "Tue 1 Dec 2026, 10:15 pm to Wed 2 Dec, 2:15 am.")
  tab.double_click("Save")
  expect totals(tab) == "6 2 4 0"
  expect tab.texts(css(".case h2")) == ["Bo heard beeping"]
  expect tab.texts(css(".candidate h4")) == ["Dozer", "Trucks"]
}

test "each part of the day has the hours that README.md gives" {
  tab = start_report()
  tab.click("Part of the day")
  tab.type("Date", "2026-12-02")
  for (part, hours) in [
    ("Before dawn", "12 am to 6 am"),
    ("Morning", "6 am to 12 pm"),
    ("Afternoon", "12 pm to 6 pm"),
    ("Evening", "6 pm to 10 pm"),
    ("That night", "10 pm to Thu 3 Dec, 6 am"),
  ] {
    tab.type("Which part", part)
    expect tab.texts(css(".preview")) == ["Window: Wed 2 Dec 2026, {hours}."]
  }
}

test "each margin reaches as far as it says, on both sides" {
  tab = start_report()
  tab.type("Date", "2026-12-02")
  tab.type(role(:field, "Time"), "15:00")
  for (margin, times) in [
    ("5 minutes", "2:55 pm to 3:05 pm"),
    ("15 minutes", "2:45 pm to 3:15 pm"),
    ("Half an hour", "2:30 pm to 3:30 pm"),
    ("An hour", "2 pm to 4 pm"),
    ("Two hours", "1 pm to 5 pm"),
  ] {
    tab.type("Give or take", margin)
    expect tab.texts(css(".preview")) == ["Window: Wed 2 Dec 2026, {times}."]
  }
}

test "opening a report and saving it changes nothing, however its time was given" {
  window = each(
    span(1, "22:00", "06:00"),
    span(1, "23:55", "00:25"),
    span(1, "23:10", "01:17"),
    span(1, "23:10", "23:10"),
  )
  var book = busy_book()
  book.add_report(Report { home: quarry.bo, window, sound: :hum, words: "Not a thump" })
  book.confirm(5, quarry.dozer_night)
  tab = open_book(book, address: "/?report=6")
  tab.click("Edit report")
  tab.click("Save")
  expect not tab.is_visible("Save") and saved_book(tab) == book
}

test "a half-filled report says what's missing, and cancelling it saves nothing" {
  tab = start_report()
  tab.click("Save")
  expect tab.is_visible("Choose who reported it.")
  tab.type("Who reported it?", "Bo, 2 East Rd")
  tab.click("Save")
  expect tab.is_visible("Give a date and a time, however rough.")
  tab.click("Cancel")
  expect totals(tab) == "5 2 3 0"
}

test "her own choice of sound isn't overruled by the words" {
  tab = start_report()
  chosen = each(Sound.all)
  for words in ["", "A hum", "A thump", "Beeping", "A rumble", "A clatter"] {
    tab.type("In their words", words)
    tab.click(chosen.label)
    tab.type("In their words", if chosen == :thump { "Not a hum" } else { "Not a thump" })
    expect tab.is_checked(chosen.label)
    tab.click("Cancel")
    tab.click("New report")
  }
}

test "choosing Other noise counts as a choice, though it's already marked" {
  tab = start_report()
  tab.click("Other noise")
  tab.type("In their words", "Not a thump")
  expect tab.is_checked("Other noise")
}

test "a time that hasn't come yet is queried" {
  tab = start_report()
  tab.click("Part of the day")
  tab.type("Date", "2099-01-01")
  expect tab.has_text(css(".preview"), "still to come")
  tab.type("Date", "1969-01-01")
  expect tab.texts(css(".preview")) == ["Window: Wed 1 Jan 1969, 6 pm to 10 pm."]
}

test "editing a report's time off its source takes back the pairing, and says so" {
  tab = open_book(busy_book(), address: "/?report=1")
  tab.click("Confirm 1, Dozer")
  tab.click("Edit report")
  expect tab.value(role(:field, "Time")) == "22:30" and tab.is_checked("Beeps")
  tab.click("Between two times")
  tab.type("From", "19:00")
  tab.type("Until", "21:59")
  tab.click("Save")
  expect totals(tab) == "5 2 3 0" and tab.texts(css(".candidate h4")) == ["Trucks"]
  expect tab.is_visible("1 report is no longer paired.")
}

test "a new resident can be added without losing the report" {
  tab = start_report()
  tab.type("In their words", "A drone")
  tab.click("Someone new")
  tab.type("Resident", "Cy")
  tab.type("Bearing from the site", "W")
  tab.type("Distance in km", "2")
  tab.press("enter")
  tab.click("Part of the day")
  tab.click("Save")
  expect tab.texts(css(".case h2")) == ["Cy heard a hum"]
}

test "a new report starts at the device's own date" {
  (zone, ahead) = each(("Pacific/Kiritimati", 14h), ("Pacific/Honolulu", 0h - 10h))
  tab = open_blank_tab()
  tab.set_time_zone(zone)
  tab.visit("/")
  tab.click("New report")
  expect tab.value("Date") == "{time.date(Clock.now() + ahead)}"
}
