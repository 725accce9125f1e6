import test_tabs { BrowserTab, css, open_tab }
import ../browsing {
  busy_book, download, fill_in_correction, open_book, prepare_correction, rows, saved_book, totals,
}
import ../rules/quarry
import ../sample

with test_tabs

const log_address = "/?screen=log"

fn refusal(tab: BrowserTab) -> Text {
  tab.click("Save")
  tab.texts(css("dialog .alert")).join(" ")
}

// When each of an activity's runs was, from the newest, as the log's table shows it.
fn times_of(tab: BrowserTab, activity: Str) -> List<Text> {
  tab.type("Search", activity)
  rows(tab, 6).map(row => row.split_text(" | ").list()[1])
}

test "three blasts move ten minutes earlier, as one step that outlasts a reload" {
  set_time_limit(120s)
  untouched: List<Text> = ["Thu 26 Nov 2026, 1:06 pm", "Tue 24 Nov 2026, 1:02 pm"]
  logged: List<Text> = [
    "Fri 4 Dec 2026, 1:22 pm",
    "Tue 1 Dec 2026, 1:16 pm",
    "Mon 30 Nov 2026, 1:14 pm",
  ]
  moved: List<Text> = [
    "Fri 4 Dec 2026, 1:12 pm",
    "Tue 1 Dec 2026, 1:06 pm",
    "Mon 30 Nov 2026, 1:04 pm",
  ]

  tab = open_tab(log_address)
  prepare_correction(tab, "Blasting, east pit", "2026-11-30", "2026-12-04", "10", :earlier)
  expect tab.is_visible("3 runs will move.")
  tab.click("Save")
  expect tab.is_visible("Moved 3 runs 10 minutes earlier.")
  expect times_of(tab, "Blasting") == moved + untouched
  tab.click("Undo")
  expect times_of(tab, "Blasting") == logged + untouched and tab.is_disabled("Undo")
  tab.click("Redo")
  expect times_of(tab, "Blasting") == moved + untouched and tab.is_disabled("Redo")
  tab.reload()
  expect times_of(tab, "Blasting") == moved + untouched

  tab.visit("/?report=10")
  tab.click("Reply")
  expect tab.value("Reply draft").contains("at 1:06 pm on Tue 1 Dec 2026")
  expect totals(tab) == "14 3 3 8"
}

test "minutes and dates that can't be used are refused, and the form keeps them" {
  set_time_limit(120s)
  drill = "Drill rig, east pit"
  tab = open_tab(log_address)
  prepare_correction(tab, drill, "2026-12-04", "2026-12-04", "", :later)
  for minutes in ["0", "721", "2.5", "", "-5", "ten"] {
    tab.type("Minutes", minutes)
    expect refusal(tab) == "Give the minutes as a whole number from 1 to 720."
    expect tab.value("Minutes") == minutes
  }

  fill_in_correction(tab, drill, "2026-12-04", "2026-12-03", "5")
  expect refusal(tab) == "The last date can't be before the first."
  expect tab.value("First date") == "2026-12-04" and tab.value("Last date") == "2026-12-03"
  fill_in_correction(tab, drill, "2026-12-05", "2026-12-06", "5")
  expect tab.is_visible("0 runs will move.")
  expect refusal(tab) == "No run of that activity begins on those dates."
  expect tab.value("Minutes") == "5" and tab.is_checked("Later")
  tab.click("Cancel")
  expect tab.is_disabled("Undo") and (saved_book(tab) else sample.new_book()) == sample.new_book()

  prepare_correction(tab, drill, "2026-12-04", "2026-12-04", "720", :later)
  tab.click("Save")
  expect times_of(tab, "Drill")[0] == "Fri 4 Dec 2026, 7 pm to Sat 5 Dec, 12 am"
}

test "the form asks for each thing that's left blank" {
  set_time_limit(120s)
  tab = open_book(busy_book(), address: log_address)
  tab.click("Correct a clock")
  expect refusal(tab) == "Choose the activity."
  for (first, last) in [("", "2026-12-02"), ("2026-12-02", "")] {
    fill_in_correction(tab, "Blast", first, last, "1")
    expect refusal(tab) == "Give a first and a last date."
  }

  tab.type("Last date", "2026-12-02")
  expect tab.is_visible("1 run will move.") and refusal(tab) == "Choose Earlier or Later."
  expect saved_book(tab) == busy_book()
  tab.click("Later")
  tab.click("Save")
  expect times_of(tab, "Blast") == ["Thu 3 Dec 2026, 12 pm", "Wed 2 Dec 2026, 12:01 pm"]
}

test "a correction that would overlap the next shift names it, and can be made on a phone" {
  set_time_limit(120s)
  tab = open_tab(log_address)
  tab.resize(360, 640)
  expect tab.bounding_box("Correct a clock").y == tab.bounding_box("Log a run").y
  prepare_correction(tab, "Haul trucks, south ramp", "2026-11-24", "2026-11-25", "61", :later)
  expect refusal(tab)
    == "A moved run would overlap one of the same activity that isn't moving. "
      + "That one is logged for Thu 26 Nov 2026, 6:30 am to 5:30 pm."
  expect (saved_book(tab) else sample.new_book()) == sample.new_book()
  box = tab.bounding_box(css("dialog"))
  expect box.x >= 0.0 and box.x + box.width <= 360.0
  expect not tab.overflows_horizontally(css("dialog"))
  tab.type("Minutes", "60")
  tab.click("Save")
  expect tab.is_visible("Moved 4 runs 60 minutes later.")
}

test "she's told if a run leaves a report's window, and Undo pairs them again" {
  set_time_limit(120s)
  var book = busy_book()
  book.confirm(1, quarry.first_blast)
  book.confirm(2, quarry.first_blast)
  tab = open_book(book, address: log_address)
  prepare_correction(tab, "Blast", "2026-12-02", "2026-12-03", "60", :later)
  tab.click("Save")
  expect tab.is_visible("1 report is no longer paired.")
  tab.click("Reports")
  expect totals(tab) == "5 3 1 1"
  tab.click("Undo")
  expect saved_book(tab) == book
}

test "two tabs don't both move the same runs, but can correct different crews" {
  set_time_limit(120s)
  tab = open_book(busy_book(), address: log_address)
  (again, other) = (open_tab(log_address), open_tab(log_address))
  prepare_correction(tab, "Blast", "2026-12-02", "2026-12-03", "60", :later)
  prepare_correction(again, "Blast", "2026-12-02", "2026-12-03", "60", :later)
  prepare_correction(other, "Dozer", "2026-12-01", "2026-12-01", "60", :earlier)
  tab.click("Save")
  expect again.is_disabled("Save") and again.has_text(css("dialog .alert"), "another tab")
  again.press_in("Minutes", "enter")
  other.click("Save")
  expect times_of(tab, "Blast") == ["Thu 3 Dec 2026, 1 pm", "Wed 2 Dec 2026, 1 pm"]
  expect times_of(tab, "Dozer") == ["Tue 1 Dec 2026, 9 pm to Wed 2 Dec, 3 am"]
}

test "Escape asks before it drops a correction that's half typed" {
  set_time_limit(120s)
  tab = open_book(busy_book(), address: log_address)
  tab.click("Correct a clock")
  tab.type("Minutes", "60")
  tab.press("escape")
  tab.click("Keep editing")
  expect tab.value("Minutes") == "60"
}

fn correct_one_day(tab: BrowserTab, activity: Str, date: Str, minutes: Str, way: Way) {
  prepare_correction(tab, activity, date, date, minutes, way)
  expect tab.is_visible("1 run will move.")
  tab.click("Save")
}

test "replies about a moved blast ask for a follow-up, and keep their words" {
  set_time_limit(120s)
  tab = open_tab(log_address)
  correct_one_day(tab, "Blasting, east pit", "2026-11-24", "5", :later)
  expect times_of(tab, "Blasting").last() == "Tue 24 Nov 2026, 1:07 pm"
  tab.click("Patterns")
  expect download(tab, "Download register")[2..6] == [
    `3,2026-11-24 12:00,2026-11-24 18:00,Rumble,Paired,"Blasting, east pit",1,Follow-up due`,
    `1,2026-11-24 12:30,2026-11-24 13:30,Thump,Paired,"Blasting, east pit",1,Follow-up due`,
    `2,2026-11-24 12:45,2026-11-24 13:15,Thump,Paired,"Blasting, east pit",1,Follow-up due`,
    `4,2026-11-24 22:00,2026-11-25 06:00,Clatter,Paired,"Dozer, north dump",4,Replied`,
  ]

  tab.visit("/?report=1")
  tab.click("Reply")
  expect tab.has_text(css(".sent p"), "at 1:02 pm on Tue 24 Nov 2026")
  expect tab.value("Reply draft").contains("at 1:07 pm on Tue 24 Nov 2026")
}

test "a train that moves into two unexplained reports' windows gives them a lead" {
  set_time_limit(120s)
  moved = "Sun 29 Nov 2026, 2:10 am to 3:40 am"
  tab = open_tab(log_address)
  correct_one_day(tab, "Train loading", "2026-11-29", "120", :earlier)
  expect times_of(tab, "Train")[3] == moved
  for number in [7, 8] {
    tab.visit("/?report={number}")
    expect tab.texts(css(".candidate header > div > *")) == ["Train loading", moved]
  }

  expect totals(tab) == "14 1 5 8"
}

test "a run that moves into December is counted there" {
  set_time_limit(120s)
  tab = open_tab(log_address)
  correct_one_day(tab, "Dozer, north dump", "2026-11-30", "180", :later)
  expect times_of(tab, "Dozer")[3] == "Tue 1 Dec 2026, 12 am to 7 am"
  tab.click("Patterns")
  tab.click("November 2026")
  expect download(tab, "Download CSV").has(`"Dozer, north dump",3,21.0,1,33%,1`)
  tab.click("December 2026")
  expect download(tab, "Download CSV").has(`"Dozer, north dump",4,28.0,1,25%,1`)
}

test "a moved run keeps its note and its rejection, and the night before's stays" {
  set_time_limit(120s)
  moved = "Wed 2 Dec 2026, 5:45 pm to Thu 3 Dec, 5:45 am"
  tab = open_tab("/?report=11")
  tab.click("Reject 1, Coal wash plant")
  tab.click("Site log")
  tab.click("Edit Coal wash plant, Wed 2 Dec 2026, 6 pm to Thu 3 Dec, 6 am")
  tab.type("Note, if any", "Screen 2 only")
  tab.click("Save")
  correct_one_day(tab, "Coal wash plant", "2026-12-02", "15", :earlier)
  expect times_of(tab, "Coal")[2..4] == [moved, "Tue 1 Dec 2026, 6 pm to Wed 2 Dec, 6 am"]
  tab.visit("/?report=11")
  expect tab.texts(css(".candidate.mark-rejected :is(header h4, header div small, .verdict)"))
    == ["Coal wash plant", moved, "Screen 2 only", "Rejected"]
}
