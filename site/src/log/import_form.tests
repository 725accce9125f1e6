import test_tabs { BrowserTab, css, open_tab }
import ../browsing { busy_book, open_book, prepare_correction, rows, saved_book, totals }
import ../rules/correction { Way }

with test_tabs

const box = "Paste cells here, or drop a CSV file"

test "a bad line is only left out if she says so, and an import is one step to undo" {
  tab = open_book(busy_book(), address: "/?screen=log")
  tab.click("Import")
  tab.type(
    box,
    "activity,date,start,end\nBlast,2/12/26,12:00\nBlast,8/12/26,1pm\nBlast,9/12/26,1pm\nPump,8/12/26,1pm",
  )
  expect tab.texts(css(".outcome")) == ["2 new, 1 already logged, 1 problem"]
  expect tab.texts(css(".problems li")) == ["Line 5: “Pump” isn't on the map."]
  tab.click("Save")
  expect tab.is_visible("Mend those lines, or choose to leave them out.")
  tab.click("Leave out those lines")
  tab.click("Save")
  expect rows(tab, 6).size == 6
  tab.click("Undo")
  expect rows(tab, 6).size == 4
}

test "wind comes in from a dropped file, and one that isn't text is refused" {
  tab = open_book(busy_book(), address: "/?screen=log")
  tab.add_file("wind.xlsx", "application/zip", [0x50, 0x4b, 0xff, 0xfe])
  tab.add_file("wind.csv", "text/csv", "date,time,from,speed\n2/12/2026,12:00,E,20".bytes)
  tab.click("Wind")
  tab.click("Import")
  tab.drop_files(box, ["wind.xlsx"])
  expect tab.is_visible("That file can't be read. Save it as “CSV UTF-8”.")
  tab.drop_files(box, ["wind.csv"])
  tab.click("Save")
  expect rows(tab, 4)[0] == "Wed 2 Dec 2026, 12 pm | E, 90° | 20 km/h"
}

test "she's told if the column with the end dates isn't being read" {
  tab = open_book(busy_book(), address: "/?screen=log")
  tab.click("Import")
  tab.type(box, "activity,date,start,end,Finish date\nDozer,7/12/26,6am,7am,9/12/26")
  expect tab.texts(css(".unread")) == ["These columns aren't read: Finish date."]
  tab.type(box, "activity,date,start,end,End date\nDozer,7/12/26,6am,7am,9/12/26")
  expect tab.count(css(".unread")) == 0
}

// Opens Import on this sheet, and returns the preview's counts.
fn preview(tab: BrowserTab, text: Str) -> Text {
  if not tab.is_visible(box) { tab.click("Import") }
  tab.type(box, text)
  tab.texts(css(".outcome")).join(" ")
}

// The lines that the preview says matched only by earlier times, as in "Lines 2 and 3".
fn named(tab: BrowserTab) -> List<Text> {
  tab.texts(css(".earlier")).map(notice => notice.cut_text(" match").0)
}

fn move_blasts(tab: BrowserTab, minutes: Str, way: Way) {
  prepare_correction(tab, "Blasting, east pit", "2026-11-30", "2026-12-04", minutes, way)
  tab.click("Save")
}

const blasts = """
  activity,date,start,end
  "Blasting, east pit",30/11/2026,13:14,
  "Blasting, east pit",1/12/2026,13:16,
  "Blasting, east pit",4/12/2026,13:22,
  """

fn expect_no_new_blasts(tab: BrowserTab) {
  expect preview(tab, blasts) == "0 new, 3 already logged, 0 problems"
  expect named(tab) == ["Lines 2, 3 and 4"]
  tab.click("Cancel")
}

test "a crew's sheet adds no blast twice after its clock is corrected, even from a backup" {
  set_time_limit(120s)
  first = open_tab("/?screen=log")
  move_blasts(first, "10", :earlier)
  expect_no_new_blasts(first)
  move_blasts(first, "5", :later)
  expect_no_new_blasts(first)
  first.reload()
  expect_no_new_blasts(first)
  first.click("Book")
  first.click("Download a backup")

  tab = open_tab("/", browser: "laptop")
  tab.add_file("backup.json", "application/json", first.downloads()[0].body)
  tab.click("Book")
  tab.click("Restore a backup")
  tab.type(css("input[type=file]"), "backup.json")
  tab.click("Replace")
  tab.click("Site log")
  expect_no_new_blasts(tab)
  expect preview(tab, blasts + "\n" + `"Blasting, east pit",8/12/2026,13:05,`)
    == "1 new, 3 already logged, 0 problems"
  tab.click("Save")
  tab.click("Patterns")
  expect rows(tab, 6, within: ".rates").has("Blasting, east pit | 33% | 2 | 6 | – | 4")
  tab.visit("/?report=10")
  expect tab.count(css(".candidate h4", text: "Blasting, east pit")) == 1
  expect tab.texts(css(".candidate.mark-confirmed header div small")) == ["Tue 1 Dec 2026, 1:11 pm"]
}

test "an edited run is known by its old times and its new ones, until it's removed" {
  set_time_limit(120s)
  as_sent = "activity,date,start,end\nTrain loading,29/11/2026,04:10,05:40"
  as_edited = "activity,date,start,end\nTrain loading,29/11/2026,02:10,03:40"
  tab = open_tab("/?screen=log")
  tab.type("Search", "Train")
  tab.click("Edit Train loading, Sun 29 Nov 2026, 4:10 am to 5:40 am")
  tab.type("Start", "02:10")
  tab.type("End", "03:40")
  tab.click("Save")
  expect preview(tab, as_sent) == "0 new, 1 already logged, 0 problems" and named(tab) == ["Line 2"]
  expect preview(tab, as_edited) == "0 new, 1 already logged, 0 problems" and named(tab) == []
  tab.click("Cancel")

  tab.click("Edit Train loading, Sun 29 Nov 2026, 2:10 am to 3:40 am")
  tab.click("Remove")
  for text in [as_sent, as_edited] {
    expect preview(tab, text) == "1 new, 0 already logged, 0 problems" and named(tab) == []
  }

  tab.click("Cancel")
  tab.click("Undo")
  expect preview(tab, as_sent) == "0 new, 1 already logged, 0 problems"
  tab.click("Cancel")
  tab.click("Log a run")
  tab.type("What ran?", "Train loading")
  tab.type("Date", "2026-11-29")
  tab.type("Start", "04:10")
  tab.type("End", "05:40")
  tab.click("Save")
  expect rows(tab, 6).count(row => row.contains("Sun 29 Nov")) == 2
}

test "a long list of lines is cut short with a count" {
  tab = open_book(busy_book(), address: "/?screen=log")
  _ = preview(tab, "activity,date,start,end" + "\n\"\n\n\"".repeat(10))
  expect tab.texts(css(".joined li"))[7..] == ["Lines 23 to 25 are joined.", "And 2 more."]

  lines = List.filled_by(41, index => index + 2)
  expect earlier_times_notice(lines[..2]).starts_with("Lines 2 and 3 match ")
  expect earlier_times_notice(lines).contains(" 40, 41 and 42 match ")
  expect earlier_times_notice(lines + [50, 51]).contains(" 40, 41 and 3 more match ")
}

const agreement = "The joined lines are meant as one"

fn with_dittos(last_date: Str, mark: Str) -> Text {
  [
    "activity\tdate\tstart\tend\tnote",
    "Blasting, east pit\t28/11/2026\t13:00\t\tOverburden",
    "Blasting, east pit\t29/11/2026\t01:00\t\t{mark}",
    "Blasting, east pit\t{last_date}\t02:10\t\t{mark}",
  ].join("\n")
}

fn choose_file(tab: BrowserTab, text: Str) {
  tab.add_file("sheet.tsv", "text/plain", text.bytes)
  tab.click("Import")
  tab.type(css("input[type=file]"), "sheet.tsv")
}

test "ditto marks are pointed out, and nothing comes in until they're out" {
  set_time_limit(120s)
  tab = open_tab("/?screen=log")
  choose_file(tab, with_dittos(each("", "29/11/2026"), `"`).replace("\n", each("\n", "\r\n", "\r")))
  expect tab.texts(css(".joined li")) == ["Lines 3 and 4 are joined."]
  expect tab.has_text(css(".joined"), "Any ditto marks must come out")
  tab.click("Save")
  expect tab.is_visible("Save") and tab.stored(:unsent, "book") is none

  expect preview(tab, with_dittos("29/11/2026", "")) == "3 new, 0 already logged, 0 problems"
  expect tab.count(css(".joined")) == 0 and not tab.is_visible(agreement)
  tab.click("Save")
  tab.click("Reports")
  expect totals(tab) == "14 1 5 8"
}

const two_line_note = """
  activity,date,start,end,note
  "Blasting, east pit",29/11/2026,02:10,,"Misfire cleared.
  Loaded on Saturday, 28/11/2026"
  Train loading,7/12/2026,04:10,05:40,
  """

test "a note of two lines comes in whole, once she agrees to this very text" {
  tab = open_tab("/?screen=log")
  expect preview(tab, two_line_note) == "2 new, 0 already logged, 0 problems"
  expect tab.texts(css(".joined li")) == ["Lines 2 and 3 are joined."]
  tab.click(agreement)
  tab.type(box, two_line_note + "Wet")
  tab.click("Save")
  expect not tab.is_checked(agreement) and tab.stored(:unsent, "book") is none

  tab.click(agreement)
  tab.click("Save")
  expect saved_book(tab)?.runs.values().map(run => run.note).filter(note => note != "")
    == some(["Misfire cleared.\nLoaded on Saturday, 28/11/2026", "Wet"])
}

test "joined lines of wind need her agreement too, and leaving out a problem isn't that" {
  tab = open_book(busy_book(), address: "/?screen=log")
  tab.click("Wind")
  text = "date,time,from,speed,by\n2/12/26,1pm,E,9,\"\n,2pm,E,9,\"\n2/12/26,3pm,E,fast,"
  expect preview(tab, text) == "1 new, 0 already logged, 1 problem"
  expect tab.texts(css(".joined li")) == ["Lines 2 and 3 are joined."]
  (one, other) = each(("Leave out those lines", agreement), (agreement, "Leave out those lines"))
  tab.click(one)
  tab.click("Save")
  expect saved_book(tab) == busy_book()
  tab.click(other)
  tab.click("Save")
  expect saved_book(tab)?.readings.size == 2
}

const heading = "activity,date,start,end,note"

test "a logged line changes nothing, even with a new note, and one with no end has no length" {
  set_time_limit(120s)
  logged = "{heading}\n\"Blasting, east pit\",1/12/2026,13:16,,Overburden"
  tab = open_tab("/?screen=log")
  expect preview(tab, logged) == "0 new, 1 already logged, 0 problems"
  tab.click("Save")
  expect tab.is_visible("There's nothing new to bring in.") and tab.is_disabled("Undo")

  tab.type(box, "{logged}\nCoal wash plant,6/12/2026,17:00,")
  tab.click("Save")
  expect tab.is_visible("Brought in 1 line.")
  expect rows(tab, 6)[0] == "Coal wash plant | Sun 6 Dec 2026, 5 pm | – | 0"
  tab.type("Search", "Blasting")
  expect rows(tab, 6)[1] == "Blasting, east pit | Tue 1 Dec 2026, 1:16 pm | – | 1"
}

test "a sheet with nothing but problems lists the first eight, and none can be left out" {
  set_time_limit(120s)
  tab = open_tab("/?screen=log")
  expect preview(tab, heading + "\nPump,7/12/2026,04:10,05:40".repeat(10))
    == "0 new, 0 already logged, 10 problems"
  expect tab.texts(css(".problems li"))
    == List.filled_by(8, index => "Line {index + 2}: “Pump” isn't on the map.") + ["And 2 more."]
  expect not tab.is_visible("Leave out those lines")
}

test "Undo forgets the times that a correction gave, and Redo brings back the earlier ones" {
  set_time_limit(120s)
  as_sent = "{heading}\n\"Blasting, east pit\",1/12/2026,13:16,"
  as_moved = "{heading}\n\"Blasting, east pit\",1/12/2026,13:06,"
  tab = open_tab("/?screen=log")
  move_blasts(tab, "10", :earlier)
  tab.click("Undo")
  expect preview(tab, as_sent) == "0 new, 1 already logged, 0 problems" and named(tab) == []
  expect preview(tab, as_moved) == "1 new, 0 already logged, 0 problems"
  tab.click("Cancel")
  tab.click("Redo")
  expect preview(tab, as_sent) == "0 new, 1 already logged, 0 problems" and named(tab) == ["Line 2"]
}
