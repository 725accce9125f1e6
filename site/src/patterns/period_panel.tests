import test_tabs { BrowserTab, css, open_tab, role }
import ../browsing { download, open_book, rows, saved_book, totals }
import ../rules/book { Book }
import ../rules/clock { Span, day }
import ../rules/helpers { at, span }
import ../rules/quarry { ann, bo, heard }
import ../rules/records { Activity, Run }

with test_tabs

const register_heading = "Report,From,To,Sound,Finding,Source,Event,Reply"

pub fn give_dates(tab: BrowserTab, first: Str, last: Str) {
  tab.type("First date", first)
  tab.type("Last date", last)
  tab.click("Show period")
}

// The period's name, and what it leaves out.
pub fn period_shown(tab: BrowserTab) -> Text {
  tab.texts(css(".period :is(h2, [role=status])")).join(": ")
}

test "the sample's activity CSV is split between November and December" {
  set_time_limit(120s)
  tab = open_tab("/?screen=patterns")
  expect period_shown(tab) == "The whole book: Every report is counted."
  whole = download(tab, "Download CSV")
  expect whole[0] == "complaints-by-activity.csv" and whole.last() == "Total,,,8,,14"

  give_dates(tab, "2026-11-01", "2026-11-30")
  expect totals(tab) == "8 2 0 6"
  expect tab.has_text(
    css(".account"),
    "has 6 of 8 reports. That leaves 2 unexplained and 0 to review.",
  )
  november = download(tab, "Download CSV")
  expect november[0] == "complaints-by-activity-2026-11-01-to-2026-11-30.csv"
  expect november.has(`"Dozer, north dump",4,24.0,1,25%,1`)
  expect november.has(`"Haul trucks, south ramp",12,126.5,0,0%,0`)
  expect november[9..] == ["Unexplained,,,1,,2", "Still to review,,,,,0", "Total,,,5,,8"]

  give_dates(tab, "2026-12-01", "2026-12-31")
  december = download(tab, "Download CSV")
  expect december.has(`"Dozer, north dump",3,25.0,1,33%,1`)
  expect december.has(`"Haul trucks, south ramp",8,93.5,0,0%,0`)
  expect december[9..] == ["Unexplained,,,1,,1", "Still to review,,,,,3", "Total,,,3,,6"]
}

test "a December report about a November run adds a report to one and an event to the other" {
  set_time_limit(120s)
  tab = open_tab("/")
  tab.click("New report")
  tab.type("Who reported it?", "Alan Petrie, 51 Ridge Road")
  tab.click("Clatter")
  tab.click("Between two times")
  tab.type("Date", "2026-12-01")
  tab.type("From", "01:00")
  tab.type("Until", "02:00")
  tab.click("Save")
  tab.click("Confirm 1, Dozer, north dump")
  tab.click("Patterns")

  give_dates(tab, "2026-12-01", "2026-12-31")
  expect totals(tab) == "7 1 3 3" and download(tab, "Download CSV").last() == "Total,,,3,,7"
  expect rows(tab, 6, within: ".rates").has("Dozer, north dump | 33% | 1 | 3 | 25 h | 2")
  expect tab.texts(css(".is-paired h2")) == ["Traced to the site: 2 events from 3 reports"]
  expect tab.count(css(".is-paired li")) == 3
  expect tab.texts(css(".halves .badge")) == ["Counted in another period"]
  expect tab.texts(css("li:has(.badge) small")) == ["Mon 30 Nov 2026, 9 pm to Tue 1 Dec, 4 am"]

  give_dates(tab, "2026-11-01", "2026-11-30")
  expect totals(tab) == "8 2 0 6" and download(tab, "Download CSV").last() == "Total,,,6,,8"
  expect rows(tab, 6, within: ".rates").has("Dozer, north dump | 50% | 2 | 4 | 24 h | 1")
  expect tab.texts(css(".is-paired h2")) == ["Traced to the site: 5 events from 6 reports"]
  expect tab.count(css(".is-paired li")) == 5 and tab.count(css(".halves .badge")) == 0
}

// With nothing logged, Ann hears a hum on the last night of 2026, and Bo hears it after midnight.
pub fn new_year_book() -> Book {
  var book = quarry.with_no_log()
  book.add_report(heard(ann, :hum, span(31, "22:00", "06:00")))
  book.add_report(heard(bo, :hum, Span { from: at(31, "01:00") + day, to: at(31, "02:00") + day }))
  book
}

test "a hum across the new year is listed in both months, and counted in one" {
  set_time_limit(120s)
  tab = open_book(new_year_book(), address: "/?screen=patterns")
  give_dates(tab, "2026-12-01", "2026-12-31")
  expect period_shown(tab)
    == "December 2026: 1 report is outside the period, 1 of them unexplained."
  expect tab.texts(css(".is-unexplained h2")) == ["Unexplained: 0 events from 1 report"]
  expect totals(tab) == "1 1 0 0" and tab.is_visible("Counted in another period")
  expect download(tab, "Download register")[2..]
    == ["1,2026-12-31 22:00,2027-01-01 06:00,Hum,Unexplained (log stops short),,1,Not replied"]
  expect tab.texts(css(".reporters a")).sorted() == ["Ann", "Bo"]

  give_dates(tab, "2027-01-01", "2027-01-31")
  expect tab.texts(css(".is-unexplained h2")) == ["Unexplained: 1 event from 1 report"]
  expect totals(tab) == "1 1 0 0" and not tab.is_visible("Counted in another period")
  expect download(tab, "Download register")[2..]
    == ["2,2027-01-01 01:00,2027-01-01 02:00,Hum,Unexplained (log stops short),,1,Not replied"]
  expect tab.texts(css(".reporters a")).sorted() == ["Ann", "Bo"]
}

test "a run that began earlier gives a period its time and its report, but no run" {
  set_time_limit(120s)
  var book = Book()
  site = quarry.new_book()
  home = book.save_home(none, site.home(ann))
  pump = book.save_activity(none, Activity { ..site.activity(quarry.dozer), name: "Pump" })
  blast = book.save_activity(none, site.activity(quarry.blasting))
  pumping = Span { from: at(1, "18:00") - 2 * day, to: at(2, "06:00") }
  run = book.save_run(none, Run { activity: pump, span: pumping })
  book.save_run(none, Run { activity: blast, span: span(1, "00:00", "00:00") })
  book.confirm(book.add_report(heard(home, :hum, span(1, "06:00", "12:00"))), run)
  tab = open_book(book, address: "/?screen=patterns")

  give_dates(tab, "2026-12-01", "2026-12-01")
  expect rows(tab, 6, within: ".rates")
    == ["Blast | 0% | 0 | 1 | – | 0", "Pump | None began | 0 | 0 | 24 h | 1"]
  first = download(tab, "Download CSV")
  expect first[2..4] == ["Blast,1,0.0,0,0%,0", "Pump,0,24.0,0,None began,1"]
  expect first.last() == "Total,,,0,,1"

  give_dates(tab, "2026-11-01", "2026-11-30")
  november = download(tab, "Download CSV")
  expect november[2..4] == ["Pump,1,30.0,1,100%,0", "Blast,0,0.0,0,None began,0"]
  expect november.last() == "Total,,,1,,0"
  expect tab.texts(css(".reporters a")) == ["Ann"] and saved_book(tab) == book
}

test "dates in the wrong order are refused, and the period stays" {
  set_time_limit(120s)
  tab = open_tab("/?screen=patterns")
  tab.click("Show period")
  expect tab.texts(role(:alert)).has("Give a first and a last date.")

  give_dates(tab, "2027-01-01", "2027-03-31")
  quarter =
    "Fri 1 Jan 2027 to Wed 31 Mar 2027: 14 reports are outside the period, 3 of them unexplained."
  expect totals(tab) == "0 0 0 0" and period_shown(tab) == quarter
  expect tab.count(css(".period .alert")) == 0 and tab.count(css(".halves li")) == 0
  expect rows(tab, 6, within: ".rates").count(it => it.ends_with("| None began | 0 | 0 | – | 0"))
    == 7
  expect download(tab, "Download register")
    == ["complaints-register-2027-01-01-to-2027-03-31.csv", register_heading]

  give_dates(tab, "2026-12-06", "2026-12-05")
  expect tab.texts(css(".period .alert")) == ["The last date can't be before the first."]
  expect totals(tab) == "0 0 0 0" and period_shown(tab) == quarter

  tab.click("Whole book")
  expect totals(tab) == "14 3 3 8" and tab.count(css(".period .alert")) == 0
  expect tab.value("First date") == "" and tab.value("Last date") == ""
}

test "the form follows the period, after a reload and when Patterns is opened afresh" {
  set_time_limit(120s)
  tab = open_tab("/?screen=patterns")
  give_dates(tab, "2026-11-24", "2026-11-27")
  tab.reload()
  expect tab.value("First date") == "2026-11-24" and tab.value("Last date") == "2026-11-27"
  tab.click("Patterns")
  expect totals(tab) == "14 3 3 8" and tab.value("First date") == ""
  tab.back()
  expect totals(tab) == "6 0 0 6" and tab.value("First date") == "2026-11-24"
}

test "an address whose dates can't be used shows the whole book, and says so" {
  set_time_limit(120s)
  query = each("first=2026-12-06&last=2026-12-05", "first=2026-12-01", "first=2026-02-30&last=x")
  tab = open_tab("/?screen=patterns&{query}")
  expect totals(tab) == "14 3 3 8" and period_shown(tab).starts_with("The whole book")
}

test "the sample's register has each month's reports" {
  set_time_limit(120s)
  tab = open_tab("/?screen=patterns")
  tab.click("December 2026")
  expect download(tab, "Download register") == [
    "complaints-register-2026-12-01-to-2026-12-31.csv",
    register_heading,
    "12,2026-12-01 04:00,2026-12-01 06:00,Rumble,To review,,,Not replied",
    `10,2026-12-01 13:00,2026-12-01 13:30,Thump,Paired,"Blasting, east pit",10,Not replied`,
    `9,2026-12-01 22:30,2026-12-01 23:30,Beeps,Paired,"Dozer, north dump",9,Not replied`,
    "11,2026-12-02 22:00,2026-12-03 06:00,Hum,To review,,,Not replied",
    "13,2026-12-03 22:30,2026-12-03 23:30,Beeps,To review,,,Not replied",
    "14,2026-12-06 18:00,2026-12-06 22:00,Hum,Unexplained (log stops short),,14,Not replied",
  ]

  tab.click("November 2026")
  november = download(tab, "Download register")[2..]
  expect november[..3] == [
    `3,2026-11-24 12:00,2026-11-24 18:00,Rumble,Paired,"Blasting, east pit",1,Replied`,
    `1,2026-11-24 12:30,2026-11-24 13:30,Thump,Paired,"Blasting, east pit",1,Replied`,
    `2,2026-11-24 12:45,2026-11-24 13:15,Thump,Paired,"Blasting, east pit",1,Replied`,
  ]
  expect november[7..] == ["8,2026-11-29 02:00,2026-11-29 02:30,Thump,Unexplained,,7,Not replied"]
}

test "the register says which follow-ups are due, and has neither name of a renamed resident" {
  set_time_limit(120s)
  tab = open_tab("/?screen=map")
  tab.click("Edit Margaret Doyle")
  tab.type("Resident", "Peggy Smythe")
  tab.click("Save")
  tab.visit("/?report=1")
  tab.click("Reply")
  tab.click("No follow-up needed")
  tab.click("Patterns")
  file = download(tab, "Download register")
  expect file[..2] == ["complaints-register.csv", register_heading] and file[2..].size == 14
  expect file.any(it => it.starts_with("1,") and it.ends_with(",Replied"))
  expect file.any(it => it.starts_with("7,") and it.ends_with(",Follow-up due"))
  for name in ["Margaret", "Doyle", "Peggy", "Smythe"] {
    expect not file.any(it => it.contains(name))
  }
}
