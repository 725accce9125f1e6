import test_tabs { css }
import ../browsing { busy_book, open_book, rows }

with test_tabs

const box = "Paste cells here, or drop a CSV file"

test "a bad line is only left out if she says so, and an import is one step to undo" {
  tab = open_book(busy_book(), address: "/?screen=log")
  tab.click("Import")
  tab.type(
    box,
    "activity,date,start,end\nBlast,2/12/26,12:00\nBlast,8/12/26,1pm\nBlast,9/12/26,1pm\nPump,8/12/26,1pm",
  )
  expect tab.texts(css(".outcome")) == ["2 new, 1 already logged, 1 problem"]
  expect tab.texts(css(".problems li")) == ["Line 5: “Pump” isn't on the map."]
  tab.click("Save")
  expect tab.is_visible("Mend those lines, or choose to leave them out.")
  tab.click("Leave out those lines")
  tab.click("Save")
  expect rows(tab, 6).size == 6
  tab.click("Undo")
  expect rows(tab, 6).size == 4
}

test "wind comes in from a dropped file, and one that isn't text is refused" {
  tab = open_book(busy_book(), address: "/?screen=log")
  tab.add_file("wind.xlsx", "application/zip", [0x50, 0x4b, 0xff, 0xfe])
  tab.add_file("wind.csv", "text/csv", "date,time,from,speed\n2/12/2026,12:00,E,20".bytes)
  tab.click("Wind")
  tab.click("Import")
  tab.drop_files(box, ["wind.xlsx"])
  expect tab.is_visible("That file can't be read. Save it as “CSV UTF-8”.")
  tab.drop_files(box, ["wind.csv"])
  tab.click("Save")
  expect rows(tab, 4)[0] == "Wed 2 Dec 2026, 12 pm | E, 90° | 20 km/h"
}

test "she's told if the column with the end dates isn't being read" {
  tab = open_book(busy_book(), address: "/?screen=log")
  tab.click("Import")
  tab.type(box, "activity,date,start,end,Finish date\nDozer,7/12/26,6am,7am,9/12/26")
  expect tab.texts(css(".unread")) == ["These columns aren't read: Finish date."]
  tab.type(box, "activity,date,start,end,End date\nDozer,7/12/26,6am,7am,9/12/26")
  expect tab.count(css(".unread")) == 0
}
