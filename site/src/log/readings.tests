import test_tabs { css, open_tab }
import ../browsing { busy_book, open_book, rows, saved_book, totals }
import ../rules/helpers { at }
import ../rules/wind { Wind }

test "a stronger wind lowers the scores, and leaves every report as it stood" with test_tabs {
  tab = open_book(busy_book(), address: "/?screen=log")
  tab.click("Wind")
  tab.click("Edit Tue 1 Dec 2026, 10 pm")
  tab.type("Time", "22:10")
  tab.type("Speed in km/h", "fast")
  tab.click("Save")
  expect tab.is_visible("Give a speed from 0 to 500 km/h.")
  tab.type("Speed in km/h", "90")
  tab.click("Save")
  expect rows(tab, 4) == ["Tue 1 Dec 2026, 10:10 pm | S, 180° | 90 km/h"]
  tab.visit("/?report=1")
  expect tab.texts(css(".score b")) == ["70", "65"] and totals(tab) == "5 2 3 0"
}

test "removing a reading leaves the others" with test_tabs {
  var book = busy_book()
  book.add_readings([Reading { at: at(2, "12:00"), wind: Wind { from: 90, speed: 20 } }])
  tab = open_book(book, address: "/?screen=log")
  tab.click("Wind")
  tab.click("Edit Tue 1 Dec 2026, 10 pm")
  tab.click("Remove")
  expect rows(tab, 4) == ["Wed 2 Dec 2026, 12 pm | E, 90° | 20 km/h"]
}

test "moving a reading to another's minute doesn't erase that one" with test_tabs {
  var book = busy_book()
  book.add_readings([Reading { at: at(1, "23:00"), wind: Wind { from: 90, speed: 20 } }])
  tab = open_book(book, address: "/?screen=log")
  tab.click("Wind")
  tab.click("Edit Tue 1 Dec 2026, 10 pm")
  tab.type("Time", "23:00")
  tab.click("Save")
  expect saved_book(tab) == book
  expect tab.is_visible("The log already has a reading for that minute.")
}

test "a new reading needs a time and a direction, and its speed is rounded" with test_tabs {
  set_time_limit(120s)
  tab = open_tab("/?screen=log")
  tab.click("Wind")
  tab.click("Add a reading")
  tab.click("Save")
  expect tab.texts(css("dialog .alert")) == ["Give a date and a time."]
  tab.type("Date", "2026-12-07")
  tab.type("Time", "09:00")
  tab.type("Blowing from", "VRB")
  tab.type("Speed in km/h", "12.6")
  tab.click("Save")
  expect tab.texts(css("dialog .alert")) == ["Give degrees, or a point such as NW."]
  tab.type("Blowing from", "360")
  tab.click("Save")
  expect rows(tab, 4)[0] == "Mon 7 Dec 2026, 9 am | N, 0° | 13 km/h"
}
