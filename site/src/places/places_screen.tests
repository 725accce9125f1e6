import test_tabs { css, open_tab }
import ../browsing { busy_book, crowded_book, open_book, saved_book }
import ../rules/helpers { span }
import ../rules/quarry { ann, first_blast, heard, second_blast }

with test_tabs

test "the map joins a home to what it heard, by events and not by reports" {
  var book = quarry.new_book()
  for (day, blast) in [(2, first_blast), (2, first_blast), (3, second_blast)] {
    book.confirm(book.add_report(heard(ann, :thump, span(day, "11:00", "13:00"))), blast)
  }

  book.add_report(heard(quarry.bo, :hum, span(9, "11:00", "13:00")))
  tab = open_book(book, address: "/?screen=map")

  // Four rings leave 40 units for a kilometre.
  line = ["x1", "y1", "x2", "y2", "stroke-width"].map(
    name => tab.attribute(css(".heard"), name) else "?"
  )
  expect line.join(" ") == "0 120 0 -40 2"
  expect tab.attribute(css(".halo"), "cx") == "160"
  expect tab.texts(css(".homes li span")) == ["3.0 km S", "4.0 km E"]
  expect tab.texts(css(".activities small"))[0] == "Clatter, Beeps · carries 5.0 km"
}

test "a home is placed by a click on the map" {
  tab = open_book(busy_book(), address: "/?screen=map")
  tab.click("Add a home")
  tab.type("Resident", "Cy")
  tab.click("Save")
  expect tab.is_visible("Click the map, or give a bearing and a distance.")

  // Five rings leave 32 units for a kilometre, so this is 3 km west and 1.1 km north. A click lands
  // on a whole pixel, which is 40 m, so the distance has to be well clear of where it would round
  // up.
  tab.point_at(css(".picker"), -96.0, -35.2)
  tab.pointer_down()
  tab.pointer_up()
  tab.click("Save")
  expect tab.texts(css(".homes li span")) == ["3.0 km S", "4.0 km E", "3.2 km WNW"]
}

test "a home that has made reports can be moved but not removed" {
  tab = open_book(busy_book(), address: "/?screen=map")
  tab.click("Edit Ann")
  tab.click("Remove")
  expect tab.is_visible("This home has made reports, and those always stay in the book.")
  tab.type("Distance in km", "2.5")
  tab.click("Save")
  expect tab.texts(css(".homes li span")) == ["2.5 km S", "4.0 km E"]
}

test "an activity needs a sound and a name of its own, and can be removed until it has run" {
  tab = open_book(busy_book(), address: "/?screen=map")
  tab.click("Add an activity")
  tab.type("Name", "dozer ")
  tab.type("Bearing from the site", "sw")
  tab.type("Distance in km", "0.8")
  tab.click("Save")
  expect tab.is_visible("Tick at least one sound.")
  tab.click("Hum")
  tab.click("Save")
  expect tab.is_visible("Another activity has that name.")
  tab.type("Name", "Pump")
  tab.click("Save")
  expect tab.texts(css(".activities small"))[3] == "Hum · carries 4.0 km"
  expect tab.texts(css(".activities li span"))[3] == "0.8 km SW"
  tab.click("Edit Pump")
  tab.click("Remove")
  expect tab.count(css(".activities li")) == 3
}

test "opening a home or an activity and saving it changes nothing" {
  tab = open_book(crowded_book(), address: "/?screen=map")
  tab.click(each("Edit Bo", "Edit Trucks"))
  tab.click("Save")
  expect not tab.is_visible("Save") and saved_book(tab) == crowded_book()
}

test "a form shows just its latest refusal, keeps what was typed, and leaves nothing to undo" {
  set_time_limit(120s)
  (alert, reach) = (css("dialog .alert"), "Usually heard up to, in km")
  tab = open_tab("/?screen=map")
  for (button, message) in [
    ("Add a home", "Give the resident's name."),
    ("Add an activity", "Give the activity a name."),
  ] {
    tab.click(button)
    tab.click("Save")
    expect tab.texts(alert) == [message]
    tab.click("Cancel")
  }

  tab.click("Edit Train loading")
  tab.type(reach, "0")
  tab.click("Save")
  expect tab.texts(alert) == ["Say how many kilometres its sound carries."]
  tab.click("Remove")
  expect tab.texts(alert) == ["This activity has runs in the log. Remove those first."]
  expect tab.value(reach) == "0"
  tab.click("Cancel")
  expect tab.is_disabled("Undo")
}
