import test_tabs { css }
import ../browsing { busy_book, open_book }
import ../rules/helpers { span }
import ../rules/quarry { ann, first_blast, heard, second_blast }

with test_tabs

test "the map joins a home to what it heard, by events and not by reports" {
  var book = quarry.new_book()
  for (day, blast) in [(2, first_blast), (2, first_blast), (3, second_blast)] {
    book.confirm(book.add_report(heard(ann, :thump, span(day, "11:00", "13:00"))), blast)
  }

  book.add_report(heard(quarry.bo, :hum, span(9, "11:00", "13:00")))
  tab = open_book(book, address: "/?screen=map")

  // Four rings leave 40 units for a kilometre.
  line = ["x1", "y1", "x2", "y2", "stroke-width"].map(
    name => tab.attribute(css(".heard"), name) else "?"
  )
  expect line.join(" ") == "0 120 0 -40 2"
  expect tab.attribute(css(".halo"), "cx") == "160"
  expect tab.texts(css(".homes li span")) == ["3.0 km S", "4.0 km E"]
  expect tab.texts(css(".activities small"))[0] == "Clatter, Beeps · carries 5.0 km"
}
