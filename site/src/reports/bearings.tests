import test_tabs { BrowserTab, css }
import ../browsing { busy_book, open_book }
import ../rules/clock
import ../rules/helpers { at, span }
import ../rules/quarry { ann, bo, heard }
import ../rules/wind { Reading }

with test_tabs

fn dot(tab: BrowserTab, selector: Str) -> Text {
  target = css("{selector} .dot")
  "{tab.attribute(target, "cx") else "?"} {tab.attribute(target, "cy") else "?"}"
}

test "a source is drawn at its bearing and distance from the home" {
  // The blast is 4,123 m from Bo at 284°, and five rings leave 32 units for a kilometre.
  tab = open_book(busy_book(), address: "/?report=3")
  expect tab.texts(css(".range")) == ["1 km", "2 km", "3 km", "4 km", "5 km"]
  expect dot(tab, ".source") == "-128 -31.9"
  expect tab.count(css(`.path[x1="-128"][y1="-31.9"]`)) == 1
  expect tab.count(css(".wind")) == 0
  expect tab.texts(css(".bearings figcaption"))
    == ["Blast is 4.1 km from the home, at 284°. The log has no wind reading for that time."]
}

test "the diagram shows the wind that the studied candidate was judged by" {
  var book = busy_book()
  book.add_readings([Reading { at: at(1, "23:00"), wind: Wind { from: 260, speed: 9 } }])
  book.add_report(heard(bo, :beeps, span(1, "22:00", "23:00")))
  tab = open_book(book, address: "/?report=6")
  expect tab.attribute(css(".wind"), "transform") == "rotate(260)"
  expect tab.has_text(css(".bearings"), "9 km/h from the W carried its sound towards the home.")
  tab.hover(css(".candidate h4", text: "Trucks"))
  expect tab.attribute(css(".wind"), "transform") == "rotate(180)"
  tab.click("Confirm 2, Trucks")
  expect dot(tab, ".source.mark-confirmed") == "-128 31.9"
  expect tab.texts(css(".source.mark-confirmed")) == ["2"]
}

test "two runs of one activity share a dot" {
  var book = busy_book()
  book.add_report(heard(ann, :thump, clock.Span { from: at(2, "12:00"), to: at(3, "12:00") }))
  tab = open_book(book, address: "/?report=6")
  expect tab.texts(css(".source")) == ["1"]
  tab.focus("Confirm 2, Blast")
  expect tab.texts(css(".source")) == ["2"]
}

test "a paired report opens on its source, and a southerly's arrows point north" {
  var book = busy_book()
  book.confirm(0, quarry.trucks_evening)
  tab = open_book(book, address: "/?report=1")
  expect tab.has_text(css(".bearings figcaption"), "Trucks is 2.0 km from the home, at 0°.")
  expect tab.has_text(css(".bearings figcaption"), "lowers its score but doesn't rule it out.")

  // Each arrow is drawn down the page, and then turned right round.
  expect tab.count(css(`.wind[transform="rotate(180)"] path[d="M0 27v26m-4 -6l4 6l4 -6"]`)) == 1
}
