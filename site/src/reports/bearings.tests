import random
import test_tabs { BrowserTab, css, wait }
import ../browsing { busy_book, open_book }
import ../plotting { Scale }
import ../rules/book { Book }
import ../rules/clock
import ../rules/compass { Place }
import ../rules/helpers { at, span }
import ../rules/quarry { ann, bo, heard }
import ../rules/ranking
import ../rules/records { Activity }
import ../rules/wind { Reading }
import ../sample

with test_tabs

fn dot(tab: BrowserTab, selector: Str) -> Text {
  target = css("{selector} .dot")
  "{tab.attribute(target, "cx") else "?"} {tab.attribute(target, "cy") else "?"}"
}

test "a source is drawn at its bearing and distance from the home" {
  // The blast is 4,123 m from Bo at 284°, and five rings leave 32 units for a kilometre.
  tab = open_book(busy_book(), address: "/?report=3")
  expect tab.texts(css(".range")) == ["1 km", "2 km", "3 km", "4 km", "5 km"]
  expect dot(tab, ".source") == "-128 -31.9"
  expect tab.count(css(`.path[x1="-128"][y1="-31.9"]`)) == 1
  expect tab.count(css(".wind")) == 0
  expect tab.texts(css(".bearings figcaption"))
    == ["Blast is 4.1 km from the home, at 284°. The log has no wind reading for that time."]
}

test "the diagram shows the wind that the studied candidate was judged by" {
  var book = busy_book()
  book.add_readings([Reading { at: at(1, "23:00"), wind: Wind { from: 260, speed: 9 } }])
  book.add_report(heard(bo, :beeps, span(1, "22:00", "23:00")))
  tab = open_book(book, address: "/?report=6")
  expect tab.attribute(css(".wind"), "transform") == "rotate(260)"
  expect tab.has_text(css(".bearings"), "9 km/h from the W carried its sound towards the home.")
  tab.hover(css(".candidate h4", text: "Trucks"))
  expect tab.attribute(css(".wind"), "transform") == "rotate(180)"
  tab.click("Confirm 2, Trucks")
  expect dot(tab, ".source.mark-confirmed") == "-128 31.9"
  expect tab.texts(css(".source.mark-confirmed")) == ["2"]
}

test "two runs of one activity share a dot" {
  var book = busy_book()
  book.add_report(heard(ann, :thump, clock.Span { from: at(2, "12:00"), to: at(3, "12:00") }))
  tab = open_book(book, address: "/?report=6")
  expect tab.texts(css(".source")) == ["1"]
  tab.focus("Confirm 2, Blast")
  expect tab.texts(css(".source")) == ["2"]
}

test "a paired report opens on its source, and a southerly's arrows point north" {
  var book = busy_book()
  book.confirm(0, quarry.trucks_evening)
  tab = open_book(book, address: "/?report=1")
  expect tab.has_text(css(".bearings figcaption"), "Trucks is 2.0 km from the home, at 0°.")
  expect tab.has_text(css(".bearings figcaption"), "lowers its score but doesn't rule it out.")

  // Each arrow is drawn down the page, and then turned right round.
  expect tab.count(css(`.wind[transform="rotate(180)"] path[d="M0 27v26m-4 -6l4 6l4 -6"]`)) == 1
}

fn move(edit book: Book, name: Str, place: Place) {
  id = book.activity_named(name) else panic("no such activity")
  book.save_activity(id, Activity { ..book.activity(id), place })
}

fn shared_pit() -> Book {
  var book = sample.new_book()
  move(edit book, "Coal wash plant", Place { bearing: 20, metres: 2100 })
  move(edit book, "Haul trucks, south ramp", Place { bearing: 20, metres: 2000 })
  book
}

// The markers' ranks from the top down, since what's drawn later lies over what came before.
fn from_the_top(tab: BrowserTab) -> Text { tab.texts(css(".source")).reversed().join(" ") }

test "in a shared pit, the source that the caption describes is on top, with the highlight" {
  tab = open_book(shared_pit(), address: "/?report=13")
  expect from_the_top(tab) == "1 2 3 4" and tab.texts(css(".source:has(.ripple)")) == ["1"]
  tab.click("Confirm 1, Dozer, north dump")
  expect from_the_top(tab) == "1 2 3 4" and tab.texts(css(".source:has(.ripple)")) == ["1"]
  expect tab.has_text(css(".bearings figcaption"), "Dozer, north dump is")
  tab.hover(css(".candidate h4", text: "Haul trucks, south ramp"))
  expect from_the_top(tab) == "2 1 3 4" and tab.texts(css(".source:has(.ripple)")) == ["2"]
  expect tab.has_text(css(".bearings figcaption"), "Haul trucks, south ramp is")
  expect dot(tab, ".source:has(.ripple)") == dot(tab, ".source.mark-confirmed")
}

test "wherever the sources are, the one that's described is over all else, and the rest go by rank" {
  set_time_limit(120s)
  var chance = random.new(each(0..6)), book = sample.new_book()
  (case, home) = (copy book.cases[12], copy book.home(book.cases[12].report.home).place)
  for name in book.activities.map((_, work) => copy work.name) {
    move(edit book, name, Place { ..home, metres: [home.metres, 3200, 1000, 900][chance.below(4)] })
  }

  ranked = ranking.candidates(book, case.report)
  book.reject(12, ranked[chance.below(4)].id)
  if chance.below(2) == 0 { book.confirm(12, ranked[chance.below(4)].id) }
  tab = open_book(book, address: "/?report=13")
  for _ in 0..4 {
    caption = tab.texts(css(".bearings figcaption"))[0]
    described = ranked.find_where(it => caption.starts_with(it.activity.name)) else panic("none is")
    order = [described] + [0, 1, 2, 3].filter(index => index != described)
    expect from_the_top(tab) == order.map(index => "{index + 1}").join(" ")
    expect tab.count(css(".bearings .source ~ :not(.source)")) == 0

    at = Scale.fitting(ranked.map(it => it.from_home)).point(ranked[described].from_home)
    expect dot(tab, ".source:last-child") == "{at.x} {at.y}"
    tab.focus(css(".candidate:nth-of-type({chance.below(4) + 1}) button:last-child"))
  }
}

test "a pointer that rests on a marker doesn't take the caption back from the keyboard" {
  set_time_limit(120s)
  tab = open_book(sample.new_book(), address: "/?report=13")

  // This needs Chromium, which may tell a marker that was redrawn that the pointer has entered it.
  expect tab.bounding_boxes(css(".source .dot")).size == 4
  tab.hover(css(".source text", text: each("1", "3")))
  for name in ["2, Haul trucks, south ramp", "1, Dozer, north dump", "2, Haul trucks, south ramp"] {
    tab.focus("Reject {name}")
    wait(1s)
    expect tab.has_text(css(".bearings figcaption"), name[3..])
  }
}
