import test_tabs { css }
import ../browsing { busy_book, open_book }
import ../rules/helpers { span }
import ../rules/quarry { ann, heard }

with test_tabs

test "an unexplained report names the others like it, and says if the log is behind" {
  tab = open_book(busy_book(), address: "/?report=4")
  expect tab.texts(css(".also-heard a")) == ["Bo"] and tab.is_visible("Bring it up to date")
}

test "a lone report in a gap in the log says neither" {
  var book = busy_book()
  book.add_report(heard(ann, :hum, span(2, "20:00", "21:00")))
  tab = open_book(book, address: "/?report=6")
  expect tab.count(css(".nothing-logged")) == 1
  expect tab.count(css(".also-heard")) == 0 and not tab.is_visible("Bring it up to date")
}
