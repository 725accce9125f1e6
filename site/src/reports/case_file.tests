import test_tabs
import ../browsing { busy_book, open_book, save_elsewhere, saved_book }
import ../rules/book { Book }
import ../rules/quarry
import ../rules/records { Letter }
import ../rules/replies

with test_tabs

// The first report has a decision, and a reply that's out of date. That reply is as long as its
// follow-up, so that the buttons stay where they are when one takes the other's place.
fn book_under_way(is_sent: Bool) -> Book {
  var book = busy_book()
  book.confirm(0, quarry.dozer_night)
  letter = Letter { text: replies.draft(book, book.cases[0]).text, facts: "Outdated" }
  if is_sent { book.mark_sent(0, letter) } else { book.edit_reply(0, letter) }
  book
}

test "a button that's pressed twice by mistake makes just one change" {
  set_time_limit(120s)
  is_by_mouse = each(true, false)
  tab = open_book(busy_book(), address: "/?report=1")
  tab.resize(1280, 1400)
  for (part, button) in [
    ("Sources", "Confirm 2, Trucks"),
    ("Sources", "Reject 2, Trucks"),
    ("Sources", "Take back 1, Dozer"),
    ("Reply", "Mark as sent"),
    ("Reply", "I've checked it"),
    ("Reply", "Use a fresh draft"),
    ("Reply", "Mark as not sent"),
    ("Reply", "No follow-up needed"),
  ] {
    book = book_under_way(button is "Mark as not sent" | "No follow-up needed")
    save_elsewhere(tab, book)
    tab.click(part)
    if is_by_mouse {
      tab.double_click(button)
    } else {
      tab.press_in(button, "enter")
      tab.press("enter")
    }

    expect saved_book(tab) != book
    tab.click("Undo")
    expect saved_book(tab) == book
  }
}
