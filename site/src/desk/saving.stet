// Keeps the book in the browser's storage, which every tab shares. Only this file touches that.
//
// Three things keep a tab from erasing a report that another has saved:
// - `save` never writes over a book that this tab hasn't taken in.
// - Every step begins with `catch_up`, so it starts from the newest book.
// - Another tab's change ends the history, since undoing past that change would erase it.
//
// If a save fails, the tab keeps its own book, on the screen and in its backup, and stops taking in
// the others'. It's *left behind* once one of them saves, and the same three things still hold.
import browser
import json
import storage
import ../rules/book { Book }
import ../sample
import ./history

const storage_key = "book"

live slot = storage.slot(
  storage_key,
  sample.new_book(),
  area: :unsent,
  shows_notice: false,
  on.outside_change: note_outside_change(),
)

// How often this tab has learned that another has changed the book.
pub var outside_changes = 0

// After a failed save the slot says nothing of other tabs' saves. So this tab keeps the text that
// the browser held when it last looked, and notes whether that has changed since the failure.
var last_seen: Text? = none
var has_another_saved = false

pub live book = @slot.value
pub live is_unreadable = @slot.is_unreadable
pub live is_unsaved = @slot.has_failed
pub live is_left_behind = @is_unsaved and @has_another_saved

// This uses the slot's `change`, since its `set` would write over whatever is there.
pub fn save<R: Owned, E>(make_change: pure fn(edit Book) -> R fails E) -> R fails E {
  outcome = @slot.change(make_change)
  @last_seen = if @is_unsaved { stored() } else { none }
  outcome
}

// Learns of what other tabs have saved, which a tab that the browser froze will have missed.
pub fn catch_up() {
  @slot.read_again()
  if @is_unsaved { look_for_another_save() } else { @has_another_saved = false }
}

task keep_up_with_other_tabs {
  loop {
    await Window.wait_for(["focus", "pageshow", "visibilitychange", "storage"])
    catch_up()
  }
}

fn look_for_another_save() {
  if stored() == @last_seen { return }
  @last_seen = stored()
  @has_another_saved = true
  note_outside_change()
}

fn note_outside_change() {
  @outside_changes += 1
  history.clear()
}

fn stored() -> Text? { Storage.get(:unsent, storage_key) }

// A book that can't be read is backed up just as it was saved.
pub fn backup() -> Text {
  if @is_unreadable and stored() is some(text) { return text }
  json.encode(@book)
}

pub fn replace_unreadable(replacement: Book) {
  // The slot would keep a copy of the old text, and save nothing if there's no room for both.
  _ = Storage.set(:unsent, storage_key, none)
  catch_up()
  save(it => it = replacement)
}
