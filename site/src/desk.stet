// The book that's open, as this browser has saved it, and the figures that every screen shares.
import json
import storage
import extra/undo
import widgets/toasts
import ./rules/book { Book, Refusal }
import ./rules/events
import ./rules/records { Letter }
import ./rules/standing
import ./sample

const storage_key = "book"

data Typed { position: Size, letter: Letter }

var typed: Typed? = none
var history = undo.History<Book>.new(max_steps: 50)

// The case whose reply the latest step was typed in, if that's what the step was.
var typing_in: Size? = none

// Undoing past another tab's change would erase that change, so the history ends there.
live saved = storage.slot(
  storage_key,
  sample.new_book(),
  area: :unsent,
  shows_notice: false,
  on.outside_change: forget_history(),
)

pub live book = @saved.value
pub live piles = standing.sort_into_piles(@book)
pub live traced = events.traced(@book.cases)
pub live mysteries = events.mysteries(@book, @piles.unexplained)
pub live event_count = @traced.size + @mysteries.size
pub live is_unreadable = @saved.is_unreadable
pub live is_unsaved = @saved.has_failed
pub live can_undo = @history.can_undo() or @typed is not none
pub live can_redo = @history.can_redo()

// Saves a change as one step that can be undone.
pub fn change<R: Owned>(make_change: pure fn(edit Book) -> R fails Refusal) -> ignorable R
    fails Refusal {
  get_ready_for_a_step()
  before = copy @book
  outcome = @saved.change(make_change)
  if @book != before { @history.record(before) }
  outcome
}

// The same, for a button that has no form to show a refusal in.
pub fn attempt(make_change: pure fn(edit Book) fails Refusal) {
  change(make_change) catch refusal { warn(refusal) }
}

// The same, for a change to a report or a run, which may cost some reports their pairing.
pub fn correct(make_change: pure fn(edit Book) fails Refusal) {
  paired_before = @piles.paired.size
  change(make_change)
  lost = paired_before - @piles.paired.size
  if lost > 0 {
    toasts.show("{lost.with_noun("report is", "reports are")} no longer paired.", kind: :warning)
  }
}

pub fn replace_book(replacement: Book) {
  if not @is_unreadable { return attempt(it => it = replacement) }

  // The slot would keep a copy of the old text, and save nothing if there's no room for both.
  _ = Storage.set(:unsent, storage_key, none)
  catch_up()
  @saved.set(replacement)
}

// A book that can't be read is backed up just as it was saved.
pub fn backup() -> Text {
  if @is_unreadable and Storage.get(:unsent, storage_key) is some(text) { return text }
  json.encode(@book)
}

// Saving a large book at every key would make typing lag, so a reply is saved at each pause.
pub action type_reply(position: Size, letter: Letter) {
  restart if running

  if @typed?.position != position { save_typing() }
  @typed = Typed { position, letter }
  await sleep(500ms)
  save_typing()
}

// What has been typed in a case's reply, and is about to be saved.
pub fn typed_in(position: Size) -> Letter? {
  if @typed?.position == position { @typed?.letter } else { none }
}

// A stretch of typing in one reply is undone as one step, however often it pauses.
fn save_typing() {
  Typed { position, letter } = @typed.take() else return
  catch_up()
  if @typing_in != position { @history.record(@book) }
  @typing_in = position
  @saved.change(it => it.edit_reply(position, letter)) catch refusal { warn(refusal) }
}

// A step has to start from the whole of the newest book, or undoing it would erase the rest.
fn get_ready_for_a_step() {
  catch_up()
  save_typing()
  @typing_in = none
}

task save_typing_on_leaving {
  loop {
    await Window.wait_for(["blur", "pagehide"])
    save_typing()
  }
}

// A tab that the browser froze has missed what the others saved meanwhile.
fn catch_up() { @saved.read_again() }

task catch_up_on_returning {
  loop {
    await Window.wait_for(["focus", "pageshow", "visibilitychange"])
    catch_up()
  }
}

fn warn(refusal: Refusal) { toasts.show(refusal.message, kind: :warning) }

fn forget_history() {
  @typing_in = none
  @history.clear()
}

pub fn step_back() {
  get_ready_for_a_step()
  var restored = copy @book
  if @history.undo(edit restored) { @saved.set(restored) }
}

pub fn step_forward() {
  get_ready_for_a_step()
  var restored = copy @book
  if @history.redo(edit restored) { @saved.set(restored) }
}
