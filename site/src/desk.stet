// The book that's open, as this browser has saved it, and the figures that every screen shares.
import browser
import json
import storage
import extra/undo
import widgets/dialog
import widgets/toasts
import ./rules/book { Book, Refusal }
import ./rules/events
import ./rules/records { Letter, Report }
import ./rules/standing
import ./rules/versions { Version }
import ./sample

const storage_key = "book"
const most_steps = 50

// Every question that promises a way back ends with this.
pub const limits_of_undo =
  "Undo and Redo keep only the last {most_steps} steps, and none once another "
    + "tab changes the book, or you close or reload the page."

pub table Step | label: Str | way_back: Str {
  back         | "Undo"     | "Redo reverses this, but only until your next change."
  forward      | "Redo"     | "Undo reverses this for a while."
}

data Typed { position: Size, letter: Letter }

var typed: Typed? = none
var history = undo.History<Version>.new(max_steps: most_steps)
var opening = 0

// The case whose reply the latest step was typed in, if that's what the step was.
var typing_in: Size? = none

// How often this tab has learned that another has changed the book.
pub var outside_changes = 0

// What the browser held when a save last failed, and whether another tab has saved since.
var stored_at_failure: Text? = none
var has_another_saved = false

// Undoing past another tab's change would erase that change, so the history ends there.
live saved = storage.slot(
  storage_key,
  sample.new_book(),
  area: :unsent,
  shows_notice: false,
  on.outside_change: note_outside_change(),
)

pub live book = @saved.value
pub live piles = standing.sort_into_piles(@book)
pub live traced = events.traced(@book.cases)
pub live mysteries = events.mysteries(@book, @piles.unexplained)
pub live is_unreadable = @saved.is_unreadable
pub live is_unsaved = @saved.has_failed
pub live is_left_behind = @is_unsaved and @has_another_saved
pub live can_undo = @history.can_undo() or @typed is not none
pub live can_redo = @history.can_redo()

// Saves a change as one step that can be undone.
pub fn change<R: Owned>(make_change: pure fn(edit Book) -> R fails Refusal) -> ignorable R
    fails Refusal {
  get_ready_for_a_step()
  before = version()
  outcome = save(make_change)
  if @book != before.book { @history.record(before) }
  outcome
}

// The same, for a button that has no form to show a refusal in.
pub fn attempt(make_change: pure fn(edit Book) fails Refusal) {
  change(make_change) catch refusal { warn(refusal) }
}

// The same, for a change to a report or a run, which may cost some reports their pairing.
pub fn correct(make_change: pure fn(edit Book) fails Refusal) {
  paired_before = @piles.paired.size
  change(make_change)
  lost = paired_before - @piles.paired.size
  if lost > 0 {
    toasts.show("{lost.with_noun("report is", "reports are")} no longer paired.", kind: :warning)
  }
}

pub fn replace_book(replacement: Book) {
  if not @is_unreadable {
    get_ready_for_a_step()
    is_another = replacement != @book
    attempt(it => it = replacement)
    if is_another { @opening += 1 }
    return
  }

  // The slot would keep a copy of the old text, and save nothing if there's no room for both.
  _ = Storage.set(:unsent, storage_key, none)
  catch_up()
  save(it => it = replacement)
}

// Every save comes through here. The slot's `change` won't write over a book that this tab hasn't
// taken in, as its `set` would.
fn save<R: Owned, E>(make_change: pure fn(edit Book) -> R fails E) -> R fails E {
  outcome = @saved.change(make_change)
  @stored_at_failure = if @is_unsaved { stored() } else { none }
  outcome
}

fn stored() -> Text? { Storage.get(:unsent, storage_key) }

// A book that can't be read is backed up just as it was saved.
pub fn backup() -> Text {
  if @is_unreadable and stored() is some(text) { return text }
  json.encode(@book)
}

// Saving a large book at every key would make typing lag, so a reply is saved at each pause.
pub action type_reply(position: Size, letter: Letter) {
  restart if running

  if @typed?.position != position { save_typing() }
  @typed = Typed { position, letter }
  await sleep(500ms)
  save_typing()
}

// What has been typed in a case's reply, and is about to be saved.
pub fn typed_in(position: Size) -> Letter? {
  if @typed?.position == position { @typed?.letter } else { none }
}

// A stretch of typing in one reply is undone as one step, however often it pauses.
fn save_typing() {
  Typed { position, letter } = @typed.take() else return
  catch_up()
  if @typing_in != position { @history.record(version()) }
  @typing_in = position
  save(it => it.edit_reply(position, letter)) catch refusal { warn(refusal) }
}

// A step has to start from the whole of the newest book, or undoing it would erase the rest.
fn get_ready_for_a_step() {
  catch_up()
  save_typing()
  @typing_in = none
}

task save_typing_on_leaving {
  loop {
    await Window.wait_for(["blur", "pagehide"])
    save_typing()
  }
}

// A tab that the browser froze has missed what the others saved meanwhile. After a failed save the
// slot keeps this tab's book and says nothing of theirs, but the history has to end all the same.
pub fn catch_up() {
  @saved.read_again()
  if not @is_unsaved {
    @has_another_saved = false
  } else if stored() != @stored_at_failure {
    @stored_at_failure = stored()
    @has_another_saved = true
    note_outside_change()
  }
}

task keep_up_with_other_tabs {
  loop {
    await Window.wait_for(["focus", "pageshow", "visibilitychange", "storage"])
    catch_up()
  }
}

// `router.ask_before_leaving` would ask at each of the page's own links too, which lose nothing.
task ask_before_dropping_changes {
  window.on_beforeunload(event => {
    save_typing()
    if @is_unsaved { event.prevent_default() }
  })
}

fn warn(refusal: Refusal) { toasts.show(refusal.message, kind: :warning) }

fn note_outside_change() {
  @outside_changes += 1
  @typing_in = none
  @history.clear()
}

fn version() -> Version { Version { book: @book, opening: @opening } }

pub action take_step(step: Step) {
  skip if running

  get_ready_for_a_step()
  next = look_ahead(step) else return
  lost = versions.reports_lost(version(), next)
  if not lost.is_empty() {
    if not await ask_to_remove(step, lost, next.book.cases.size) { return }

    // If another tab has changed the book meanwhile, there's no longer a step to take.
    catch_up()
  }

  restored = move_history(step, version()) else return
  @opening = restored.opening
  save(it => it = restored.book)
}

fn move_history(step: Step, take from: Version) -> Version? {
  has_moved = match step {
    :back => @history.undo(edit from)
    :forward => @history.redo(edit from)
  }

  if has_moved { from } else { none }
}

// The history only shows where a step leads by taking it, so this takes it and comes back.
fn look_ahead(step: Step) -> Version? {
  next = try move_history(step, version())
  _ = move_history(if step == :back { :forward } else { :back }, next)
  next
}

fn ask_to_remove(step: Step, lost: [Report], left: Size) -> Bool {
  what = match lost {
    [report] => "{@book.home(report.home).resident}'s report"
    else => "{lost.size} reports"
  }

  await dialog.confirm(
    "{step.label}, and remove {what}?",
    detail: "The book would go from {@book.cases.size.with_noun("report", "reports")} to {left}. "
      + "{step.way_back} {limits_of_undo}",
    accept: "Remove",
    is_destructive: true,
  )
}
