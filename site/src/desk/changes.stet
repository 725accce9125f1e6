// How the screens change the book. Each change is saved at once, as one step that can be undone.
//
// A change is run again if another tab saves meanwhile, so it can't read a view's vars or
// parameters. That's why a form hands its id and its record to a plain function, `store`.
import browser
import widgets/toasts
import ../desk
import ../rules/book { Book, Refusal }
import ./history
import ./saving
import ./typing

// For a form, which shows the refusal itself.
pub fn make_or_fail<R: Owned>(change: pure fn(edit Book) -> R fails Refusal) -> ignorable R
    fails Refusal {
  get_ready_for_a_step()
  before = copy desk.book
  outcome = saving.save(change)
  if desk.book != before { history.record(before) }
  outcome
}

// For a button that has no form to show a refusal in.
pub fn make_or_warn(change: pure fn(edit Book) fails Refusal) {
  make_or_fail(change) catch refusal { toasts.show(refusal.message, kind: :warning) }
}

// For a form whose change can part reports from their runs as a side effect. It fails as
// `make_or_fail` does, and otherwise tells her how many reports that happened to.
pub fn make_noting_lost_pairings(change: pure fn(edit Book) fails Refusal) {
  paired_before = desk.piles.paired.size
  make_or_fail(change)
  lost = paired_before - desk.piles.paired.size
  if lost > 0 {
    toasts.show("{lost.with_noun("report is", "reports are")} no longer paired.", kind: :warning)
  }
}

pub fn replace_book(replacement: Book) {
  if saving.is_unreadable { return saving.replace_unreadable(replacement) }
  get_ready_for_a_step()
  is_another = replacement != desk.book
  make_or_warn(it => it = replacement)
  if is_another { history.note_replacement() }
}

// A step has to start from the whole of the newest book, or undoing it would erase the rest.
internal fn get_ready_for_a_step() {
  saving.catch_up()
  typing.save_now()
  history.end_typing()
}

// `router.ask_before_leaving` would ask at each of the page's own links too, which lose nothing.
task ask_before_dropping_changes {
  window.on_beforeunload(event => {
    typing.save_now()
    if saving.is_unsaved { event.prevent_default() }
  })
}
