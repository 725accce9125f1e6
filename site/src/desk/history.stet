// The books that Undo and Redo can bring back. This only remembers them, and saves nothing.
import extra/undo
import ../rules/book { Book }
import ../rules/versions { Version }

pub const most_steps = 50

pub table Step | label: Str {
  back         | "Undo"
  forward      | "Redo"
}

var steps = undo.History<Version>.new(max_steps: most_steps)
var opening = 0

// The case whose reply the latest step was typed in, if more typing can still join that step.
var typing_in: Size? = none

pub live can_undo = @steps.can_undo()
pub live can_redo = @steps.can_redo()

pub fn record(take before: Book) { @steps.record(version_of(before)) }

// A stretch of typing in one reply is one step, however often it pauses.
pub fn record_typing(position: Size, before: Book) {
  if @typing_in != position { record(before) }
  @typing_in = position
}

pub fn end_typing() { @typing_in = none }

// From here on, the book is another one, and not an edit of those that were recorded.
pub fn note_replacement() { @opening += 1 }

pub fn clear() {
  end_typing()
  @steps.clear()
}

pub fn version_of(take open: Book) -> Version { Version { book: open, opening: @opening } }

// Returns the book that the step leads to, or none if there's no such step.
pub fn take_step(step: Step, take open: Book) -> Book? {
  restored = try move(step, version_of(open))
  @opening = restored.opening
  restored.book
}

// `undo.History` only shows where a step leads by taking it, so this takes it and comes back.
pub fn look_ahead(step: Step, take open: Book) -> Version? {
  next = try move(step, version_of(open))
  _ = move(if step == :back { :forward } else { :back }, next)
  next
}

fn move(step: Step, take from: Version) -> Version? {
  has_moved = match step {
    :back => @steps.undo(edit from)
    :forward => @steps.redo(edit from)
  }

  if has_moved { from } else { none }
}
