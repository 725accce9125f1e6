// What every form does with a press of its buttons: it closes, or else says why it can't.
import ./rules/book { Refusal }

// Something that she has to put right in the form, before the book is even asked.
pub data Mistake { message: Text }

pub fn refuse(message: Str) -> never { fail Mistake { message } }

pub helper state(on.close) {
  pub var problem = ""

  // Does a button's work and closes the form. If that's refused, the form stays as she typed it.
  pub fn submit(work: fn() fails Mistake | Refusal) {
    work() catch error {
      return match error {
        Mistake(mistake) => show_problem(mistake.message)
        Refusal(refusal) => show_problem(refusal.message)
      }
    }

    close()
  }

  pub fn show_problem(message: Str) { @problem = message }
  pub fn clear_problem() { @problem = "" }
  pub fn close() { on.close() }
}
