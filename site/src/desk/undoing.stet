// Undo and Redo, which ask before they take a report out of the book.
import widgets/dialog
import ../desk
import ../rules/records { Report }
import ../rules/versions
import ./changes
import ./history { Step }
import ./saving
import ./typing

// Every question that promises a way back ends with this.
pub const limits =
  "Undo and Redo keep only the last {history.most_steps} steps, and none once another "
    + "tab changes the book, or you close or reload the page."

table way_back(step: Step) -> Str {
  :back    => "Redo reverses this, but only until your next change."
  :forward => "Undo reverses this for a while."
}

pub live can_undo = history.can_undo or typing.is_holding
pub live can_redo = history.can_redo

pub action take_step(step: Step) {
  skip if running

  changes.get_ready_for_a_step()
  next = history.look_ahead(step, desk.book) else return
  lost = versions.reports_lost(history.version_of(desk.book), next)
  if not lost.is_empty() {
    if not await ask_to_remove(step, lost, next.book.cases.size) { return }

    // If another tab has changed the book meanwhile, there's no longer a step to take.
    saving.catch_up()
  }

  restored = history.take_step(step, desk.book) else return
  saving.save(it => it = restored)
}

fn ask_to_remove(step: Step, lost: [Report], left: Size) -> Bool {
  what = match lost {
    [report] => "{desk.book.home(report.home).resident}'s report"
    else => "{lost.size} reports"
  }

  await dialog.confirm(
    "{step.label}, and remove {what}?",
    detail: "The book would go from {desk.book.cases.size.with_noun("report", "reports")} to {left}. "
      + "{way_back(step)} {limits}",
    accept: "Remove",
    is_destructive: true,
  )
}
